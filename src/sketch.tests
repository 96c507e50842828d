import ./shapes { oval, rect }

// Draws on four columns and two rows, at one dot to the millimetre.
fn drawn(draw: fn(edit Sketch)) -> List<Text> {
  var sketch = Sketch(Viewport { left: 0.0, top: 0.0, dots_per_mm: 1.0 }, 4, 2)
  var frame = Frame.new((4, 2))
  draw(edit sketch)
  sketch.paint(edit frame)
  frame.text().lines().map(line => Text(line.trim_end()))
}

test "a box is drawn, and what's off the screen is left out" {
  expect drawn(sketch => sketch.rect(rect(0, 0, 7, 7), Style {})) == ["⡏⠉⠉⢹", "⣇⣀⣀⣸"]
  expect drawn(sketch => sketch.rect(rect(0, 0, 70, 70), Style {})) == ["⡏⠉⠉⠉", "⡇"]
}

test "an oval hides a line that's behind it" {
  expect drawn(sketch => sketch.line((0.0, 4.0), (7.0, 4.0), Style {}, behind: oval(1, 0, 5, 8)))[1]
    == "⠉  ⠉"
}

test "an area is centered, at the scale that its tighter side allows" {
  area = rect(10, 10, 79, 20)
  expect scale_to_show(area, 40, 10) == 1.0
  expect Viewport.centered_on(area, 1.0, 40, 10)
    == Viewport { left: 10.0, top: 0.5, dots_per_mm: 1.0 }
}
