import ./shapes { any_point_in, is_in_ellipse, oval, point, rect }

// Small shapes in a small area often meet.
type Small = Int where 1 <= it <= 16
data SmallBox { left: Small, top: Small, width: Small, height: Small }

fn SmallBox.rect(self) -> Rect { rect(@left, @top, @width, @height) }

test "a face in the corner of an oval's box isn't covered, and nor is one that it only touches" {
  balloon = oval(10, 10, 40, 20)
  expect not balloon.covers(rect(0, 0, 14, 12))
  expect not balloon.covers(rect(50, 15, 10, 10))
  expect balloon.covers(rect(49, 15, 10, 10))
  expect balloon.covers(rect(0, 0, 1000, 1000))
}

test "an oval covers a box just when they share a point" (shape: SmallBox, area: SmallBox) {
  balloon = Oval { box: shape.rect() }
  expect balloon.covers(area.rect())
    == any_point_in(area.rect(), (x, y) => is_in_ellipse(balloon, x, y))
}

test "ovals that share a point overlap, whichever is asked" (first: SmallBox, second: SmallBox) {
  (a, b) = (Oval { box: first.rect() }, Oval { box: second.rect() })
  expect a.overlaps(b) == b.overlaps(a)
  if any_point_in(a.box, (x, y) => is_in_ellipse(a, x, y) and is_in_ellipse(b, x, y)) {
    expect a.overlaps(b)
  }
}

test "ovals can nestle corner to corner" {
  expect not oval(0, 0, 40, 20).overlaps(oval(32, 16, 40, 20))
  expect oval(0, 0, 40, 20).overlaps(oval(26, 12, 40, 20))
}

test "a box has to be on the largest page" {
  expect rect_at(990, 0, 10, 1000) == rect(990, 0, 10, 1000)
  expect rect_at(991, 0, 10, 5) is none and rect_at(-1, 0, 5, 5) is none
  expect rect_at(0, 0, 0, 5) is none
  expect rect(1, 990, 5, 10).padded(2) == rect(0, 988, 8, 12)
}

test "a line's points run from one end to the other" (start: Point, end: Point) {
  points = points_between(start, end)
  expect points.first() == start and points.last() == end
}

expect points_between(point(0, 2), point(4, 0))
  == [point(0, 2), point(1, 2), point(2, 1), point(3, 1), point(4, 0)]
