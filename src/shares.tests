import ./shapes { oval, rect }

fn shares(placed: [Oval], is_rival: [Bool] = [true, true]) -> List<Rect> {
  List.filled_by(placed.size, at => of_frame(rect(0, 0, 90, 60), placed, at, is_rival))
}

test "two balloons split the wider of the gaps between them" {
  expect shares([oval(5, 5, 20, 10), oval(45, 19, 20, 10)])
    == [rect(0, 0, 35, 60), rect(35, 5, 55, 55)]
  expect shares([oval(35, 5, 20, 10), oval(10, 35, 20, 10)])
    == [rect(0, 0, 90, 25), rect(0, 25, 90, 35)]
}

test "a share has room for a balloon that's a little higher than the one before it" {
  expect shares([oval(5, 7, 20, 10), oval(45, 5, 20, 10)])[1] == rect(35, 5, 55, 55)
}

test "a balloon that's no rival takes nothing from another's share" {
  expect shares([oval(5, 5, 20, 10), oval(45, 19, 20, 10)], [false, true])[1] == rect(0, 0, 90, 60)
}

test "of two ovals that nestle corner to corner, only the earlier may grow" {
  expect shares([oval(0, 0, 40, 20), oval(32, 16, 40, 20)])
    == [rect(0, 0, 90, 60), rect(32, 16, 40, 20)]
}
