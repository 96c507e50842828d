import ./shapes { oval, point, rect }

test "a tail stops short of the speaker's face, from whichever side it comes" {
  faces = [rect(40, 40, 20, 20)]
  expect Tail(oval(40, 5, 20, 10), point(50, 50), faces).tip == point(50, 39)
  expect Tail(oval(75, 45, 20, 10), point(50, 50), faces).tip == point(61, 50)
}

test "a tail reaches a speaker who has no face in the picture, even past someone else" {
  expect Tail(oval(40, 5, 20, 10), point(50, 90), [rect(40, 40, 20, 20)]).tip == point(50, 90)
}

expect Tail(oval(0, 0, 20, 16), point(40, 8), []).corners()
  == [(10.0, 6.0), (40.0, 8.0), (10.0, 10.0)]
