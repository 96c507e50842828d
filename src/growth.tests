import ./shapes { oval, point, rect }
import ./speech { Word, sentence }

const warning = "Wenn wir nicht bis Mittag oben auf dem Berg sind, ist alles vorbei."
const placed = oval(30, 30, 18, 10)

fn open_room() -> Room {
  Room {
    frame: rect(0, 0, 90, 90),
    share: rect(0, 0, 90, 90),
    faces: [],
    siblings: [],
    neighbors: [],
    keep_clear: [],
    keep_visible: [],
    ceiling: 0,
  }
}

fn grown_in(room: Room, text: Str = warning) -> Oval? {
  room.grow(placed, Tail(placed, point(42, 80), []), Passage(text), 7)
}

test "a balloon that's large enough is left as it was placed" {
  expect grown_in(open_room(), "Los!") == placed
}

test "in the open, a balloon grows evenly about its center" {
  expect grown_in(open_room()) == oval(25, 28, 28, 15)
}

test "a balloon grows away from a face" {
  faces = [rect(48, 20, 20, 40), rect(20, 40, 40, 20)]
  expect grown_in(Room { ..open_room(), faces }) == oval(20, 25, 28, 15)
}

test "a balloon grows away from the panel's edges" {
  expect grown_in(Room { ..open_room(), frame: rect(30, 30, 60, 60) }) == oval(30, 30, 28, 15)
}

test "a balloon keeps to its share of the panel" {
  expect grown_in(Room { ..open_room(), share: rect(0, 0, 50, 90) }) == oval(22, 28, 28, 15)
}

test "between two faces, a balloon changes its shape" {
  faces = [rect(8, 0, 20, 90), rect(50, 0, 20, 90)]
  expect grown_in(Room { ..open_room(), faces }) == oval(30, 25, 19, 21)
}

test "a balloon doesn't rise out of the row of one that speaks before it" {
  earlier = [oval(2, 33, 10, 10)]
  expect grown_in(Room { ..open_room(), siblings: earlier }) == oval(25, 30, 28, 15)
}

test "a balloon keeps off its neighbors and their tails" {
  neighbors = [oval(49, 23, 20, 20)]
  keep_clear = [rect(20, 40, 40, 1)]
  expect grown_in(Room { ..open_room(), neighbors, keep_clear }) == oval(21, 25, 28, 15)
}

test "with no room, there's no oval" {
  expect grown_in(Room { ..open_room(), frame: rect(29, 29, 20, 12) }) is none
}

test "a balloon that was placed over a face or across the border doesn't grow" {
  expect grown_in(Room { ..open_room(), faces: [rect(40, 35, 5, 5)] }) is none
  expect grown_in(Room { ..open_room(), frame: rect(31, 0, 90, 90) }) is none
}

type Extra = Int where 0 <= it <= 20

test "an oval is only shrunk to a size that growth would try" (
  words: [Word; 12],
  wider: Extra,
  higher: Extra,
) {
  small = oval(40, 40, 4 + wider, 4 + higher)
  tail = Tail(small, point(42, 89), [])
  whole = Passage(sentence(words))
  larger = open_room().grow(small, tail, whole, 7) else panic("there's room")
  for count in 1..12 {
    start = whole.first_words(count)
    shrunk = open_room().shrink(small, tail, start, 7, larger) else continue
    expect start.fits(small.box.width, small.box.height, 7)
      or sizes_for(start, 7, small.box, open_room().share)
        .has((shrunk.box.width, shrunk.box.height))
  }
}
