// The order in which a panel's balloons are read.
import ./geometry { Oval }
import ./rules

// A reader takes balloons whose tops are closer than this many millimetres to be on one row.
pub const row_height_mm = 4

// A row is read from the left, and otherwise the higher balloon is read first. Of two that start at
// the same point, neither is. This can't be used to sort, since three can each come before the
// next.
pub fn reads_before(first: Oval, second: Oval) -> Bool {
  claim result == rules.is_read_first(first, second)

  (a, b) = (first.box, second.box)
  if (a.top - b.top).abs() < row_height_mm {
    (a.left, a.top) < (b.left, b.top)
  } else {
    a.top < b.top
  }
}

// Takes a panel's ovals in the order of the script.
pub fn follows_script(ovals: [Oval]) -> Bool {
  claim result == rules.is_in_script_order(ovals)

  every later in 0..ovals.size {
    every earlier in 0..later { reads_before(ovals[earlier], ovals[later]) }
  }
}

// Returns the places of two balloons of which the later in the script is read first.
pub fn reversed_pair(ovals: [Oval]) -> (Size, Size)? {
  for later, oval in ovals {
    if ovals[..later].find_where(other => reads_before(oval, other)) is some(earlier) {
      return (earlier, later)
    }
  }

  none
}

// Returns the balloons' places in the script, in the order that a reader comes to them, or none if
// no order agrees with every pair.
pub fn as_read(ovals: [Oval]) -> List<Int>? {
  ahead = ovals.map(oval => ovals.count(other => reads_before(other, oval)))
  places = List.filled_by(ovals.size, index => Int(index)).sorted_by(place => ahead[place])
  if reversed_pair(places.map(place => ovals[place])) is none { places } else { none }
}
