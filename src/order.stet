// The order in which a panel's balloons are read.
import ./geometry { Oval }
import ./rules

// The higher balloon is read first, and of two that are level, the one on the left. Of two that
// start at the same point, neither is.
pub fn reads_before(first: Oval, second: Oval) -> Bool {
  claim result == rules.is_read_first(first, second)

  (first.box.top, first.box.left) < (second.box.top, second.box.left)
}

// Takes a panel's ovals in the order of the script.
pub fn follows_script(ovals: [Oval]) -> Bool {
  claim result == rules.is_in_script_order(ovals)

  every index in 1..ovals.size { reads_before(ovals[index - 1], ovals[index]) }
}

// Returns the balloons' places in the script, in the order that a reader comes to them.
pub fn as_read(ovals: [Oval]) -> List<Int> {
  var places = List.filled_by(ovals.size, index => Int(index))
  places.sort_with((a, b) => reads_before(ovals[a], ovals[b]))
  places
}
