// Divides a panel among its balloons by where they were placed, whatever they say.
import ./geometry { Oval, Rect, rect_at }
import ./order { reads_before }

// Returns the part of the frame that the balloon at `at` may grow into. It reaches halfway to each
// rival, and no higher than one that's read first, which may not rise to make way.
//
// No line runs between two ovals whose boxes overlap, so of those the later one stays as it is.
pub fn of_frame(frame: Rect, placed: [Oval], at: Size, is_rival: [Bool]) -> Rect {
  own = placed[at].box
  var left: Int = frame.left, right: Int = frame.right()
  var top: Int = frame.top, bottom: Int = frame.bottom()
  for index, rival in placed {
    if index == at or not is_rival[index] { continue }
    other = rival.box
    if reads_before(rival, placed[at]) { top = max(top, other.top) }
    if own.overlaps(other) {
      if index < at { return own }
    } else if gap_across(own, other) >= gap_down(own, other) {
      if own.left < other.left {
        right = min(right, (own.right() + other.left) / 2)
      } else {
        left = max(left, (other.right() + own.left) / 2)
      }
    } else if own.top < other.top {
      bottom = min(bottom, (own.bottom() + other.top) / 2)
    } else {
      top = max(top, (other.bottom() + own.top) / 2)
    }
  }

  // Nothing may be left for a balloon that was placed outside the frame.
  rect_at(left, top, right - left, bottom - top) else own
}

fn gap_across(a: Rect, b: Rect) -> Int { max(a.left - b.right(), b.left - a.right()) }

fn gap_down(a: Rect, b: Rect) -> Int { max(a.top - b.bottom(), b.top - a.bottom()) }
