// Divides a panel among its balloons by where they were placed, whatever they say.
import ./geometry { Oval, Rect, max_mm, rect_at }
import ./order { reads_before }

// Returns the part of the frame that the balloon at `at` may grow into. It reaches halfway to each
// rival, and doesn't let it rise past one that's read first, which may not rise to make way.
pub fn of_frame(frame: Rect, placed: [Oval], at: Size, is_rival: [Bool]) -> Rect {
  own = placed[at].box
  var share = frame
  for index, rival in placed {
    if index == at or not is_rival[index] { continue }
    if reads_before(rival, placed[at]) {
      share = trimmed(share, top: min(rival.box.top, own.top)) else return own
    }

    share = halfway(share, own, rival.box, is_earlier: at < index) else return own
  }

  share
}

// Returns the part of the area that's on a balloon's own side of a line halfway to its rival, or
// none if it has to stay as it is. No line runs between two ovals whose boxes overlap, so of those
// only the earlier may grow.
pub fn halfway(area: Rect, own: Rect, rival: Rect, is_earlier: Bool) -> Rect? {
  if own.overlaps(rival) {
    if is_earlier { area } else { none }
  } else if gap_across(own, rival) >= gap_down(own, rival) {
    if own.left < rival.left {
      trimmed(area, right: (own.right() + rival.left) / 2)
    } else {
      trimmed(area, left: (rival.right() + own.left) / 2)
    }
  } else if own.top < rival.top {
    trimmed(area, bottom: (own.bottom() + rival.top) / 2)
  } else {
    trimmed(area, top: (rival.bottom() + own.top) / 2)
  }
}

// Nothing may be left for a balloon that was placed outside the frame.
fn trimmed(
  area: Rect,
  left: Int = 0,
  top: Int = 0,
  right: Int = max_mm,
  bottom: Int = max_mm,
) -> Rect? {
  (x, y) = (max(left, area.left), max(top, area.top))
  rect_at(x, y, min(right, area.right()) - x, min(bottom, area.bottom()) - y)
}

fn gap_across(a: Rect, b: Rect) -> Int { max(a.left - b.right(), b.left - a.right()) }

fn gap_down(a: Rect, b: Rect) -> Int { max(a.top - b.bottom(), b.top - a.bottom()) }
