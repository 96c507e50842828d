// Grows a balloon into the free space around it, no more than its text needs.
import ./font { TypeSize }
import ./geometry { Oval, Point, Rect, rect_at }
import ./lettering { Passage }
import ./order { reads_before }
import ./rules
import ./tail { Tail }

// Beyond these proportions an oval no longer looks like a balloon.
const max_width_to_height = 3
const max_height_to_width = 2

// An oval that has grown by more millimetres than this is tried at positions further apart.
const max_positions = 24

// What's around the balloon that is to grow.
pub data Room {
  frame: Rect,
  // The part of the frame that this balloon may take. A larger one only adds to its choices.
  share: Rect,
  faces: [Rect],
  // The panel's other balloons, which have to stay on the same side of it in reading order.
  siblings: List<Oval>,
  // All the page's other balloons.
  neighbors: List<Oval>,
  // Other things not to cover, such as tails.
  keep_clear: [Rect],
  // Points of tails that are too near to be given a margin, and still have to show.
  keep_visible: [Point],
  // How far up the page the oval may reach.
  ceiling: Int,
  may_grow: Bool = true,
}

pub spec fn Room.is_respected(self, placed: Oval, tail: Tail, grown: Oval) -> Bool {
  rules.grew_safely(placed, grown, @frame, @faces)
    and every other in @siblings {
      rules.is_read_first(grown, other) == rules.is_read_first(placed, other)
        and rules.is_read_first(other, grown) == rules.is_read_first(other, placed)
    }
    and (grown == placed or @is_tidy(placed, tail, grown))
}

spec fn Room.is_tidy(self, placed: Oval, tail: Tail, grown: Oval) -> Bool {
  tail.is_no_worse_for(placed, grown, @faces)
    and every face in @faces { not grown.covers(face) }
    and every other in @neighbors { geometry.are_apart(grown, other) }
}

pub spec fn holds(oval: Oval, placed: Oval, passage: Passage, type_size: TypeSize) -> Bool {
  (oval == placed and passage.fits(oval.box.width, oval.box.height, type_size))
    or passage.fits_without_new_flag(oval.box.width, oval.box.height, type_size)
}

fn keeps_order(placed: Oval, grown: Oval, other: Oval) -> Bool {
  reads_before(grown, other) == reads_before(placed, other)
    and reads_before(other, grown) == reads_before(other, placed)
}

// The rules that no automatic change may break.
fn Room.allows(self, placed: Oval, grown: Oval) -> Bool {
  @frame.contains(grown.box)
    and grown.box.contains(placed.box)
    and @siblings.all(other => keeps_order(placed, grown, other))
    and @faces.all(face => not grown.covers(face))
}

// The rules that keep the page tidy.
fn Room.suits(self, placed: Oval, grown: Oval, tail: Tail) -> Bool {
  @share.contains(grown.box)
    and tail.is_rooted_in(grown)
    and @keep_clear.all(area => not grown.covers(area))
    and @keep_visible.all(point => not grown.has(point))
    and @neighbors.all(other => not grown.overlaps(other))
    and tail.is_no_worse_for(placed, grown, @faces)
}

// Returns the least and the greatest width that an oval may have once it has grown to this height.
fn widths_at(height: Int, placed: Rect) -> (Int, Int) {
  slimmest = if height > placed.height { height.ceil_div(max_height_to_width) } else { 0 }
  (max(placed.width, slimmest), max(placed.width, height * max_width_to_height))
}

// Returns the narrowest size that holds the text at each height, least distorted first.
fn sizes_for(passage: Passage, type_size: TypeSize, placed: Rect, share: Rect) -> List<(Int, Int)> {
  claim every size in result { passage.fits_without_new_flag(size.0, size.1, type_size) }

  var sizes = List<(Int, Int)>(), limit: Int = share.width
  for height in placed.height..=share.height {
    (narrowest, widest) = widths_at(height, placed)
    var width = min(limit, widest)
    if width < narrowest or not passage.fits_without_new_flag(width, height, type_size) { continue }

    // The width is usually just under the one for the last height, so the search starts there.
    var too_narrow = narrowest - 1, stride = 1
    while width - too_narrow > 1 {
      invariant passage.fits_without_new_flag(width, height, type_size)

      middle = max((too_narrow + width) / 2, width - stride)
      stride *= 2
      if passage.fits_without_new_flag(middle, height, type_size) {
        width = middle
      } else {
        too_narrow = middle
      }
    }

    sizes.push((width, height))
    limit = width - 1  // A taller oval is only worth trying if it's narrower.
  }

  sizes.sorted_by(
    ((width, height)) => (width * placed.height).pow(2) + (height * placed.width).pow(2)
  )
}

// Returns numbers from low to high, including both, with those nearest to `ideal` first.
fn positions(low: Int, high: Int, ideal: Int) -> List<Int> {
  if low > high { return [] }
  steps = min(high - low, max_positions)
  var found = List.filled_by(steps, step => low + (high - low) * step / steps)
  found.push(high)
  found.push_unique(ideal.clamp(low, high))
  found.sorted_by(position => (position - ideal).abs())
}

// Finds a free place for an oval of this size around the placed one, as near its center as may be.
fn Room.place(self, placed: Oval, tail: Tail, width: Int, height: Int) -> Oval? {
  claim if result is some(grown) { @is_respected(placed, tail, grown) }
  claim if result is some(grown) { grown.box.width == width and grown.box.height == height }

  box = placed.box
  (ideal_left, ideal_top) =
    (box.left - (width - box.width) / 2, box.top - (height - box.height) / 2)
  lefts = positions(
    max(box.right() - width, @frame.left),
    min(box.left, @frame.right() - width),
    ideal_left,
  )
  tops = positions(
    max(box.bottom() - height, max(@frame.top, @ceiling)),
    min(box.top, @frame.bottom() - height),
    ideal_top,
  )

  var best: Oval? = none, best_shift = Int.max_value()
  for top in tops {
    for left in lefts {
      shift = (left - ideal_left).pow(2) + (top - ideal_top).pow(2)
      if shift >= best_shift { break }
      grown = Oval { box: rect_at(left, top, width, height) else panic("it's inside the frame") }
      if @allows(placed, grown) and @suits(placed, grown, tail) {
        (best, best_shift) = (grown, shift)
      }
    }
  }

  best
}

// Returns an oval that holds the text, which is the placed one if that will do, or else none.
pub fn Room.grow(self, placed: Oval, tail: Tail, passage: Passage, type_size: TypeSize) -> Oval? {
  claim if result is some(grown) { @is_respected(placed, tail, grown) }
  claim if result is some(grown) { holds(grown, placed, passage, type_size) }

  if passage.fits(placed.box.width, placed.box.height, type_size) { return placed }
  if not @may_grow { return none }
  for (width, height) in sizes_for(passage, type_size, placed.box, @share) {
    if @place(placed, tail, width, height) is some(grown) { return grown }
  }

  none
}

// Shrinks an oval that was grown for a longer text to one of the sizes that `grow` would try for
// this one. So if this finds a place then `grow` would too, and this is far quicker.
pub fn Room.shrink(
  self,
  placed: Oval,
  tail: Tail,
  passage: Passage,
  type_size: TypeSize,
  larger: Oval,
) -> Oval? {
  var width: Int = larger.box.width, height: Int = larger.box.height
  if not passage.fits_without_new_flag(width, height, type_size) { return none }
  loop {
    before = (width, height)
    if width > widths_at(height, placed.box).0
        and passage.fits_without_new_flag(width - 1, height, type_size) {
      width -= 1
    }

    may_be_lower = height > placed.box.height and width <= widths_at(height - 1, placed.box).1
    if may_be_lower and passage.fits_without_new_flag(width, height - 1, type_size) { height -= 1 }
    if (width, height) == before { return @place(placed, tail, width, height) }
  }
}
