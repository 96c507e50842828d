// A balloon before it has grown, and what it has to stay off however the others grow.
import ./font { TypeSize }
import ./geometry { Oval, Point, Rect }
import ./growth { Room }
import ./lettering { Passage }
import ./tail { Tail }

pub data Seed {
  placed: Oval,
  tail: Tail,
  passage: Passage,
  type_size: TypeSize,
  may_grow: Bool,
  // The part of the frame that the balloons of other panels leave to it.
  bounds: Rect,
  keep_clear: List<Rect>,
  keep_visible: List<Point>,
}

// Returns the oval that the balloon would have if it said this, or none if that can't fit.
pub fn Seed.grown_for(self, passage: Passage, room: Room) -> Oval? {
  room.grow(@placed, @tail, passage, @type_size)
}

pub fn Seed.grown_in(self, room: Room) -> Oval? { @grown_for(@passage, room) }

// In the oval as it was placed, a word may be divided even if the font lacks the hyphen.
pub fn Seed.fits_in(self, oval: Oval) -> Bool {
  (width, height) = (oval.box.width, oval.box.height)
  @passage.fits_without_new_flag(width, height, @type_size)
    or (oval == @placed and @passage.fits(width, height, @type_size))
}
