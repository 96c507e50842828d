// A balloon before it has grown, and what it has to stay off however the others grow.
import ./comic { Balloon, Language, Page }
import ./font { TypeSize }
import ./geometry { Oval, Point, Rect }
import ./growth { Room }
import ./lettering { Passage }
import ./shares
import ./tail { Tail }

// Where there's room for it, growth leaves this many millimetres around a face or a tail's tip.
const breathing_room = 1

pub data Seed {
  placed: Oval,
  tail: Tail,
  passage: Passage,
  type_size: TypeSize,
  may_grow: Bool,
  // The part of the frame that the balloons of other panels leave to it.
  bounds: Rect,
  keep_clear: List<Rect>,
  keep_visible: List<Point>,
}

pub fn tail_of(balloon: Balloon, code: Str, faces: [Rect]) -> Tail {
  Tail(balloon.placed(code), balloon.aimed_at(code), faces)
}

// Returns what growth should stay off, apart from what the placed oval covers already: areas, and
// the points of other tails that are too near to have one.
fn obstacles(page: Page, code: Str, panel: Size, index: Size) -> (List<Rect>, List<Point>) {
  var areas = page.faces.map(face => face.padded(breathing_room)), points = List<Point>()
  for other_panel, other in page.panels {
    if other_panel != panel { areas.push(other.frame) }  // It may be an inset.
    for other_index, balloon in other.balloons {
      tail = tail_of(balloon, code, page.faces)

      // An area that the placed oval covers already is dropped below. So a balloon that was placed
      // within a tip's breathing room loses the larger box, and the smaller still keeps it off the
      // tip.
      areas.push(tail.tip.surroundings(1))
      areas.push(tail.tip.surroundings(2 + breathing_room))
      if (other_panel, other_index) != (panel, index) { points.append(tail.path()) }
    }
  }

  areas.append(points.map(point => point.surroundings(1)))
  frame = page.panels[panel].frame
  placed = page.panels[panel].balloons[index].placed(code)
  (
    areas.filter(area => frame.overlaps(area) and not placed.covers(area)),
    points.filter(point => placed.covers(point.surroundings(1)) and not placed.has(point)),
  )
}

// Growth keeps off other panels, so balloons of two panels only compete where each was placed over
// the other's. They keep to their own sides, so that neither's wording decides what the other gets.
fn bounds_of(page: Page, code: Str, panel: Size, index: Size) -> Rect {
  frame = page.panels[panel].frame
  placed = page.panels[panel].balloons[index].placed(code)
  var bounds = frame
  for other_panel, other in page.panels {
    if other_panel == panel or not placed.covers(other.frame) { continue }
    for balloon in other.balloons {
      rival = balloon.placed(code)
      if not (balloon.version(code).may_grow and rival.covers(frame)) { continue }
      bounds = shares.halfway(bounds, placed.box, rival.box, is_earlier: panel < other_panel)
        else return placed.box
    }
  }

  bounds
}

pub fn Seed.new(page: Page, language: Language, panel: Size, index: Size) -> Seed {
  code = language.code
  balloon = page.panels[panel].balloons[index]
  (keep_clear, keep_visible) = obstacles(page, code, panel, index)
  Seed {
    placed: balloon.placed(code),
    tail: tail_of(balloon, code, page.faces),
    passage: Passage(balloon.text_in(code), language.typography()),
    type_size: balloon.type_size(language),
    may_grow: balloon.version(code).may_grow,
    bounds: bounds_of(page, code, panel, index),
    keep_clear,
    keep_visible,
  }
}

// Returns the oval that the balloon would have if it said this, or none if that can't fit.
pub fn Seed.grown_for(self, passage: Passage, room: Room) -> Oval? {
  room.grow(@placed, @tail, passage, @type_size)
}

pub fn Seed.grown_in(self, room: Room) -> Oval? { @grown_for(@passage, room) }

// In the oval as it was placed, a word may be divided even if the font lacks the hyphen.
pub fn Seed.fits_in(self, oval: Oval) -> Bool {
  (width, height) = (oval.box.width, oval.box.height)
  @passage.fits_without_new_flag(width, height, @type_size)
    or (oval == @placed and @passage.fits(width, height, @type_size))
}
