// Decides how a panel's balloons divide its free space, and how much of each text then fits.
import unicode
import ./font { TypeSize }
import ./geometry { Oval, Point, Rect }
import ./growth { Room }
import ./lettering { Passage }
import ./order
import ./rules
import ./tail { Tail }

// A reader takes balloons whose tops are closer than this many millimetres to be side by side.
const clear_lead = 4

// A balloon before it has grown, and what it has to stay off however the others grow.
pub data Seed {
  placed: Oval,
  tail: Tail,
  passage: Passage,
  may_grow: Bool,
  keep_clear: List<Rect>,
  keep_visible: List<Point>,
}

// A panel in one language. `elsewhere` has the ovals of the page's other panels.
pub data Stage {
  frame: Rect,
  faces: [Rect],
  elsewhere: [Oval],
  type_size: TypeSize,
  seeds: List<Seed>,
}

// Each balloon's oval, and its budget if its text is too long.
pub data Arrangement { ovals: List<Oval>, budgets: List<Size?> }

// Every oval that has been worked out so far keeps the rules.
pub spec fn Stage.is_respected(self, ovals: [Oval]) -> Bool {
  ovals.size == @seeds.size
    and every at, seed in @seeds { rules.grew_safely(seed.placed, ovals[at], @frame, @faces) }
    and every a in 0..ovals.size, b in 0..ovals.size {
      rules.is_read_first(ovals[a], ovals[b])
        == rules.is_read_first(@seeds[a].placed, @seeds[b].placed)
    }
}

fn Stage.as_placed(self) -> List<Oval> { @seeds.map(seed => seed.placed) }

// A balloon that answers one on its right has to stay well below it, or it would seem to come
// first.
fn ceiling_for(placed: Oval, ovals: [Oval]) -> Int {
  var ceiling = 0
  for other in ovals {
    if order.reads_before(other, placed) and other.box.left > placed.box.left {
      ceiling = max(ceiling, other.box.top + clear_lead)
    }
  }

  min(ceiling, placed.box.top)
}

// Returns all the room that these ovals leave for the one at `at`.
fn Stage.room(self, ovals: [Oval], at: Size) -> Room {
  siblings = ovals[..at] + ovals[at + 1..]
  Room {
    frame: @frame,
    faces: @faces,
    siblings,
    neighbors: siblings + @elsewhere,
    keep_clear: @seeds[at].keep_clear,
    keep_visible: @seeds[at].keep_visible,
    ceiling: ceiling_for(ovals[at], ovals),
    may_grow: @seeds[at].may_grow,
  }
}

// Finds how much of a text that's too long can be made to fit, and returns that and its oval.
//
// Lines are centered, so fewer words may not fit where more do: a long word can lose its place in
// the middle. People cut at a whole word, so the budget stops short of the first that won't do.
fn longest_start(room: Room, seed: Seed, size: TypeSize) -> (Size, Oval) {
  claim room.is_respected(seed.placed, result.1)

  var oval = seed.placed, fitting: Size = 0, too_many = seed.passage.characters()
  for count in 1..seed.passage.words.size {
    start = Passage(seed.passage.words[..count].join(" "))
    grown = room.grow(seed.placed, seed.tail, start, size) else {
      too_many = start.characters()
      break
    }

    (fitting, oval) = (start.characters(), grown)
  }

  text = seed.passage.text()
  while too_many - fitting > 1 {
    middle = (fitting + too_many) / 2
    start = Passage(unicode.first_graphemes(text, middle))
    if room.grow(seed.placed, seed.tail, start, size) is some(grown) {
      (fitting, oval) = (middle, grown)
    } else {
      too_many = middle
    }
  }

  (fitting, oval)
}

// Balloons grow one at a time, in the order of the script.
pub fn Stage.arrange(self) -> Arrangement {
  claim @is_respected(result.ovals)

  var ovals = @as_placed(), budgets = List<Size?>()
  for at, seed in @seeds {
    invariant @is_respected(ovals)
    invariant every later in at..ovals.size { ovals[later] == @seeds[later].placed }

    room = @room(ovals, at)
    if room.grow(seed.placed, seed.tail, seed.passage, @type_size) is some(grown) {
      ovals[at] = grown
      budgets.push(none)
    } else {
      (budget, largest) = longest_start(room, seed, @type_size)
      ovals[at] = largest
      budgets.push(budget)
    }
  }

  Arrangement { ovals, budgets }
}
