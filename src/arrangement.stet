// Decides how a panel's balloons divide its free space, and how much of each text then fits.
//
// If every text fits when the balloons grow in turn, that's what they do. But an oval's shape
// changes with each word, so a budget that was found that way would hold only until a neighbor was
// shortened. So where a line is too long, each balloon keeps to a share of the panel.
import unicode
import ./font { TypeSize }
import ./geometry { Oval, Point, Rect }
import ./growth { Room }
import ./hyphens
import ./lettering { Passage }
import ./order
import ./rules
import ./shares
import ./tail { Tail }

// A balloon before it has grown, and what it has to stay off however the others grow.
pub data Seed {
  placed: Oval,
  tail: Tail,
  passage: Passage,
  type_size: TypeSize,
  may_grow: Bool,
  // The part of the frame that the balloons of other panels leave to it.
  bounds: Rect,
  keep_clear: List<Rect>,
  keep_visible: List<Point>,
}

fn Seed.grown_in(self, room: Room) -> Oval? { room.grow(@placed, @tail, @passage, @type_size) }

// In the oval as it was placed, a word may be divided even if the font lacks the hyphen.
fn Seed.fits_in(self, oval: Oval) -> Bool {
  (width, height) = (oval.box.width, oval.box.height)
  @passage.fits_without_new_flag(width, height, @type_size)
    or (oval == @placed and @passage.fits(width, height, @type_size))
}

// A panel in one language. `elsewhere` has the ovals of the page's other panels.
pub data Stage { frame: Rect, faces: [Rect], elsewhere: [Oval], seeds: List<Seed> }

// Each balloon's oval, and its budget if its text is too long.
pub data Arrangement { ovals: List<Oval>, budgets: List<Size?> }

// Every oval that has been worked out so far keeps the rules.
pub spec fn Stage.is_respected(self, ovals: [Oval]) -> Bool {
  ovals.size == @seeds.size
    and every at, seed in @seeds { rules.grew_safely(seed.placed, ovals[at], @frame, @faces) }
    and every a in 0..ovals.size, b in 0..ovals.size {
      rules.is_read_first(ovals[a], ovals[b])
        == rules.is_read_first(@seeds[a].placed, @seeds[b].placed)
    }
    and every at, seed in @seeds { ovals[at] == seed.placed or @is_tidy(seed, ovals[at]) }
    and every a in 0..ovals.size, b in 0..ovals.size {
      a == b or ovals[a] == @seeds[a].placed or geometry.are_apart(ovals[a], ovals[b])
    }
}

spec fn Stage.is_tidy(self, seed: Seed, grown: Oval) -> Bool {
  seed.tail.is_no_worse_for(seed.placed, grown, @faces)
    and every face in @faces { not grown.covers(face) }
    and every other in @elsewhere { geometry.are_apart(grown, other) }
}

pub spec fn Stage.holds_text(self, oval: Oval, at: Int) -> Bool {
  growth.holds(oval, @seeds[at].placed, @seeds[at].passage, @seeds[at].type_size)
}

// A balloon has a budget just if it's too small for its text.
pub spec fn Stage.flags_overflow(self, arranged: Arrangement) -> Bool {
  arranged.ovals.size == @seeds.size
    and arranged.budgets.size == @seeds.size
    and every at, oval in arranged.ovals { (arranged.budgets[at] is none) == @holds_text(oval, at) }
}

fn Stage.as_placed(self) -> List<Oval> { @seeds.map(seed => seed.placed) }

// A balloon that answers one on its right has to stay below that one's row, or it would come first.
fn ceiling_for(placed: Oval, ovals: [Oval]) -> Int {
  var ceiling = 0
  for other in ovals {
    if order.reads_before(other, placed) and other.box.left > placed.box.left {
      ceiling = max(ceiling, other.box.top + order.row_height_mm)
    }
  }

  ceiling
}

// Returns all the room that these ovals leave for the one at `at`.
fn Stage.room(self, ovals: [Oval], at: Size) -> Room {
  siblings = ovals[..at] + ovals[at + 1..]
  Room {
    frame: @frame,
    share: @seeds[at].bounds,
    faces: @faces,
    siblings,
    neighbors: siblings + @elsewhere,
    keep_clear: @seeds[at].keep_clear,
    keep_visible: @seeds[at].keep_visible,
    ceiling: ceiling_for(ovals[at], ovals),
    may_grow: @seeds[at].may_grow,
  }
}

// Returns the room that's left for the balloon at `at`, whatever its unsettled rivals may take.
fn Stage.shared_room(self, ovals: [Oval], at: Size, is_settled: [Bool]) -> Room {
  placed = @as_placed()
  is_rival = List.filled_by(placed.size, other => @seeds[other].may_grow and not is_settled[other])
  room = @room(ovals, at)

  // A rival may grow less once it's shortened, so the order also has to hold with its placed oval.
  var outgrown = List<Oval>()
  for other, oval in placed {
    if is_rival[other] and ovals[other] != oval { outgrown.push(oval) }
  }

  Room {
    ..room,
    siblings: room.siblings + outgrown,
    share: shares.of_frame(@seeds[at].bounds, placed, at, is_rival),
    ceiling: ceiling_for(placed[at], placed),
  }
}

// Finds a start of the text that fits although one more character wouldn't, and returns its length
// and its oval. The search begins from a start that fits, and a length that's known not to.
fn bisect(room: Room, seed: Seed, known: (Size, Oval), limit: Size) -> (Size, Oval) {
  claim result.1 == known.1 or room.is_respected(seed.placed, seed.tail, result.1)

  var fitting = known.0, oval = known.1, too_many = limit
  while too_many - fitting > 1 {
    middle = (fitting + too_many) / 2
    start = seed.passage.first_characters(middle)
    if room.grow(seed.placed, seed.tail, start, seed.type_size) is some(grown) {
      (fitting, oval) = (middle, grown)
    } else {
      too_many = middle
    }
  }

  (fitting, oval)
}

// Returns the fewest whole words that can't be made to fit, among the starts up to this long.
fn first_misfit(room: Room, seed: Seed, longest: (Size, Oval)) -> Size? {
  var found: Size? = none, oval = longest.1
  within = unicode.first_graphemes(seed.passage.text(), longest.0).words().count()
  for count in reverse 1..within {
    start = seed.passage.first_words(count)
    shrunk = room.shrink(seed.placed, seed.tail, start, seed.type_size, oval)
    if (shrunk else room.grow(seed.placed, seed.tail, start, seed.type_size)) is some(grown) {
      oval = grown
    } else {
      found = count
    }
  }

  found
}

// Finds how much of a text that's too long can be made to fit, and returns that and its oval.
//
// Lines are centered, so fewer words may not fit where more do: a long word can lose its place in
// the middle. People cut at a whole word, so the budget stops short of the first that won't do.
fn longest_start(room: Room, seed: Seed) -> (Size, Oval) {
  claim room.is_respected(seed.placed, seed.tail, result.1)

  longest = bisect(room, seed, (0, seed.placed), seed.passage.characters())
  count = first_misfit(room, seed, longest) else return longest
  start = seed.passage.first_words(count - 1)
  oval = room.grow(seed.placed, seed.tail, start, seed.type_size)
    else panic("no shorter start is a misfit")
  bisect(room, seed, (start.characters(), oval), seed.passage.first_words(count).characters())
}

// A text that's cut just after a soft hyphen in the editor keeps the |, which does take room. If
// there's none for it, the budget leaves the soft hyphen out.
fn budget_for(room: Room, seed: Seed, fitting: Size) -> Size {
  text = seed.passage.text()
  start = unicode.first_graphemes(text, fitting).strip_suffix(hyphens.soft) else return fitting
  if not hyphens.cuts_in(text).has(start.size) { return fitting }
  with_bar = Passage("{start}|", seed.passage.setting)
  has_room = room.grow(seed.placed, seed.tail, with_bar, seed.type_size) is not none
  if has_room { fitting } else { fitting - 1 }
}

// Lets each balloon take what it needs, in the order of the script. Returns none unless all fit.
fn Stage.take_turns(self) -> List<Oval>? {
  claim if result is some(ovals) { @is_respected(ovals) }
  claim if result is some(ovals) {
    every at, oval in ovals { @holds_text(oval, at) }
  }

  var ovals = @as_placed()
  for at, seed in @seeds {
    invariant every done in 0..at { @holds_text(ovals[done], done) }

    ovals[at] = try seed.grown_in(@room(ovals, at))
  }

  ovals
}

// Settles each balloon that fits in its share of the panel. No other text has a say in that.
fn Stage.settle(self) -> (List<Oval>, List<Bool>) {
  claim @is_respected(result.0) and result.1.size == @seeds.size
  claim every at, seed in @seeds {
    if result.1[at] { @holds_text(result.0[at], at) } else { result.0[at] == seed.placed }
  }

  nobody = List.filled(@seeds.size, false)
  var ovals = @as_placed(), is_settled = copy nobody
  for at, seed in @seeds {
    invariant @is_respected(ovals)
    invariant every other in 0..ovals.size {
      if is_settled[other] {
        other < at and @holds_text(ovals[other], other)
      } else {
        ovals[other] == @seeds[other].placed
      }
    }

    room = @shared_room(ovals, at, nobody)
    ovals[at] = seed.grown_in(room) else continue
    is_settled[at] = true
  }

  (ovals, is_settled)
}

// Returns whether the text at `at` would fit in each larger share that cutting the panel's other
// lines could leave it.
fn Stage.outlasts_cuts(self, ovals: [Oval], at: Size, is_settled: [Bool]) -> Bool {
  var settled_by_share = Map<Rect, List<Bool>>()
  settled_by_share[@shared_room(ovals, at, is_settled).share] = is_settled
  for other, seed in @seeds {
    if other == at or is_settled[other] { continue }
    if seed.grown_in(@shared_room(ovals, other, is_settled)) is not none { continue }
    for found in settled_by_share.values() {
      var more = found
      more[other] = true
      _ = settled_by_share.get_or_insert(@shared_room(ovals, at, more).share, more)
    }
  }

  settled_by_share.values()[1..].all(more => {
    (seed, room) = (@seeds[at], @shared_room(ovals, at, more))
    seed.grown_in(room) is not none or seed.fits_in(longest_start(room, seed).1)
  })
}

// Returns the oval of a balloon that couldn't settle, and its budget if its text is too long.
fn Stage.fill_share(self, ovals: [Oval], at: Size, is_settled: [Bool]) -> (Oval, Size?) {
  claim @room(ovals, at).is_respected(@seeds[at].placed, @seeds[at].tail, result.0)
  claim (result.1 is none) == @holds_text(result.0, at)

  (seed, room) = (@seeds[at], @shared_room(ovals, at, is_settled))
  if seed.grown_in(room) is some(grown) { return (grown, none) }
  (fitting, largest) = longest_start(room, seed)

  // A start can need a larger oval than the whole text, and that one may find a place. But more
  // room can lead to another start's oval, and no line may stop fitting when a neighbor is cut.
  is_fragile = seed.fits_in(largest) and not @outlasts_cuts(ovals, at, is_settled)
  oval = if is_fragile { seed.placed } else { largest }
  if seed.fits_in(oval) { (oval, none) } else { (oval, budget_for(room, seed, fitting)) }
}

// Those that can't settle divide what the others have left. If one of them is reworded, it either
// settles within the share that it had here or keeps that share, so the rest lose nothing.
fn Stage.share_out(self) -> Arrangement {
  claim @is_respected(result.ovals) and @flags_overflow(result)

  (settled, is_settled) = @settle()
  var ovals = settled, budgets = List.filled<Size?>(@seeds.size, none)
  for at in 0..@seeds.size {
    invariant @is_respected(ovals)
    invariant every later in at..ovals.size {
      is_settled[later] or ovals[later] == @seeds[later].placed
    }

    invariant every done in 0..ovals.size {
      if done < at or is_settled[done] {
        (budgets[done] is none) == @holds_text(ovals[done], done)
      } else {
        budgets[done] is none
      }
    }

    if is_settled[at] { continue }
    (ovals[at], budgets[at]) = @fill_share(ovals, at, is_settled)
  }

  Arrangement { ovals, budgets }
}

pub fn Stage.arrange(self) -> Arrangement {
  claim @is_respected(result.ovals) and @flags_overflow(result)

  ovals = @take_turns() else return @share_out()
  Arrangement { budgets: List.filled<Size?>(ovals.size, none), ovals }
}
