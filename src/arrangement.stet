// Decides how a panel's balloons divide its free space.
//
// If every text fits when the balloons grow in turn, that's what they do. But an oval's shape
// changes with each word, so a budget that was found that way would hold only until a neighbor was
// shortened. So where a line is too long, each balloon keeps to a share of the panel.
import ./budgets { budget_for, longest_start }
import ./geometry { Oval, Rect }
import ./growth { Room }
import ./order
import ./rules
import ./seeds { Seed }
import ./shares

// A panel in one language. `elsewhere` has the ovals of the page's other panels.
pub data Stage { frame: Rect, faces: [Rect], elsewhere: [Oval], seeds: List<Seed> }

// Each balloon's oval, and its budget if its text is too long.
pub data Arrangement { ovals: List<Oval>, budgets: List<Size?> }

// Every oval that has been worked out so far keeps the rules.
pub spec fn Stage.is_respected(self, ovals: [Oval]) -> Bool {
  ovals.size == @seeds.size
    and every at, seed in @seeds { rules.grew_safely(seed.placed, ovals[at], @frame, @faces) }
    and every a in 0..ovals.size, b in 0..ovals.size {
      rules.is_read_first(ovals[a], ovals[b])
        == rules.is_read_first(@seeds[a].placed, @seeds[b].placed)
    }
    and every at, seed in @seeds { ovals[at] == seed.placed or @is_tidy(seed, ovals[at]) }
    and every a in 0..ovals.size, b in 0..ovals.size {
      a == b or ovals[a] == @seeds[a].placed or geometry.are_apart(ovals[a], ovals[b])
    }
}

spec fn Stage.is_tidy(self, seed: Seed, grown: Oval) -> Bool {
  seed.tail.is_no_worse_for(seed.placed, grown, @faces)
    and every face in @faces { not grown.covers(face) }
    and every other in @elsewhere { geometry.are_apart(grown, other) }
}

pub spec fn Stage.holds_text(self, oval: Oval, at: Int) -> Bool {
  growth.holds(oval, @seeds[at].placed, @seeds[at].passage, @seeds[at].type_size)
}

// A balloon has a budget just if it's too small for its text.
pub spec fn Stage.flags_overflow(self, arranged: Arrangement) -> Bool {
  arranged.ovals.size == @seeds.size
    and arranged.budgets.size == @seeds.size
    and every at, oval in arranged.ovals { (arranged.budgets[at] is none) == @holds_text(oval, at) }
}

fn Stage.as_placed(self) -> List<Oval> { @seeds.map(seed => seed.placed) }

// A balloon that answers one on its right has to stay below that one's row, or it would come first.
fn ceiling_for(placed: Oval, ovals: [Oval]) -> Int {
  var ceiling = 0
  for other in ovals {
    if order.reads_before(other, placed) and other.box.left > placed.box.left {
      ceiling = max(ceiling, other.box.top + order.row_height_mm)
    }
  }

  ceiling
}

// Returns all the room that these ovals leave for the one at `at`.
fn Stage.room(self, ovals: [Oval], at: Size) -> Room {
  siblings = ovals[..at] + ovals[at + 1..]
  Room {
    frame: @frame,
    share: @seeds[at].bounds,
    faces: @faces,
    siblings,
    neighbors: siblings + @elsewhere,
    keep_clear: @seeds[at].keep_clear,
    keep_visible: @seeds[at].keep_visible,
    ceiling: ceiling_for(ovals[at], ovals),
    may_grow: @seeds[at].may_grow,
  }
}

// Returns the room that's left for the balloon at `at`, whatever its unsettled rivals may take.
fn Stage.shared_room(self, ovals: [Oval], at: Size, is_settled: [Bool]) -> Room {
  placed = @as_placed()
  is_rival = List.filled_by(placed.size, other => @seeds[other].may_grow and not is_settled[other])
  room = @room(ovals, at)

  // A rival may grow less once it's shortened, so the order also has to hold with its placed oval.
  var outgrown = List<Oval>()
  for other, oval in placed {
    if is_rival[other] and ovals[other] != oval { outgrown.push(oval) }
  }

  Room {
    ..room,
    siblings: room.siblings + outgrown,
    share: shares.of_frame(@seeds[at].bounds, placed, at, is_rival),
    ceiling: ceiling_for(placed[at], placed),
  }
}

// Lets each balloon take what it needs, in the order of the script. Returns none unless all fit.
fn Stage.take_turns(self) -> List<Oval>? {
  claim if result is some(ovals) { @is_respected(ovals) }
  claim if result is some(ovals) {
    every at, oval in ovals { @holds_text(oval, at) }
  }

  var ovals = @as_placed()
  for at, seed in @seeds { ovals[at] = try seed.grown_in(@room(ovals, at)) }

  ovals
}

// A balloon that isn't settled still has its placed oval.
data Settlement { ovals: List<Oval>, is_settled: List<Bool> }

// Settles each balloon that fits in its share of the panel. No other text has a say in that.
fn Stage.settle(self) -> Settlement {
  claim @is_respected(result.ovals) and result.is_settled.size == @seeds.size
  claim every at, seed in @seeds {
    if result.is_settled[at] {
      @holds_text(result.ovals[at], at)
    } else {
      result.ovals[at] == seed.placed
    }
  }

  nobody = List.filled(@seeds.size, false)
  var ovals = @as_placed(), is_settled = copy nobody
  for at, seed in @seeds {
    invariant @is_respected(ovals)

    // Only an earlier balloon has settled, and one that hasn't is still as it was placed.
    invariant every other in 0..ovals.size {
      if is_settled[other] {
        other < at and @holds_text(ovals[other], other)
      } else {
        ovals[other] == @seeds[other].placed
      }
    }

    room = @shared_room(ovals, at, nobody)
    ovals[at] = seed.grown_in(room) else continue
    is_settled[at] = true
  }

  Settlement { ovals, is_settled }
}

// A line that's cut to its budget may settle, and is then no rival of the balloon at `at`. Returns
// who'd be settled, once for each larger share that such cuts could leave that balloon.
fn Stage.settled_by_cuts(self, ovals: [Oval], at: Size, is_settled: [Bool]) -> List<List<Bool>> {
  // The choices of lines to cut double with each line, but most of them leave the same few shares.
  // Keeping just one choice for each share stops that.
  var choice_by_share = Map<Rect, List<Bool>>()
  choice_by_share[@shared_room(ovals, at, is_settled).share] = is_settled
  for other, seed in @seeds {
    if other == at or is_settled[other] { continue }
    if seed.grown_in(@shared_room(ovals, other, is_settled)) is not none { continue }
    for choice in choice_by_share.values() {
      var more = choice
      more[other] = true
      _ = choice_by_share.get_or_insert(@shared_room(ovals, at, more).share, more)
    }
  }

  // The first cuts nothing, and leaves the share that the balloon has now.
  choice_by_share.values()[1..]
}

// Returns whether the text at `at` would fit, whichever of the panel's other lines were cut.
fn Stage.outlasts_cuts(self, ovals: [Oval], at: Size, is_settled: [Bool]) -> Bool {
  @settled_by_cuts(ovals, at, is_settled).all(settled => {
    (seed, room) = (@seeds[at], @shared_room(ovals, at, settled))
    seed.grown_in(room) is not none or seed.fits_in(longest_start(room, seed).oval)
  })
}

// A start can need a larger oval than the whole text does, so the text may fit in that oval after
// all. But more room can lead to another start's oval, and no line may stop fitting when a neighbor
// is cut. Returns whether the text at `at` has such a fit in `oval`, which a cut could take away.
fn Stage.is_fragile_fit(self, oval: Oval, ovals: [Oval], at: Size, is_settled: [Bool]) -> Bool {
  @seeds[at].fits_in(oval) and not @outlasts_cuts(ovals, at, is_settled)
}

// One balloon's oval, and its budget if its text is too long.
data Allotment { oval: Oval, budget: Size? = none }

// A balloon that couldn't settle grows for its whole text, or else for the longest start of it.
fn Stage.fill_share(self, ovals: [Oval], at: Size, is_settled: [Bool]) -> Allotment {
  claim @room(ovals, at).is_respected(@seeds[at].placed, @seeds[at].tail, result.oval)
  claim (result.budget is none) == @holds_text(result.oval, at)

  (seed, room) = (@seeds[at], @shared_room(ovals, at, is_settled))
  if seed.grown_in(room) is some(grown) { return Allotment { oval: grown } }

  start = longest_start(room, seed)
  oval = if @is_fragile_fit(start.oval, ovals, at, is_settled) { seed.placed } else { start.oval }
  if seed.fits_in(oval) { return Allotment { oval } }
  Allotment { oval, budget: budget_for(room, seed, start) }
}

// Those that can't settle divide what the others have left. If one of them is reworded, it either
// settles within the share that it had here or keeps that share, so the rest lose nothing.
fn Stage.share_out(self) -> Arrangement {
  claim @is_respected(result.ovals) and @flags_overflow(result)

  Settlement { ovals: settled, is_settled } = @settle()
  var ovals = settled, budgets = List.filled<Size?>(@seeds.size, none)
  for at in 0..@seeds.size {
    invariant @is_respected(ovals)
    invariant every later in at..ovals.size {
      is_settled[later] or ovals[later] == @seeds[later].placed
    }

    invariant every done in 0..ovals.size {
      if done < at or is_settled[done] {
        (budgets[done] is none) == @holds_text(ovals[done], done)
      } else {
        budgets[done] is none
      }
    }

    if is_settled[at] { continue }
    allotted = @fill_share(ovals, at, is_settled)
    (ovals[at], budgets[at]) = (allotted.oval, allotted.budget)
  }

  Arrangement { ovals, budgets }
}

pub fn Stage.arrange(self) -> Arrangement {
  claim @is_respected(result.ovals) and @flags_overflow(result)

  ovals = @take_turns() else return @share_out()
  Arrangement { budgets: List.filled<Size?>(ovals.size, none), ovals }
}
