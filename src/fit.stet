// Fits one language's text to a page: grows the balloons, breaks the lines and flags what's wrong.
import unicode
import ./comic { Balloon, Language, Page, Panel }
import ./font { TypeSize }
import ./geometry { Oval, Point, Rect }
import ./growth { Room }
import ./lettering { Line, Passage }
import ./order
import ./rules
import ./tail { Tail }

// Where there's room for it, growth leaves this many millimetres around a face or a tail's tip.
const breathing_room = 1

// A reader takes balloons whose tops are closer than this many millimetres to be side by side.
const clear_lead = 4

// `budget` is how many of the text's characters fit, counting spaces.
pub data Overflow { budget: Size, too_wide_word: Text? }

// Growth causes none of these. They come from how the balloon was placed.
pub table Flag      | message: Str {
  no_text           | "has no text"
  covers_face       | "covers a face"
  leaves_panel      | "leaves its panel"
  overlaps_balloon  | "overlaps another balloon"
  tail_hidden       | "hides its own tail"
  tail_crosses_face | "has its tail across a face"
}

pub data BalloonFit {
  oval: Oval,
  tail: Tail,
  lines: List<Line>,
  characters: Size,
  overflow: Overflow?,
  flags: List<Flag>,
}

pub data PanelFit { balloons: List<BalloonFit>, is_out_of_order: Bool }

pub fn BalloonFit.needs_attention(self) -> Bool { @overflow is not none or not @flags.is_empty() }

spec fn has_every_word(fitted: BalloonFit, text: Str) -> Bool {
  fitted.lines.flat_map(line => line.words) == text.words().list()
}

// The promises in SPEC.md, for one panel.
spec fn is_faithful(fitted: PanelFit, panel: Panel, faces: [Rect], code: Str) -> Bool {
  fitted.balloons.size == panel.balloons.size
    // No word is dropped or cut off.
    and every at, balloon in panel.balloons {
      has_every_word(fitted.balloons[at], balloon.version(code).text)
    }
    // Growth never covers a face or leaves the panel.
    and every at, balloon in panel.balloons {
      rules.grew_safely(balloon.placed(code), fitted.balloons[at].oval, panel.frame, faces)
    }
    // The panel is flagged just when its balloons aren't read in the order of the script.
    and fitted.is_out_of_order
      == not rules.is_in_script_order(fitted.balloons.map(balloon => balloon.oval))
    // Growth doesn't change who speaks first.
    and every a in 0..panel.balloons.size, b in 0..panel.balloons.size {
      rules.is_read_first(fitted.balloons[a].oval, fitted.balloons[b].oval)
        == rules.is_read_first(panel.balloons[a].placed(code), panel.balloons[b].placed(code))
    }
}

// Returns what growth should stay off, apart from what the placed oval covers already: areas, and
// the points of other tails that are too near to have one.
fn obstacles(page: Page, code: Str, panel: Size, index: Size) -> (List<Rect>, List<Point>) {
  var areas = page.faces.map(face => face.padded(breathing_room)), points = List<Point>()
  for other_panel, other in page.panels {
    if other_panel != panel { areas.push(other.frame) }  // It may be an inset.
    for other_index, balloon in other.balloons {
      tail = Tail(balloon.placed(code), balloon.aimed_at(code), page.faces)
      areas.push(tail.tip.surroundings(1))
      areas.push(tail.tip.surroundings(2 + breathing_room))
      if (other_panel, other_index) != (panel, index) { points.append(tail.path()) }
    }
  }

  areas.append(points.map(point => point.surroundings(1)))
  frame = page.panels[panel].frame
  placed = page.panels[panel].balloons[index].placed(code)
  (
    areas.filter(area => frame.overlaps(area) and not placed.covers(area)),
    points.filter(point => placed.covers(point.surroundings(1)) and not placed.has(point)),
  )
}

// A balloon that answers one on its right has to stay well below it, or it would seem to come
// first.
fn ceiling_for(placed: Oval, siblings: [Oval]) -> Int {
  var ceiling = 0
  for other in siblings {
    if order.reads_before(other, placed) and other.box.left > placed.box.left {
      ceiling = max(ceiling, other.box.top + clear_lead)
    }
  }

  min(ceiling, placed.box.top)
}

// Finds how much of a text that's too long can be made to fit, and returns that and its oval.
//
// Lines are centered, so fewer words may not fit where more do: a long word can lose its place in
// the middle. People cut at a whole word, so the budget stops short of the first that won't do.
fn longest_start(
  room: Room,
  placed: Oval,
  tail: Tail,
  passage: Passage,
  size: TypeSize,
) -> (Size, Oval) {
  claim room.is_respected(placed, result.1)

  var oval = placed, fitting: Size = 0, too_many = passage.characters()
  for count in 1..passage.words.size {
    start = Passage(passage.words[..count].join(" "))
    grown = room.grow(placed, tail, start, size) else {
      too_many = start.characters()
      break
    }

    (fitting, oval) = (start.characters(), grown)
  }

  text = passage.text()
  while too_many - fitting > 1 {
    middle = (fitting + too_many) / 2
    if room.grow(placed, tail, Passage(unicode.first_graphemes(text, middle)), size)
        is some(grown) {
      (fitting, oval) = (middle, grown)
    } else {
      too_many = middle
    }
  }

  (fitting, oval)
}

fn flags_for(room: Room, oval: Oval, tail: Tail, passage: Passage) -> List<Flag> {
  Flag.all.filter(flag => match flag {
    :no_text => passage.words.is_empty()
    :covers_face => room.faces.any(face => oval.covers(face))
    :leaves_panel => not room.frame.contains(oval.box)
    :overlaps_balloon => room.neighbors.any(other => oval.overlaps(other))
    :tail_hidden => oval.has(tail.tip)
    :tail_crosses_face => tail.crosses_face(oval, room.faces)
  })
}

fn fit_balloon(room: Room, balloon: Balloon, language: Language) -> BalloonFit {
  claim room.is_respected(balloon.placed(language.code), result.oval)
  claim has_every_word(result, balloon.version(language.code).text)

  (placed, size) = (balloon.placed(language.code), language.type_size)
  tail = Tail(placed, balloon.aimed_at(language.code), room.faces)
  passage = Passage(balloon.version(language.code).text)

  var oval = placed, overflow: Overflow? = none
  if room.grow(placed, tail, passage, size) is some(grown) {
    oval = grown
  } else {
    (budget, largest) = longest_start(room, placed, tail, passage, size)
    oval = largest
    overflow = Overflow {
      budget,
      too_wide_word: passage.too_wide_word(oval.box.width, oval.box.height, size),
    }
  }

  BalloonFit {
    oval,
    tail,
    lines: passage.lines(oval.box.width, oval.box.height, size),
    characters: passage.characters(),
    overflow,
    flags: flags_for(room, oval, tail, passage),
  }
}

// Balloons grow one at a time, in the order of the script. So none depends on a later one's text,
// and shortening a line to its budget takes no room from the others.
fn fit_panel(page: Page, language: Language, index: Size, elsewhere: [Oval]) -> PanelFit {
  require index < page.panels.size
  claim is_faithful(result, page.panels[index], page.faces, language.code)

  panel = page.panels[index]
  var ovals = panel.balloons.map(balloon => balloon.placed(language.code))
  var balloons = List<BalloonFit>()
  spec placed = ovals
  for at, balloon in panel.balloons {
    invariant balloons.size == at and ovals.size == panel.balloons.size
    invariant every done in 0..at { balloons[done].oval == ovals[done] }
    invariant every done in 0..at {
      has_every_word(balloons[done], panel.balloons[done].version(language.code).text)
    }

    invariant every done in 0..at {
      rules.grew_safely(placed[done], ovals[done], panel.frame, page.faces)
    }

    invariant every a in 0..ovals.size, b in 0..ovals.size {
      rules.is_read_first(ovals[a], ovals[b]) == rules.is_read_first(placed[a], placed[b])
    }

    siblings = ovals[..at] + ovals[at + 1..]
    neighbors = siblings + elsewhere
    (keep_clear, keep_visible) = obstacles(page, language.code, index, at)
    room = Room {
      frame: panel.frame,
      faces: page.faces,
      siblings,
      neighbors,
      keep_clear,
      keep_visible,
      ceiling: ceiling_for(ovals[at], siblings),
      may_grow: balloon.version(language.code).may_grow,
    }

    fitted = fit_balloon(room, balloon, language)
    ovals[at] = fitted.oval
    balloons.push(fitted)
  }

  prove balloons.map(balloon => balloon.oval) == ovals
  PanelFit { balloons, is_out_of_order: not order.follows_script(ovals) }
}

// Returns a fit for each of the page's panels.
pub fn fit_page(page: Page, language: Language) -> List<PanelFit> {
  claim result.size == page.panels.size
  claim every index, panel in page.panels {
    is_faithful(result[index], panel, page.faces, language.code)
  }

  var panels = List<PanelFit>()
  for index in 0..page.panels.size {
    earlier = panels.flat_map(panel => panel.balloons.map(balloon => balloon.oval))
    later = page.panels[index + 1..].flat_map(
      panel => panel.balloons.map(balloon => balloon.placed(language.code))
    )
    panels.push(fit_panel(page, language, index, earlier + later))
  }

  panels
}
