// Fits one language's text to a page: grows the balloons, breaks the lines and flags what's wrong.
import ./arrangement { Arrangement, Stage }
import ./comic { Balloon, Language, Page, Panel }
import ./font { TypeSize }
import ./geometry { Oval, Point, Rect }
import ./lettering { Line, Passage }
import ./order
import ./rules
import ./seeds { Seed }
import ./shares
import ./white_space
import ./tail { Tail }
import ./typography { Typography }

// Where there's room for it, growth leaves this many millimetres around a face or a tail's tip.
const breathing_room = 1

// `budget` is how many of the text's characters fit, counting spaces.
pub data Overflow { budget: Size, too_wide_word: Text? }

// Growth causes none of these. They come from the balloon's text, and how it was placed.
pub table Flag       | message: Str {
  no_text            | "has no text"
  covers_face        | "covers a face"
  leaves_panel       | "leaves its panel"
  overlaps_balloon   | "overlaps another balloon"
  tail_hidden        | "hides its own tail"
  tail_crosses_face  | "has its tail across a face"
  missing_characters | "has missing characters"
}

pub data BalloonFit {
  oval: Oval,
  tail: Tail,
  type_size: TypeSize,
  lines: List<Line>,
  characters: Size,
  overflow: Overflow?,
  flags: List<Flag>,
  // What its lettering needs and the font lacks.
  missing: List<Char>,
}

pub data PanelFit { balloons: List<BalloonFit>, is_out_of_order: Bool }

pub fn BalloonFit.needs_attention(self) -> Bool { @overflow is not none or not @flags.is_empty() }

spec fn has_every_word(fitted: BalloonFit, text: Str, setting: Typography) -> Bool {
  lettering.is_lettering_of(lettering.rejoined(fitted.lines), text, setting)
    and lettering.are_complete(fitted.lines)
}

// No word is divided if the text is too long anyway or fits with whole words, nor in a grown oval
// if the hyphen would get it flagged.
spec fn divides_only_to_fit(fitted: BalloonFit, balloon: Balloon, language: Language) -> Bool {
  passage = Passage(balloon.version(language.code).text, language.typography())
  has_grown = fitted.oval != balloon.placed(language.code)
  if fitted.overflow is not none
      or passage.fits_whole(fitted.oval.box.width, fitted.oval.box.height, fitted.type_size)
      or (has_grown and rules.lacks_only_hyphen(passage.words, passage.setting)) {
    lettering.are_whole(fitted.lines)
  } else {
    true
  }
}

// A line that's called too long doesn't fit its oval, however its words may be divided there.
spec fn is_too_long_if_said(fitted: BalloonFit, balloon: Balloon, language: Language) -> Bool {
  passage = Passage(balloon.version(language.code).text, language.typography())
  (box, has_grown) = (fitted.oval.box, fitted.oval != balloon.placed(language.code))
  if fitted.overflow is none {
    true
  } else if has_grown and rules.lacks_only_hyphen(passage.words, passage.setting) {
    not passage.fits_whole(box.width, box.height, fitted.type_size)
  } else {
    not passage.fits(box.width, box.height, fitted.type_size)
  }
}

// No word is divided, and no line called too long, without need.
spec fn is_sparing(fitted: PanelFit, panel: Panel, language: Language) -> Bool {
  fitted.balloons.size == panel.balloons.size and every at, balloon in panel.balloons {
    divides_only_to_fit(fitted.balloons[at], balloon, language)
      and is_too_long_if_said(fitted.balloons[at], balloon, language)
  }
}

// The promises in SPEC.md, for one panel.
spec fn is_faithful(fitted: PanelFit, panel: Panel, faces: [Rect], language: Language) -> Bool {
  code = language.code
  fitted.balloons.size == panel.balloons.size
    // No word is dropped or cut off.
    and every at, balloon in panel.balloons {
      has_every_word(fitted.balloons[at], balloon.version(code).text, language.typography())
    }
    // Each balloon has the size of type that was set for it.
    and every at, balloon in panel.balloons {
      fitted.balloons[at].type_size == balloon.type_size(language)
    }
    // Growth never covers a face or leaves the panel.
    and every at, balloon in panel.balloons {
      rules.grew_safely(balloon.placed(code), fitted.balloons[at].oval, panel.frame, faces)
    }
    // The panel is flagged just when its balloons aren't read in the order of the script.
    and fitted.is_out_of_order
      == not rules.is_in_script_order(fitted.balloons.map(balloon => balloon.oval))
    // Growth doesn't change who speaks first.
    and every a in 0..panel.balloons.size, b in 0..panel.balloons.size {
      rules.is_read_first(fitted.balloons[a].oval, fitted.balloons[b].oval)
        == rules.is_read_first(panel.balloons[a].placed(code), panel.balloons[b].placed(code))
    }
}

// When a line is said to fit, all of it is inside its oval.
spec fn is_inside_if_it_fits(fitted: BalloonFit, language: Language) -> Bool {
  fitted.overflow is not none
    or lettering.are_inside(
      fitted.lines,
      fitted.oval.box.width,
      fitted.oval.box.height,
      fitted.type_size,
      language.typography(),
    )
}

// The characters that are named, and flagged, are just those that the lines need and the font
// lacks.
spec fn names_what_is_missing(fitted: BalloonFit, setting: Typography) -> Bool {
  lettered = fitted.lines.map(line => line.text())
  fitted.flags.has(:missing_characters) == not fitted.missing.is_empty() and every char: Char {
    fitted.missing.has(char) == rules.is_missing(char, lettered, setting)
  }
}

// Returns whether the balloon would deserve the flag if nothing on the page had grown.
spec fn is_placed_so(flag: Flag, page: Page, code: Str, index: Size, at: Size) -> Bool {
  balloon = page.panels[index].balloons[at]
  (placed, tail) = (balloon.placed(code), tail_of(balloon, code, page.faces))
  match flag {
    :no_text =>
      white_space.plain(balloon.version(code).text).words().list().all(word => word.is_blank())
    :covers_face => any face in page.faces { placed.covers(face) }
    :leaves_panel => not rules.stays_inside(placed, page.panels[index].frame)
    :overlaps_balloon => any other_index, panel in page.panels {
      any other_at, other in panel.balloons {
        (other_index != index or other_at != at) and placed.overlaps(other.placed(code))
      }
    }
    :tail_hidden => placed.has(tail.tip)
    :tail_crosses_face => tail.crosses_face(placed, page.faces)
    // An oval only has a say in this one by a hyphen, which `divides_only_to_fit` covers.
    :missing_characters => true
  }
}

spec fn has_no_flag_from_growth(fitted: PanelFit, page: Page, code: Str, index: Size) -> Bool {
  every at, balloon in fitted.balloons {
    every flag in balloon.flags { is_placed_so(flag, page, code, index, at) }
  }
}

fn tail_of(balloon: Balloon, code: Str, faces: [Rect]) -> Tail {
  Tail(balloon.placed(code), balloon.aimed_at(code), faces)
}

// Returns what growth should stay off, apart from what the placed oval covers already: areas, and
// the points of other tails that are too near to have one.
fn obstacles(page: Page, code: Str, panel: Size, index: Size) -> (List<Rect>, List<Point>) {
  var areas = page.faces.map(face => face.padded(breathing_room)), points = List<Point>()
  for other_panel, other in page.panels {
    if other_panel != panel { areas.push(other.frame) }  // It may be an inset.
    for other_index, balloon in other.balloons {
      tail = tail_of(balloon, code, page.faces)
      areas.push(tail.tip.surroundings(1))
      areas.push(tail.tip.surroundings(2 + breathing_room))
      if (other_panel, other_index) != (panel, index) { points.append(tail.path()) }
    }
  }

  areas.append(points.map(point => point.surroundings(1)))
  frame = page.panels[panel].frame
  placed = page.panels[panel].balloons[index].placed(code)
  (
    areas.filter(area => frame.overlaps(area) and not placed.covers(area)),
    points.filter(point => placed.covers(point.surroundings(1)) and not placed.has(point)),
  )
}

// Growth keeps off other panels, so balloons of two panels only compete where each was placed over
// the other's. They keep to their own sides, so that neither's wording decides what the other gets.
fn bounds_of(page: Page, code: Str, panel: Size, index: Size) -> Rect {
  frame = page.panels[panel].frame
  placed = page.panels[panel].balloons[index].placed(code)
  var bounds = frame
  for other_panel, other in page.panels {
    if other_panel == panel or not placed.covers(other.frame) { continue }
    for balloon in other.balloons {
      rival = balloon.placed(code)
      if not (balloon.version(code).may_grow and rival.covers(frame)) { continue }
      bounds = shares.halfway(bounds, placed.box, rival.box, is_earlier: panel < other_panel)
        else return placed.box
    }
  }

  bounds
}

fn seed_of(page: Page, language: Language, panel: Size, index: Size) -> Seed {
  code = language.code
  balloon = page.panels[panel].balloons[index]
  (keep_clear, keep_visible) = obstacles(page, code, panel, index)
  Seed {
    placed: balloon.placed(code),
    tail: tail_of(balloon, code, page.faces),
    passage: Passage(balloon.version(code).text, language.typography()),
    type_size: balloon.type_size(language),
    may_grow: balloon.version(code).may_grow,
    bounds: bounds_of(page, code, panel, index),
    keep_clear,
    keep_visible,
  }
}

fn deserves(flag: Flag, stage: Stage, ovals: [Oval], at: Size, is_any_missing: Bool) -> Bool {
  (oval, tail) = (ovals[at], stage.seeds[at].tail)
  match flag {
    :no_text => stage.seeds[at].passage.typed.all(word => word.is_blank())
    :covers_face => stage.faces.any(face => oval.covers(face))
    :leaves_panel => not stage.frame.contains(oval.box)
    :overlaps_balloon => stage.elsewhere.any(other => oval.overlaps(other))
      or any other in 0..ovals.size { other != at and oval.overlaps(ovals[other]) }
    :tail_hidden => oval.has(tail.tip)
    :tail_crosses_face => tail.crosses_face(oval, stage.faces)
    :missing_characters => is_any_missing
  }
}

fn fit_balloon(stage: Stage, arranged: Arrangement, at: Size) -> BalloonFit {
  (passage, type_size) = (stage.seeds[at].passage, stage.seeds[at].type_size)
  box = arranged.ovals[at].box
  lines = passage.lines(box.width, box.height, type_size, may_divide: arranged.budgets[at] is none)
  missing = lettering.missing_in(lines.map(line => line.text()), passage.setting)
  BalloonFit {
    oval: arranged.ovals[at],
    tail: stage.seeds[at].tail,
    type_size,
    lines,
    characters: passage.characters(),
    overflow: arranged.budgets[at].map(budget => Overflow {
      budget,
      too_wide_word: passage.too_wide_word(box.width, box.height, type_size),
    }),
    flags: Flag.all.filter(
      flag => deserves(flag, stage, arranged.ovals, at, not missing.is_empty())
    ),
    missing,
  }
}

// An oval of another panel only overlaps a balloon of this one that was placed over some balloon.
spec fn intrudes_on_none(oval: Oval, page: Page, code: Str, index: Size) -> Bool {
  every at, balloon in page.panels[index].balloons {
    not balloon.placed(code).overlaps(oval)
      or is_placed_so(:overlaps_balloon, page, code, index, at)
  }
}

fn stage_of(page: Page, language: Language, index: Size, elsewhere: [Oval]) -> Stage {
  require index < page.panels.size

  Stage {
    frame: page.panels[index].frame,
    faces: page.faces,
    elsewhere,
    seeds: List.filled_by(
      page.panels[index].balloons.size,
      at => seed_of(page, language, index, at),
    ),
  }
}

fn fit_panel(page: Page, language: Language, index: Size, elsewhere: [Oval]) -> PanelFit {
  require index < page.panels.size
  proved require every other in elsewhere { intrudes_on_none(other, page, language.code, index) }
  claim is_faithful(result, page.panels[index], page.faces, language)
  claim is_sparing(result, page.panels[index], language)
  claim has_no_flag_from_growth(result, page, language.code, index)
  claim every fitted in result.balloons { is_inside_if_it_fits(fitted, language) }
  claim every fitted in result.balloons { names_what_is_missing(fitted, language.typography()) }
  claim every at, balloon in page.panels[index].balloons {
    result.balloons[at].oval == balloon.placed(language.code)
      or every other in elsewhere { geometry.are_apart(result.balloons[at].oval, other) }
  }

  stage = stage_of(page, language, index, elsewhere)
  arranged = stage.arrange()
  prove every at in 0..stage.seeds.size, flag: Flag {
    if deserves(flag, stage, arranged.ovals, at, true) {
      is_placed_so(flag, page, language.code, index, at)
    }
  } by {
    cases flag
  }

  PanelFit {
    balloons: List.filled_by(stage.seeds.size, at => fit_balloon(stage, arranged, at)),
    is_out_of_order: not order.follows_script(arranged.ovals),
  }
}

// Each oval of a fitted panel is as it was placed, or is off the balloons of all the later panels.
spec fn spares_later_panels(fitted: PanelFit, page: Page, code: Str, index: Size) -> Bool {
  fitted.balloons.size == page.panels[index].balloons.size
    and every at, balloon in page.panels[index].balloons {
      fitted.balloons[at].oval == balloon.placed(code)
        or every later in index + 1..page.panels.size {
          every other in page.panels[later].balloons {
            geometry.are_apart(fitted.balloons[at].oval, other.placed(code))
          }
        }
    }
}

// Returns the ovals around the next panel: those that have been fitted, and the rest as placed.
fn ovals_elsewhere(page: Page, code: Str, done: [PanelFit]) -> List<Oval> {
  require done.size < page.panels.size
  proved require every index, panel in done { spares_later_panels(panel, page, code, index) }
  claim every other in result { intrudes_on_none(other, page, code, done.size) }
  claim every later in done.size + 1..page.panels.size {
    every balloon in page.panels[later].balloons { result.has(balloon.placed(code)) }
  }

  var ovals = List<Oval>()
  for index, panel in page.panels {
    invariant every other in ovals { intrudes_on_none(other, page, code, done.size) }
    invariant every later in done.size + 1..index {
      every balloon in page.panels[later].balloons { ovals.has(balloon.placed(code)) }
    }

    if index < done.size {
      ovals.append(done[index].balloons.map(balloon => balloon.oval))
    }

    if index > done.size {
      ovals.append(panel.balloons.map(balloon => balloon.placed(code)))
    }
  }

  ovals
}

// Returns a fit for each of the page's panels.
pub fn fit_page(page: Page, language: Language) -> List<PanelFit> {
  claim result.size == page.panels.size
  claim every index, panel in page.panels {
    is_faithful(result[index], panel, page.faces, language)
  }

  claim every index, panel in page.panels { is_sparing(result[index], panel, language) }
  claim every index, panel in result { has_no_flag_from_growth(panel, page, language.code, index) }
  claim every panel in result {
    every fitted in panel.balloons { is_inside_if_it_fits(fitted, language) }
  }

  claim every panel in result {
    every fitted in panel.balloons { names_what_is_missing(fitted, language.typography()) }
  }

  var panels = List<PanelFit>()
  for index in 0..page.panels.size {
    invariant panels.size == index

    // The prover can find this one, but takes a minute over it.
    invariant every done, panel in panels {
      is_faithful(panel, page.panels[done], page.faces, language)
    }

    invariant every done, panel in panels {
      has_no_flag_from_growth(panel, page, language.code, done)
    }

    invariant every done, panel in panels { is_sparing(panel, page.panels[done], language) }
    invariant every done, panel in panels { spares_later_panels(panel, page, language.code, done) }

    panels.push(fit_panel(page, language, index, ovals_elsewhere(page, language.code, panels)))
  }

  panels
}
