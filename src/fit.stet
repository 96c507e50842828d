// Fits one language's text to a page: grows the balloons, breaks the lines and flags what's wrong.
import ./arrangement { Arrangement, Seed, Stage }
import ./comic { Language, Page, Panel }
import ./geometry { Oval, Point, Rect }
import ./lettering { Line, Passage }
import ./order
import ./rules
import ./tail { Tail }

// Where there's room for it, growth leaves this many millimetres around a face or a tail's tip.
const breathing_room = 1

// `budget` is how many of the text's characters fit, counting spaces.
pub data Overflow { budget: Size, too_wide_word: Text? }

// Growth causes none of these. They come from how the balloon was placed.
pub table Flag      | message: Str {
  no_text           | "has no text"
  covers_face       | "covers a face"
  leaves_panel      | "leaves its panel"
  overlaps_balloon  | "overlaps another balloon"
  tail_hidden       | "hides its own tail"
  tail_crosses_face | "has its tail across a face"
}

pub data BalloonFit {
  oval: Oval,
  tail: Tail,
  lines: List<Line>,
  characters: Size,
  overflow: Overflow?,
  flags: List<Flag>,
}

pub data PanelFit { balloons: List<BalloonFit>, is_out_of_order: Bool }

pub fn BalloonFit.needs_attention(self) -> Bool { @overflow is not none or not @flags.is_empty() }

spec fn has_every_word(fitted: BalloonFit, text: Str) -> Bool {
  fitted.lines.flat_map(line => line.words) == text.words().list()
}

// The promises in SPEC.md, for one panel.
spec fn is_faithful(fitted: PanelFit, panel: Panel, faces: [Rect], code: Str) -> Bool {
  fitted.balloons.size == panel.balloons.size
    // No word is dropped or cut off.
    and every at, balloon in panel.balloons {
      has_every_word(fitted.balloons[at], balloon.version(code).text)
    }
    // Growth never covers a face or leaves the panel.
    and every at, balloon in panel.balloons {
      rules.grew_safely(balloon.placed(code), fitted.balloons[at].oval, panel.frame, faces)
    }
    // The panel is flagged just when its balloons aren't read in the order of the script.
    and fitted.is_out_of_order
      == not rules.is_in_script_order(fitted.balloons.map(balloon => balloon.oval))
    // Growth doesn't change who speaks first.
    and every a in 0..panel.balloons.size, b in 0..panel.balloons.size {
      rules.is_read_first(fitted.balloons[a].oval, fitted.balloons[b].oval)
        == rules.is_read_first(panel.balloons[a].placed(code), panel.balloons[b].placed(code))
    }
}

// Returns what growth should stay off, apart from what the placed oval covers already: areas, and
// the points of other tails that are too near to have one.
fn obstacles(page: Page, code: Str, panel: Size, index: Size) -> (List<Rect>, List<Point>) {
  var areas = page.faces.map(face => face.padded(breathing_room)), points = List<Point>()
  for other_panel, other in page.panels {
    if other_panel != panel { areas.push(other.frame) }  // It may be an inset.
    for other_index, balloon in other.balloons {
      tail = Tail(balloon.placed(code), balloon.aimed_at(code), page.faces)
      areas.push(tail.tip.surroundings(1))
      areas.push(tail.tip.surroundings(2 + breathing_room))
      if (other_panel, other_index) != (panel, index) { points.append(tail.path()) }
    }
  }

  areas.append(points.map(point => point.surroundings(1)))
  frame = page.panels[panel].frame
  placed = page.panels[panel].balloons[index].placed(code)
  (
    areas.filter(area => frame.overlaps(area) and not placed.covers(area)),
    points.filter(point => placed.covers(point.surroundings(1)) and not placed.has(point)),
  )
}

fn seed_of(page: Page, code: Str, panel: Size, index: Size) -> Seed {
  balloon = page.panels[panel].balloons[index]
  (keep_clear, keep_visible) = obstacles(page, code, panel, index)
  Seed {
    placed: balloon.placed(code),
    tail: Tail(balloon.placed(code), balloon.aimed_at(code), page.faces),
    passage: Passage(balloon.version(code).text),
    may_grow: balloon.version(code).may_grow,
    keep_clear,
    keep_visible,
  }
}

fn flags_for(stage: Stage, ovals: [Oval], at: Size) -> List<Flag> {
  (oval, tail) = (ovals[at], stage.seeds[at].tail)
  neighbors = ovals[..at] + ovals[at + 1..] + stage.elsewhere
  Flag.all.filter(flag => match flag {
    :no_text => stage.seeds[at].passage.words.is_empty()
    :covers_face => stage.faces.any(face => oval.covers(face))
    :leaves_panel => not stage.frame.contains(oval.box)
    :overlaps_balloon => neighbors.any(other => oval.overlaps(other))
    :tail_hidden => oval.has(tail.tip)
    :tail_crosses_face => tail.crosses_face(oval, stage.faces)
  })
}

fn fit_balloon(stage: Stage, arranged: Arrangement, at: Size) -> BalloonFit {
  (passage, box) = (stage.seeds[at].passage, arranged.ovals[at].box)
  BalloonFit {
    oval: arranged.ovals[at],
    tail: stage.seeds[at].tail,
    lines: passage.lines(box.width, box.height, stage.type_size),
    characters: passage.characters(),
    overflow: arranged.budgets[at].map(budget => Overflow {
      budget,
      too_wide_word: passage.too_wide_word(box.width, box.height, stage.type_size),
    }),
    flags: flags_for(stage, arranged.ovals, at),
  }
}

fn fit_panel(page: Page, language: Language, index: Size, elsewhere: [Oval]) -> PanelFit {
  require index < page.panels.size
  claim is_faithful(result, page.panels[index], page.faces, language.code)

  count = page.panels[index].balloons.size
  stage = Stage {
    frame: page.panels[index].frame,
    faces: page.faces,
    elsewhere,
    type_size: language.type_size,
    seeds: List.filled_by(count, at => seed_of(page, language.code, index, at)),
  }

  arranged = stage.arrange()
  PanelFit {
    balloons: List.filled_by(count, at => fit_balloon(stage, arranged, at)),
    is_out_of_order: not order.follows_script(arranged.ovals),
  }
}

// Returns a fit for each of the page's panels.
pub fn fit_page(page: Page, language: Language) -> List<PanelFit> {
  claim result.size == page.panels.size
  claim every index, panel in page.panels {
    is_faithful(result[index], panel, page.faces, language.code)
  }

  var panels = List<PanelFit>()
  for index in 0..page.panels.size {
    earlier = panels.flat_map(panel => panel.balloons.map(balloon => balloon.oval))
    later = page.panels[index + 1..].flat_map(
      panel => panel.balloons.map(balloon => balloon.placed(language.code))
    )
    panels.push(fit_panel(page, language, index, earlier + later))
  }

  panels
}
