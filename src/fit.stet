// Fits one language's text to a page: grows the balloons, breaks the lines and flags what's wrong.
part fit_terms

import ./arrangement { Arrangement, Stage }
import ./comic { Balloon, Language, Page, Panel }
import ./font { TypeSize }
import ./geometry { Oval, Rect }
import ./lettering { Line, Passage }
import ./missing_characters
import ./order
import ./rules
import ./seeds { Seed }
import ./tail { Tail }
import ./typography { Typography }
import ./white_space

// `budget` is how many of the text's characters fit, counting spaces.
pub data Overflow { budget: Size, too_wide_word: Text? }

// Growth causes none of these. They come from the balloon's text, and how it was placed.
pub table Flag       | message: Str {
  no_text            | "has no text"
  covers_face        | "covers a face"
  leaves_panel       | "leaves its panel"
  overlaps_balloon   | "overlaps another balloon"
  tail_hidden        | "hides its own tail"
  tail_crosses_face  | "has its tail across a face"
  missing_characters | "has missing characters"
}

pub data BalloonFit {
  oval: Oval,
  tail: Tail,
  type_size: TypeSize,
  lines: List<Line>,
  characters: Size,
  overflow: Overflow?,
  flags: List<Flag>,
  // What its lettering needs and the font lacks.
  missing: List<Char>,
}

pub data PanelFit { balloons: List<BalloonFit>, is_out_of_order: Bool }

pub fn BalloonFit.needs_attention(self) -> Bool { @overflow is not none or not @flags.is_empty() }

// Judges the balloon at `at` once it's lettered. `ovals` are those of its whole panel.
fn BalloonFit.deserves(self, flag: Flag, stage: Stage, ovals: [Oval], at: Size) -> Bool {
  match flag {
    :no_text => stage.seeds[at].passage.typed.all(word => word.is_blank())
    :covers_face => stage.faces.any(face => @oval.covers(face))
    :leaves_panel => not stage.frame.contains(@oval.box)
    :overlaps_balloon => stage.elsewhere.any(other => @oval.overlaps(other))
      or any other in 0..ovals.size { other != at and @oval.overlaps(ovals[other]) }
    :tail_hidden => @oval.has(@tail.tip)
    :tail_crosses_face => @tail.crosses_face(@oval, stage.faces)
    :missing_characters => not @missing.is_empty()
  }
}

fn fit_balloon(stage: Stage, arranged: Arrangement, at: Size) -> BalloonFit {
  (passage, type_size) = (stage.seeds[at].passage, stage.seeds[at].type_size)
  box = arranged.ovals[at].box
  lines = passage.lines(box.width, box.height, type_size, may_divide: arranged.budgets[at] is none)
  missing = missing_characters.find(lines.map(line => line.text()), passage.setting)
  var fitted = BalloonFit {
    oval: arranged.ovals[at],
    tail: stage.seeds[at].tail,
    type_size,
    lines,
    characters: passage.characters(),
    overflow: arranged.budgets[at].map(budget => Overflow {
      budget,
      too_wide_word: passage.too_wide_word(box.width, box.height, type_size),
    }),
    flags: [],
    missing,
  }

  fitted.flags = Flag.all.filter(flag => fitted.deserves(flag, stage, arranged.ovals, at))
  fitted
}

fn stage_of(page: Page, language: Language, index: Size, elsewhere: [Oval]) -> Stage {
  require index < page.panels.size

  Stage {
    frame: page.panels[index].frame,
    faces: page.faces,
    elsewhere,
    seeds: List.filled_by(page.panels[index].balloons.size, at => Seed(page, language, index, at)),
  }
}

fn fit_panel(page: Page, language: Language, index: Size, elsewhere: [Oval]) -> PanelFit {
  require index < page.panels.size
  proved require every other in elsewhere { intrudes_on_none(other, page, language.code, index) }
  claim is_faithful(result, page.panels[index], page.faces, language)
  claim is_sparing(result, page.panels[index], language)
  claim has_no_flag_from_growth(result, page, language.code, index)
  claim every fitted in result.balloons { is_inside_if_it_fits(fitted, language) }
  claim every fitted in result.balloons { names_what_is_missing(fitted, language.typography()) }
  claim every at, balloon in page.panels[index].balloons {
    result.balloons[at].oval == balloon.placed(language.code)
      or every other in elsewhere { geometry.are_apart(result.balloons[at].oval, other) }
  }

  stage = stage_of(page, language, index, elsewhere)
  arranged = stage.arrange()
  prove every at in 0..stage.seeds.size, flag: Flag, fitted: BalloonFit {
    if fitted.oval == arranged.ovals[at]
        and identical(fitted.tail, stage.seeds[at].tail)
        and fitted.deserves(flag, stage, arranged.ovals, at) {
      is_placed_so(flag, page, language.code, index, at)
    }
  } by {
    cases flag
  }

  PanelFit {
    balloons: List.filled_by(stage.seeds.size, at => fit_balloon(stage, arranged, at)),
    is_out_of_order: not order.follows_script(arranged.ovals),
  }
}

// Returns the ovals around the next panel: those that have been fitted, and the rest as placed.
fn ovals_elsewhere(page: Page, code: Str, done: [PanelFit]) -> List<Oval> {
  require done.size < page.panels.size
  proved require every index, panel in done { spares_later_panels(panel, page, code, index) }
  claim every other in result { intrudes_on_none(other, page, code, done.size) }
  claim every later in done.size + 1..page.panels.size {
    every balloon in page.panels[later].balloons { result.has(balloon.placed(code)) }
  }

  var ovals = List<Oval>()
  for index, panel in page.panels {
    invariant every other in ovals { intrudes_on_none(other, page, code, done.size) }

    if index < done.size {
      ovals.append(done[index].balloons.map(balloon => balloon.oval))
    }

    if index > done.size {
      ovals.append(panel.balloons.map(balloon => balloon.placed(code)))
    }
  }

  ovals
}

// Returns a fit for each of the page's panels.
pub fn fit_page(page: Page, language: Language) -> List<PanelFit> {
  claim result.size == page.panels.size
  claim every index, panel in page.panels {
    is_faithful(result[index], panel, page.faces, language)
  }

  claim every index, panel in page.panels { is_sparing(result[index], panel, language) }
  claim every index, panel in result { has_no_flag_from_growth(panel, page, language.code, index) }
  claim every panel in result {
    every fitted in panel.balloons { is_inside_if_it_fits(fitted, language) }
  }

  claim every panel in result {
    every fitted in panel.balloons { names_what_is_missing(fitted, language.typography()) }
  }

  var panels = List<PanelFit>()
  for index in 0..page.panels.size {
    invariant panels.size == index

    // The prover can find this one, but takes a minute over it.
    invariant every done, panel in panels {
      is_faithful(panel, page.panels[done], page.faces, language)
    }

    invariant every done, panel in panels {
      has_no_flag_from_growth(panel, page, language.code, done)
    }

    invariant every done, panel in panels { is_sparing(panel, page.panels[done], language) }
    invariant every done, panel in panels { spares_later_panels(panel, page, language.code, done) }

    panels.push(fit_panel(page, language, index, ovals_elsewhere(page, language.code, panels)))
  }

  panels
}
