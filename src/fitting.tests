// Short ways for tests to change a page and fit it, and the one check that its budgets hold.
import random
import unicode
import ./comic { Balloon, Language, Page, Panel, Version }
import ./fit { BalloonFit, PanelFit, fit_page }
import ./geometry { Oval, Rect }
import ./lettering { Passage }

pub const german = Language { code: "de" }

pub fn one_panel(frame: Rect, balloons: [Balloon], faces: [Rect] = []) -> Page {
  Page { width: 90, height: 90, panels: [Panel { frame, balloons }], faces }
}

pub fn first_panel(page: Page) -> PanelFit { fit_page(page, german)[0] }

pub fn text_of(fitted: BalloonFit) -> Text { lettering.run_on(fitted.lines) }

fn change_version(edit balloon: Balloon, code: Str, change: fn(edit Version)) {
  var version = balloon.version(code)
  change(edit version)
  balloon.set_version(code, version)
}

pub fn retype(edit page: Page, at: Size, text: Str, code: Str = "de", panel: Size = 0) {
  change_version(edit page.panels[panel].balloons[at], code, version => version.wording.text = text)
}

pub fn place(edit page: Page, at: Size, oval: Oval) {
  change_version(edit page.panels[0].balloons[at], "de", version => version.oval = oval)
}

pub fn stop_growth(edit page: Page, at: Size, code: Str = "de") {
  change_version(edit page.panels[0].balloons[at], code, version => version.may_grow = false)
}

// Returns each way to end a line within its budget: after any whole word, and last at the budget.
pub fn cuts_within(typed: Str, budget: Size) -> List<Text> {
  words = typed.words().map(word => Text(word))
  starts = List.filled_by(words.size, count => words[..count].join(" "))
  starts.filter(start => unicode.grapheme_count(start) <= budget)
    + [Text(unicode.first_graphemes(typed, budget))]
}

data Cut { panel: Size, at: Size, text: Text }

// Once these cuts are made, their lines fit, and so does every line that did before.
fn expect_fit_after(cuts: [Cut], page: Page, language: Language, before: [PanelFit]) {
  var shortened = copy page
  for cut in cuts {
    retype(edit shortened, cut.at, cut.text, language.code, cut.panel)
  }

  for index, panel in fit_page(shortened, language) {
    for at, fitted in panel.balloons {
      is_cut = cuts.any(cut => (cut.panel, cut.at) == (index, at))
      if before[index].balloons[at].overflow is not none and not is_cut { continue }
      expect fitted.overflow is none

      typed = shortened.panels[index].balloons[at].text_in(language.code)
      box = fitted.oval.box
      expect Passage(typed, language.typography()).fits(box.width, box.height, fitted.type_size)
    }
  }
}

// Whichever lines are cut, and wherever within their budgets, no line is the worse for it. The
// seed chooses among the ways to cut several at once.
pub fn expect_budgets_hold(page: Page, language: Language, seed: Size = 0) {
  before = fit_page(page, language)
  var rng = random.new(seed), long_lines = List<List<Cut>>()
  for index, panel in before {
    for at, fitted in panel.balloons {
      budget = fitted.overflow?.budget else continue
      expect budget < fitted.characters
      typed = page.panels[index].balloons[at].text_in(language.code)
      long_lines.push(cuts_within(typed, budget).map(text => Cut { panel: index, at, text }))
    }
  }

  // Each line is cut alone in every way, and then all are cut at their budgets.
  var trials = Set.of(long_lines.flatten().map(cut => List.filled(1, cut)))
  trials.add(long_lines.map(cuts => cuts[cuts.size - 1]))

  // A translator cuts each at a word of her choice, and may leave some as they are.
  for _ in 0..3 {
    trials.add(long_lines.map(cuts => cuts[rng.below(cuts.size)]))
  }

  for _ in 0..4 {
    trials.add(long_lines.filter(_ => rng.below(4) > 0).map(cuts => cuts[rng.below(cuts.size)]))
  }

  for cuts in trials { expect_fit_after(cuts, page, language, before) }
}
