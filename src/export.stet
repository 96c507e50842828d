// The files that go to the letterer and to the translators.
import csv
import json { Json }
import ./comic { Comic, Language, Page }
import ./fit { BalloonFit, Flag, PanelFit }
import ./font { TypeSize }
import ./geometry { Rect }
import ./sheet
import ./tail { Tail }
import ./typography { LineSpacing }

// Lengths are in millimetres. Pages, panels and balloons count from 1, in the order of the script.
data Placements {
  language: Text,
  type_size: TypeSize,
  // This is none for Helvetica.
  font: Text?,
  capitals: Bool,
  line_spacing: LineSpacing,
  pages: List<PagePlacement>,
}

data PagePlacement { page: Int, width: Int, height: Int, panels: List<PanelPlacement> }

data PanelPlacement {
  panel: Int,
  frame: Rect,
  out_of_order: Bool,
  balloons: List<BalloonPlacement>,
}

data BalloonPlacement {
  balloon: Int,
  oval: Rect,
  tail: Tail,
  type_size: TypeSize,
  lines: List<Text>,
  fits: Bool,
  characters: Size,
  budget: Size?,
  too_wide_word: Text?,
  flags: List<Flag>,
  missing: List<Char>,
}

Placements is Json

pub data File { name: Text, contents: Text }

// `flagged` has each language in which something is, and how many panels and balloons.
pub data Export { files: List<File>, flagged: List<(Text, Int)> }

// The placement says just what the fit does, with one space between the words of a line, and a
// hyphen after one that's divided.
spec fn BalloonPlacement.reports(self, fitted: BalloonFit) -> Bool {
  @oval == fitted.oval.box
    and identical(@tail, fitted.tail)
    and @type_size == fitted.type_size
    and @lines.size == fitted.lines.size
    and every at, line in fitted.lines {
      @lines[at] == line.words.join(" ") + if line.is_divided { "-" } else { "" }
    }
    and @fits == (fitted.overflow is none)
    and @budget == fitted.overflow?.budget
    and @flags == fitted.flags
    and @missing == fitted.missing
}

spec fn PagePlacement.reports(self, fits: [PanelFit]) -> Bool {
  @panels.size == fits.size and every index, panel in @panels {
    panel.panel == index + 1
      and panel.out_of_order == fits[index].is_out_of_order
      and panel.balloons.size == fits[index].balloons.size
      and every at, placed in panel.balloons {
        placed.balloon == at + 1 and placed.reports(fits[index].balloons[at])
      }
  }
}

fn balloon_placement(number: Int, fitted: BalloonFit) -> BalloonPlacement {
  BalloonPlacement {
    balloon: number,
    oval: fitted.oval.box,
    tail: fitted.tail,
    type_size: fitted.type_size,
    lines: fitted.lines.map(line => line.text()),
    fits: fitted.overflow is none,
    characters: fitted.characters,
    budget: fitted.overflow?.budget,
    too_wide_word: fitted.overflow?.too_wide_word,
    flags: fitted.flags,
    missing: fitted.missing,
  }
}

fn page_placement(number: Int, page: Page, fits: [PanelFit]) -> PagePlacement {
  claim result.page == number and result.reports(fits)

  panels = List.filled_by(fits.size, index => PanelPlacement {
    panel: index + 1,
    frame: page.panels[index].frame,
    out_of_order: fits[index].is_out_of_order,
    balloons: List.filled_by(
      fits[index].balloons.size,
      at => balloon_placement(at + 1, fits[index].balloons[at]),
    ),
  })

  PagePlacement { page: number, width: page.width, height: page.height, panels }
}

fn placements_for(book: Comic, language: Language) -> Placements {
  claim result.language == language.code and result.type_size == language.type_size
  claim result.font == language.house_font?.name
  claim result.capitals == language.capitals and result.line_spacing == language.line_spacing
  claim result.pages.size == book.pages.size
  claim every index, page in result.pages {
    page.page == index + 1 and page.reports(fit.fit_page(book.pages[index].value, language))
  }

  pages = List.filled_by(book.pages.size, index => {
    page = book.pages[index].value
    page_placement(index + 1, page, fit.fit_page(page, language))
  })

  Placements {
    language: language.code,
    type_size: language.type_size,
    font: language.house_font?.name,
    capitals: language.capitals,
    line_spacing: language.line_spacing,
    pages,
  }
}

fn Placements.count_flagged(self) -> Int {
  @pages.sum(
    page => page.panels.count(panel => panel.out_of_order) + page.panels.sum(
      panel => panel.balloons.count(balloon => not balloon.fits or not balloon.flags.is_empty())
    )
  )
}

// Lists the lines to shorten. It has the script's columns, so it can be imported once they are.
fn Placements.budgets(self, book: Comic) -> Text {
  var codes: List<Text> = [book.languages[0].code]
  codes.push_unique(@language)
  var writer = csv.Writer.for_people(',')
  headings: List<Text> = ["page", "panel", "balloon", "characters", "budget", "too wide"]
  writer.write_row(headings + codes)
  for page in @pages {
    for panel in page.panels {
      for placed in panel.balloons {
        budget = placed.budget else continue
        balloon = book.pages[page.page - 1].panels[panel.panel - 1].balloons[placed.balloon - 1]
        for number in [page.page, panel.panel, placed.balloon, placed.characters, budget] {
          writer.write_cell("{number}")
        }

        writer.write_cell(placed.too_wide_word else "")
        for code in codes { writer.write_cell(balloon.text_in(code)) }
        writer.end_row()
      }
    }
  }

  sheet.byte_order_mark + writer.take_text()
}

pub const script_name = "script.csv"

pub fn placements_name(code: Str) -> Text { "{code}.placements.json" }

pub fn budgets_name(code: Str) -> Text { "{code}.budgets.csv" }

pub fn all_languages(book: Comic) -> Export {
  // After the script, each language has two files. The first reads back as its placements.
  claim result.files.size == 1 + 2 * book.languages.size
  claim every index, language in book.languages {
    file = result.files[1 + 2 * index]
    file.name == "{language.code}.placements.json"
      and json.means(file.contents, placements_for(book, language))
  }

  var export = Export {
    files: [File { name: script_name, contents: sheet.write(book) }],
    flagged: [],
  }

  for index, language in book.languages {
    invariant every done in 0..index {
      file = export.files[1 + 2 * done]
      file.name == "{book.languages[done].code}.placements.json"
        and json.means(file.contents, placements_for(book, book.languages[done]))
    }

    placements = placements_for(book, language)
    export.files.push(File {
      name: placements_name(language.code),
      contents: json.pretty(json.encode(placements)) + "\n",
    })

    export.files.push(File {
      name: budgets_name(language.code),
      contents: placements.budgets(book),
    })

    flagged = placements.count_flagged()
    if flagged > 0 { export.flagged.push((language.code, flagged)) }
  }

  export
}

pub fn Export.summary(self) -> Text {
  if @flagged.is_empty() { return "Nothing is flagged." }
  "Still flagged: {@flagged.map(((code, count)) => "{count} in {code}").join(", ")}."
}
