// The program as the assistant meets it, for tests to type into. A Session runs the view with no
// terminal, and the comic's folder is "book", on the fake disk that each test provides.
import io
import json
import extra/term_ui as ui
import ./app { App }
import ./comic { Comic }
import ./foundry
import ./geometry { Rect }
import ./samples
import ./store
import ./view
import ./workspace { Workspace }

pub data Desk { work: Workspace, session: ui.Session, has_folder: Bool }

pub fn Desk.new(take book: Comic) -> Desk {
  io.make_folders("book")
  store.save("book", book)
  Desk { ..Desk.without_folder(book), has_folder: true }
}

// Nothing is saved here, and what a key asks of the folder stays in the state's `request`.
pub fn Desk.without_folder(take book: Comic) -> Desk {
  Desk { work: Workspace(App(book)), session: ui.Session.new((80, 24)), has_folder: false }
}

// Selects the only balloon, in German, with house.ttf in the folder.
pub fn Desk.on_one_balloon(german: Str) -> Desk {
  var desk = Desk(samples.one_balloon(german))
  io.save("book/house.ttf", foundry.house_ttf())
  _ = desk.press("l\t\t")
  desk
}

pub const house_font_keys = "Fhouse.ttf\r"

// Returns the text on the screen after these keys are typed.
pub fn Desk.press(edit self, typed: Str) -> Text {
  @session.send_keys(typed)
  edit work = @work
  has_folder = @has_folder
  @session
    .render((edit provider) => with ui.View = edit provider {
      view.show(edit work.state)
      if has_folder { work.serve("book") }
    })
    .text()
}

pub fn Desk.restart(edit self) {
  @work.save("book")
  self = Desk(store.load("book") else panic("it was saved"))
}

pub fn Desk.show_language(edit self, code: Str) {
  while @work.state.language().code != code { _ = @press("l") }
}

// Types the first balloon's text into the editor.
pub fn Desk.retype(edit self, code: Str, draft: Str) {
  @show_language(code)
  _ = @press("[\t\t\r\x15{draft}\r")
}

pub fn Desk.texts(self, code: Str) -> List<Text> { samples.texts(@work.state.book, code) }

// The keys that show the German, adding it if need be, and then import its whole column.
pub const german_column = "Ade\rI"

pub data Imported { screen: Text, report: List<Text> }

// Imports a sheet by these keys, and closes any report. A / may part its rows.
pub fn Desk.import_sheet(edit self, rows: Str, keys: Str = "i") -> Imported {
  io.save("book/script.csv", rows.replace(" / ", "\n"))
  screen = @press(keys)
  some(:report(report)) = copy @work.state.dialog else return Imported { screen, report: [] }
  _ = @press("\x1b")
  Imported { screen, report }
}

pub fn Desk.exported(edit self, name: Str) -> Text {
  expect @press("e").contains("Exported to")
  io.read_text("book/export/{name}")
}

// A language's placements, as the letterer would read them.
pub data Placements { font: Text?, capitals: Bool, line_spacing: F64, pages: List<PlacedPage> }
pub data PlacedPage { panels: List<PlacedPanel> }
pub data PlacedPanel { balloons: List<Placed> }

pub data Placed {
  oval: Rect,
  type_size: F64,
  lines: List<Text>,
  fits: Bool,
  characters: Int,
  budget: Int?,
  too_wide_word: Text?,
  flags: List<Text>,
  missing: List<Text>,
}

Placements is json.Json

pub fn Desk.placements(edit self, code: Str = "de") -> Placements {
  json.decode<Placements>(@exported("{code}.placements.json"))
}

// Exports, and returns the first balloon.
pub fn Desk.placed(edit self, code: Str = "de") -> Placed {
  @placements(code).pages[0].panels[0].balloons[0]
}

// Returns how a lone balloon with this German is exported, after these keys.
pub fn placed_after(typed: Str, german: Str) -> Placed {
  var desk = Desk.on_one_balloon(german)
  _ = desk.press(typed)
  desk.placed()
}
