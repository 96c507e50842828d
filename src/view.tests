import system { FakeDisk }
import ./comic { Comic, Version }
import ./desk { Desk }
import ./foundry
import ./geometry { Oval }
import ./samples { comic_saying, demo_german, two_languages, version_saying }
import ./shapes { oval, point, rect }
import ./sheet
import ./speech
import ./store

// No test here has a folder, so this stays empty.
with Fs, Disk, FileInfo, FileControl = FakeDisk.new()

const up = "\x1b[A"
const down = "\x1b[B"
const right = "\x1b[C"
const left = "\x1b[D"
const back_tab = "\x1b[Z"
const escape = "\x1b"

test "a panel, a face and a balloon are outlined from the keyboard" {
  var desk = Desk.without_folder(Comic("en"))
  expect desk.press("").contains("Press p to outline a panel")
  expect desk.press("b").contains("Select a panel first")
  expect desk.press("ps{left}{up}").contains("68 × 72 mm at 10, 10")
  expect desk.press("f2{right}{down}").contains("20 × 20 mm at 36, 48")
  expect desk.press("b{down}").contains("It has no text.")
  _ = desk.press("t{left}")

  page = desk.work.state.page()
  expect page.faces == [rect(36, 48, 20, 20)]
  expect page.panels[0].balloons.map(balloon => (balloon.oval, balloon.speaker))
    == [(oval(14, 16, 28, 16), point(44, 58))]
}

test "a panel is flagged as soon as a balloon is moved out of order, and cleared by undo" {
  var desk = Desk.without_folder(two_languages())
  expect not desk.press("\t\t\t5{up}").contains("out of order")
  expect desk.press("1{up}").contains("Panel 1 ! out of order")
  expect desk.press("{back_tab}{back_tab}").contains("read 2, 1.")
  expect not desk.press("u").contains("out of order")
}

test "a line that's too long is found, shown with its budget and shortened" {
  var desk = Desk.without_folder(two_languages())
  expect desk.press("n").contains("Nothing is flagged in en.")
  expect desk.press("ln").contains("150 to 91 characters")
  screen = desk.press("\r")
  expect screen.contains("Then get going!")
    and screen.contains("150 characters, and the budget is 91")
  expect desk.press("\x15Dann los, du Quälgeist!").contains("23 characters")
  expect desk.press("\rn").contains("Nothing is flagged in de.")
  expect desk.press("l").contains("Then get going!")
}

// Selects the second balloon in German, with this text in both languages and growth off.
fn with_second_balloon(text: Str, shape: Oval) -> Desk {
  var book = two_languages()
  book.pages[0].edit_value(page => {
    edit balloon = page.panels[0].balloons[1]
    balloon.set_version("en", version_saying(text))
    balloon.set_version("de", Version { ..version_saying(text), oval: shape, may_grow: false })
  })

  var desk = Desk.without_folder(book)
  _ = desk.press("l\t\t\t")
  desk
}

// Returns the sidebar's words as one line.
fn sidebar(screen: Str) -> Text {
  screen.lines()
    .filter_map(row => row.replace("┃", "│").split_text("│").get(1).map(cell => Text(cell)))
    .join(" ")
    .words()
    .list()
    .join(" ")
}

fn Desk.expect_warnings_shown(edit self) {
  fitted = copy @work.state.fits[0].balloons[1]
  budget = fitted.overflow?.budget else panic("it's too long")
  shown = sidebar(@press(""))
  expect shown.contains("shorten it from {fitted.characters} to {budget} characters.")
  expect fitted.flags.all(flag => shown.contains("It {flag.message}."))
  editor = @press("\r")
  expect editor.contains("characters, and the budget is {budget} ")
  expect editor.contains("A | between two letters") and editor.contains("Esc cancels")
}

test "the demo's longest line leaves room for its budget on a small screen" {
  var desk = with_second_balloon(demo_german, oval(50, 14, 23, 16))
  expect sidebar(desk.press("")).contains("from 166 to 53 characters.")
  desk.expect_warnings_shown()
}

test "no text is so long that it crowds out a budget or a flag" {
  text = "Donau".repeat(each(1, 6, 200)) + " Ruderboote".repeat(each(12, 400))
  var desk = with_second_balloon(text, each(oval(50, 14, 23, 16), oval(5, 13, 23, 22)))
  desk.expect_warnings_shown()
}

test "a shout that lacks a whole alphabet shows its size, its budget and each character" {
  text = "the quick brown fox jumps over the lazy dog, " + "zwölf große Boxkämpfer ".repeat(20)
  var desk = with_second_balloon(text, oval(5, 13, 23, 12))
  desk.work.state.set_font(foundry.house_font())
  shown = sidebar(desk.press(")"))
  expect shown.contains("110%") and shown.contains("It is too long: shorten it from 504 to")
  expect shown.contains("It leaves its panel. It overlaps another balloon.")
  expect shown.contains("“t h e q u i c k b r o w n f x j m p s v l a z y d g ö ß ä”")
}

test "Esc leaves a text as it was" {
  var desk = Desk.without_folder(two_languages())
  _ = desk.press("\t\t\rq x{escape}")
  expect desk.work.state.book == App(two_languages()).book and desk.work.state.request is none
}

test "the next flag may be on another page, or earlier on this one" {
  var desk = Desk.without_folder(two_languages())
  _ = desk.press("lPpbn")
  expect desk.work.state.cursor == Cursor { page: 0, language: 1, item: :balloon(0, 1) }
  _ = desk.press("n")
  expect desk.work.state.cursor == Cursor { page: 1, language: 1, item: :balloon(0, 0) }
  _ = desk.press("x[{back_tab}n")
  expect desk.work.state.cursor == Cursor { page: 0, language: 1, item: :balloon(0, 1) }
}

test "languages are added and removed, but not the original" {
  var desk = Desk.without_folder(Comic("en"))
  expect desk.press("X").contains("The original can't be removed.")
  expect desk.press("AFrench\r").contains("That isn't a code")
  expect desk.press("\x15FR\r").contains("languages: en fr")
    and desk.work.state.cursor.language == 1
  expect desk.press("X").contains("Removed fr.")
  expect desk.work.state.book == Comic { ..Comic("en"), removed: ["fr"] }
}

test "growth can be turned off, type made smaller, and a balloon put back" {
  var desk = Desk.without_folder(two_languages())
  expect desk.press("l\t\t").contains("Grown to")
  expect desk.press("g").contains("to 37 characters")
  expect not desk.press("---").contains("too long") and desk.work.state.language().type_size == 5.5
  expect desk.press("1{down}").contains("Adjusted for this language")
  expect desk.press("o").contains("22 × 12 mm at 14, 12")
}

test "there's nothing to undo at first, and nothing to redo after a new change" {
  var desk = Desk.without_folder(comic_saying([["Hi"]]))
  expect desk.press("u").contains("There's nothing to undo.")
  expect desk.press("+uCU").contains("There's nothing to redo.")
  expect desk.work.state.language().type_size == 7 and desk.work.state.language().capitals
}

test "a run of arrows goes on past an edit that's refused, or that keeps the text" {
  var desk = Desk.without_folder(comic_saying([["Hi"]]))
  _ = desk.press("\t\t(((((")
  before = copy desk.work.state.book
  _ = desk.press("{right}{each("(", "a", "\r\r")}{right}u")
  expect desk.work.state.book == before
}

test "the help lists every key on a small screen, and keys do nothing behind it" {
  var desk = Desk.without_folder(two_languages())
  screen = desk.press("?P")
  expect Command.all.all(command => screen.contains("{command.key}  {command.help}"))
  expect keys.other_keys.all(((key, help)) => screen.contains("{key}  {help}"))
  expect screen.contains("close")
  expect not desk.press(escape).contains("this list")
    and desk.work.state.book == App(two_languages()).book
}

test "no two commands share a key" {
  expect Set.of(Command.all.map(command => command.key)).size == Command.all.size
}

table Stroke | typed: Str {
  tab        | "\t"
  up         | "\x1b[A"
  down       | "\x1b[B"
  right      | "\x1b[C"
  left       | "\x1b[D"
  end        | "\x1b[F"
  enter      | "\r"
  escape     | "\x1b"
}

type Step = stroke(Stroke) | command(Command)

fn Step.typed(self) -> Text {
  match self {
    :stroke(stroke) => stroke.typed
    :command(command) => "{command.key}"
  }
}

test "after any keys, the screen is up to date and undo leads back to the start" (
  steps: List<Step>,
) {
  var desk = Desk.without_folder(two_languages())
  _ = desk.press("\t\t")
  for step in steps {
    _ = desk.press(step.typed())
    expect desk.work.state.page().holds_everything()
    expect desk.work.state.fits.value
      == fit.fit_page(desk.work.state.page(), desk.work.state.language())
  }

  _ = desk.press(escape)
  _ = desk.press("u".repeat(steps.size))
  expect desk.work.state.book == App(two_languages()).book
}

type Adjustment =
  | arrow(u8)
  | tool(layout.Tool)
  | other_balloon
  | retype(speech.Word)
  | aim
  | growth
  | larger
  | closer
  | capitals
  | shout
  | put_back

test "nothing that's done to a translation's balloons changes another language" (
  adjustments: List<Adjustment>,
) {
  var book = two_languages()
  _ = book.add_language("fr")
  var desk = Desk.without_folder(book)
  _ = desk.press("l\t\t")
  for adjustment in adjustments {
    typed: Text = match adjustment {
      :arrow(which) => [up, down, left, right][which % 4]
      :tool(tool) => tool.name.first_bytes(1)
      :other_balloon => if desk.work.state.cursor.item is :balloon(0, 0) { "\t" } else { back_tab }
      :retype(word) => "\r {word.text}\r"
      :aim => "a"
      :growth => "g"
      :larger => "+"
      :closer => "\{"
      :capitals => "C"
      :shout => ")"
      :put_back => "o"
    }

    _ = desk.press(typed)
  }

  for other in [0, 2] {
    expect fit.fit_page(desk.work.state.page(), desk.work.state.book.languages[other])
      == fit.fit_page(book.pages[0].value, book.languages[other])
  }
}

test "a screen of any size can be drawn" (columns: u8, rows: u8) {
  var desk = Desk.without_folder(two_languages())
  desk.session.resize((Int(columns), Int(rows)))
  _ = desk.press("\t\tz?")
}

table Restyling  | typed: Str {
  capitals       | "C"
  closer         | "\{"
  further        | "}"
  whisper        | "("
  shout          | ")"
  helvetica      | "F\r"
  house_font     | ""
  other_language | "l"
}

test "no lettering setting changes a wording, and one u undoes each" (steps: List<Restyling>) {
  set_time_limit(120s)
  var desk = Desk.without_folder(two_languages())
  _ = desk.press("\t\t")
  for step in steps {
    before = copy desk.work.state.book
    if step is :house_font { desk.work.state.set_font(foundry.house_font()) }
    _ = desk.press(step.typed)
    expect sheet.write(desk.work.state.book) == sheet.write(two_languages())
    if desk.work.state.book == before { continue }
    _ = desk.press("u")
    expect desk.work.state.book == before
    _ = desk.press("U")
    expect App(store.decode(store.encode(desk.work.state.book))).book == desk.work.state.book
  }
}
