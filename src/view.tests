// A Session runs the view with no terminal.
import ./comic { Comic }
import ./samples { two_languages }
import ./shapes { oval, point, rect }

const up = "\x1b[A"
const down = "\x1b[B"
const right = "\x1b[C"
const left = "\x1b[D"
const back_tab = "\x1b[Z"
const escape = "\x1b"

type Desk { state: App, session: ui.Session }

fn Desk.new(take book: Comic) -> Desk {
  Desk { state: App(book), session: ui.Session.new((80, 24)) }
}

// Returns the text on the screen after these keys are typed.
fn Desk.press(edit self, typed: Str) -> Text {
  @session.send_keys(typed)
  edit state = @state
  @session.render((edit provider) => with ui.View = edit provider { show(edit state) }).text()
}

test "a panel, a face and a balloon are outlined from the keyboard" {
  var desk = Desk(Comic("en"))
  expect desk.press("").contains("Press p to outline a panel")
  expect desk.press("b").contains("Select a panel first")
  expect desk.press("ps{left}{up}").contains("68 × 72 mm at 10, 10")
  expect desk.press("f2{right}{down}").contains("20 × 20 mm at 36, 48")
  expect desk.press("b{down}").contains("It has no text.")
  _ = desk.press("t{left}")

  page = desk.state.page()
  expect page.faces == [rect(36, 48, 20, 20)]
  expect page.panels[0].balloons.map(balloon => (balloon.oval, balloon.speaker))
    == [(oval(14, 16, 28, 16), point(44, 58))]
}

test "a panel is flagged as soon as a balloon is moved out of order, and cleared by undo" {
  var desk = Desk(two_languages())
  expect not desk.press("\t\t\t2{up}").contains("out of order")
  expect desk.press("1{up}").contains("Panel 1 ! out of order")
  expect desk.press("{back_tab}{back_tab}").contains("read 2, 1.")
  expect not desk.press("u").contains("out of order")
}

test "the help lists every key on a small screen, and keys do nothing behind it" {
  var desk = Desk(two_languages())
  screen = desk.press("?P")
  expect Command.all.all(command => screen.contains("{command.key}  {command.help}"))
  expect not desk.press(escape).contains("this list") and desk.state.book == two_languages()
}

test "no two commands share a key" {
  expect Set.of(Command.all.map(command => command.key)).size == Command.all.size
}

table Stroke | typed: Str {
  tab        | "\t"
  up         | "\x1b[A"
  down       | "\x1b[B"
  right      | "\x1b[C"
  left       | "\x1b[D"
  end        | "\x1b[F"
  escape     | "\x1b"
}

type Step = stroke(Stroke) | command(Command)

fn Step.typed(self) -> Text {
  match self {
    :stroke(stroke) => stroke.typed
    :command(command) => "{command.key}"
  }
}

test "after any keys, the screen is up to date and undo leads back to the start" (
  steps: List<Step>,
) {
  var desk = Desk(two_languages())
  _ = desk.press("\t\t")
  for step in steps {
    _ = desk.press(step.typed())
    expect desk.state.page().holds_everything()
    expect desk.state.fits.value == fit.fit_page(desk.state.page(), desk.state.language())
  }

  _ = desk.press(escape)
  _ = desk.press("u".repeat(steps.size))
  expect desk.state.book == two_languages()
}

test "a screen of any size can be drawn" (columns: u8, rows: u8) {
  var desk = Desk(two_languages())
  desk.session.resize((Int(columns), Int(rows)))
  _ = desk.press("\t\tz?")
}
