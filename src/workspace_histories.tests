// Imports after generated histories, some against the plain model in history.tests.
import random
import system { FakeDisk }
import unicode
import ./app
import ./desk { Desk, german_column }
import ./history { History }
import ./samples { comic_saying, texts, versions }

with Fs, Disk, FileInfo, FileControl = FakeDisk.new()

// There are few of these, so that earlier wordings keep coming back.
table Cell | text: Str {
  blank    | ""
  german   | "Ja."
  french   | "Oui."
  italian  | "Sì."
}

data Columns { de: [Cell; 2], fr: [Cell; 2] }

fn Columns.sheet(self) -> Text {
  rows = List.filled_by(2, at => "1,1,{at + 1},Yes.,{@de[at].text},{@fr[at].text}\n")
  "page,panel,balloon,en,de,fr\n" + rows.join("")
}

type Mishap = imported(Columns) | typed(Cell) | restarted

test "whatever went before, I takes a column whole and leaves the other languages alone" (
  mishaps: List<Mishap>,
  right: Columns,
) {
  set_time_limit(120s)
  var book = comic_saying([["Yes.", ""]])
  _ = book.add_language("de")
  var desk = Desk(book)
  for mishap in mishaps {
    desk.show_language("de")
    match mishap {
      :imported(columns) => _ = desk.import_sheet(columns.sheet())
      :typed(cell) => _ = desk.press("\t\t\r\x15{cell.text}\r[")
      :restarted => desk.restart()
    }
  }

  desk.show_language("de")
  before = copy desk.work.state.book
  _ = desk.import_sheet(right.sheet(), "I")
  after = copy desk.work.state.book
  for at, cell in right.de {
    expect texts(after, "de")[at]
      == if cell is :blank { texts(before, "de")[at] } else { cell.text }
  }

  expect after.languages == before.languages
  expect ["en", "fr"].all(code => versions(after, code) == versions(before, code))
  if after != before { _ = desk.press("u") }
  expect desk.work.state.book == before
}

// There are few of these, so that they keep coming back. Two differ only in a soft hyphen.
const wordings: List<Text> = ["Sehr schön", "Ruder her", "Ru\u{ad}der her", "Für dich", "Na gut"]

// Returns a wording as a translator's software might have written it.
fn respelled(wording: Str, edit rng: random.Rng) -> Text {
  spaced = wording.words().list().join(if rng.below(4) == 0 { "  " } else { " " })
  if rng.below(3) == 0 { unicode.nfd(spaced) } else { unicode.nfc(spaced) }
}

// The program and the model, taking the same steps.
type Trial { desk: Desk, model: History, rng: random.Rng }

fn Trial.new(seed: Size) -> Trial {
  var book = comic_saying([["Yes.", "Yes."]])
  _ = book.add_language("de")
  Trial { desk: Desk(book), model: History(2), rng: random.new(seed) }
}

// Adds the German again first, if it has been removed.
fn Trial.select(edit self, at: Size) {
  if @desk.work.state.book.languages.size == 1 { @press("Ade\r", model => model.add_german()) }
  @desk.work.state.go_to(app.Cursor { language: 1, item: :balloon(0, at) })
}

fn Trial.retype(edit self, at: Size, text: Str) {
  @select(at)
  _ = @desk.press("\r\x15{text.replace("\u{ad}", "|")}\r")
  @model.retype(at, text)
}

fn Trial.offer(edit self, at: Size, wording: Str, key: Str) {
  if wording == "" { return }
  @select(at)
  cell = respelled(wording, edit @rng)
  report = @desk.import_sheet("page,panel,balloon,de / 1,1,{at + 1},{cell}", key).report
  expected: List<Text> = if @model.offer(at, cell, is_forced: key == german_column)
      is some(remark) {
    ["Row 2 {remark}"]
  } else {
    []
  }

  expect report.filter(remark => remark.starts_with("Row")) == expected
}

fn Trial.press(edit self, keys: Str, in_model: fn(edit History)) {
  _ = @desk.press(keys)
  in_model(edit @model)
}

fn Trial.rearrange(edit self, at: Size) {
  @select(at)
  match @rng.below(6) {
    0 => @press("X", model => model.remove_german())
    1 => @press("b", model => model.add_balloon())
    2 if @model.texts().size > 1 => @press("x", model => model.remove_balloon(at))
    else => @press("<", model => model.move_up(at))
  }
}

fn Trial.step(edit self) {
  at = @rng.below(@model.texts().size)
  wording = wordings[@rng.below(wordings.size)]
  key = if @rng.below(4) == 0 { german_column } else { "i" }
  match @rng.below(36) {
    0 => {
      @desk.restart()
      @model.restart()
    }
    1 => @retype(at, "")
    2..=6 => @retype(at, wording)
    7..=11 => @press("e", model => model.export())
    12..=15 => for _ in 0..=@rng.below(4) { @press("u", model => model.undo()) }
    16..=18 => for _ in 0..=@rng.below(3) { @press("U", model => model.redo()) }
    19..=22 => @rearrange(at)
    23..=25 => @offer(at, @model.texts()[at], key)
    else => @offer(at, wording, key)
  }
}

test "imports take and report what a plain model does, whatever went before" (seed: Size) {
  set_time_limit(120s)
  var trial = Trial(seed)
  for _ in 0..100 {
    trial.step()
    expect trial.desk.texts("de") == trial.model.texts()
  }
}
