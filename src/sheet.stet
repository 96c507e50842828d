// The script as a spreadsheet, with a row for each balloon and a column for each language.
import csv
import ./comic { Balloon, Code, Comic }
import ./spacing

// Says which balloon a row is about, counting from 1.
const key_columns: List<Text> = ["page", "panel", "balloon"]

pub table Defect  | message: Str {
  no_key_columns  | "its first row has to name the columns page, panel and balloon"
  no_language     | "none of its columns is named with a language code, such as de"
  repeated_column | "two of its columns are for the same language"
}

// `remarks` says what wasn't taken from the sheet, and which of the assistant's edits it replaced.
pub data Outcome { book: Comic, changed: Size = 0, remarks: List<Text> = [] }

data Entry { code: Code, text: Text }

// Returns the position and the language of each column that has one.
fn language_columns(names: [Text], edit remarks: List<Text>) -> List<(Size, Code)> {
  if not key_columns.all(name => names.has(name)) { fail Defect.no_key_columns }
  var columns = List<(Size, Code)>()
  for index, name in names {
    if comic.parse_code(name) is some(code) {
      if columns.any(column => column.1 == code) { fail Defect.repeated_column }
      columns.push((index, code))
    } else if not key_columns.has(name) and not name.is_empty() {
      remarks.push("The column “{name}” is left out, as that isn't a language code.")
    }
  }

  if columns.is_empty() { fail Defect.no_language }
  columns
}

// Returns the indexes of the row's page, panel and balloon, if the comic has such a balloon.
fn locate(book: Comic, reader: csv.Reader) -> (Size, Size, Size)? {
  [page, panel, index] = key_columns.filter_map(
    name => Size.of(try (try (try reader.get(name)).trim().to_int()).checked_sub(1))
  ) else return none
  _ = try (try (try book.pages.get(page)).panels.get(panel)).balloons.get(index)
  (page, panel, index)
}

fn has_same_words(first: Str, second: Str) -> Bool {
  spacing.plain(first).words().list() == spacing.plain(second).words().list()
}

// Balloons may have been reordered since the sheet was written, which its original column shows.
fn is_for_another_line(balloon: Balloon, original: Str, entries: [Entry]) -> Bool {
  entry = entries.first_where(each_entry => each_entry.code == original) else return false
  version = balloon.version(original)
  not (version.text.is_blank()
    or has_same_words(entry.text, version.text)
    or has_same_words(entry.text, version.imported))
}

// Only new wordings are taken. Each translator's sheet has the other languages as they were when it
// was sent out, and that mustn't put back a line that has been shortened since.
fn Outcome.enter(edit self, edit balloon: Balloon, entry: Entry, row: Size) {
  var version = balloon.version(entry.code)
  if entry.text == version.imported { return }
  if not has_same_words(entry.text, version.text) {
    if version.earlier.any(earlier => has_same_words(entry.text, earlier)) {
      @remarks.push(
        "Row {row} has an earlier wording in {entry.code}, which is left out: “{entry.text}”"
      )
      return
    }

    @changed += 1
    if version.text != version.imported and not version.text.is_blank() {
      @remarks.push("Row {row} replaces your own wording in {entry.code}: “{version.text}”")
    }
  }

  version.reword(entry.text)
  version.imported = entry.text
  balloon.set_version(entry.code, version)
}

// Returns the comic with the sheet's texts in it. A blank cell changes nothing.
pub fn merge(book: Comic, sheet: Str) -> Outcome {
  var reader = csv.named_reader(sheet, csv.guess_separator(sheet))
  reader.rename_columns(name => name.trim().lower_ascii())
  var outcome = Outcome { book }, seen = Set<(Size, Size, Size)>()
  columns = language_columns(reader.names, edit outcome.remarks)
  for (_, code) in columns { _ = outcome.book.add_language(code) }

  while reader.next() {
    row = reader.row_number
    entries = columns
      .map(((column, code)) => Entry { code, text: csv.unescape_formula(reader.row[column]) })
      .filter(entry => not entry.text.is_blank())
    if entries.is_empty() { continue }

    (page, panel, index) = locate(book, reader) else {
      outcome.remarks.push("Row {row} is left out: no such balloon has been placed.")
      continue
    }

    var balloon = book.pages[page].panels[panel].balloons[index]
    if seen.has((page, panel, index)) {
      outcome.remarks.push("Row {row} is left out: an earlier row is for the same balloon.")
    } else if is_for_another_line(balloon, book.languages[0].code, entries) {
      outcome.remarks.push("Row {row} is left out: its original isn't what that balloon says.")
    } else {
      seen.add((page, panel, index))
      for entry in entries { outcome.enter(edit balloon, entry, row) }
      outcome.book.pages[page].edit_value(
        changed => changed.panels[panel].balloons[index] = balloon
      )
    }
  }

  outcome
}

// Excel takes a file for UTF-8 only if it starts with this.
pub const byte_order_mark = "\u{feff}"

pub fn write(book: Comic) -> Text {
  var writer = csv.Writer.for_people(',')
  writer.write_row(key_columns + book.languages.map(language => Text(language.code)))
  for page_index, page in book.pages {
    for panel_index, panel in page.panels {
      for index, balloon in panel.balloons {
        key: List<Text> = ["{page_index + 1}", "{panel_index + 1}", "{index + 1}"]
        writer.write_row(key + book.languages.map(language => balloon.version(language.code).text))
      }
    }
  }

  byte_order_mark + writer.take_text()
}
