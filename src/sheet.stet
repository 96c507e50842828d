// The script as a spreadsheet, with a row for each balloon and a column for each language. This
// matches rows to balloons, and wording.stet judges each cell.
import csv
import ./comic { Balloon, Code, Comic, Version }
import ./hyphens
import ./wording { Scope }

// Says which balloon a row is about, counting from 1.
const key_columns: List<Text> = ["page", "panel", "balloon"]

const separators: List<csv.Separator> = [',', ';', '\t', '|']

pub table Defect  | message: Str {
  no_key_columns  | "its first row has to name the columns page, panel and balloon"
  no_language     | "none of its columns is named with a language code, such as de"
  repeated_column | "two of its columns are for the same language"
  no_such_column  | "it has no column for this language"
}

const earlier_wording_hint =
  "To take earlier wordings, show a translation and press I, which imports its whole column."

// `remarks` says what wasn't taken from the sheet, and which of the assistant's edits it replaced.
pub data Outcome { book: Comic, changed: Size = 0, remarks: List<Text> = [] }

data Entry { code: Code, text: Text }

// The indexes of a balloon's page and panel, and its own.
data Place { page: Size, panel: Size, index: Size }

data Row {
  number: Size,
  // This is none if the comic has no such balloon.
  place: Place?,
  // This is none only if the sheet has no column for it.
  original: Text?,
  // The cells that the balloon may take.
  entries: List<Entry>,
}

fn balloon_at(book: Comic, place: Place) -> read Balloon {
  book.pages[place.page].panels[place.panel].balloons[place.index]
}

fn original_at(book: Comic, place: Place) -> Str {
  balloon_at(book, place).text_in(book.languages[0].code)
}

fn has_key_columns(names: [Text]) -> Bool { key_columns.all(name => names.has(name)) }

// Returns the position and the language of each column that has one, unless that was removed.
fn language_columns(book: Comic, names: [Text], edit remarks: List<Text>) -> List<(Size, Code)> {
  if not has_key_columns(names) { fail Defect.no_key_columns }
  var columns = List<(Size, Code)>()
  for index, name in names {
    if comic.parse_code(name) is some(code) {
      if columns.any(column => column.1 == code) { fail Defect.repeated_column }
      columns.push((index, code))
      if book.removed.has(code) {
        remarks.push(
          "The column “{name}” is left out, as you removed that language. A adds it again."
        )
      }
    } else if not key_columns.has(name) and not name.is_empty() {
      remarks.push("The column “{name}” is left out, as that isn't a language code.")
    }
  }

  if columns.is_empty() { fail Defect.no_language }
  columns.filter(column => not book.removed.has(column.1))
}

fn locate(book: Comic, reader: csv.Reader) -> Place? {
  [page, panel, index] = key_columns.filter_map(
    name => Size.of(try (try (try reader.get(name)).trim().to_int()).checked_sub(1))
  ) else return none
  _ = try (try (try book.pages.get(page)).panels.get(panel)).balloons.get(index)
  Place { page, panel, index }
}

// Returns the rows that have a text to take, or an original to check. A balloon that has an
// original keeps it, with its own soft hyphens, so there that cell is only checked.
fn read_rows(book: Comic, edit reader: csv.Reader, columns: [(Size, Code)]) -> List<Row> {
  original_code = book.languages[0].code
  var rows = List<Row>()
  while reader.next() {
    place = locate(book, reader)
    cells = columns.map(((column, code)) => Entry {
      code,
      text: csv.unescape_formula(reader.row[column]),
    })

    original: Text? = cells.first_where(cell => cell.code == original_code)?.text
    checks_original =
      original is not none and place is some(found) and not original_at(book, found).is_blank()
    var entries = cells.filter(cell => not cell.text.is_blank())
    if checks_original { entries.retain(entry => entry.code != original_code) }
    if checks_original or not entries.is_empty() {
      rows.push(Row { number: reader.row_number, place, original, entries })
    }
  }

  rows
}

// Rows are matched to balloons by this, so marking a word doesn't make an original another line.
fn line_of(original: Str) -> Text { wording.words_of(original.replace(hyphens.soft, "")) }

// Returns the balloons for which no row has both their numbers and their original, by its line.
fn balloons_without_rows(book: Comic, rows: [Row]) -> Map<Text, List<Place>> {
  listed = Set.of(rows.filter_map(row => (try row.place, line_of(try row.original))))
  var found = Map<Text, List<Place>>()
  for page_index, page in book.pages {
    for panel_index, panel in page.panels {
      for index in 0..panel.balloons.size {
        place = Place { page: page_index, panel: panel_index, index }
        line = line_of(original_at(book, place))
        if not listed.has((place, line)) { found.get_or_insert(line, []).push(place) }
      }
    }
  }

  found
}

// Balloons may have been added or reordered since the sheet was written, which its original column
// shows. Returns why the row seems to be for another balloon than the one at its place.
fn mismatch(book: Comic, row: Row, place: Place, rowless: Map<Text, List<Place>>) -> Text? {
  (line, own) = (line_of(try row.original), original_at(book, place))
  if own.is_blank() {
    if line.is_blank() { return none }
    other = try (try rowless.get(line)).first_where(other => other.page >= place.page)
    "its original is what page {other.page + 1}, panel {other.panel + 1}, balloon {other.index + 1} says"
  } else if line == line_of(own) {
    none
  } else {
    "its original isn't what that balloon says"
  }
}

// Offers the balloon a cell, and counts and reports what comes of it.
fn Outcome.enter(edit self, edit balloon: Balloon, entry: Entry, row: Size, scope: Scope) {
  spec was = (old balloon).version(entry.code).wording
  claim wording.keeps_own(was, balloon.version(entry.code).wording)
    or @remarks.size > (old @remarks).size

  // Under `i`, no earlier wording replaces a text.
  claim if scope is :new_wordings and wording.would_go_back(was, entry.text) {
    balloon == old balloon
  }

  edit version = balloon.versions.get_or_insert(entry.code, Version {})
  match version.wording.offer(entry.text, scope) {
    :already_imported | :own_words | :same_words => {}
    :new_words => @changed += 1
    :replaces_own(text) => {
      @changed += 1
      @remarks.push("Row {row} replaces your own wording in {entry.code}: “{text}”")
    }
    :earlier_wording => {
      if not @remarks.has(earlier_wording_hint) { @remarks.insert(0, earlier_wording_hint) }
      @remarks.push(
        "Row {row} has an earlier wording in {entry.code}, which is left out: “{entry.text}”"
      )
    }
  }
}

// The balloon has an original, and each row that has its numbers has a different one.
spec fn has_no_true_row(book: Comic, place: Place, rows: [Row]) -> Bool {
  place.page < book.pages.size
    and place.panel < book.pages[place.page].panels.size
    and place.index < book.pages[place.page].panels[place.panel].balloons.size
    and not original_at(book, place).is_blank()
    and every row in rows {
      row.place != place
        or (row.original is some(cell) and line_of(cell) != line_of(original_at(book, place)))
    }
}

// Offers each row's cells to its balloon, unless the row seems to be for another.
fn Outcome.take_rows(edit self, rows: [Row], scope: Scope, on_screen: Str) {
  claim if scope is :whole_column { comic.differs_only_in(old @book, @book, on_screen) }

  // A balloon that has an original takes nothing from a row with a different one.
  claim every place: Place {
    if has_no_true_row(old @book, place, rows) {
      balloon_at(@book, place) == balloon_at(old @book, place)
    }
  }

  book = copy @book  // Rows are judged by the comic as it was before any of them.
  rowless = balloons_without_rows(book, rows)
  var seen = Set<Place>()
  for row in rows {
    place = row.place else {
      @remarks.push("Row {row.number} is left out: no such balloon has been placed.")
      continue
    }

    if seen.has(place) {
      @remarks.push("Row {row.number} is left out: an earlier row is for the same balloon.")
    } else if mismatch(book, row, place, rowless) is some(reason) {
      @remarks.push("Row {row.number} is left out: {reason}.")
    } else {
      seen.add(place)
      var balloon = copy balloon_at(book, place)
      for entry in row.entries {
        if scope is :whole_column and entry.code != on_screen { continue }
        @enter(edit balloon, entry, row.number, scope)
      }

      @book.pages[place.page].edit_value(
        changed => changed.panels[place.panel].balloons[place.index] = balloon
      )
    }
  }
}

fn reader_with(sheet: Str, separator: csv.Separator) -> csv.Reader {
  var reader = csv.named_reader(sheet, separator)
  reader.rename_columns(name => name.trim().lower_ascii())
  reader
}

// The first row settles the separator, since dialogue can mislead a guess. If none gives the key
// columns, the guess only serves to say what's wrong.
fn reader_of(sheet: Str) -> csv.Reader {
  for separator in separators {
    reader = reader_with(sheet, separator) catch _ { continue }
    if has_key_columns(reader.names) { return reader }
  }

  reader_with(sheet, csv.guess_separator(sheet))
}

// Returns the comic once it has imported the sheet. `on_screen` is the code of the language whose
// whole column may be asked for. A blank cell changes nothing.
pub fn merge(book: Comic, sheet: Str, scope: Scope, on_screen: Str) -> Outcome {
  claim if succeeds and scope is :whole_column {
    comic.differs_only_in(book, result.book, on_screen)
  }

  var reader = reader_of(sheet), outcome = Outcome { book }
  columns = language_columns(book, reader.names, edit outcome.remarks)
  match scope {
    :new_wordings => for (_, code) in columns { _ = outcome.book.add_language(code) }
    :whole_column => if not columns.any(column => column.1 == on_screen) {
      fail Defect.no_such_column
    }
  }

  outcome.take_rows(read_rows(book, edit reader, columns), scope, on_screen)
  outcome
}

// Excel takes a file for UTF-8 only if it starts with this.
pub const byte_order_mark = "\u{feff}"

pub fn write(book: Comic) -> Text {
  var writer = csv.Writer.for_people(',')
  writer.write_row(key_columns + book.languages.map(language => Text(language.code)))
  for page_index, page in book.pages {
    for panel_index, panel in page.panels {
      for index, balloon in panel.balloons {
        key: List<Text> = ["{page_index + 1}", "{panel_index + 1}", "{index + 1}"]
        writer.write_row(key + book.languages.map(language => balloon.text_in(language.code)))
      }
    }
  }

  byte_order_mark + writer.take_text()
}
