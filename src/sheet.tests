import random
import ./comic { Panel }
import ./fitting
import ./samples {
  comic_saying, in_english, long_german, short_german, strip, texts, two_languages, version_saying,
}

fn merge_new(book: Comic, sheet: Str) -> Outcome { merge(book, sheet, :new_wordings, "en") }

fn merge_column(book: Comic, sheet: Str, code: Str) -> Outcome {
  merge(book, sheet, :whole_column, code)
}

fn reworded(take book: Comic, code: Str, text: Str) -> Comic {
  book.pages[0].edit_value(page => fitting.retype(edit page, 0, text, code))
  book
}

test "a sheet adds its languages, in any order of rows and columns" {
  outcome = merge_new(
    two_languages(),
    "FR;Balloon;Panel;Page;notes\r\nAllons-y !;2;1;1;x\r\n;;;;\r\n\"Midi; ou jamais.\"; 1;1;1;\r\n",
  )
  expect texts(outcome.book, "fr") == ["Midi; ou jamais.", "Allons-y !"] and outcome.changed == 2
  expect texts(outcome.book, "de") == [short_german, long_german]
  expect outcome.remarks == ["The column “notes” is left out, as that isn't a language code."]
}

test "a blank cell erases nothing" {
  expect merge_new(two_languages(), "page,panel,balloon,de\n1,1,1, \n").book == two_languages()
}

test "a row that has no balloon is reported" {
  key = each("1,1,3", "1,2,1", "2,1,1", "0,1,1", "1,1,x", ",,", "1,1,-9223372036854775808")
  outcome = merge_new(two_languages(), "page,panel,balloon,de\n{key},Hallo\n")
  expect outcome.book == two_languages()
  expect outcome.remarks == ["Row 2 is left out: no such balloon has been placed."]
}

test "a translation doesn't go into a balloon that says something else, or that has had its row" {
  outcome = merge_new(
    two_languages(),
    "page,panel,balloon,en,it\n1,1,1,Then get going!,Vai!\n1,1,2,Then  get going!,Via!\n1,1,2,,Su!\n",
  )
  expect texts(outcome.book, "it") == ["", "Via!"]
  expect outcome.remarks == [
    "Row 2 is left out: its original isn't what that balloon says.",
    "Row 4 is left out: an earlier row is for the same balloon.",
  ]
}

test "a blank balloon doesn't take the row of the one that it was put ahead of" {
  outcome = merge_new(
    comic_saying([["", "Give me the oars."]]),
    "page,panel,balloon,en,de\n1,1,1,Give me the oars.,Gib mir die Ruder.\n",
  )
  expect texts(outcome.book, "en") == ["", "Give me the oars."]
  expect texts(outcome.book, "de") == ["", ""] and outcome.changed == 0
  expect outcome.remarks
    == ["Row 2 is left out: its original is what page 1, panel 1, balloon 2 says."]
}

test "a blank balloon may repeat a line that has a row of its own" {
  book = comic_saying([[each("Help!", ""), ""]])
  outcome = merge_new(book, "page,panel,balloon,en,de\n1,1,1,Help!,Hilfe!\n1,1,2,Help!,Zu Hilfe!\n")
  expect texts(outcome.book, "en") == ["Help!", "Help!"]
  expect texts(outcome.book, "de") == ["Hilfe!", "Zu Hilfe!"] and outcome.remarks == []
}

test "a line is looked for on the blank balloon's page and later ones, as they were before" {
  header = "page,panel,balloon,en\n"
  book = comic_saying([["Yes."], ["", ""], ["No  way."]])
  expect merge_new(book, header + "2,1,1,Yes.\n2,1,2,Yes.\n").changed == 2

  // Only a row with both its numbers and its original accounts for the other balloon.
  expect merge_new(book, header + "2,1,1,No way.\n3,1,1,No way.\n").changed == 1
  expect merge_new(book, header + "2,1,1,No way.\n" + each("", "3,1,1,Maybe.\n")).remarks[0]
    == "Row 2 is left out: its original is what page 3, panel 1, balloon 1 says."
}

test "a blank balloon knows another's line in any of its forms" {
  forms = Original.all.filter(original => original.line == "give")
  (book, cell) = (comic_saying([["", each(forms).text]]), each(forms).text)
  returned = "page,panel,balloon,en\n1,1,1,\"{cell}\"\n"
  expect merge_new(book, returned).book == book
  expect merge_new(book, returned + "1,1,2,\"{cell}\"\n") is Outcome { changed: 1, remarks: [], .. }
}

test "a line break doesn't make an original another line" {
  outcome =
    merge_new(two_languages(), "page,panel,balloon,en,it\n1,1,2,Then\u{2028}get going!,Via!\n")
  expect texts(outcome.book, "it") == ["", "Via!"] and outcome.changed == 1
}

test "reading a sheet again keeps the assistant's wording, until the translator changes that cell" {
  first = "page,panel,balloon,fr\n1,1,1,Beaucoup trop long\n"
  book = reworded(merge_new(two_languages(), first).book, "fr", "Court")
  expect merge_new(book, first) == Outcome { book }

  outcome = merge_new(book, "page,panel,balloon,fr\n1,1,1,Bref\n")
  expect texts(outcome.book, "fr")[0] == "Bref"
  expect outcome.remarks == ["Row 2 replaces your own wording in fr: “Court”"]
}

// The sample's versions are as an older comic.json has them, with no `is_typed`.
test "a wording that was typed in an older comic stays the assistant's too" {
  book = merge_new(two_languages(), write(two_languages())).book
  expect merge_new(book, "page,panel,balloon,de\n1,1,1,Los!\n").remarks
    == ["Row 2 replaces your own wording in de: “{short_german}”"]
}

test "one translator's sheet doesn't undo another's" {
  book = merge_new(two_languages(), "page,panel,balloon,fr\n1,1,2,Allez !\n").book
  sent = write(book)
  shortened = merge_new(book, sent.replace(long_german, "Dann los!")).book
  outcome = merge_new(shortened, sent.replace("Allez !", "En route !"))
  expect texts(outcome.book, "fr")[1] == "En route !"
  expect texts(outcome.book, "de")[1] == "Dann los!" and outcome.changed == 1
  expect outcome.remarks == [
    earlier_wording_hint,
    "Row 3 has an earlier wording in de, which is left out: “{long_german}”",
  ]
}

test "one column is taken even if it hasn't changed, and a typed wording is reported" {
  first = "page,panel,balloon,fr\n1,1,1,Beaucoup trop long\n"
  outcome =
    merge_column(reworded(merge_new(two_languages(), first).book, "fr", "Court"), first, "fr")
  expect texts(outcome.book, "fr")[0] == "Beaucoup trop long" and outcome.changed == 1
  expect outcome.remarks == ["Row 2 replaces your own wording in fr: “Court”"]
}

test "one column's rows are checked as a whole sheet's are" {
  var book = comic_saying([["", "Row!", "Yes."]])
  _ = book.add_language("de")
  returned =
    "page,panel,balloon,en,de\n1,1,1,Row!,A\n1,1,2,No.,B\n1,1,3,Yes.,C\n1,1,3,,D\n1,1,4,,E\n"
  outcome = merge_column(book, returned, "de")
  expect texts(outcome.book, "de") == ["", "", "C"] and outcome.remarks.size == 4
  expect outcome.remarks == merge_new(book, returned).remarks
}

test "a sheet that can't be understood is refused whole" {
  expect merge_new(two_languages(), each("", "page,balloon,de\n")) fails Defect.no_key_columns
  expect merge_new(two_languages(), "page,panel,balloon,German\n") fails Defect.no_language
  expect merge_new(two_languages(), "page,panel,balloon,pt_br,pt-br\n") fails Defect.repeated_column
  expect merge_new(two_languages(), "page,panel,balloon,de\n1,1,1,Ja, gut\n") fails csv.ParseError {
    line: 2,
    ..,
  }
}

fn expect_round_trip(text: Str) {
  written = write(reworded(two_languages(), "de", text))
  expect texts(merge_new(two_languages(), written).book, "de")[0] == text
}

test "any text comes back from the sheet as it went in" (text: Text) {
  if not text.is_blank() { expect_round_trip(text) }
}

test "dialogue with semicolons on several lines comes back too" { expect_round_trip(";\n;\n;\n;a") }

test "no punctuation in a cell changes how a sheet is read" (seed: Size) {
  var rng = random.new(seed), writer = csv.Writer.for_people(each(',', ';', '\t', '|'))
  marks = [",", ";", "\t", "|", "\""]
  text = List.filled_by(rng.below(12) + 1, _ => "a{marks[rng.below(marks.size)]}b").join("\n")
  writer.write_row(key_columns + ["de"])
  for cell in ["1", "1", "1", text] { writer.write_cell(cell) }
  writer.end_row()
  expect texts(merge_new(two_languages(), writer.take_text()).book, "de")[0] == text
}

test "dialogue that looks like a formula comes back too" {
  expect_round_trip(each("- Oui ?", "=)", "'Tis I", "'-", "a;b;c;d;e;f;g\th", "\"Non\"\nmerci"))
}

// The lines repeat often, as short ones do in a comic.
fn random_comic(edit rng: random.Rng) -> Comic {
  lines: List<Text> = ["Help!", "Row!", "Yes.", "No."]
  comic_saying(List.filled_by(3, _ => List.filled_by(1 + rng.below(3), _ => lines[rng.below(4)])))
}

fn all_balloons(book: Comic) -> List<Balloon> {
  book.pages.flat_map(page => page.panels.flat_map(panel => panel.balloons))
}

// The sheet as it comes back, with each line translated as itself in brackets.
fn translated_sheet(take book: Comic) -> Text {
  _ = book.add_language("de")
  for edit shared in book.pages {
    shared.edit_value(
      page => for edit balloon in page.panels[0].balloons {
        balloon.set_version("de", version_saying("({balloon.text_in("en")})"))
      }
    )
  }

  write(book)
}

// Puts in a blank balloon, which may have a new panel or page to itself.
fn insert_blank(edit book: Comic, edit rng: random.Rng) {
  (at, blank) = (rng.below(book.pages.size), in_english(""))
  var page = copy book.pages[at].value
  match rng.below(4) {
    0 => return book.pages.insert(at, Frozen.of(strip([blank])))
    1 => page.panels.insert(0, Panel { frame: page.panels[0].frame, balloons: [blank] })
    else => page.panels[0].balloons.insert(rng.below(page.panels[0].balloons.size + 1), blank)
  }

  book.pages[at] = Frozen.of(page)
}

test "wherever balloons are put in after a sheet went out, none gets another's line" (seed: Size) {
  var rng = random.new(seed), book = random_comic(edit rng)
  (returned, rows) = (translated_sheet(book), all_balloons(book).size)
  for _ in 0..=rng.below(3) { insert_blank(edit book, edit rng) }

  outcome = merge_new(book, returned)
  after = all_balloons(outcome.book)
  for at, before in all_balloons(book) {
    (original, german) = (before.text_in("en"), after[at].text_in("de"))
    expect after[at].text_in("en") == original and (german == "" or german == "({original})")
  }

  // Each row is either taken or reported.
  expect after.count(balloon => balloon.text_in("de") != "") + outcome.remarks.size == rows
}

test "if no balloon has moved, each blank one takes its row" (seed: Size) {
  var rng = random.new(seed), book = random_comic(edit rng)
  returned = translated_sheet(book)
  for edit shared in book.pages {
    shared.edit_value(
      page => for edit balloon in page.panels[0].balloons {
        if rng.below(2) == 0 { balloon = in_english("") }
      }
    )
  }

  outcome = merge_new(book, returned)
  expect write(outcome.book) == returned and outcome.remarks == []
}

// Originals that have the same `line` count as the same.
table Original | line: Str | text: Str {
  blank        | ""        | ""
  spaces       | ""        | " \u{a0}"
  give         | "give"    | "Give the oars to René."
  spaced       | "give"    | "Give the\noars  to René. "
  marked       | "give"    | "Give the oars to Re\u{ad}né."
  stray_marks  | "give"    | "\u{ad} Gi\u{ad}ve the oars to René.\u{ad}"
  split_accent | "give"    | "Give the oars to Rene\u{301}."
  split_marked | "give"    | "Give the oars to Rene\u{ad}\u{301}."
  no_accent    | "rene"    | "Give the oars to Rene."
  keep         | "keep"    | "Keep the oars."
}

fn with_german(take book: Comic) -> Comic {
  _ = book.add_language("de")
  book
}

fn merge_by_either_key(book: Comic, returned: Str) -> Outcome {
  if each(true, false) { merge_new(book, returned) } else { merge_column(book, returned, "de") }
}

test "a balloon that has an original takes a row with the same one, and any other is reported" {
  (own, cell) = (each(Original.all.filter(original => original.line != "")), each(Original.all))
  german = each("Ja.", "")
  first_sheet = "page,panel,balloon,en,de\n1,1,1,\"{each(Original.all).text}\",\n"
  book = reworded(merge_new(comic_saying([[""]]), first_sheet).book, "en", own.text)
  outcome = merge_by_either_key(book, "page,panel,balloon,en,de\n1,1,1,\"{cell.text}\",{german}\n")
  if cell.line == own.line {
    expect texts(outcome.book, "de") == [german] and outcome.remarks == []
    expect texts(outcome.book, "en") == [own.text]
    expect outcome.changed == if german == "" { 0 } else { 1 }
  } else {
    expect outcome == Outcome {
      book,
      remarks: ["Row 2 is left out: its original isn't what that balloon says."],
    }
  }
}

test "a blank balloon takes a row whose original is blank too" {
  (own, cell) = (each(Original.blank, :spaces), each(Original.blank, :spaces))
  book = with_german(comic_saying([[own.text, "", cell.text]]))
  outcome = merge_by_either_key(
    book,
    "page,panel,balloon,en,de\n1,1,1,{cell.text},Platsch!\n1,1,2,,\n1,1,4,,\n",
  )
  expect texts(outcome.book, "de") == ["Platsch!", "", ""] and outcome.remarks == []
}

test "however balloons are moved or removed, none with an original gets another's line" (
  seed: Size,
) {
  var rng = random.new(seed)
  lines: List<Text> = ["", "Row!", "Yes.", "No."]
  var originals = List.filled_by(5, _ => lines[rng.below(4)])
  returned = translated_sheet(comic_saying([originals]))
  rng.shuffle(edit originals)
  originals.truncate(1 + rng.below(5))

  outcome = merge_by_either_key(with_german(comic_saying([originals])), returned)
  for at, german in texts(outcome.book, "de") {
    expect originals[at] == "" or german == "" or german == "({originals[at]})"
  }
}
