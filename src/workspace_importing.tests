// Sheets that come back after the comic has been reworded, reordered, exported or undone.
import io
import system { FakeDisk }
import ./app { App }
import ./desk { Desk, german_column }
import ./samples { comic_saying, two_languages }
import ./store

with Fs, Disk, FileInfo, FileControl = FakeDisk.new()

fn oars_in_german(german: Str) -> Text {
  "page,panel,balloon,en,de,fr / 1,1,1,Give me the oars.,{german},"
}

// Returns the exported sheet as its French translator sends it back.
fn with_french(sent: Str) -> Text { sent.trim_end() + "Donne-moi les rames." }

// The right German has been replaced by a wrong one, which was typed or imported.
fn with_wrong_german() -> Desk {
  var desk = Desk(comic_saying([[""]]))
  _ = desk.import_sheet(oars_in_german("Gib mir die Ruder."))
  if each(true, false) {
    _ = desk.import_sheet(oars_in_german("Behalt die Ruder."))
  } else {
    desk.retype("de", "Behalt die Ruder.")
  }

  desk
}

const wrong_german_remark =
  "Row 2 has an earlier wording in de, which is left out: “Behalt die Ruder.”"

test "I says why it changes nothing in the original, or without the language's column" {
  var desk = Desk(two_languages())
  returned = "page,panel,balloon,en,fr\n1,1,2,Then get going!,Allez !\n"
  expect desk.import_sheet(returned, "I").screen.contains("This is the original.")
  expect desk.import_sheet(returned, "lI").screen.contains("it has no column for this language.")
  expect desk.work.state.book == App(two_languages()).book
}

test "a row with a blank original doesn't go to the balloon that has taken its place" {
  var desk = Desk(comic_saying([["", ""]]))
  rows = "page,panel,balloon,en,de / 1,1,1,,Platsch! / 1,1,2,Give me the oars.,Gib mir die Ruder."
  expect desk.import_sheet(rows).report == []
    and desk.texts("de") == ["Platsch!", "Gib mir die Ruder."]
  _ = desk.press("\t\t" + each(">", "x"))
  before = copy desk.work.state.book
  report = desk.import_sheet(rows, each("i", german_column)).report
  expect desk.work.state.book == before
  expect report.map(remark => remark.cut(':').0) == ["Row 2 is left out", "Row 3 is left out"]

  expect desk.import_sheet("page,panel,balloon,de / 1,1,1,Ruder her!").report == []
  expect desk.texts("de")[0] == "Ruder her!"
}

test "the translation of an original that has been reworded is left out" {
  var desk = Desk(comic_saying([[""]]))
  _ = desk.import_sheet("page,panel,balloon,en / 1,1,1,Give me the oars.")
  desk.retype("en", "Keep the oars.")
  rows = "page,panel,balloon,en,de / 1,1,1,Give me the oars.,Gib mir die Ruder."
  expect desk.import_sheet(rows, each("i", german_column)).report
    == ["Row 2 is left out: its original isn't what that balloon says."]
  expect desk.texts("en") == ["Keep the oars."] and desk.texts("de") == [""]
}

test "marking a word in the original doesn't cost the sheets that are out" {
  var desk = Desk(comic_saying([[""]]))
  if each(true, false) {
    desk.retype("en", "The lighthouse!")
  } else {
    _ = desk.import_sheet("page,panel,balloon,en / 1,1,1,The lighthouse!")
  }

  desk.retype("en", "The light|house!")
  rows = "page,panel,balloon,en,de / 1,1,1,The lighthouse!,Der Leuchtturm!"
  expect desk.import_sheet(rows, each("i", german_column)).report == []
  expect desk.texts("en") == ["The light\u{ad}house!"] and desk.texts("de") == ["Der Leuchtturm!"]
}

test "a typed wording is still the assistant's once it has come back in a sheet" {
  var desk = Desk(comic_saying([[""]]))
  _ = desk.import_sheet(oars_in_german("Gib mir sofort die Ruder."))
  desk.retype("de", "Ruder her!")
  expect desk.import_sheet(with_french(desk.exported("script.csv"))).report == []
  if each(false, true) { desk.restart() }
  expect desk.import_sheet(
    oars_in_german("Gib mir bitte sofort die Ruder."),
    each("i", german_column),
  ).report == ["Row 2 replaces your own wording in de: “Ruder her!”"]
  expect desk.texts("de") == ["Gib mir bitte sofort die Ruder."]
}

test "a sheet whose accents have become separate characters says what it did" {
  var desk = Desk(comic_saying([[""]]))
  start = "page,panel,balloon,en,de / 1,1,1"
  _ = desk.import_sheet("{start},Café,Sehr schön hier")
  _ = desk.import_sheet("{start},Café,Nett")
  report = desk.import_sheet("{start},Café,Sehr scho\u{308}n hier").report
  expect desk.texts("de") == ["Nett"]
    and report[1].starts_with("Row 2 has an earlier wording in de")

  expect desk.import_sheet("{start},Cafe\u{301},Kaffee", each("i", german_column)).report == []
  expect desk.work.state.notice == "1 text has changed."
  expect desk.texts("en") == ["Café"] and desk.texts("de") == ["Kaffee"]
}

test "a wording that was exported and undone doesn't come back with another translator's sheet" {
  var desk = with_wrong_german()
  returned = with_french(desk.exported("script.csv"))
  _ = desk.press(each("u", "uUu", "uuU", "Ade\rXuu"))
  if each(false, true) { desk.restart() }
  report = desk.import_sheet(returned).report
  expect desk.texts("de") == ["Gib mir die Ruder."] and desk.texts("fr") == ["Donne-moi les rames."]
  expect report[1..] == [wrong_german_remark]
  expect desk.import_sheet(returned, german_column).report == []
    and desk.texts("de") == ["Behalt die Ruder."]
}

test "an undone wording that was never exported is taken again" {
  var desk = with_wrong_german()
  _ = desk.press(each("u", "ue", "ueUu"))
  expect desk.import_sheet(oars_in_german("Behalt die Ruder.")).report == []
  expect desk.texts("de") == ["Behalt die Ruder."]
}

test "an export that isn't complete counts if it wrote the sheet" {
  var desk = with_wrong_german()
  (blocked, is_out) = each(("script.csv", false), ("de.budgets.csv", true))
  io.make_folders("book/export/{blocked}")
  expect desk.press("e").contains("The export isn't complete")
  _ = desk.press("u")
  expect desk.import_sheet(oars_in_german("Behalt die Ruder.")).report.has(wrong_german_remark)
    == is_out
}

test "an exported wording that was undone fills a blank, and replaces no text" {
  var desk = Desk(comic_saying([[""]]))
  rows = "page,panel,balloon,en,de / 1,1,1,Give me the oars.,Gib mir die Ruder."
  _ = desk.import_sheet(rows)
  _ = desk.press("eu")
  if each(false, true) { desk.restart() }
  if each(true, false) {
    expect desk.import_sheet(rows).report == []
    expect desk.texts("en") == ["Give me the oars."] and desk.texts("de") == ["Gib mir die Ruder."]
  } else {
    _ = desk.import_sheet(oars_in_german("Ruder her!"))
    expect desk.import_sheet(rows).report.size == 2 and desk.texts("de") == ["Ruder her!"]
  }
}

// Opens a comic.json from before `is_typed`, whose German is "Hallo".
fn older_comic(imported: Str) -> Desk {
  german = `{"text":"Hallo","imported":"` + imported + `"}`
  balloon = `{"oval":{"box":{"left":20,"top":20,"width":24,"height":12}},"speaker":{"x":32,"y":70},`
    + `"versions":{"en":{"text":"Hi"},"de":`
    + german
    + "}}"
  panel = `{"frame":{"left":10,"top":10,"width":150,"height":80},"balloons":[` + balloon + "]}"
  page = `{"width":170,"height":260,"panels":[` + panel + "]}"
  Desk(store.decode(`{"languages":[{"code":"en"},{"code":"de"}],"pages":[` + page + "]}"))
}

test "in an older comic, a text that isn't the imported one is still hers after a save" {
  (imported, is_hers) = each(("Guten Tag", true), ("Hallo", false))
  var desk = older_comic(imported)
  _ = desk.press("+")
  desk.restart()
  report = desk.import_sheet("page,panel,balloon,en,de / 1,1,1,Hi,Servus").report
  expect desk.texts("de") == ["Servus"]
  if is_hers {
    expect report == ["Row 2 replaces your own wording in de: “Hallo”"]
  } else {
    expect report == []
  }
}

test "a column with no name is left out with no report" {
  var desk = Desk(comic_saying([[""]]))
  imported = desk.import_sheet("page,panel,balloon,en,de, / 1,1,1,Hello,Hallo,Bonjour")
  expect desk.work.state.notice == "2 texts have changed. Languages added: de."
  expect imported.report == [] and desk.texts("de") == ["Hallo"]
}

test "reordered balloons with the same original each take the row that has their numbers" {
  var desk = Desk(comic_saying([["", ""]]))
  rows = "page,panel,balloon,en,fr / 1,1,1,Yes.,Oui. / 1,1,2,Yes.,Si."
  _ = desk.import_sheet(rows)
  _ = desk.press("\t\t>")
  expect desk.texts("fr") == ["Si.", "Oui."]
  expect desk.import_sheet(rows).report == [] and desk.work.state.notice == "2 texts have changed."
  expect desk.texts("fr") == ["Oui.", "Si."]
}
