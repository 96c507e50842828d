// Languages coming and going, and their exported files with them.
import io
import system { FakeDisk }
import ./desk { Desk }
import ./samples { comic_saying, two_languages }

with Fs, Disk, FileInfo, FileControl = FakeDisk.new()

test "a column that became a language is named, and stays out once it's removed" {
  var desk = Desk(comic_saying([["Yes."]]))
  returned = "page,panel,balloon,who,en,de\n1,1,1,Anna,Yes.,Ja.\n"
  first_import = desk.import_sheet(returned).screen
  _ = desk.press("e")
  io.save("book/export/old.placements.json", "\{}")
  desk.show_language("who")
  _ = desk.press("X")
  desk.restart()

  second_import = desk.import_sheet(returned).screen
  expect desk.press("e").contains("languages: en de")
  expect io.list_names("book/export") == [
    "de.budgets.csv", "de.placements.json", "en.budgets.csv", "en.placements.json",
    "old.placements.json", "script.csv",
  ]
  expect first_import.contains("Languages added: who, de.") and not second_import.contains("added")
  expect second_import.contains("The column “who” is left out")

  _ = desk.press("Awho\ri")
  expect desk.texts("who")[0] == "Anna"
}

test "an export that can't delete a removed language's file isn't complete" {
  var desk = Desk(two_languages())
  _ = desk.press("elX")
  path: Path = "book/export/de.budgets.csv"
  if each(true, false) {
    Fs.denied = ["book/export/de.budgets.csv"]
  } else {
    io.remove(path)
    io.make_folders(path)
  }

  expect desk.press("e").contains("The export isn't complete")
  expect io.list_names("book/export").has("de.budgets.csv")
}

table Tongue {
  de
  fr
  who
}

type Errand =
  | import_with(Tongue)
  | add(Tongue)
  | remove(Tongue)
  | remove_and_undo(Tongue)
  | export
  | restart

fn files_of(code: Str) -> List<Text> { ["{code}.placements.json", "{code}.budgets.csv"] }

test "languages and exported files come and go only as the assistant says" (errands: List<Errand>) {
  set_time_limit(120s)
  var desk = Desk(comic_saying([["Yes."]]))
  var codes: List<Text> = ["en"], removed = Set<Text>()
  var files = Set<Text>.of(["old.placements.json", "de.notes.txt", "who.budgets.csv.bak"])
  io.make_folders("book/export")
  for name in files { io.save("book/export/{name}", "hers") }

  for errand in errands {
    match errand {
      :import_with(tongue) => {
        screen = desk.import_sheet("page,panel,balloon,{tongue.name}\n1,1,1,Ja.\n").screen
        is_new = not codes.has(tongue.name) and not removed.has(tongue.name)
        expect screen.contains("added: {tongue.name}.") == is_new
        expect screen.contains("“{tongue.name}” is left out") == removed.has(tongue.name)
        if is_new { codes.push(tongue.name) }
      }
      :add(tongue) => {
        _ = desk.press("A{tongue.name}\r")
        codes.push_unique(tongue.name)
        _ = removed.swap_remove(tongue.name)
      }
      :remove(tongue) => if codes.has(tongue.name) {
        desk.show_language(tongue.name)
        _ = desk.press("X")
        codes.retain(code => code != tongue.name)
        removed.add(tongue.name)
      }
      :remove_and_undo(tongue) => if codes.has(tongue.name) {
        desk.show_language(tongue.name)
        _ = desk.press("Xu")
      }
      :export => {
        expect desk.press("e").contains("Exported to")
        files.extend(codes.flat_map(code => files_of(code)) + ["script.csv"])
        files.retain(name => not removed.any(code => files_of(code).has(name)))
      }
      :restart => desk.restart()
    }

    expect desk.work.state.book.languages.map(language => Text(language.code)) == codes
    expect Set.of(io.list_names("book/export")) == files
  }
}
