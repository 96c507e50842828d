// These tests type keys into the view, with the comic's folder on a fake disk.
import random
import system { FakeDisk }
import unicode
import ./desk { Desk, Placed, german_column }
import ./foundry { house_ttf }
import ./geometry { Rect }
import ./history { History }
import ./samples { comic_saying, one_balloon, two_languages, versions }

with Fs, Disk, FileInfo, FileControl = FakeDisk.new()

// There are few of these, so that earlier wordings keep coming back.
table Cell | text: Str {
  blank    | ""
  german   | "Ja."
  french   | "Oui."
  italian  | "Sì."
}

data Columns { de: [Cell; 2], fr: [Cell; 2] }

fn Columns.sheet(self) -> Text {
  rows = List.filled_by(2, at => "1,1,{at + 1},Yes.,{@de[at].text},{@fr[at].text}\n")
  "page,panel,balloon,en,de,fr\n" + rows.join("")
}

type Mishap = imported(Columns) | typed(Cell) | restarted

test "whatever went before, I takes a column whole and leaves the other languages alone" (
  mishaps: List<Mishap>,
  right: Columns,
) {
  set_time_limit(120s)
  var book = comic_saying([["Yes.", ""]])
  _ = book.add_language("de")
  var desk = Desk(book)
  for mishap in mishaps {
    desk.show_language("de")
    match mishap {
      :imported(columns) => _ = desk.import_sheet(columns.sheet())
      :typed(cell) => _ = desk.press("\t\t\r\x15{cell.text}\r[")
      :restarted => desk.restart()
    }
  }

  desk.show_language("de")
  before = copy desk.work.state.book
  _ = desk.import_sheet(right.sheet(), "I")
  after = copy desk.work.state.book
  for at, cell in right.de {
    expect versions(after, "de")[at].text
      == if cell is :blank { versions(before, "de")[at].text } else { cell.text }
  }

  expect after.languages == before.languages
  expect ["en", "fr"].all(code => versions(after, code) == versions(before, code))
  if after != before { _ = desk.press("u") }
  expect desk.work.state.book == before
}

test "I says why it changes nothing in the original, or without the language's column" {
  var desk = Desk(two_languages())
  returned = "page,panel,balloon,en,fr\n1,1,2,Then get going!,Allez !\n"
  expect desk.import_sheet(returned, "I").screen.contains("This is the original.")
  expect desk.import_sheet(returned, "lI").screen.contains("it has no column for this language.")
  expect desk.work.state.book == App(two_languages()).book
}

test "a column that became a language is named, and stays out once it's removed" {
  var desk = Desk(comic_saying([["Yes."]]))
  returned = "page,panel,balloon,who,en,de\n1,1,1,Anna,Yes.,Ja.\n"
  first_import = desk.import_sheet(returned).screen
  _ = desk.press("e")
  io.save("book/export/old.placements.json", "\{}")
  desk.show_language("who")
  _ = desk.press("X")
  desk.restart()

  second_import = desk.import_sheet(returned).screen
  expect desk.press("e").contains("languages: en de")
  expect io.list_names("book/export") == [
    "de.budgets.csv", "de.placements.json", "en.budgets.csv", "en.placements.json",
    "old.placements.json", "script.csv",
  ]
  expect first_import.contains("Languages added: who, de.") and not second_import.contains("added")
  expect second_import.contains("The column “who” is left out")

  _ = desk.press("Awho\ri")
  expect versions(desk.work.state.book, "who")[0].text == "Anna"
}

test "an export that can't delete a removed language's file isn't complete" {
  var desk = Desk(two_languages())
  _ = desk.press("elX")
  path: Path = "book/export/de.budgets.csv"
  if each(true, false) {
    Fs.denied = ["book/export/de.budgets.csv"]
  } else {
    io.remove(path)
    io.make_folders(path)
  }

  expect desk.press("e").contains("The export isn't complete")
  expect io.list_names("book/export").has("de.budgets.csv")
}

table Tongue {
  de
  fr
  who
}

type Errand =
  | import_with(Tongue)
  | add(Tongue)
  | remove(Tongue)
  | remove_and_undo(Tongue)
  | export
  | restart

fn files_of(code: Str) -> List<Text> { ["{code}.placements.json", "{code}.budgets.csv"] }

test "languages and exported files come and go only as the assistant says" (errands: List<Errand>) {
  set_time_limit(120s)
  var desk = Desk(comic_saying([["Yes."]]))
  var codes: List<Text> = ["en"], removed = Set<Text>()
  var files = Set<Text>.of(["old.placements.json", "de.notes.txt", "who.budgets.csv.bak"])
  io.make_folders("book/export")
  for name in files { io.save("book/export/{name}", "hers") }

  for errand in errands {
    match errand {
      :import_with(tongue) => {
        screen = desk.import_sheet("page,panel,balloon,{tongue.name}\n1,1,1,Ja.\n").screen
        is_new = not codes.has(tongue.name) and not removed.has(tongue.name)
        expect screen.contains("added: {tongue.name}.") == is_new
        expect screen.contains("“{tongue.name}” is left out") == removed.has(tongue.name)
        if is_new { codes.push(tongue.name) }
      }
      :add(tongue) => {
        _ = desk.press("A{tongue.name}\r")
        codes.push_unique(tongue.name)
        _ = removed.swap_remove(tongue.name)
      }
      :remove(tongue) => if codes.has(tongue.name) {
        desk.show_language(tongue.name)
        _ = desk.press("X")
        codes.retain(code => code != tongue.name)
        removed.add(tongue.name)
      }
      :remove_and_undo(tongue) => if codes.has(tongue.name) {
        desk.show_language(tongue.name)
        _ = desk.press("Xu")
      }
      :export => {
        expect desk.press("e").contains("Exported to")
        files.extend(codes.flat_map(code => files_of(code)) + ["script.csv"])
        files.retain(name => not removed.any(code => files_of(code).has(name)))
      }
      :restart => desk.restart()
    }

    expect desk.work.state.book.languages.map(language => Text(language.code)) == codes
    expect Set.of(io.list_names("book/export")) == files
  }
}

// Selects the only balloon, in German, with house.ttf in the folder.
fn lettering(german: Str) -> Desk {
  var desk = Desk(one_balloon(german))
  io.save("book/house.ttf", house_ttf())
  _ = desk.press("l\t\t")
  desk
}

test "line spacing goes from 1 to 2, and decides how many lines fit" {
  var desk = lettering("Gib mir jetzt sofort die Ruder.")
  expect desk.press("").lines()[1].contains("spacing: 1.2") and desk.placed().fits
  expect desk.press("}".repeat(16)).lines()[1].contains("spacing: 2") and not desk.placed().fits
  expect desk.press("}").contains("Line spacing goes from 1 to 2")
  expect desk.press("u").contains("spacing: 1.95")
  desk.restart()
  expect desk.placements().line_spacing == 1.95 and desk.placements("en").line_spacing == 1.2
}

test "a line that fits as typed is too long in capitals, until its balloon grows" {
  typed = "Gib mir jetzt sofort die Ruder."
  var desk = lettering(typed)
  english = desk.exported("en.placements.json")
  expect desk.placed().fits and not desk.placements().capitals
  expect desk.press("C").contains("capitals: on") and desk.placements().capitals
  expect desk.placed() is Placed { fits: false, characters: 31, budget: some(29), .. }
  expect desk.press("g").contains("GIB MIR JETZT")
  expect desk.placed() is Placed { fits: true, oval: Rect { width: 26, height: 12, .. }, .. }
  expect desk.placed().lines.join(" ") == "GIB MIR JETZT SOFORT DIE RUDER."
  expect desk.exported("script.csv").contains(typed)
  expect desk.exported("en.placements.json") == english
  expect desk.press("\r").contains(typed)
  _ = desk.press("\ruu")
  expect desk.work.state.book == one_balloon(typed)
}

test "ß is lettered as SS, and still counts as one character" {
  typed = "Süße Grüße, weiße große Füße!"
  var desk = lettering(typed)
  _ = desk.press("C")
  expect desk.placed().lines.join(" ") == "SÜSSE GRÜSSE, WEISSE GROSSE FÜSSE!"
  expect desk.placed() is Placed { characters: 29, budget: some(25), .. }
  expect desk.exported("de.budgets.csv").lines()[1] == "1,1,1,29,25,,Give me the oars.,\"{typed}\""
}

test "the capital of i depends on the language" {
  (code, lettered) = each(("de", "IYI IŞIK"), ("tr", "İYİ IŞIK"), ("tr-cy", "İYİ IŞIK"))
  var desk = lettering("")
  _ = desk.press("A{code}\r\riyi ışık\rC")
  expect desk.placed(code).lines.join(" ") == lettered
}

fn Desk.type_sizes(edit self) -> List<F64> { [@placed("en").type_size, @placed("de").type_size] }

test "a shout follows the original's until it's changed in a translation" {
  var desk = lettering("Gib mir die Ruder.")
  expect desk.placed().fits and not desk.press("").contains("%")
  expect desk.press("l)))))").contains("150%, 10.5 pt") and desk.type_sizes() == [10.5, 10.5]
  expect desk.placed() is Placed { fits: false, budget: some(12), .. }
  expect desk.press("l(").contains("140%, 9.8 pt") and desk.type_sizes() == [10.5, 9.8]
  expect desk.press("+").contains("140%, 10.5 pt") and desk.type_sizes() == [10.5, 10.5]
  expect desk.press("o").contains("150%, 11.3 pt") and desk.type_sizes() == [10.5, 11.3]
  _ = desk.press("u")
  desk.restart()
  expect desk.type_sizes() == [10.5, 10.5]
}

test "a balloon's type goes from 50% to 300%" {
  var desk = lettering("Gib mir die Ruder.")
  expect desk.press("(((((").contains("50%, 4.0 pt") and desk.type_sizes() == [7.0, 4.0]
  expect desk.press("(").contains("goes from 50% to 300%")
  expect desk.press("u").contains("60%, 4.2 pt")
  expect desk.press(")".repeat(24)).contains("300%, 21.0 pt")
  expect desk.press(")").contains("goes from 50% to 300%")
  expect desk.press("u").contains("290%")
  expect desk.press("\t)").contains("Select a balloon first.")
}

test "a balloon's place and its type follow the original separately" {
  var desk = lettering("Ja.")
  _ = desk.press(")l\x1b[C((l")
  expect desk.placed().oval.left == 45 and desk.type_sizes() == [5.6, 7.7]
  _ = desk.press("o\x1b[Cl\x1b[D(")
  expect desk.placed().oval.left == 50 and desk.type_sizes() == [4.9, 4.9]
}

const house = "Fhouse.ttf\r"

fn placed_after(typed: Str, german: Str) -> Placed {
  var desk = lettering(german)
  _ = desk.press(typed)
  desk.placed()
}

test "each character takes the font's width" {
  (narrow, wide) = ("I".repeat(12), "W".repeat(11))
  expect placed_after("", narrow).fits and not placed_after("", wide).fits
  expect placed_after(house, narrow).budget == 11 and placed_after(house, wide).fits
  expect placed_after(house, "IIIII\u{a0}IIIII") is Placed { fits: true, flags: [], .. }
  expect placed_after(house, "IIIIIIIIIIŁ") is Placed { budget: some(10), missing: ["Ł"], .. }
}

test "the comic keeps a font's widths, and a file that's refused changes nothing" {
  var desk = lettering("GIB MIR JETZT SOFORT DIE RUDER.")
  expect desk.press("").contains("font: Helvetica")
  expect desk.press(house).contains("font: house.ttf") and desk.placements().font == "house.ttf"
  exported = desk.exported("de.placements.json")
  io.remove("book/house.ttf")
  desk.restart()
  expect desk.exported("de.placements.json") == exported

  before = copy desk.work.state.book
  io.save("book/notes.txt", "Dear letterer,")
  io.save("book/cut.ttf", house_ttf()[..100])
  io.save("elsewhere.ttf", house_ttf())
  expect desk.press("l{house}").contains("no such file")
  expect desk.press("Fnotes.txt\r").contains("it isn't a TrueType or OpenType font")
  expect desk.press("Fexport\r").contains("it isn't a TrueType or OpenType font")
  expect desk.press("Fcut.ttf\r").contains("it's too damaged")
  expect desk.press("F../elsewhere.ttf\r").contains("isn't a name in the comic's folder")
  expect desk.press("F\x1b").contains("font: house.ttf") and desk.work.state.book == before

  expect desk.press("F\r").contains("font: Helvetica")
  expect not desk.exported("de.placements.json").contains(`"font"`)
  _ = desk.press("u")
  expect desk.exported("de.placements.json") == exported
}

test "a font that's replaced counts only once F reads it again" {
  var desk = lettering("I".repeat(12))
  _ = desk.press(house)
  maps = [foundry.CharacterMap { bytes: foundry.segments([' ', 'I']) }]
  io.save("book/house.ttf", foundry.font_file(1000, [0, 300, 300], maps))
  desk.restart()
  expect not desk.placed().fits
  _ = desk.press("l{house}")
  expect desk.placed().fits
}

test "three long words fit once their lines are close enough" {
  var desk = lettering("AAAAAAAA AAAAAAAA AAAAAAAA")
  _ = desk.press(house)
  expect not desk.placed().fits
  expect desk.press("\{\{").contains("spacing: 1.1 ") and not desk.placed().fits
  expect desk.press("\{\{").contains("spacing: 1 ") and desk.placements().line_spacing == 1.0
  expect desk.placed().fits and desk.placed().lines.size == 3
  revision = desk.work.state.revision
  expect desk.press("\{").contains("as far as it can go") and desk.work.state.revision == revision
}

fn Desk.lettering_of(edit self, code: Str) -> (Text?, Bool, F64) {
  placements = @placements(code)
  (placements.font, placements.capitals, placements.line_spacing)
}

test "a new language starts with the original's lettering, and then keeps its own" {
  var desk = lettering("Ja.")
  _ = desk.press("l{house}C\{")
  expect desk.lettering_of("de") == (none, false, 1.2)
  if each(true, false) {
    _ = desk.press("Afr\r")
  } else {
    _ = desk.import_sheet("page,panel,balloon,fr\n1,1,1,Oui.\n")
  }

  desk.show_language("en")
  _ = desk.press("F\r")
  desk.restart()
  expect desk.lettering_of("fr") == ("house.ttf", true, 1.15)
  expect desk.lettering_of("en") == (none, true, 1.15)
}

const oars = "Wiosła, żwawo! Wiosła!"

test "a balloon with missing characters is flagged, and still grows" {
  var desk = lettering(oars)
  expect desk.press("{house}C").contains("Ł Ż") and desk.placed().missing == ["Ł", "Ż"]
  _ = desk.press("g")
  expect desk.placed() is Placed { fits: true, flags: ["missing_characters"], .. }
  expect desk.placed().lines.join(" ") == "WIOSŁA, ŻWAWO! WIOSŁA!"
  expect desk.press("e").contains("Still flagged: 1 in de.")
  _ = desk.press("\tn")
  expect desk.work.state.cursor.item == :balloon(0, 0)
  expect desk.press("C").contains("i o s ł a ż w")
  expect desk.placed().missing == ["i", "o", "s", "ł", "a", "ż", "w"]
}

test "a combined accent, a soft hyphen and a narrow space aren't missing, nor anything in Helvetica" {
  order = "CAFE\u{301}, BIT\u{ad}TE\u{202f}!"
  expect placed_after(house + each("", "C"), order) is Placed { flags: [], missing: [], .. }
  expect placed_after(each("", "C"), each(order, oars, "漢"))
    is Placed { flags: [], missing: [], .. }
}

test "a missing letter is named with its accent, or beside it if Unicode has no such letter" {
  expect placed_after(house, "Z\u{307} Ż").missing == ["Ż"]
  var desk = lettering("Q\u{301}")
  expect desk.press(house).contains("“◌\u{301}”") and desk.placed().missing == ["\u{301}"]
}

// Types the only balloon's German into the editor.
fn typing(draft: Str) -> Desk {
  var desk = lettering("")
  _ = desk.press("\r{draft}\r")
  desk
}

test "the editor has a | for a soft hyphen, and the sheet has the soft hyphen itself" {
  var desk = typing("Leuchtturm|wärtergehilfe!")
  expect desk.placed().characters == 25
  expect desk.exported("script.csv").lines()[1]
    == "1,1,1,Give me the oars.,Leuchtturm\u{ad}wärtergehilfe!"
  desk.restart()
  before = copy desk.work.state.book
  editor = desk.press("l\t\t\r")
  expect editor.contains("Leuchtturm|wärtergehilfe!") and editor.contains("25 characters")
  expect editor.contains("A | between two letters is a soft hyphen, where a line may end")
  _ = desk.press("\r")
  expect desk.work.state.book == before
}

fn Placed.visible_lines(self) -> List<Text> { @lines.map(line => line.replace("\u{ad}", "")) }

test "a word that's too long fits once it's marked, and its balloon needn't grow" {
  expect not placed_after("", "Leuchtturmwärtergehilfe!").fits
  var desk = typing("Leuchtturm|wärtergehilfe!")
  expect desk.placed() is Placed { fits: true, lines: ["Leuchtturm-", "wärtergehilfe!"], .. }
  screen = desk.press("gzz")
  expect screen.count("Leuchtturm-") == 2 and not screen.contains("Leuchtturm- w")
  expect desk.placed() is Placed { fits: true, oval: Rect { width: 24, height: 12, .. }, .. }
}

test "a marked word that has room isn't divided" {
  var desk = typing("Leuchtturm|wärtergehilfe!")
  expect desk.press("s" + "\x1b[C".repeat(4)).contains("44 × 12 mm")
  expect desk.press("zz").count("Leuchtturmwärtergehilfe!") == 3
  expect desk.placed() is Placed { fits: true, lines: ["Leuchtturm\u{ad}wärtergehilfe!"], .. }
}

test "a word is divided at no more of its marks than it needs" {
  var desk = typing("Leucht|turm|wärter|gehilfe!")
  expect desk.placed().lines == ["Leucht\u{ad}turm-", "wärter\u{ad}gehilfe!"]
  _ = desk.press("C")
  expect desk.placed().fits
    and desk.placed().visible_lines() == ["LEUCHT-", "TURMWÄRTER-", "GEHILFE!"]
}

test "neither an ordinary hyphen nor a | between digits gives a break" {
  draft = each("Leuchtturm-Wärtergehilfe!", "1234567890|1234567890")
  var desk = typing(draft)
  expect not desk.placed().fits and desk.placed().lines == [draft]
}

test "a text that's too long has whole words, and names one that dividing doesn't help" {
  var desk = typing("Leuchtturm|wärtergehilfe Donaudampfschifffahrt")
  expect desk.placed() is Placed { fits: false, too_wide_word: some("Donaudampfschifffahrt"), .. }
  expect desk.placed().visible_lines() == ["Leuchtturmwärtergehilfe", "Donaudampfschifffahrt"]
}

test "an import takes a soft hyphen as a mark, and leaves a | alone" {
  var desk = lettering("")
  key = each("i", "I")
  _ = desk.import_sheet("page,panel,balloon,de\n1,1,1,Leuchtturm\u{ad}wärtergehilfe!\n", key)
  expect desk.placed() is Placed { fits: true, lines: ["Leuchtturm-", "wärtergehilfe!"], .. }
  _ = desk.import_sheet("page,panel,balloon,de\n1,1,1,Leuchtturm|wärtergehilfe!\n", key)
  expect desk.placed() is Placed { fits: false, lines: ["Leuchtturm|wärtergehilfe!"], .. }
}

test "a hyphen that the font lacks is missing only once a word is divided" {
  expect placed_after(house, "LEUCHT\u{ad}TURM") is Placed { fits: true, missing: [], .. }
  expect placed_after(house, "LEUCHT\u{ad}TURMHAUS")
    is Placed { lines: ["LEUCHT-", "TURMHAUS"], flags: ["missing_characters"], missing: ["-"], .. }
  expect placed_after(house, "ŁEUCHT\u{ad}TÜRMCHEN").missing == ["Ł", "-", "Ü"]
  expect placed_after(house, "LEUCHT\u{ad}TURMHAUSMEISTER")
    is Placed { fits: false, missing: [], .. }
}

test "a balloon grows for whole words if a hyphen would get it flagged" {
  word = "LEUCHTTURMHAUS\u{ad}MEISTERGEHILFE"
  expect placed_after(house, word) is Placed { fits: false, flags: [], .. }
  expect placed_after("{house}g", word) is Placed { fits: true, lines: [_], flags: [], .. }

  // This one has the flag already.
  expect placed_after("{house}g", word.replace("A", "Ä"))
    is Placed { fits: true, lines: [_, _], missing: ["Ä", "-"], .. }
}

test "a row with a blank original doesn't go to the balloon that has taken its place" {
  var desk = Desk(comic_saying([["", ""]]))
  rows = "page,panel,balloon,en,de / 1,1,1,,Platsch! / 1,1,2,Give me the oars.,Gib mir die Ruder."
  expect desk.import_sheet(rows).report == []
    and desk.texts("de") == ["Platsch!", "Gib mir die Ruder."]
  _ = desk.press("\t\t" + each(">", "x"))
  before = copy desk.work.state.book
  report = desk.import_sheet(rows, each("i", german_column)).report
  expect desk.work.state.book == before
  expect report.map(remark => remark.cut(':').0) == ["Row 2 is left out", "Row 3 is left out"]

  expect desk.import_sheet("page,panel,balloon,de / 1,1,1,Ruder her!").report == []
  expect desk.texts("de")[0] == "Ruder her!"
}

test "the translation of an original that has been reworded is left out" {
  var desk = Desk(comic_saying([[""]]))
  _ = desk.import_sheet("page,panel,balloon,en / 1,1,1,Give me the oars.")
  desk.retype("en", "Keep the oars.")
  rows = "page,panel,balloon,en,de / 1,1,1,Give me the oars.,Gib mir die Ruder."
  expect desk.import_sheet(rows, each("i", german_column)).report
    == ["Row 2 is left out: its original isn't what that balloon says."]
  expect desk.texts("en") == ["Keep the oars."] and desk.texts("de") == [""]
}

test "marking a word in the original doesn't cost the sheets that are out" {
  var desk = Desk(comic_saying([[""]]))
  if each(true, false) {
    desk.retype("en", "The lighthouse!")
  } else {
    _ = desk.import_sheet("page,panel,balloon,en / 1,1,1,The lighthouse!")
  }

  desk.retype("en", "The light|house!")
  rows = "page,panel,balloon,en,de / 1,1,1,The lighthouse!,Der Leuchtturm!"
  expect desk.import_sheet(rows, each("i", german_column)).report == []
  expect desk.texts("en") == ["The light\u{ad}house!"] and desk.texts("de") == ["Der Leuchtturm!"]
}

fn oars_in_german(german: Str) -> Text {
  "page,panel,balloon,en,de,fr / 1,1,1,Give me the oars.,{german},"
}

// Returns the exported sheet as its French translator sends it back.
fn with_french(sent: Str) -> Text { sent.trim_end() + "Donne-moi les rames." }

test "a typed wording is still the assistant's once it has come back in a sheet" {
  var desk = Desk(comic_saying([[""]]))
  _ = desk.import_sheet(oars_in_german("Gib mir sofort die Ruder."))
  desk.retype("de", "Ruder her!")
  expect desk.import_sheet(with_french(desk.exported("script.csv"))).report == []
  if each(false, true) { desk.restart() }
  expect desk.import_sheet(
    oars_in_german("Gib mir bitte sofort die Ruder."),
    each("i", german_column),
  ).report == ["Row 2 replaces your own wording in de: “Ruder her!”"]
  expect desk.texts("de") == ["Gib mir bitte sofort die Ruder."]
}

// There are few of these, so that they keep coming back. Two differ only in a soft hyphen.
const wordings: List<Text> = ["Sehr schön", "Ruder her", "Ru\u{ad}der her", "Für dich", "Na gut"]

// Returns a wording as a translator's software might have written it.
fn respelled(wording: Str, edit rng: random.Rng) -> Text {
  spaced = wording.words().list().join(if rng.below(4) == 0 { "  " } else { " " })
  if rng.below(3) == 0 { unicode.nfd(spaced) } else { unicode.nfc(spaced) }
}

// The program and the model, taking the same steps.
type Trial { desk: Desk, model: History, rng: random.Rng }

fn Trial.new(seed: Size) -> Trial {
  var book = comic_saying([["Yes.", "Yes."]])
  _ = book.add_language("de")
  Trial { desk: Desk(book), model: History(2), rng: random.new(seed) }
}

// Adds the German again first, if it has been removed.
fn Trial.select(edit self, at: Size) {
  if @desk.work.state.book.languages.size == 1 { @press("Ade\r", model => model.add_german()) }
  @desk.work.state.go_to(app.Cursor { language: 1, item: :balloon(0, at) })
}

fn Trial.retype(edit self, at: Size, text: Str) {
  @select(at)
  _ = @desk.press("\r\x15{text.replace("\u{ad}", "|")}\r")
  @model.retype(at, text)
}

fn Trial.offer(edit self, at: Size, wording: Str, key: Str) {
  if wording == "" { return }
  @select(at)
  cell = respelled(wording, edit @rng)
  report = @desk.import_sheet("page,panel,balloon,de / 1,1,{at + 1},{cell}", key).report
  expected: List<Text> = if @model.offer(at, cell, is_forced: key == german_column)
      is some(remark) {
    ["Row 2 {remark}"]
  } else {
    []
  }

  expect report.filter(remark => remark.starts_with("Row")) == expected
}

fn Trial.press(edit self, keys: Str, in_model: fn(edit History)) {
  _ = @desk.press(keys)
  in_model(edit @model)
}

fn Trial.rearrange(edit self, at: Size) {
  @select(at)
  match @rng.below(6) {
    0 => @press("X", model => model.remove_german())
    1 => @press("b", model => model.add_balloon())
    2 if @model.texts().size > 1 => @press("x", model => model.remove_balloon(at))
    else => @press("<", model => model.move_up(at))
  }
}

fn Trial.step(edit self) {
  at = @rng.below(@model.texts().size)
  wording = wordings[@rng.below(wordings.size)]
  key = if @rng.below(4) == 0 { german_column } else { "i" }
  match @rng.below(36) {
    0 => {
      @desk.restart()
      @model.restart()
    }
    1 => @retype(at, "")
    2..=6 => @retype(at, wording)
    7..=11 => @press("e", model => model.export())
    12..=15 => for _ in 0..=@rng.below(4) { @press("u", model => model.undo()) }
    16..=18 => for _ in 0..=@rng.below(3) { @press("U", model => model.redo()) }
    19..=22 => @rearrange(at)
    23..=25 => @offer(at, @model.texts()[at], key)
    else => @offer(at, wording, key)
  }
}

test "imports take and report what a plain model does, whatever went before" (seed: Size) {
  set_time_limit(120s)
  var trial = Trial(seed)
  for _ in 0..100 {
    trial.step()
    expect trial.desk.texts("de") == trial.model.texts()
  }
}

test "a sheet whose accents have become separate characters says what it did" {
  var desk = Desk(comic_saying([[""]]))
  start = "page,panel,balloon,en,de / 1,1,1"
  _ = desk.import_sheet("{start},Café,Sehr schön hier")
  _ = desk.import_sheet("{start},Café,Nett")
  report = desk.import_sheet("{start},Café,Sehr scho\u{308}n hier").report
  expect desk.texts("de") == ["Nett"]
    and report[1].starts_with("Row 2 has an earlier wording in de")

  expect desk.import_sheet("{start},Cafe\u{301},Kaffee", each("i", german_column)).report == []
  expect desk.work.state.notice == "1 text has changed."
  expect desk.texts("en") == ["Café"] and desk.texts("de") == ["Kaffee"]
}

// The right German has been replaced by a wrong one, which was typed or imported.
fn with_wrong_german() -> Desk {
  var desk = Desk(comic_saying([[""]]))
  _ = desk.import_sheet(oars_in_german("Gib mir die Ruder."))
  if each(true, false) {
    _ = desk.import_sheet(oars_in_german("Behalt die Ruder."))
  } else {
    desk.retype("de", "Behalt die Ruder.")
  }

  desk
}

const wrong_german_remark =
  "Row 2 has an earlier wording in de, which is left out: “Behalt die Ruder.”"

test "a wording that was exported and undone doesn't come back with another translator's sheet" {
  var desk = with_wrong_german()
  returned = with_french(desk.exported("script.csv"))
  _ = desk.press(each("u", "uUu", "uuU", "Ade\rXuu"))
  if each(false, true) { desk.restart() }
  report = desk.import_sheet(returned).report
  expect desk.texts("de") == ["Gib mir die Ruder."] and desk.texts("fr") == ["Donne-moi les rames."]
  expect report[1..] == [wrong_german_remark]
  expect desk.import_sheet(returned, german_column).report == []
    and desk.texts("de") == ["Behalt die Ruder."]
}

test "an undone wording that was never exported is taken again" {
  var desk = with_wrong_german()
  _ = desk.press(each("u", "ue", "ueUu"))
  expect desk.import_sheet(oars_in_german("Behalt die Ruder.")).report == []
  expect desk.texts("de") == ["Behalt die Ruder."]
}

test "an export that isn't complete counts if it wrote the sheet" {
  var desk = with_wrong_german()
  (blocked, is_out) = each(("script.csv", false), ("de.budgets.csv", true))
  io.make_folders("book/export/{blocked}")
  expect desk.press("e").contains("The export isn't complete")
  _ = desk.press("u")
  expect desk.import_sheet(oars_in_german("Behalt die Ruder.")).report.has(wrong_german_remark)
    == is_out
}

test "an exported wording that was undone fills a blank, and replaces no text" {
  var desk = Desk(comic_saying([[""]]))
  rows = "page,panel,balloon,en,de / 1,1,1,Give me the oars.,Gib mir die Ruder."
  _ = desk.import_sheet(rows)
  _ = desk.press("eu")
  if each(false, true) { desk.restart() }
  if each(true, false) {
    expect desk.import_sheet(rows).report == []
    expect desk.texts("en") == ["Give me the oars."] and desk.texts("de") == ["Gib mir die Ruder."]
  } else {
    _ = desk.import_sheet(oars_in_german("Ruder her!"))
    expect desk.import_sheet(rows).report.size == 2 and desk.texts("de") == ["Ruder her!"]
  }
}
