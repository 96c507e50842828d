// A language's font, capitals and spacing, and a balloon's type, from the key to the export.
import io
import system { FakeDisk }
import ./desk { Desk, Placed, house_font_keys, placed_after }
import ./foundry { house_ttf }
import ./geometry { Rect }
import ./samples { one_balloon }

with Fs, Disk, FileInfo, FileControl = FakeDisk.new()

const polish = "Wiosła, żwawo! Wiosła!"

fn Desk.type_sizes(edit self) -> List<F64> { [@placed("en").type_size, @placed("de").type_size] }

fn Desk.lettering_of(edit self, code: Str) -> (Text?, Bool, F64) {
  placements = @placements(code)
  (placements.font, placements.capitals, placements.line_spacing)
}

test "line spacing goes from 1 to 2, and decides how many lines fit" {
  var desk = Desk.on_one_balloon("Gib mir jetzt sofort die Ruder.")
  expect desk.press("").lines()[1].contains("spacing: 1.2") and desk.placed().fits
  expect desk.press("}".repeat(16)).lines()[1].contains("spacing: 2") and not desk.placed().fits
  expect desk.press("}").contains("Line spacing goes from 1 to 2")
  expect desk.press("u").contains("spacing: 1.95")
  desk.restart()
  expect desk.placements().line_spacing == 1.95 and desk.placements("en").line_spacing == 1.2
}

test "a line that fits as typed is too long in capitals, until its balloon grows" {
  typed = "Gib mir jetzt sofort die Ruder."
  var desk = Desk.on_one_balloon(typed)
  english = desk.exported("en.placements.json")
  expect desk.placed().fits and not desk.placements().capitals
  expect desk.press("C").contains("capitals: on") and desk.placements().capitals
  expect desk.placed() is Placed { fits: false, characters: 31, budget: some(29), .. }
  expect desk.press("g").contains("GIB MIR JETZT")
  expect desk.placed() is Placed { fits: true, oval: Rect { width: 26, height: 12, .. }, .. }
  expect desk.placed().lines.join(" ") == "GIB MIR JETZT SOFORT DIE RUDER."
  expect desk.exported("script.csv").contains(typed)
  expect desk.exported("en.placements.json") == english
  expect desk.press("\r").contains(typed)
  _ = desk.press("\ruu")
  expect desk.work.state.book == one_balloon(typed)
}

test "ß is lettered as SS, and still counts as one character" {
  typed = "Süße Grüße, weiße große Füße!"
  var desk = Desk.on_one_balloon(typed)
  _ = desk.press("C")
  expect desk.placed().lines.join(" ") == "SÜSSE GRÜSSE, WEISSE GROSSE FÜSSE!"
  expect desk.placed() is Placed { characters: 29, budget: some(25), .. }
  expect desk.exported("de.budgets.csv").lines()[1] == "1,1,1,29,25,,Give me the oars.,\"{typed}\""
}

test "the capital of i depends on the language" {
  (code, lettered) = each(("de", "IYI IŞIK"), ("tr", "İYİ IŞIK"), ("tr-cy", "İYİ IŞIK"))
  var desk = Desk.on_one_balloon("")
  _ = desk.press("A{code}\r\riyi ışık\rC")
  expect desk.placed(code).lines.join(" ") == lettered
}

test "a shout follows the original's until it's changed in a translation" {
  var desk = Desk.on_one_balloon("Gib mir die Ruder.")
  expect desk.placed().fits and not desk.press("").contains("%")
  expect desk.press("l)))))").contains("150%, 10.5 pt") and desk.type_sizes() == [10.5, 10.5]
  expect desk.placed() is Placed { fits: false, budget: some(12), .. }
  expect desk.press("l(").contains("140%, 9.8 pt") and desk.type_sizes() == [10.5, 9.8]
  expect desk.press("+").contains("140%, 10.5 pt") and desk.type_sizes() == [10.5, 10.5]
  expect desk.press("o").contains("150%, 11.3 pt") and desk.type_sizes() == [10.5, 11.3]
  _ = desk.press("u")
  desk.restart()
  expect desk.type_sizes() == [10.5, 10.5]
}

test "a balloon's type goes from 50% to 300%" {
  var desk = Desk.on_one_balloon("Gib mir die Ruder.")
  expect desk.press("(((((").contains("50%, 4.0 pt") and desk.type_sizes() == [7.0, 4.0]
  expect desk.press("(").contains("goes from 50% to 300%")
  expect desk.press("u").contains("60%, 4.2 pt")
  expect desk.press(")".repeat(24)).contains("300%, 21.0 pt")
  expect desk.press(")").contains("goes from 50% to 300%")
  expect desk.press("u").contains("290%")
  expect desk.press("\t)").contains("Select a balloon first.")
}

test "a balloon's place and its type follow the original separately" {
  var desk = Desk.on_one_balloon("Ja.")
  _ = desk.press(")l\x1b[C((l")
  expect desk.placed().oval.left == 45 and desk.type_sizes() == [5.6, 7.7]
  _ = desk.press("o\x1b[Cl\x1b[D(")
  expect desk.placed().oval.left == 50 and desk.type_sizes() == [4.9, 4.9]
}

test "each character takes the font's width" {
  (narrow, wide) = ("I".repeat(12), "W".repeat(11))
  expect placed_after("", narrow).fits and not placed_after("", wide).fits
  expect placed_after(house_font_keys, narrow).budget == 11
    and placed_after(house_font_keys, wide).fits
  expect placed_after(house_font_keys, "IIIII\u{a0}IIIII") is Placed { fits: true, flags: [], .. }
  expect placed_after(house_font_keys, "IIIIIIIIIIŁ")
    is Placed { budget: some(10), missing: ["Ł"], .. }
}

test "the comic keeps a font's widths, and a file that's refused changes nothing" {
  var desk = Desk.on_one_balloon("GIB MIR JETZT SOFORT DIE RUDER.")
  expect desk.press("").contains("font: Helvetica")
  expect desk.press(house_font_keys).contains("font: house.ttf")
    and desk.placements().font == "house.ttf"
  exported = desk.exported("de.placements.json")
  io.remove("book/house.ttf")
  desk.restart()
  expect desk.exported("de.placements.json") == exported

  before = copy desk.work.state.book
  io.save("book/notes.txt", "Dear letterer,")
  io.save("book/cut.ttf", house_ttf()[..100])
  io.save("elsewhere.ttf", house_ttf())
  expect desk.press("l{house_font_keys}").contains("no such file")
  expect desk.press("Fnotes.txt\r").contains("it isn't a TrueType or OpenType font")
  expect desk.press("Fexport\r").contains("it isn't a TrueType or OpenType font")
  expect desk.press("Fcut.ttf\r").contains("it's too damaged")
  expect desk.press("F../elsewhere.ttf\r").contains("isn't a name in the comic's folder")
  expect desk.press("F\x1b").contains("font: house.ttf") and desk.work.state.book == before

  expect desk.press("F\r").contains("font: Helvetica")
  expect not desk.exported("de.placements.json").contains(`"font"`)
  _ = desk.press("u")
  expect desk.exported("de.placements.json") == exported
}

test "a font that's replaced counts only once F reads it again" {
  var desk = Desk.on_one_balloon("I".repeat(12))
  _ = desk.press(house_font_keys)
  maps = [foundry.CharacterMap { bytes: foundry.segments([' ', 'I']) }]
  io.save("book/house.ttf", foundry.font_file(1000, [0, 300, 300], maps))
  desk.restart()
  expect not desk.placed().fits
  _ = desk.press("l{house_font_keys}")
  expect desk.placed().fits
}

test "three long words fit once their lines are close enough" {
  var desk = Desk.on_one_balloon("AAAAAAAA AAAAAAAA AAAAAAAA")
  _ = desk.press(house_font_keys)
  expect not desk.placed().fits
  expect desk.press("\{\{").contains("spacing: 1.1 ") and not desk.placed().fits
  expect desk.press("\{\{").contains("spacing: 1 ") and desk.placements().line_spacing == 1.0
  expect desk.placed().fits and desk.placed().lines.size == 3
  revision = desk.work.state.revision
  expect desk.press("\{").contains("as far as it can go") and desk.work.state.revision == revision
}

test "a new language starts with the original's lettering, and then keeps its own" {
  var desk = Desk.on_one_balloon("Ja.")
  _ = desk.press("l{house_font_keys}C\{")
  expect desk.lettering_of("de") == (none, false, 1.2)
  if each(true, false) {
    _ = desk.press("Afr\r")
  } else {
    _ = desk.import_sheet("page,panel,balloon,fr\n1,1,1,Oui.\n")
  }

  desk.show_language("en")
  _ = desk.press("F\r")
  desk.restart()
  expect desk.lettering_of("fr") == ("house.ttf", true, 1.15)
  expect desk.lettering_of("en") == (none, true, 1.15)
}

test "a balloon with missing characters is flagged, and still grows" {
  var desk = Desk.on_one_balloon(polish)
  expect desk.press("{house_font_keys}C").contains("Ł Ż") and desk.placed().missing == ["Ł", "Ż"]
  _ = desk.press("g")
  expect desk.placed() is Placed { fits: true, flags: ["missing_characters"], .. }
  expect desk.placed().lines.join(" ") == "WIOSŁA, ŻWAWO! WIOSŁA!"
  expect desk.press("e").contains("Still flagged: 1 in de.")
  _ = desk.press("\tn")
  expect desk.work.state.cursor.item == :balloon(0, 0)
  expect desk.press("C").contains("i o s ł a ż w")
  expect desk.placed().missing == ["i", "o", "s", "ł", "a", "ż", "w"]
}

test "a combined accent, a soft hyphen and a narrow space aren't missing, nor anything in Helvetica" {
  order = "CAFE\u{301}, BIT\u{ad}TE\u{202f}!"
  expect placed_after(house_font_keys + each("", "C"), order)
    is Placed { flags: [], missing: [], .. }
  expect placed_after(each("", "C"), each(order, polish, "漢"))
    is Placed { flags: [], missing: [], .. }
}

test "a missing letter is named with its accent, or beside it if Unicode has no such letter" {
  expect placed_after(house_font_keys, "Z\u{307} Ż").missing == ["Ż"]
  var desk = Desk.on_one_balloon("Q\u{301}")
  expect desk.press(house_font_keys).contains("“◌\u{301}”") and desk.placed().missing == ["\u{301}"]
}
