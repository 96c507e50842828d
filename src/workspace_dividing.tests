// Words that are divided at soft hyphens, from the editor or the sheet to the export.
import system { FakeDisk }
import ./desk { Desk, Placed, house_font_keys, placed_after }
import ./geometry { Rect }

with Fs, Disk, FileInfo, FileControl = FakeDisk.new()

// Types the only balloon's German into the editor.
fn typing(draft: Str) -> Desk {
  var desk = Desk.on_one_balloon("")
  _ = desk.press("\r{draft}\r")
  desk
}

fn Placed.visible_lines(self) -> List<Text> { @lines.map(line => line.replace("\u{ad}", "")) }

test "the editor has a | for a soft hyphen, and the sheet has the soft hyphen itself" {
  var desk = typing("Leuchtturm|wärtergehilfe!")
  expect desk.placed().characters == 25
  expect desk.exported("script.csv").lines()[1]
    == "1,1,1,Give me the oars.,Leuchtturm\u{ad}wärtergehilfe!"
  desk.restart()
  before = copy desk.work.state.book
  editor = desk.press("l\t\t\r")
  expect editor.contains("Leuchtturm|wärtergehilfe!") and editor.contains("25 characters")
  expect editor.contains("A | between two letters is a soft hyphen, where a line may end")
  _ = desk.press("\r")
  expect desk.work.state.book == before
}

test "a word that's too long fits once it's marked, and its balloon needn't grow" {
  expect not placed_after("", "Leuchtturmwärtergehilfe!").fits
  var desk = typing("Leuchtturm|wärtergehilfe!")
  expect desk.placed() is Placed { fits: true, lines: ["Leuchtturm-", "wärtergehilfe!"], .. }
  screen = desk.press("gzz")
  expect screen.count("Leuchtturm-") == 2 and not screen.contains("Leuchtturm- w")
  expect desk.placed() is Placed { fits: true, oval: Rect { width: 24, height: 12, .. }, .. }
}

test "a marked word that has room isn't divided" {
  var desk = typing("Leuchtturm|wärtergehilfe!")
  expect desk.press("s" + "\x1b[C".repeat(4)).contains("44 × 12 mm")
  expect desk.press("zz").count("Leuchtturmwärtergehilfe!") == 3
  expect desk.placed() is Placed { fits: true, lines: ["Leuchtturm\u{ad}wärtergehilfe!"], .. }
}

test "a word is divided at no more of its marks than it needs" {
  var desk = typing("Leucht|turm|wärter|gehilfe!")
  expect desk.placed().lines == ["Leucht\u{ad}turm-", "wärter\u{ad}gehilfe!"]
  _ = desk.press("C")
  expect desk.placed().fits
    and desk.placed().visible_lines() == ["LEUCHT-", "TURMWÄRTER-", "GEHILFE!"]
}

test "neither an ordinary hyphen nor a | between digits gives a break" {
  draft = each("Leuchtturm-Wärtergehilfe!", "1234567890|1234567890")
  var desk = typing(draft)
  expect not desk.placed().fits and desk.placed().lines == [draft]
}

test "a text that's too long has whole words, and names one that dividing doesn't help" {
  var desk = typing("Leuchtturm|wärtergehilfe Donaudampfschifffahrt")
  expect desk.placed() is Placed { fits: false, too_wide_word: some("Donaudampfschifffahrt"), .. }
  expect desk.placed().visible_lines() == ["Leuchtturmwärtergehilfe", "Donaudampfschifffahrt"]
}

test "an import takes a soft hyphen as a mark, and leaves a | alone" {
  var desk = Desk.on_one_balloon("")
  key = each("i", "I")
  _ = desk.import_sheet("page,panel,balloon,de\n1,1,1,Leuchtturm\u{ad}wärtergehilfe!\n", key)
  expect desk.placed() is Placed { fits: true, lines: ["Leuchtturm-", "wärtergehilfe!"], .. }
  _ = desk.import_sheet("page,panel,balloon,de\n1,1,1,Leuchtturm|wärtergehilfe!\n", key)
  expect desk.placed() is Placed { fits: false, lines: ["Leuchtturm|wärtergehilfe!"], .. }
}

test "a hyphen that the font lacks is missing only once a word is divided" {
  expect placed_after(house_font_keys, "LEUCHT\u{ad}TURM") is Placed { fits: true, missing: [], .. }
  expect placed_after(house_font_keys, "LEUCHT\u{ad}TURMHAUS")
    is Placed { lines: ["LEUCHT-", "TURMHAUS"], flags: ["missing_characters"], missing: ["-"], .. }
  expect placed_after(house_font_keys, "ŁEUCHT\u{ad}TÜRMCHEN").missing == ["Ł", "-", "Ü"]
  expect placed_after(house_font_keys, "LEUCHT\u{ad}TURMHAUSMEISTER")
    is Placed { fits: false, missing: [], .. }
}

test "a balloon grows for whole words if a hyphen would get it flagged" {
  word = "LEUCHTTURMHAUS\u{ad}MEISTERGEHILFE"
  expect placed_after(house_font_keys, word) is Placed { fits: false, flags: [], .. }
  expect placed_after("{house_font_keys}g", word)
    is Placed { fits: true, lines: [_], flags: [], .. }

  // This one has the flag already.
  expect placed_after("{house_font_keys}g", word.replace("A", "Ä"))
    is Placed { fits: true, lines: [_, _], missing: ["Ä", "-"], .. }
}
