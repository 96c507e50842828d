import random
import ./font { Font }
import ./speech { Word, sentence }

fn lettered(text: Str, width: Int, height: Int, setting: Typography = Typography {}) -> List<Text> {
  Passage(text, setting).lines(width, height, 7).map(line => line.text())
}

test "lines are longest across the middle of the oval" {
  expect lettered("If we do not get to the top of the hill by noon, it is all over for us.", 32, 22)
    == ["If we do not", "get to the top of the", "hill by noon, it is all", "over for us."]
}

test "a short text in a large balloon takes the balloon's shape" {
  expect lettered("Go on, run as far as you can!", 60, 50)
    == ["Go on,", "run as far as", "you can!"]
}

test "a text that doesn't fit is kept whole" {
  expect not Passage("Der Donaudampfschifffahrtskapitän ist da").fits(20, 20, 7)
  expect lettered("Der Donaudampfschifffahrtskapitän ist da", 20, 20)
    == ["Der", "Donaudampfschifffahrtskapitän", "ist da"]
  expect lettered("a b", 1, 1) == ["a", "b"]
}

test "a word that's wider than the oval is named" {
  passage = Passage("Der Donaudampfschifffahrtskapitän ist da")
  expect passage.too_wide_word(20, 20, 7) == "Donaudampfschifffahrtskapitän"
  expect passage.too_wide_word(42, 10, 7) is none
}

test "the widest word is found by its lettering, and named as it was typed" {
  text = "WWWWWWWW illicitillicitillicit"
  expect Passage(text).too_wide_word(15, 20, 7) == "WWWWWWWW"
  expect Passage(text, Typography { casing: :capitals }).too_wide_word(15, 20, 7)
    == "illicitillicitillicit"
}

test "a marked word is too wide if its parts are, and of two as wide the first is named" {
  marked = "Do\u{ad}naudampfschifffahrtskapitän"
  expect Passage("Leuchtturmwärtergehilfe {marked}").too_wide_word(24, 12, 7) == marked
  expect Passage("Leuchtturm\u{ad}wärtergehilfe ".repeat(3)).too_wide_word(24, 12, 7) is none
  expect Passage("1 22 33 22 33").too_wide_word(1, 1, 7) == "22"
}

test "French marks and no-break spaces stay with their words" {
  expect lettered("« Quoi ? » dit M.\u{a0}Roux !", 1, 1) == ["« Quoi ? »", "dit", "M.\u{a0}Roux !"]
}

test "a blank text has no lines, and fits anywhere" {
  expect lettered(" \n", 1, 1).is_empty() and Passage("").fits(1, 1, 72)
}

type Side = Int where 1 <= it <= 60

test "any text keeps its words, in order" (text: Text, width: Side, height: Side, size: TypeSize) {
  lines = Passage(text).lines(width, height, size)
  expect run_on(lines) == white_space.plain(text).words().list().join(" ")
  expect lines.all(line => not line.words.is_empty())
}

// Returns whether every corner of these centered lines is in the oval, less a margin. It works in
// millimetres, for 7-point type.
fn are_inside(lines: [Text], width: Int, height: Int, clearance: F64, setting: Typography) -> Bool {
  em = 7.0 * 25.4 / 72.0
  (a, b) = (F64(width) / 2.0 - clearance * em, F64(height) / 2.0 - clearance * em)
  for index, line in lines {
    x = F64(setting.width_of(line)) / 1000.0 * em / 2.0
    for edge in [index, index + 1] {
      y = (F64(edge) - F64(lines.size) / 2.0) * F64(setting.line_spacing.units) / 100.0 * em
      if a <= 0.0 or b <= 0.0 or (x / a).powi(2) + (y / b).powi(2) > 1.0 { return false }
    }
  }

  true
}

test "a text that fits is inside the oval" (
  words: List<Word>,
  width: Side,
  height: Side,
  setting: Typography,
) {
  text = sentence(words)
  if Passage(text, setting).fits(width, height, 7) {
    expect are_inside(lettered(text, width, height, setting), width, height, 0.25, setting)
  }
}

// The extra 0.002 of clearance is for the program's rounding, which is to a thousandth.
test "a text fits if any way of breaking it does" (
  words: [Word; 7],
  width: Side,
  height: Side,
  setting: Typography,
) {
  for breaks in 0..64 {
    var text = Text(words[0].text)
    for index in 1..7 {
      text.add(if (breaks >> (index - 1)) & 1 == 1 { "\n" } else { " " })
      text.add(words[index].text)
    }

    if are_inside(text.lines().map(line => setting.lettered(line)), width, height, 0.252, setting) {
      expect Passage(text, setting).fits(width, height, 7)
    }
  }
}

// Takes and returns texts as the editor has them.
fn divided(draft: Str, width: Int, height: Int) -> List<Text> {
  lettered(hyphens.from_editor(draft), width, height).map(line => hyphens.to_editor(line))
}

test "a word is divided after an accent, however that was typed" {
  accented = each("é", "e\u{301}")
  expect divided("Leuchtcaf{accented}|{accented}tagen|gehilfe!", 24, 12)
    == ["Leuchtcaf{accented}-", "{accented}tagen|gehilfe!"]
}

test "no line ends at a soft hyphen that isn't between two letters" {
  text = "Leuchtturm{each("||", "|1", "1|", "-|", "|\u{a0}").replace("|", "\u{ad}")}wärtergehilfe!"
  expect not Passage(text).fits(24, 12, 7) and lettered(text, 24, 12) == [text]
}

// The i is narrower than a hyphen.
const syllables: List<Text> = ["i", "i", "ma", "Wam", "mamam", "ßa\u{301}"]

// Its widths are no whole number of thousandths, so each is rounded.
fn uneven_font(edit rng: random.Rng) -> Frozen<Font> {
  var widths = Map<Text, u16>()
  for char in " -imaßáIMAWSÁ".chars { widths["{char}"] = u16(rng.below(2048)) }
  Frozen.of(Font { name: "uneven.ttf", units_per_em: 2048, widths })
}

fn random_setting(edit rng: random.Rng) -> Typography {
  Typography {
    house_font: if rng.below(2) == 0 { uneven_font(edit rng) } else { none },
    casing: if rng.below(2) == 0 { :capitals } else { :as_typed },
  }
}

// Returns each way to letter these syllables, with a soft hyphen or a space after all but the last.
fn every_breaking(parts: [Text], joints: [Text]) -> List<List<Text>> {
  List.filled_by(1 << joints.size, breaks => {
    var text = copy parts[0]
    for at, joint in joints {
      is_kept = (breaks >> at) & 1 == 0
      text.add(if is_kept { joint } else if joint == " " { "\n" } else { "-\n" })
      text.add(parts[at + 1])
    }

    text.lines().map(line => Text(line))
  })
}

fn hyphen_count(lines: [Text]) -> Int { lines.count(line => line.ends_with("-")) }

test "a text is divided as few times as any way of breaking it that fits" {
  set_time_limit(120s)
  var rng = random.new(1), by_divisions = [0; 8]
  for _ in 0..2000 {
    setting = random_setting(edit rng)
    joints = List.filled_by(rng.below(8), _ => Text(if rng.below(4) == 0 { " " } else { "\u{ad}" }))
    parts = List.filled_by(joints.size + 1, _ => syllables[rng.below(syllables.size)])
    (text, width, height) =
      (every_breaking(parts, joints)[0][0], 8 + rng.below(12), 6 + rng.below(24))
    ways = every_breaking(parts.map(part => setting.lettered(part)), joints)

    lines = lettered(text, width, height, setting)
    fits = Passage(text, setting).fits(width, height, 7)
    expect ways.has(lines)
    expect if fits {
      are_inside(lines, width, height, 0.25, setting)
    } else {
      hyphen_count(lines) == 0
    }

    for way in ways.filter(way => are_inside(way, width, height, 0.252, setting)) {
      expect fits and hyphen_count(lines) <= hyphen_count(way)
    }

    by_divisions[hyphen_count(lines)] += 1
  }

  expect by_divisions[..4].all(count => count > 10)
}

test "soft hyphens change no line unless the text has to be divided" {
  var rng = random.new(1)
  for _ in 0..5000 {
    setting = random_setting(edit rng)
    word =
      List.filled_by(2 + rng.below(6), _ => syllables[rng.below(syllables.size)]).join("\u{ad}")
    marked = "{word} ".repeat(1 + rng.below(3))
    (plain, width, height) = (marked.replace("\u{ad}", ""), 6 + rng.below(30), 4 + rng.below(20))
    if Passage(plain, setting).fits(width, height, 7)
        or not Passage(marked, setting).fits(width, height, 7) {
      expect lettered(marked, width, height, setting).map(line => line.replace("\u{ad}", ""))
        == lettered(plain, width, height, setting)
    }
  }
}
