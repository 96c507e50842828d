import ./speech { Word, sentence }

fn lettered(text: Str, width: Int, height: Int, setting: Typography = Typography {}) -> List<Text> {
  Passage(text, setting).lines(width, height, 7).map(line => line.text())
}

test "lines are longest across the middle of the oval" {
  expect lettered("If we do not get to the top of the hill by noon, it is all over for us.", 32, 22)
    == ["If we do not", "get to the top of the", "hill by noon, it is all", "over for us."]
}

test "a short text in a large balloon takes the balloon's shape" {
  expect lettered("Go on, run as far as you can!", 60, 50)
    == ["Go on,", "run as far as", "you can!"]
}

test "a text that doesn't fit is kept whole" {
  expect not Passage("Der Donaudampfschifffahrtskapitän ist da").fits(20, 20, 7)
  expect lettered("Der Donaudampfschifffahrtskapitän ist da", 20, 20)
    == ["Der", "Donaudampfschifffahrtskapitän", "ist da"]
  expect lettered("a b", 1, 1) == ["a", "b"]
}

test "a word that's wider than the oval is named" {
  passage = Passage("Der Donaudampfschifffahrtskapitän ist da")
  expect passage.too_wide_word(20, 20, 7) == "Donaudampfschifffahrtskapitän"
  expect passage.too_wide_word(42, 10, 7) is none
}

test "the widest word is found by its lettering, and named as it was typed" {
  text = "WWWWWWWW illicitillicitillicit"
  expect Passage(text).too_wide_word(15, 20, 7) == "WWWWWWWW"
  expect Passage(text, Typography { casing: :capitals }).too_wide_word(15, 20, 7)
    == "illicitillicitillicit"
}

test "French marks and no-break spaces stay with their words" {
  expect lettered("« Quoi ? » dit M.\u{a0}Roux !", 1, 1) == ["« Quoi ? »", "dit", "M.\u{a0}Roux !"]
}

test "a blank text has no lines, and fits anywhere" {
  expect lettered(" \n", 1, 1).is_empty() and Passage("").fits(1, 1, 72)
}

type Side = Int where 1 <= it <= 60

test "any text keeps its words, in order" (text: Text, width: Side, height: Side, size: TypeSize) {
  lines = Passage(text).lines(width, height, size)
  expect lines.map(line => line.text()).join(" ") == spacing.plain(text).words().list().join(" ")
  expect lines.all(line => not line.words.is_empty())
}

// Returns whether every corner of these centered lines is in the oval, less a margin. It works in
// millimetres, for 7-point type.
fn are_inside(lines: [Text], width: Int, height: Int, clearance: F64, setting: Typography) -> Bool {
  em = 7.0 * 25.4 / 72.0
  (a, b) = (F64(width) / 2.0 - clearance * em, F64(height) / 2.0 - clearance * em)
  for index, line in lines {
    x = F64(setting.width_of(line)) / 1000.0 * em / 2.0
    for edge in [index, index + 1] {
      y = (F64(edge) - F64(lines.size) / 2.0) * F64(setting.line_spacing.units) / 100.0 * em
      if a <= 0.0 or b <= 0.0 or (x / a).powi(2) + (y / b).powi(2) > 1.0 { return false }
    }
  }

  true
}

test "a text that fits is inside the oval" (
  words: List<Word>,
  width: Side,
  height: Side,
  setting: Typography,
) {
  text = sentence(words)
  if Passage(text, setting).fits(width, height, 7) {
    expect are_inside(lettered(text, width, height, setting), width, height, 0.25, setting)
  }
}

// The extra 0.002 of clearance is for the program's rounding, which is to a thousandth.
test "a text fits if any way of breaking it does" (
  words: [Word; 7],
  width: Side,
  height: Side,
  setting: Typography,
) {
  for breaks in 0..64 {
    var text = Text(words[0].text)
    for index in 1..7 {
      text.add(if (breaks >> (index - 1)) & 1 == 1 { "\n" } else { " " })
      text.add(words[index].text)
    }

    if are_inside(text.lines().map(line => setting.lettered(line)), width, height, 0.252, setting) {
      expect Passage(text, setting).fits(width, height, 7)
    }
  }
}
