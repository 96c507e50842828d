import ./foundry { CharacterMap, font_file, house_ttf, segments, words16, words32 }

// Glyph n is 100 times n wide, up to the last of four.
fn widths_by(maps: [CharacterMap]) -> List<(Text, u16)> {
  read("a.ttf", font_file(1000, [999, 100, 200, 300], maps)).widths
    .map((char, width) => (char, width))
}

test "a font gives each character's width, whatever kind of outlines it has" {
  signature = each("\0\x01\0\0", "OTTO", "true")
  house = read("house.ttf", concat([signature, house_ttf()[4..]]))
  expect house.name == "house.ttf" and house.units_per_em == 2000 and house.widths.size == 31
  expect house.widths[" "] == 1000 and house.widths["É"] == 1600 and not house.widths.has("Ł")
}

test "glyphs past the last that has a width share it" {
  file =
    font_file(2048, [999, 600], [CharacterMap { bytes: segments([' ', 'A', 'B']) }], unlisted: 2)
  expect read("mono.ttf", file).widths.values() == [600, 600, 600]
}

test "a character is lacking if it has the empty box for a glyph, or one that isn't there" {
  bytes = words16([6, 18, 0, 32, 4, 1, 0, 4, 3])
  expect widths_by([CharacterMap { bytes }]) == [(" ", 100), ("#", 300)]
}

test "a segment may list its glyphs, and the last one may point nowhere" {
  (lasts, firsts) = ([32, 67, 0xffff], [32, 65, 0xffff])
  (deltas, offsets, listed) = ([-31, 1, 0], [0, 4, 0xffff], [2, 0, 1])
  bytes = words16([4, 46, 0, 6, 0, 0, 0])
    + words16(lasts)
    + words16([0])
    + words16(firsts)
    + words16(deltas)
    + words16(offsets)
    + words16(listed)
  expect widths_by([CharacterMap { bytes }]) == [(" ", 100), ("A", 300), ("C", 200)]
}

fn groups(format: Int, numbers: [Int]) -> CharacterMap {
  bytes = words32([format << 16, 16 + 4 * numbers.size, 0, numbers.size / 3]) + words32(numbers)
  CharacterMap { encoding: 10, bytes }
}

test "the map that covers all of Unicode is preferred" {
  basic = CharacterMap { bytes: segments([' ']) }
  variants = CharacterMap { platform: 0, encoding: 5, bytes: words16([14]) }
  numbers = [32, 32, 1, 0x1f600, 0x1f601, 2]
  expect widths_by([variants, basic, groups(12, numbers)]) == [(" ", 100), ("😀", 200), ("😁", 300)]
  expect widths_by([groups(13, numbers), basic]) == [(" ", 100), ("😀", 200), ("😁", 200)]
}

test "old fonts for the Mac, and those marked as symbols, are read too" {
  var glyphs = List.filled(256, u8(0))
  (glyphs[32], glyphs[0x83], glyphs[0xff]) = (1, 2, 3)
  mac = CharacterMap { platform: 1, encoding: 0, bytes: words16([0, 262, 0]) + glyphs }
  expect widths_by([mac]) == [(" ", 100), ("É", 200), ("ˇ", 300)]

  symbol = CharacterMap { encoding: 0, bytes: segments(['\u{f020}', '\u{f041}']) }
  expect widths_by([symbol]) == [(" ", 100), ("A", 200)]
}

test "a file that can't give its widths is refused with the reason" {
  expect read("a", each("", "Dear letterer,", "wOFF\0\x01\0\0")) fails Defect.not_a_font
  expect read("a", concat(["ttcf", house_ttf()])) fails Defect.collection
  expect widths_by([CharacterMap { bytes: segments(['A']) }]) fails Defect.no_space
  expect widths_by([CharacterMap { encoding: 2, bytes: [] }]) fails Defect.unknown_encoding
  expect widths_by([groups(12, [32, 0xffff_ffff, 1])]) fails Defect.damaged
  expect widths_by([groups(12, [32, 40, 1, 32, 40, 1])]) fails Defect.damaged

  maps = [CharacterMap { bytes: segments([' ']) }]
  expect read("a", font_file(0, [500, 500], maps)) fails Defect.damaged
  expect read("a", font_file(1000, [], maps, unlisted: 2)) fails Defect.damaged
}

test "a font that's cut off anywhere in its tables is damaged" {
  file = house_ttf()
  for size in signature_size..file.size { expect read("a", file[..size]) fails Defect.damaged }
}

test "with any byte changed, a font is refused or still has a space" {
  file = house_ttf()
  for at in 0..file.size {
    for byte in [0, 1, 12, 0x7f, 0xff] {
      var damaged = copy file
      damaged[at] = u8(byte)
      house = read("a", damaged) catch _ { continue }
      expect house.widths.has(" ")
    }
  }
}
