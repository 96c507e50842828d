// Writes font files for tests to read.
import ./font { Font }
import ./truetype

pub fn words16(numbers: [Int]) -> List<u8> {
  var bytes = List<u8>()
  for number in numbers { bytes.put_be16(u16.wrap(number)) }
  bytes
}

pub fn words32(numbers: [Int]) -> List<u8> {
  words16(numbers.flat_map(number => [number >> 16, number]))
}

// One of a font's maps from characters to glyphs.
pub data CharacterMap { platform: Int = 3, encoding: Int = 1, bytes: List<u8> }

// In format 4, these characters get the glyphs from 1 on. They have to be in order.
pub fn segments(chars: [Char]) -> List<u8> {
  codes = chars.map(char => Int(char)) + [0xffff]
  deltas = List.filled_by(chars.size, at => at + 1 - codes[at]) + [1]
  words16([4, 16 + 8 * codes.size, 0, 2 * codes.size, 0, 0, 0] + codes + [0] + codes + deltas)
    + List.filled(2 * codes.size, u8(0))
}

// `widths` begins with glyph 0's. `unlisted` more glyphs share the last one.
pub fn font_file(
  units_per_em: Int,
  widths: [Int],
  maps: [CharacterMap],
  unlisted: Int = 0,
) -> List<u8> {
  var cmap = words16([0, maps.size]), map_start = 4 + 8 * maps.size
  for map in maps {
    cmap += words16([map.platform, map.encoding]) + words32([map_start])
    map_start += map.bytes.size
  }

  tables: List<(Text, List<u8>)> = [
    ("cmap", cmap + maps.flat_map(map => map.bytes)),
    ("head", words32([0x1_0000, 0, 0, 0x5f0f_3cf5, units_per_em]) + List.filled(34, u8(0))),
    ("hhea", words32([0x1_0000, 0, 0, 0, 0, 0, 0, 0, widths.size])),
    ("hmtx", words16(widths.flat_map(width => [width, 0]))),
    ("maxp", words16([0, 0x5000, widths.size + unlisted])),
  ]
  var file = words16([1, 0, tables.size, 64, 2, 16]), start = 12 + 16 * tables.size
  for (tag, bytes) in tables {
    file += concat([tag, words32([0, start, bytes.size])])
    start += bytes.size
  }

  file + tables.flat_map(entry => entry.1)
}

// A font of capitals that are all as wide as each other.
pub fn house_ttf() -> List<u8> {
  chars = " !,.ABCDEFGHIJKLMNOPQRSTUVWXYZÉ".char_list()
  widths = List.filled_by(1 + chars.size, glyph => if glyph == 1 { 1000 } else { 1600 })
  font_file(2000, widths, [CharacterMap { bytes: segments(chars) }])
}

pub fn house_font() -> Frozen<Font> { Frozen.of(truetype.read("house.ttf", house_ttf())) }
