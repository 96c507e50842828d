// Reads each character's width from a TrueType or OpenType file. Both keep those in the same
// tables, and nothing else in the file is looked at.
import ./font { Font, UnitsPerEm }

pub table Defect   | message: Str {
  not_a_font       | "it isn't a TrueType or OpenType font"
  collection       | "it's a collection, and not a single font"
  damaged          | "it's too damaged to give its widths"
  unknown_encoding | "it doesn't say which characters it has in any way that's known here"
  no_space         | "it has no space"
}

pub const signature_size = 4

// Fails unless a single font begins with these bytes.
pub fn check_signature(start: [u8]) {
  if start.starts_with("ttcf") { fail Defect.collection }
  if not (start.be32(0) == 0x1_0000 or start.starts_with("OTTO") or start.starts_with("true")) {
    fail Defect.not_a_font
  }
}

fn u16_at(bytes: [u8], at: Int) -> u16 { bytes.be16(at) else fail Defect.damaged }

fn u32_at(bytes: [u8], at: Int) -> Int { Int(bytes.be32(at) else fail Defect.damaged) }

fn find_table(file: [u8], tag: Str) -> [u8] {
  for index in 0..Int(u16_at(file, 4)) {
    at = 12 + 16 * index
    if file.slice(at, at + 4) != tag.bytes { continue }
    start = u32_at(file, at + 8)
    return file.slice(start, start + u32_at(file, at + 12)) else fail Defect.damaged
  }

  fail Defect.damaged
}

// Returns each glyph's width. Those past the last that's listed are as wide as it is.
fn glyph_widths(file: [u8]) -> List<u16> {
  (listed, metrics) = (Int(u16_at(find_table(file, "hhea"), 34)), find_table(file, "hmtx"))
  var widths = List<u16>()
  for glyph in 0..Int(u16_at(find_table(file, "maxp"), 4)) {
    widths.push(u16_at(metrics, 4 * min(glyph, listed - 1)))
  }

  widths
}

// What the codes in a character map stand for, from the most complete to the least.
type Encoding = unicode | basic_plane | symbol | mac_roman

table encoding_of(platform: u16, id: u16) -> Encoding? {
  0 | 4 or 6 => :unicode
  3 | 10     => :unicode
  0 | 0..=3  => :basic_plane
  3 | 1      => :basic_plane
  3 | 0      => :symbol
  1 | 0      => :mac_roman
  _ | _      => none
}

const last_code = 0x10_ffff

// Mac OS Roman's characters from 128 on.
const mac_roman: List<Char> = (
  "ÄÅÇÉÑÖÜáàâäãåçéèêëíìîïñóòôöõúùûü†°¢£§•¶ß®©™´¨≠ÆØ∞±≤≥¥µ∂∑∏π∫ªºΩæø"
    + "¿¡¬√ƒ≈∆«»…\u{a0}ÀÃÕŒœ–—“”‘’÷◊ÿŸ\u{2044}€‹›ﬁﬂ‡·‚„‰ÂÊÁËÈÍÎÏÌÓÔ\u{f8ff}ÒÚÛÙıˆ˜¯˘˙˚¸\u{02dd}˛ˇ"
).char_list()

fn Encoding.char_for(self, code: Int) -> Char? {
  match self {
    :mac_roman if code >= 128 => try mac_roman.get(code - 128)
    // Old lettering fonts that are marked as symbols have the keyboard's characters here.
    :symbol if 0xf000 <= code <= 0xf0ff => Char.of(u32(code - 0xf000))
    else => Char.of(try u32.of(code))
  }
}

// Returns the most complete of the font's character maps. It runs on to the end of their table,
// since a large one can't state its own length.
fn best_map(maps: [u8]) -> (Encoding, [u8]) {
  var found = List<(Encoding, Int)>()
  for index in 0..Int(u16_at(maps, 2)) {
    at = 4 + 8 * index
    encoding = encoding_of(u16_at(maps, at), u16_at(maps, at + 2)) else continue
    found.push((encoding, u32_at(maps, at + 4)))
  }

  (encoding, start) = found.min_by(map => Int(map.0)) else fail Defect.unknown_encoding
  (encoding, maps.slice(start, maps.size) else fail Defect.damaged)
}

// Reads format 4. A code belongs to the first segment that doesn't end before it.
fn segment_glyphs(map: [u8]) -> List<(Int, Int)> {
  stride = Int(u16_at(map, 6))
  var glyphs = List<(Int, Int)>(), next = 0
  for segment in 0..stride / 2 {
    at = 16 + 2 * segment
    (first, last) = (Int(u16_at(map, at + stride)), Int(u16_at(map, at - 2)))
    (delta, offset) = (u16_at(map, at + 2 * stride), Int(u16_at(map, at + 3 * stride)))

    // The code 0xffff only ends the list, and its segment often points nowhere.
    for code in max(first, next)..min(last + 1, 0xffff) {
      listed = if offset == 0 {
        u16(code)
      } else {
        u16_at(map, at + 3 * stride + offset + 2 * (code - first))
      }

      if offset == 0 or listed != 0 { glyphs.push((code, Int(listed +% delta))) }
    }

    next = max(next, last + 1)
  }

  glyphs
}

// Reads format 12, where a group's glyphs count up by 1, or 13, where they don't.
fn group_glyphs(map: [u8], step: Int) -> List<(Int, Int)> {
  var glyphs = List<(Int, Int)>(), next = 0
  for group in 0..u32_at(map, 12) {
    at = 16 + 12 * group
    (first, last, glyph) = (u32_at(map, at), u32_at(map, at + 4), u32_at(map, at + 8))
    if not next <= first <= last <= last_code { fail Defect.damaged }
    for code in first..=last { glyphs.push((code, glyph + step * (code - first))) }
    next = last + 1
  }

  glyphs
}

// Returns each code that the map lists, with its glyph.
fn mapped_glyphs(map: [u8]) -> List<(Int, Int)> {
  match u16_at(map, 0) {
    0 => {
      glyphs = map.slice(6, 6 + 256) else fail Defect.damaged
      List.filled_by(256, code => (Int(code), Int(glyphs[code])))
    }
    4 => segment_glyphs(map)
    6 => {
      first = Int(u16_at(map, 6))
      List.filled_by(u16_at(map, 8), at => (first + at, Int(u16_at(map, 10 + 2 * at))))
    }
    12 => group_glyphs(map, step: 1)
    13 => group_glyphs(map, step: 0)
    else => fail Defect.unknown_encoding
  }
}

pub fn read(name: Str, file: [u8]) -> Font {
  check_signature(file)
  units_per_em = UnitsPerEm.of(u16_at(find_table(file, "head"), 18)) else fail Defect.damaged
  by_glyph = glyph_widths(file)
  (encoding, map) = best_map(find_table(file, "cmap"))
  var widths = Map<Text, u16>()
  for (code, glyph) in mapped_glyphs(map) {
    // Glyph 0 is the box that's printed for a character that the font lacks.
    if 0 < glyph < by_glyph.size and encoding.char_for(code) is some(char) {
      widths["{char}"] = by_glyph[glyph]
    }
  }

  if not widths.has(" ") { fail Defect.no_space }
  Font { name, units_per_em, widths }
}
