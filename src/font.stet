// How much room lettering takes. Lengths here are in units, of which there are 1,000 to the type
// size, so that they don't depend on it.
import unicode
import ./white_space

pub type Points = Decimal(1)

// Smaller type can't be read, and larger is a sound effect and not speech.
pub type TypeSize = Points where 4 <= it <= 72

// A whisper's or a shout's type, as a percentage of its language's size.
pub type Percent = Int where 50 <= it <= 300

// This is the range that OpenType allows.
pub type UnitsPerEm = Int where 16 <= it <= 16_384

// What was read from a font's file. Its widths are in its own units, of which `units_per_em` make
// the type size. Each key is one character, as text so that comic.json has one line for it.
pub data Font { name: Text, units_per_em: UnitsPerEm, widths: Map<Text, u16> }
  where widths.has(" "), "a font has no space"

// Helvetica's widths, from the space to the tilde.
const ascii_widths: [Size; 95] = [
  278, 278, 355, 556, 556, 889, 667, 191, 333, 333, 389, 584, 278, 333, 278, 278,
  556, 556, 556, 556, 556, 556, 556, 556, 556, 556, 278, 278, 584, 584, 584, 556,
  1015, 667, 667, 722, 722, 667, 611, 778, 722, 278, 500, 667, 556, 833, 722, 778,
  667, 778, 722, 667, 611, 722, 667, 944, 667, 667, 611, 278, 278, 278, 469, 556,
  333, 556, 556, 500, 556, 556, 278, 556, 556, 222, 222, 500, 222, 833, 556, 556,
  556, 556, 333, 500, 278, 556, 500, 722, 500, 500, 500, 334, 260, 334, 584,
]

// The characters whose width isn't that of an ASCII letter under an accent.
table special_width(char: Char) -> Size? {
  '‘' or '’' or '‚' or 'ł'               => 222
  '\u{a0}' or '\u{202f}' or '\u{2009}'   => 278
  'ı' or 'ì' or 'í' or 'î' or 'ï' or 'ī' or '·' => 278
  '“' or '”' or '„' or '‹' or '›' or '¡' => 333
  'ľ' or 'ª' or 'º' or '°' or 'ť'        => 400
  '«' or '»' or '–' or '€' or '£' or 'Ł' => 556
  'đ' or 'ð' or 'þ' or 'ħ' or 'ŋ' or 'ə' => 556
  'ß' or 'ø' or '¿'                      => 611
  'ď' or 'Þ' or 'ơ' or 'ư'               => 667
  'Đ' or 'Ð' or 'Ħ' or 'Ŋ'               => 722
  'Ø'                                    => 778
  'æ' or 'Ơ' or 'Ư'                      => 889
  'œ'                                    => 944
  else                                   => none
}

// A character that isn't known is taken to be as wide as the type is high, to err on the safe side.
fn char_width(char: Char) -> Size {
  if char is ' '..='~' { return ascii_widths[Int(char) - 32] }
  if special_width(char) is some(width) { return width }
  if unicode.char_width(char) == 0 or unicode.is_default_ignorable(char) { return 0 }

  var parts = List<Int>()
  unicode.push_nfd_codes(edit parts, char)
  if parts is [base, ..] and 32 <= base <= 126 { ascii_widths[base - 32] } else { 1000 }
}

// Measures in Helvetica. An accented letter has one width, whether it was typed as one character or
// two.
pub fn width_of(text: Str) -> Int {
  claim result >= 0

  var width = 0
  for char in unicode.nfc(text).chars { width += char_width(char) }
  width
}

// Such a character takes no room, though a font may give a soft hyphen the width of a hyphen.
pub fn is_invisible(char: Char) -> Bool {
  unicode.is_default_ignorable(char) or unicode.category(char) is :control | :format
}

fn Font.char_width(self, char: Char) -> Size {
  if is_invisible(char) { return 0 }
  if @widths.get("{char}") is some(width) { return Int(width) }
  if white_space.is_binding(char) { Int(@widths[" "]) } else { @units_per_em }
}

// This rounds up, so a width is never understated.
pub fn Font.width_of(self, text: Str) -> Int {
  claim result >= 0

  var width = 0
  for char in unicode.nfc(text).chars { width += @char_width(char) }
  (width * 1000).ceil_div(@units_per_em)
}

pub fn Font.has(self, char: Char) -> Bool { @widths.has("{char}") }

// A no-break or thin space can be set as a space, so the font needn't have one.
pub fn Font.lacks(self, char: Char) -> Bool {
  not (@has(char) or is_invisible(char) or white_space.is_binding(char))
}

// Rounds to a tenth of a point, halves up, and keeps to the sizes that type can have.
pub fn scaled(size: TypeSize, percent: Percent) -> TypeSize {
  Points.units(((size.units * percent + 50) / 100).clamp(40, 720))
}

// There are 72 points to the inch, and 25.4 mm. This rounds down, so room is never overstated.
pub fn units_in(millimetres: Int, size: TypeSize) -> Int {
  millimetres * 7_200_000 / (254 * size.units)
}

pub fn millimetres_in(units: Int, size: TypeSize) -> F64 {
  F64(units) * F64(254 * size.units) / 7_200_000.0
}

test "letters have their own widths" {
  expect width_of("Will") == 944 + 3 * 222
  expect width_of("Az ~") == 667 + 500 + 278 + 584
  expect width_of("Œuf ß") == 1000 + 556 + 278 + 278 + 611
}

test "an accent adds no width, however it was typed" {
  expect width_of("Žluťoučký") == width_of("Z\u{30c}lut\u{30c}ouc\u{30c}ky\u{301}")
  expect width_of("Việt şğő") == width_of("Viet sgo")
}

test "an inch is six times the size of 12-point type" {
  expect units_in(254, 12) == 60_000
  expect millimetres_in(60_000, 12) == 254.0
}

test "a soft hyphen takes no room" {
  expect width_of("Do\u{ad}nau\u{ad}dampf\u{ad}schiff") == width_of("Donaudampfschiff")
}

test "a scaled size is rounded, halves up, and kept from 4 to 72 points" {
  expect scaled(7.5, 150) == 11.3 and scaled(7.1, 120) == 8.5 and scaled(7, 100) == 7
  expect scaled(7, 50) == 4 and scaled(25, 300) == 72
}

test "a house font has its own widths, rounded up, and what it lacks is as wide as the type" {
  widths = Map<Text, u16>.of_pairs([(" ", 512), ("É", 1025), ("\u{ad}", 700), ("\u{2009}", 256)])
  house = Font { name: "house.ttf", units_per_em: 2048, widths }
  expect house.width_of(each("É", "E\u{301}", "É\u{ad}\u{200b}\u{feff}\x07")) == 501
  expect house.width_of("ÉÉÉÉ") == 2002
  expect house.width_of(each(" ", "\u{a0}", "\u{202f}")) == 250
    and house.width_of("\u{2009}") == 125
  expect house.width_of(each("Ł", "\u{301}")) == 1000
}
