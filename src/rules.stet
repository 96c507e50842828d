// The rules in SPEC.md, in the terms that claims use. They call none of the code that they judge,
// apart from taking each word's width from the font, and knowing which characters are invisible or
// are no-break spaces.
import unicode
import ./font { TypeSize }
import ./geometry { Oval, Rect }
import ./typography { Typography }
import ./white_space

// These two take a spot on the page in thousandths of a millimetre.
pub spec fn is_on_rect(area: Rect, x: Int, y: Int) -> Bool {
  1000 * area.left <= x <= 1000 * (area.left + area.width)
    and 1000 * area.top <= y <= 1000 * (area.top + area.height)
}

// This is (dx / a)² + (dy / b)² < 1 for an ellipse with half-axes a and b, multiplied out.
pub spec fn is_under_oval(oval: Oval, x: Int, y: Int) -> Bool {
  (a, b) = (500 * oval.box.width, 500 * oval.box.height)
  (dx, dy) = (x - 1000 * oval.box.left - a, y - 1000 * oval.box.top - b)
  (dx * b) * (dx * b) + (dy * a) * (dy * a) < (a * b) * (a * b)
}

pub spec fn leaves_uncovered(oval: Oval, face: Rect) -> Bool {
  every x: Int, y: Int { not (is_on_rect(face, x, y) and is_under_oval(oval, x, y)) }
}

pub spec fn stays_inside(oval: Oval, frame: Rect) -> Bool {
  oval.box.left >= frame.left
    and oval.box.top >= frame.top
    and oval.box.left + oval.box.width <= frame.left + frame.width
    and oval.box.top + oval.box.height <= frame.top + frame.height
}

// An oval is either just as it was placed by hand, or it has grown around that place, and is inside
// the panel and off every face.
pub spec fn grew_safely(placed: Oval, oval: Oval, frame: Rect, faces: [Rect]) -> Bool {
  oval == placed
    or (stays_inside(placed, oval.box)
      and stays_inside(oval, frame)
      and every face in faces { leaves_uncovered(oval, face) })
}

// Tops that are less than 4 mm apart are on one row, which is read from the left.
pub spec fn is_read_first(first: Oval, second: Oval) -> Bool {
  if (first.box.top - second.box.top).abs() < 4 and first.box.left != second.box.left {
    first.box.left < second.box.left
  } else {
    first.box.top < second.box.top
  }
}

// Each balloon is read before all those that come later in the script.
pub spec fn is_in_script_order(ovals: [Oval]) -> Bool {
  every later in 0..ovals.size {
    every earlier in 0..later { is_read_first(ovals[earlier], ovals[later]) }
  }
}

// This is (x / a)² + (y / b)² ≤ 1, multiplied out.
pub spec fn is_in_ellipse(x: Int, y: Int, a: Int, b: Int) -> Bool {
  a > 0 and b > 0 and (x * b) * (x * b) + (y * a) * (y * a) <= (a * b) * (a * b)
}

// A proof can add up only what's sure to return, and to a proof an optional result always is.
fn known_width(word: Str, setting: Typography) -> Int? { setting.width_of(word) }

pub spec fn width_of(word: Str, setting: Typography) -> Int {
  opaque

  claim result >= 0

  known_width(word, setting) else 0
}

pub spec fn space_of(setting: Typography) -> Int { width_of(" ", setting) }

// The words' length with a space after each, in thousandths of the type size.
pub spec fn advance_of(words: [Text], setting: Typography) -> Int {
  words.sum(word => width_of(word, setting) + space_of(setting))
}

// A line's length. One that's divided ends with a hyphen.
pub spec fn length_of(words: [Text], is_divided: Bool, setting: Typography) -> Int {
  hyphen = if is_divided { width_of("-", setting) } else { 0 }
  advance_of(words, setting) - space_of(setting) + hyphen
}

// Returns whether all four corners of a line are in an oval of this many millimetres, when it's at
// `index` among `count` lines that are centered there, each as high as the line spacing.
pub spec fn is_line_inside(
  words: [Text],
  is_divided: Bool,
  index: Int,
  count: Int,
  width: Int,
  height: Int,
  size: TypeSize,
  setting: Typography,
) -> Bool {
  opaque

  // `size.units` counts tenths of a point, so a thousandth of it is `unit` 7,200,000ths of a mm.
  unit = 254 * size.units
  (a, b) = (width * 7_200_000, height * 7_200_000)

  // These are twice the distances from the center, as `a` and `b` are twice the half-axes.
  across = length_of(words, is_divided, setting)
  pitch = 10 * setting.line_spacing.units
  (top, bottom) = ((2 * index - count) * pitch, (2 * index + 2 - count) * pitch)
  is_in_ellipse(across * unit, top * unit, a, b)
    and is_in_ellipse(across * unit, bottom * unit, a, b)
}

// A letter and its accent are one character, where Unicode has one.
fn known_chars(words: [Text]) -> List<Char>? { unicode.nfc(words.join(" ")).char_list() }

// Returns whether these lettered words or lines need a character that the house font doesn't have.
pub spec fn is_missing(char: Char, words: [Text], setting: Typography) -> Bool {
  setting.house_font is some(house)
    and not house.value.has(char)
    and not font.is_invisible(char)
    and not white_space.is_binding(char)
    and (known_chars(words) else []).has(char)
}

// These words aren't flagged for a missing character, but would be if one were divided.
pub spec fn lacks_only_hyphen(words: [Text], setting: Typography) -> Bool {
  setting.house_font is some(house)
    and not house.value.has('-')
    and every char: Char { not is_missing(char, words, setting) }
}
