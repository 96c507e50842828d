// How a language is lettered, at whatever size.
import unicode
import ./font { Font }

// The distance from one line to the next, as a multiple of the type size.
pub type Multiple = Decimal(2)
pub type LineSpacing = Multiple where 1 <= it <= 2

// Turkish and Azerbaijani have a dotted and a dotless i, and their capitals keep the two apart.
pub type Casing = as_typed | capitals | dotted_capitals

// Without a house font, the lettering is in Helvetica.
pub data Typography {
  house_font: Frozen<Font>? = none,
  casing: Casing = :as_typed,
  line_spacing: LineSpacing = 1.2,
}

pub fn capitals_in(code: Str) -> Casing {
  if code.cut('-').0 is "tr" | "az" { :dotted_capitals } else { :capitals }
}

// An i that's about to get an accent has no dot to keep, just as î hasn't.
fn with_dotted_capital_i(word: Str) -> Text {
  chars = word.char_list()
  var dotted = ""
  for at, char in chars {
    is_dotted = char == 'i'
      and not (chars.get(at + 1) is some(next) and unicode.compose_chars('I', next) is not none)
    dotted.push_char(if is_dotted { 'İ' } else { char })
  }

  dotted
}

// Returns a typed word as it will be printed.
pub fn Typography.lettered(self, word: Str) -> Text {
  claim if @casing is :as_typed { result == word }

  match @casing {
    :as_typed => word
    :capitals => unicode.upper(word)
    :dotted_capitals => unicode.upper(with_dotted_capital_i(word))
  }
}

pub fn Typography.width_of(self, lettered: Str) -> Int {
  claim result >= 0

  if @house_font is some(house) { house.value.width_of(lettered) } else { font.width_of(lettered) }
}

// Returns the line spacing in the font's units.
pub fn Typography.line_height(self) -> Int { 10 * @line_spacing.units }
