// Words of many widths, from which tests generate dialogue.

pub table Word | text: Str {
  tiny         | "y"
  short        | "où"
  narrow       | "illicit"
  wide         | "WOW!"
  accented     | "źdźbło"
  combining    | "de\u{301}ja\u{300}"
  medium       | "¿Entiendes?"
  long         | "Geschwindigkeit"
}

pub fn sentence(words: [Word]) -> Text { words.map(word => word.text).join(" ") }
