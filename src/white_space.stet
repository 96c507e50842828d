// Which white space parts two words. Word processors write more kinds than `Str.words` knows of.

// No-break and thin spaces keep a mark with its word, or the digits of a number together.
pub fn is_binding(char: Char) -> Bool {
  char is '\u{a0}' | '\u{2007}' | '\u{202f}' | '\u{2009}' | '\u{200a}'
}

fn plain_form(char: Char) -> Char {
  claim result == char or (char.is_space() and result == ' ')

  if char.is_space() and not is_binding(char) { ' ' } else { char }
}

// Returns the text with an ordinary space for each character that parts two words.
pub fn plain(text: Str) -> Text {
  // Nothing but white space is changed.
  claim result.char_list() == text.char_list().map(char => plain_form(char))

  var spaced = ""
  for char in text.chars { spaced.push_char(plain_form(char)) }
  spaced
}
