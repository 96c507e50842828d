// A soft hyphen between two letters marks where a word may be divided. The editor has | for it.
import unicode

pub const soft = "\u{ad}"

// An accent that's typed as a character of its own is part of the letter before it.
fn is_accent(char: Char) -> Bool {
  unicode.category(char) is :nonspacing_mark | :spacing_mark | :enclosing_mark
}

// Returns the byte position of each `mark` that stands between two letters.
fn between_letters(text: Str, mark: Str) -> List<Size> {
  var found = List<Size>(), follows_letter = false
  if not text.contains(mark) { return found }
  for (at, char) in unicode.char_indices(text) {
    if follows_letter
        and text[at..].strip_prefix(mark) is some(rest)
        and rest.decode_char(0) is some((next, _))
        and unicode.is_letter(next) {
      found.push(at)
    }

    if not is_accent(char) { follows_letter = unicode.is_letter(char) }
  }

  found
}

// Returns the byte position of each soft hyphen at which a word may be divided.
pub fn cuts_in(text: Str) -> List<Size> { between_letters(text, soft) }

fn replace_between_letters(text: Str, mark: Str, replacement: Str) -> Text {
  var replaced = "", done = 0
  for at in between_letters(text, mark) {
    replaced += text[done..at] + replacement
    done = at + mark.size
  }

  replaced + text[done..]
}

pub fn to_editor(text: Str) -> Text { replace_between_letters(text, soft, "|") }

pub fn from_editor(draft: Str) -> Text { replace_between_letters(draft, "|", soft) }

// A terminal gives a soft hyphen a cell, and may draw it just like a hyphen.
pub fn for_screen(lettered: Str) -> Text { lettered.replace(soft, "") }
