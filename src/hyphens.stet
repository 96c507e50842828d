// A soft hyphen between two letters marks where a word may be divided. The editor has | for it.
import unicode

pub const soft = "\u{ad}"

// An accent that's typed as a character of its own is part of the letter before it.
fn is_accent(char: Char) -> Bool {
  unicode.category(char) is :nonspacing_mark | :spacing_mark | :enclosing_mark
}

// These byte positions are in order, and each has the mark, which isn't the first thing in the
// text.
pub spec fn are_marked(positions: [Size], text: Str, mark: Str) -> Bool {
  every at in positions { at > 0 and appears_at(text, mark, at) }
    and every later in 0..positions.size {
      every earlier in 0..later { positions[earlier] < positions[later] }
    }
}

// Returns the byte position of each `mark` that stands between two letters.
fn between_letters(text: Str, mark: Str) -> List<Size> {
  claim are_marked(result, text, mark)

  var found = List<Size>(), follows_letter = false, at: Size = 0
  if not text.contains(mark) { return found }
  for char in text.chars {
    invariant are_marked(found, text, mark) and every earlier in found { earlier < at }
    invariant if follows_letter { at > 0 }

    if follows_letter
        and text[at..].strip_prefix(mark) is some(rest)
        and rest.decode_char(0) is some((next, _))
        and unicode.is_letter(next) {
      found.push(at)
    }

    if not is_accent(char) { follows_letter = unicode.is_letter(char) }
    at += char.utf8_size()
  }

  found
}

// Returns the byte position of each soft hyphen at which a word may be divided.
pub fn cuts_in(text: Str) -> List<Size> { between_letters(text, soft) }

fn replace_between_letters(text: Str, mark: Str, replacement: Str) -> Text {
  var replaced = "", done = 0
  for at in between_letters(text, mark) {
    replaced += text[done..at] + replacement
    done = at + mark.size
  }

  replaced + text[done..]
}

pub fn to_editor(text: Str) -> Text { replace_between_letters(text, soft, "|") }

pub fn from_editor(draft: Str) -> Text { replace_between_letters(draft, "|", soft) }

// A terminal gives a soft hyphen a cell, and may draw it just like a hyphen.
pub fn for_screen(lettered: Str) -> Text { lettered.replace(soft, "") }
