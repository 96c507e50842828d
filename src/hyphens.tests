test "a | between two letters is a soft hyphen, whether or not they have accents" {
  draft = each("Leucht|turm", "a|b|c", "Fü|ße", "dé|żą", "e\u{323}\u{302}|e\u{301}", "« Ru|der! »")
  stored = draft.replace("|", "\u{ad}")
  expect from_editor(draft) == stored and to_editor(stored) == draft
}

test "any other | or soft hyphen stays as it is" {
  draft = each("|", "|a", "a|", "a||b", "a| b", "1|2", "a|1", "a-|b", "a|\u{301}b", "1\u{301}|b")
  text = each(Text(draft), draft.replace("|", "\u{ad}"), "a|\u{ad}b")
  expect from_editor(text) == text and to_editor(text) == text
}

table Sign | text: Str {
  letter   | "ż"
  accent   | "\u{301}"
  space    | " "
  bar      | "|"
  hyphen   | "\u{ad}"
}

test "a text that has been through the editor comes back from it unchanged" (signs: List<Sign>) {
  stored = from_editor(signs.map(sign => sign.text).join(""))
  expect from_editor(to_editor(stored)) == stored
  expect stored.char_count() == signs.size
}
