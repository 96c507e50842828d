// One balloon's text in one language, with what an import needs to know of its past.

pub data Wording {
  text: Text = "",
  // What the sheet had when it was last imported.
  imported: Text = "",
  // Whether `text` was typed here. An older comic.json doesn't say, so ask `is_own`.
  is_typed: Bool = false,
  // The wordings that `text` has replaced, which older copies of the sheet may still have.
  earlier: List<Text> = [],
  // The wordings that replaced `text`, and were exported before that was undone.
  undone: List<Text> = [],
}

// Returns whether the text is the assistant's own wording.
pub fn Wording.is_own(self) -> Bool { not @text.is_blank() and (@is_typed or @text != @imported) }

pub fn Wording.reword(edit self, text: Str, is_typed: Bool) {
  if text == @text { return }
  if not @text.is_blank() { @earlier.push_unique(@text) }
  for wording in @undone { @earlier.push_unique(wording) }
  (@text, @is_typed, @undone) = (text, is_typed, [])
}

// Undo has gone back to this wording from one that went out in a sheet.
pub fn Wording.note_undone(edit self, sent: Str) {
  if sent != @text { @undone.push_unique(sent) }
}
