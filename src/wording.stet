// One balloon's text in one language, and why an import takes a cell for it, reports the cell or
// passes it over. Which cells a balloon is offered is up to sheet.stet.
import unicode
import ./white_space

// Change this only by the methods below, so that an older sheet can't put the last text back.
pub data Wording {
  text: Text = "",
  // The last cell that an import took.
  imported: Text = "",
  // Whether `text` was typed here. An older comic.json doesn't say, so ask `is_own`.
  is_typed: Bool = false,
  // The wordings that `text` has replaced, which older copies of the sheet may still have.
  earlier: List<Text> = [],
  // The wordings that replaced `text`, and were exported before that was undone.
  undone: List<Text> = [],
}

// `i` imports every language's new wordings, and `I` the whole column of the one on the screen.
pub type Scope = new_wordings | whole_column

pub type Verdict =
  | already_imported    // It's passed over.
  | earlier_wording     // It's reported and left out.
  | own_words           // It says what the assistant typed, which stays as it is, and hers.
  | same_words          // It's taken, but only its spacing or how it writes an accent is new.
  | new_words           // It's taken.
  | replaces_own(Text)  // It's taken, and this wording of hers is reported.

// A letter and its accent count as the accented letter, as they do in the lettering.
pub fn words_of(text: Str) -> Text {
  white_space.plain(unicode.nfc(text)).words().list().join(" ")
}

fn has_same_words(first: Str, second: Str) -> Bool { words_of(first) == words_of(second) }

fn is_among(text: Str, wordings: [Text]) -> Bool {
  wordings.any(wording => has_same_words(text, wording))
}

// Returns whether the text is the assistant's own. In a comic from before `is_typed`, all that
// shows it is that no import brought it.
pub fn Wording.is_own(self) -> Bool { not @text.is_blank() and (@is_typed or @text != @imported) }

// This asks whether the translator has touched the cell, so unlike `has_same_words` it counts
// a change of white space. How an accent is written doesn't count, since software changes that.
fn Wording.is_last_import(self, cell: Str) -> Bool { unicode.nfc(cell) == unicode.nfc(@imported) }

// Each translator's sheet has the other languages as they were when it was sent out, and under `i`
// that mustn't put back a line that has been changed since.
fn Wording.judge(self, cell: Str, scope: Scope) -> Verdict {
  is_change = not has_same_words(cell, @text)
  if scope is :new_wordings {
    // An undone wording comes first, since it's reported even if it's the last import too. It may
    // fill a blank, where it replaces nothing.
    if is_change and not @text.is_blank() and is_among(cell, @undone) { return :earlier_wording }
    if @is_last_import(cell) { return :already_imported }
    if is_change and is_among(cell, @earlier) { return :earlier_wording }
  }

  if @is_own() {
    if is_change { :replaces_own(@text) } else { :own_words }
  } else {
    if is_change { :new_words } else { :same_words }
  }
}

fn Wording.replace_text(edit self, text: Str) {
  if text == @text { return }
  if not @text.is_blank() { @earlier.push_unique(@text) }
  for wording in @undone { @earlier.push_unique(wording) }
  (@text, @undone) = (text, [])
}

// Judges a cell that isn't blank, and takes it if it should.
pub fn Wording.offer(edit self, cell: Str, scope: Scope) -> Verdict {
  verdict = @judge(cell, scope)
  match verdict {
    :already_imported | :earlier_wording => return verdict
    :own_words => {}
    :same_words | :new_words | :replaces_own(_) => @replace_text(cell)
  }

  // `imported` may now equal the text, so from here on only `is_typed` can say that it's hers.
  (@imported, @is_typed) = (cell, verdict is :own_words)
  verdict
}

pub fn Wording.retype(edit self, text: Str) {
  if text != @text { @is_typed = true }
  @replace_text(text)
}

// Undo has gone back to this wording from one that went out in a sheet.
pub fn Wording.note_undone(edit self, sent: Str) {
  if sent != @text { @undone.push_unique(sent) }
}

// The assistant's wording is still there, and still hers.
pub spec fn keeps_own(before: Wording, after: Wording) -> Bool {
  not before.is_own() or (after.text == before.text and after.is_own())
}

// The cell would replace the text with a wording that's recorded as earlier or undone.
pub spec fn would_go_back(wording: Wording, cell: Str) -> Bool {
  not wording.text.is_blank()
    and not has_same_words(cell, wording.text)
    and (is_among(cell, wording.earlier) or is_among(cell, wording.undone))
}
