// A plain model of which German wordings an import takes and reports, whatever went before.

// One balloon's German.
data Speech {
  text: Text = "",
  is_hers: Bool = false,
  last_cell: Text = "",
  earlier: List<Text> = [],
}

fn Speech.change(edit self, text: Str, is_hers: Bool) {
  if text == @text { return }
  self = Speech { text, is_hers, last_cell: @last_cell, earlier: @earlier + [@text] }
}

fn composed(text: Str) -> Text { text.replace("o\u{308}", "ö").replace("u\u{308}", "ü") }

fn is_same(first: Str, second: Str) -> Bool {
  composed(first).replace("  ", " ") == composed(second).replace("  ", " ")
}

// Returns what's reported of the row.
fn Speech.offer(edit self, cell: Str, is_forced: Bool) -> Text? {
  is_current = is_same(cell, @text)
  if not is_forced {
    if composed(cell) == composed(@last_cell) { return none }
    if not is_current and @earlier.any(wording => is_same(cell, wording)) {
      return "has an earlier wording in de, which is left out: “{cell}”"
    }
  }

  @last_cell = cell
  if is_current and @is_hers { return none }
  remark: Text? = if @is_hers and @text != "" {
    "replaces your own wording in de: “{@text}”"
  } else {
    none
  }

  @change(cell, is_hers: false)
  remark
}

pub type History { now: List<Speech> = List.filled(3, Speech {}) }

pub fn History.new() -> History { History {} }

pub fn History.texts(self) -> List<Text> { @now.map(speech => speech.text) }

pub fn History.retype(edit self, at: Size, text: Str) { @now[at].change(text, is_hers: true) }

pub fn History.offer(edit self, at: Size, cell: Str, is_forced: Bool) -> Text? {
  @now[at].offer(cell, is_forced)
}
