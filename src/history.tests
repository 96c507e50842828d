// A plain model of which German wordings an import takes and reports, whatever went before.

// One balloon's German.
data Speech {
  balloon: Int,
  text: Text = "",
  is_hers: Bool = false,
  last_cell: Text = "",
  earlier: List<Text> = [],
  is_exported: Bool = false,
  undone: List<Text> = [],
}

fn Speech.change(edit self, text: Str, is_hers: Bool) {
  if text == @text { return }
  self = Speech {
    balloon: @balloon,
    text,
    is_hers,
    last_cell: @last_cell,
    earlier: @earlier + @undone + [@text],
  }
}

fn composed(text: Str) -> Text { text.replace("o\u{308}", "ö").replace("u\u{308}", "ü") }

fn is_same(first: Str, second: Str) -> Bool {
  composed(first).replace("  ", " ") == composed(second).replace("  ", " ")
}

// Returns what's reported of the row.
fn Speech.offer(edit self, cell: Str, is_forced: Bool) -> Text? {
  is_current = is_same(cell, @text)
  if not is_forced {
    is_undone = not is_current and @text != "" and @undone.any(wording => is_same(cell, wording))
    if not is_undone and composed(cell) == composed(@last_cell) { return none }
    if is_undone or (not is_current and @earlier.any(wording => is_same(cell, wording))) {
      return "has an earlier wording in de, which is left out: “{cell}”"
    }
  }

  @last_cell = cell
  if is_current and @is_hers { return none }
  remark: Text? = if @is_hers and @text != "" {
    "replaces your own wording in de: “{@text}”"
  } else {
    none
  }

  @change(cell, is_hers: false)
  remark
}

// Takes note of what the step that's being undone had sent out.
fn Speech.learn_from(edit self, later: Speech) {
  for wording in later.undone { @undone.push_unique(wording) }
  if not later.is_exported { return }
  if later.text == @text { @is_exported = true } else { @undone.push_unique(later.text) }
}

data State { speeches: List<Speech>, has_german: Bool = true }

pub type History { now: State, past: List<State> = [], future: List<State> = [], balloons: Int }

pub fn History.new(balloons: Size) -> History {
  History {
    now: State { speeches: List.filled_by(balloons, balloon => Speech { balloon }) },
    balloons,
  }
}

pub fn History.texts(self) -> List<Text> { @now.speeches.map(speech => speech.text) }

fn History.step(edit self, change: fn(edit State)) {
  before = copy @now
  change(edit @now)
  if @now == before { return }
  @past.push(before)
  @future.clear()
}

pub fn History.retype(edit self, at: Size, text: Str) {
  @step(state => state.speeches[at].change(text, is_hers: true))
}

pub fn History.offer(edit self, at: Size, cell: Str, is_forced: Bool) -> Text? {
  var remark: Text? = none
  @step(state => remark = state.speeches[at].offer(cell, is_forced))
  remark
}

pub fn History.add_balloon(edit self) {
  balloon = @balloons
  @balloons += 1
  @step(state => state.speeches.push(Speech { balloon }))
}

pub fn History.remove_balloon(edit self, at: Size) { @step(state => _ = state.speeches.remove(at)) }

pub fn History.move_up(edit self, at: Size) {
  if at > 0 { @step(state => state.speeches.swap(at - 1, at)) }
}

pub fn History.add_german(edit self) { @step(state => state.has_german = true) }

pub fn History.remove_german(edit self) {
  speeches = @now.speeches.map(speech => Speech { balloon: speech.balloon })
  @step(state => state = State { speeches, has_german: false })
}

pub fn History.export(edit self) {
  for edit speech in @now.speeches { speech.is_exported = true }
}

pub fn History.undo(edit self) {
  var restored = @past.pop() else return
  for edit speech in restored.speeches {
    speech.learn_from(
      @now.speeches.first_where(later => later.balloon == speech.balloon) else continue
    )
  }

  @future.push(replace(edit @now, restored))
}

pub fn History.redo(edit self) {
  restored = @future.pop() else return
  @past.push(replace(edit @now, restored))
}

pub fn History.restart(edit self) { (@past, @future) = ([], []) }
