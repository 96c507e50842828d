// The state of the interface, and what the assistant can do to it. Nothing here uses a port.
import ./comic { Balloon, Comic, Edition, Language, Page, Version }
import ./sent_sheets { SentSheets }
import ./fit { PanelFit }
import ./font { Font, Percent, TypeSize }
import ./hyphens
import ./layout { Item, Tool }
import ./picture { Zoom }
import ./sheet
import ./typography { LineSpacing }
import ./wording { Scope }

// What's on the screen, and selected.
pub data Cursor { page: Size = 0, language: Size = 0, item: Item = :page }

// What's open on top of the page.
pub type Dialog = help | wording | new_language | font_name | report(List<Text>)

// Something that the assistant has asked for, and that the interface can't do by itself.
pub type Request = import_sheet(Scope) | read_font(name: Text) | export | quit

data Snapshot { book: Comic, cursor: Cursor }

pub type App {
  pub readonly book: Comic,
  pub readonly cursor: Cursor = Cursor {},
  // The fit of the cursor's page and language.
  pub readonly fits: Frozen<List<PanelFit>>,
  // This goes up whenever the comic changes.
  pub readonly revision: Int = 0,
  past: List<Frozen<Snapshot>> = [],
  future: List<Frozen<Snapshot>> = [],
  sent_sheets: SentSheets = SentSheets(),
  // The id for the next balloon.
  next_id: Int,
  // A run of arrow keys on one thing is undone as one change.
  last_nudge: (Cursor, Tool)? = none,
  pub tool: Tool = :move,
  // How many millimetres an arrow key moves.
  pub step: Size = 5,
  pub zoom: Zoom = :page,
  pub notice: Text = "",
  // Why the latest changes aren't in the folder. Unlike a notice, this stays after the next key.
  pub save_failure: Text? = none,
  pub dialog: Dialog? = none,
  // What's been typed into the dialog.
  pub draft: Text = "",
  pub request: Request? = none,
}

pub fn App.new(take book: Comic) -> App {
  var next_id = 0
  book.edit_balloons(balloon => {
    balloon.id = next_id
    next_id += 1
  })

  fits = Frozen.of(fit.fit_page(book.pages[0].value, book.languages[0]))
  App { book, fits, next_id }
}

pub fn App.page(self) -> read Page { @book.pages[@cursor.page].value }

pub fn App.language(self) -> read Language { @book.languages[@cursor.language] }

fn App.edition(self) -> Edition {
  Edition { code: @language().code, is_original: @cursor.language == 0 }
}

fn App.refit(edit self) { @fits = Frozen.of(fit.fit_page(@page(), @language())) }

fn App.snapshot(self) -> Frozen<Snapshot> { Frozen.of(Snapshot { book: @book, cursor: @cursor }) }

fn App.load(edit self, take book: Comic, cursor: Cursor) {
  (@book, @cursor, @last_nudge) = (book, cursor, none)
  @revision += 1
  @refit()
}

// Every change to the comic goes through here, so that it can be undone.
fn App.commit(edit self, take book: Comic, cursor: Cursor) {
  if book == @book { return @go_to(cursor) }
  @past.push(@snapshot())
  @future.clear()
  @load(book, cursor)
}

fn App.with_page(self, take page: Page) -> Comic {
  var book = @book
  book.pages[@cursor.page] = Frozen.of(page)
  book
}

// `change` returns the item to select afterward.
fn App.change_page(edit self, change: fn(edit Page) -> Item) {
  var page = copy @page()
  item = change(edit page)
  @commit(@with_page(page), Cursor { ..@cursor, item })
}

// A copy of the selected balloon, and where to put it back.
data Selected { panel: Size, index: Size, balloon: Balloon }

// If no balloon is selected, this asks for one.
fn App.selected_balloon(edit self) -> Selected? {
  :balloon(panel, index) = @cursor.item else {
    @say("Select a balloon first.")
    return none
  }

  Selected { panel, index, balloon: @page().panels[panel].balloons[index] }
}

fn App.commit_balloon(edit self, take selected: Selected) {
  var page = copy @page()
  page.panels[selected.panel].balloons[selected.index] = selected.balloon
  @commit(@with_page(page), @cursor)
}

pub fn App.undo(edit self) {
  earlier = @past.pop() else return @say("There's nothing to undo.")
  @future.push(@snapshot())
  var book = earlier.book
  @sent_sheets.rewind(edit book, @past.size)
  book.share_pages(@book)
  @load(book, earlier.cursor)
}

pub fn App.redo(edit self) {
  later = @future.pop() else return @say("There's nothing to redo.")
  @past.push(@snapshot())
  @load(later.book, later.cursor)
}

// Call this once the comic's wordings are in a sheet. It isn't a change, so it can't be undone.
pub fn App.note_export(edit self) { @sent_sheets.add(@book, @past.size) }

pub fn App.say(edit self, message: Str) { @notice = message }

pub fn App.go_to(edit self, cursor: Cursor) {
  needs_refit = (cursor.page, cursor.language) != (@cursor.page, @cursor.language)
  (@cursor, @last_nudge) = (cursor, none)
  if needs_refit { @refit() }
}

pub fn App.select_next(edit self, places: Int) {
  items = layout.items(@page())
  at = items.find(@cursor.item) else panic("the selection is on the page")
  @go_to(Cursor { ..@cursor, item: items[(at + places).floor_mod(items.size)] })
}

pub fn App.turn_page(edit self, places: Int) {
  page = (@cursor.page + places).floor_mod(@book.pages.size)
  @go_to(Cursor { ..@cursor, page, item: :page })
}

pub fn App.add_page(edit self) {
  var book = @book
  book.pages.insert(@cursor.page + 1, Frozen.of(Page {
    width: @page().width,
    height: @page().height,
  }))

  @commit(book, Cursor { ..@cursor, page: @cursor.page + 1, item: :page })
}

pub fn App.add_panel(edit self) {
  @change_page(page => layout.add_panel(edit page))
  @tool = :move
}

pub fn App.add_face(edit self) {
  selected = @cursor.item
  @change_page(page => layout.add_face(edit page, selected))
  @tool = :move
}

pub fn App.add_balloon(edit self) {
  selected = @cursor.item
  panel =
    layout.panel_of(@page(), selected) else return @say("Select a panel first, or add one with p.")
  id = @next_id
  @next_id += 1
  @change_page(page => layout.add_balloon(edit page, panel, selected, id))
  @tool = :move
}

pub fn App.aim_tail(edit self) {
  var selected = @selected_balloon() else return
  face = layout.next_face(@page(), selected.panel, selected.balloon.aimed_at(@language().code))
    else return @say("This panel has no face. Add one with f, or press t and use the arrows.")
  selected.balloon.aim(@edition(), face)
  @commit_balloon(selected)
}

// Goes one step, or as much of it as the page has room for.
pub fn App.nudge(edit self, dx: Int, dy: Int) {
  if @tool is :tail and @cursor.item is not :balloon(..) {
    return @say("Only a balloon has a tail. Press m to move this, or s to size it.")
  }

  if @tool is :move and @cursor.item is :page {
    return @say("Press Tab to select something, or s to size the page.")
  }

  for distance in reverse 1..@step + 1 {
    page = layout.nudged(@page(), @cursor.item, @edition(), @tool, dx * distance, dy * distance)
      else continue
    book = @with_page(page)
    if @last_nudge == (@cursor, @tool) { @load(book, @cursor) } else { @commit(book, @cursor) }
    @last_nudge = (@cursor, @tool)
    return
  }

  @say("That's as far as it can go.")
}

pub fn App.remove_selected(edit self) {
  selected = @cursor.item
  if selected is :page {
    if @book.pages.size == 1 { return @say("That's the only page.") }
    var book = @book
    _ = book.pages.remove(@cursor.page)
    @commit(book, Cursor { ..@cursor, page: max(@cursor.page - 1, 0) })
  } else {
    @change_page(page => layout.remove(edit page, selected))
  }

  @say("Removed from every language. Press u to undo.")
}

pub fn App.reorder_selected(edit self, places: Int) {
  var book = @book, page = copy @page()
  if @cursor.item is :page and layout.shift(edit book.pages, @cursor.page, places) is some(index) {
    @commit(book, Cursor { ..@cursor, page: index })
  } else if layout.reorder(edit page, @cursor.item, places) is some(item) {
    @commit(@with_page(page), Cursor { ..@cursor, item })
  } else {
    @say("That can't go any further in the script.")
  }
}

pub fn App.switch_language(edit self, places: Int) {
  if @book.languages.size == 1 {
    return @say("There's only one language. Press A to add another.")
  }

  @go_to(Cursor {
    ..@cursor,
    language: (@cursor.language + places).floor_mod(@book.languages.size),
  })
}

pub fn App.open(edit self, dialog: Dialog, draft: Str = "") { (@dialog, @draft) = (dialog, draft) }

pub fn App.add_drafted_language(edit self) {
  code = comic.parse_code(@draft) else return @say("That isn't a code such as de or pt-br.")
  var book = @book
  language = book.add_language(code)
  @commit(book, Cursor { ..@cursor, language })
  (@dialog, @notice) = (none, "")
}

pub fn App.remove_language(edit self) {
  if @cursor.language == 0 { return @say("The original can't be removed.") }
  @say("Removed {@language().code}. Press u to undo.")
  var book = @book
  book.remove_translation(@cursor.language)
  @commit(book, Cursor { ..@cursor, language: 0 })
}

// Changes how the language on the screen is lettered.
// allow(slow-guard): a comic has few languages.
fn App.set_language(edit self, take language: Language) {
  // No wording changes, and nor does another language.
  claim @book.pages == (old @book).pages
  claim every at, other in (old @book).languages {
    at == (old @cursor).language or @book.languages[at] == other
  }

  var book = @book
  book.languages[@cursor.language] = language
  @commit(book, @cursor)
}

pub fn App.change_type_size(edit self, change: font.Points) {
  type_size =
    TypeSize.of(@language().type_size + change) else return @say("Type goes from 4 to 72 points.")
  @set_language(Language { ..@language(), type_size })
}

pub fn App.accept_font_name(edit self) {
  name = Text(@draft.trim())
  if name.is_empty() { @set_font(none) } else { @request = :read_font(name) }
  @dialog = none
}

pub fn App.set_font(edit self, take house_font: Frozen<Font>?) {
  @set_language(Language { ..@language(), house_font })
}

pub fn App.toggle_capitals(edit self) {
  @set_language(Language { ..@language(), capitals: not @language().capitals })
}

pub fn App.change_line_spacing(edit self, change: typography.Multiple) {
  line_spacing = LineSpacing.of(@language().line_spacing + change)
    else return @say("Line spacing goes from 1 to 2, and that's as far as it can go.")
  @set_language(Language { ..@language(), line_spacing })
}

pub fn App.change_type_percent(edit self, change: Int) {
  var selected = @selected_balloon() else return
  percent = Percent.of(selected.balloon.percent_in(@language().code) + change)
    else return @say("A balloon's type goes from 50% to 300%, and that's as far as it can go.")
  selected.balloon.scale_type(@edition(), percent)
  @commit_balloon(selected)
}

// Changes the selected balloon in the current language alone.
fn App.change_version(edit self, change: fn(edit Version)) {
  var selected = @selected_balloon() else return
  code = @language().code
  var version = selected.balloon.version(code)
  change(edit version)
  if version == selected.balloon.version(code) { return }
  selected.balloon.set_version(code, version)
  @commit_balloon(selected)
}

pub fn App.begin_wording(edit self) {
  selected = @selected_balloon() else return
  @open(:wording, hyphens.to_editor(selected.balloon.text_in(@language().code)))
}

pub fn App.accept_wording(edit self) {
  text = hyphens.from_editor(replace(edit @draft, ""))
  @change_version(version => version.wording.retype(text))
  @dialog = none
}

pub fn App.toggle_growth(edit self) {
  @change_version(version => version.may_grow = not version.may_grow)
}

pub fn App.follow_original(edit self) {
  if @cursor.language == 0 {
    return @say("This is the original. Press l for a translation.")
  }

  @change_version(
    version => (version.oval, version.speaker, version.type_percent) = (none, none, none)
  )
}

// Selects the next flagged panel or balloon in this language, going round the whole comic.
pub fn App.go_to_next_flag(edit self) {
  for turned in 0..=@book.pages.size {
    page = (@cursor.page + turned) % @book.pages.size
    fits = fit.fit_page(@book.pages[page].value, @language())
    items = layout.items(@book.pages[page].value)
    passed = if turned == 0 { items.find(@cursor.item) else panic("it's on the page") } else { 0 }
    if items[passed + 1..].first_where(item => is_flagged(fits, item)) is some(item) {
      return @go_to(Cursor { ..@cursor, page, item })
    }
  }

  @say("Nothing is flagged in {@language().code}.")
}

fn is_flagged(fits: [PanelFit], item: Item) -> Bool {
  match item {
    :panel(index) => fits[index].is_out_of_order
    :balloon(panel, index) => fits[panel].balloons[index].needs_attention()
    :page | :face(_) => false
  }
}

pub fn App.request_import(edit self, scope: Scope) {
  if scope is :whole_column and @cursor.language == 0 {
    return @say("This is the original. Retype its lines, or press l for a translation.")
  }

  @request = :import_sheet(scope)
}

pub fn App.import_sheet(edit self, text: Str, scope: Scope) {
  // A whole column changes no language but the one on the screen.
  claim if succeeds and scope is :whole_column {
    comic.differs_only_in(old @book, @book, (old self).language().code)
  }

  outcome = sheet.merge(@book, text, scope, @language().code)
  added = outcome.book.languages[@book.languages.size..].map(language => Text(language.code))
  @commit(outcome.book, @cursor)
  @say("{outcome.changed.with_noun("text has", "texts have")} changed.")
  if not added.is_empty() { @notice.add(" Languages added: {added.join(", ")}.") }
  if not outcome.remarks.is_empty() { @open(:report(outcome.remarks)) }
}
