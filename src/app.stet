// The state of the interface, and what the assistant can do to it. Nothing here uses a port.
import ./comic { Comic, Edition, Language, Page }
import ./fit { PanelFit }
import ./layout { Item, Tool }
import ./picture { Zoom }

// What's on the screen, and selected.
pub data Cursor { page: Size = 0, language: Size = 0, item: Item = :page }

// What's open on top of the page.
pub type Dialog = help

// Something that the assistant has asked for, and that the interface can't do by itself.
pub type Request = quit

data Snapshot { book: Comic, cursor: Cursor }

pub type App {
  pub readonly book: Comic,
  pub readonly cursor: Cursor = Cursor {},
  // The fit of the cursor's page and language.
  pub readonly fits: Frozen<List<PanelFit>>,
  past: List<Frozen<Snapshot>> = [],
  future: List<Frozen<Snapshot>> = [],
  // A run of arrow keys on one thing is undone as one change.
  last_nudge: (Cursor, Tool)? = none,
  pub tool: Tool = :move,
  // How many millimetres an arrow key moves.
  pub step: Size = 5,
  pub zoom: Zoom = :page,
  pub notice: Text = "",
  pub dialog: Dialog? = none,
  pub request: Request? = none,
}

pub fn App.new(take book: Comic) -> App {
  fits = Frozen.of(fit.fit_page(book.pages[0].value, book.languages[0]))
  App { book, fits }
}

pub fn App.page(self) -> read Page { @book.pages[@cursor.page].value }

pub fn App.language(self) -> read Language { @book.languages[@cursor.language] }

fn App.edition(self) -> Edition {
  Edition { code: @language().code, is_original: @cursor.language == 0 }
}

fn App.refit(edit self) { @fits = Frozen.of(fit.fit_page(@page(), @language())) }

fn App.snapshot(self) -> Frozen<Snapshot> { Frozen.of(Snapshot { book: @book, cursor: @cursor }) }

fn App.load(edit self, take book: Comic, cursor: Cursor) {
  (@book, @cursor, @last_nudge) = (book, cursor, none)
  @refit()
}

// Every change to the comic goes through here, so that it can be undone.
fn App.commit(edit self, take book: Comic, cursor: Cursor) {
  if book == @book { return @go_to(cursor) }
  @past.push(@snapshot())
  @future.clear()
  @load(book, cursor)
}

fn App.with_page(self, take page: Page) -> Comic {
  var book = @book
  book.pages[@cursor.page] = Frozen.of(page)
  book
}

// `change` returns the item to select afterward.
fn App.change_page(edit self, change: fn(edit Page) -> Item) {
  var page = copy @page()
  item = change(edit page)
  @commit(@with_page(page), Cursor { ..@cursor, item })
}

pub fn App.undo(edit self) {
  earlier = @past.pop() else return @say("There's nothing to undo.")
  @future.push(@snapshot())
  @load(earlier.book, earlier.cursor)
}

pub fn App.redo(edit self) {
  later = @future.pop() else return @say("There's nothing to redo.")
  @past.push(@snapshot())
  @load(later.book, later.cursor)
}

pub fn App.say(edit self, message: Str) { @notice = message }

pub fn App.go_to(edit self, cursor: Cursor) {
  needs_refit = (cursor.page, cursor.language) != (@cursor.page, @cursor.language)
  (@cursor, @last_nudge) = (cursor, none)
  if needs_refit { @refit() }
}

pub fn App.select_next(edit self, places: Int) {
  items = layout.items(@page())
  at = items.find(@cursor.item) else panic("the selection is on the page")
  @go_to(Cursor { ..@cursor, item: items[(at + places).floor_mod(items.size)] })
}

pub fn App.turn_page(edit self, places: Int) {
  page = (@cursor.page + places).floor_mod(@book.pages.size)
  @go_to(Cursor { ..@cursor, page, item: :page })
}

pub fn App.add_page(edit self) {
  var book = @book
  book.pages.insert(@cursor.page + 1, Frozen.of(Page {
    width: @page().width,
    height: @page().height,
  }))

  @commit(book, Cursor { ..@cursor, page: @cursor.page + 1, item: :page })
}

pub fn App.add_panel(edit self) {
  @change_page(page => layout.add_panel(edit page))
  @tool = :move
}

pub fn App.add_face(edit self) {
  selected = @cursor.item
  @change_page(page => layout.add_face(edit page, selected))
  @tool = :move
}

pub fn App.add_balloon(edit self) {
  selected = @cursor.item
  panel =
    layout.panel_of(@page(), selected) else return @say("Select a panel first, or add one with p.")
  @change_page(page => layout.add_balloon(edit page, panel, selected))
  @tool = :move
}

pub fn App.aim_tail(edit self) {
  :balloon(panel, index) = @cursor.item else return @say("Select a balloon first.")
  var page = copy @page()
  if not layout.aim_at_next_face(edit page, panel, index, @edition()) {
    return @say("This panel has no face. Add one with f, or press t and use the arrows.")
  }

  @commit(@with_page(page), @cursor)
}

// Goes one step, or as much of it as the page has room for.
pub fn App.nudge(edit self, dx: Int, dy: Int) {
  if @tool is :tail and @cursor.item is not :balloon(..) {
    return @say("Only a balloon has a tail. Press m to move this, or s to size it.")
  }

  if @tool is :move and @cursor.item is :page {
    return @say("Press Tab to select something, or s to size the page.")
  }

  for distance in reverse 1..@step + 1 {
    page = layout.nudged(@page(), @cursor.item, @edition(), @tool, dx * distance, dy * distance)
      else continue
    book = @with_page(page)
    if @last_nudge == (@cursor, @tool) { @load(book, @cursor) } else { @commit(book, @cursor) }
    @last_nudge = (@cursor, @tool)
    return
  }

  @say("That's as far as it can go.")
}

pub fn App.remove_selected(edit self) {
  selected = @cursor.item
  if selected is :page {
    if @book.pages.size == 1 { return @say("That's the only page.") }
    var book = @book
    _ = book.pages.remove(@cursor.page)
    @commit(book, Cursor { ..@cursor, page: max(@cursor.page - 1, 0) })
  } else {
    @change_page(page => layout.remove(edit page, selected))
  }

  @say("Removed from every language. Press u to undo.")
}

pub fn App.reorder_selected(edit self, places: Int) {
  var book = @book, page = copy @page()
  if @cursor.item is :page and layout.shift(edit book.pages, @cursor.page, places) is some(index) {
    @commit(book, Cursor { ..@cursor, page: index })
  } else if layout.reorder(edit page, @cursor.item, places) is some(item) {
    @commit(@with_page(page), Cursor { ..@cursor, item })
  } else {
    @say("That can't go any further in the script.")
  }
}
