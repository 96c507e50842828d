// The changes that the assistant makes to a page by hand.
import ./comic { Balloon, Edition, Page, Panel }
import ./geometry { Oval, Point, Rect, point_at, rect_at }

// Where new things start, in millimetres.
const page_margin = 10
const gutter = 4

// Something on a page that can be selected.
pub type Item = page | panel(Size) | balloon(panel: Size, index: Size) | face(Size)

// What the arrow keys change.
pub type Tool = move | size | tail

// Returns the page, each panel followed by its balloons, and then the faces.
pub fn items(page: Page) -> List<Item> {
  var found: List<Item> = [:page]
  for panel_index, panel in page.panels {
    found.push(:panel(panel_index))
    for index in 0..panel.balloons.size { found.push(:balloon(panel_index, index)) }
  }

  for index in 0..page.faces.size { found.push(:face(index)) }
  found
}

pub fn outline(page: Page, item: Item, code: Str) -> Rect {
  match item {
    :page => page.bounds()
    :panel(index) => page.panels[index].frame
    :balloon(panel, index) => page.panels[panel].balloons[index].placed(code).box
    :face(index) => page.faces[index]
  }
}

// Returns the panel that the item is in. An inset comes after the panel that it's set in.
pub fn panel_of(page: Page, item: Item) -> Size? {
  match item {
    :page => none
    :panel(panel) | :balloon(panel, _) => panel
    :face(index) =>
      page.panels.find_last_where(panel => panel.frame.has(page.faces[index].center()))
  }
}

// Returns the nearest thing to this box that lies within the bounds.
fn box_within(bounds: Rect, left: Int, top: Int, width: Int, height: Int) -> Rect {
  (across, down) = (min(width, bounds.width), min(height, bounds.height))
  x = left.clamp(bounds.left, bounds.right() - across)
  y = top.clamp(bounds.top, bounds.bottom() - down)
  Rect { left: x, top: y, width: across, height: down }
}

// Returns a box like the last one, to its right or else at the start of the next row.
fn box_after(last: Rect, bounds: Rect, margin: Int) -> Rect {
  has_room = last.right() + gutter + last.width <= bounds.right()
  (left, top) = if has_room {
    (last.right() + gutter, last.top)
  } else {
    (bounds.left + margin, last.bottom() + gutter)
  }

  box_within(bounds, left, top, last.width, last.height)
}

pub fn add_panel(edit page: Page) -> Item {
  frame = if page.panels.last() is some(last) {
    box_after(last.frame, page.bounds(), page_margin)
  } else {
    box_within(page.bounds(), page_margin, page_margin, 73, 77)
  }

  page.panels.push(Panel { frame })
  :panel(page.panels.size - 1)
}

pub fn add_face(edit page: Page, selected: Item) -> Item {
  area = if panel_of(page, selected) is some(index) {
    page.panels[index].frame
  } else {
    page.bounds()
  }

  center = area.center()
  page.faces.push(box_within(area, center.x - 10, center.y, 20, 20))
  :face(page.faces.size - 1)
}

fn faces_in(page: Page, frame: Rect) -> List<Rect> {
  page.faces.filter(face => face.overlaps(frame))
}

// Adds a balloon at the end of the panel's script. It points at the selected face, or the nearest.
pub fn add_balloon(edit page: Page, panel: Size, selected: Item, id: Int) -> Item {
  frame = page.panels[panel].frame
  box = if page.panels[panel].balloons.last() is some(last) {
    box_after(last.oval.box, frame, gutter)
  } else {
    box_within(frame, frame.left + gutter, frame.top + gutter, 28, 16)
  }

  center = box.center()
  nearest = faces_in(page, frame)
    .map(face => face.center())
    .min_by(face => (face.x - center.x).pow(2) + (face.y - center.y).pow(2))
  below = Point { x: center.x, y: min(box.bottom() + 8, frame.bottom()) }
  speaker = if selected is :face(index) { page.faces[index].center() } else { nearest else below }
  page.panels[panel].balloons.push(Balloon { oval: Oval { box }, speaker, id })
  :balloon(panel, page.panels[panel].balloons.size - 1)
}

// Returns where to aim a tail for the panel's next face, or none if it has no face.
pub fn next_face(page: Page, panel: Size, aimed_at: Point) -> Point? {
  faces = faces_in(page, page.panels[panel].frame)
  if faces.is_empty() { return none }
  current = faces.find_last_where(face => face.center() == aimed_at)
  next = if current is some(at) { (at + 1) % faces.size } else { 0 }
  faces[next].center()
}

// Returns the page after one step of the tool, or none if something would no longer be on it.
pub fn nudged(page: Page, item: Item, edition: Edition, tool: Tool, dx: Int, dy: Int) -> Page? {
  var changed = page
  was = outline(page, item, edition.code)
  box = match tool {
    :move => try rect_at(was.left + dx, was.top + dy, was.width, was.height)
    :size => try rect_at(was.left, was.top, was.width + dx, was.height + dy)
    :tail => was
  }

  match item {
    :page => (changed.width, changed.height) = (box.width, box.height)
    :panel(index) => changed.panels[index].frame = box
    :face(index) => changed.faces[index] = box
    :balloon(panel, index) => {
      edit balloon = changed.panels[panel].balloons[index]
      if tool is :tail {
        speaker = balloon.aimed_at(edition.code)
        balloon.aim(edition, try point_at(speaker.x + dx, speaker.y + dy))
      } else {
        balloon.place(edition, Oval { box })
      }
    }
  }

  if changed.holds_everything() { changed } else { none }
}

// Removes a panel with its balloons, a balloon or a face, and returns the item before it.
pub fn remove(edit page: Page, item: Item) -> Item {
  all_items = items(page)
  match item {
    :page => panic("only the comic can remove a page")
    :panel(index) => _ = page.panels.remove(index)
    :balloon(panel, index) => _ = page.panels[panel].balloons.remove(index)
    :face(index) => _ = page.faces.remove(index)
  }

  all_items[(all_items.find(item) else panic("it was on the page")) - 1]
}

// Swaps an item with the one so many places away, and returns its new position if there is one.
pub fn shift<T>(edit list: List<T>, index: Size, places: Int) -> Size? {
  if not 0 <= index + places < list.size { return none }
  list.swap(index, index + places)
  index + places
}

// Moves a panel or a balloon earlier or later in the script, and not on the page.
pub fn reorder(edit page: Page, item: Item, places: Int) -> Item? {
  match item {
    :panel(index) => :panel(try shift(edit page.panels, index, places))
    :balloon(panel, index) =>
      :balloon(panel, try shift(edit page.panels[panel].balloons, index, places))
    :page | :face(_) => none
  }
}
