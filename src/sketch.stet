// Draws lines and shapes on the terminal in Braille dots, of which a cell has two by four. A cell
// is about twice as high as it's wide, so the dots are evenly spaced.
import math { tau }
import extra/tui { Frame, Style }
import ./geometry { Oval, Rect }

// The part of the page that's on the screen: its top left corner in millimetres, and its scale.
pub data Viewport { left: F64, top: F64, dots_per_mm: F64 }

// Returns the viewport of this scale that has the area in its middle.
pub fn Viewport.centered_on(area: Rect, dots_per_mm: F64, columns: Size, rows: Size) -> Viewport {
  Viewport {
    left: F64(area.left) + (F64(area.width) - F64(2 * columns - 1) / dots_per_mm) / 2.0,
    top: F64(area.top) + (F64(area.height) - F64(4 * rows - 1) / dots_per_mm) / 2.0,
    dots_per_mm,
  }
}

// Returns the largest scale at which all of the area can be seen.
pub fn scale_to_show(area: Rect, columns: Size, rows: Size) -> F64 {
  min(F64(2 * columns - 1) / F64(area.width), F64(4 * rows - 1) / F64(area.height))
}

data Cell { dots: u8 = 0, style: Style = Style {} }

pub type Sketch { pub readonly viewport: Viewport, columns: Size, rows: Size, cells: List<Cell> }

// The bit for each dot of a Braille character, by column and row.
const dot_bits: [[u8; 4]; 2] = [[0x01, 0x02, 0x04, 0x40], [0x08, 0x10, 0x20, 0x80]]

pub fn Sketch.new(viewport: Viewport, columns: Size, rows: Size) -> Sketch {
  Sketch { viewport, columns, rows, cells: List.filled(columns * rows, Cell {}) }
}

fn Sketch.dot_at(self, x: F64, y: F64) -> (Int, Int) {
  across = ((x - @viewport.left) * @viewport.dots_per_mm).round()
  down = ((y - @viewport.top) * @viewport.dots_per_mm).round()
  (
    across.to_int() else panic("the scale is finite"),
    down.to_int() else panic("the scale is finite"),
  )
}

// Returns the column and row that show this point of the page. They may be off the screen.
pub fn Sketch.cell_at(self, x: F64, y: F64) -> (Int, Int) {
  (across, down) = @dot_at(x, y)
  (across.floor_div(2), down.floor_div(4))
}

pub fn Sketch.whole_rows_in(self, millimetres: F64) -> Int {
  (millimetres * @viewport.dots_per_mm / 4.0).floor().to_int() else panic("the scale is finite")
}

// A cell has one style, so it takes that of the last dot that's put in it.
fn Sketch.plot(edit self, x: F64, y: F64, style: Style) {
  (across, down) = @dot_at(x, y)
  if not (0 <= across < 2 * @columns and 0 <= down < 4 * @rows) { return }
  edit cell = @cells[down / 4 * @columns + across / 2]
  cell = Cell { dots: cell.dots | dot_bits[across % 2][down % 4], style }
}

// Returns how many points to plot along this many millimetres. The limit is far more than a screen
// shows, and is only reached by a line that's mostly off it.
fn Sketch.steps_along(self, length: F64, is_dotted: Bool) -> Int {
  (length * @viewport.dots_per_mm * if is_dotted { 0.3 } else { 2.0 }).to_int_clamped(1, 20_000)
}

// Draws the part of a line that isn't behind the oval.
pub fn Sketch.line(
  edit self,
  start: (F64, F64),
  end: (F64, F64),
  style: Style,
  behind: Oval? = none,
) {
  (dx, dy) = (end.0 - start.0, end.1 - start.1)
  steps = @steps_along(dx.hypot(dy), false)
  for step in 0..=steps {
    (x, y) = (start.0 + dx * F64(step) / F64(steps), start.1 + dy * F64(step) / F64(steps))
    if behind is some(oval) and is_inside(oval, x, y) { continue }
    @plot(x, y, style)
  }
}

pub fn Sketch.rect(edit self, box: Rect, style: Style) {
  (left, top, right, bottom) = (F64(box.left), F64(box.top), F64(box.right()), F64(box.bottom()))
  corners = [(left, top), (right, top), (right, bottom), (left, bottom)]
  for index, corner in corners { @line(corner, corners[(index + 1) % 4], style) }
}

pub fn Sketch.oval(edit self, oval: Oval, style: Style, is_dotted: Bool = false) {
  (a, b) = (F64(oval.box.width) / 2.0, F64(oval.box.height) / 2.0)
  steps = @steps_along(tau * max(a, b), is_dotted)
  for step in 0..steps {
    angle = tau * F64(step) / F64(steps)
    @plot(F64(oval.box.left) + a + a * angle.cos(), F64(oval.box.top) + b + b * angle.sin(), style)
  }
}

fn is_inside(oval: Oval, x: F64, y: F64) -> Bool {
  (a, b) = (F64(oval.box.width) / 2.0, F64(oval.box.height) / 2.0)
  ((x - F64(oval.box.left)) / a - 1.0).hypot((y - F64(oval.box.top)) / b - 1.0) < 1.0
}

pub fn Sketch.paint(self, edit frame: Frame) {
  for index, cell in @cells {
    if cell.dots == 0 { continue }
    braille = Char.of(0x2800 + u32(cell.dots)) else panic("every pattern has a character")
    frame.put(index % @columns, index / @columns, "{braille}", cell.style)
  }
}
