// Draws a fitted page on the terminal.
import unicode
import extra/tui { Frame, Style }
import ./comic { Language, Page }
import ./fit { BalloonFit, PanelFit }
import ./font
import ./geometry { Rect }
import ./hyphens
import ./layout { Item }
import ./lettering { Line }
import ./sketch { Sketch, Viewport }
import ./typography { Typography }

pub table Zoom | title: Str {
  page         | "whole page"
  panel        | "panel"
  lettering    | "close-up"
}

pub const selected_style = Style { color: :cyan, bold: true }
pub const flagged_style = Style { color: :red, bold: true }
const face_style = Style { color: :yellow }
const faint_style = Style { dim: true }

// In a close-up, a column of the terminal stands for this many of the font's units. That's a little
// less than Helvetica's average letter, so the lines land inside the balloons much as in print.
const usual_column_width = 440

// A cell can't be made narrower or lower, so closer lines or a narrow font need a closer look.
fn column_width(setting: Typography, lines: [Line]) -> Int {
  var width = min(usual_column_width, usual_column_width * setting.line_height() / 1200)
  if setting.house_font is none { return width }
  for line in lines {
    text = hyphens.for_screen(line.text())
    (units, columns) = (setting.width_of(text), unicode.display_width(text))
    if units > 0 and columns > 0 { width = min(width, (9 * units).ceil_div(10 * columns)) }
  }

  width
}

fn close_up_scale(language: Language, fits: [PanelFit], selected: Item) -> F64 {
  setting = language.typography()
  :balloon(panel, index) =
    selected else return 2.0 / font.millimetres_in(column_width(setting, []), language.type_size)
  fitted = fits[panel].balloons[index]
  2.0 / font.millimetres_in(column_width(setting, fitted.lines), fitted.type_size)
}

fn viewport_for(
  page: Page,
  language: Language,
  fits: [PanelFit],
  selected: Item,
  zoom: Zoom,
  frame: Frame,
) -> Viewport {
  area = match zoom {
    :page => page.bounds()
    :panel => if layout.panel_of(page, selected) is some(index) {
      page.panels[index].frame.padded(2)
    } else {
      page.bounds()
    }
    :lettering => layout.outline(page, selected, language.code)
  }

  scale = if zoom is :lettering {
    close_up_scale(language, fits, selected)
  } else {
    sketch.scale_to_show(area, frame.columns, frame.rows)
  }

  Viewport.centered_on(area, scale, frame.columns, frame.rows)
}

// Writes the lines in the middle of the box, and returns false if there's no room at this scale.
fn put_centered(
  edit frame: Frame,
  drawing: Sketch,
  box: Rect,
  lines: [Text],
  style: Style,
  rows_apart: Int = 1,
) -> Bool {
  (left, top) = drawing.cell_at(F64(box.left), F64(box.top))
  (right, bottom) = drawing.cell_at(F64(box.right()), F64(box.bottom()))
  rows = (lines.size - 1) * rows_apart + 1
  if rows > bottom - top - 1 and lines.size > 1 { return false }
  if lines.any(line => unicode.display_width(line) > right - left - 1) { return false }
  for index, line in lines {
    column = (left + right + 1 - unicode.display_width(line)).floor_div(2)
    frame.put(column, (top + bottom + 1 - rows).floor_div(2) + index * rows_apart, line, style)
  }

  true
}

// A balloon shows its number if it can't show all of its lines.
fn put_lettering(
  edit frame: Frame,
  drawing: Sketch,
  fitted: BalloonFit,
  line_height: Int,
  number: Int,
) {
  style = if fitted.overflow is none { Style {} } else { flagged_style }
  lines = fitted.lines.map(line => hyphens.for_screen(line.text()))
  box = fitted.oval.box
  if not lines.is_empty() {
    // Lines that have no room at their own spacing can still be read on neighboring rows.
    rows_apart = drawing.whole_rows_in(font.millimetres_in(line_height, fitted.type_size))
    if rows_apart > 1 and put_centered(edit frame, drawing, box, lines, style, rows_apart) {
      return
    }

    if put_centered(edit frame, drawing, box, lines, style) { return }
  }

  _ = put_centered(edit frame, drawing, box, ["{number}"], style)
}

fn draw_balloon(edit drawing: Sketch, fitted: BalloonFit, style: Style) {
  [one_side, tip, other_side] = fitted.tail.corners()
  drawing.line(one_side, tip, style, behind: fitted.oval)
  drawing.line(other_side, tip, style, behind: fitted.oval)
  drawing.oval(fitted.oval, style)
}

fn draw_item(edit drawing: Sketch, page: Page, fits: [PanelFit], item: Item, is_selected: Bool) {
  usual = match item {
    :page => faint_style
    :panel(index) => if fits[index].is_out_of_order { flagged_style } else { Style {} }
    :balloon(panel, index) => if fits[panel].balloons[index].needs_attention() {
      flagged_style
    } else {
      Style {}
    }
    :face(_) => face_style
  }

  style = if is_selected { selected_style } else { usual }
  match item {
    :page => drawing.rect(page.bounds(), style)
    :panel(index) => drawing.rect(page.panels[index].frame, style)
    :balloon(panel, index) => draw_balloon(edit drawing, fits[panel].balloons[index], style)
    :face(index) => drawing.rect(page.faces[index], style)
  }
}

pub fn draw(
  edit frame: Frame,
  page: Page,
  language: Language,
  fits: [PanelFit],
  selected: Item,
  zoom: Zoom,
) {
  if frame.columns == 0 or frame.rows == 0 { return }
  var drawing =
    Sketch(viewport_for(page, language, fits, selected, zoom, frame), frame.columns, frame.rows)
  for item in layout.items(page) { draw_item(edit drawing, page, fits, item, false) }

  // The arrow keys act on the oval as it was placed, so that's shown inside the one that has grown.
  if selected is :balloon(panel, index) {
    drawing.oval(
      page.panels[panel].balloons[index].placed(language.code),
      faint_style,
      is_dotted: true,
    )
  }

  draw_item(edit drawing, page, fits, selected, true)
  drawing.paint(edit frame)

  for index, face in page.faces {
    _ = put_centered(edit frame, drawing, face, ["face {index + 1}"], face_style)
      or put_centered(edit frame, drawing, face, ["☺"], face_style)
  }

  line_height = language.typography().line_height()
  for index, panel in page.panels {
    (column, row) = drawing.cell_at(F64(panel.frame.left), F64(panel.frame.bottom()))
    frame.put(column, row, "{index + 1}", Style { reverse: true })
    for at, fitted in fits[index].balloons {
      put_lettering(edit frame, drawing, fitted, line_height, at + 1)
    }
  }
}
