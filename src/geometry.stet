// Points, boxes and ovals on a page, in whole millimetres from its top left corner.
import ./rules

// No press prints a comic page a metre wide, and the bound keeps the ovals' arithmetic exact.
pub const max_mm = 1000

pub type Mm = Int where 0 <= it <= max_mm
pub type Extent = Int where 1 <= it <= max_mm

pub data Point { x: Mm, y: Mm }

pub data Rect { left: Mm, top: Mm, width: Extent, height: Extent }
  where left + width <= max_mm and top + height <= max_mm

// The ellipse that touches all four sides of its box.
pub data Oval { box: Rect }

// Returns none if that isn't on the largest page.
pub fn point_at(x: Int, y: Int) -> Point? { Point { x: try Mm.of(x), y: try Mm.of(y) } }

// Returns none if that's empty, or isn't on the largest page.
pub fn rect_at(left: Int, top: Int, width: Int, height: Int) -> Rect? {
  (x, y) = (try Mm.of(left), try Mm.of(top))
  (across, down) = (try Extent.of(width), try Extent.of(height))
  if x + across > max_mm or y + down > max_mm { return none }
  Rect { left: x, top: y, width: across, height: down }
}

pub fn Rect.right(self) -> Mm { @left + @width }

pub fn Rect.bottom(self) -> Mm { @top + @height }

pub fn Rect.center(self) -> Point { Point { x: @left + @width / 2, y: @top + @height / 2 } }

pub fn Rect.has(self, point: Point) -> Bool {
  @left <= point.x <= @right() and @top <= point.y <= @bottom()
}

pub fn Rect.contains(self, inner: Rect) -> Bool {
  @left <= inner.left
    and inner.right() <= @right()
    and @top <= inner.top
    and inner.bottom() <= @bottom()
}

// Boxes that only touch don't overlap.
pub fn Rect.overlaps(self, other: Rect) -> Bool {
  @left < other.right()
    and other.left < @right()
    and @top < other.bottom()
    and other.top < @bottom()
}

// Returns the box with a margin on each side, as far as the largest page goes.
pub fn Rect.padded(self, margin: Mm) -> Rect {
  (left, top) = (max(@left - margin, 0), max(@top - margin, 0))
  (right, bottom) = (min(@right() + margin, max_mm), min(@bottom() + margin, max_mm))
  Rect { left, top, width: right - left, height: bottom - top }
}

// Returns the box that reaches this far from the point each way, as far as the largest page goes.
pub fn Point.surroundings(self, reach: Extent) -> Rect {
  (left, top) = (max(@x - reach, 0), max(@y - reach, 0))
  (right, bottom) = (min(@x + reach, max_mm), min(@y + reach, max_mm))
  Rect { left, top, width: right - left, height: bottom - top }
}

// An oval's center may be halfway between two millimetres, so distances from it are doubled.
fn doubled_gap(doubled_center: Int, low: Mm, high: Mm) -> Int {
  max(max(2 * low - doubled_center, doubled_center - 2 * high), 0)
}

// Returns whether the oval hides any part of the box. The corners of its own box hide nothing.
pub fn Oval.covers(self, area: Rect) -> Bool {
  claim result or rules.leaves_uncovered(self, area)

  dx = doubled_gap(2 * @box.left + @box.width, area.left, area.right())
  dy = doubled_gap(2 * @box.top + @box.height, area.top, area.bottom())
  (across, down, radius) = (dx * @box.height, dy * @box.width, @box.width * @box.height)
  prove every x: Int, y: Int {
    if across * across + down * down >= radius * radius and rules.is_on_rect(area, x, y) {
      not rules.is_under_oval(self, x, y)
    }
  } by {
    nearest_spot_decides(self, dx, dy, x, y)
  }

  across * across + down * down < radius * radius
}

// If the spot at these doubled distances from the center is outside, so is any that's further off.
proof fn nearest_spot_decides(oval: Oval, near_x: Int, near_y: Int, x: Int, y: Int) {
  spec (width, height) = (oval.box.width, oval.box.height)
  spec (dx, dy) = (x - 1000 * oval.box.left - 500 * width, y - 1000 * oval.box.top - 500 * height)
  claim if 0 <= 500 * near_x <= dx.abs()
      and 0 <= 500 * near_y <= dy.abs()
      and (near_x * height) * (near_x * height) + (near_y * width) * (near_y * width)
        >= (width * height) * (width * height) {
    not rules.is_under_oval(oval, x, y)
  }

  scaled_square_grows(500 * near_x, dx, 500 * height)
  scaled_square_grows(500 * near_y, dy, 500 * width)
}

proof fn scaled_square_grows(near: Int, far: Int, scale: Int) {
  claim if 0 <= near <= far.abs() {
    (near * scale) * (near * scale) <= (far * scale) * (far * scale)
  }
}

// Returns whether the point is inside the oval, once that's shrunk to this share of its size.
pub fn Oval.has(self, point: Point, percent: u8 = 100) -> Bool {
  across = (2 * point.x - 2 * @box.left - @box.width) * @box.height * 100
  down = (2 * point.y - 2 * @box.top - @box.height) * @box.width * 100
  radius = @box.width * @box.height * Int(percent)
  across * across + down * down < radius * radius
}

// The oval's greatest width between `y` and the next millimetre down.
fn Oval.width_at(self, y: Mm) -> F64 {
  share = F64(doubled_gap(2 * @box.top + @box.height, y, y + 1)) / F64(@box.height)
  F64(@box.width) * (1.0 - share * share).sqrt()
}

// Compares the ovals in strips a millimetre high, so two that are closer than that may count too.
pub fn Oval.overlaps(self, other: Oval) -> Bool {
  if not (@covers(other.box) and other.covers(@box)) { return false }
  doubled_distance = F64((2 * @box.left + @box.width - 2 * other.box.left - other.box.width).abs())
  for y in max(@box.top, other.box.top)..min(@box.bottom(), other.box.bottom()) {
    if @width_at(y) + other.width_at(y) > doubled_distance { return true }
  }

  false
}

pub spec fn are_apart(a: Oval, b: Oval) -> Bool {
  claim result == not a.overlaps(b) and result == not b.overlaps(a)

  not a.overlaps(b) and not b.overlaps(a)
}

// Returns points along the line, a millimetre apart, including both ends.
pub fn points_between(start: Point, end: Point) -> List<Point> {
  (dx, dy) = (end.x - start.x, end.y - start.y)
  steps = max(dx.abs(), dy.abs())
  if steps == 0 { return [start] }
  List.filled_by(steps + 1, step => Point {
    x: start.x + (2 * dx * step + steps).floor_div(2 * steps),
    y: start.y + (2 * dy * step + steps).floor_div(2 * steps),
  })
}
