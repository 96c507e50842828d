// Short ways for tests to write shapes.
import ./geometry { Oval, Point, Rect }

pub fn rect(left: Int, top: Int, width: Int, height: Int) -> Rect {
  Rect { left, top, width, height }
}

pub fn oval(left: Int, top: Int, width: Int, height: Int) -> Oval {
  Oval { box: rect(left, top, width, height) }
}

pub fn point(x: Int, y: Int) -> Point { Point { x, y } }

// Tests a point against the ellipse's equation in floats, with none of the program's code.
pub fn is_in_ellipse(shape: Oval, x: F64, y: F64) -> Bool {
  (a, b) = (F64(shape.box.width) / 2.0, F64(shape.box.height) / 2.0)
  ((x - F64(shape.box.left) - a) / a).powi(2) + ((y - F64(shape.box.top) - b) / b).powi(2)
    < 0.999999999
}

// Returns whether any point of the area, at half a millimetre apart, passes the test.
pub fn any_point_in(area: Rect, passes: fn(F64, F64) -> Bool) -> Bool {
  for x in 2 * area.left..=2 * (area.left + area.width) {
    for y in 2 * area.top..=2 * (area.top + area.height) {
      if passes(F64(x) / 2.0, F64(y) / 2.0) { return true }
    }
  }

  false
}
