// The rules in SPEC.md, in the terms that claims use. They call none of the code that they judge.
import ./geometry { Oval, Rect }

// These two take a spot on the page in thousandths of a millimetre.
pub spec fn is_on_rect(area: Rect, x: Int, y: Int) -> Bool {
  1000 * area.left <= x <= 1000 * (area.left + area.width)
    and 1000 * area.top <= y <= 1000 * (area.top + area.height)
}

// This is (dx / a)² + (dy / b)² < 1 for an ellipse with half-axes a and b, multiplied out.
pub spec fn is_under_oval(oval: Oval, x: Int, y: Int) -> Bool {
  (a, b) = (500 * oval.box.width, 500 * oval.box.height)
  (dx, dy) = (x - 1000 * oval.box.left - a, y - 1000 * oval.box.top - b)
  (dx * b) * (dx * b) + (dy * a) * (dy * a) < (a * b) * (a * b)
}

pub spec fn leaves_uncovered(oval: Oval, face: Rect) -> Bool {
  every x: Int, y: Int { not (is_on_rect(face, x, y) and is_under_oval(oval, x, y)) }
}

pub spec fn stays_inside(oval: Oval, frame: Rect) -> Bool {
  oval.box.left >= frame.left
    and oval.box.top >= frame.top
    and oval.box.left + oval.box.width <= frame.left + frame.width
    and oval.box.top + oval.box.height <= frame.top + frame.height
}

// An oval is either just as it was placed by hand, or it's inside the panel and off every face.
pub spec fn grew_safely(placed: Oval, oval: Oval, frame: Rect, faces: [Rect]) -> Bool {
  oval == placed
    or (stays_inside(oval, frame) and every face in faces { leaves_uncovered(oval, face) })
}

pub spec fn is_read_first(first: Oval, second: Oval) -> Bool {
  first.box.top < second.box.top
    or (first.box.top == second.box.top and first.box.left < second.box.left)
}

// Each balloon is read before all those that come later in the script.
pub spec fn is_in_script_order(ovals: [Oval]) -> Bool {
  every later in 0..ovals.size {
    every earlier in 0..later { is_read_first(ovals[earlier], ovals[later]) }
  }
}
