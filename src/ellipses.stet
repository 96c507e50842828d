// Facts about ellipses, for the proof that lettering stays in its oval.
import ./rules { is_in_ellipse }

proof fn square_grows(near: Int, far: Int) {
  claim if near.abs() <= far { near * near <= far * far }
}

pub proof fn nearer_is_inside(x: Int, y: Int, a: Int, b: Int, near_x: Int, near_y: Int) {
  require is_in_ellipse(x, y, a, b), near_x.abs() <= x, near_y.abs() <= y
  claim is_in_ellipse(near_x, near_y, a, b)

  // Neither term of the sum gets larger.
  square_grows(near_x * b, x * b)
  square_grows(near_y * a, y * a)
}

proof fn wider_holds_it(x: Int, y: Int, a: Int, b: Int, wide: Int) {
  require is_in_ellipse(x, y, a, b), a <= wide
  claim is_in_ellipse(x, y, wide, b)

  // With the y term moved across, the half-axis appears just once, on the larger side.
  prove (x * b) * (x * b) <= a * a * (b * b - y * y)
  prove b * b - y * y >= 0

  // So a longer half-axis only makes that side larger.
  prove a * a <= wide * wide
  prove a * a * (b * b - y * y) <= wide * wide * (b * b - y * y)
}

pub proof fn larger_holds_it(x: Int, y: Int, a: Int, b: Int, wide: Int, high: Int) {
  require is_in_ellipse(x, y, a, b), a <= wide, b <= high
  claim is_in_ellipse(x, y, wide, high)

  wider_holds_it(x, y, a, b, wide)
  wider_holds_it(y, x, b, wide, high)
}

proof fn scaling_keeps_order(low: Int, high: Int, factor: Int) {
  claim if low <= high { low * factor * factor <= high * factor * factor }
}

pub proof fn holds_in_any_unit(x: Int, y: Int, a: Int, b: Int, unit: Int) {
  require is_in_ellipse(x, y, a, b), unit > 0
  claim is_in_ellipse(x * unit, y * unit, a * unit, b * unit)

  scaling_keeps_order((x * b) * (x * b) + (y * a) * (y * a), (a * b) * (a * b), unit * unit)
}
