// A balloon's tail, which points at whoever is speaking.
import ./geometry { Oval, Point, Rect, points_between }

// A wedge that's `width` millimetres wide at its root, which the oval hides.
pub data Tail { root: Point, tip: Point, width: F64 }

// The tail starts in the middle of the oval as it was placed by hand, so that growth can't swing it
// over a face. If it's aimed at a face, it stops just short of that.
pub fn Tail.new(placed: Oval, speaker: Point, faces: [Rect]) -> Tail {
  root = placed.box.center()
  outlines = faces.filter(face => face.has(speaker)).map(face => face.padded(1))
  tip = points_between(root, speaker).first_where(point => outlines.any(face => face.has(point)))
  Tail { root, tip: tip else speaker, width: F64(min(placed.box.width, placed.box.height)) / 4.0 }
}

pub fn Tail.path(self) -> List<Point> { points_between(@root, @tip) }

// Returns whether a part of the tail that the oval doesn't hide is on a face.
pub fn Tail.crosses_face(self, oval: Oval, faces: [Rect]) -> Bool {
  @path().any(point => not oval.has(point) and faces.any(face => face.has(point)))
}

// Returns false if the growth would be the cause of a hidden tip or of a tail across a face.
pub fn Tail.is_no_worse_for(self, placed: Oval, grown: Oval, faces: [Rect]) -> Bool {
  (not grown.has(@tip) or placed.has(@tip))
    and (not @crosses_face(grown, faces) or @crosses_face(placed, faces))
}

// Returns whether the oval hides the whole width of the tail's root.
pub fn Tail.is_rooted_in(self, oval: Oval) -> Bool { oval.has(@root, percent: 75) }

// Returns the wedge's corners in millimetres, with the tip in the middle.
pub fn Tail.corners(self) -> [(F64, F64); 3] {
  (x, y) = (F64(@root.x), F64(@root.y))
  angle = F64(@tip.y - @root.y).atan2(F64(@tip.x - @root.x))
  (dx, dy) = (angle.sin() * @width / 2.0, -angle.cos() * @width / 2.0)
  [(x + dx, y + dy), (F64(@tip.x), F64(@tip.y)), (x - dx, y - dy)]
}
