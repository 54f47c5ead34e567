// Measures the points of a patch, which are the few of a cloud that are nearest to some place. They
// come nearest first. src/surface.stet fits a shape to them.
import ./pose { Point }
import ./rigid_fit { centroid }
import ./symmetric { Axis, Symmetric, axes_of, parts_of }

pub const patch_size = 24

// A patch counts as a line if its variance across is under this share of its variance along.
pub const line_ratio = 0.1

// Returns the principal axes of the points about their center, shortest first.
pub fn axes_around(points: [Point]) -> [Axis; 3] {
  center = centroid(points)
  var scatter = Symmetric<3>.zero()
  for point in points { scatter.add_square(parts_of(point - center)) }
  axes_of(scatter)
}

// Returns how far the patch's last point is from the place that it was gathered around.
pub fn radius_about(place: Point, points: [Point]) -> F64 {
  (points[points.size - 1] - place).length()
}

// The first point is that place if the cloud has it, and otherwise stands in for it.
pub fn radius_about_first(points: [Point]) -> F64 { radius_about(points[0], points) }

// This measures from the points' own center. At a cloud's edge, where they're all on one side of
// the place, it grows less than the radius about that place does.
pub fn radius_about_centroid(points: [Point]) -> F64 {
  center = centroid(points)
  points.map(point => (point - center).length()).max() else panic("a patch has a point")
}
