// A slow version of pairing and trimming, written from the spec. It calls none of the real code.
import /src/pose { Point, Pose }

pub fn squared_gap(point: Point, pose: Pose, other: Point) -> F64 {
  matrix = pose.rotation.matrix
  gap = matrix.x * point.x + matrix.y * point.y + matrix.z * point.z + pose.shift - other
  gap.x * gap.x + gap.y * gap.y + gap.z * gap.z
}

// Returns the squared distance from each point of the source to its nearest counterpart.
pub fn nearest_gaps(source: [Point], target: [Point], pose: Pose) -> List<F64> {
  source.map(point => {
    target.map(other => squared_gap(point, pose, other)).min() else panic("an empty target")
  })
}

pub fn trimmed_error(source: [Point], target: [Point], pose: Pose, count: Size) -> F64 {
  var total = 0.0
  for gap in nearest_gaps(source, target, pose).sorted()[..count] { total += gap }
  (total / F64(count)).sqrt()
}

// Returns the score for keeping one pair, then for two, and so on.
pub fn scores(source: [Point], target: [Point], pose: Pose, precision: F64) -> List<F64> {
  var total = 0.0, found = List<F64>()
  for at, gap in nearest_gaps(source, target, pose).sorted() {
    total += gap
    (error, share) = ((total / F64(at + 1)).sqrt(), F64(at + 1) / F64(source.size))
    found.push(max(error, precision) / (share * share.sqrt()))
  }

  found
}

// Returns the largest number of pairs in a range that no other number in it scores better than.
pub fn best_count(by_count: [F64], least: Size, most: Size) -> Size {
  allowed = by_count[least - 1..most]
  lowest = allowed.min()
  least + (allowed.find_last_where(score => score == lowest) else panic("an empty range"))
}

// Returns the mean of the points at these indexes.
pub fn middle(source: [Point], kept: [Size]) -> Point {
  var total = Point.zero()
  for index in kept { total += source[index] }
  total / F64(kept.size)
}

// Shifts a pose along each direction in turn, until the point is as far along it as the start puts
// it.
pub fn stayed(pose: Pose, start: Pose, point: Point, slides: [Point]) -> Pose {
  var moving = pose
  for slide in slides {
    moving.shift += slide * (start.apply(point).dot(slide) - moving.apply(point).dot(slide))
  }

  moving
}
