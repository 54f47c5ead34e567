// Tests of the warning for a target that has the same spots several times over.
import icp { Point, Pose }
import random
import ./forms { Form }

fn repeated(points: [Point], times: Size) -> List<Point> {
  points.flat_map(point => List.filled(times, point))
}

test "a mesh of a corridor can slide, although it lists each corner six times" {
  var rng = random.new(1)
  mesh = repeated(Form.corridor.scan(edit rng, 300, 0.005), 6)
  Form.corridor.expect_symmetry(edit rng, Form.corridor.scan(edit rng, 300, 0.005), mesh, 0.9)
}
