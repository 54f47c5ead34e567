// Checks of a result's free motions that the tests share.
import icp { FreeMotion, Options, Point, Pose }
import ./shapes { along_x, is_parallel }

// With these options, the pairs and the free motions are those of the start.
pub const no_rounds = Options { max_iterations: 0 }

pub const three_degrees = 3.0.to_radians().sin()

pub fn count_slides_and_turns(free: [FreeMotion]) -> (Size, Size) {
  (free.count(motion => motion is :slide(_)), free.count(motion => motion is :turn(_)))
}

pub fn has_slide(free: [FreeMotion], direction: Point, radians: F64 = 0.05) -> Bool {
  free.any(motion => motion is :slide(slide) and is_parallel(slide.direction, direction, radians))
}

pub fn is_only_slide(free: [FreeMotion], direction: Point, radians: F64 = 0.05) -> Bool {
  free.size == 1 and has_slide(free, direction, radians)
}

pub fn is_turn_about_x(motion: FreeMotion) -> Bool {
  motion is :turn(turn)
    and is_parallel(turn.axis, along_x, three_degrees)
    and turn.through.cross(along_x).length() < 0.01
}

pub fn expect_only_slide(source: [Point], target: [Point]) {
  found = icp.align(source, target, Pose {}, 0.9)
  expect found.warning() is not none
  expect is_only_slide(found.free_motions, along_x)
}

pub fn expect_slide_and_turn(found: icp.Alignment) {
  expect found.free_motions is [slide, turn]
    and has_slide([slide], along_x)
    and is_turn_about_x(turn)
}

pub fn expect_held(cloud: [Point]) {
  found = icp.align(cloud, cloud, Pose {}, 1.0)
  expect found.free_motions.is_empty() and found.warning() is none
}
