// Checks the free motions of a depth camera's full-size views, and prints each one that's wrong.
import icp { Alignment, Point, Pose, Rotation }
import random { Rng }
import vectors { vec3 }

// A dead end is a corridor with an end wall.
type Scene = floor | corridor | dead_end

// Depths are rounded to multiples of a step, or to a number over a whole disparity.
type Rounding = even(F64) | disparity(F64)

// The camera is 1.2 over the floor, and looks down by `tilt` radians.
data View { scene: Scene, tilt: F64, rounding: Rounding }

fn View.ahead(self) -> Point { vec3(0.0, -@tilt.sin(), @tilt.cos()) }

fn View.points(self) -> List<Point> {
  var points = List<Point>()
  (down, ahead) = (vec3(0.0, @tilt.cos(), @tilt.sin()), @ahead())
  for i in 0..640 * 480 {
    ray = vec3((F64(i % 640) - 319.5) / 525.0, (F64(i / 640) - 239.5) / 525.0, 1.0)
    var depth = if ray.dot(down) > 0.0 { 1.2 / ray.dot(down) } else { F64.infinity() }
    if @scene != :floor { depth = min(depth, 1.2 / ray.x.abs()) }
    if @scene == :dead_end { depth = min(depth, 2.5 / ray.dot(ahead)) }
    if depth >= 3.5 { continue }

    points.push(
      ray * match @rounding {
        :even(step) => step * (depth / step).round()
        :disparity(scale) => scale / (scale / depth).round()
      }
    )
  }

  points
}

// Whether these are the scene's free motions, given the way that it runs in the target.
fn Scene.has_motions(self, found: Alignment, ahead: Point) -> Bool {
  match self {
    :floor => found.free_motions is [:slide(_), :slide(_), :turn(_)]
    :corridor => found.free_motions.any(motion => {
      motion is :slide(slide) and slide.direction.cross(ahead).length() < 5.0.to_radians().sin()
    })
    :dead_end => found.warning() is none
  }
}

fn View.aligns_with_itself(self) -> Bool {
  cloud = @points()
  found = icp.align(cloud, cloud, Pose { shift: @ahead() * 0.1 }, 0.9)
  is_back = cloud.all(point => (found.pose.apply(point) - point).length() < 0.005)
  @scene.has_motions(found, @ahead()) and (is_back or @scene != :dead_end)
}

// The target is turned any way and stored as F32s. The source is a sample, to save time.
fn View.aligns_anywhere(self, edit rng: Rng) -> Bool {
  cloud = @points()
  rotation = Rotation.about(vec3(rng.normal(), rng.normal(), rng.normal()), 3.0 * rng.float())
  target = cloud.map(point => rotation.apply(point).to_f32().to_f64())
  ahead = rotation.apply(@ahead())
  found = icp.align(rng.sample(cloud, 1000), target, Pose { rotation, shift: ahead * 0.1 }, 0.9)
  @scene.has_motions(found, ahead)
}

// No step is over 3.5 cm. Past 40 degrees, so little of a corridor's walls shows that it slides as
// a floor does.
fn drawn_view(edit rng: Rng) -> View {
  (is_floor, coarseness) = (rng.chance(0.5), 0.1.pow(rng.float()))
  View {
    scene: if is_floor { :floor } else { :corridor },
    tilt: (rng.float() * if is_floor { 90.0 } else { 40.0 }).to_radians(),
    rounding: if rng.chance(0.5) {
      :even(0.035 * coarseness)
    } else {
      :disparity(350.0 / coarseness)
    },
  }
}

const cameras: List<(F64, Rounding)> = [
  (27.0, :even(0.01)),
  (15.0, :disparity(350.0)),
  (18.0, :disparity(350.0)),
  (24.0, :disparity(350.0)),
]

fn main() -> u8 {
  var wrong = List<View>()
  for (degrees, rounding) in cameras {
    for scene in Scene.all {
      view = View { scene, tilt: degrees.to_radians(), rounding }
      if not view.aligns_with_itself() { wrong.push(view) }
    }
  }

  var rng = random.new(1)
  for _ in 0..120 {
    view = drawn_view(edit rng)
    if not view.aligns_anywhere(edit rng) { wrong.push(view) }
  }

  for view in wrong { Console.print("wrong: {view}") }
  if wrong.is_empty() { 0 } else { 1 }
}
