// Tests on scans that are made as a scanner makes them, by casting rays from one place. Their
// points are dense nearby, and far away they thin out into lines.
import icp { Point, Pose }
import math { tau }
import random { Rng }
import vectors { vec3 }
import ./motions { count_slides_and_turns, has_slide, is_only_slide }
import ./shapes { along_x, disagreement, in_cube, is_parallel, nudge, up }

const max_range = 30.0

// The long ones run along x. A silo is a round room.
table Site | slides: Size | turns: Size {
  field    | 2            | 1
  street   | 1            | 0
  corridor | 1            | 0
  tunnel   | 1            | 1
  silo     | 0            | 1
  room     | 0            | 0
}

// Returns how far a ray of length 1 goes before it hits the site.
fn Site.range(self, from: Point, ray: Point) -> F64 {
  to_ground = to_walls(from.z, ray.z, 0.0, F64.infinity())
  to_floor_or_ceiling = to_walls(from.z, ray.z, 0.0, 2.8)
  match self {
    :field => to_ground
    :street => min(to_ground, to_walls(from.y, ray.y, -5.0, 5.0))
    :corridor => min(to_floor_or_ceiling, to_walls(from.y, ray.y, -1.2, 1.2))
    :tunnel => to_pipe(from - up * 1.5, ray, along_x, 2.5)
    :silo => min(to_floor_or_ceiling, to_pipe(from, ray, up, 4.0))
    :room => {
      to_sides = min(to_walls(from.x, ray.x, -4.0, 4.0), to_walls(from.y, ray.y, -3.0, 3.0))
      min(to_floor_or_ceiling, to_sides)
    }
  }
}

fn to_walls(from: F64, step: F64, low: F64, high: F64) -> F64 {
  max((low - from) / step, (high - from) / step)
}

fn to_pipe(from: Point, ray: Point, axis: Point, radius: F64) -> F64 {
  (start, step) = (from.cross(axis), ray.cross(axis))
  (a, b, c) = (step.length_squared(), start.dot(step), start.length_squared() - radius * radius)
  ((b * b - a * c).sqrt() - b) / a
}

// Each ring is one turn of a beam, and the rings' elevations are evenly spaced, in degrees.
type Scanner { rings: Size, columns: Size, lowest: F64, highest: F64 }

const tripod = Scanner { rings: 50, columns: 120, lowest: -60.0, highest: 88.0 }
const spinner = Scanner { rings: 32, columns: 360, lowest: -30.0, highest: 10.0 }
const narrow_spinner = Scanner { rings: 16, columns: 360, lowest: -15.0, highest: 15.0 }

// Stands the scanner near the middle of the site, not quite level. Its noise is along its rays,
// which are the same in each frame.
fn Scanner.scan(self, edit rng: Rng, site: Site, noise: F64, frames: Size = 1) -> List<Point> {
  from = up * 1.4 + in_cube(edit rng) * vec3(0.5, 0.3, 0.1)
  (tilt, heading) = (nudge(edit rng, 0.02).rotation, tau * rng.float())
  var cloud = List<Point>()
  for ring in 0..@rings {
    elevation = (@lowest + (@highest - @lowest) * F64(ring) / F64(@rings - 1)).to_radians()
    for column in 0..@columns {
      azimuth = heading + tau * F64(column) / F64(@columns)
      level = vec3(azimuth.cos(), azimuth.sin(), 0.0)
      ray = tilt.apply(level * elevation.cos() + up * elevation.sin())
      range = site.range(from, ray)
      if range < max_range {
        cloud += List.filled_by(frames, _ => from + ray * (range + noise * rng.normal()))
      }
    }
  }

  cloud
}

// Aligns scans from two places, with up to 5 mm of noise. The right pose is no motion at all.
fn Scanner.align(self, edit rng: Rng, site: Site) -> icp.Alignment {
  noise = 0.005 * rng.float()
  (source, target) = (@scan(edit rng, site, noise), @scan(edit rng, site, noise))
  icp.align(rng.sample(source, 500), target, nudge(edit rng, 0.01), 0.9)
}

fn Site.expect_free_motions(self, found: icp.Alignment) {
  free = found.free_motions
  expect (self, count_slides_and_turns(free)) == (self, (@slides, @turns))
  for motion in free {
    expect match motion {
      :slide(slide) if self == :field => slide.direction.dot(up).abs() < 0.05
      :slide(_) => has_slide([motion], along_x)
      :turn(turn) => is_parallel(turn.axis, if self == :tunnel { along_x } else { up }, 0.05)
    }
  }
}

test "a site has just its own free motions, whether it's scanned from a tripod or in rings" {
  var rng = random.new(each(0..4))
  (site, scanner) = (each(Site.all), each(tripod, spinner))
  site.expect_free_motions(scanner.align(edit rng, site))
}

test "a corridor can slide although the scanner stood still for ten frames" {
  var rng = random.new(1)
  scanner = each(tripod, spinner)
  source = rng.sample(scanner.scan(edit rng, :corridor, 0.002), 500)
  target = scanner.scan(edit rng, :corridor, 0.002, 10)
  Site.corridor.expect_free_motions(icp.align(source, target, Pose {}, 0.9))
}

// Each run takes about half a second.
type FewSeeds = Int where 0 <= it < 16

test "more frames don't change a site's free motions" (seed: FewSeeds, is_spinning: Bool) {
  var rng = random.new(seed)
  (site, scanner) = (Site.all[rng.below(Site.all.size)], if is_spinning { spinner } else { tripod })
  (frames, noise) = (2 + rng.below(11), 0.005 * rng.float())
  source = rng.sample(scanner.scan(edit rng, site, noise), 300)
  target = scanner.scan(edit rng, site, noise, frames)
  site.expect_free_motions(icp.align(source, target, Pose {}, 0.9))
}

test "rings that only reach a room's walls don't hold its height" {
  var rng = random.new(each(0..3))
  free = narrow_spinner.align(edit rng, :room).free_motions
  expect is_only_slide(free, up)
}

test "scans of a room from two tripods are aligned, although their densities differ" {
  var rng = random.new(each(0..3))
  (source, target) = (tripod.scan(edit rng, :room, 0.003), tripod.scan(edit rng, :room, 0.003))
  found = icp.align(rng.sample(source, 2000), target, nudge(edit rng, 0.1), 0.9)

  // The pose is only right to about the target's spacing, which is 0.15 on the nearest wall.
  expect found.warning() is none and disagreement(found.pose, Pose {}, source) < 0.15
}
