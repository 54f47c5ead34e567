// Shapes whose free motions are known from their symmetry.
import icp { FreeMotion, Point, Pose }
import math
import random { Rng }
import vectors { vec3 }
import ./motions { count_slides_and_turns }
import ./shapes { in_cube, moved, nudge, random_pose }

pub table Form | slides: Size | turns: Size {
  plane        | 2            | 1
  sphere       | 0            | 3
  dome         | 0            | 3
  cylinder     | 1            | 1
  cone         | 0            | 1
  ridges       | 1            | 0
  ramp         | 0            | 1
  corridor     | 1            | 0
  wire         | 1            | 1
  corner       | 0            | 0
  hills        | 0            | 0
}

pub fn Form.draw(edit rng: Rng) -> Form { Form.all[rng.below(Form.all.size)] }

// Draws any form but the wire.
pub fn Form.draw_surface(edit rng: Rng) -> Form {
  surfaces = Form.all.filter(form => form != :wire)
  surfaces[rng.below(surfaces.size)]
}

pub fn Form.at(self, u: F64, v: F64) -> Point {
  match self {
    :plane => shapes.plane(u, v)
    :sphere => shapes.sphere(u, v)
    :dome => shapes.sphere(u, 0.8 + 0.2 * v)
    :cylinder => shapes.cylinder(u, v)
    :cone => shapes.cone(u, v)
    :ridges => shapes.ridges(u, v)
    :ramp => shapes.ramp(u, v)
    :corridor => shapes.corridor(u, v)
    :wire => vec3(0.0, 0.0, u)
    :corner => shapes.corner(u, v)
    :hills => shapes.hills(u, v)
  }
}

pub fn Form.scan(self, edit rng: Rng, size: Size, noise: F64) -> List<Point> {
  shapes.scan(edit rng, size, noise, (u, v) => @at(u, v))
}

// Returns points that are scattered through the box that holds the form.
pub fn Form.strays(self, edit rng: Rng, size: Size) -> List<Point> {
  length = if self == :corridor { 4.0 } else { 1.0 }
  List.filled_by(size, _ => in_cube(edit rng) * vec3(1.0, length, 1.0))
}

pub type Pattern = along_u | along_v | slanted

// Samples a form in evenly spaced lines. Slanted ones go round a pipe as a spiral does.
pub fn Form.in_lines(self, pattern: Pattern, lines: Size, phase: F64) -> List<Point> {
  List.filled_by(lines * 300, i => {
    along = F64(i % 300) / 150.0 - 1.0
    across = 2.0 * (F64(i / 300) + phase) / F64(lines) - 1.0
    match pattern {
      :along_u => @at(along, across)
      :along_v => @at(across, along)
      :slanted => @at(along, (across + 0.25 * along + 1.0).floor_mod(2.0) - 1.0)
    }
  })
}

// Puts the target anywhere, and aligns the source to it from a rough start. The motions have to be
// as many as the form's, and each has to keep the form on itself.
pub fn Form.expect_symmetry(self, edit rng: Rng, source: [Point], target: [Point], overlap: F64) {
  place = random_pose(edit rng)
  start = nudge(edit rng, 0.03).then(place)
  free = icp.align(source, moved(target, place), start, overlap).free_motions
  @expect_counts(free)
  for motion in free { expect @departure(motion, place) < 0.1 }
}

// The form is compared too, so that a failure names it.
pub fn Form.expect_counts(self, free: [FreeMotion]) {
  expect (self, count_slides_and_turns(free)) == (self, (@slides, @turns))
}

// Returns how fast a motion takes the form off itself, as a root mean square. It goes by the form's
// own formula, and not by any scan of it.
pub fn Form.departure(self, motion: FreeMotion, place: Pose) -> F64 {
  var rng = random.new(0)
  squares = List.filled_by(100, _ => {
    (u, v) = (2.0 * rng.float() - 1.0, 2.0 * rng.float() - 1.0)
    point = place.apply(@at(u, v))
    velocity = match motion {
      :slide(slide) => slide.direction
      :turn(turn) => turn.axis.cross(point - turn.through) + turn.axis * turn.pitch
    }

    along_u = place.apply(@at(u + 1e-7, v)) - point
    along_v = place.apply(@at(u, v + 1e-7)) - point
    if self == :wire {
      velocity.cross(along_u).length_squared() / along_u.length_squared()
    } else {
      normal = along_u.cross(along_v)
      velocity.dot(normal).powi(2) / normal.length_squared()
    }
  })

  (math.sum_of(squares, square => square) / F64(squares.size)).sqrt()
}
