// Tests at the edges of the limits that README.md gives for scans in lines.
import icp { Point, Pose }
import random
import vectors { vec3 }
import ./corridors { line_between, sections, with_range_noise }
import ./forms { Form }
import ./motions { expect_held, expect_only_slide }
import ./shapes { random_point }

test "three sections of a corridor slide at the widest gap, and two hold" {
  var rng = random.new(1)
  expect_only_slide(rng.sample(sections(3, 1.19, 0.4), 500), sections(3, 1.19))
  expect_held(sections(2, 1.19))
}

test "lines of ten points between corners are enough, if they span ten times that spacing" {
  (count, gap) = each((3, 1.19), (5, 0.6))
  expect_only_slide(sections(count, gap, 0.2, 23), sections(count, gap, 0.0, 23))
}

test "noise of a thirtieth of the gap doesn't hide the lines" {
  var rng = random.new(1)
  (gap, is_along_rays) = (each(0.3, 0.6, 1.19), each(false, true))
  clouds = [0.3 * gap, 0.0].map(first => {
    sections(4, gap, first).map(point => if is_along_rays {
      with_range_noise(edit rng, point, gap / 31.0)
    } else {
      point + random_point(edit rng) * (gap / 31.0)
    })
  })

  expect_only_slide(rng.sample(clouds[0], 300), clouds[1])
}

test "noise of fifteen times the points' spacing doesn't hide the lines" {
  var rng = random.new(1)

  // Four passes over each section put its points 2.5 mm apart.
  passes = sections(3, 1.19) + sections(3, 1.19) + sections(3, 1.19) + sections(3, 1.19)
  target = passes.map(point => point + random_point(edit rng) * 0.036)
  expect_only_slide(rng.sample(sections(3, 1.19, 0.4), 300), target)
}

test "a pipe that's scanned along its length can turn, down to eight lines" {
  var rng = random.new(1)
  target = Form.cylinder.in_lines(:along_v, each(8, 12), 0.5)
  Form.cylinder.expect_symmetry(edit rng, rng.sample(target, 300), target, 0.9)
}

test "six bars in a ring bend too much to be a row, so they can only slide" {
  cage = Form.cylinder.in_lines(:along_v, 6, 0.5)
  expect icp.align(cage, cage, Pose {}, 1.0).free_motions is [:slide(_)]
}

test "three lines along each wall of a corridor are enough" {
  var rng = random.new(1)
  target = Form.corridor.in_lines(:along_v, 12, 0.5)
  Form.corridor.expect_symmetry(edit rng, Form.corridor.scan(edit rng, 300, 0.0), target, 0.9)
}

// Returns how many free motions a corridor in sections has, if a cable runs along it that has the
// rest of 300 kept points.
fn motions_with_cable(on_sections: Size) -> Size {
  var rng = random.new(1)
  (corridor, cable) = (sections(6, 0.5), line_between(vec3(3.0, 0.0, 1.4), vec3(13.0, 0.0, 1.4)))
  source = rng.sample(corridor, on_sections) + rng.sample(cable, 300 - on_sections)
  icp.align(source, corridor + cable, Pose {}, 1.0).free_motions.size
}

test "rows are a surface only if they have a third of the points that are on lines" {
  expect motions_with_cable(110) == 1
  expect motions_with_cable(90) == 0
}
