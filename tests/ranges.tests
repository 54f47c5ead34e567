// Tests of the search for a pose and an overlap together.
import icp { Alignment, Options, Pile, Point, Pose }
import random
import vectors { vec3 }
import ./corridors { end_wall, sections }
import ./forms { Form }
import ./motions { is_only_slide, no_rounds }
import ./shapes { along_x, bumpy_ground, disagreement, grid, nudge, random_point, scan, up }

const offset = vec3(0.06, 0.04, 0.0)

// This keeps the ground clear of the origin, where placeholders go.
fn raised_ground(x: F64, y: F64) -> Point { bumpy_ground(x, y) + up * 2.0 }

// The grid has this many points on a side, and its x goes from `from` to 2 more.
fn ground_grid(side: Size, from: F64) -> List<Point> {
  grid(side - 1, (u, v) => raised_ground(from + 1.0 + u, v))
}

fn less(points: [Point], shift: Point) -> List<Point> { points.map(point => point - shift) }

fn align_ground(side: Size, from: F64, least: F64 = 0.3, most: F64 = 1.0) -> Alignment {
  source = less(ground_grid(side, from), offset)
  icp.align_between(source, ground_grid(81, -1.0), Pose {}, least, most)
}

fn miss(found: Alignment, shift: Point, source: [Point]) -> F64 {
  disagreement(found.pose, Pose { shift }, source)
}

test "a grid that half overlaps keeps just the points that have a counterpart" {
  found = align_ground(81, 0.0)
  expect miss(found, offset, less(ground_grid(81, 0.0), offset)) < 0.001
  expect found.pairs.size == 3321 and found.overlap == 41.0 / 81.0 and found.warning() is none
}

test "the overlap is found for grids that share no points" {
  (from, overlap) = each((-1.0, 1.0), (-0.5, 0.75), (0.0, 0.5), (0.2, 0.4))
  found = align_ground(64, from)
  expect miss(found, offset, less(ground_grid(64, from), offset)) < 0.01
  expect (found.overlap - overlap).abs() < 0.04 and found.warning() is none
}

// Returns points that are `step` apart, from half a step along each side.
fn panel(columns: Size, rows: Size, step: F64, place: fn(F64, F64) -> Point) -> List<Point> {
  List.filled_by(
    columns * rows,
    i => place(step * (F64(i / rows) + 0.5), step * (F64(i % rows) + 0.5)),
  )
}

// A floor that's 4 wide, with this many points on a side, and two walls that are 0.5 high.
fn low_walls(side: Size) -> List<Point> {
  step = 4.0 / F64(side)
  panel(side, side, step, (x, y) => vec3(x, y, 0.0))
    + panel(side, side / 8, step, (y, z) => vec3(0.0, y, z))
    + panel(side, side / 8, step, (x, z) => vec3(x, 0.0, z))
}

test "walls aren't trimmed away, although the floor matches exactly at the start" {
  (target, shift) = (low_walls(80), vec3(0.2, 0.15, 0.0))
  source = less(target, shift)
  found = icp.align_between(source, target, Pose {}, 0.3, 1.0)
  expect miss(found, shift, source) < 0.001 and found.pairs.size == 8000 and found.warning() is none
}

test "walls hold the pose when the least overlap would lose them and the most would drag it" {
  (target, shift) = (low_walls(24), vec3(2.0, 1.0, 0.0) / 6.0)
  more_floor = panel(each(3, 10, 20, 35, 55), 24, 1.0 / 6.0, (x, y) => vec3(4.0 + x, y, 0.0))
  source = less(target + more_floor, shift)
  found = icp.align_between(source, target, Pose {}, each(0.05, 0.3), 1.0)
  expect miss(found, shift, source) < 0.001 and found.pairs.size == target.size
}

test "noisy scans with outliers are aligned from a rough start, whatever their overlap" {
  tenths = each(4..=9)
  var rng = random.new(tenths)
  covered = F64(tenths) / 9.0
  target = scan(edit rng, 12_000, 0.002, raised_ground)
  surface = scan(edit rng, 900, 0.002, (u, v) => raised_ground(u + 2.0 * (1.0 - covered), v))
  outliers = List.filled_by(100, _ => vec3(0.0, 0.0, 3.5) + random_point(edit rng) * 0.3)

  found = icp.align_between(surface + outliers, target, nudge(edit rng, 0.05), 0.3, 1.0)
  expect miss(found, Point.zero(), surface) < 0.02 and found.warning() is none
  expect (found.overlap - F64(tenths) / 10.0).abs() < 0.04
}

test "a least that's over the truth is warned of" {
  found = align_ground(64, 0.0, 0.6, 1.0)
  expect found.pairs.size == 2458 and found.may_overlap_less
  expect found.warning()
    == "the pose isn't certain: the clouds may overlap less than the range allows"
}

test "a range that allows one number gives the answer of that single overlap" {
  found = align_ground(64, 0.0, 0.6, each(0.6, 0.6002))
  expect found == icp.align(less(ground_grid(64, 0.0), offset), ground_grid(81, -1.0), Pose {}, 0.6)
  expect found.warning() is none
}

test "a corridor whose source goes on past the target can only slide" {
  found = icp.align_between(sections(20, 0.5), sections(15, 0.5), Pose {}, 0.3, 1.0)
  expect is_only_slide(found.free_motions, along_x)
}

test "placeholders that a range keeps are warned of" {
  cloud = ground_grid(81, -1.0) + List.filled(3000, Point.zero())
  found = icp.align_between(cloud, cloud, Pose {}, 0.3, 1.0)
  expect found.pairs.size == 9561 and found.pile == Pile { point: Point.zero(), size: 3000 }
  expect found.warning() is some(text) and text.contains("3000 of the pairs")
}

test "each form has just its own free motions with a range, despite strays and an overhang" {
  var rng = random.new(each(0..3))
  form = each(Form.all)
  target = scan(edit rng, 1500, 0.003, (u, v) => form.at(u, 0.8 * v))
  source = form.scan(edit rng, 300, 0.003) + form.strays(edit rng, 60)
  free = icp.align_between(source, target, nudge(edit rng, 0.03), 0.3, 1.0).free_motions
  form.expect_counts(free)
}

// Points that the search dropped hold nothing, as rule 6 in NOTES.md says.
test "the free motions are those of the kept pairs, even if the score drops the lines that hold" {
  source = end_wall() + sections(38, 0.25, 0.125)
  target = end_wall() + sections(20, 0.5)
  found = icp.align_between(source, target, Pose {}, 0.3, 1.0)
  expect found.pairs.size == end_wall().size and found.free_motions.size == 3

  single = icp.align(source, target, found.pose, found.overlap, no_rounds)
  expect found.pairs == single.pairs and found.free_motions == single.free_motions
  expect icp.align(source, target, found.pose, 1.0, no_rounds).free_motions.is_empty()
}
