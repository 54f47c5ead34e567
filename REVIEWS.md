# Reviews

## 2027-01-07, at a13ba20
I called the built package from a program of my own, on four cores. All scans were made up, and
lengths are in metres. These showed nothing wrong:
- 16,000 drawn calls on tiny, flat, tied, repeated and far-off clouds, with each option at its
  extremes. None panicked, took over 5 seconds or gave a number that isn't finite.
- 150 drawn corridors with `stay_on_slides`, whose errors and middles I checked by brute force.
- The free motions of crossed, zigzag, spiral, rosette and doubled scan lines, thin plates, 2D scans
  and very long pipes and corridors.

I also drew 1,700 scans of ten shapes, with mixed densities, grids, noise, rounding and repeats. 15
lost a free motion, and 12 of those were stairs, which led to bugs 1 and 2. Then I timed clouds of
up to a million points, changing one argument at a time.

### Bugs
The first two use these stairs, which have eight steps of 20 by 20 cm and can slide along y. Their
start is a shift of (0, 0.15, 0), and their overlap is 0.9.

```stet
// `s` goes from 0 to 3.2, along the treads and up the risers.
fn stair(s: F64, y: F64) -> Point {
  (step, rest) = ((s / 0.4).floor(), s - 0.4 * (s / 0.4).floor())
  vec3(0.2 * step + min(rest, 0.2), y, 0.2 * step + max(rest - 0.2, 0.0))
}
```

**1. A slide is lost if only some of the target's spots were measured twice.**
- *Input.* With `rng = random.new(4)`, draw the source and then the target, each as 3,000 points of
  `stair(3.2 * rng.float(), 2.0 * rng.float())`. Add the target's first 750 points to it again, each
  moved by `vec3(rng.normal(), rng.normal(), rng.normal()) * 0.000001`.
- *Right answer.* A slide along y, by rule 6 and README.md's "A spot counts once, however often the
  target has it". The repeats differ by about a micron, and the spots are centimetres apart.
- *What it did.* It gave no warning, and left the pose 15 cm along y. Of seeds 0 to 19, 13 got no
  warning, and 8 got none if the repeats differ by 0.5 mm. All 20 were warned with no repeats, with
  exact ones, or with every point repeated. Scans of 1,000 points of a corridor or of corrugated
  iron lost their slide in the same way, in up to one draw in eight.

**2. Stairs on a clean grid of 2 by 4 cm get no warning.**
- *Input.* Both clouds are `stair(0.02 * F64(i % 160), 0.04 * F64(i / 160))` for i in `0..6400`.
- *Right answer.* A slide along y, by rule 6, whether this counts as an even scan or as lines. It
  has no noise or strays, 40 lines, ten points between corners, and a gap of a fifth of a step.
- *What it did.* It gave a shift of (0, 0.16, 0), an error of 0, no free motion and no warning. An
  overlap of 1 or a range of 0.3 to 1 gave no warning either. Lines 2, 3, 3.5, 4.5, 5 or 8 cm apart
  all got the slide. It isn't just the edge of the limit on points between corners: steps of 24 cm
  lost it too, and with 1 mm of noise so did steps of 28 by 28 and 28 by 18 cm.

**3. Dropped points at the center of a round target take minutes.**
- *Input.* A scanner in the middle of a round tank misses one ray in ten, and the target has no
  placeholders, as a design model wouldn't. With `rng = random.new(0)`, draw the source and then the
  target, each as 500,000 points of `p * (5.0 / p.length())`, where p is three of `rng.normal()`.
  Set source points 0, 10, 20 and so on to (0, 0, 0). The start is a shift of (0.02, 0.01, 0), and
  the overlap is 0.89.
- *Right answer.* A few seconds. None of those points is kept, and with them at (0, 0, 3) the same
  error takes 0.9 seconds. README.md's only reason to leave placeholders out is that both clouds'
  can pair up, which these can't.
- *What it did.* It took 320 seconds, or 161 with a range of 0.3 to 1. With 100,000 points it took 7
  seconds, and so did 500,000 with the placeholders 0.5 from the center.

### For the owner to decide
These follow the ticket or a stated limit, but could hurt a user. Sections and the corridor are
those of tests/staying.tests.
1. **Should `stay_on_slides` follow a bend?** It shifts back in a straight line, and keeps the turn
   that the search made as it slid round the bend. Take 40 sections as the source and the first 30
   as the target, bent in plan to a radius of 100, with an overlap of 1. From the exactly right
   start, the pose was turned by 1.4 degrees and up to 33 cm off, or 54 cm with a radius of 50. The
   warning names only the slide. README.md recommends the option for corridors, and has no word on
   bends.
2. **Should the warning say when staying gave up and returned the start?** This is NOTES.md's open
   question. Both clouds are the corridor, and the start is 24 cm along it and turned about its
   middle by 0.05 radians. That start came back, with its ends 24 cm sideways, although the search
   had straightened it. It counted as converged, and the warning was the same as for a good pose.
3. **Is a minute too long for an overlap that's slightly too high?** Two even scans of a corridor,
   of a million points each, overlap by 0.8. With `stay_on_slides`, an overlap of 0.8 took 3
   seconds. One of 0.82 took 61 and didn't converge, for the same pose to within a millimetre.
   README.md only says that too low an overlap is slow.
4. **Should any of these gaps get a warning?** README.md names each, and each gave none.
   - Its bumpy ground, with a true overlap of 0.2 and the recommended range, ended 1.9 off.
   - 6,000 placeholders in each cloud that differ by 0.1 mm pinned that ground at the start, 7 cm
     off.
   - A corridor with an end wall, whose sections are 20 cm from the target's, was pulled 11 cm from
     the right start.
   - A corridor lost its slide with just two sections, or in 18 of 20 draws with a clump of 300
     strays in both clouds. A floor whose noise is a fifteenth of its width was certain in 19 of 20.

## 2027-01-07, at bd713e8
The code is as it was at the review above, so its three bugs are still open. I looked where it
didn't, again through a caller of my own, on made-up scans in metres and on four cores. These showed
nothing wrong:
- Seven shapes snapped to voxels of 1 to 3 cm, and with up to a million noisy points.
- Six sites as full-size tripods and spinning scanners see them, some with rounded ranges, and a
  room from two places up to 4 m apart.
- Meshes of rooms with oblong cells, flat storeys, contour lines and far-off strays.
- Beams, gears and racks of pipes, straight and bent into rings. None lost its motion, though sparse
  ones had needless ones.
- Bumpy ground on grids of up to a million points, with single overlaps and a range.

Then I tried long objects, gentle slopes, depth cameras at full resolution, and sparse targets.
Nothing panicked.

### Bugs
In each, the right pose is no motion, apart from any free motion. `height(x, y)` is that of
README.md's bumpy ground.

**1. A long object on a grid stays rolled, with no warning.**
- *Input.* Both clouds are this oval duct, for i in `0..24000`, which makes it 6 m long. The start
  turns by 10 degrees about the x axis, and the overlap is 0.9.

  ```stet
  fn duct(i: Size) -> Point {
    (x, a) = (F64(i / 100) / 40.0, tau * F64(i % 100) / 100.0)
    r = 1.0 + 0.2 * (4.0 * x).sin()
    vec3(x, 0.5 * r * a.cos(), 0.35 * r * a.sin())
  }
  ```
- *Right answer.* No motion, and an error of 0. The clouds are the same, the oval holds the roll,
  and README.md says that gliding frees a search that's caught between samples. The first 4 m of the
  same duct, `0..16000`, come back exactly from this start. Random samples of 6 m are right to 0.2
  degrees.
- *What it did.* It stopped 8.1 degrees and up to 8.5 cm off, with an error of 1.6 cm, as converged
  and with no warning. A start of only 3 degrees ended 3.2 off. An overlap of 1 or a range of 0.3 to
  1 ended 3.4 to 7.9 degrees off, and ducts of 7 to 20 m did the same. A `tolerance` of 0 with 2,000
  rounds didn't help.

**2. A depth camera's rounding loses slides, with steps that are inside README.md's limit.**
- *Input.* Both clouds are this view of 640 by 480, from 1.2 m over a floor, looking down by `tilt`.
  The start is a shift of `vec3(0.0, -tilt.sin(), tilt.cos()) * 0.1`, and the overlap is 0.9.

  ```stet
  fn view(tilt: F64, is_corridor: Bool, round: fn(F64) -> F64) -> List<Point> {
    var points = List<Point>()
    for i in 0..640 * 480 {
      ray = vec3((F64(i % 640) - 319.5) / 525.0, (F64(i / 640) - 239.5) / 525.0, 1.0)
      down = ray.y * tilt.cos() + tilt.sin()
      var depth = if down > 0.0 { 1.2 / down } else { 1e9 }
      if is_corridor { depth = min(depth, 1.2 / ray.x.abs()) }
      if depth < 3.5 { points.push(ray * round(depth)) }
    }
    points
  }
  ```
  Round (a) to whole centimetres, by `z => 0.01 * (z / 0.01).round()`, or (b) to whole disparities,
  as a stereo camera does, by `z => 350.0 / (350.0 / z).round()`.
- *Right answer.* A slide along the corridor, or two slides and a turn on the bare floor, by rule 6.
  The terraces are perfectly flat and parallel, and the limit on a step is a sixtieth of the width.
  The step in (a) is 1/240 of the corridor's, and the largest in (b) is 3.5 cm, or 1/69.
- *What it did.* The corridor got no warning, with the pose left 9 or 10 cm along it, at a tilt of
  27 degrees in (a), and of 0, 15, 18 and 24 in (b). The floor lost one or two motions at 6 of the
  21 whole tilts from 20 to 40 in (a), and at 9 of the 16 tilts 0, 3, ... 45 in (b). At those 16,
  even steps of 1 mm, 5 mm, 2 cm or 3.5 cm lost nothing.

**3. Lowering `min_grip` for a gentle slope lifts the warning, but leaves the pose wrong.**
- *Input.* Both clouds are 81 by 81 points of `vec3(x, y, 0.1 * height(x, y))`, with x and y from -1
  to 1. The start is a shift of (0.06, 0.04, 0), the overlap is 0.9, and `min_grip` is 0.04.
- *Right answer.* No motion, and an error of 0. README.md says to lower `min_grip` "for clean scans
  of gentle slopes", and by that setting these slopes hold the pose. With 0.12 in place of the 0.1,
  it's found exactly.
- *What it did.* It ended 7.1 cm off, hardly nearer than the start, with an error of 5.5 mm, as
  converged and with no warning. So did a range of 0.3 to 1, and a `min_grip` of 0.03. At 0.06 it
  gave as wrong a pose, with a warning.

**4. A clean target of 500 points is often certain, although it can turn or slide.**
- *Input.* Half a ring of tunnel. With `rng = random.new(seed)`, draw the source and then the
  target, each as 500 points of `vec3(r * a.cos(), r * a.sin(), 1.5 * b.sin())`. There a is
  `pi * rng.float()`, b is then `tau * rng.float()`, and r is `20.0 + 1.5 * b.cos()`. The start
  turns by 0.05 radians about the z axis, and the overlap is 0.9.
- *Right answer.* A turn about z, by rule 6. README.md says that the target needs about 200 points,
  "and then about one shape in 1,000 loses a motion". The owner may prefer to reword that limit.
- *What it did.* Of seeds 0 to 19, 13 got no warning, and seed 0 was left 90 cm off. Ten fins, as
  `vec3(0.1 * F64(rng.below(10)), 0.4 * rng.float(), 2.0 * rng.float())` with no motion as the
  start, got no warning of their slide in all 20. With 1,000 points, both shapes always got one.

### For the owner to decide
1. **Should a few placeholders that are far from the scan get a warning?** Take two random scans of
   10,000 points of the bumpy ground, 100 m from the origin, with the source turned by 0.05 radians
   about its own center. Add 19 points at (0, 0, 0) to each, and use an overlap of 0.9. In 13 of 20
   draws the pose was 5 to 8 cm off with no warning, and with 200 such points in all 20. With none,
   or 5 m from the origin, it was within 3 mm. That follows the rule for piles, but README.md says
   that it takes "many" to pin a pose, and 19 are a fifth of a percent.
2. **Is over a minute too long for a gentle hillside?** Take two random scans of a million points of
   `0.3 * x + 0.2 * y + 0.5 * (x / 5.0).sin() * (y / 4.0).cos()`, over 100 by 100 m, and an overlap
   of 0.9. From the right start that took 2 seconds. From one that's 1 m too high it took 78, and
   ended 12 cm off. It warned of the slides, and that it hadn't converged.
