# Reviews

## 2027-01-07, at a13ba20
I called the built package from a program of my own, on four cores. All scans were made up, and
lengths are in metres. These showed nothing wrong:
- 16,000 drawn calls on tiny, flat, tied, repeated and far-off clouds, with each option at its
  extremes. None panicked, took over 5 seconds or gave a number that isn't finite.
- 150 drawn corridors with `stay_on_slides`, whose errors and middles I checked by brute force.
- The free motions of crossed, zigzag, spiral, rosette and doubled scan lines, thin plates, 2D scans
  and very long pipes and corridors.

I also drew 1,700 scans of ten shapes, with mixed densities, grids, noise, rounding and repeats. 15
lost a free motion, and 12 of those were stairs, which led to bugs 1 and 2. Then I timed clouds of
up to a million points, changing one argument at a time.

### Bugs
The first two use these stairs, which have eight steps of 20 by 20 cm and can slide along y. Their
start is a shift of (0, 0.15, 0), and their overlap is 0.9.

```stet
// `s` goes from 0 to 3.2, along the treads and up the risers.
fn stair(s: F64, y: F64) -> Point {
  (step, rest) = ((s / 0.4).floor(), s - 0.4 * (s / 0.4).floor())
  vec3(0.2 * step + min(rest, 0.2), y, 0.2 * step + max(rest - 0.2, 0.0))
}
```

**1. A slide is lost if only some of the target's spots were measured twice.**
- *Input.* With `rng = random.new(4)`, draw the source and then the target, each as 3,000 points of
  `stair(3.2 * rng.float(), 2.0 * rng.float())`. Add the target's first 750 points to it again, each
  moved by `vec3(rng.normal(), rng.normal(), rng.normal()) * 0.000001`.
- *Right answer.* A slide along y, by rule 6 and README.md's "A spot counts once, however often the
  target has it". The repeats differ by about a micron, and the spots are centimetres apart.
- *What it did.* It gave no warning, and left the pose 15 cm along y. Of seeds 0 to 19, 13 got no
  warning, and 8 got none if the repeats differ by 0.5 mm. All 20 were warned with no repeats, with
  exact ones, or with every point repeated. Scans of 1,000 points of a corridor or of corrugated
  iron lost their slide in the same way, in up to one draw in eight.

**2. Stairs on a clean grid of 2 by 4 cm get no warning.**
- *Input.* Both clouds are `stair(0.02 * F64(i % 160), 0.04 * F64(i / 160))` for i in `0..6400`.
- *Right answer.* A slide along y, by rule 6, whether this counts as an even scan or as lines. It
  has no noise or strays, 40 lines, ten points between corners, and a gap of a fifth of a step.
- *What it did.* It gave a shift of (0, 0.16, 0), an error of 0, no free motion and no warning. An
  overlap of 1 or a range of 0.3 to 1 gave no warning either. Lines 2, 3, 3.5, 4.5, 5 or 8 cm apart
  all got the slide. It isn't just the edge of the limit on points between corners: steps of 24 cm
  lost it too, and with 1 mm of noise so did steps of 28 by 28 and 28 by 18 cm.

**3. Dropped points at the center of a round target take minutes.**
- *Input.* A scanner in the middle of a round tank misses one ray in ten, and the target has no
  placeholders, as a design model wouldn't. With `rng = random.new(0)`, draw the source and then the
  target, each as 500,000 points of `p * (5.0 / p.length())`, where p is three of `rng.normal()`.
  Set source points 0, 10, 20 and so on to (0, 0, 0). The start is a shift of (0.02, 0.01, 0), and
  the overlap is 0.89.
- *Right answer.* A few seconds. None of those points is kept, and with them at (0, 0, 3) the same
  error takes 0.9 seconds. README.md's only reason to leave placeholders out is that both clouds'
  can pair up, which these can't.
- *What it did.* It took 320 seconds, or 161 with a range of 0.3 to 1. With 100,000 points it took 7
  seconds, and so did 500,000 with the placeholders 0.5 from the center.

### For the owner to decide
These follow the ticket or a stated limit, but could hurt a user. Sections and the corridor are
those of tests/staying.tests.
1. **Should `stay_on_slides` follow a bend?** It shifts back in a straight line, and keeps the turn
   that the search made as it slid round the bend. Take 40 sections as the source and the first 30
   as the target, bent in plan to a radius of 100, with an overlap of 1. From the exactly right
   start, the pose was turned by 1.4 degrees and up to 33 cm off, or 54 cm with a radius of 50. The
   warning names only the slide. README.md recommends the option for corridors, and has no word on
   bends.
2. **Should the warning say when staying gave up and returned the start?** This is NOTES.md's open
   question. Both clouds are the corridor, and the start is 24 cm along it and turned about its
   middle by 0.05 radians. That start came back, with its ends 24 cm sideways, although the search
   had straightened it. It counted as converged, and the warning was the same as for a good pose.
3. **Is a minute too long for an overlap that's slightly too high?** Two even scans of a corridor,
   of a million points each, overlap by 0.8. With `stay_on_slides`, an overlap of 0.8 took 3
   seconds. One of 0.82 took 61 and didn't converge, for the same pose to within a millimetre.
   README.md only says that too low an overlap is slow.
4. **Should any of these gaps get a warning?** README.md names each, and each gave none.
   - Its bumpy ground, with a true overlap of 0.2 and the recommended range, ended 1.9 off.
   - 6,000 placeholders in each cloud that differ by 0.1 mm pinned that ground at the start, 7 cm
     off.
   - A corridor with an end wall, whose sections are 20 cm from the target's, was pulled 11 cm from
     the right start.
   - A corridor lost its slide with just two sections, or in 18 of 20 draws with a clump of 300
     strays in both clouds. A floor whose noise is a fifteenth of its width was certain in 19 of 20.
