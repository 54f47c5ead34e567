# icp
This Stet package lays one 3D scan over another. You give it two clouds of points and a rough idea
of how they line up. It finds the *pose*, which is the rotation and shift that move one cloud (the
*source*) onto the other (the *target*). The clouds needn't share any points, and may overlap only
in part. It warns you when they can't determine the pose, as when a wall could slide along itself.

The method is trimmed iterative closest points. Each *round* pairs every point of the source with
the nearest point of the target, keeps the closest pairs, and moves the source to fit those.

## Aligning two scans
Add the package to your program with `stet add DIR scans/icp`, where DIR is this folder.

```stet
import scans/icp { Point, Pose }
import vectors { vec3 }

// Returns 81 by 81 points of bumpy ground, over 2 m from this x.
fn ground(from: F64) -> List<Point> {
  List.filled_by(81 * 81, i => {
    (x, y) = (from + F64(i / 81) / 40.0, F64(i % 81) / 40.0 - 1.0)
    vec3(x, y, 0.2 * (5.0 * x).sin() * (4.0 * y + 0.5).cos() + 0.15 * (4.0 * y + 3.0 * x).sin())
  })
}

fn main() {
  // The scans share half of their ground, and the source is 6 cm off along x and 4 cm along y.
  target = ground(-1.0)
  source = ground(0.0).map(point => point - vec3(0.06, 0.04, 0.0))

  // Start from no motion at all, and expect an overlap from 0.3 to 1.
  found = icp.align_between(source, target, Pose {}, 0.3, 1.0)
  if found.warning() is some(warning) { Console.print(warning) }

  aligned = source.map(point => found.pose.apply(point))
  shift = found.pose.shift
  Console.print("moved {aligned.size} points by {shift.x.to_fixed(3)} and {shift.y.to_fixed(3)}")
  Console.print("kept {found.pairs.size} pairs, an overlap of {found.overlap.to_fixed(3)}")
}
```
```text
moved 6561 points by 0.060 and 0.040
kept 3321 pairs, an overlap of 0.506
```

The *start* is your rough pose. It has to be near the truth, since the search only looks nearby.

The *overlap* is the share of the source that has a counterpart in the target, and it sets how many
pairs are kept. If you don't know it, **begin with a range of 0.3 to 1,** as above. If you do, call
`icp.align(source, target, start, overlap)` with an overlap that's a little under the truth.

The result's `error` is the root mean square distance of the kept pairs. Fewer pairs always fit more
closely, so a range chooses its number of pairs by a `score`, which weighs the error against the
overlap. Both functions also take [options](#options).

demo/main.stet aligns noisy scans, and shows a warning. Run it with
`stet build demo/main.stet -o tmp/demo && tmp/demo`.

## What to do about a warning
A scan of a flat floor fits just as well if you slide it along the floor, but not if you lift it. A
motion's *grip* is the share of it that goes across the surface, which is 0 for that slide and 1 for
that lift. The kept pairs *hold* a motion if its grip reaches the option `min_grip`, and is more
than the errors of a noisy or sparse scan could give it. A point *holds nothing* if it's left out of
that judgment.

A *free motion* is a slide or a turn that isn't held, so the pose along it is only a guess. A plane
has three, a sphere three, a cylinder two and a cone one.

**Check `found.warning()` before you use the pose.** It's none if there's nothing to warn of.
Otherwise it gives one or more of these reasons, each of which has a field in the result.
- **"It can slide" or "it can turn"** (`free_motions`). Scan something that would hold that motion,
  such as a corridor's end wall. If your start knows more about a slide than the scans do, as wheel
  odometry does, set the option [`stay_on_slides`](#staying-on-slides). For a clean scan of gentle
  slopes, lower `min_grip`.
- **"It was still moving after max_iterations rounds"** (`is_converged` is false). Raise
  `max_iterations`, or align again from the pose that you got. Check that your overlap isn't far too
  low.
- **"2000 of the pairs have the same source point,"** or some other number (`pile`). That point may
  be a placeholder, such as the (0, 0, 0) that some scanners give for a missed ray, and may have
  pinned the pose near the start. Leave it out of both clouds, and align again.
- **"The clouds may overlap less than the range allows"** (`may_overlap_less`). The lowest number of
  pairs in your range scored best. Lower the range's least, and align again.
- **"The pose is your start, uncorrected"** (`fell_back_to_start`). Staying on slides would have
  fitted worse than your start does. Use the start only if you trust it. Otherwise align without
  `stay_on_slides`, to see what the search would correct.

A pose can be wrong with no warning, so also read the [limits](#limits) for your kind of scan.

## What's proved
These are true of every call that returns, with floating-point rounding taken into account. **They
don't say that the pose is right, or that every free motion is found.** Those are only tested.
- A pose only turns and shifts your points, and never mirrors or scales them. Its matrix is
  orthonormal with a determinant of 1, to within 1e-12, and matches its quaternion.
- The pairs, the error, the overlap and the score all describe the pose that you get.
- You get the start itself, or a pose with a lower error than the start has with as many pairs. With
  `stay_on_slides`, the two errors may also be equal.
- The error, in a result or from `trimmed_error`, is the root mean square of the straight-line
  distances of the kept pairs.
- The number of pairs is the overlap times the source's size, rounded, or one that the range allows.
  No point of the source is in two of them.
- Each kept point is paired with a nearest point of the target, and no dropped point is closer to
  the target than a kept one.
- No number of pairs that the range allows would score better than your result, at its pose or at
  the start. Of those that tie at its pose, you get the largest.
- A range that allows one number of pairs gives the same result as that single overlap.
  `may_overlap_less` is true just if it allows several and the lowest is kept.
- With `max_iterations` of 0, the pose is the start, and doesn't count as converged.
- `stay_on_slides` changes neither `free_motions` nor `is_converged`. It keeps the rotation that the
  search found, unless it gives you the start itself. If no slide is reported, it changes nothing.
- If `fell_back_to_start` is true, you're staying on a reported slide, the search moved the pose,
  and you have the start. If the first two are so and it's false, you have the shifted pose.
- `align` and `align_between` refuse just the input that's listed under [Input](#input).
- `pile` is given just if the [rule for piles](#piles) says so, with the right point and size.
- You get a warning just if the result has one of the five reasons above.

## What's only tested
Every test and every limit comes from made-up scans. The package hasn't been tried on a real
scanner's data.
- The search finds the right pose and overlap, and says when it has converged. That's tested with
  noise, outliers, partial overlap, regular grids, long objects, gentle slopes and uneven density.
- The right motions are reported as free. That's an estimate, which is tested on shapes whose
  symmetry is known, in each of the kinds of scan below.
- `stay_on_slides` shifts only along the slides, ends where the start does along them, and gives the
  start only if it must.
- A rotation is the one that was asked for, and `then` and `inverse` combine poses correctly.
- A warning has the right words, and a refusal gives the right `Problem`.
- Of pairs that tie at the cutoff, the one that's earlier in the source is kept.
- A pair's `distance()` is right. The proofs are about its `squared_distance`.
- The same input always gives the same answer, on any number of cores.
- Every call returns, and its numbers are finite, for coordinates from 1e-320 to 1e98. The proofs
  about a range leave out any comparison with an error that isn't a number. Indexes and the like
  that aren't proved are checked at run time, and would panic.

## Limits
Read those for [every scan](#every-scan), and then any for [a range](#with-a-range),
[`stay_on_slides`](#with-stay_on_slides), [sparse or noisy scans](#sparse-or-noisy-scans),
[strays](#dust-rain-and-foliage), [scans in lines](#scans-in-lines-or-rings),
[repeated points](#meshes-and-repeated-frames), [placeholders](#placeholders) or
[depth cameras](#depth-cameras).

A free motion is *lost* if you aren't warned of it, and a reported one is *needless* if the real
shape would hold it. The limits are for the default `min_grip`.

### Every scan
- A start that's far off can end in the wrong place, and the only sign may be a large `error`.
- If the overlap is too high, points with no counterpart drag the pose off. At one and a half times
  the truth, a free motion is now and then lost too. If it's far too low, the search is slow and may
  not converge.
- With a `min_grip` of 0.05 or less, a curved shape or a corner now and then loses a free motion,
  and is left off along it. A scan with strays often does.
- Two scans of a million points take about 1.5 seconds on four cores. A range takes up to about
  three times as long as the right single overlap, or seven for a tiny overlap. If the points can
  slide, a poor start or slightly too high an overlap may take a minute or more.

From a nearby start, such as 10 cm off on a shape that's 1 or 2 m across, **a clean surface that's
aligned with itself comes back along every motion that isn't warned of,** however long it is and
whatever your `min_grip`. Besides the limits for `min_grip` and for lines, there are three
exceptions.
- A free motion that's left off can drag the others with it. That's usually by under a millimetre,
  and at worst by about the points' spacing.
- A shape with corners can stay a few points off along a motion whose grip is under 0.01.
- A view with rounded depths can stay a pixel off.

### With a range
The score can prefer a wrong pose, and nothing checks for that. It happens in three cases.
- **The least is far over the truth.** The lowest number needn't win then, so there may be no
  warning. Nor is there ever one because the highest number won.
- **A free motion lets one scan slide further onto the other.** The motion is warned of, and the
  overlap is too high. Slopes that only just hold can do the same.
- **The overlap is under about 0.2,** unless the scans share their points exactly. A sparse scan of
  gentle hills needs more than 0.2, even with the right single overlap.

Where two scans' lines don't coincide, the score can drop the points that would hold the pose, and
keep only what matches closely, such as a corridor's end wall. About one shape in lines in 20 then
gets needless motions. If you know that such scans overlap more than was found, raise the least.

### With `stay_on_slides`
Leave it off if your start is only a guess. It trusts every slide that's reported, so a needless one
undoes what the search rightly found in that direction. It goes in a straight line, and so can be
wrong on a bend. It can fall back to a start that's nearly right already, or to one that's askew and
so lies closer to the target's scan lines.

### Sparse or noisy scans
The target needs about 200 points, with noise under a seventieth of its width, and then about one
shape in 1,000 loses a motion. Near or past those limits, needless motions are much more common than
lost ones. A thin or many-sided shape can need 1,000 points or more. A tripod's scan has to be finer
where it's noisy, since steps of 4 degrees with 15 mm of noise can lose a corridor's slide.

A target that's too poor to judge gets no warning of its own. So a ball of 40 points, a floor in two
scan lines, or one whose noise is a fifteenth of its width can come back as certain. From noise of a
fortieth of its width, any cloud may be taken for a solid lump, and get no warning.

### Dust, rain and foliage
Trimming doesn't drop every stray point, since it may be near one of the other cloud's. So
**scattered points hold nothing, unless they're clearly denser than the surface,** as a bush is.
Thin foliage isn't, and even bushes or small crates may not lift the warning for level ground. If
under a fifth of the kept points are on a surface, the cloud is taken for a solid lump, and all of
it holds.

A free motion can still be lost in two cases.
- **There are too many strays.** An even scan may have one for every two points, if its noise is
  under a two-hundredth of its width. About one shape in 300 then loses a motion. A scan in lines
  may have one for every twenty. About one shape in 40 then does, mostly if its lines have thousands
  of points.
- **Both clouds have the same dense clump of strays.** That counts as something solid.

### Scans in lines or rings
Points alone can't always tell a profile scanner's lines from separate wires. So **three or more
lines of the target that run side by side in a row are samples of one surface,** and their spacing
holds nothing. Any other line is a wire, which holds in every direction but along itself. Lines run
side by side if their directions are within 30 degrees, and a row may bend by up to 50 degrees at a
line.

A free motion can be lost unless the lines meet three limits.
- **There are enough of them.** Each wall or other face needs three, so one or two sections of a
  corridor count as wires, and hold. A curved face needs a line for every 30 degrees that it turns,
  which is twelve along a pipe.
- **They're close enough.** The gap has to be under half the distance to any other part of the same
  section that runs the same way, such as the opposite wall or the next stair. That's 1.2 m for a
  bare corridor of 2.4 by 2.8 m.
- **They show as lines.** A line needs about ten points between corners, and the lines together have
  to span ten times its points' spacing. Its noise has to be under a thirtieth of the gap, and under
  fifteen times that spacing.

A scan that's at the edge of two limits at once, such as the coarsest lines with the most noise, can
lose a motion too. Stairs whose lines are twice as far apart as their points can lose their slide.
Three coarse sections of a corridor may get needless turns.

Within those limits, pairs that fix the pose get no warning for being scanned in lines, whether or
not the two scans' lines coincide. A kept point in the gap between two lines holds as it would on an
even scan. A dropped point holds nothing, nor does one that's past the last line or the lines' ends,
nor a bump that fits between two lines.

The search pulls the source's lines toward the target's, so **the pose can be off by up to about
half a gap across the lines, with no warning.** An end wall or a pole that this lifts off its
counterpart still holds. So does anything else that's less than a gap in front of one.

Three real wires in a row count as a surface too, as do three turns of a coil, or any wire that
winds into a row for much of its length. A pole in front of a wall whose lines run the same way may
be taken for part of the wall. It then holds less, or nothing once it's lifted. Each of those can
give a needless motion.

A spinning scanner's rings are lines, with the same limits. So 3 cm of noise can lose a tunnel's
motion where the rings are 9 cm apart. Rings that hardly reach the floor or the ceiling don't hold
the height, and the warning says so.

### Meshes and repeated frames
A mesh may list each corner several times, and a scanner that stands still may gather many frames.
**A spot counts once, however often the target has it, and whatever share of its spots is
repeated.** The other limits are for the spots, but strays that differ from frame to frame add up.
Points that are within about a tenth of the spacing around them are one spot, so the shape of an
object that tiny holds nothing.
- If only some spots are repeated, a free motion can be lost once their noise is over about a
  twenty-fifth of the spacing. For spots that have 20 to 1,000 repeats, that's a hundredth, and they
  mustn't have over nine tenths of the points. Any more repeats than that have to be exact.
- If they all are, one can be lost once the noise nears a tenth of the spacing. With rays 1 degree
  apart, 5 mm is safe for up to 100 frames, but 2 cm isn't for ten. Pass one frame of such a scan.

### Placeholders
Leave out the placeholders for missed rays, since those of the two clouds pair up. Only a
[pile](#piles) of them is warned of, so ones that differ slightly aren't caught. Even a few can pin
the pose with no warning, if they're far from the scan. At the center of a round target, many can
take minutes.

### Depth cameras
A depth camera rounds its depths, and so sees a slope as terraces. **If the target lies in three or
more perfectly flat layers, their steps count as noise,** and the terraces hold nothing, even if
they're real. That's so at any tilt, and the steps may be uneven, as whole disparities are. Steps
that are finer than the points' spacing are left as they are, since they hold too little to matter.

A free motion can still be lost if a step is over about a sixtieth of the shape's width. So it can
if the terraces are no longer flat and parallel, as when they've been smoothed, or views from
several places have been merged.

Perfectly flat sections count as layers too. So a source that has only a corridor's end wall, or
keeps only that, can lose the slides along the wall.

## Reference
### Input
A `Point` is a `vectors.Vec3<F64>`. A `Pose` is a `rotation` and then a `shift`, and has `apply`,
`then` and `inverse`. A `Rotation` comes from `identity`, `about`, `from_quaternion` or
`from_matrix`, and its `quaternion` and `matrix` are those of extra/space.

`align(source, target, start, overlap, options)` and
`align_between(source, target, start, least, most, options)` fail with a `Problem` in these cases.
- A cloud is empty.
- A coordinate of a point, or of the start's shift, isn't a number within ±1e100.
- The overlap, or an end of the range, isn't over 0 and at most 1, or keeps no pair.
- The least is over the most.
- An option is out of its range.

### Options
Pass any of these last, as in `Options { stay_on_slides: true }`.

| Option | Default | Range | What it does |
|-|-|-|-|
| `max_iterations` | 200 | | Each stage of the search has at most this many rounds. |
| `tolerance` | 1e-5 | 0 to 1 | A stage has converged once a round lowers the error by no more than this share. If the round changed the number of pairs, it goes by the score. |
| `min_grip` | 0.12 | 1e-6 to 1 | A motion with less grip is free. Lower it for clean scans of gentle slopes, which the search then follows too. Raise it for very noisy or sparse ones. |
| `precision` | 1e-6 | 0 to 1e100 | In the score, an error under this length counts as this, so that rounding doesn't choose among exact matches. Keep it under your scans' noise, since pairs are added for free until their error reaches it. |
| `stay_on_slides` | false | | Along each free slide, the source stays where the start puts it. |

### The result
Besides the fields for a warning, a result has the `pose`, the kept `pairs`, and their `error`,
`overlap` and `score`. The pairs come closest first, and each has a `source` index, a `target` index
and a `distance()`. `trimmed_error(source, target, pose, overlap)` gives the error of any pose.

The score for keeping the closest k of n points is their error, divided by (k / n) to the power 1.5.
Each end of a range is rounded to a number of pairs. Of those two and all between them, you get the
number with the lowest score at the pose that you get.

### Staying on slides
Along a free slide, the search goes wherever the error is least, which can be a metre or more from
the truth. `stay_on_slides` begins with that result. The *middle* is the mean of the source points
that it keeps, counting each pair once. The pose is shifted along its free slides, and in no other
direction, until the middle is as far along each as your start puts it. Free turns stay as they were
found, and the slides are still warned of. The pairs are chosen afresh, so the error is usually
higher, and a range may keep another number of them.

If the shifted pose would fit worse than your start, you get the start itself, and
`fell_back_to_start` is true. Worse means a larger error with as many pairs, or a higher score than
the best that your range allows at the start.

### Piles
A *pile* is a set of kept pairs whose source points have exactly the same coordinates, with -0 equal
to 0. The largest is given as `pile` if it has at least 20 pairs, and more than a twentieth of all
the kept pairs. It has a `point` in the source's coordinates, and a `size` in pairs. Of equally
large piles, you get the one whose point comes first in the source. Reporting a pile changes neither
the pose, the pairs, the error nor the free motions.
