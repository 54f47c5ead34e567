# icp
A Stet package that finds the rotation and shift that lay one 3D point cloud over another, by
trimmed iterative closest points. The clouds needn't share any sample points, and may overlap only
in part, by a share that you give or that it finds. It warns when the data can't determine the pose,
as when a wall could slide or a pipe could turn.

Add it to a program with `stet add DIR scans/icp`, where DIR is this folder.

```stet
import scans/icp { Pose, Rotation }
import vectors { vec3 }

fn main() {
  // Two scans of a bumpy floor. The second was turned by 0.2 radians and shifted.
  target = List.filled_by(2500, i => {
    (x, y) = (F64(i / 50) / 10.0, F64(i % 50) / 10.0)
    vec3(x, y, 0.5 * (2.0 * x).sin() * (1.5 * y).cos())
  })

  moved = Pose { rotation: Rotation.about(vec3(0.0, 0.0, 1.0), 0.2), shift: vec3(0.3, 0.0, 0.1) }
  source = target.map(point => moved.apply(point))

  // Start from no motion at all, and expect 90% of the source to have a counterpart.
  found = icp.align(source, target, Pose {}, 0.9)
  if found.warning() is some(warning) { Console.print(warning) }

  aligned = source.map(point => found.pose.apply(point))
  Console.print("turned {aligned.size} points by {found.pose.rotation.radians().to_fixed(3)}")
  Console.print("kept {found.pairs.size} pairs, with an error of {found.error.to_fixed(3)}")
}
```
```text
turned 2500 points by 0.200
kept 2250 pairs, with an error of 0.000
```
demo/main.stet aligns noisy scans that partly overlap, and shows a warning. Build and run it with
`stet build demo/main.stet -o tmp/demo && tmp/demo`.

## Using it
`align(source, target, start, overlap, options)` moves the source onto the target.
- **`start`** is a rough pose. The search is local, so a start that's far off can end in the wrong
  place, and the only sign of that may be a large `error`.
- **`overlap`** is the share of the source that has a counterpart, over 0 and up to 1. Put it a
  little under the truth. If it's too high, points with no counterpart drag the pose off, and if
  it's far too low, the search is slow and may not converge. At one and a half times the truth, a
  free motion is now and then lost too. If you don't know it, give a range (see below).
- **Leave out placeholders,** such as the (0, 0, 0) that some scanners give for a missed ray. Those
  of the two clouds pair up, and many of them can pin the pose near the start. The warning tells
  you of that if they make a pile (see below). Even a few can pin it with no warning, if they're far
  from the scan. At the center of a round target, many can take minutes.

| The result has | Which is |
|-|-|
| `pose` | A `rotation` and then a `shift`. It has `apply`, `then` and `inverse`. |
| `pairs` | The kept pairs, closest first. Each has a `source` index, a `target` index and a `distance()`. |
| `error` | The root mean square distance of those pairs. `trimmed_error` gives it for any other pose. |
| `overlap` | The share of the source's points that are in those pairs. |
| `score` | The error weighed against the overlap, so that different overlaps compare (see below). Lower is better. |
| `free_motions` | Each `:slide` or `:turn` that the search's kept pairs can't determine. A plane has three, a sphere three, a cylinder two and a cone one. |
| `is_converged` | False if the score, or the error of as many pairs, was still falling when the rounds ran out. |
| `pile` | A `point` of the source that many of the kept pairs have, and its `size` in pairs. It's none if there's no such point. |
| `may_overlap_less` | True if a range allowed several numbers of pairs, and the lowest won. |
| `fell_back_to_start` | True if the search moved the pose, but `stay_on_slides` gave your start in its place (see below). |
| `warning()` | The last five in words, or none if there's nothing to warn of. Check it before you use the pose. |

| Option | Default | What it sets |
|-|-|-|
| `max_iterations` | 200 | The most rounds in each stage of the search. |
| `tolerance` | 1e-5 | A stage ends once a round lowers the error by no more than this share. If the round changed the number of pairs, it goes by the score. |
| `min_grip` | 0.12 | A motion is free if less than this share of it goes across the surface. Lower it for clean scans of gentle slopes, which the search then follows too, and raise it for very noisy or sparse ones. The limits below are for the default. At 0.05 or less, a curved shape or a corner now and then loses a free motion, and is left off along it. A scan with strays often does. |
| `precision` | 1e-6 | In the score, an error under this counts as this. It's a length, from 0 to 1e100. |
| `stay_on_slides` | false | Along each free slide, the source stays where `start` puts it (see below). |

A point is a `vectors.Vec3<F64>`. A `Rotation` comes from `identity`, `about`, `from_quaternion` or
`from_matrix`, and its `quaternion` and `matrix` are those of extra/space. `align` fails with a
`Problem` for an empty cloud, a coordinate of a point or of the start's shift that isn't a number
within ±1e100, an overlap that keeps no pair, or an overlap or option that's out of range.
`tolerance` may be from 0 to 1, `min_grip` from 1e-6 to 1, and `precision` from 0 to 1e100.

## How right the pose is
**From a nearby start, a clean surface that's aligned with itself comes back along every motion
that isn't warned of,** however long it is and whatever your `min_grip`. That was tried from about
10 cm off on shapes of 1 or 2 m across and up to 2 km long, and on slopes down to one in a thousand.
Apart from the limits for `min_grip` and for lines:
- A free motion that's left off can drag the others with it, since the points no longer meet their
  own. That's usually by under a millimetre, and at worst by about their spacing.
- A shape with corners can stay a few points off along a motion whose grip is under 0.01.
- A view with rounded depths can stay a pixel off.

## Finding the overlap
`align_between(source, target, start, least, most, options)` finds the overlap along with the pose.
**Begin with a range of 0.3 to 1.**

```stet
import scans/icp { Point, Pose }
import vectors { vec3 }

// Returns 81 by 81 points of bumpy ground, over 2 m from this x.
fn ground(from: F64) -> List<Point> {
  List.filled_by(81 * 81, i => {
    (x, y) = (from + F64(i / 81) / 40.0, F64(i % 81) / 40.0 - 1.0)
    vec3(x, y, 0.2 * (5.0 * x).sin() * (4.0 * y + 0.5).cos() + 0.15 * (4.0 * y + 3.0 * x).sin())
  })
}

fn main() {
  source = ground(0.0).map(point => point - vec3(0.06, 0.04, 0.0))
  found = icp.align_between(source, ground(-1.0), Pose {}, 0.3, 1.0)
  if found.warning() is some(warning) { Console.print(warning) }

  Console.print("shifted by {found.pose.shift.x.to_fixed(3)} and {found.pose.shift.y.to_fixed(3)}")
  Console.print("kept {found.pairs.size} pairs, an overlap of {found.overlap.to_fixed(3)}")
}
```
```text
shifted by 0.060 and 0.040
kept 3321 pairs, an overlap of 0.506
```

Each end is rounded to a number of pairs, and those two and all between them are allowed. An end is
refused where a single overlap would be, and so is a least that's over the most.

**The score for keeping the closest k of n points is their error, divided by (k / n) to the power
1.5. You get the allowed number with the lowest score at the pose that you get,** and the largest of
any that tie. An error under `precision` counts as the precision there, so that rounding doesn't
choose among exact matches. Keep it under your scans' noise, since pairs are added for free until
their error reaches it.

If the range allows several numbers and the lowest wins, the warning says that the clouds may
overlap less. There's no such warning for the highest.

From rough starts, a range of 0.3 to 1 found the pose about as often as the right overlap did. But
**the score can prefer a wrong pose,** and nothing checks for that. It happens if:
- **The least is far over the truth.** The lowest number needn't win then, so there may be no
  warning.
- **A free motion lets one scan slide further onto the other.** The motion is warned of, and the
  overlap is too high. Slopes that only just hold can do the same.
- **The overlap is small.** The table has how many of 30 trials were right to within 3 cm, on the
  ground above, with a range of 0.03 to 1 and a start that was 6 degrees and about 10 cm off. On
  gentler hills, a sparse scan was never right at 0.2, and seldom with the right single overlap.

| The scans | 0.05 | 0.1 | 0.15 | 0.2 |
|-|-|-|-|-|
| Share their points exactly | 30 | 30 | 30 | 30 |
| Are grids of 64 and 81 on a side | 0 | 0 | 17 | 30 |
| Have 20,000 random points, with 2 mm of noise | 0 | 0 | 19 | 30 |

The free motions are those of the kept pairs, as for a single overlap of that size. **Where two
scans' lines don't coincide, the score can drop the points that would hold the pose,** and keep only
what matches closely, such as a corridor's end wall. The warning then has motions that the whole
scan wouldn't, as it did for about one drawn shape in lines in 20. If you know that such scans
overlap more than was found, raise the least.

## Staying on slides
Along a free slide, the search goes wherever the error is least, which can be a metre or more from
the truth. **Set `stay_on_slides` if your start knows more about that direction than the scans do,**
as wheel odometry does in a corridor. It works with a single overlap and with a range:
`icp.align(source, target, start, 0.9, Options { stay_on_slides: true })`.

It begins with the result that you'd get without it. The *middle* is the mean of the source points
that this keeps, counting each pair once. The pose is shifted along its free slides, and in no other
direction, until the middle is as far along each as your start puts it. The rotation isn't changed,
so free turns stay as they were found. With no free slide, the option changes nothing.

`free_motions` and `is_converged` are as without the option, so the slides are still warned of. The
rest describes the pose that you get. So the error is usually higher, and a range may keep another
number of pairs.

**If the shifted pose would fit worse than your start, you get the start itself,** uncorrected.
`fell_back_to_start` is then true, and the warning says so after its other reasons. It's false if
the search never moved the pose. Worse means a larger error with as many pairs, or a higher score
than the best that your range allows at the start. It can happen if the start is nearly right
already, or if it's askew and so lies closer to the target's scan lines. In 600 drawn corridors with
5 mm of noise, 21 gave the start. The rest were right to within 5 mm, and up to 2 m off without the
option.

Leave it off if your start is only a guess. It trusts every slide that's reported, so a needless one
undoes what the search rightly found in that direction. It goes in a straight line, and so can be
wrong on a bend.

## Scans in lines
A profile scanner records a surface as lines with wide gaps between them. Points alone can't always
tell those from separate wires, so the warning goes by one rule: **three or more lines of the target
that run side by side in a row are samples of one surface,** and their spacing holds nothing. Any
other line is a wire, which holds in every direction but along itself. Lines run side by side if
their directions are within 30 degrees, and a row may bend by up to 50 degrees at a line.

Where it's in doubt, that warns. Three real wires in a row, or three turns of a coil, count as a
surface too, and so does any wire that winds into a row for much of its length. A pole in front of a
wall whose lines run the same way may be taken for part of the wall's row. It then holds less, and
there may be a needless motion.

A free motion can still be lost if the lines are:
- **Too few.** Each wall or other face needs three. So one or two sections of a corridor count as
  wires, and hold. A curved face needs a line for every 30 degrees that it turns, which is twelve
  along a pipe.
- **Too far apart.** The gap has to be under half the distance to any other part of the same section
  that runs the same way, such as the opposite wall or the next stair. That's 1.2 m for a bare
  corridor of 2.4 by 2.8 m. Wider gaps often work, but can't be relied on.
- **Too coarse or noisy to show as lines.** A line needs about ten points between corners, and the
  lines together have to span ten times its points' spacing. Its noise has to be under a thirtieth
  of the gap, and under fifteen times that spacing.

A scan that's at the edge of two of those at once, such as the coarsest lines with the most noise,
can lose a motion too. Three coarse sections of a corridor may get turns as well as their slide.
Stairs whose lines are twice as far apart as their points can lose their slide.

Within those limits, if the pairs that the search kept fix the pose, there's no warning for their
being scanned in lines, whether or not the two scans' lines coincide. Points that it dropped hold
nothing. A kept point in the gap between two lines holds as it would on an even scan, and one that's
past the last line or the lines' ends holds nothing. A bump that fits between two lines isn't seen,
and so holds nothing either.

The search pulls the source's lines toward the target's, so **the pose can be off by up to about
half a gap across the lines, with no warning.** An end wall or a pole that this lifts off its
counterpart still holds. So does anything else that's less than a gap in front of one. A pole that's
taken for part of a row holds nothing once it's lifted.

A spinning scanner's rings are lines too, with the same limits. So 3 cm of noise can lose a tunnel's
motion where the rings are 9 cm apart. Rings that hardly reach the floor or the ceiling don't hold
the height, and the warning says so.

## Strays, noise and sparse scans
Trimming doesn't drop every stray, such as dust or rain, since it may be near one of the other
cloud's. So **scattered points hold nothing, unless they're clearly denser than the surface,** as a
bush is. Thin foliage isn't, so ground with only that on it can slide. If under a fifth of the kept
points are on a surface, the cloud is taken for a solid lump, and all of it holds. Bushes or small
crates that stand on level ground may not lift its warning.

A free motion can still be lost if there are:
- **Too many strays.** Up to one for every two points of an even scan is safe, apart from about one
  shape in 300, if the noise is under a two-hundredth of the shape's width. For a scan in lines, the
  limit is one for every twenty, and there about one shape in 40 loses a motion, mostly if its lines
  have thousands of points. A corridor of 10 by 2.4 by 2.8 m, with 3,000 points and 5 mm of noise,
  kept its slide in every draw with up to 3,000 strays.
- **Strays in a dense clump** that's in both clouds. That counts as something solid.
- **Too few or noisy points.** The target needs about 200, with noise under a seventieth of its
  width, and then about one shape in 1,000 loses a motion. Near or past those limits, needless
  motions are much more common than lost ones. A tripod's scan has to be finer where it's noisy: one
  in steps of 4 degrees, with 15 mm of noise, lost a corridor's slide once in eight draws. A thin
  or many-sided shape can need 1,000 points or more.

A target that's too poor to judge gets no warning of its own. So a ball of 40 points, a floor in two
scan lines, or one whose noise is a fifteenth of its width can come back as certain.

## Repeated points
**A spot counts once, however often the target has it, and whatever share of its spots is
repeated.** So a mesh may list each corner several times, and a scanner that stands still may gather
many frames. The limits above are for the spots, and strays that differ from frame to frame add up.

Points alone can't tell a repeat from a tiny object, so the warning goes by one rule: **points that
are within about a tenth of the spacing around them are one spot.** Where it's in doubt, that warns,
since so tiny an object's own shape then holds nothing.

If only some spots are repeated, a free motion can still be lost once their noise is over about a
twenty-fifth of the spacing. For spots that have 20 to 1,000 repeats, that's a hundredth, and they
mustn't have over nine tenths of the points. Any more repeats than that have to be exact.

If they all are, one can be lost once the frames' noise nears a tenth of the spots' spacing, so
that they run together. With rays 1 degree apart, 5 mm of noise lost no motion in up to 100 frames.
With 2 cm and ten frames or more, a third of the scans lost one. Pass a single frame of such a scan.

## Placeholders
Points alone can't say what is a placeholder, so the warning goes by one rule. A *pile* is a set of
kept pairs whose source points have exactly the same coordinates, with -0 equal to 0. **If the
largest pile has at least 20 pairs, and more than a twentieth of all the kept pairs, it's given as
`pile`,** with its point in the source's coordinates. Of equally large piles, that's the one whose
point comes first in the source. Pairs that were dropped don't count.

A pile isn't refused, and changes neither the pose, the pairs, the error nor the free motions. So
leave the point out and align again. Placeholders that differ slightly aren't caught.

## Rounded depths
A depth camera rounds its depths, and so sees a slope as terraces. **If the target lies in three or
more perfectly flat layers, their steps count as noise,** and the terraces hold nothing. That's so
at any tilt, and the steps may be uneven, as whole disparities are. Where it's in doubt, that warns,
since real terraces count as noise too. Steps that are finer than the points' spacing are left as
they are, since they hold too little to matter at the default `min_grip`.

A free motion can still be lost if a step is over about a sixtieth of the shape's width. So it can
if the terraces are no longer flat and parallel, as when they've been smoothed, or views from
several places have been merged.

Perfectly flat sections count as layers too. So a source that has only a corridor's end wall, or
keeps only that, can lose the slides along the wall.

## How it works
Each round pairs the points through a k-d tree, keeps the closest pairs, and solves for the best
rigid motion. That can get caught between the target's samples, so the points are then allowed to
glide along its surface, and the better outcome wins. A large source is first aligned by a sample.
Two scans of a million points take about 1.5 seconds on four cores (test/large_scans.stet).

With a range, each round keeps the number of pairs that scores best. That alone can trim away the
walls that would correct the pose. So the search first tries twelve fixed overlaps across the range
on a small sample, then twelve just above the winner's, and goes on from the best. A million points
took up to about three times as long as with the right single overlap, and usually under twice. The
exception was an exact overlap of half a percent, which took 1.4 seconds in place of 0.2.

A million points that can slide may take a minute or more, from a poor start or with slightly too
high an overlap.

## What's proved
These hold for every call that returns, with floating-point rounding taken into account. **They
don't say that the pose is right, or that every free motion is found.** Those are only tested.
- A pose only turns and shifts your points, and never mirrors or scales them. Its matrix is
  orthonormal with a determinant of 1, to within 1e-12, and matches its quaternion.
- The pairs, the error, the overlap and the score all describe the pose that you get.
- You get the start itself, or a pose with a lower error than the start has with as many pairs. With
  `stay_on_slides`, the two errors may also be equal.
- The error, in a result or from `trimmed_error`, is the root mean square of the straight-line
  distances of the kept pairs.
- The number of pairs is the overlap times the source's size, rounded, or one that the range allows.
  No point of the source is in two of them.
- Each kept point is paired with a nearest point of the target, and no dropped point is closer to
  the target than a kept one.
- No number of pairs that the range allows would score better than your result, at its pose or at
  the start. Of those that tie at its pose, you get the largest.
- A range that allows one number of pairs gives the same result as that single overlap.
  `may_overlap_less` is true just if it allows several and the lowest is kept.
- With `max_iterations` of 0, the pose is the start, and doesn't count as converged.
- `stay_on_slides` changes neither `free_motions` nor `is_converged`. It keeps the rotation that the
  search found, unless it gives you the start itself. If no slide is reported, it changes nothing.
- If `fell_back_to_start` is true, you're staying on a reported slide, the search moved the pose,
  and you have the start. If the first two hold and it's false, you have the shifted pose.
- `align` and `align_between` refuse just the input that's listed under "Using it", and a least
  that's over the most.
- `pile` is given just if the rule for placeholders says so, with the right point and size.
- You get a warning just if the result reports a free motion, a pile, `may_overlap_less`,
  `fell_back_to_start` or a search that didn't converge.

## What's only tested
- That the search finds the right pose and overlap, and when it counts as converged. Returning the
  start would satisfy the proofs, so it's tested on made-up scans with noise, outliers, partial
  overlap, regular grids, long objects, gentle slopes and a tripod's uneven density. It hasn't been
  tried on a real scanner's data.
- Which motions are free. That's an estimate, tested on drawn scans of eleven shapes, and of ten of
  them in lines or with strays. It's also tested on drawn corridors, on six sites as a tripod and a
  spinning scanner see them, at the edges of the limits for lines, with lines that don't coincide,
  and with repeated points, rounded depths or too high an overlap. test/depth_views.stet has a depth
  camera's full-size views. Every limit and rate above was measured on made-up scans.
- That `stay_on_slides` shifts only along the slides, puts the middle where the start does, and
  gives the start only if it must. That's compared with a plain version on drawn clouds.
- That a rotation is the one that was asked for, and that `then` and `inverse` combine poses
  correctly. The proofs only say that the result is a proper rotation.
- The warning's words, which `Problem` a refusal gives, and that a tie at the cutoff goes to the
  earlier point.
- A pair's `distance()`. The proofs are about its `squared_distance`.
- That the answer is the same on any number of cores. test/any_cores.stet compares all of the
  machine's with three, two and one.
- That every call returns, and that its numbers are finite, from coordinates of 1e-320 to 1e98.
  The proofs about a range leave out any comparison with an error that isn't a number.
  Indexes and the like that aren't proved are checked at run time, and would panic.
