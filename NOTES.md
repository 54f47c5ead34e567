# Notes

## Rules that must always hold
1. My cloud is only ever turned and shifted. It's never mirrored, stretched or shrunk.
2. The overlap that I'm given is that of my pairs. At that overlap, the trimmed error of my pose is
   exactly the error that I'm given, and is never larger than my start's.
3. I get exactly as many pairs as I asked for, or a number that my range allows, and none of my
   points is counted twice.
4. No pair that was dropped is closer than one that was kept.
5. Each kept point is paired with its nearest counterpart, and the pairs and the error that I'm
   given are those of the pose that I'm given.
6. If my surface could slide or turn, I'm told of that motion, within the limits that README.md
   gives. That's so whether it was scanned evenly or in lines, and despite strays, repeated points,
   rounded depths or too high an overlap.
7. If the pairs that the search kept fix the pose, I get no warning merely because they were scanned
   in lines, whether or not the two scans' lines coincide, within those same limits. Points that the
   search dropped hold nothing.
8. I get no warning only if there's no free motion, the search converged, no one point of my source
   has 20 or more of the kept pairs and over a twentieth of them, my number of pairs isn't the
   lowest of several that my range allows, and staying on slides didn't fall back to my start.
9. No number that my range allows scores better than my result, either at the pose that I get or at
   my start. Of those that tie at my pose, I get the largest.
10. A range that allows just one number gives the same answer as that single overlap.
11. With `stay_on_slides`, the middle ends as far along each free slide as my start puts it, up to
    rounding. The middle is the mean of the source points that I'd have kept without the option,
    counting each pair once.
12. With no free slide, `stay_on_slides` changes nothing in my result.
13. From a nearby start, a clean surface that's aligned with itself comes back along every motion
    that I'm not warned of, however long it is and whatever my `min_grip`, within the limits that
    README.md gives.
14. I'm told just when staying on slides gave me my start in place of the shifted pose. It does so
    whenever that pose would fit worse, since rules 2 and 9 have no exception.

## Other rules that a user would notice
- The number of pairs is the overlap's share of the source, rounded to the nearest whole number,
  with a half going up. The product is an F64, so 0.7 of 45 falls just short of 31.5, and gives 31.
- A least that's over the most is refused even if both round to the same number of pairs.
- Scores tie if they're the same F64, so rounding can part two that would tie on paper.
- The search goes on lowering an error that's under the precision, and hasn't converged while that
  error is still falling.
- Several points of the source may be paired with the same point of the target.
- A point that the source repeats counts every time in the pairs.
- Of pairs that are equally close, those that come first in the source are kept.
- The same input always gives the same answer, on any number of cores.
- With `max_iterations` of 0, the start comes back unchanged, with its pairs and free motions, and
  counts as not converged.
- With `stay_on_slides`, a shifted pose that fits exactly as well as the start wins over it.
- If the search only moved along free slides, the shifted pose is the start up to rounding. Rounding
  then decides which of the two I get, and so whether `fell_back_to_start` is true.
- The search also goes along a motion that has over about 0.6 of the grip that `min_grip` asks for,
  or 0.07 if that's less. So a pose can be right along a motion that's warned of.
- Free motions are judged from the target's surface at up to 1,000 of the kept pairs. A feature that
  holds only a percent or so of them doesn't lift the warning.
- A kept point that's more than a few of the target's spacings from its partner holds nothing,
  unless it's in a gap between scan lines, was lifted by their pull, or is among the fifth of those
  pairs that are closest to the surface.
- A point is in a gap if it has a line on each side, of which the nearer is in a row, and it's
  within an eighth of a gap or a few spacings from the plane through both.
- A point counts as lifted if it's over a face or a wire, about as far inside its edges as it's
  high, and no higher than the target's usual gap goes in that direction.
- Tight groups of points count as one spot each, if the target has 200 or more of them, of up to
  1,000 points. So do that many small objects that stand well apart, and their own shapes hold
  nothing. Fewer groups count so too if they're tiny beside the spacing of the points around them.
- Rows of lines count as a surface only if they have a third or more of the kept points that are on
  lines. Otherwise the points on all the lines hold as on wires.
- A strip or a pipe that's only about ten points across can count as a line.
- The rule for scan lines only affects the free motions. The search still goes for the least error,
  which tends to put the source's lines on top of the target's.
- The rule for strays only affects the free motions too. Something solid needs 24 of the judged
  pairs to count, and patches that are under 0.8 times as wide as a typical one on the surface.
- A target of under about 12 points counts as landmarks that hold in every direction, unless they
  lie in a plane or along a line.
- A motion is also free if its grip is no more than the errors in the target's normals could give
  it, whatever `min_grip` is. So a sparse cloud is warned of more readily.
- A cloud whose noise is a fortieth of its width or more, or a round one of a few dozen points, may
  be taken for a solid lump, and get no warning.
- Clouds near opposite ends of ±1e100 can give a shift beyond it, which `trimmed_error` refuses.
- Distances under about 1e-160 count as 0, since their squares underflow.
