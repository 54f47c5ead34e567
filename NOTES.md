# Notes

## Rules that must always hold
1. My cloud is only ever turned and shifted. It's never mirrored, stretched or shrunk.
2. The pairs, the overlap and the error that I'm given are exactly those of the pose that I'm given,
   with each kept point paired with its nearest counterpart. At that overlap, the error is never
   larger than my start's. No number of pairs that my range allows scores better, at my pose or at
   my start, and of those that tie at my pose, I get the largest.
3. I get exactly as many pairs as I asked for, or a number that my range allows. A range that allows
   just one gives the same answer as that single overlap.
4. None of my points is in two pairs, and no pair that was dropped is closer than one that was kept.
5. If my surface could slide or turn, I'm told of that motion, within the limits that README.md
   gives. That's so whether it was scanned evenly or in lines, and despite strays, repeated points,
   rounded depths or too high an overlap.
6. If the pairs that the search kept fix the pose, I get no warning merely because they were scanned
   in lines, whether or not the two scans' lines coincide, within those same limits. Points that the
   search dropped hold nothing.
7. From a nearby start, a clean surface that's aligned with itself comes back along every motion
   that I'm not warned of, however long it is and whatever my `min_grip`, within those same limits.
8. I get no warning only if there's no free motion, the search converged, no one point of my source
   has 20 or more of the kept pairs and over a twentieth of them, my number of pairs isn't the
   lowest of several that my range allows, and staying on slides didn't fall back to my start. It
   falls back whenever the shifted pose would fit worse, since rule 2 has no exception, and I'm told
   so just when it does.
9. With `stay_on_slides`, the middle ends as far along each free slide as my start puts it, up to
   rounding, and with no free slide nothing in my result changes. The middle is the mean of the
   source points that I'd have kept without the option, counting each pair once.

## Other rules that a user would notice
- In rounding an overlap to a number of pairs, a half goes up. The product is an F64, so 0.7 of 45
  falls just short of 31.5, and gives 31.
- A least that's over the most is refused even if both round to the same number of pairs.
- Scores tie if they're the same F64, so rounding can part two that would tie on paper.
- The search goes on lowering an error that's under the precision, and hasn't converged while that
  error is still falling.
- Several points of the source may be paired with the same point of the target.
- A point that the source repeats counts every time in the pairs.
- With `max_iterations` of 0, the free motions are judged at the start.
- With `stay_on_slides`, a shifted pose that fits exactly as well as the start wins over it. If the
  search only moved along free slides, the two are the same up to rounding. Rounding then decides
  which I get, and so whether `fell_back_to_start` is true.
- The search also goes along a motion that has over about 0.6 of the grip that `min_grip` asks for,
  or 0.07 if that's less. So a pose can be right along a motion that's warned of.
- Free motions are judged from the target's surface at up to 1,000 of the kept pairs. A feature that
  holds only a percent or so of them doesn't lift the warning.
- A kept point that's more than a few of the target's spacings from its partner holds nothing,
  unless it's in a gap between scan lines, was lifted by their pull, or is among the fifth of those
  pairs that are closest to the surface.
- A point is in a gap if it has a line on each side, of which the nearer is in a row, and it's
  within an eighth of a gap or a few spacings from the plane through both.
- A point counts as lifted if it's over a face or a wire, about as far inside its edges as it's
  high, and no higher than the target's usual gap goes in that direction.
- Tight groups of points count as one spot each, if the target has 200 or more of them, of up to
  1,000 points. So do that many small objects that stand well apart, and their own shapes hold
  nothing. Fewer groups count so too if they're tiny beside the spacing of the points around them.
- Rows of lines count as a surface only if they have a third or more of the kept points that are on
  lines. Otherwise the points on all the lines hold as on wires.
- A strip or a pipe that's only about ten points across can count as a line.
- To count as something solid, scattered points need 24 of the judged pairs, and patches that are
  under 0.8 times as wide as a typical one on the surface.
- A target of under about 12 points counts as landmarks that hold in every direction, unless they
  lie in a plane or along a line.
- Clouds near opposite ends of ±1e100 can give a shift beyond it, which `trimmed_error` refuses.
- Distances under about 1e-160 count as 0, since their squares underflow.
