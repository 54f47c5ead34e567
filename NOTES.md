# Notes

## Open questions about the spec
- **What is the overlap a share of?** It's taken as a share of the source, the cloud that moves. The
  requested number of pairs is that share of the source's points, rounded to the nearest whole
  number, with a half going up.
- **What is the trimmed error?** It's taken as the root mean square distance of the kept pairs, in the
  clouds' own unit.

## Rules that must always hold
1. My cloud is only ever turned and shifted. It's never mirrored, stretched or shrunk.
2. The pose that I get back never has a larger trimmed error than the one I started with.
3. I get exactly as many pairs as I asked for, and none of my points is counted twice.
4. No pair that was dropped is closer than one that was kept.
5. Each kept point is paired with its nearest counterpart, and the pairs and the error that I'm given
   are those of the pose that I'm given.
6. If my surface could slide or turn without the fit getting worse, I'm warned.
