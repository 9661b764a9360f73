# Notes

## Open questions
- **Does the weft always catch the edge thread?** The spec doesn't say. We take it that the weaver
  catches it by hand on every pass, so a weft span ends at the strip's edge and never crosses a seam.
- **How long is "overlong"?** The spec gives no number. Each strip may set its own, and otherwise a
  span of more than 5 threads or passes is warned of.
- **Is an offset woven in, or trimmed off?** We take it that the weaver starts that piece part of the
  way into its pattern, so an offset wastes no yarn and all pieces are equally long.

## Rules that must always hold
1. The color at every crossing is that of the thread on top: the warp thread if its frame is lifted
   on that pass, and otherwise the weft.
2. Every piece lies where I put it in the cloth, whole, and moved by just the offset that I gave.
3. Repeating, mirroring and interleaving never lose, add or misplace a thread.
4. The thread counts are exactly those of the expanded pattern, and I'm never told to buy less yarn
   than the cloth takes.
5. Every overlong span is warned of, on the face or the back, even where it crosses the join between
   repeats. No span is warned of that isn't in the pattern.
6. A weaver who follows the instructions makes the cloth in the picture.
