# Notes

## Open questions
None.

## Rules that must always hold
1. Every squared distance is the one that a brute-force search gives, with no rounding or overflow.
2. A cutter on a safe centre never touches material that has to stay, and no safe centre is left out.
3. The swept area never includes a pixel that's meant to stay.
4. Each lettering pixel is reported as cut or as missed, and never as both.
5. A cut reports a pixel as missed only if no safe position of the cutter covers it, and as cut only
   if one does.
6. Time grows in step with the pixel count, whatever the diameter. Apart from sorting the patches,
   so does a plan's time for each cutter, whatever the tolerance or the shapes.
7. No pass of a plan touches material that has to stay.
8. Each lettering pixel is cleared by exactly one pass, or lies in exactly one patch that's left.
9. No flaw that a plan leaves has a pixel that any cutter in the rack could safely reach.
10. A patch's depth is exact on every plate, and is compared with the tolerance with no rounding.

## Settled by the owner
- A pixel is the point at its middle, and not a whole square.
- The outside of the bitmap has to stay.
- A pixel that's exactly one radius from the cutter's centre is cut, so a cutter may not graze one
  that has to stay.
- `squared_distances` gives all the distances at once, without a copy.

## Patches and plans
- Missed pixels that touch, at a side or a corner, are one patch. One that touches no cut pixel is
  lost. Any other has a depth: the farthest that one of its pixels is from the nearest cut pixel, in
  a straight line.
- A patch is a flaw if it's lost, or if its depth times the pixel size is more than the tolerance.
- A plan tries each diameter once, broadest first. The cutter visits just those safe centres from
  which it covers a pixel of a flaw, as the flaws are when its turn begins. With no visits, it gets
  no pass.
- Callers who ask for neither patches nor a plan pay for neither, in time or in memory.
