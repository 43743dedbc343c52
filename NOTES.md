# Notes

## Open questions
- **What's the distance on an open plate where nothing has to stay?** A search finds no pixel, and the
  ticket doesn't say. For now it's `cutter.unbounded`, which is 2^32 - 1 and is never a real squared
  distance. Any cutter is safe on every pixel, and cuts them all.
- **May an open plate be refused if a pixel is more than 65,535 from all that stays?** With no edge
  near, a squared distance can outgrow the 32 bits in which `squared_distances` gives it, and rule 1
  forbids cutting it off. For now `Plate.open` fails with `TooFar` for just such lettering. Lifting
  that would take a wider type for `squared_distances`.

## Rules that must always hold
1. Every squared distance is the one that a brute-force search gives, with no rounding or overflow.
2. A cutter on a safe centre never touches material that has to stay, and no safe centre is left out.
3. The swept area never includes a pixel that's meant to stay.
4. Each lettering pixel is reported as cut or as missed, and never as both.
5. A cut reports a pixel as missed only if no safe position of the cutter covers it, and as cut only
   if one does.
6. Time grows in step with the pixel count, whatever the diameter. Apart from sorting the patches,
   so does a plan's time for each cutter, whatever the tolerance or the shapes.
7. No pass of a plan touches material that has to stay.
8. Each lettering pixel is cleared by exactly one pass, or lies in exactly one patch that's left.
9. No flaw that a plan leaves has a pixel that any cutter in the rack could safely reach.
10. A patch's depth is exact on every plate, and is compared with the tolerance with no rounding.
11. Opening the edge never makes a cutter miss a pixel that it cuts on the closed plate.

## Settled by the owner
- A pixel is the point at its middle, and not a whole square.
- The outside of the bitmap has to stay, unless the caller makes the plate open.
- A pixel that's exactly one radius from the cutter's centre is cut, so a cutter may not graze one
  that has to stay.
- `squared_distances` gives all the distances at once, without a copy.

## Open plates
- The outside is air on all four sides. A distance is to the nearest of the bitmap's own pixels that
  stay, and is still 0 for a place off the bitmap.
- A cutter's centre has to be on a pixel of the bitmap, but the cutter may hang over by any amount.
- The air is never cut or missed, so it has no part in a patch's depth, or in whether it's lost.

## Patches and plans
- Missed pixels that touch, at a side or a corner, are one patch. One that touches no cut pixel is
  lost. Any other has a depth: the farthest that one of its pixels is from the nearest cut pixel, in
  a straight line.
- A patch is a flaw if it's lost, or if its depth times the pixel size is more than the tolerance.
- A plan tries each diameter once, broadest first. The cutter visits just those safe centres from
  which it covers a pixel of a flaw, as the flaws are when its turn begins. With no visits, it gets
  no pass.
- Callers who ask for neither patches nor a plan pay for neither, in time or in memory.
