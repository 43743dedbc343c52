# Notes

## Open questions
None.

## Rules that must always hold
1. Every squared distance is the one that a brute-force search gives, with no rounding or overflow.
2. A cutter on a safe centre never touches material that has to stay, and no safe centre is left out.
3. The swept area never includes a pixel that's meant to stay.
4. Each lettering pixel is reported as cut or as missed, and never as both.
5. A cut reports a pixel as missed only if no safe position of the cutter covers it, and as cut only
   if one does.
6. Time grows in step with the pixel count, whatever the diameter. Apart from sorting the patches,
   so does a plan's time for each cutter, whatever the tolerance or the shapes.
7. No pass of a plan touches material that has to stay.
8. Each lettering pixel is cleared by exactly one pass, or lies in exactly one patch that's left.
9. No flaw that a plan leaves has a pixel that any cutter in the rack could safely reach.
10. A patch's depth is exact on every plate, and is compared with the tolerance with no rounding.
11. Opening the edge never makes a cutter miss a pixel that it cuts on the closed plate.
12. A plan is good enough only if every pixel that it leaves has a way within the tolerance.
13. Adding a cutter to the rack, or opening the edge, never turns a good enough plan into one that
    isn't.

## Settled by the owner
- A pixel is the point at its middle, and not a whole square.
- The outside of the bitmap has to stay, unless the caller makes the plate open.
- A pixel that's exactly one radius from the cutter's centre is cut, so a cutter may not graze one
  that has to stay.
- `squared_distances` gives all the distances at once, without a copy.
- Where nothing stays on an open plate, each distance is `cutter.unbounded`, and any cutter clears it
  all.
- `Plate.open` refuses a plate if a pixel is more than 65,535 from all that stays.
- A cutter's centre has to be on a pixel of the bitmap, even on an open plate.
- What's been cut on the far side of a wall doesn't finish a patch.

## Open plates
- The outside is air on all four sides. A distance is to the nearest of the bitmap's own pixels that
  stay, and is still 0 for a place off the bitmap.
- A cutter may hang over by any amount.
- The air is never cut or missed, so it has no part in a patch's depth, or in whether it's lost.

## Patches and plans
- Missed pixels that touch, at a side or a corner, are one patch. One that touches no cut pixel is
  lost.
- A way to a missed pixel starts on any cut pixel, and steps over missed pixels only. A step to a side
  counts 10 tenths of a pixel. One to a corner counts 14, even between two pixels that stay.
- A patch that isn't lost has a depth, in whole tenths: the longest of the shortest ways to its pixels.
- A patch is a flaw if it's lost, or if its depth times the pixel size is more than ten times the
  tolerance.
- A plan tries each diameter once, broadest first. The cutter visits just those safe centres from
  which it covers a pixel of a flaw, as the flaws are when its turn begins. With no visits, it gets
  no pass.
- Callers who ask for neither patches nor a plan pay for neither, in time or in memory.
