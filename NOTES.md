# Notes

## Open questions
None.

## Rules that must always hold
1. Every squared distance is the one that a brute-force search gives, with no rounding or overflow.
2. No cutter touches material that has to stay, whether it's on a safe centre, in the area that a cut
   sweeps, or in a pass of a plan.
3. A cut leaves out no safe centre, and reports a pixel as cut just when the cutter covers it from one.
4. Each lettering pixel is reported exactly once. A cut has it as cut or as missed, and a plan has it
   in one pass or in one patch that's left.
5. A patch's depth is exact on every plate, and is compared with the tolerance with no rounding.
6. A plan is good enough only if every pixel that it leaves has a way within the tolerance.
7. No flaw that a plan leaves has a pixel that any cutter in the rack could safely reach.
8. Opening the edge never makes a cutter miss a pixel that it cuts on the closed plate. Neither that
   nor adding a cutter to the rack turns a good enough plan into one that isn't.
9. Time grows in step with the pixel count, whatever the diameter. Apart from sorting the patches,
   so does a plan's time for each cutter, whatever the tolerance or the shapes.

## Other rules
- `squared_distances` gives all the distances without copying them.
- Callers who ask for neither patches nor a plan pay for neither, in time or in memory.
