# Notes

## Open questions
- **Is a pixel that has to stay a point, or a whole square?** We assume the point at its middle, as
  the spec's distances do. So a cutter on a safe centre may go up to 0.71 of a pixel into the square,
  and a 3.175 mm cutter is said to fit a 3.15 mm stroke on pixels of 0.05 mm. Keeping clear of whole
  squares would rule that out, but would report a thin rim along many edges as missed.
- **Does the plate go on past the edge of the bitmap?** We assume that it does, and that it has to
  stay, since that can't spoil a plate. So the brute-force search that defines a distance covers the
  grid and the ring of pixels around it. If the bitmap is the whole plate and its letters are raised,
  that reports the plate's own corners as missed, though a real cutter could overhang them.
- **May a cutter just graze a pixel that has to stay?** We assume not. A pixel that's exactly one
  radius from the cutter's centre counts as cut. So a cutter that's exactly an even number of pixels
  wide can miss more of a square corner than one that's a pixel broader.

## Rules that must always hold
1. Every squared distance is the one that a brute-force search gives, with no rounding or overflow.
2. A cutter on a safe centre never touches material that has to stay, and no safe centre is left out.
3. The swept area never includes a pixel that's meant to stay.
4. Each lettering pixel is reported as cut or as missed, and never as both.
5. A pixel is reported as missed only if no safe position of the cutter covers it, and as cut only
   if one does.
6. Time grows in step with the pixel count, whatever the diameter.
