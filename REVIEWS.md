# Reviews

## 2027-01-06, at 8b2de4c: no bug found
Everything was tried from a separate program that added the package with `stet add`.

- **Against an independent search in C:** 4,700 generated plates, open and closed, with strokes,
  specks, grids and noise. They had sides of 0, sides around each word and band, and long sides
  around 46,000, 65,536 and 131,072. Cutters ran from under a pixel to the largest Int, with many
  that only just fit, in unsorted and empty racks. Every distance, cut, run, count, picture, patch,
  pass and `TooFar` pixel agreed, as did the order of the patches.
- **Time:** seven patterns, a row and a column of ten million pixels, open and closed. Measuring took
  at most 0.25 s, a cutter 80 ms, and a plan 1.8 s.
- **Limits:** open plates of 46,000 square and of 1 by 2^31 were measured and cut, each in under a
  minute and about 9 GB. A distance of exactly 65,535 is accepted, and the next is refused. A width
  of 2^31 was only tried with no rows.
- **The rest:** missed pixels used as new lettering, an open plate and a plan held in constants,
  pictures with CR LF, blank lines or other symbols, the README's plates, the demo, and releasing a
  caller that says `must only panic explicitly`.

### For the owner to decide
These all do what the README says, but could hurt an engraver. The worst is first.

1. **A plan can be good enough with a whole stroke uncut.** On a closed plate of 1,000 by 24, the
   lettering is rows 0 to 20, a hairline in columns 20 to 979 of rows 22 and 23, and (500, 21), which
   joins them. `plan([1000, 50], 150, pixel_size: 50)` leaves all 1,920 pixels of the 48 mm hairline,
   which the 50 could cut, and is good enough. Depth is measured across what stays, as you asked.
   Should such a patch be a flaw?
2. **A safe cutter can be wider than its stroke.** On pixels of 0.05 mm, a 0.295 mm cutter is said to
   fit a 0.25 mm stroke, since a pixel is the point at its middle, as you settled. Should a caller be
   able to ask for a margin?
3. **An open plate's border can be called missed though a real cutter would clear it.** On a plate of
   1,000 square with a border of 63 pixels, `cut(6350, pixel_size: 50)` misses 198,544 of 236,124
   pixels. With 64 it misses none. The centre can't leave the bitmap, as you asked, so a finer cutter
   may be fitted for nothing. Should the centre be allowed off the plate?
4. **The two open questions in NOTES.md.** An open plate of 65,536 by 2 on which only (0, 0) stays is
   refused, with a clear message. One on which nothing stays, as when blank artwork is inverted, gets
   a good enough plan that clears the whole plate, with no warning.
