# Reviews

## 2027-01-06, at 8b2de4c: no bug found
Everything was tried from a separate program that added the package with `stet add`.

- **Against an independent search in C:** 4,700 generated plates, open and closed, with strokes,
  specks, grids and noise. They had sides of 0, sides around each word and band, and long sides
  around 46,000, 65,536 and 131,072. Cutters ran from under a pixel to the largest Int, with many
  that only just fit, in unsorted and empty racks. Every distance, cut, run, count, picture, patch,
  pass and `TooFar` pixel agreed, as did the order of the patches.
- **Time:** seven patterns, a row and a column of ten million pixels, open and closed. Measuring took
  at most 0.25 s, a cutter 80 ms, and a plan 1.8 s.
- **Limits:** open plates of 46,000 square and of 1 by 2^31 were measured and cut, each in under a
  minute and about 9 GB. A distance of exactly 65,535 is accepted, and the next is refused. A width
  of 2^31 was only tried with no rows.
- **The rest:** missed pixels used as new lettering, an open plate and a plan held in constants,
  pictures with CR LF, blank lines or other symbols, the README's plates, the demo, and releasing a
  caller that says `must only panic explicitly`.

### For the owner to decide
These all do what the README says, but could hurt an engraver. The worst is first.

1. **A plan can be good enough with a whole stroke uncut.** On a closed plate of 1,000 by 24, the
   lettering is rows 0 to 20, a hairline in columns 20 to 979 of rows 22 and 23, and (500, 21), which
   joins them. `plan([1000, 50], 150, pixel_size: 50)` leaves all 1,920 pixels of the 48 mm hairline,
   which the 50 could cut, and is good enough. Depth is measured across what stays, as you asked.
   Should such a patch be a flaw?
2. **A safe cutter can be wider than its stroke.** On pixels of 0.05 mm, a 0.295 mm cutter is said to
   fit a 0.25 mm stroke, since a pixel is the point at its middle, as you settled. Should a caller be
   able to ask for a margin?
3. **An open plate's border can be called missed though a real cutter would clear it.** On a plate of
   1,000 square with a border of 63 pixels, `cut(6350, pixel_size: 50)` misses 198,544 of 236,124
   pixels. With 64 it misses none. The centre can't leave the bitmap, as you asked, so a finer cutter
   may be fitted for nothing. Should the centre be allowed off the plate?
4. **The two open questions in NOTES.md.** An open plate of 65,536 by 2 on which only (0, 0) stays is
   refused, with a clear message. One on which nothing stays, as when blank artwork is inverted, gets
   a good enough plan that clears the whole plate, with no warning.

## 2027-01-07, at deb995d: no bug found
This review looked where the last one didn't, also from a separate program.

- **Real fonts, against a new search in C:** 400 small plates and six of ten million pixels, in DejaVu
  faces and several scripts. They were engraved and raised, open and closed, slanted and running off
  the edge, with racks of up to 30. Checksums of every distance, cut, patch and pass agreed.
- **Other builds:** those plates gave the same answers in a release, with `--dev`, `--min` and
  `--no-avx512`, and on one core. So did 40 of the small ones in JavaScript, and under valgrind, which
  found no memory error. Wasm and other machines weren't tried.
- **Several callers at once:** so did a plate on each core, plates in `tasks.isolated`, and one plate
  that all the cores cut.
- **A caller's functions, which aren't proved:** `filled_by` asks a function that edits its own state
  once for each pixel, in reading order. `each_run` works inside itself. A caller that uses both, and
  plans, releases with `must only panic explicitly`. `stet prove deps` passes in a caller's project.
- **Time:** twelve shapes aimed at the tiles and the sweep, such as shallow lines, arcs, rings and a
  maze, on plates from 218 to 400,000 wide. For ten million pixels, measuring took at most 0.3 s, a
  cutter 21 ms, and an open plan for six cutters 2.2 s. A rack of 100 took 15 s closed and 30 s open.
- **Limits:** peak memory on thin and wide plates was about what the README says. A closed plate of
  2^31 by 1 was cut correctly at its far end, in 6 s and 18 GB. One of 100,000 square with a single
  pixel of lettering ran out of memory on a machine of 24 GB, as the README warns that it may.
- **The rest:** the demo's two drawings, lengths and racks that aren't positive, places at the ends of
  an Int, a plan on 0 by 2^31, and pictures with a byte order mark or a lone CR.

### For the owner to decide
The last review's four points stand. This one also follows the rules, and is smaller than those.

5. **Adding a cutter, or opening the edge, can make a plan no longer good enough.** Depth is measured
   across what stays. So a flaw that no cutter can reach may be within tolerance only if a pixel of
   another patch is cut, and a plan skips that patch once a broader cutter has made it minor.
   - On the left plate, closed, `plan([2], 2)` is good enough. `plan([5, 2], 2)` isn't, and leaves a
     flaw of 3 pixels at (0, 5).
   - On the right one, `plan([5, 3], 3)` is good enough closed. Open, it leaves a flaw of 9 pixels.

   ```text
   .#####    ######..
   ######    ###.##..
   ######    ###.##..
   ######    ###.##..
   #.###.    ........
   #.###.
   ..###.
   ```

   An engraver might then fit a finer cutter for nothing. It's rare: 66 and 27 of 150,000 small random
   plates showed the two effects, and none of 832 single letters at a sign's size showed the first.
   Should depth be measured only through the lettering? That would also settle point 1.
