# cutter
A round cutter can't reach into sharp corners or thin strokes. This Stet package shows a sign
engraver what it would leave uncut, before a plate is spoiled. Give it a bitmap of lettering and a
rack of cutters, and it plans which of them to fit and where to send each, and says whether the
result is good enough.

## Plan a job
Add the package to your project with `stet add PATH/TO/THIS/FOLDER signs/cutter`. Then save this as
src/main.stet, and run it with `stet run src/main.stet`.

```stet
import signs/cutter { Bitmap, Plate }

// All lengths are in micrometres.
const pixel_size = 50
const rack = [6350, 3175, 1000]
const tolerance = 250

// A letter L with a stem of 8 mm and a foot of 2 mm, and then a full stop of 0.8 mm.
fn is_lettering(x: Int, y: Int) -> Bool {
  is_stem = 100 <= x < 260 and 100 <= y < 900
  is_foot = 100 <= x < 600 and 860 <= y < 900
  is_stop = 680 <= x < 696 and 884 <= y < 900
  is_stem or is_foot or is_stop
}

fn main() {
  lettering = Bitmap.filled_by(800, 1000, is_lettering)  // The plate is 40 by 50 mm.
  plan = Plate.new(lettering).plan(rack, tolerance, pixel_size)
  for pass in plan.passes {
    Console.print("The {pass.diameter} µm cutter clears {pass.clears.count()} pixels.")
  }

  for patch in plan.patches {
    if patch.is_flaw(tolerance, pixel_size) {
      spot = patch.worst_spot
      Console.print("A flaw of {patch.count} pixels is left at ({spot.x}, {spot.y}).")
    }
  }

  Console.print("Good enough: {plan.is_good_enough}")
}
```
```text
The 6350 µm cutter clears 124516 pixels.
The 3175 µm cutter clears 2704 pixels.
The 1000 µm cutter clears 14225 pixels.
A flaw of 256 pixels is left at (680, 884).
Good enough: false
```

The full stop is too small for any of these cutters, so the job needs a finer one. To see pictures
of a whole sign, run `stet run demo/main.stet` in this folder, and open oak.svg and plan.svg.

## The calls
A set pixel is lettering, which is to be cut away, and every other pixel has to stay. (0, 0) is at
the top left. Diameters, tolerances and pixel sizes are whole numbers in any one unit.

| Call | What it gives |
|-|-|
| `Bitmap.filled_by(width, height, (x, y) => …)` | A bitmap from any source, as in `gray[y * width + x] < 128`. `Bitmap.parse` reads rows of `#` and `.`, and `Bitmap.new` is blank. |
| `bitmap.has(x, y)`, `count()`, `each_run(y, (from, to) => …)` | The pixels that are set. Runs are the quick way to visit many. |
| `bitmap.inverted()`, `a.without(b)`, `a == b` | The background, the difference of two bitmaps, and whether they're equal |
| `Plate.new(lettering)`, `Plate.open(lettering)` | A closed or an open plate, which is measured once for all cutters. `is_open()` says which. |
| `plate.squared_distance(x, y)`, `squared_distances()` | The squared distance in pixels to the nearest that has to stay, for one pixel or for all, row by row. It's 0 off the bitmap. |
| `plate.cut(diameter, pixel_size: 1)` | One cutter's safe `centres`, and the bitmaps of what's `swept` and `missed` |
| `cut.patches()`, `cut.picture()` | What's missed, as patches, or as text in which `#` is cut, `x` is missed and `.` stays |
| `patch.is_lost()`, `is_flaw(tolerance, pixel_size)` | Whether it touches nothing that's cut, and whether it matters |
| `plate.plan(rack, tolerance, pixel_size: 1)` | The `passes`, the bitmaps `cut`, `left` and `flaws`, the `patches` that are left, and `is_good_enough` |

**Patches.** Missed pixels that touch, at a side or a corner, are one patch. It has a `count`, a
`worst_spot`, and a box from `top_left` to `bottom_right` that includes both.
- A patch that touches no cut pixel is *lost*. Its `depth_in_tenths` is none, and its worst spot is
  its first pixel in reading order.
- A *way* leads from any cut pixel over missed pixels only. A step to a side counts 10 tenths of a
  pixel, and one to a corner counts 14, even between two pixels that stay. With nothing in between,
  that's from about 1% less to 8% more than the straight line.
- The *depth* of a patch that isn't lost is the longest of the shortest ways to its pixels, and its
  worst spot is where that way ends, or the first such pixel in reading order.
- A patch is a *flaw* if it's lost, or if its depth times the pixel size is more than ten times the
  tolerance.
- Lost patches are listed first, and then the deepest. Ties go by worst spot, in reading order.

**Plans.** A plan tries each diameter once, broadest first. A cutter `visits` the safe centres from
which it covers a pixel of a flaw, as the flaws are when its turn begins. It `clears` all that it
covers from those and is still uncut, and gets no pass if it has no visits. The plan is good enough
if it leaves no flaw, though it may leave shallow patches that a finer cutter could reach.

**Open plates.** On a closed plate, everything outside the bitmap has to stay. For raised letters,
`Plate.open(letters.inverted())` makes the outside air on all four sides, so a cutter may hang over
the edge by any amount. The air is never cut or missed, and has no part in a patch. Every bitmap
that comes back is still the size of the lettering.

## Limits
- **A pixel counts as the point at its middle.** A cutter is centred on a pixel, and covers those at
  most half its diameter away. So a cutter of exactly 4 pixels doesn't fit a stroke of 4, and one of
  5.9 fits a stroke of 5. **A safe cutter may go up to 0.71 of a pixel into what has to stay,** so
  use pixels that are smaller than your tolerance.
- A finer cutter may miss more pixels than a broader one. In a square pocket, one of 14 pixels
  misses 76, and one of 15 misses 48. Likewise, opening a plate may change which shallow patches a
  plan leaves.
- **A cutter's centre has to be on the bitmap,** even on an open plate. So it doesn't fit a straight
  border that's no wider than its radius.
- `Plate.open` fails with `TooFar`, which names the pixel, if one is more than 65,535 pixels from
  all that stays. That can't happen if both sides are at most 46,000.
- If nothing has to stay on an open plate, any cutter clears it all, and each squared distance is
  `cutter.unbounded`. That's 2^32 - 1, which no real one can be.
- On a blank plate every distance is 0, and nothing is cut or missed.
- A bitmap's long side can be from 0 to 2^31 pixels, and its short side from 0 to 131,070. Any other
  size fails with `BadSize`, and a picture that can't be read fails with `BadPicture`.
- It's a caller's mistake, and panics, to pass a length that isn't positive, a negative tolerance, a
  row outside the bitmap to `each_run`, or a bitmap of another size to `without`.
- About 170 checks, such as those on sums and indexes, still run. So a program that says
  `must not panic` can't release with this package, but `must only panic explicitly` works.

## Time and memory
Time grows in step with the pixel count, whatever the diameter, apart from sorting the patches.
These times are for ten million pixels on four cores, from the programs in bench/.

| Job | A sign | The slowest known |
|-|-:|-:|
| Measuring a closed plate | 5 ms | 0.2 s, on a single column |
| Measuring an open plate | 0.15 s | 0.4 s, on noise |
| Trying one cutter | 1 ms | 0.1 s, on a single column |
| Planning for six cutters | 0.1 s, or 0.7 s if it's open | 4 to 5 s, on dense noise |

A plate keeps a little over 4 bytes for each pixel, and a cut keeps about 3 bits at most. Large
blank areas above and below the lettering take no memory, though the system has to be able to
reserve it. Measuring briefly takes up to 16 bytes for each pixel if the plate is only a few rows
tall, and an open plate takes a bit for each pixel and about 40 bytes for each column.

Patches and plans cost nothing until you ask for them. Finding patches briefly takes about 80 bytes
for each run of missed pixels, up to 144 for each patch, 8 for each pixel near a missed one, and
queues that grow with the length of the cut's edge. A plan also measures a second plate for each
cutter, one at a time.

## What's proved, and what's only tested
These are proved for every bitmap and cutter, on closed and open plates:
- Each squared distance is the one that a brute-force search gives. `Plate.open` fails just when
  something has to stay, and a pixel is more than 65,535 from all that does.
- A pixel is in `centres` just when a cutter there covers nothing that has to stay, and in `swept`
  just when a cutter on one of those covers it. Each lettering pixel is either swept or missed, and
  no other pixel is either.
- A cutter cuts every pixel on an open plate that it cuts on the closed one.
- Each pixel that's missed or left lies in exactly one patch, with all that touch it, and each patch
  is joined up. A patch is lost just when it touches no cut pixel. Any other has exactly the depth
  and worst spot that are described above, and `is_flaw` compares that depth with no rounding.
- Each pass is by a cutter in the rack, visits only safe centres, and clears only pixels that it
  covers from them. Each lettering pixel is cleared by exactly one pass or is left, and no other
  pixel is.
- A plan's `flaws` are the pixels of the flaws that it leaves, and no cutter in the rack could
  safely reach any of them. It's good enough just when there are none, which is just when every
  pixel that it leaves has a way within the tolerance.
- Adding cutters to the rack, or opening the edge, never turns a good enough plan into one that
  isn't.
- `Bitmap.new`, `parse`, `inverted`, `without` and `==` give the right answers, and the first two
  refuse only what they should. A plate keeps the lettering that it was given.
- Measuring, cutting, listing patches and planning always end, and no sum overflows and no index is
  out of range.

The proofs speak of the pixels that `has` reports, as points. They suppose that memory and the stack
don't run out, and that work on several cores gives a plain loop's result. They don't cover your own
calls of `filled_by` and `each_run`, which run a function of yours.

These are only tested:
- Time is linear, and a depth is as near to the straight line as is said above.
- A plan uses each cutter once, broadest first. Each pass makes just the visits that are needed, and
  clears every uncut pixel that it covers from them.
- A patch's count and box, a lost patch's worst spot and the order of the patches are right.
- `each_run`, `count` and `picture` give the right answers, and a failure names the right place.
  That a picture is valid text is checked on every call.
- Lettering that keeps off the edge gives the same answers open or closed.

The tests also compare the answers with a slow, plain version, on every 4 by 3 bitmap and on larger
generated ones, and check whole signs of ten million pixels.

To work on the package itself, start with the map in AGENTS.md.
