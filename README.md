# cutter
A Stet package that shows an engraver what a round cutter would leave uncut. It finds each pixel's
exact squared distance to the material that has to stay, and from those, for any diameter, where the
cutter's centre can go, what it sweeps and what it misses. It lists that as patches, and plans
which cutters of a rack to fit and where to send them.

Add it to your project with `stet add PATH/TO/THIS/FOLDER signs/cutter`.

```stet
import signs/cutter { Bitmap, Plate }

fn main() {
  // '#' is lettering to cut away, and '.' has to stay.
  plate = Plate.new(Bitmap.parse("""
    #####.....
    #####.....
    #####.....
    ##########
    ##########
    """))

  cut = plate.cut(5)  // The cutter is 5 pixels wide.
  Console.print("{cut.picture()}{cut.missed.count()} pixels are missed")
}
```
```text
x###x.....
#####.....
#####.....
#####xxxxx
x###xxxxxx
14 pixels are missed
```

`stet run demo/main.stet` tries four cutters on a sign, and draws what they miss in oak.svg. Then it
prints a plan, and draws that in plan.svg with a colour for each pass and a ring round each flaw.

| Call | What it gives |
|-|-|
| `Bitmap.filled_by(width, height, (x, y) => …)` | A bitmap from any source, as in `gray[y * width + x] < 128`. There are also `parse` and `new`, which is blank. |
| `bitmap.has(x, y)`, `count()`, `each_run(y, (from, to) => …)` | The pixels that are set. To visit many, runs are much quicker than `has`. |
| `bitmap.inverted()`, `a.without(b)` | The background, for raised letters, and the difference of two bitmaps of one size, such as what a finer cutter adds. Bitmaps can be compared with `==`. |
| `Plate.new(lettering)` | The distances, which are measured once for all cutters |
| `Plate.open(lettering)`, `plate.is_open()` | The same for a plate whose edge the cutter may hang over, and which kind a plate is |
| `plate.squared_distance(x, y)`, `squared_distances()` | One distance, or all of them row by row |
| `plate.cut(diameter, pixel_size: 1)` | The bitmaps `centres`, `swept` and `missed`. Both lengths are positive whole numbers in one unit, so a 3.175 mm cutter on pixels of 0.05 mm is `cut(3175, pixel_size: 50)`. |
| `cut.picture()` | Text, in which `#` is cut, `x` is missed and `.` stays |
| `cut.patches()` | What's missed, as patches, worst first |
| `patch.is_lost()`, `is_flaw(tolerance, pixel_size)` | Whether it touches nothing that's cut, and whether it matters |
| `plate.plan(rack, tolerance, pixel_size: 1)` | The `passes`, the bitmaps `cut`, `left` and `flaws`, the `patches` that are left, and `is_good_enough` |

## Patches and plans
Missed pixels that touch, at a side or a corner, are one patch. It has a pixel `count`, a box from
`top_left` to `bottom_right` with both inside it, and a `worst_spot`.
- A patch that touches no cut pixel is **lost**, like the dot of an i. Its `depth_in_tenths` is none,
  and its worst spot is its first pixel in reading order.
- A **way** to a missed pixel starts on any cut pixel, and steps from each pixel to one that touches
  it, over missed pixels only. It never crosses what stays, or the air. A step to the side, up or down
  counts 10 tenths of a pixel. A step to a corner counts 14, even between two pixels that stay.
- Any other patch has a **depth**, in whole tenths of a pixel. Take the shortest way to each of its
  pixels: `depth_in_tenths` is the longest of those. Its worst spot is that pixel, the first in
  reading order if several tie.
- Where nothing is in the way, a depth is from about 1% less to 8% more than the straight line.
- Lost patches come first, and then the deepest. Ties go by worst spot, in reading order.
- A patch is a **flaw** if it's lost, or if its depth times the pixel size is more than ten times
  the tolerance, which is in the diameter's unit.

A plan tries each diameter once, broadest first. A cutter `visits` the safe centres from which it
covers a pixel of a flaw, and `clears` all that it covers from those and is still uncut. One with no
visits gets no pass. The plan is good enough if it leaves no flaw, though it may leave patches within
tolerance that a finer cutter could reach. Adding a cutter to the rack, or opening the edge, never
turns a good enough plan into one that isn't. For the plate above:

```stet
plan = plate.plan([1, 9, 5, 3], 1)  // The rack, and the tolerance.
for pass in plan.passes {
  Console.print("The {pass.diameter} visits {pass.visits.count()} and clears {pass.clears.count()}")
}

Console.print("{plan.patches.size} patches are left. Good enough: {plan.is_good_enough}")
```
```text
The 5 visits 1 and clears 21
The 3 visits 1 and clears 1
The 1 visits 10 and clears 10
3 patches are left. Good enough: true
```

## Open plates
For raised letters, the background is cleared right out to the edge of the blank. `Plate.open` makes
the outside air on all four sides, where `Plate.new` makes a closed plate, whose outside has to stay.

```stet
background = Bitmap.parse("""
  ########
  ########
  ###..###
  ###..###
  ########
  ########
  """)

(open, closed) = (Plate.open(background), Plate.new(background))
Console.print("Open, a cutter of 5 misses {open.cut(5).missed.count()} pixels")
Console.print("Closed, it misses {closed.cut(5).missed.count()}")
```
```text
Open, a cutter of 5 misses 0 pixels
Closed, it misses 44
```

- A distance is to the nearest of the bitmap's own pixels that stay. Off the bitmap it's still 0.
- The cutter may hang over by any amount, and be wider than the plate. **Its centre still has to be
  on the bitmap,** so it doesn't fit a straight border that's no wider than its radius.
- Every bitmap that comes back is the size of the lettering. The air is never cut or missed, so it
  has no part in a patch's depth, or in whether it's lost.
- A cutter cuts all that it would on the closed plate. A plan may still leave other patches, within
  its tolerance, since the finer cutters go only to flaws.
- If nothing has to stay, any cutter cuts everything, and each pixel's squared distance is
  `cutter.unbounded`. That's 2^32 - 1, which no real one can be.
- **Otherwise no pixel may be more than 65,535 from the nearest that stays,** which is over 3 m on
  pixels of 0.05 mm. Past that a squared distance could overflow, so `Plate.open` fails with
  `TooFar`, which names the pixel. That can't happen if both sides are at most 46,000. A longer plate
  is fine if its letters are close enough together.
- Measuring an open plate is slower, as Speed says.

## Pixels, borders and limits
- A pixel counts as the point at its middle. The cutter may be put down on any pixel, and covers
  those at most half its diameter away. So answers are as fine as the bitmap: a cutter of exactly 4
  pixels doesn't fit a stroke of 4, which has no middle pixel, but any narrower one does.
- The error can also be on the unsafe side. A cutter of 5.9 pixels fits a stroke of 5, and one on a
  safe centre may go up to 0.71 of a pixel into what has to stay. Use pixels that are smaller than
  your tolerance.
- A finer cutter may miss more pixels than a broader one. In a square pocket, one of 14 pixels
  misses 76, and one of 15 misses 48.
- On a closed plate everything outside the bitmap has to stay, so one that's all lettering is a
  rectangular pocket.
- On a blank plate every distance is 0, and nothing is cut or missed. A side may be 0.
- The long side can be up to 2^31 pixels, and the short side up to 131,070. Past those, distances
  could overflow, so making the bitmap fails with `BadSize`.
- It's a caller's mistake, and panics, to pass a length that isn't positive, a negative tolerance, a
  row outside the bitmap to `each_run`, or a bitmap of another size to `without`.

## Speed
Each transform is one pass down the columns and one along the rows, so the time is linear in the
pixel count for any diameter. Bands of rows are shared among the cores.
- **Distances** (distances.stet). Every eighth row stacks its lower envelope of parabolas. Two such
  envelopes show which few parabolas can be the lowest in the rows between, and vector code takes
  the least of those.
- **Centres** (spans.stet). A cutter reads only the distances that are near its radius.
- **The sweep** (sweep.stet). The second transform only asks whether a distance is within reach, so
  it counts down in bytes, and only around the centres.

A plate keeps a little over 4 bytes for each pixel, and a cut keeps at most about 3 bits. Large
blank areas above and below the lettering take no memory, though the system has to be able to
reserve it. Measuring a plate that's only a few rows tall can briefly take 16 bytes for each pixel.

A sign shop's batch of 60 plates of ten million pixels, with six cutters tried on each, takes about
0.4 s and 70 MB on four cores. That includes making the bitmaps from gray, and walking what's
missed. To time it, run `stet build bench/batch.stet -o tmp/batch && tmp/batch`.

These times, from bench/main.stet, are for ten million pixels and diameters from 3 to 3,000.

| Lettering | Distances | Each cutter |
|-|-:|-:|
| The demo's sign | 5 ms | up to 1 ms |
| One square pocket | 5 ms | up to 1.5 ms |
| Random noise | 25 ms | up to 2.5 ms |
| A single row | 20 ms | up to 0.5 ms |
| A single column | 170 ms | up to 1 ms |

None of those cutters fits the row or the column. One that does takes about 10 ms and 90 ms.

Those times are for closed plates. The tiles rely on an edge that's near, so an open plate is measured
a row at a time on one core (scan.stet). For ten million pixels that takes about 0.2 s for a sign and
0.4 s for noise, and briefly a bit for each pixel and 50 bytes for each column. Each cutter then takes
about as long as on a closed plate, and a sign's plan for six cutters takes 0.7 s.

Patches and plans cost nothing until they're asked for. Apart from sorting the patches, each cutter's
time is linear too, since depths come from one search outward from the cut, through what's missed
(ways.stet). A plan for six cutters on ten million pixels takes about 0.1 s for a sign, and 3 s for a
comb of five million runs. The slowest that's known takes 4 to 5 s, on noise that every pass has to
search again from end to end (bench/plans.stet).

Finding patches briefly takes about 80 bytes for each run of missed pixels, and up to twice a patch's
72 for each patch. The search takes 8 bytes for each pixel in any stretch of 256 that has a missed
one, and queues that grow with the length of the cut's edge. A plan also measures a second plate for
each cutter, one at a time.

## What's proved, and what's tested
Proved, for every bitmap and cutter, on closed and open plates:
- Each squared distance is the one that a brute-force search gives. Nothing that has to stay is
  nearer, and something is exactly that near. It's 0 off the bitmap, and `unbounded` on an open plate
  where nothing has to stay.
- A pixel is in `centres` just when a cutter there covers nothing that has to stay.
- A pixel is in `swept` just when a cutter on one of those centres covers it.
- `swept` and `missed` never include a pixel that has to stay, and each lettering pixel is in exactly
  one of them.
- A cutter cuts every pixel on an open plate that it cuts on the closed one.
- `Plate.open` fails just when something has to stay, and a pixel is more than 65,535 from all that
  does. `is_open` says which call made the plate.
- `Bitmap.new`, `parse`, `inverted` and `without` give the pixels that they should, and a plate keeps
  the lettering that it was given. `Bitmap.new` accepts every size within the limits.
- `parse` accepts just the pictures within those limits whose rows are of one length, and all `#`
  and `.`.
- Two bitmaps are `==` just when they have the same size and pixels.
- Each pixel that a cut misses or a plan leaves lies in exactly one patch, with all that touch it,
  and each patch is joined up.
- A patch is lost just when it touches no cut pixel. Any other has the depth and the worst spot that
  the shortest of all possible ways give. `is_flaw` compares that with no rounding.
- A pass is by a cutter in the rack, visits only safe centres, and clears only pixels that it covers
  from them. Each lettering pixel is cleared by exactly one pass or is left, and no other pixel is
  either.
- A plan's `flaws` are the pixels of the flaws that it leaves, and it's good enough just when there
  are none. No cutter in the rack could safely reach any of them.
- A plan is good enough just when every pixel that it leaves has a way within the tolerance.
- Adding cutters to the rack, or opening the edge, never turns a good enough plan into one that isn't.
- Measuring a plate, trying a cutter, listing patches and planning always end.
- No sum overflows and no index is out of range. For `filled_by` and `each_run`, see below.

Where the proofs stop:
- They speak of the pixels that `has` reports, each as the point at its middle. So a real cutter on a
  safe centre may still go up to 0.71 of a pixel into what has to stay.
- They suppose that memory and the stack don't run out, and that work on several cores gives a plain
  loop's result.
- They don't cover your own calls of `filled_by` and `each_run`, which run a function of yours.
  `filled_by` is proved to give the right pixels only for this project's functions that edit nothing.
  Both are proved not to panic only as `parse` and `picture` call them.
- About 170 checks, such as those on sums and indexes, still run. Stet counts them, so a program that
  says `must not panic` can't release with this package. `must only panic explicitly` works.

Only tested:
- What `each_run`, `count` and `picture` give, and the reason that `parse` gives for a refusal. That
  a picture is valid text is checked on every call.
- Which pixel `TooFar` names, and that lettering which keeps off the edge gives the same answers
  open or closed.
- A patch's count and box, a lost one's worst spot, and the order of the patches.
- That a depth with nothing in the way is from about 1% less to 8% more than the straight line.
- That a plan's passes are just those that the rules give. They use each cutter once, broadest first.
  Each makes just the visits that are needed, and `clears` has every uncut pixel that it covers from
  them.
- Linear time. tiles.tests counts the parabolas that tiles try, and test/linear_time.stet compares
  the time for a pixel as plates get wider and taller, and as cutters get broader. It does the same
  for plans, and for their tolerance.

The tests also compare the distances and cuts with a brute-force search, and with stamping the
cutter's disc on every pixel. They try every 4 by 3 bitmap, and generated larger ones. Whole signs of
ten million pixels are compared with a plain transform. Patches and plans are compared with a
plain version too, on the smaller bitmaps, and are checked against their rules at ten million pixels.

The main claims are in cutter.stet and plans.stet. nearest.stet, edges.stet and covers.stet define
the terms in which the transforms are proved, and ways.stet says what a way is. Most of the other
lemmas are in proofs/. A `ProofOnly` parameter tells a proof which part of the lettering a function is
working on, and costs nothing at run time.
