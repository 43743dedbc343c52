// Times a sign shop's batch: 60 plates of ten million pixels, with six cutters tried on each.
// Drawing the gray pictures isn't timed.

import cutter { Bitmap, Plate }
import ./signs { Sign }

data Totals {
  bitmaps: Duration = 0s,
  distances: Duration = 0s,
  cuts: Duration = 0s,
  walks: Duration = 0s,
  missed: Int = 0,
  runs: Int = 0,
  checksum: Int = 0,
}

// Returns the time since `mark`, and moves that on to now.
fn lap(edit mark: MonotonicTime) -> Duration {
  before = replace(edit mark, Clock.monotonic())
  mark - before
}

fn try_cutters(sign: Sign, edit totals: Totals) {
  var mark = Clock.monotonic()
  (width, height, gray) = (sign.width, sign.height, sign.gray[..])
  letters = Bitmap.filled_by(width, height, (x, y) => gray[y * width + x] < 128)
  lettering = if sign.is_raised { letters.inverted() } else { letters }
  totals.bitmaps += lap(edit mark)

  plate = Plate.new(lettering)
  totals.distances += lap(edit mark)

  for diameter in signs.cutter_micrometres {
    cut = plate.cut(diameter, pixel_size: signs.pixel_micrometres)
    totals.cuts += lap(edit mark)

    totals.missed += cut.missed.count()
    for y in 0..height {
      cut.missed.each_run(y, (from, to) => {
        totals.runs += 1
        totals.checksum += (from ^ y) + 3 * to
      })
    }

    totals.walks += lap(edit mark)
  }
}

fn main() {
  var totals = Totals {}, all = 0s
  for number in 0..60 {
    sign = signs.sign(number)
    start = Clock.monotonic()
    try_cutters(sign, edit totals)
    all += Clock.monotonic() - start
  }

  Console.print("{totals.missed} pixels missed, in {totals.runs} runs (checksum {totals.checksum})")
  (bitmaps, distances) = (totals.bitmaps.ms(), totals.distances.ms())
  (cuts, walks) = (totals.cuts.ms(), totals.walks.ms())
  Log.line("{all.ms()} ms: bitmaps {bitmaps}, distances {distances}, cuts {cuts}, walks {walks}")
}
