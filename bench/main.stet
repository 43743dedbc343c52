// Times the package on ten million pixels of several shapes, and on a tiny plate.

import cutter { Bitmap, Plate }
import random
import ../demo/lettering

fn since(start: MonotonicTime) -> Text {
  "{(F64((Clock.monotonic() - start).micros()) / 1000.0).to_fixed(1)} ms"
}

fn time(name: Str, take bitmap: Bitmap, is_open: Bool = false) {
  var line = "{name}, {bitmap.width} by {bitmap.height}:".pad_end(30)
  var start = Clock.monotonic()
  plate = if is_open { Plate.open(bitmap) } else { Plate.new(bitmap) }
  line.add("distances {since(start)}")
  for diameter in [3, 30, 150, 3000] {
    start = Clock.monotonic()
    missed = plate.cut(diameter).missed.count()
    line.add(", ⌀{diameter} {since(start)} (misses {missed})")
  }

  Console.print(line)
}

fn time_tiny() {
  bitmap = lettering.oak(1)
  corner = Bitmap.filled_by(16, 16, (x, y) => bitmap.has(x + 204, y + 10))
  start = Clock.monotonic()
  var missed = 0
  for i in 0..10_000 {
    missed += Plate.new(copy corner).cut(3 + i % 4).missed.count()
  }

  nanoseconds = (Clock.monotonic() - start).micros() / 10
  Console.print("tiny, 16 by 16: distances and a cutter {nanoseconds} ns (misses {missed})")
}

fn is_in_disc(x: Int, y: Int) -> Bool { (x - 1581).pow(2) + (y - 1581).pow(2) < 1580 * 1580 }

fn main() {
  var rng = random.new(1)
  time("sign", lettering.oak(17))
  time("pocket", Bitmap.new(3163, 3163).inverted())
  time("disc", Bitmap.filled_by(3163, 3163, is_in_disc))
  time("specks", Bitmap.filled_by(3163, 3163, (_, _) => rng.below(1000) != 0))
  time("noise", Bitmap.filled_by(3163, 3163, (_, _) => rng.below(2) != 0))
  time("row", Bitmap.new(10_000_000, 1).inverted())
  time("column", Bitmap.new(1, 10_000_000).inverted())
  time("open sign", lettering.oak(17).inverted(), is_open: true)
  time("open noise", Bitmap.filled_by(3163, 3163, (_, _) => rng.below(2) != 0), is_open: true)
  time("open row", Bitmap.filled_by(10_000_000, 1, (x, _) => x % 1000 != 0), is_open: true)
  time("open column", Bitmap.filled_by(1, 10_000_000, (_, y) => y % 1000 != 0), is_open: true)
  time_tiny()
}
