// Times the package on ten million pixels of several shapes.

import cutter { Bitmap, Plate }
import random
import ../demo/lettering

fn time(name: Str, take bitmap: Bitmap) {
  var line = "{name}, {bitmap.width} by {bitmap.height}:".pad_end(30)
  var start = Clock.monotonic()
  plate = Plate.new(bitmap)
  line.add("distances {(Clock.monotonic() - start).ms()} ms")
  for diameter in [3, 30, 150, 3000] {
    start = Clock.monotonic()
    missed = plate.cut(diameter).missed.count()
    line.add(", ⌀{diameter} {(Clock.monotonic() - start).ms()} ms (misses {missed})")
  }

  Console.print(line)
}

fn main() {
  var rng = random.new(1)
  time("sign", lettering.oak(17))
  time("pocket", Bitmap.new(3163, 3163).inverted())
  time("specks", Bitmap.filled_by(3163, 3163, (_, _) => rng.below(1000) != 0))
  time("noise", Bitmap.filled_by(3163, 3163, (_, _) => rng.below(2) != 0))
  time("row", Bitmap.new(10_000_000, 1).inverted())
  time("column", Bitmap.new(1, 10_000_000).inverted())
}
