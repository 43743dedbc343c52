// Times plans for six cutters, on ten million pixels of several shapes.

import cutter { Bitmap, Plate }
import random
import ../demo/lettering

fn time(name: Str, take bitmap: Bitmap, is_open: Bool = false) {
  plate = if is_open { Plate.open(bitmap) } else { Plate.new(bitmap) }
  start = Clock.monotonic()
  plan = plate.plan([150, 60, 30, 9, 4, 2], 1)
  ms = (Clock.monotonic() - start).ms()
  Console.print("{name}: {ms} ms, {plan.passes.size} passes, {plan.patches.size} patches left")
}

// A comb of five million runs that no cutter fits, beside a wedge that gives each of them a pass.
fn is_in_comb(x: Int, y: Int) -> Bool {
  if x < 200 { 10 * x < y } else { x % 2 == 0 }
}

// The same wedge, joined to a mesh that no cutter fits. Every pass has to search all of it.
fn is_in_mesh(x: Int, y: Int) -> Bool {
  if x < 200 { 10 * x < y } else { (x + 2 * y) % 5 != 0 }
}

// Pockets from which ways lead out into noise.
fn is_in_pocket(x: Int, y: Int) -> Bool { x % 1000 < 160 and y % 1000 < 160 }

fn main() {
  var rng = random.new(1)
  time("sign", lettering.oak(17))
  time("raised sign", lettering.oak(17).inverted())
  time("pocket", Bitmap.new(3163, 3163).inverted())
  time("specks", Bitmap.filled_by(3163, 3163, (_, _) => rng.below(5000) != 0))
  time("noise", Bitmap.filled_by(3163, 3163, (_, _) => rng.below(2) != 0))
  time("comb", Bitmap.filled_by(3163, 3163, is_in_comb))
  time("mesh", Bitmap.filled_by(3163, 3163, is_in_mesh))
  time("sponge", Bitmap.filled_by(3163, 3163, (x, y) => is_in_pocket(x, y) or rng.below(5) != 0))
  time("row", Bitmap.new(10_000_000, 1).inverted())
  time("column", Bitmap.new(1, 10_000_000).inverted())
  time("open sign", lettering.oak(17).inverted(), is_open: true)
  time("open comb", Bitmap.filled_by(3163, 3163, is_in_comb), is_open: true)
}
