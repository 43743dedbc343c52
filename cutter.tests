import random

// The cutters are on both sides of a radius of 64, and the centres that they keep are scattered.
test "a cutter that skips some centres sweeps just what the others cover" {
  (diameter, one_in) = each((3, 2), (9, 40), (40, 900), (129, 300), (131, 300))
  (width, height) = (150, 170)
  var rng = random.new(1)
  skipped = Bitmap.filled_by(width, height, (_, _) => rng.below(one_in) != 0)
  plate = Plate.new(Bitmap.new(width, height).inverted())
  cut = plate.cut_skipping(diameter, 1, skipped)
  expect cut.centres == plate.cut(diameter).centres.without(skipped) and cut.centres.count() > 0

  var is_swept = List.filled(width * height, false)
  radius = diameter / 2
  for at in 0..width * height {
    if not cut.centres.has(at % width, at / width) { continue }
    for v in -radius..=radius {
      for u in -radius..=radius {
        if 4 * (u * u + v * v) <= diameter * diameter { is_swept[at + v * width + u] = true }
      }
    }
  }

  expect cut.swept == Bitmap.filled_by(width, height, (x, y) => is_swept[y * width + x])
  expect cut.missed == cut.swept.inverted()
}
