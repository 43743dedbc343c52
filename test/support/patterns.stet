// Lettering of any size that could make the time grow faster than the pixel count.

import cutter { Bitmap }
import random

pub type Pattern =
  | checkerboard
  | stripes
  | noise
  | specks
  | dense_specks
  | slanted
  | steep_wall
  | saw
  | pocket
  | winding
  | mesh

pub fn drawn(pattern: Pattern, width: Int, height: Int) -> Bitmap {
  var rng = random.new(1)
  Bitmap.filled_by(width, height, (x, y) => match pattern {
    :checkerboard => (x + y) % 2 == 0
    :stripes => x % 3 != 0
    :noise => rng.below(2) != 0
    :specks => rng.below(1000) != 0
    :dense_specks => rng.below(200) != 0
    :slanted => (x + y / 9) % 200 > 5
    :steep_wall => (x + y / 9) % 100 > 5
    :saw => y > x % 40
    :pocket => true

    // A cutter only fits the corner of these, and ways lead from there over the whole plate.
    :winding => max(x, y) < 24 or y % 2 == 0 or x == if y % 4 == 3 { width - 1 } else { 0 }
    :mesh => max(x, y) < 24 or (x + 2 * y) % 5 != 0 and rng.below(8) != 0
  })
}
