// Lettering to test with.

import cutter { Bitmap }
import random

// The bitmap whose pixels are the bits of `code`.
pub fn numbered(width: Int, height: Int, code: Int) -> Bitmap {
  Bitmap.filled_by(width, height, (x, y) => ((code >> (y * width + x)) & 1) == 1)
}

// Lettering with scattered pixels and a few blocks to keep, from nearly none to nearly all.
pub fn scattered(width: Int, height: Int, seed: u32) -> Bitmap {
  var rng = random.new(seed)
  one_in = [2, 6, 30, 300, 3000][rng.below(5)]
  blocks = List.filled_by(rng.below(4), _ => (rng.below(width + 1), rng.below(height + 1)))
  Bitmap.filled_by(width, height, (x, y) => {
    rng.below(one_in) != 0 and not blocks.any(((u, v)) => u <= x < u + 7 and v <= y < v + 4)
  })
}
