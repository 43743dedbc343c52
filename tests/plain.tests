// The plain version, written from the spec's words. It uses the package only to hold pixels.

import cutter { Bitmap }

// Searches the grid, and the ring of pixels around it, for the nearest that has to stay.
pub fn squared_distance(lettering: Bitmap, x: Int, y: Int) -> Int {
  if not lettering.has(x, y) { return 0 }
  var best = Int.max_value()
  for v in -1..=lettering.height {
    for u in -1..=lettering.width {
      distance = (u - x) * (u - x) + (v - y) * (v - y)
      if distance < best and not lettering.has(u, v) { best = distance }
    }
  }

  best
}
