// The plain version, written from the spec's words. It uses the package only to hold pixels.

import cutter { Bitmap }

// Searches the grid, and the ring of pixels around it, for the nearest that has to stay.
pub fn squared_distance(lettering: Bitmap, x: Int, y: Int) -> Int {
  if not lettering.has(x, y) { return 0 }
  var best = Int.max_value()
  for v in -1..=lettering.height {
    for u in -1..=lettering.width {
      distance = (u - x) * (u - x) + (v - y) * (v - y)
      if distance < best and not lettering.has(u, v) { best = distance }
    }
  }

  best
}

pub data Cut { centres: Bitmap, swept: Bitmap, missed: Bitmap }

// Tries the cutter on every pixel, and stamps its disc wherever all of that lands on lettering. It
// uses no distance transform.
pub fn cut(lettering: Bitmap, diameter: Int, pixel_size: Int) -> Cut {
  (width, height) = (lettering.width, lettering.height)
  var disc = List<(Int, Int)>()
  for v in -diameter..=diameter {
    for u in -diameter..=diameter {
      if (2 * u * pixel_size).pow(2) + (2 * v * pixel_size).pow(2) <= diameter.pow(2) {
        disc.push((u, v))
      }
    }
  }

  var is_swept = List.filled(width * height, false)
  centres = Bitmap.filled_by(width, height, (x, y) => {
    fits = disc.all(((u, v)) => lettering.has(x + u, y + v))
    if fits {
      for (u, v) in disc { is_swept[(y + v) * width + x + u] = true }
    }

    fits
  })

  swept = Bitmap.filled_by(width, height, (x, y) => is_swept[y * width + x])
  missed = Bitmap.filled_by(width, height, (x, y) => lettering.has(x, y) and not swept.has(x, y))
  Cut { centres, swept, missed }
}
