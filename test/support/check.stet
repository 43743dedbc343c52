// A script fails by panicking, with what was wrong and where.

import cutter { Bitmap }

pub fn check_pixel(holds: Bool, what: Str, x: Int, y: Int) {
  if not holds { panic("{what} is wrong at ({x}, {y})") }
}

// For an answer about a whole bitmap, which is told from the others by its size.
pub fn check_whole(holds: Bool, what: Str, bitmap: Bitmap) {
  if not holds {
    panic("{what} is wrong on a bitmap of {bitmap.width} by {bitmap.height}")
  }
}
