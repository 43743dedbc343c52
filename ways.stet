// Ways from what's been cut, through what's left. Their lengths are in tenths of a pixel.

import ./bitmap { Bitmap }

// Whether the two pixels meet, at a side or a corner.
internal spec fn are_touching(u: Int, v: Int, x: Int, y: Int) -> Bool {
  -1 <= x - u <= 1 and -1 <= y - v <= 1 and (u != x or v != y)
}

internal spec fn step_length(u: Int, v: Int, x: Int, y: Int) -> Int {
  if u == x or v == y { 10 } else { 14 }
}

// Whether a way of at most this length leads to (x, y). It starts on any cut pixel, and steps from
// each pixel to one that touches it, over those that are left.
internal spec fn has_way(left: Bitmap, cut: Bitmap, x: Int, y: Int, length: Int) -> Bool {
  opaque

  decreases length + 14

  length >= 0 and (cut.pixel(x, y) or left.pixel(x, y) and any u: Int {
    any v: Int {
      are_touching(u, v, x, y) and has_way(left, cut, u, v, length - step_length(u, v, x, y))
    }
  })
}

// The longest way that's within the tolerance. Lengths are whole, so nothing is lost by dividing.
internal spec fn longest_within(tolerance: Int, pixel_size: Int) -> Int {
  claim if pixel_size > 0 and tolerance >= 0 {
    every length: Int { (length <= result) == (length * pixel_size <= 10 * tolerance) }
  }

  10 * tolerance / max(pixel_size, 1)
}
