// What it means to touch, at a side or a corner. None of this runs.

import ../bitmap { Bitmap }
import ../patches { Run }

// Whether (u, v) is one of the eight pixels around (x, y).
pub spec fn pixels_touch(u: Int, v: Int, x: Int, y: Int) -> Bool {
  -1 <= x - u <= 1 and -1 <= y - v <= 1 and (u != x or v != y)
}

// Whether one of the pixels around (x, y) is cut.
pub spec fn touches_cut(cut: Bitmap, x: Int, y: Int) -> Bool {
  opaque

  any u: Int {
    any v: Int { cut.pixel(u, v) and pixels_touch(u, v, x, y) }
  }
}

// Whether the runs are in adjacent rows, and a pixel of one touches a pixel of the other. Two runs
// in one row always have a gap between them.
pub spec fn runs_touch(a: Run, b: Run) -> Bool {
  (a.y == b.y + 1 or b.y == a.y + 1) and a.from <= b.to and b.from <= a.to
}

// A column of each run, where their pixels touch if the runs do.
pub spec fn touching_columns(a: Run, b: Run) -> (Int, Int) {
  claim a.from <= result.0 < a.to and b.from <= result.1 < b.to
  claim if runs_touch(a, b) { pixels_touch(result.0, a.y, result.1, b.y) }

  from = max(a.from, b.from)
  (min(from, a.to - 1), min(from, b.to - 1))
}
