// The word OAK in letters with thick and thin strokes, on a plate of 300 by 120 millimetres.

import cutter { Bitmap }

// A stroke with level ends, given by its left edge at the top and at the bottom.
data Stroke { top: F64, bottom: F64, top_left: F64, bottom_left: F64, width: F64 }

const strokes = [
  // A
  Stroke { top: 15.0, bottom: 105.0, top_left: 147.0, bottom_left: 111.0, width: 7.0 },
  Stroke { top: 15.0, bottom: 105.0, top_left: 147.0, bottom_left: 179.0, width: 16.0 },
  Stroke { top: 72.0, bottom: 77.0, top_left: 127.0, bottom_left: 127.0, width: 46.0 },
  // K
  Stroke { top: 15.0, bottom: 105.0, top_left: 208.0, bottom_left: 208.0, width: 15.0 },
  k_arm,
]

const k_arm = Stroke { top: 15.0, bottom: 66.0, top_left: 267.0, bottom_left: 214.0, width: 9.0 }
const k_leg = Stroke { top: 40.0, bottom: 105.0, top_left: 218.0, bottom_left: 268.0, width: 18.0 }

fn Stroke.left(self, y: F64) -> F64 {
  @top_left + (@bottom_left - @top_left) * (y - @top) / (@bottom - @top)
}

fn Stroke.has(self, x: F64, y: F64) -> Bool {
  @top <= y < @bottom and @left(y) <= x < @left(y) + @width
}

// The leg grows out of the arm, so it's cut off at the arm's far side.
fn is_in_k_leg(x: F64, y: F64) -> Bool { k_leg.has(x, y) and x >= k_arm.left(y) }

fn is_in_ellipse(x: F64, y: F64, half_width: F64, half_height: F64) -> Bool {
  (x / half_width).powi(2) + (y / half_height).powi(2) < 1.0
}

fn is_in_o(x: F64, y: F64) -> Bool {
  is_in_ellipse(x - 60.0, y - 60.0, 44.0, 47.0)
    and not is_in_ellipse(x - 60.0, y - 60.0, 28.0, 42.0)
}

pub fn oak(pixels_per_mm: Int) -> Bitmap {
  Bitmap.filled_by(300 * pixels_per_mm, 120 * pixels_per_mm, (column, row) => {
    x = (F64(column) + 0.5) / F64(pixels_per_mm)
    y = (F64(row) + 0.5) / F64(pixels_per_mm)
    is_in_o(x, y) or is_in_k_leg(x, y) or strokes.any(stroke => stroke.has(x, y))
  })
}
