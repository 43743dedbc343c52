// A sign shop's plates, drawn with a byte of gray for each pixel of 0.05 mm.

import random

pub data Sign { width: Int, height: Int, gray: List<u8>, is_raised: Bool }

pub const pixel_micrometres = 50
pub const cutter_micrometres = [500, 1000, 1588, 2000, 3175, 6350]

// Places are in hundredths of the letter's box.
type Stroke =
  | thick(Int, Int, Int, Int)  // A straight stroke, from x and y at its top to x and y at its foot.
  | thin(Int, Int, Int, Int)
  | bar(Int, Int, Int)             // From x to x, at y.
  | bowl(Int, Int, Int, Int, Int)  // An oval from x to x and from y to y, without what's left of x.

const alphabet: List<List<Stroke>> = [
  [:thin(50, 0, 0, 100), :thick(50, 0, 100, 100), :bar(20, 80, 65)],             // A
  [:thick(0, 0, 0, 100), :bowl(-90, 90, 0, 50, 0), :bowl(-99, 99, 45, 100, 0)],  // B
  [:thick(0, 0, 0, 100), :bowl(-100, 100, 0, 100, 0)],                           // D
  [:thick(0, 0, 0, 100), :bar(0, 95, 0), :bar(0, 75, 50), :bar(0, 100, 100)],    // E
  [:thick(0, 0, 0, 100), :thick(100, 0, 100, 100), :bar(0, 100, 50)],            // H
  [:thick(0, 0, 0, 100), :thin(95, 0, 0, 60), :thick(30, 42, 100, 100)],         // K
  [:thick(0, 0, 0, 100), :bar(0, 100, 100)],                                     // L
  [:thin(0, 0, 0, 100), :thick(0, 0, 100, 100), :thin(100, 0, 100, 100)],        // N
  [:bowl(0, 100, 0, 100, -100)],                                                 // O
  [:bowl(0, 100, 0, 100, -100), :thick(55, 70, 100, 100)],                       // Q
  [:thick(0, 0, 0, 100), :bowl(-90, 90, 0, 55, 0), :thick(40, 50, 100, 100)],    // R
  [:thick(50, 0, 50, 100), :bar(0, 100, 0)],                                     // T
  [:thick(0, 0, 50, 100), :thin(100, 0, 50, 100)],                               // V
]

// The box that one letter fills, and the width of its strokes.
data Letter { left: F64, top: F64, width: F64, height: F64, thick: F64, thin: F64 }

fn Letter.x(self, at: Int) -> F64 { @left + @width * F64(at) / 100.0 }
fn Letter.y(self, at: Int) -> F64 { @top + @height * F64(at) / 100.0 }

fn Sign.ink(edit self, y: Int, from: F64, to: F64) {
  (start, end) = (from.to_int_clamped(0, @width), to.to_int_clamped(0, @width))
  if start < end { @gray[y * @width + start..y * @width + end].fill(20) }
}

fn Sign.rows(self, top: F64, bottom: F64) -> (Int, Int) {
  (top.to_int_clamped(0, @height), bottom.to_int_clamped(0, @height))
}

// A stroke that reaches the top or the foot of its letter flares into a serif there.
fn Sign.draw_line(edit self, letter: Letter, ends: (Int, Int, Int, Int), width: F64) {
  (x0, y0, x1, y1) = (letter.x(ends.0), letter.y(ends.1), letter.x(ends.2), letter.y(ends.3))
  (top, bottom) = @rows(y0, y1)
  for y in top..bottom {
    middle = x0 + (x1 - x0) * (F64(y) - y0) / (y1 - y0)
    from_end = min(F64(y) - letter.top, letter.top + letter.height - F64(y))
    flare = (2.0 - 2.0 * from_end / letter.thin).clamp(0.0, 1.0)
    half = width / 2.0 + flare * flare * letter.thick * 0.4
    @ink(y, middle - half, middle + half)
  }
}

fn half_chord(half_width: F64, half_height: F64, dy: F64) -> F64 {
  if dy.abs() < half_height { half_width * (1.0 - (dy / half_height).powi(2)).sqrt() } else { 0.0 }
}

fn Sign.draw(edit self, letter: Letter, stroke: Stroke) {
  match stroke {
    :thick(x0, y0, x1, y1) => @draw_line(letter, (x0, y0, x1, y1), letter.thick)
    :thin(x0, y0, x1, y1) => @draw_line(letter, (x0, y0, x1, y1), letter.thin)
    :bar(x0, x1, at) => {
      edge = letter.y(at) - letter.thin * F64(at) / 100.0
      (top, bottom) = @rows(edge, edge + letter.thin)
      for y in top..bottom { @ink(y, letter.x(x0), letter.x(x1)) }
    }
    :bowl(x0, x1, y0, y1, cut_at) => {
      (x, half_width) = ((letter.x(x0) + letter.x(x1)) / 2.0, (letter.x(x1) - letter.x(x0)) / 2.0)
      half_height = (letter.y(y1) - letter.y(y0)) / 2.0
      (top, bottom) = @rows(letter.y(y0), letter.y(y1))
      for y in top..bottom {
        dy = F64(y) + 0.5 - letter.y(y0) - half_height
        outer = half_chord(half_width + letter.thick / 2.0, half_height, dy)
        inner = half_chord(half_width - letter.thick / 2.0, half_height - letter.thin, dy)
        @ink(y, max(x - outer, letter.x(cut_at)), x - inner)
        @ink(y, x + inner, x + outer)
      }
    }
  }
}

// Returns one plate of the batch. Every third is raised, and every fifth is a long nameplate.
pub fn sign(number: Int) -> Sign {
  var rng = random.new(number)
  (width, height) = if number % 5 == 4 {
    (11_700 + rng.below(600), 830 + rng.below(40))
  } else {
    (3900 + rng.below(200), 2440 + rng.below(120))
  }

  var sign = Sign {
    width,
    height,
    gray: List.filled(width * height, u8(235)),
    is_raised: number % 3 == 2,
  }

  lines = 1 + rng.below(3)
  tall = min(700, height * (65 + rng.below(20)) / 100 / lines)
  per_line = (width * (110 + rng.below(50)) / 100 / tall).clamp(Int(10).ceil_div(lines), 60 / lines)
  pitch = 0.94 * F64(width) / F64(per_line)
  ink_per_letter = 0.15 * F64(width * height) / F64(lines * per_line)
  thick = min(ink_per_letter / (1.6 * F64(tall) + 0.2 * pitch), 0.27 * pitch).clamp(30.0, 150.0)
  for line in 0..lines {
    for i in 0..per_line {
      letter = Letter {
        left: 0.03 * F64(width) + F64(i) * pitch + 0.9 * thick,
        top: F64(height * (2 * line + 1) / (2 * lines) - tall / 2),
        width: 0.96 * pitch - 1.7 * thick,
        height: F64(tall),
        thick,
        thin: max(15.0, min(0.5 * thick, 0.14 * F64(tall))),
      }

      for stroke in alphabet[rng.below(alphabet.size)] { sign.draw(letter, stroke) }
    }
  }

  sign
}
