// The pass down the columns, which finds each pixel's gap: how many rows away the nearest clear
// pixel in its column is.
//
// In a column every clear pixel's parabola has height 0, so the lowest one is that of the nearest
// above or below, and two counters find it. A strip of 64 columns counts side by side.
//
// A counter stops at 65,535. No pixel is farther than that from the bitmap's edge, so a longer gap
// never gives its distance.

import ./bitmap { Bitmap }
import ./bits { bits_from, is_bit_set, words_for }
import ./rows { Rows, strip_count }

type Counters = [u16; 64]

// The gaps upward from the row before a band's first, and downward from the row after its last.
type Outside { above: Counters = [0; 64], below: Counters = [0; 64] }

// The gaps just outside each band, from which a band can work out its own without the others. That
// way the gaps of a whole bitmap are never in memory at once.
internal type Seams { bands: Size, by_strip: List<Outside> }

internal fn Seams.new(bitmap: Bitmap) -> Seams {
  bands = bitmap.band_count()
  if bands < 2 { return Seams { bands, by_strip: [] } }

  var by_strip = List.filled(strip_count(bitmap.width) * bands, Outside {})

  // A core takes eight strips at a time, which is a cache line of each row.
  by_strip.parallel_chunks(8 * bands, (start, edit part) => {
    cross_bands(bitmap, 64 * (start / bands), edit part)
  })

  Seams { bands, by_strip }
}

inline fn Seams.outside(self, band: Int, strip: Int) -> Outside {
  if @bands < 2 { Outside {} } else { @by_strip[strip * @bands + band] }
}

// Fills in the seams of some strips, which begin at column `left`.
simd fn cross_bands(bitmap: Bitmap, left: Int, edit seams: [Outside]) {
  bands = bitmap.band_count()
  strips = min(seams.size / bands, words_for(bitmap.width - left))
  for band in 1..bands {
    for strip in 0..strips {
      (x, at) = (left + 64 * strip, strip * bands + band)
      seams[at].above = cross_band(bitmap, x, band - 1, -1, seams[at - 1].above)
    }
  }

  for band in reverse 1..bands {
    for strip in 0..strips {
      (x, at) = (left + 64 * strip, strip * bands + band)
      seams[at - 1].below = cross_band(bitmap, x, band, 1, seams[at].below)
    }
  }
}

// Returns the gaps from the band's first row downward if `step` is 1, or from its last row upward
// if it's -1. `beyond` has the same for the next band in that direction.
inline fn cross_band(bitmap: Bitmap, x: Int, band: Int, step: Int, beyond: Counters) -> Counters {
  (top, bottom) = bitmap.rows_of(band)
  words = bitmap.words(band)
  if words.is_empty() { return [0; 64] }
  var at = if step > 0 { x } else { (bottom - top - 1) * bitmap.width + x }
  var gaps = [u16(0); 64], unbroken = u64.max_value() >> max(0, x + 64 - bitmap.width)
  for _ in top..bottom {
    unbroken &= bits_from(words, at)
    if unbroken == 0 { break }
    for k in 0..64 {
      gaps[k] = if is_bit_set(unbroken, k) { gaps[k].saturating_add(1) } else { gaps[k] }
    }

    at += step * bitmap.width
  }

  for k in 0..64 {
    gaps[k] = if is_bit_set(unbroken, k) { gaps[k].saturating_add(beyond[k]) } else { gaps[k] }
  }

  gaps
}

// A row of gaps has this many zeros on each side, which stand for what's outside the bitmap.
internal const margin = 32

// The gaps of a band's key rows, which are its first, its last, and those at each multiple of
// `spacing`.
internal type Gaps {
  internal readonly keys: Size,
  spacing: Size,
  last_row: Size,
  stride: Size,
  values: List<u16>,
}

// Returns which row of the band a key row is.
internal fn Gaps.y(self, key: Int) -> Int { min(key * @spacing, @last_row) }

// Returns the gaps of a key row. That of column x is at `margin + x`.
internal fn Gaps.row(self, key: Int) -> [u16] { @values[key * @stride..][..@stride + margin] }

internal simd fn Gaps.new(rows: Rows, seams: Seams, band: Int, spacing: Size) -> Gaps {
  last_row = rows.count - 1
  (keys, stride) = (last_row.ceil_div(spacing) + 1, 64 * rows.strips + margin)
  var values = List.filled(keys * stride + margin, u16(0))
  for strip in 0..rows.strips {
    outside = seams.outside(band, strip)
    var gaps = copy outside.above, y = 0
    for key in 0..keys {
      while y <= min(key * spacing, last_row) {
        advance(edit gaps, rows.words[y * rows.strips + strip])
        y += 1
      }

      edit part = values[key * stride + margin + 64 * strip..][..64]
      for k in 0..64 { part[k] = gaps[k] }
    }

    gaps = copy outside.below
    for key in reverse 0..keys {
      while y > min(key * spacing, last_row) {
        y -= 1
        advance(edit gaps, rows.words[y * rows.strips + strip])
      }

      edit part = values[key * stride + margin + 64 * strip..][..64]
      for k in 0..64 { part[k] = min(part[k], gaps[k]) }
    }
  }

  Gaps { keys, spacing, last_row, stride, values }
}

// Moves one-way gaps on to a row with these pixels.
internal inline fn advance(edit gaps: [u16; 64], word: u64) {
  for k in 0..64 {
    gaps[k] = if is_bit_set(word, k) { gaps[k].saturating_add(1) } else { 0 }
  }
}
