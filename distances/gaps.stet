// The pass down the columns, which finds each pixel's gap: how many rows away the nearest clear
// pixel in its column is.
//
// In a column every clear pixel's parabola has height 0, so the lowest one is that of the nearest
// above or below, and two counters find it. A strip of 64 columns counts side by side.
//
// A counter stops at 65,535. No pixel is farther than that from the bitmap's edge, so a longer gap
// never gives its distance.

part of distances

// A counter's cap.
internal const max_gap = 65_535

// The gap of (x, y) downward if `step` is 1, or upward if it's -1.
spec fn one_way_gap(bitmap: Bitmap, x: Int, y: Int, step: Int) -> Int {
  opaque

  decreases if step > 0 { bitmap.height - y } else { y + 1 }
  claim 0 <= result <= max_gap and (result > 0) == bitmap.pixel(x, y)

  if not bitmap.pixel(x, y) { return 0 }
  min(one_way_gap(bitmap, x, if step > 0 { y + 1 } else { y - 1 }, step) + 1, max_gap)
}

internal spec fn gap_at(bitmap: Bitmap, x: Int, y: Int) -> Int {
  opaque

  claim 0 <= result <= max_gap and (result > 0) == bitmap.pixel(x, y)

  min(one_way_gap(bitmap, x, y, -1), one_way_gap(bitmap, x, y, 1))
}

type Counters = [u16; 64]

// The counters have the one-way gaps of row y, from column x on.
spec fn are_gaps(counters: [u16], bitmap: Bitmap, x: Int, y: Int, step: Int) -> Bool {
  counters.size == 64 and every k in 0..64 { counters[k] == one_way_gap(bitmap, x + k, y, step) }
}

// The gaps upward from the row before a band's first, and downward from the row after its last.
type Outside { above: Counters = [0; 64], below: Counters = [0; 64] }

spec fn Outside.is_of(self, bitmap: Bitmap, x: Int, band: Int) -> Bool {
  are_gaps(@above, bitmap, x, bitmap.top(band) - 1, -1)
    and are_gaps(@below, bitmap, x, bitmap.bottom(band), 1)
}

// The gaps just outside each band, from which a band can work out its own without the others. That
// way the gaps of a whole bitmap are never in memory at once.
type Seams { bands: Size, by_strip: List<Outside> }

spec fn Seams.are_of(self, bitmap: Bitmap) -> Bool {
  opaque

  @bands == bitmap.band_count()
    and (@bands < 2
      or @by_strip.size == strip_count(bitmap.width) * @bands and every at in 0..@by_strip.size {
        @by_strip[at].is_of(bitmap, 64 * (at / @bands), at % @bands)
      })
}

fn Seams.new(bitmap: Bitmap) -> Seams {
  proved require bitmap.is_in_bits()
  claim result.are_of(bitmap)

  bands = bitmap.band_count()
  if bands < 2 { return Seams { bands, by_strip: [] } }

  strips = strip_count(bitmap.width)
  var by_strip = List.filled(strips * bands, Outside {})

  // A core takes eight strips at a time, which is a cache line of each row.
  parallel.each_index(strips.ceil_div(8), group => {
    edit part = by_strip.chunk_up_to(group, 8 * bands)
    cross_bands(bitmap, 512 * group, min(strips - 8 * group, 8), edit part)
  })

  Seams { bands, by_strip }
}

inline fn Seams.outside(self, bitmap: ProofOnly<Bitmap>, band: Int, strip: Int) -> Outside {
  proved require @are_of(bitmap)
    and 0 <= band < bitmap.band_count()
    and 0 <= strip < strip_count(bitmap.width)
  claim result.is_of(bitmap, 64 * strip, band)

  if @bands < 2 { Outside {} } else { @by_strip[strip * @bands + band] }
}

// Fills in the seams of some strips, which begin at column `left`.
simd fn cross_bands(bitmap: Bitmap, left: Side, strips: Int, edit seams: [Outside]) {
  require 1 <= strips <= 8
    and bitmap.band_count() >= 2
    and seams.size == strips * bitmap.band_count()
  proved require bitmap.is_in_bits()
  claim every at in 0..seams.size {
    seams[at].is_of(bitmap, left + 64 * (at / bitmap.band_count()), at % bitmap.band_count())
  }

  bands = bitmap.band_count()
  for band in 0..bands {
    invariant every at in 0..seams.size { at % bands >= band or has_above(seams, bitmap, left, at) }

    for strip in 0..strips {
      invariant every at in 0..seams.size {
        if at % bands < band or at % bands == band and at / bands < strip {
          has_above(seams, bitmap, left, at)
        }
      }

      (x, at) = (left + 64 * strip, strip * bands + band)
      proof band_has_rows(bitmap, band)
      seams[at].above = if band == 0 {
        [0; 64]
      } else {
        cross_band(bitmap, x, band - 1, -1, seams[at - 1].above)
      }
    }
  }

  for band in reverse 0..bands {
    for strip in 0..strips {
      invariant every at in 0..seams.size {
        if at % bands > band or at % bands == band and at / bands < strip {
          has_below(seams, bitmap, left, at)
        }
      }

      (x, at) = (left + 64 * strip, strip * bands + band)
      proof band_has_rows(bitmap, band + 1)
      seams[at].below = if band + 1 == bands {
        [0; 64]
      } else {
        cross_band(bitmap, x, band + 1, 1, seams[at + 1].below)
      }

      prove has_below(seams, bitmap, left, at)
    }
  }
}

// Returns the gaps from the band's first row downward if `step` is 1, or from its last row upward
// if it's -1. `beyond` has the same for the next band in that direction.
inline fn cross_band(bitmap: Bitmap, x: Int, band: Int, step: Int, beyond: Counters) -> Counters {
  spec first = if step > 0 { bitmap.top(band) } else { bitmap.bottom(band) - 1 }
  spec past = if step > 0 { bitmap.bottom(band) } else { bitmap.top(band) - 1 }
  proved require bitmap.is_in_bits()
    and 0 <= band < bitmap.band_count()
    and 0 <= x
    and (step == 1 or step == -1)
  proved require are_gaps(beyond, bitmap, x, past, step)
  claim are_gaps(result, bitmap, x, first, step)

  (top, bottom) = bitmap.rows_of(band)
  words = bitmap.words(band)
  if words.is_empty() or x >= bitmap.width { return [0; 64] }
  var at = if step > 0 { x } else { (bottom - top - 1) * bitmap.width + x }
  var gaps = [u16(0); 64], unbroken = u64.max_value() >> max(0, x + 64 - bitmap.width)
  for crossed in 0..bottom - top {
    spec y = if step > 0 { first + crossed } else { first - crossed }

    invariant at == (y - top) * bitmap.width + x
    invariant every k in 0..64 {
      if has_bit(unbroken, k) {
        x + k < bitmap.width
          and one_way_gap(bitmap, x + k, first, step)
            == min(gaps[k] + one_way_gap(bitmap, x + k, y, step), max_gap)
      } else {
        one_way_gap(bitmap, x + k, first, step) == gaps[k]
      }
    }

    word = bits_from(words, at)
    prove every k in 0..64 {
      x + k >= bitmap.width or has_bit(word, k) == bitmap.pixel(x + k, y)
    }

    proof gaps_count_on(bitmap, x, y, step)
    unbroken &= word
    if unbroken == 0 { return gaps }
    for k in 0..64 {
      gaps[k] = if is_bit_set(unbroken, k) { gaps[k].saturating_add(1) } else { gaps[k] }
    }

    at = if step > 0 { at + bitmap.width } else { at - bitmap.width }
  }

  for k in 0..64 {
    gaps[k] = if is_bit_set(unbroken, k) { gaps[k].saturating_add(beyond[k]) } else { gaps[k] }
  }

  gaps
}

// A row of gaps has this many zeros on each side, which stand for what's outside the bitmap.
internal const margin = 32

// `gaps` is row y of the bitmap's, with its margins.
internal spec fn is_gap_row(gaps: [u16], bitmap: Bitmap, y: Int) -> Bool {
  opaque

  gaps.size == 64 * strip_count(bitmap.width) + 2 * margin
    and every site in 0..gaps.size { gaps[site] == gap_at(bitmap, site - margin, y) }
}

type Spacing = Int where it == 1 or it == 8

// The gaps of a band's key rows, which are its first, its last, and those at each multiple of
// `spacing`.
type Gaps {
  keys: RowCount,
  spacing: Spacing,
  last_row: Int where 0 <= it < 8192,
  stride: Int where 64 <= it <= 1 << 32,
  values: List<u16>,
}
  where values.size == keys * stride + margin
    and (keys - 2) * spacing < last_row <= (keys - 1) * spacing

// Returns which row of the band a key row is.
fn Gaps.y(self, key: Int) -> Int {
  require 0 <= key < @keys

  min(key * @spacing, @last_row)
}

// Returns the gaps of a key row. That of column x is at `margin + x`.
fn Gaps.row(self, key: Int) -> [u16] {
  require 0 <= key < @keys

  @values[key * @stride..][..@stride + margin]
}

// These are the key rows of the band that begins at row `top`.
spec fn Gaps.are_of(self, bitmap: Bitmap, top: Int) -> Bool {
  opaque

  every key in 0..@keys { is_gap_row(@row(key), bitmap, top + @y(key)) }
}

simd fn Gaps.new(
  bitmap: ProofOnly<Bitmap>,
  rows: Rows,
  seams: Seams,
  band: Int,
  spacing: Spacing,
) -> Gaps {
  spec top = bitmap.top(band)
  proved require 0 <= band < bitmap.band_count()
    and rows.are_of(bitmap, band)
    and seams.are_of(bitmap)
  claim result.last_row == rows.count - 1
    and result.spacing == spacing
    and result.are_of(bitmap, top)

  last_row = rows.count - 1
  (keys, stride) = (last_row.ceil_div(spacing) + 1, 64 * rows.strips + margin)
  var values = List.filled(keys * stride + margin, u16(0))
  spec table = Table { bitmap, top, keys, spacing, last_row, stride }
  for strip in 0..rows.strips {
    invariant values.size == keys * stride + margin and table.is_filled(values, strip, 0, keys)

    outside = seams.outside(bitmap, band, strip)
    var gaps = copy outside.above, y = 0
    for key in 0..keys {
      invariant y == if key == 0 { 0 } else { table.y(key - 1) + 1 }

      while y <= min(key * spacing, last_row) {
        invariant 0 <= y <= table.y(key) + 1 and are_gaps(gaps, bitmap, 64 * strip, top + y - 1, -1)

        advance(edit gaps, rows.word(strip, y))
        y += 1
      }

      spec before = values
      edit part = values[key * stride + margin + 64 * strip..][..64]
      for k in 0..64 { part[k] = gaps[k] }
      proof table.fills_upward(before, values, strip, key)
    }

    gaps = copy outside.below
    for key in reverse 0..keys {
      invariant values.size == keys * stride + margin and table.is_filled(values, strip, keys, key)
      invariant y == if key == keys { rows.count } else { table.y(key) }
      invariant are_gaps(gaps, bitmap, 64 * strip, top + y, 1)

      while y > min(key * spacing, last_row) {
        invariant table.y(key) <= y <= rows.count and are_gaps(gaps, bitmap, 64 * strip, top + y, 1)

        y -= 1
        proof gaps_count_on(bitmap, 64 * strip, top + y, 1)
        advance(edit gaps, rows.word(strip, y))
      }

      spec before = values
      edit part = values[key * stride + margin + 64 * strip..][..64]
      for k in 0..64 { part[k] = min(part[k], gaps[k]) }
      proof table.fills_downward(before, values, strip, key)
    }
  }

  prove every key in 0..keys {
    is_gap_row(values[key * stride..][..stride + margin], bitmap, top + table.y(key))
  } by {
    table.has_row(values, key)
  }

  Gaps { keys, spacing, last_row, stride, values }
}

// Moves one-way gaps on to a row with these pixels.
inline fn advance(edit gaps: [u16; 64], word: u64) {
  claim every k in 0..64 {
    gaps[k] == if has_bit(word, k) { min((old gaps)[k] + 1, max_gap) } else { 0 }
  }

  for k in 0..64 {
    gaps[k] = if is_bit_set(word, k) { gaps[k].saturating_add(1) } else { 0 }
  }
}
