// A bitmap as a list of its runs, in reading order: by row, and then by column.

part of patches

// The pixels `from..to` of row y.
internal data Run { y: Side, from: Side, to: Side } where from < to

internal spec fn Run.has(self, x: Int, y: Int) -> Bool { y == @y and @from <= x < @to }

spec fn is_listed(runs: [Run], x: Int, y: Int) -> Bool {
  any i in 0..runs.size { runs[i].has(x, y) }
}

// The runs have just the bitmap's pixels that are above row `end`.
spec fn have_pixels(runs: [Run], bitmap: Bitmap, end: Int) -> Bool {
  every x: Int {
    every y: Int { is_listed(runs, x, y) == (y < end and bitmap.pixel(x, y)) }
  }
}

// The runs are in reading order, with a gap between any two, and are within a bitmap of this size.
spec fn are_laid_out(runs: [Run], width: Int, height: Int) -> Bool {
  every j in 0..runs.size {
    runs[j].y < height and runs[j].to <= width and every i in 0..j {
      runs[i].y < runs[j].y or runs[i].y == runs[j].y and runs[i].to < runs[j].from
    }
  }
}

fn runs_of(bitmap: Bitmap) -> List<Run> {
  claim are_laid_out(result, bitmap.width, bitmap.height)
    and have_pixels(result, bitmap, bitmap.height)

  var runs = List<Run>()
  for band in 0..bitmap.band_count() {
    invariant are_laid_out(runs, bitmap.width, min(bitmap.top(band), bitmap.height))
    invariant have_pixels(runs, bitmap, bitmap.top(band))

    if bitmap.band(band) is :blank { continue }
    (top, bottom) = bitmap.rows_of(band)
    words = bitmap.band(band).words(bitmap.width, bottom - top)
    for y in top..bottom {
      invariant are_laid_out(runs, bitmap.width, y) and have_pixels(runs, bitmap, y)

      add_row(words, (y - top) * bitmap.width, bitmap.width, y, edit runs)
    }
  }

  runs
}

// Adds the runs of a row that begins at bit `start`.
inline fn add_row(words: [u64], start: Int, width: Side, y: Side, edit runs: List<Run>) {
  proved require 0 <= start and start + width <= 64 * words.size and are_laid_out(runs, width, y)
  claim are_laid_out(runs, width, y + 1)
  claim every u: Int {
    every v: Int {
      is_listed(runs, u, v)
        == (is_listed(old runs, u, v) or v == y and 0 <= u < width and bit_at(words, start + u))
    }
  }

  end = start + width
  var from = find_bit(words, true, start, end)
  while from < end {
    invariant start <= from <= end and are_laid_out(runs, width, y + 1)
    invariant from == end or every i in 0..runs.size { runs[i].y < y or runs[i].to < from - start }
    invariant from == end or bit_at(words, from)
    invariant every u: Int {
      every v: Int {
        is_listed(runs, u, v)
          == (is_listed(old runs, u, v)
            or v == y and 0 <= u < from - start and bit_at(words, start + u))
      }
    }

    decreases end - from

    to = find_bit(words, false, from + 1, end)
    runs.push(Run { y, from: from - start, to: to - start })
    from = find_bit(words, true, to, end)
  }
}

spec fn is_drawn(runs: [Run], is_chosen: [Bool], end: Int, x: Int, y: Int) -> Bool {
  any i in 0..min(end, min(runs.size, is_chosen.size)) { is_chosen[i] and runs[i].has(x, y) }
}

// Returns a bitmap with just the chosen ones of its runs.
fn drawn(runs: [Run], is_chosen: [Bool], bitmap: Bitmap) -> Bitmap {
  proved require are_laid_out(runs, bitmap.width, bitmap.height) and is_chosen.size == runs.size
  claim result.width == bitmap.width and result.height == bitmap.height
  claim every y in 0..bitmap.height {
    every x in 0..bitmap.width {
      result.pixel(x, y) == is_drawn(runs, is_chosen, runs.size, x, y)
    }
  }

  var bands = List<Band>(), next = 0
  for band in 0..bitmap.band_count() {
    invariant bands.size == band and every i in 0..band { bitmap.fits(i, bands[i]) }
    invariant 0 <= next <= runs.size and (next == runs.size or runs[next].y >= bitmap.top(band))
    invariant every i in 0..next { runs[i].y < bitmap.top(band) }
    invariant every i in 0..band {
      every y in bitmap.top(i)..bitmap.bottom(i) {
        every x in 0..bitmap.width {
          bands[i].pixel(bitmap.width, x, y - bitmap.top(i))
            == is_drawn(runs, is_chosen, runs.size, x, y)
        }
      }
    }

    (top, bottom) = bitmap.rows_of(band)
    var words = List.filled(words_for((bottom - top) * bitmap.width), u64(0))
    while next < runs.size and runs[next].y < bottom {
      invariant are_sized(words, (bottom - top) * bitmap.width)
        and every i in 0..next { runs[i].y < bottom }
      invariant every y in top..bottom {
        every x in 0..bitmap.width {
          packed(words, bitmap.width, x, y - top) == is_drawn(runs, is_chosen, next, x, y)
        }
      }

      start = (runs[next].y - top) * bitmap.width
      if is_chosen[next] {
        fill_bits(edit words, start + runs[next].from, start + runs[next].to, true)
      }

      next += 1
    }

    bands.push(Band.of(words))
  }

  bitmap.with_bands(bands)
}
