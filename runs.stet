// A bitmap as a list of its runs, in reading order: by row, and then by column.

import ./band { Band }
import ./bitmap { Bitmap, Side }
import ./bits { fill_bits, find_bit, words_for }

// The pixels `from..to` of row y.
internal data Run { y: Side, from: Side, to: Side } where from < to

internal fn runs_of(bitmap: Bitmap) -> List<Run> {
  var runs = List<Run>()
  for band in 0..bitmap.band_count() {
    if bitmap.band(band) is :blank { continue }
    (top, bottom) = bitmap.rows_of(band)
    words = bitmap.band(band).words(bitmap.width, bottom - top)
    for y in top..bottom {
      add_row(words, (y - top) * bitmap.width, bitmap.width, y, edit runs)
    }
  }

  runs
}

// Adds the runs of a row that begins at bit `start`.
inline fn add_row(words: [u64], start: Int, width: Side, y: Side, edit runs: List<Run>) {
  end = start + width
  var from = find_bit(words, true, start, end)
  while from < end {
    to = find_bit(words, false, from + 1, end)
    runs.push(Run { y, from: from - start, to: to - start })
    from = find_bit(words, true, to, end)
  }
}

// Returns a bitmap with just the chosen ones of its runs.
internal fn drawn(runs: [Run], is_chosen: [Bool], bitmap: Bitmap) -> Bitmap {
  var bands = List<Band>(), next = 0
  for band in 0..bitmap.band_count() {
    (top, bottom) = bitmap.rows_of(band)
    var words = List.filled(words_for((bottom - top) * bitmap.width), u64(0))
    while next < runs.size and runs[next].y < bottom {
      start = (runs[next].y - top) * bitmap.width
      if is_chosen[next] {
        fill_bits(edit words, start + runs[next].from, start + runs[next].to, true)
      }

      next += 1
    }

    bands.push(Band.of(words))
  }

  bitmap.with_bands(bands)
}
