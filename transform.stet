// The exact squared distance transform: a pass down the columns, and then one along the rows.

import masks
import parallel
import ./bitmap { Bitmap, add_bit_if }
import ./columns { Columns, band_count, band_rows }
import ./envelope { Envelope }

// Returns the pixels whose distance is more than `limit`, in a bitmap of the same size as `shape`.
internal fn farther_than(shape: Bitmap, distances: [u32], limit: u32) -> Bitmap {
  require distances.size == shape.width * shape.height

  var words = List.filled(shape.words.size, u64(0))
  words.parallel_chunks(4096, (start, edit part) => {
    mark_farther(distances[start * 64..], limit, edit part)
  })

  shape.with_words(words)
}

simd fn mark_farther(distances: [u32], limit: u32, edit words: [u64]) {
  for i, edit word in words {
    block = distances[i * 64..]
    if block.size >= 64 {
      word = masks.bitmask_x64(k => block[k] > limit)
    } else {
      word = masks.bitmask_x64(k => k < block.size and block[k] > limit)
    }
  }
}

// No centre lies outside the bitmap. Putting one this far away has the same effect, since its
// square is more than any reach.
const out_of_reach: u32 = 1 << 16

// Returns the pixels of `wanted` whose squared distance to the nearest centre is at most `reach`.
// Each pixel that isn't wanted, or is outside, has to be a centre or out of every centre's reach.
internal fn within_reach(centres: Bitmap, reach: u32, wanted: Bitmap) -> Bitmap {
  require centres.width == wanted.width, centres.height == wanted.height

  var words = List.filled(wanted.words.size, u64(0))
  if centres.words.any(word => word != 0) {
    columns = Columns.new(centres, out_of_reach)
    parallel.each_index(band_count(wanted), band => {
      edit part = words.chunk_up_to(band, wanted.width)
      each_distance(columns, band, wanted, (at, distance) => {
        add_bit_if(edit part, at, distance <= reach)
      })
    })
  }

  wanted.with_words(words)
}

// Calls `visit(at, distance)` for each pixel of the band that's set in `wanted`, where `at` counts
// from the band's first pixel.
//
// A run of wanted pixels looks only at its own columns and at one more on each side. A target
// beyond those is farther from the run than it is from the pixel beside the run. So it can't be the
// nearest if that pixel is a target, and can't be within reach if that pixel is out of reach.
inline fn each_distance(columns: Columns, band: Int, wanted: Bitmap, visit: fn(Int, Int)) {
  var envelope = Envelope.new()
  columns.each_row(band, (y, gaps) => {
    row_start = (y - band * band_rows) * wanted.width
    wanted.each_run(y, (from, to) => {
      before_run = row_start + from - 1
      envelope.each_lowest(gaps[from..to + 2], (x, distance) => visit(before_run + x, distance))
    })
  })
}
