// The exact squared distance transform: a pass down the columns, and then one along the rows.

import parallel
import ./bitmap { Bitmap }
import ./columns { Columns, band_count, band_rows }
import ./envelope { Envelope }

// Returns each pixel's squared distance to the nearest that's clear or outside, row by row.
internal fn distances_to_clear(bitmap: Bitmap) -> List<u32> {
  var distances = List.filled(bitmap.width * bitmap.height, u32(0))
  if distances.is_empty() { return distances }

  clear = bitmap.inverted()
  columns = Columns.new(clear, 0)
  parallel.each_index(band_count(bitmap), band => {
    edit part = distances.chunk_up_to(band, band_rows * bitmap.width)
    each_distance(columns, band, bitmap, (at, distance) => { part[at] = u32(distance) })
  })

  distances
}

// Calls `visit(at, distance)` for each pixel of the band that's set in `wanted`, where `at` counts
// from the band's first pixel.
//
// Each run of wanted pixels only looks at its own columns and at one more on each side. That's
// exact if the pixels on each side are targets, since such a target is nearer than anything beyond
// it.
inline fn each_distance(columns: Columns, band: Int, wanted: Bitmap, visit: fn(Int, Int)) {
  var envelope = Envelope.new()
  columns.each_row(band, (y, gaps) => {
    row_start = (y - band * band_rows) * wanted.width
    wanted.each_run(y, (from, to) => {
      before_run = row_start + from - 1
      envelope.each_lowest(gaps[from..to + 2], (x, distance) => visit(before_run + x, distance))
    })
  })
}
