// The distances on an open plate, where only the bitmap's own clear pixels have to stay.
//
// The tiles and the 16-bit gaps rely on an edge that's near, so these come from a scan instead.
// They're kept just as a closed plate's are.

part of distances

// The squared distance of every pixel on an open plate where nothing has to stay. It's not a sum of
// two squares, so it can't be taken for a real one.
internal const unbounded = (1 << 32) - 1

// The greatest squared distance that a plate can have, apart from `unbounded`.
internal const max_distance = max_gap * max_gap

// A pixel of an open plate that's too far from all that stays.
pub data TooFar { x: Int, y: Int }

TooFar is Shown {
  fn text(self) -> Text {
    "the plate can't be open: pixel ({@x}, {@y}) is more than {max_gap} pixels from the nearest "
      + "that has to stay"
  }
}

internal fn Distances.open(bitmap: Bitmap) -> Distances fails TooFar {
  proved require bitmap.is_in_bits()

  size = bitmap.width * bitmap.height
  var values = List.filled(size.round_up(64), u32(0))
  scan_bands(bitmap, edit values)

  band_size = bitmap.band_rows() * bitmap.width
  spans = parallel.filled_by(bitmap.band_count(), band => {
    words = bitmap.words(band)
    if words.is_empty() { Spans {} } else { Spans.new(words, values.chunk_up_to(band, band_size)) }
  })

  Distances { size, padding: 0, band_size, values, spans }
}

// Writes the distances over zeros.
fn scan_bands(bitmap: Bitmap, edit all: [u32]) fails TooFar {
  proved require bitmap.is_in_bits()

  // A scan takes memory for each column, which a plate with no lettering shouldn't need.
  if every band in 0..bitmap.band_count() { bitmap.words(band).is_empty() } { return }

  kept = bitmap.inverted()
  var scan = Scan.new(kept)
  for band in 0..bitmap.band_count() {
    if bitmap.words(band).is_empty() { continue }
    (top, bottom) = bitmap.rows_of(band)
    for y in top..bottom {
      scan.measure(kept, y)
      store_row(scan.row, y, edit all.chunk(y, bitmap.width))
    }
  }
}

fn store_row(row: [Int], y: Int, edit out: [u32]) fails TooFar {
  proved require out.size == row.size

  for x, distance in row {
    if max_distance < distance < endless { fail TooFar { x, y } }
    out[x] = if distance == endless { unbounded } else { u32(distance) }
  }
}
