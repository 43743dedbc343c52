// The distances on an open plate, where only the bitmap's own clear pixels have to stay.
//
// The tiles and the 16-bit gaps rely on an edge that's near, so these come from a scan instead.
// They're kept just as a closed plate's are.

part of distances

// The squared distance of every pixel on an open plate where nothing has to stay. It's not a sum of
// two squares, so it can't be taken for a real one.
pub const unbounded = (1 << 32) - 1

// The greatest squared distance that a plate can have, apart from `unbounded`.
internal const max_distance = max_gap * max_gap

// A pixel of an open plate that's too far from all that stays.
pub data TooFar { x: Int, y: Int }

TooFar is Shown {
  fn text(self) -> Text {
    "the plate can't be open: pixel ({@x}, {@y}) is more than {max_gap} pixels from the nearest "
      + "that has to stay"
  }
}

pub fn Distances.open(bitmap: Bitmap) -> Distances fails TooFar {
  proved require bitmap.is_in_bits()
  claim succeeds == can_open(bitmap)
  claim if succeeds {
    result.size == bitmap.width * bitmap.height and result.are_of(bitmap) and result.is_open
  }

  proof has_few_pixels(bitmap)
  size = bitmap.width * bitmap.height
  var values = List.filled(size.round_up(64), u32(0))
  scan_bands(bitmap, edit values)

  band_size = bitmap.band_rows() * bitmap.width
  spans = parallel.filled_by(bitmap.band_count(), band => {
    proof has_band(Workpiece.open(bitmap), band)
    open_spans(bitmap, band, values.chunk_up_to(band, band_size))
  })

  Distances { size, is_open: true, padding: 0, band_size, values, spans }
}

fn open_spans(bitmap: Bitmap, band: Int, distances: [u32]) -> Spans {
  proved require bitmap.is_in_bits() and 0 <= band < bitmap.band_count()
  proved require distances == band_distances(Workpiece.open(bitmap), band)
  claim result.are_of(band_distances(Workpiece.open(bitmap), band))

  words = bitmap.words(band)
  proof is_zero_where_clear(Workpiece.open(bitmap), band, words)
  if words.is_empty() { Spans {} } else { Spans.new(words, distances) }
}

// Writes the distances over zeros.
fn scan_bands(bitmap: Bitmap, edit all: [u32]) fails TooFar {
  proved require bitmap.is_in_bits() and all.size >= bitmap.width * bitmap.height
  proved require every at in 0..all.size { all[at] == 0 }
  claim succeeds == can_open(bitmap)
  claim if succeeds {
    every at in 0..all.size { all[at] == distance_of(Workpiece.open(bitmap), 0, at) }
  }

  // A scan takes memory for each column, which a plate with no lettering shouldn't need.
  if every band in 0..bitmap.band_count() { bitmap.words(band).is_empty() } {
    proof skips_rows(bitmap, all, 0, bitmap.height)
    return
  }

  kept = bitmap.inverted()
  var scan = Scan.new(kept)
  for band in 0..bitmap.band_count() {
    invariant scan.can_measure(kept, bitmap.top(band))
    invariant is_scanned(bitmap, all, min(bitmap.top(band), bitmap.height))

    (top, bottom) = bitmap.rows_of(band)
    if bitmap.words(band).is_empty() {
      proof skips_rows(bitmap, all, top, bottom)
      continue
    }

    for y in top..bottom {
      // The rows above are stored, and the scan hasn't gone past this one.
      invariant scan.can_measure(kept, y) and is_scanned(bitmap, all, y)

      scan.measure(kept, y)
      spec before = all
      store_row(proof_only(bitmap), proof_only(kept), scan.row, y, edit all.chunk(y, bitmap.width))
      proof ends_row(bitmap, before, all, y)
    }
  }

  proof ends_scan(bitmap, all)
}

fn store_row(
  bitmap: ProofOnly<Bitmap>,
  kept: ProofOnly<Bitmap>,
  row: [Int],
  y: Int,
  edit out: [u32],
) fails TooFar {
  proved require out.size == row.size == bitmap.width and 0 <= y < bitmap.height
  proved require every x in 0..row.size { is_distance(kept, x, y, row[x]) }
  proved require every u: Int {
    every v: Int { kept.pixel(u, v) == Workpiece.open(bitmap).stays(u, v) }
  }

  claim if fails { not can_open(bitmap) }
  claim if succeeds {
    every x in 0..out.size {
      out[x] == Workpiece.open(bitmap).distance(x, y) and is_in_range(bitmap, x, y)
    }
  }

  for x, distance in row {
    proof {
      scan_gives_distance(bitmap, kept, x, y, distance)
      if distance != endless { is_near_if_close(bitmap, x, y) }
    }

    if max_distance < distance < endless { fail TooFar { x, y } }
    out[x] = if distance == endless { unbounded } else { u32(distance) }
  }
}
