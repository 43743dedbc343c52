// The distances on an open plate, where only the bitmap's own clear pixels have to stay.
//
// The tiles and the 16-bit gaps rely on an edge that's near, so these come from a scan instead.
// They're kept just as a closed plate's are.

part of distances

// A pixel of an open plate that's too far from all that stays.
pub data TooFar { x: Int, y: Int }

TooFar is Shown {
  fn text(self) -> Text {
    "the plate can't be open: pixel ({@x}, {@y}) is more than {max_distance} pixels from the "
      + "nearest that has to stay"
  }
}

internal fn Distances.open(bitmap: Bitmap) -> Distances fails TooFar {
  proved require bitmap.is_in_bits()
  claim succeeds == can_open(bitmap)
  claim if succeeds {
    result.size == bitmap.width * bitmap.height and result.are_of(bitmap) and result.is_open
  }

  proof has_few_pixels(bitmap)
  size = bitmap.width * bitmap.height
  var values = List.filled(size.round_up(64), u32(0))
  scan_bands(bitmap, edit values)

  band_size = bitmap.band_rows() * bitmap.width
  spans = parallel.filled_by(bitmap.band_count(), band => {
    proof has_band(Workpiece.open(bitmap), band)
    open_spans(bitmap, band, values.chunk_up_to(band, band_size))
  })

  Distances { size, is_open: true, padding: 0, band_size, values, spans }
}

fn open_spans(bitmap: Bitmap, band: Int, distances: [u32]) -> Spans {
  proved require bitmap.is_in_bits() and 0 <= band < bitmap.band_count()
  proved require distances == band_distances(Workpiece.open(bitmap), band)
  claim result.are_of(band_distances(Workpiece.open(bitmap), band))

  words = bitmap.words(band)
  proof is_zero_where_clear(Workpiece.open(bitmap), band, words)
  if words.is_empty() { Spans {} } else { Spans.new(words, distances) }
}

// Writes the distances over zeros.
fn scan_bands(bitmap: Bitmap, edit all: [u32]) fails TooFar {
  proved require bitmap.is_in_bits() and all.size >= bitmap.width * bitmap.height
  proved require every at in 0..all.size { all[at] == 0 }
  claim succeeds == can_open(bitmap)
  claim if succeeds {
    every at in 0..all.size { all[at] == distance_of(Workpiece.open(bitmap), 0, at) }
  }

  // A scan takes memory for each column, which a plate with no lettering shouldn't need.
  if every band in 0..bitmap.band_count() { bitmap.words(band).is_empty() } {
    proof skips_rows(bitmap, all, 0, bitmap.height)
    return
  }

  kept = bitmap.inverted()
  if kept.has_no_pixel() {
    all[..bitmap.width * bitmap.height].fill(unbounded)
    proof fills_unbounded(bitmap, all)
    return
  }

  var scan = Scan.new(kept)
  for band in 0..bitmap.band_count() {
    invariant scan.can_measure(kept, bitmap.top(band))
    invariant is_scanned(bitmap, all, min(bitmap.top(band), bitmap.height))

    (top, bottom) = bitmap.rows_of(band)
    if bitmap.words(band).is_empty() {
      proof skips_rows(bitmap, all, top, bottom)
      continue
    }

    for y in top..bottom {
      // The rows above are stored, and the scan hasn't gone past this one.
      invariant scan.can_measure(kept, y) and is_scanned(bitmap, all, y)

      spec before = all
      scan_row(proof_only(bitmap), kept, y, edit scan, edit all.chunk(y, bitmap.width))
      proof ends_row(bitmap, before, all, y)
    }
  }

  proof ends_scan(bitmap, all)
}

// Something has to stay, so a distance that the scan gives as `unbounded` is too far as well.
fn scan_row(bitmap: ProofOnly<Bitmap>, kept: Bitmap, y: Int, edit scan: Scan, edit row: [u32])
    fails TooFar {
  spec workpiece = Workpiece.open(bitmap)
  proved require kept.width == row.size == bitmap.width and 0 <= y < kept.height == bitmap.height
  proved require scan.can_measure(kept, y) and not workpiece.keeps_nothing()
  proved require every u: Int {
    every v: Int { kept.pixel(u, v) == workpiece.stays(u, v) }
  }

  claim scan.can_measure(kept, y)
  claim if fails { not can_open(bitmap) }
  claim if succeeds {
    every x in 0..row.size {
      row[x] == workpiece.distance(x, y) and is_near_kept(bitmap, x, y)
    }
  }

  scan.measure(kept, y, edit row)
  prove every x in 0..row.size {
    row[x] == Workpiece.open(bitmap).distance(x, y)
      and is_near_kept(bitmap, x, y) == (row[x] <= max_distance * max_distance)
  } by {
    scan_gives_distance(bitmap, kept, x, y, row[x])
  }

  if row.find_where(squared => squared > max_distance * max_distance) is some(x) {
    fail TooFar { x, y }
  }
}
