// Why the bands' rows, each written in its turn, add up to the distances of the whole bitmap.

part of distances

spec fn is_stacked(bitmap: Bitmap, top: Int, gaps: Gaps, envelopes: [Envelope], key: Int) -> Bool {
  0 <= key < gaps.keys
    and key < envelopes.size
    and serves(envelopes[key], gaps.row(key), bitmap, top + gaps.y(key))
}

spec fn are_stacked(bitmap: Bitmap, top: Int, gaps: Gaps, envelopes: [Envelope]) -> Bool {
  0 <= top
    and top + gaps.last_row < bitmap.height
    and envelopes.size == gaps.keys
    and every key in 0..gaps.keys { is_stacked(bitmap, top, gaps, envelopes, key) }
}

spec fn band_pixels(bitmap: Bitmap, band: Int) -> Int {
  (bitmap.bottom(band) - bitmap.top(band)) * bitmap.width
}

// A band's distances, with zeros up to a whole word of pixels.
spec fn band_distances(workpiece: Workpiece, band: Int) -> [u32] {
  opaque

  claim result.size == (max(band_pixels(workpiece.lettering, band), 0) + 63) / 64 * 64
  claim every at in 0..result.size {
    result[at] == distance_of(workpiece, workpiece.lettering.top(band), at)
  }

  range_list(0, (max(band_pixels(workpiece.lettering, band), 0) + 63) / 64 * 64).map(at => {
    u32(distance_of(workpiece, workpiece.lettering.top(band), at))
  })
}

proof fn distance_of_pixel(workpiece: Workpiece, top: Int, x: Int, y: Int) {
  require 0 <= x < workpiece.lettering.width, 0 <= y
  claim distance_of(workpiece, top, y * workpiece.lettering.width + x)
    == workpiece.distance(x, top + y)
}

internal proof fn Distances.has_pixel(self, bitmap: Bitmap, x: Int, y: Int) {
  require @are_of(bitmap), 0 <= x < bitmap.width, 0 <= y < bitmap.height
  claim 0 <= y * bitmap.width + x < @size
    and @all()[y * bitmap.width + x] == @workpiece(bitmap).distance(x, y)

  unfold @are_of(bitmap)
  distance_of_pixel(@workpiece(bitmap), 0, x, y)
}

proof fn counts_from_row(workpiece: Workpiece, top: Int, rows: Int, at: Int) {
  spec bitmap = workpiece.lettering

  require bitmap.width > 0, rows >= 0, at >= 0

  claim distance_of(workpiece, top, rows * bitmap.width + at)
    == distance_of(workpiece, top + rows, at)
}

proof fn has_few_pixels(bitmap: Bitmap) {
  claim 0 <= bitmap.width * bitmap.height <= 131_070 << 31
  claim 0 <= bitmap.full_rows() * bitmap.width <= 1 << 44
}

// A band's distances are a chunk of the whole bitmap's.
proof fn has_band(workpiece: Workpiece, band: Int) {
  spec bitmap = workpiece.lettering
  spec band_size = bitmap.full_rows() * bitmap.width
  spec (start, size) = (band * band_size, (bitmap.width * bitmap.height + 63) / 64 * 64)
  spec wanted = band_distances(workpiece, band)

  require 0 <= band < bitmap.band_count()

  claim band <= start < size and wanted.size == min(band_size, size - start)
  claim every at in start..start + wanted.size {
    distance_of(workpiece, 0, at) == wanted[at - start]
  } by {
    counts_from_row(workpiece, 0, bitmap.top(band), at - start)
  }

  prove band_pixels(bitmap, band) == min(band_size, bitmap.width * bitmap.height - start) > 0
}

// These are the sizes of a whole band's distances, and of all the bands'.
spec fn has_sizes(bitmap: Bitmap, band_size: Int, size: Int) -> Bool {
  opaque

  band_size == bitmap.full_rows() * bitmap.width
    and size == (bitmap.width * bitmap.height + 63) / 64 * 64
}

proof fn has_chunk(bitmap: Bitmap, band_size: Int, size: Int, band: Int) {
  spec (start, wanted) = (band * band_size, band_distances(Workpiece.closed(bitmap), band))

  require has_sizes(bitmap, band_size, size), 0 <= band < bitmap.band_count()

  claim band <= start < size and wanted.size == min(band_size, size - start)
  claim every at in start..start + wanted.size {
    distance_of(Workpiece.closed(bitmap), 0, at) == wanted[at - start]
  }

  has_band(Workpiece.closed(bitmap), band)
}

proof fn has_all_bands(bitmap: Bitmap) {
  spec (count, band_size) = (bitmap.band_count(), bitmap.full_rows() * bitmap.width)
  claim count * band_size >= (bitmap.width * bitmap.height + 63) / 64 * 64
}

proof fn is_zero_where_clear(workpiece: Workpiece, band: Int, words: [u64]) {
  spec bitmap = workpiece.lettering
  spec wanted = band_distances(workpiece, band)

  require 0 <= band < bitmap.band_count()
  require every y in bitmap.top(band)..bitmap.bottom(band) {
    every x in 0..bitmap.width {
      bitmap.pixel(x, y) == packed(words, bitmap.width, x, y - bitmap.top(band))
    }
  }

  claim every at in 0..wanted.size { bit_at(words, at) or wanted[at] == 0 }
}

spec fn is_key(gaps: Gaps, y: Int) -> Bool { y == gaps.last_row or gaps.spacing == 1 or y % 8 == 0 }

// The key rows before `keys_end` are measured, and so are all the rows before `rows_end`. The rest
// are still 0.
spec fn has_progress(
  bitmap: Bitmap,
  top: Int,
  gaps: Gaps,
  distances: [u32],
  keys_end: Int,
  rows_end: Int,
) -> Bool {
  opaque

  bitmap.width > 0 and every at in 0..distances.size {
    y = at / bitmap.width
    distances[at]
      == if y < rows_end or y < keys_end and is_key(gaps, y) {
        distance_of(Workpiece.closed(bitmap), top, at)
      } else {
        0
      }
  }
}

proof fn starts_key(
  bitmap: Bitmap,
  top: Int,
  gaps: Gaps,
  envelope: Envelope,
  distances: [u32],
  key: Int,
) {
  spec (y, width) = (gaps.y(key), bitmap.width)

  require 0 <= key < gaps.keys, width > 0, distances.size >= (gaps.last_row + 1) * width
  require serves(envelope, gaps.row(key), bitmap, top + y)
  require has_progress(
    bitmap,
    top,
    gaps,
    distances,
    if key == 0 { 0 } else { gaps.y(key - 1) + 1 },
    0,
  )

  claim 0 <= y * width
    and y * width + width <= distances.size
    and is_gap_row(gaps.row(key), bitmap, top + y)
  claim has_margins(gaps.row(key), width)
    and envelope.is_of(gaps.row(key))
    and envelope.is_complete(gaps.row(key), width)
  claim every at in y * width..y * width + width { distances[at] == 0 } by {
    unfold has_progress(
      bitmap,
      top,
      gaps,
      distances,
      if key == 0 { 0 } else { gaps.y(key - 1) + 1 },
      0,
    )
  }
}

proof fn ends_key(bitmap: Bitmap, top: Int, gaps: Gaps, before: [u32], after: [u32], key: Int) {
  spec (y, width) = (gaps.y(key), bitmap.width)

  require 0 <= key < gaps.keys,
    width > 0,
    after.size == before.size,
    is_gap_row(gaps.row(key), bitmap, top + y)
  require has_progress(bitmap, top, gaps, before, if key == 0 { 0 } else { gaps.y(key - 1) + 1 }, 0)
  require every at in 0..after.size {
    after[at]
      == if y * width <= at < y * width + width {
        lowest_height(gaps.row(key), margin + at - y * width)
      } else {
        before[at]
      }
  }

  claim has_progress(bitmap, top, gaps, after, y + 1, 0)

  prove every at in 0..after.size {
    after[at]
      == if at / width < y + 1 and is_key(gaps, at / width) {
        distance_of(Workpiece.closed(bitmap), top, at)
      } else {
        0
      }
  } by {
    if at / width == y {
      row_gives_distance(gaps.row(key), bitmap, at - y * width, top + y)
    }
  }
}

proof fn has_key_row(
  bitmap: Bitmap,
  top: Int,
  gaps: Gaps,
  distances: [u32],
  rows_end: Int,
  key: Int,
) {
  spec (y, width) = (gaps.y(key), bitmap.width)

  require 0 <= key < gaps.keys, width > 0, distances.size >= (gaps.last_row + 1) * width
  require has_progress(bitmap, top, gaps, distances, gaps.last_row + 1, rows_end)

  claim 0 <= y * width and y * width + width <= distances.size
  claim are_distances(distances[y * width..y * width + width], bitmap, top + y)
}

proof fn starts_tiles(bitmap: Bitmap, top: Int, gaps: Gaps, distances: [u32], key: Int) {
  spec (above, below, width) = (gaps.y(key - 1), gaps.y(key), bitmap.width)

  require 1 <= key < gaps.keys, width > 0, distances.size >= (gaps.last_row + 1) * width
  require has_progress(bitmap, top, gaps, distances, gaps.last_row + 1, above)

  claim 0 <= above < below <= above + 8
    and 0 <= above * width
    and (above + 1) * width <= below * width
    and below * width + width <= distances.size
  claim are_distances(distances[above * width..above * width + width], bitmap, top + above)
  claim are_distances(distances[below * width..below * width + width], bitmap, top + below)
  claim every at in (above + 1) * width..below * width { distances[at] == 0 }

  has_key_row(bitmap, top, gaps, distances, above, key - 1)
}

proof fn ends_tiles(bitmap: Bitmap, top: Int, gaps: Gaps, before: [u32], after: [u32], key: Int) {
  spec (above, below, width) = (gaps.y(key - 1), gaps.y(key), bitmap.width)
  spec start = (above + 1) * width

  require 1 <= key < gaps.keys, width > 0, after.size == before.size
  require has_progress(bitmap, top, gaps, before, gaps.last_row + 1, above)
  require every at in 0..after.size {
    after[at]
      == if start <= at < below * width {
        distance_at(bitmap, (at - start) % width, top + above + 1 + (at - start) / width)
      } else {
        before[at]
      }
  }

  claim has_progress(bitmap, top, gaps, after, gaps.last_row + 1, below)
}

proof fn is_finished(bitmap: Bitmap, band: Int, gaps: Gaps, distances: [u32]) {
  spec (top, wanted) = (bitmap.top(band), band_distances(Workpiece.closed(bitmap), band))
  spec rows_end = if gaps.keys <= gaps.last_row { gaps.last_row } else { 0 }

  require 0 <= band < bitmap.band_count(),
    distances.size == wanted.size,
    gaps.last_row + 1 == bitmap.bottom(band) - top
  require has_progress(bitmap, top, gaps, distances, gaps.last_row + 1, rows_end)

  claim distances == wanted
}
