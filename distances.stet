// The exact squared distance transform: a pass down the columns, and then one along the rows.

import masks
import parallel
import ./bitmap {
  Band, Bitmap, RowCount, Rows, Side, band_has_rows, bit_at, bits_from, is_bit_set, max_long_side,
  packed, padded, set_bits, strip_count,
}
import ./terms/nearest {
  Stacked, corners_serve, distance_at, looks_across, looks_farther, nearest_column,
  nearest_is_lowest, neighbours_serve, row_gives_distance, serves, square_is_within, wins_across,
}
import ./terms/workpiece { Workpiece, can_open, is_near_kept, scan_gives_distance }

part distances/gaps, distances/parabolas, distances/tiles, distances/candidates
part distances/open, distances/scan, distances/spans
part distances/proofs/distances, distances/proofs/gaps, distances/proofs/open
part distances/proofs/parabolas, distances/proofs/scan, distances/proofs/tiles

// No pixel is farther than this from what has to stay, if anything does, so its squared distance
// fits in a u32. The limit on a bitmap's short side sees to that on a closed plate, and an open one
// is refused otherwise.
internal const max_distance = 65_535

// The squared distance of every pixel on an open plate where nothing has to stay. It's not a sum of
// two squares, so it can't be taken for a real one.
internal const unbounded = (1 << 32) - 1

// Each pixel's squared distance to the nearest that has to stay. They begin after `padding`,
// and are followed by zeros up to a whole word of pixels.
internal type Distances {
  internal readonly size: Size,
  internal readonly is_open: Bool,
  padding: Size,
  band_size: Size,
  values: List<u32>,
  spans: List<Spans>,
} where values.size == size.round_up(64) + 2 * padding

// The distance of pixel `at`, counting row by row from the start of row `top`.
spec fn distance_of(workpiece: Workpiece, top: Int, at: Int) -> Int {
  opaque

  claim 0 <= result <= unbounded

  width = workpiece.lettering.width
  if width == 0 { 0 } else { workpiece.distance(at % width, top + at / width) }
}

// The plate that these were measured on, if `bitmap` is its lettering.
internal spec fn Distances.workpiece(self, bitmap: Bitmap) -> Workpiece {
  Workpiece { lettering: bitmap, is_open: @is_open }
}

internal spec fn Distances.are_of(self, bitmap: Bitmap) -> Bool {
  opaque

  all = @values[@padding..@values.size - @padding]
  @size == bitmap.width * bitmap.height
    and @band_size == bitmap.full_rows() * bitmap.width
    and @spans.size == bitmap.band_count()
    and (every at in 0..all.size { all[at] == distance_of(@workpiece(bitmap), 0, at) })
    and every band in 0..@spans.size {
      @spans[band].are_of(band_distances(@workpiece(bitmap), band))
    }
}

// Returns the distances row by row.
internal fn Distances.all(self) -> [u32] { @values[@padding..@padding + @size] }

// Returns the pixels of a band whose squared distance is more than `limit`.
internal fn Distances.farther_than(self, bitmap: ProofOnly<Bitmap>, band: Int, limit: u32) -> Band {
  proved require @are_of(bitmap) and 0 <= band < bitmap.band_count() and limit < unbounded
  claim bitmap.fits(band, result) and result is not :runs(_)
  claim every y in 0..bitmap.bottom(band) - bitmap.top(band) {
    every x in 0..bitmap.width {
      result.pixel(bitmap.width, x, y)
        == (@workpiece(bitmap).distance(x, bitmap.top(band) + y) > limit)
    }
  } by {
    distance_of_pixel(@workpiece(bitmap), bitmap.top(band), x, y)
  }

  proof has_band(@workpiece(bitmap), band)

  part = @values[@padding..@values.size - @padding].chunk_up_to(band, @band_size)
  prove part == band_distances(@workpiece(bitmap), band) and part.size <= 1 << 40
  Band.of(@spans[band].farther_than(part, limit))
}

// The number of distances in a huge page of 2 MB.
const page = 1 << 19

internal fn Distances.new(bitmap: Bitmap) -> Distances {
  proved require bitmap.is_in_bits()
  claim result.size == bitmap.width * bitmap.height and result.are_of(bitmap) and not result.is_open

  // A large list of zeros only takes memory where it's written. Its two ends get small pages, which
  // are much slower to bring in than huge ones, so they're left unused.
  proof has_few_pixels(bitmap)
  size = bitmap.width * bitmap.height
  padding = if size >= 4 * page { page } else { 0 }
  var values = List.filled(size.round_up(64) + 2 * padding, u32(0))
  edit all = values[padding..padding + size.round_up(64)]
  if padding > 0 { bring_in_pages(bitmap, edit all) }

  band_size = bitmap.band_rows() * bitmap.width
  spans = measure_bands(bitmap, band_size, edit all)
  Distances { size, is_open: false, padding, band_size, values, spans }
}

// Writes the distances over zeros, and returns each band's spans.
fn measure_bands(bitmap: Bitmap, band_size: Size, edit all: [u32]) -> List<Spans> {
  proved require bitmap.is_in_bits() and has_sizes(bitmap, band_size, all.size)
  proved require every at in 0..all.size { all[at] == 0 }
  claim every at in 0..all.size { all[at] == distance_of(Workpiece.closed(bitmap), 0, at) }
  claim result.size == bitmap.band_count()
  claim every band in 0..result.size {
    result[band].are_of(band_distances(Workpiece.closed(bitmap), band))
  }

  seams = Seams.new(bitmap)
  var spans = List.filled(bitmap.band_count(), Spans {})
  parallel.each_index(spans.size, band => {
    invariant every at in 0..min(band * band_size, all.size) {
      all[at] == distance_of(Workpiece.closed(bitmap), 0, at)
    }

    invariant every done in 0..band {
      spans[done].are_of(band_distances(Workpiece.closed(bitmap), done))
    }

    proof has_chunk(bitmap, band_size, all.size, band)
    spans[band] = measure_band(bitmap, seams, band, edit all.chunk_up_to(band, band_size))
  })

  proof has_all_bands(bitmap)

  spans
}

// Writes to each page that will be needed. Otherwise two cores whose bands share a page would often
// reach it together, and the system would clear one for each.
fn bring_in_pages(bitmap: Bitmap, edit distances: [u32]) {
  require bitmap.width > 0
  proved require bitmap.is_in_bits() and every at in 0..distances.size { distances[at] == 0 }
  claim every at in 0..distances.size { distances[at] == 0 }

  band_size = bitmap.band_rows() * bitmap.width
  distances.parallel_chunks(page, (start, edit part) => {
    for band in start / band_size
        ..min((start + part.size).ceil_div(band_size), bitmap.band_count()) {
      if not bitmap.words(band).is_empty() { part[part.size / 2] = 0 }
    }
  })
}

// Writes a band's distances over zeros, and returns their spans.
fn measure_band(bitmap: Bitmap, seams: Seams, band: Int, edit distances: [u32]) -> Spans {
  spec top = bitmap.top(band)
  spec wanted = band_distances(Workpiece.closed(bitmap), band)
  require 0 <= band < bitmap.band_count()
  proved require bitmap.is_in_bits() and seams.are_of(bitmap) and distances.size == wanted.size
  proved require every at in 0..distances.size { distances[at] == 0 }
  claim distances == wanted and result.are_of(wanted)

  proof is_zero_where_clear(Workpiece.closed(bitmap), band, bitmap.words(band))
  if bitmap.words(band).is_empty() { return Spans {} }

  rows = Rows.new(bitmap, band)
  spacing = if bitmap.width <= max_tiled_width { tile_rows + 1 } else { 1 }
  gaps = Gaps.new(proof_only(bitmap), rows, seams, band, spacing)
  envelopes = stack_keys(proof_only(bitmap), proof_only(top), gaps)
  measure_keys(bitmap, proof_only(top), gaps, envelopes, edit distances)
  if gaps.keys < rows.count {
    measure_between(bitmap, proof_only(top), rows, gaps, envelopes, edit distances)
  }

  proof is_finished(bitmap, band, gaps, distances)
  Spans.new(bitmap.words(band), distances)
}

// Measures the key rows from their envelopes.
fn measure_keys(
  bitmap: Bitmap,
  top: ProofOnly<Int>,
  gaps: Gaps,
  envelopes: [Envelope],
  edit distances: [u32],
) {
  proved require are_stacked(bitmap, top, gaps, envelopes) and bitmap.width > 0
  proved require distances.size >= (gaps.last_row + 1) * bitmap.width
    and distances.all(distance => distance == 0)
  claim has_progress(bitmap, top, gaps, distances, gaps.last_row + 1, 0)

  for key, envelope in envelopes {
    invariant has_progress(
      bitmap,
      top,
      gaps,
      distances,
      if key == 0 { 0 } else { gaps.y(key - 1) + 1 },
      0,
    )

    spec before = distances
    proof starts_key(bitmap, top, gaps, envelope, distances, key)
    envelope.measure(gaps.row(key), edit distances.chunk(gaps.y(key), bitmap.width))
    proof ends_key(bitmap, top, gaps, before, distances, key)
  }
}

// Measures the rows between the key rows, in tiles.
fn measure_between(
  bitmap: Bitmap,
  top: ProofOnly<Int>,
  rows: Rows,
  gaps: Gaps,
  envelopes: [Envelope],
  edit distances: [u32],
) {
  proved require are_stacked(bitmap, top, gaps, envelopes) and 0 < bitmap.width <= max_tiled_width
  proved require rows.count == gaps.last_row + 1
    and rows.strips == bitmap.width / 64 + 1
    and are_rows(rows.words, bitmap, top, rows.count)
  proved require distances.size >= rows.count * bitmap.width
    and has_progress(bitmap, top, gaps, distances, rows.count, 0)
  claim has_progress(bitmap, top, gaps, distances, rows.count, gaps.last_row)

  width = bitmap.width
  var tiles = Tiles.new(width)
  for key in 1..gaps.keys {
    (above, below) = (gaps.y(key - 1), gaps.y(key))
    spec before = distances
    proof starts_tiles(bitmap, top, gaps, distances, key)
    if below - above >= 2 {
      spec scene = Scene { bitmap, above: top + above, below: top + below }
      tiles.gather(
        proof_only(scene),
        rows,
        Measured.new(gaps, envelopes, key - 1, distances.chunk(above, width)),
        Measured.new(gaps, envelopes, key, distances.chunk(below, width)),
      )

      tiles.measure(
        proof_only(scene),
        below - above - 1,
        edit distances[(above + 1) * width..below * width],
      )
    }

    proof ends_tiles(bitmap, top, gaps, before, distances, key)
  }
}

// Returns the envelope of each key row, in a band that begins at row `top`.
fn stack_keys(bitmap: ProofOnly<Bitmap>, top: ProofOnly<Int>, gaps: Gaps) -> List<Envelope> {
  proved require gaps.are_of(bitmap, top) and 0 <= top and top + gaps.last_row < bitmap.height
  claim are_stacked(bitmap, top, gaps, result)

  last = gaps.keys - 1
  var envelopes = List.filled(gaps.keys, Envelope {})
  envelopes[0] = stack_alone(bitmap, top, gaps, 0)
  if last > 0 { envelopes[last] = stack_alone(bitmap, top, gaps, last) }
  stack_between(bitmap, top, gaps, 0, last, edit envelopes)
  envelopes
}

fn stack_alone(bitmap: ProofOnly<Bitmap>, top: ProofOnly<Int>, gaps: Gaps, key: Int) -> Envelope {
  require 0 <= key < gaps.keys
  proved require gaps.are_of(bitmap, top) and 0 <= top and top + gaps.last_row < bitmap.height
  claim serves(result, gaps.row(key), bitmap, top + gaps.y(key))

  proof gaps.has_row(bitmap, top, key)

  envelope = Envelope.of_row(gaps.row(key))
  proof corners_serve(envelope, gaps.row(key), bitmap, top + gaps.y(key))
  envelope
}

// Finds the envelopes between two key rows that have theirs. The middle one goes first, since the
// nearer those two are, the fewer columns they leave to try.
fn stack_between(
  bitmap: ProofOnly<Bitmap>,
  top: ProofOnly<Int>,
  gaps: Gaps,
  above: Int,
  below: Int,
  edit envelopes: [Envelope],
) {
  require 0 <= above <= below < gaps.keys and envelopes.size == gaps.keys
  proved require gaps.are_of(bitmap, top) and 0 <= top and top + gaps.last_row < bitmap.height
  proved require is_stacked(bitmap, top, gaps, envelopes, above)
    and is_stacked(bitmap, top, gaps, envelopes, below)
  decreases below - above
  claim every key in 0..gaps.keys {
    above < key < below or identical(envelopes[key], (old envelopes)[key])
  }

  claim every key in above..below + 1 { is_stacked(bitmap, top, gaps, envelopes, key) }

  if below - above < 2 { return }
  key = (above + below) / 2
  near = u16(max(gaps.y(key) - gaps.y(above), gaps.y(below) - gaps.y(key)) - 1)
  spec upper = Stacked {
    envelope: envelopes[above],
    gaps: gaps.row(above),
    row: top + gaps.y(above),
  }

  spec lower = Stacked {
    envelope: envelopes[below],
    gaps: gaps.row(below),
    row: top + gaps.y(below),
  }

  proof gaps.has_row(bitmap, top, key)

  envelopes[key] = Envelope.between(gaps.row(key), envelopes[above], envelopes[below], near)
  spec middle = Stacked { envelope: envelopes[key], gaps: gaps.row(key), row: top + gaps.y(key) }
  proof neighbours_serve(bitmap, middle, upper, lower, near)
  stack_between(bitmap, top, gaps, above, key, edit envelopes)
  stack_between(bitmap, top, gaps, key, below, edit envelopes)
}
