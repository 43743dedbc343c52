// The exact squared distance transform: a pass down the columns, and then one along the rows.

import parallel
import ./band { Band }
import ./bitmap { Bitmap }
import ./candidates { max_tiled_width }
import ./gaps { Gaps, Seams }
import ./nearest { Stacked, corners_serve, has_shape, neighbours_serve, serves }
import ./parabolas { Envelope }
import ./rows { Rows }
import ./spans { Spans }
import ./tiles { Measured, Scene, Tiles, tile_rows }

// Each pixel's squared distance to the nearest that's clear or outside. They begin after `padding`,
// and are followed by zeros up to a whole word of pixels.
internal type Distances {
  internal readonly size: Size,
  padding: Size,
  band_size: Size,
  values: List<u32>,
  spans: List<Spans>,
} where values.size == size.round_up(64) + 2 * padding

// Returns the distances row by row.
internal fn Distances.all(self) -> [u32] { @values[@padding..@padding + @size] }

// Returns the pixels of a band whose squared distance is more than `limit`.
internal fn Distances.farther_than(self, band: Int, limit: u32) -> Band {
  part = @values[@padding..@values.size - @padding].chunk_up_to(band, @band_size)
  Band.of(@spans[band].farther_than(part, limit))
}

// The number of distances in a huge page of 2 MB.
const page = 1 << 19

internal fn Distances.new(bitmap: Bitmap) -> Distances {
  // A large list of zeros only takes memory where it's written. Its two ends get small pages, which
  // are much slower to bring in than huge ones, so they're left unused.
  size = bitmap.width * bitmap.height
  padding = if size >= 4 * page { page } else { 0 }
  var values = List.filled(size.round_up(64) + 2 * padding, u32(0))
  edit all = values[padding..padding + size.round_up(64)]
  if padding > 0 { bring_in_pages(bitmap, edit all) }

  lettering: ProofOnly<Bitmap> = proof_only(bitmap)
  seams = Seams.new(bitmap)
  spacing = if bitmap.width <= max_tiled_width { tile_rows + 1 } else { 1 }
  band_size = bitmap.band_rows() * bitmap.width
  var spans = List.filled(bitmap.band_count(), Spans {})
  parallel.each_index(spans.size, band => {
    edit part = all.chunk_up_to(band, band_size)
    if not bitmap.words(band).is_empty() {
      rows = Rows.new(bitmap, band)
      measure_band(
        lettering,
        band,
        rows,
        Gaps.new(lettering, rows, seams, band, spacing),
        bitmap.width,
        edit part,
      )
      spans[band] = Spans.new(bitmap.words(band), part)
    }
  })

  Distances { size, padding, band_size, values, spans }
}

// Writes to each page that will be needed. Otherwise two cores whose bands share a page would often
// reach it together, and the system would clear one for each.
fn bring_in_pages(bitmap: Bitmap, edit distances: [u32]) {
  band_size = bitmap.band_rows() * bitmap.width
  distances.parallel_chunks(page, (start, edit part) => {
    for band in start / band_size..(start + part.size).ceil_div(band_size) {
      if not bitmap.words(band).is_empty() { part[part.size / 2] = 0 }
    }
  })
}

// Measures the key rows from their envelopes, and the rows between them in tiles.
fn measure_band(
  bitmap: ProofOnly<Bitmap>,
  band: Int,
  rows: Rows,
  gaps: Gaps,
  width: Int,
  edit distances: [u32],
) {
  envelopes = stack_keys(bitmap, proof_only(bitmap.top(band)), gaps)
  for key, envelope in envelopes {
    envelope.measure(gaps.row(key), edit distances.chunk(gaps.y(key), width))
  }

  if gaps.keys == rows.count { return }
  var tiles = Tiles.new(width)
  for key in 1..gaps.keys {
    (top, bottom) = (gaps.y(key - 1), gaps.y(key))
    if bottom - top < 2 { continue }
    spec scene = Scene { bitmap, above: bitmap.top(band) + top, below: bitmap.top(band) + bottom }
    tiles.gather(
      proof_only(scene),
      rows,
      Measured.new(gaps, envelopes, key - 1, distances.chunk(top, width)),
      Measured.new(gaps, envelopes, key, distances.chunk(bottom, width)),
    )

    tiles.measure(
      proof_only(scene),
      bottom - top - 1,
      edit distances[(top + 1) * width..bottom * width],
    )
  }
}

spec fn is_stacked(bitmap: Bitmap, top: Int, gaps: Gaps, envelopes: [Envelope], key: Int) -> Bool {
  0 <= key < gaps.keys
    and key < envelopes.size
    and serves(envelopes[key], gaps.row(key), bitmap, top + gaps.y(key))
}

// Returns the envelope of each key row, in a band that begins at row `top`.
fn stack_keys(bitmap: ProofOnly<Bitmap>, top: ProofOnly<Int>, gaps: Gaps) -> List<Envelope> {
  proved require gaps.are_of(bitmap, top) and 0 <= top and top + gaps.last_row < bitmap.height
  claim result.size == gaps.keys
  claim every key in 0..gaps.keys { is_stacked(bitmap, top, gaps, result, key) }

  last = gaps.keys - 1
  var envelopes = List.filled(gaps.keys, Envelope {})
  envelopes[0] = stack_alone(bitmap, top, gaps, 0)
  if last > 0 { envelopes[last] = stack_alone(bitmap, top, gaps, last) }
  stack_between(bitmap, top, gaps, 0, last, edit envelopes)
  envelopes
}

fn stack_alone(bitmap: ProofOnly<Bitmap>, top: ProofOnly<Int>, gaps: Gaps, key: Int) -> Envelope {
  require 0 <= key < gaps.keys
  proved require gaps.are_of(bitmap, top) and 0 <= top and top + gaps.last_row < bitmap.height
  claim serves(result, gaps.row(key), bitmap, top + gaps.y(key))

  proof {
    gaps.has_row(bitmap, top, key)
    has_shape(gaps.row(key), bitmap, top + gaps.y(key))
  }

  envelope = Envelope.of_row(gaps.row(key))
  proof corners_serve(envelope, gaps.row(key), bitmap, top + gaps.y(key))
  envelope
}

// Finds the envelopes between two key rows that have theirs. The middle one goes first, since the
// nearer those two are, the fewer columns they leave to try.
fn stack_between(
  bitmap: ProofOnly<Bitmap>,
  top: ProofOnly<Int>,
  gaps: Gaps,
  above: Int,
  below: Int,
  edit envelopes: [Envelope],
) {
  require 0 <= above <= below < gaps.keys and envelopes.size == gaps.keys
  proved require gaps.are_of(bitmap, top) and 0 <= top and top + gaps.last_row < bitmap.height
  proved require is_stacked(bitmap, top, gaps, envelopes, above)
    and is_stacked(bitmap, top, gaps, envelopes, below)
  decreases below - above
  claim every key in 0..gaps.keys {
    above < key < below or identical(envelopes[key], (old envelopes)[key])
  }

  claim every key in above..below + 1 { is_stacked(bitmap, top, gaps, envelopes, key) }

  if below - above < 2 { return }
  key = (above + below) / 2
  prove gaps.y(above) < gaps.y(key) < gaps.y(below)
  near = u16(max(gaps.y(key) - gaps.y(above), gaps.y(below) - gaps.y(key)) - 1)
  spec upper = Stacked {
    envelope: envelopes[above],
    gaps: gaps.row(above),
    row: top + gaps.y(above),
  }

  spec lower = Stacked {
    envelope: envelopes[below],
    gaps: gaps.row(below),
    row: top + gaps.y(below),
  }

  proof {
    gaps.has_row(bitmap, top, key)
    has_shape(gaps.row(key), bitmap, top + gaps.y(key))
    unfold serves(upper.envelope, upper.gaps, bitmap, upper.row)
    unfold serves(lower.envelope, lower.gaps, bitmap, lower.row)
  }

  envelopes[key] = Envelope.between(gaps.row(key), envelopes[above], envelopes[below], near)
  spec middle = Stacked { envelope: envelopes[key], gaps: gaps.row(key), row: top + gaps.y(key) }
  proof neighbours_serve(bitmap, middle, upper, lower, near)
  stack_between(bitmap, top, gaps, above, key, edit envelopes)
  stack_between(bitmap, top, gaps, key, below, edit envelopes)
}
