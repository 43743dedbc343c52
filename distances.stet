// The exact squared distance transform: a pass down the columns, and then one along the rows.

import parallel
import ./bitmap { Bitmap }
import ./gaps { Gaps, Seams }
import ./parabolas { Envelope }
import ./rows { Rows }

// Each pixel's squared distance to the nearest that's clear or outside.
internal type Distances { internal readonly size: Size, padding: Size, values: List<u32> }
  where values.size == size + 2 * padding

// Returns the distances row by row.
internal fn Distances.all(self) -> [u32] { @values[@padding..@padding + @size] }

// The number of distances in a huge page of 2 MB.
const page = 1 << 19

internal fn Distances.new(bitmap: Bitmap) -> Distances {
  // A large list of zeros only takes memory where it's written. Its two ends get small pages, which
  // are much slower to bring in than huge ones, so they're left unused.
  size = bitmap.width * bitmap.height
  padding = if size >= 4 * page { page } else { 0 }
  var values = List.filled(size + 2 * padding, u32(0))
  if size == 0 { return Distances { size, padding, values } }

  edit all = values[padding..padding + size]
  if padding > 0 { bring_in_pages(bitmap, edit all) }
  seams = Seams.new(bitmap)
  band_size = bitmap.band_rows() * bitmap.width
  parallel.each_index(bitmap.band_count(), band => {
    edit part = all.chunk_up_to(band, band_size)
    rows = Rows.new(bitmap, band)
    if rows.words.any(word => word != 0) {
      measure_band(Gaps.new(rows, seams, band), rows.count, bitmap.width, edit part)
    }
  })

  Distances { size, padding, values }
}

// Writes to each page that will be needed. Otherwise two cores whose bands share a page would often
// reach it together, and the system would clear one for each.
fn bring_in_pages(bitmap: Bitmap, edit distances: [u32]) {
  distances.parallel_chunks(page, (start, edit part) => {
    if bitmap.words[start / 64..(start + part.size) / 64].any(word => word != 0) {
      part[part.size / 2] = 0
    }
  })
}

fn measure_band(gaps: Gaps, count: Int, width: Int, edit distances: [u32]) {
  var envelopes = List.filled(count, Envelope {})
  envelopes[0] = Envelope.of_row(gaps.row(0))
  if count > 1 { envelopes[count - 1] = Envelope.of_row(gaps.row(count - 1)) }
  stack_between(gaps, 0, count - 1, edit envelopes)
  for y, envelope in envelopes {
    envelope.measure(gaps.row(y), edit distances.chunk(y, width))
  }
}

// Finds the envelopes between two rows that have theirs. The middle row goes first, since the
// nearer those two are, the fewer columns they leave to try.
fn stack_between(gaps: Gaps, above: Int, below: Int, edit envelopes: [Envelope]) {
  decreases below - above

  if below - above < 2 { return }
  y = (above + below) / 2
  envelopes[y] =
    Envelope.between(gaps.row(y), envelopes[above], envelopes[below], u16(below - y - 1))
  stack_between(gaps, above, y, edit envelopes)
  stack_between(gaps, y, below, edit envelopes)
}
