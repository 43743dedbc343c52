// The pass down the columns, which finds each pixel's gap: how many rows away the nearest target in
// its column is.
//
// In a column every target's parabola has height 0, so the lowest one is that of the nearest target
// above or below, and two counters find it. All columns count side by side, a row at a time, which
// reads memory in order and suits vector instructions.

import parallel
import ./bitmap { Bitmap, bits_from }

// Work is shared among cores in bands of this many rows. With 64, a band begins on a word of the
// bitmap and is exactly `width` words long.
internal const band_rows = 64

// The gaps just outside each band, from which a band can work out its own without the others. That
// way the gaps of a whole bitmap are never in memory at once.
internal type Columns {
  targets: read Bitmap,
  outside_gap: u32,
  above: List<u32>,  // For each band, the gaps upward from the row before its first.
  below: List<u32>,  // For each band, the gaps downward from the row after its last.
}

internal fn band_count(bitmap: Bitmap) -> Int { bitmap.height.ceil_div(band_rows) }

fn rows_of(bitmap: Bitmap, band: Int) -> (Int, Int) {
  (band * band_rows, min((band + 1) * band_rows, bitmap.height))
}

// The set pixels of `targets` have a gap of 0, and those just outside it have `outside_gap`.
internal fn Columns.new(targets: Bitmap, outside_gap: u32) -> Columns {
  (above, below) = parallel.both_complete(
    () => gaps_above_bands(targets, outside_gap),
    () => gaps_below_bands(targets, outside_gap),
  )

  Columns { targets, outside_gap, above, below }
}

fn gaps_above_bands(targets: Bitmap, outside_gap: u32) -> List<u32> {
  width = targets.width
  var gaps = List.filled(band_count(targets) * width, outside_gap)
  for band in 1..band_count(targets) {
    gaps.copy_items((band - 1) * width, band * width, width)
    (top, bottom) = rows_of(targets, band - 1)
    for y in top..bottom {
      advance(edit gaps.chunk(band, width), targets.words, y * width)
    }
  }

  gaps
}

fn gaps_below_bands(targets: Bitmap, outside_gap: u32) -> List<u32> {
  width = targets.width
  var gaps = List.filled(band_count(targets) * width, outside_gap)
  for band in reverse 1..band_count(targets) {
    gaps.copy_items(band * width, (band - 1) * width, width)
    (top, bottom) = rows_of(targets, band)
    for y in reverse top..bottom {
      advance(edit gaps.chunk(band - 1, width), targets.words, y * width)
    }
  }

  gaps
}

// Calls `visit(y, gaps)` for each row of the band, from the bottom up. The gaps include the pixel
// outside each end of the row, so that of pixel x is `gaps[x + 1]`.
internal inline fn Columns.each_row(self, band: Int, visit: fn(Int, [u32])) {
  width = @targets.width
  (top, bottom) = rows_of(@targets, band)
  var gaps = List.filled(width + 2, @outside_gap), upward = List<u32>()
  upward.reserve((bottom - top) * width)

  gaps[1..width + 1].copy_from(@above.chunk(band, width))
  for y in top..bottom {
    advance(edit gaps[1..width + 1], @targets.words, y * width)
    upward.extend(gaps[1..width + 1])
  }

  gaps[1..width + 1].copy_from(@below.chunk(band, width))
  for y in reverse top..bottom {
    take_nearer(edit gaps[1..width + 1], upward.chunk(y - top, width))
    visit(y, gaps)
  }
}

// Moves one-way gaps on to the next row, whose pixels begin at bit `start` of `targets`.
//
// A gap can't wrap, since a column has at most 2^31 rows. A guard would slow the vector code.
simd fn advance(edit gaps: [u32], targets: [u64], start: Size) {
  var x: Size = 0
  while x + 32 <= gaps.size {
    bits = u32.wrap(bits_from(targets, start + x))
    for k in 0..32 {
      gaps[x + k] = if (bits & (u32(1) << k)) != 0 { 0 } else { gaps[x + k] +% 1 }
    }

    x += 32
  }

  if x == gaps.size { return }
  var rest = bits_from(targets, start + x)
  for edit gap in gaps[x..] {
    gap = if (rest & 1) != 0 { 0 } else { gap +% 1 }
    rest >>= 1
  }
}

// Moves gaps up a row, unless that row has a nearer target at or above it.
simd fn take_nearer(edit gaps: [u32], upward: [u32]) {
  require upward.size == gaps.size

  for x in 0..gaps.size { gaps[x] = min(gaps[x] +% 1, upward[x]) }
}
