// The pass along a row: the lower envelope of integer parabolas.
//
// If the nearest clear pixel in column `site` is `gap` rows away, then the squared distance to it
// from the row's pixel x is the parabola (x - site)² + gap². The lowest parabola at x gives the
// squared distance to the nearest in any column.
//
// Few columns need to be stacked:
// - One whose neighbours' gaps are no longer than its own is the lowest only at its own pixel. So
//   just the others, the corners, are stacked, and each pixel then tries its own gap as well.
// - A clear pixel that's the nearest to some point is also the nearest to every point on the way
//   there. So if it lies beyond another row, it has to be in that row's envelope. For that to hold,
//   an envelope keeps a parabola that's the lowest only between two pixels.

part of distances

// A place in a row of gaps, which is a column plus the margin.
type Site = u32 where it <= (1 << 31) + 128

// A parabola that's the lowest from just past `after`, up to the next piece's `after`.
data Piece { site: Site, after: u32 where it <= (1 << 32) - 1024, gap: u16 }

// The pieces run from the clear pixel before the row to the one that ends its last run. `columns`
// has a bit for each of the later ones.
internal data Envelope { pieces: List<Piece> = [], columns: List<u64> = [] }

internal spec fn height(site: Int, gap: Int, x: Int) -> Int {
  opaque

  claim result >= 0

  (x - site) * (x - site) + gap * gap
}

// Whether a site's parabola is the lowest at x, if every gap is made longer by `rise`. Of those
// that tie, the leftmost wins.
internal spec fn wins(gaps: [u16], site: Int, x: Int, rise: Int) -> Bool {
  0 <= site < gaps.size and rise >= 0 and every other in 0..gaps.size {
    height(site, gaps[site] + rise, x) + Int(other < site) <= height(other, gaps[other] + rise, x)
  }
}

// Whether the site wins anywhere, on its row or off it.
internal spec fn is_exposed(gaps: [u16], site: Int) -> Bool {
  opaque

  any x: Int {
    any rise: Int { wins(gaps, site, x, rise) }
  }
}

internal spec fn is_corner(gaps: [u16], site: Int) -> Bool {
  0 < site < gaps.size - 1 and max(gaps[site - 1], gaps[site + 1]) > gaps[site]
}

// The gaps are those of a row this wide, with its margins.
internal spec fn has_margins(gaps: [u16], width: Int) -> Bool {
  0 <= width <= max_long_side
    and gaps.size == 64 * (width / 64 + 1) + 2 * margin
    and every site in 0..gaps.size { margin <= site < margin + width or gaps[site] == 0 }
}

// The gaps fill whole strips, and begin after a clear pixel.
internal spec fn has_strips(gaps: [u16]) -> Bool {
  gaps.size % 64 == 0 and 128 <= gaps.size <= max_long_side + 128 and gaps[margin - 1] == 0
}

internal spec fn Envelope.keeps(self, site: Int) -> Bool {
  site == margin - 1 or bit_at(@columns, site - margin)
}

// Returns the envelope of a row from all of its corners.
simd fn Envelope.of_row(gaps: [u16]) -> Envelope {
  proved require has_strips(gaps)
  claim result.is_of(gaps)
  claim every site in margin..gaps.size - margin {
    if is_corner(gaps, site) and is_exposed(gaps, site) { result.keeps(site) }
  }

  stack(gaps, corners(gaps, u16.max_value(), _ => 0))
}

// Returns the envelope of a row that lies between two others, at most `near` + 1 rows from each.
simd fn Envelope.between(gaps: [u16], above: Envelope, below: Envelope, near: u16) -> Envelope {
  require above.columns.size == (gaps.size - 2 * margin) / 64,
    below.columns.size == above.columns.size
  proved require has_strips(gaps)
  claim result.is_of(gaps)
  claim every site in margin..gaps.size - margin {
    is_tried = gaps[site] <= near or above.keeps(site) or below.keeps(site)
    if is_tried and is_corner(gaps, site) and is_exposed(gaps, site) { result.keeps(site) }
  }

  stack(gaps, corners(gaps, near, strip => above.columns[strip] | below.columns[strip]))
}

// Returns a bit for each corner that has a gap of at most `near`, or is in `others`.
inline fn corners(gaps: [u16], near: u16, others: pure fn(Int) -> u64) -> List<u64> {
  proved require has_strips(gaps)
  claim result.size == (gaps.size - 2 * margin) / 64
  claim every x in 0..64 * result.size {
    bit_at(result, x)
      == (is_corner(gaps, margin + x)
        and (gaps[margin + x] <= near or has_bit(others(x / 64), x % 64)))
  }

  var words = List.filled((gaps.size - 2 * margin) / 64, u64(0))
  for strip, edit word in words {
    part = gaps[margin - 1 + 64 * strip..][..66]
    are_corners = masks.bitmask_x64(k => max(part[k], part[k + 2]) > part[k + 1])
    word = are_corners & (masks.bitmask_x64(k => part[k + 1] <= near) | others(strip))
  }

  words
}

// Each column is pushed and popped at most once, so the time is linear.
simd fn stack(gaps: [u16], take columns: List<u64>) -> Envelope {
  proved require has_strips(gaps) and columns.size == (gaps.size - 2 * margin) / 64
  proved require every x in 0..64 * columns.size {
    if bit_at(columns, x) { is_corner(gaps, margin + x) }
  }

  claim result.is_of(gaps)
  claim every x in 0..64 * columns.size {
    if bit_at(columns, x) and is_exposed(gaps, margin + x) { result.keeps(margin + x) }
  }

  spec given = columns
  xs = set_bits(columns)
  var top = Piece { site: margin - 1, after: 0, gap: 0 }, count = 1
  var pieces = List.filled(xs.size + 1, top)
  for n, x in xs {
    spec next = if n < xs.size { xs[n] } else { 64 * given.size }

    invariant 1 <= count <= n + 1 and top == pieces[count - 1] and top.site < margin + next
    invariant is_chain(gaps, pieces[..count]) and are_piece_columns(pieces[..count], columns, next)
    invariant only_hidden_are_dropped(gaps, given, columns, next)

    site: Site = u32(margin + x)
    gap = gaps[site]
    loop {
      invariant 1 <= count <= n + 1 and top == pieces[count - 1] and top.site < site
      invariant is_chain(gaps, pieces[..count]) and are_piece_columns(pieces[..count], columns, x)
      invariant only_hidden_are_dropped(gaps, given, columns, x)
      decreases count

      if takeover(top, site, gap) is some(after) {
        top = Piece { site, after, gap }
        break
      }

      proof pops(gaps, pieces[..count], site)
      spec before = columns
      column = Int(top.site) - margin
      columns[column >> 6] &= ~(u64(1) << (column & 63))
      prove every at: Int { bit_at(columns, at) == (bit_at(before, at) and at != column) }
      count -= 1
      top = pieces[count - 1]
    }

    spec following = if n + 1 < xs.size { xs[n + 1] } else { 64 * given.size }
    prove every at in x + 1..following { not bit_at(given, at) }
    pieces[count] = top
    count += 1
  }

  pieces.truncate(count)
  Envelope { pieces, columns }
}

// Returns the last x at which the piece is as low as a parabola with a later site, or none if that
// one is already lower at the piece's `after`.
inline fn takeover(piece: Piece, site: Site, gap: u16) -> u32? {
  require site > piece.site
  claim if result is some(last) { piece.after <= last <= (1 << 32) - 1024 }
  claim every x: Int {
    if x >= piece.after {
      is_lower = height(site, gap, x) < height(piece.site, piece.gap, x)
      is_lower == (result is none or x > (result else 0))
    }
  }

  // The later parabola is lower where apart·x > half. Halving first keeps the product within an
  // Int.
  half = (at_zero(site, gap) - at_zero(piece.site, piece.gap)) >> 1
  apart = Int(site - piece.site)
  if apart * Int(piece.after) > half { return none }
  u32(half / apart)
}

inline fn at_zero(site: Site, gap: u16) -> Int { Int(site) * Int(site) + Int(gap) * Int(gap) }

// The site whose parabola is the lowest at x.
internal spec fn lowest_site(gaps: [u16], x: Int) -> Int {
  opaque

  claim gaps.size == 0 or wins(gaps, result, x, 0)

  if gaps.size <= 1 { return 0 }
  (best, last) = (lowest_site(gaps[..gaps.size - 1], x), gaps.size - 1)
  if height(last, gaps[last], x) < height(best, gaps[best], x) { last } else { best }
}

// The height of the lowest parabola at x.
internal spec fn lowest_height(gaps: [u16], x: Int) -> Int {
  if gaps.size == 0 { 0 } else { height(lowest_site(gaps, x), gaps[lowest_site(gaps, x)], x) }
}

// The envelope has all that `measure` needs: each pixel's lowest parabola unless that's its own,
// and the clear pixels at the ends of the runs.
internal spec fn Envelope.is_complete(self, gaps: [u16], width: Int) -> Bool {
  (every x in margin..margin + width { lowest_site(gaps, x) == x or @keeps(lowest_site(gaps, x)) })
    and (every site in margin - 1..margin + width + 1 {
      if is_corner(gaps, site) and gaps[site] == 0 { @keeps(site) }
    })
}

// Writes the row's squared distances. It may skip clear pixels, which have to be 0 already.
simd fn Envelope.measure(self, gaps: [u16], edit distances: [u32]) {
  spec width = (old distances).size
  require gaps.size > distances.size + margin
  proved require has_margins(gaps, width) and @is_of(gaps) and @is_complete(gaps, width)
  proved require every x in 0..width { gaps[margin + x] > 0 or distances[x] == 0 }
  claim every x in 0..width { distances[x] == lowest_height(gaps, margin + x) }

  var from = 0
  for i, piece in @pieces {
    invariant i == @pieces.size or from >= 0
    invariant every x in 0..width {
      if x < from {
        distances[x] == lowest_height(gaps, margin + x)
      } else {
        gaps[margin + x] > 0 or distances[x] == 0
      }
    }

    invariant @leaves(gaps, width, i, from)

    proof @piece_is_measured(gaps, width, i, from)
    site = Int(piece.site) - margin
    next = @pieces[min(i + 1, @pieces.size - 1)]
    ends_run = (piece.gap | gaps[Int(piece.site) + 1]) == 0
    to = if ends_run { site } else { Int(next.after) + 1 - margin }
    measure_piece(site, piece.gap, gaps[margin..], from, to, edit distances)
    from = if ends_run { Int(next.site) - margin } else { to }
  }

  prove every x in 0..width { gaps[margin + x] > 0 or lowest_height(gaps, margin + x) == 0 }
}

// The lower of a parabola and the pixel's own, at that pixel.
spec fn lower_of(site: Int, gap: Int, x: Int, own: Int) -> Int {
  opaque

  claim own != 0 or result == 0

  min((x - site) * (x - site) + gap * gap, own * own)
}

// Measures the pixels `from..to`, and up to 15 more, which a later piece writes again unless
// they're clear.
inline fn measure_piece(site: Int, gap: u16, gaps: [u16], from: Size, to: Int, edit out: [u32]) {
  require gaps.size >= out.size
  proved require to <= out.size <= max_long_side and -1 <= site <= max_long_side
  claim every x in 0..out.size {
    x >= from and out[x] == lower_of(site, gap, x, gaps[x])
      or not (from <= x < to) and out[x] == (old out)[x]
  }

  var x = from
  while x < to and x + 16 <= out.size {
    // No pixel is farther than 65,535 from the edge, so a parabola past that can be cut off.
    offset = i32((x - site).clamp(-70_000, 70_000))
    for k in 0..16 {
      invariant every at in 0..out.size {
        out[at]
          == if from <= at < x + k { lower_of(site, gap, at, gaps[at]) } else { (old out)[at] }
      }

      (across, own) = (u32(min((offset + i32(k)).abs(), max_gap)), u32(gaps[x + k]))
      proof cut_off_is_harmless(site, gap, x + k, own, across)
      out[x + k] = min((across * across).saturating_add(u32(gap) * u32(gap)), own * own)
    }

    x += 16
  }

  for at in x..to {
    own = Int(gaps[at])
    out[at] = u32(min((at - site) * (at - site) + Int(gap) * Int(gap), own * own))
  }
}
