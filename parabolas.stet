// The pass along a row: the lower envelope of integer parabolas.
//
// If the nearest clear pixel in column `site` is `gap` rows away, then the squared distance to it
// from the row's pixel x is the parabola (x - site)² + gap². The lowest parabola at x gives the
// squared distance to the nearest in any column.
//
// Few columns need to be stacked:
// - One whose neighbours' gaps are no longer than its own is the lowest only at its own pixel. So
//   just the others, the corners, are stacked, and each pixel then tries its own gap as well.
// - A clear pixel that's the nearest to some point is also the nearest to every point on the way
//   there. So if it lies beyond another row, it has to be in that row's envelope. For that to hold,
//   an envelope keeps a parabola that's the lowest only between two pixels.

import masks
import ./gaps { margin }

// A place in a row of gaps, which is a column plus the margin.
internal type Site = u32 where it <= (1 << 31) + 128

// A parabola that's the lowest from just past `after`, up to the next piece's `after`.
internal data Piece { site: Site, after: u32, gap: u16 }

// The pieces run from the clear pixel before the row to the one that ends its last run. `columns`
// has a bit for each of the later ones.
internal data Envelope { pieces: List<Piece> = [], columns: List<u64> = [] }

// Returns the envelope of a row from all of its corners.
internal fn Envelope.of_row(gaps: [u16]) -> Envelope {
  stack(gaps, corners(gaps, u16.max_value(), _ => 0))
}

// Returns the envelope of a row that lies between two others, at most `near` + 1 rows from each.
internal fn Envelope.between(gaps: [u16], above: Envelope, below: Envelope, near: u16) -> Envelope {
  stack(gaps, corners(gaps, near, strip => above.columns[strip] | below.columns[strip]))
}

// Returns a bit for each corner that has a gap of at most `near`, or is in `others`.
simd fn corners(gaps: [u16], near: u16, others: fn(Int) -> u64) -> List<u64> {
  var words = List.filled((gaps.size - 2 * margin) / 64, u64(0))
  for strip, edit word in words {
    part = gaps[margin - 1 + 64 * strip..][..66]
    is_corner = masks.bitmask_x64(k => max(part[k], part[k + 2]) > part[k + 1])
    word = is_corner & (masks.bitmask_x64(k => part[k + 1] <= near) | others(strip))
  }

  words
}

// Each column is pushed and popped at most once, so the time is linear.
simd fn stack(gaps: [u16], take columns: List<u64>) -> Envelope {
  sites = sites_of(columns)
  var top = Piece { site: margin - 1, after: 0, gap: 0 }, count = 1
  var pieces = List.filled(sites.size + 1, top)
  for site in sites {
    gap = gaps[site]
    loop {
      decreases count

      if takeover(top, site, gap) is some(after) {
        top = Piece { site, after, gap }
        break
      }

      column = Int(top.site) - margin
      columns[column >> 6] &= ~(u64(1) << (column & 63))
      count -= 1
      top = pieces[count - 1]
    }

    pieces[count] = top
    count += 1
  }

  pieces.truncate(count)
  Envelope { pieces, columns }
}

// Returns the site of each column whose bit is set, in order.
internal simd fn sites_of(columns: [u64]) -> List<Site> {
  // Four are written at a time, so that the loop's length is easier to predict.
  var sites = List<Site>.filled(columns.sum(word => word.count_ones()) + 4, 0), count = 0
  for strip, word in columns {
    var rest = word
    while rest != 0 {
      decreases rest

      edit part = sites[count..count + 4]
      count += min(rest.count_ones(), 4)
      for k in 0..4 {
        part[k] = u32(margin + 64 * strip + masks.first_set_bit(rest))
        rest = masks.clear_first_set_bit(rest)
      }
    }
  }

  sites.truncate(count)
  sites
}

// Returns the last x at which the piece is as low as a parabola with a later site, or none if that
// one is already lower at the piece's `after`.
inline fn takeover(piece: Piece, site: Site, gap: u16) -> u32? {
  require site > piece.site
  claim if result is some(last) { last >= piece.after }
  claim every x: Int {
    if x >= piece.after {
      is_lower = height(site, gap, x) < height(piece.site, piece.gap, x)
      is_lower == (result is none or x > (result else 0))
    }
  }

  // The later parabola is lower where apart·x > half. Halving first keeps the product within an
  // Int.
  half = (at_zero(site, gap) - at_zero(piece.site, piece.gap)) >> 1
  apart = Int(site - piece.site)
  if apart * Int(piece.after) > half { return none }
  u32(half / apart)
}

inline fn at_zero(site: Site, gap: u16) -> Int { Int(site) * Int(site) + Int(gap) * Int(gap) }

spec fn height(site: Int, gap: Int, x: Int) -> Int { (x - site) * (x - site) + gap * gap }

// Writes the row's squared distances. It may skip clear pixels, which have to be 0 already.
internal simd fn Envelope.measure(self, gaps: [u16], edit distances: [u32]) {
  require gaps.size > distances.size + margin

  var from = 0
  for i, piece in @pieces {
    site = Int(piece.site) - margin
    next = @pieces[min(i + 1, @pieces.size - 1)]
    ends_run = (piece.gap | gaps[Int(piece.site) + 1]) == 0
    to = if ends_run { site } else { Int(next.after) + 1 - margin }
    measure_piece(site, piece.gap, gaps[margin..], from, to, edit distances)
    from = if ends_run { Int(next.site) - margin } else { to }
  }
}

// Measures the pixels `from..to`, and up to 15 more, which a later piece writes again unless
// they're clear.
inline fn measure_piece(site: Int, gap: u16, gaps: [u16], from: Size, to: Int, edit out: [u32]) {
  require gaps.size >= out.size

  var x = from
  while x < to and x + 16 <= out.size {
    // No pixel is farther than 65,535 from the edge, so a parabola past that can be cut off.
    offset = i32((x - site).clamp(-70_000, 70_000))
    for k in 0..16 {
      (across, own) = (u32(min((offset + i32(k)).abs(), 65_535)), u32(gaps[x + k]))
      out[x + k] = min((across * across).saturating_add(u32(gap) * u32(gap)), own * own)
    }

    x += 16
  }

  for at in x..to {
    own = Int(gaps[at])
    out[at] = u32(min((at - site) * (at - site) + Int(gap) * Int(gap), own * own))
  }
}
