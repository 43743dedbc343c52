// The pass along a row: the lower envelope of integer parabolas.
//
// If the nearest target in column `site` is `gap` rows away, then the squared distance to it from
// the row's pixel x is the parabola (x - site)² + gap². The lowest parabola at x gives the squared
// distance to the nearest target in any column.
//
// A bitmap's limits keep either the sites or the gaps small, so these squares add up within an Int.

// The parabola x² - 2·site·x + at_zero, and the first x at which it's the lowest. In this form, two
// parabolas differ by a straight line, so comparing them takes one product.
type Piece { site: u32, from: u32, at_zero: Int where it >= 0 }

// Scratch space, which is kept from one call to the next to save allocating it.
internal type Envelope { pieces: List<Piece> }

internal fn Envelope.new() -> Envelope { Envelope { pieces: [] } }

// Calls `visit(x, lowest)` for each index x of `gaps` but the first and the last, from right to
// left, where `lowest` is the least (x - site)² + gaps[site]² for any site. Each site is pushed and
// popped at most once, so the time is linear.
internal inline fn Envelope.each_lowest(edit self, gaps: [u32], visit: fn(Int, Int)) {
  require gaps.size >= 2

  if @pieces.size < gaps.size {
    @pieces.grow_to(gaps.size, Piece { site: 0, from: 0, at_zero: 0 })
  }

  count = build(gaps, edit @pieces)
  var end = gaps.size - 1
  for piece in reverse @pieces[..count] {
    for x in reverse Int(piece.from)..end {
      visit(x, (x - 2 * Int(piece.site)) * x + piece.at_zero)
    }

    end = piece.from
  }
}

// Stacks the envelope's pieces from left to right, and returns how many there are.
fn build(gaps: [u32], edit pieces: [Piece]) -> Size {
  require pieces.size >= gaps.size

  var count: Size = 0
  for site, gap in gaps {
    at_zero = site * site + Int(gap) * Int(gap)
    var from = 1
    while count > 0 {
      if takeover(pieces[count - 1], site, at_zero) is some(x) {
        from = x
        break
      }

      count -= 1
    }

    if from < gaps.size - 1 {
      pieces[count] = Piece { site: u32(site), from: u32(from), at_zero }
      count += 1
    }
  }

  count
}

// Returns the first x at which a parabola with a later site is lower than the piece, or none if it
// hides the whole piece.
inline fn takeover(piece: Piece, site: Int, at_zero: Int) -> Int? {
  require site > piece.site
  claim if result is some(first) { first > piece.from }
  claim every x: Int {
    if x >= piece.from {
      is_lower = height(site, at_zero, x) < height(piece.site, piece.at_zero, x)
      is_lower == (x >= (result else x))
    }
  }

  // The later parabola is lower where apart·x > half. Halving first keeps the product within an
  // Int.
  half = (at_zero - piece.at_zero) >> 1
  apart = site - piece.site
  if apart * piece.from > half { return none }

  // Most pieces are next to each other, and dividing is slow.
  (if apart == 1 { half } else { half / apart }) + 1
}

spec fn height(site: Int, at_zero: Int, x: Int) -> Int { x * x - 2 * site * x + at_zero }
