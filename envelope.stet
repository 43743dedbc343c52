// The pass along a row: the lower envelope of integer parabolas.
//
// If the nearest target in column `site` is `gap` rows away, then the squared distance to it from
// the row's pixel x is the parabola (x - site)² + gap². The lowest parabola at x gives the squared
// distance to the nearest target in any column.
//
// A bitmap's limits keep either the sites or the gaps small, so these squares add up within an Int.

type Parabola { site: u32, gap: u32 }

// A parabola, and the first x at which it's the lowest.
type Piece { parabola: Parabola, from: u32 }

// Scratch space, which is kept from one call to the next to save allocating it.
internal type Envelope { pieces: List<Piece> }

internal fn Envelope.new() -> Envelope { Envelope { pieces: [] } }

// Calls `visit(x, lowest)` for each index x of `gaps` but the first and the last, from right to
// left, where `lowest` is the least (x - site)² + gaps[site]² for any site. Each site is pushed and
// popped at most once, so the time is linear.
internal inline fn Envelope.each_lowest(edit self, gaps: [u32], visit: fn(Int, Int)) {
  require gaps.size >= 2

  @build(gaps)
  var end = gaps.size - 1
  for piece in reverse @pieces {
    for x in reverse Int(piece.from)..end { visit(x, piece.parabola.at(x)) }
    end = piece.from
  }
}

fn Envelope.build(edit self, gaps: [u32]) {
  @pieces.clear()
  for site, gap in gaps {
    parabola = Parabola { site: u32(site), gap }
    var from = 1
    while @pieces.last() is some(top) {
      if top.parabola.at(top.from) <= parabola.at(top.from) {
        from = takeover(top.parabola, parabola)
        break
      }

      // The new parabola is lower where the top one begins, and so everywhere to the right too.
      _ = @pieces.pop()
    }

    if from < gaps.size - 1 { @pieces.push(Piece { parabola, from: u32(from) }) }
  }
}

inline fn Parabola.at(self, x: Int) -> Int { square(x - @site) + square(@gap) }

inline fn square(n: Int) -> Int { n * n }

// Returns the first x at which `right` is lower than `left`.
inline fn takeover(left: Parabola, right: Parabola) -> Int {
  require left.site < right.site
  claim every x: Int { (x >= result) == (height(right, x) < height(left, x)) }

  (right.at(0) - left.at(0)).floor_div(2 * (Int(right.site) - left.site)) + 1
}

spec fn height(parabola: Parabola, x: Int) -> Int {
  (x - parabola.site) * (x - parabola.site) + parabola.gap * parabola.gap
}
