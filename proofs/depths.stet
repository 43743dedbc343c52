// Why a row's lower envelope gives the distances that a search of the cut pixels finds.

part of depths

spec fn Column.is_of(self, cut: Bitmap, x: Int, y: Int) -> Bool {
  -1 <= @above <= @below <= cut.height
    and @above <= y
    and (@above == -1 or cut.pixel(x, @above))
    and (@below == -1 or @below == cut.height or cut.pixel(x, @below))
    and every v in @above + 1..@below { not cut.pixel(x, v) }
}

// No column has gone past row y.
spec fn are_columns(cut: Bitmap, y: Int, columns: [Column]) -> Bool {
  columns.size == cut.width and every x in 0..columns.size { columns[x].is_of(cut, x, y) }
}

spec fn are_distances(cut: Bitmap, y: Int, row: [Int]) -> Bool {
  every x in 0..row.size { is_distance(cut, x, y, row[x]) }
}

spec fn Piece.height(self, x: Int) -> Int { height(@site, @gap, x) }

spec fn lowest(pieces: [Piece], x: Int) -> Int {
  opaque

  claim result <= endless and every i in 0..pieces.size { result <= pieces[i].height(x) }
  claim result == endless or any i in 0..pieces.size { result == pieces[i].height(x) }

  last = pieces.last() else return endless
  min(lowest(pieces[..pieces.size - 1], x), last.height(x))
}

// A piece is lower than the one before it from its own `from` on.
spec fn Piece.follows(self, before: Piece) -> Bool {
  before.from < @from and every x: Int { (@height(x) < before.height(x)) == (x >= @from) }
}

// The pieces cover a row this wide, and their sites are all before `end`.
spec fn is_envelope(pieces: [Piece], end: Int, width: Int) -> Bool {
  every i in 0..pieces.size {
    pieces[i].site < end
      and 0 <= pieces[i].from < width
      and if i == 0 { pieces[i].from == 0 } else { pieces[i].follows(pieces[i - 1]) }
  }
}

proof fn parabolas_cross(site: Int, gap: Int, later: Int, later_gap: Int, x: Int) {
  claim height(later, later_gap, x) - height(site, gap, x)
    == height(later, later_gap, 0) - height(site, gap, 0) - 2 * (later - site) * x
}

// If a later parabola is lower where the top piece begins, that piece is the lowest nowhere.
proof fn top_is_hidden(pieces: [Piece], site: Int, gap: Int, width: Int) {
  spec top = pieces[pieces.size - 1]
  spec rest = pieces[..pieces.size - 1]

  require pieces.size > 0, is_envelope(pieces, site, width)
  require height(site, gap, top.from) < top.height(top.from)

  claim every x in 0..width {
    min(lowest(rest, x), height(site, gap, x)) == min(lowest(pieces, x), height(site, gap, x))
  } by {
    unfold lowest(pieces, x)
    parabolas_cross(top.site, top.gap, site, gap, top.from)
  }
}

proof fn ends_envelope(pieces: [Piece], piece: Piece, width: Int) {
  require if pieces.size == 0 { piece.from == 0 } else { piece.follows(pieces[pieces.size - 1]) }
  claim every x in 0..width {
    lowest(if piece.from < width { pieces + [piece] } else { pieces }, x)
      == min(lowest(pieces, x), piece.height(x))
  }
}

proof fn is_as_low(pieces: [Piece], width: Int, i: Int, j: Int, x: Int) {
  require is_envelope(pieces, width, width), 0 <= i < pieces.size, 0 <= j < pieces.size
  require pieces[i].from <= x, i + 1 == pieces.size or x < pieces[i + 1].from
  decreases max(i - j, j - i)
  claim pieces[i].height(x) <= pieces[j].height(x) and (j <= i) == (pieces[j].from <= x)

  if j < i { is_as_low(pieces, width, i, j + 1, x) }
  if j > i { is_as_low(pieces, width, i, j - 1, x) }
}

proof fn piece_is_lowest(pieces: [Piece], width: Int, i: Int, x: Int) {
  require is_envelope(pieces, width, width), 0 <= i < pieces.size
  require pieces[i].from <= x, i + 1 == pieces.size or x < pieces[i + 1].from
  claim lowest(pieces, x) == min(pieces[i].height(x), endless)

  prove every j in 0..pieces.size { pieces[i].height(x) <= pieces[j].height(x) } by {
    is_as_low(pieces, width, i, j, x)
  }
}

// The same as `is_distance`, for the cut pixels in the columns before `end`.
spec fn is_nearest_before(cut: Bitmap, x: Int, y: Int, end: Int, squared: Int) -> Bool {
  opaque

  (every u in 0..end {
    every v: Int { not cut.pixel(u, v) or squared <= height(u, y - v, x) }
  })
    and (squared == endless or any u: Int {
      any v: Int { cut.pixel(u, v) and squared == height(u, y - v, x) }
    })
}

spec fn has_columns(cut: Bitmap, y: Int, pieces: [Piece], end: Int) -> Bool {
  every x in 0..cut.width { is_nearest_before(cut, x, y, end, lowest(pieces, x)) }
}

proof fn adds_column(cut: Bitmap, y: Int, before: [Piece], after: [Piece], site: Int, gap: Int) {
  require has_columns(cut, y, before, site), 0 <= gap, 0 <= site < cut.width
  require cut.pixel(site, y - gap) or cut.pixel(site, y + gap)
  require every v in y - gap + 1..y + gap { not cut.pixel(site, v) }
  require every x in 0..cut.width {
    lowest(after, x) == min(lowest(before, x), height(site, gap, x))
  }

  claim every x in 0..cut.width { is_nearest_before(cut, x, y, site + 1, lowest(after, x)) } by {
    prove height(site, y - (y + gap), x) == height(site, gap, x)
    prove every v: Int {
      not cut.pixel(site, v) or height(site, gap, x) <= height(site, y - v, x)
    }
  }
}

proof fn lowest_are_distances(cut: Bitmap, y: Int, pieces: [Piece], row: [Int]) {
  require has_columns(cut, y, pieces, cut.width), row.size == cut.width
  require every x in 0..row.size { row[x] == lowest(pieces, x) }
  claim every x in 0..row.size { is_distance(cut, x, y, row[x]) } by {
    prove every u: Int {
      every v: Int { height(u, y - v, x) == (x - u) * (x - u) + (y - v) * (y - v) }
    }
  }
}
