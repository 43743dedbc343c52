// Why a row's lower envelope gives the distances that a search of the targets finds.

part of scan

spec fn Column.is_of(self, targets: Bitmap, x: Int, y: Int) -> Bool {
  -1 <= @above <= @below <= targets.height
    and @above <= y
    and (@above == -1 or targets.pixel(x, @above))
    and (@below == -1 or @below == targets.height or targets.pixel(x, @below))
    and every v in @above + 1..@below { not targets.pixel(x, v) }
}

// No column has gone past row y.
spec fn are_columns(targets: Bitmap, y: Int, columns: [Column]) -> Bool {
  columns.size == targets.width and every x in 0..columns.size { columns[x].is_of(targets, x, y) }
}

spec fn are_distances(targets: Bitmap, y: Int, row: [Int]) -> Bool {
  every x in 0..row.size { is_distance(targets, x, y, row[x]) }
}

spec fn Piece.height(self, x: Int) -> Int { height(@site, @gap, x) }

spec fn lowest(pieces: [Piece], x: Int) -> Int {
  opaque

  claim result <= endless and every i in 0..pieces.size { result <= pieces[i].height(x) }
  claim result == endless or any i in 0..pieces.size { result == pieces[i].height(x) }

  last = pieces.last() else return endless
  min(lowest(pieces[..pieces.size - 1], x), last.height(x))
}

// A piece is lower than the one before it from its own `from` on.
spec fn Piece.follows(self, before: Piece) -> Bool {
  before.from < @from and every x: Int { (@height(x) < before.height(x)) == (x >= @from) }
}

// The pieces cover a row this wide, and their sites are all before `end`.
spec fn is_envelope(pieces: [Piece], end: Int, width: Int) -> Bool {
  every i in 0..pieces.size {
    pieces[i].site < end
      and 0 <= pieces[i].from < width
      and if i == 0 { pieces[i].from == 0 } else { pieces[i].follows(pieces[i - 1]) }
  }
}

proof fn parabolas_cross(site: Int, gap: Int, later: Int, later_gap: Int, x: Int) {
  claim height(later, later_gap, x) - height(site, gap, x)
    == height(later, later_gap, 0) - height(site, gap, 0) - 2 * (later - site) * x
}

// If a later parabola is lower where the top piece begins, that piece is the lowest nowhere.
proof fn top_is_hidden(pieces: [Piece], site: Int, gap: Int, width: Int) {
  spec top = pieces[pieces.size - 1]
  spec rest = pieces[..pieces.size - 1]

  require pieces.size > 0, is_envelope(pieces, site, width)
  require height(site, gap, top.from) < top.height(top.from)

  claim every x in 0..width {
    min(lowest(rest, x), height(site, gap, x)) == min(lowest(pieces, x), height(site, gap, x))
  } by {
    unfold lowest(pieces, x)
    parabolas_cross(top.site, top.gap, site, gap, top.from)
  }
}

proof fn ends_envelope(pieces: [Piece], piece: Piece, width: Int) {
  require if pieces.size == 0 { piece.from == 0 } else { piece.follows(pieces[pieces.size - 1]) }
  claim every x in 0..width {
    lowest(if piece.from < width { pieces + [piece] } else { pieces }, x)
      == min(lowest(pieces, x), piece.height(x))
  }
}

proof fn is_as_low(pieces: [Piece], width: Int, i: Int, j: Int, x: Int) {
  require is_envelope(pieces, width, width), 0 <= i < pieces.size, 0 <= j < pieces.size
  require pieces[i].from <= x, i + 1 == pieces.size or x < pieces[i + 1].from
  decreases max(i - j, j - i)
  claim pieces[i].height(x) <= pieces[j].height(x) and (j <= i) == (pieces[j].from <= x)

  if j < i { is_as_low(pieces, width, i, j + 1, x) }
  if j > i { is_as_low(pieces, width, i, j - 1, x) }
}

proof fn piece_is_lowest(pieces: [Piece], width: Int, i: Int, x: Int) {
  require is_envelope(pieces, width, width), 0 <= i < pieces.size
  require pieces[i].from <= x, i + 1 == pieces.size or x < pieces[i + 1].from
  claim lowest(pieces, x) == min(pieces[i].height(x), endless)

  prove every j in 0..pieces.size { pieces[i].height(x) <= pieces[j].height(x) } by {
    is_as_low(pieces, width, i, j, x)
  }
}

// The same as `is_distance`, for the targets in the columns before `end`.
spec fn is_nearest_before(targets: Bitmap, x: Int, y: Int, end: Int, squared: Int) -> Bool {
  opaque

  (every u in 0..end {
    every v: Int { not targets.pixel(u, v) or squared <= height(u, y - v, x) }
  })
    and (squared == endless or any u: Int {
      any v: Int { targets.pixel(u, v) and squared == height(u, y - v, x) }
    })
}

spec fn has_columns(targets: Bitmap, y: Int, pieces: [Piece], end: Int) -> Bool {
  every x in 0..targets.width { is_nearest_before(targets, x, y, end, lowest(pieces, x)) }
}

proof fn adds_column(
  targets: Bitmap,
  y: Int,
  before: [Piece],
  after: [Piece],
  site: Int,
  gap: Int,
) {
  require has_columns(targets, y, before, site), 0 <= gap, 0 <= site < targets.width
  require targets.pixel(site, y - gap) or targets.pixel(site, y + gap)
  require every v in y - gap + 1..y + gap { not targets.pixel(site, v) }
  require every x in 0..targets.width {
    lowest(after, x) == min(lowest(before, x), height(site, gap, x))
  }

  claim every x in 0..targets.width {
    is_nearest_before(targets, x, y, site + 1, lowest(after, x))
  } by {
    prove height(site, y - (y + gap), x) == height(site, gap, x)
    prove every v: Int {
      not targets.pixel(site, v) or height(site, gap, x) <= height(site, y - v, x)
    }
  }
}

proof fn lowest_are_distances(targets: Bitmap, y: Int, pieces: [Piece], row: [Int]) {
  require has_columns(targets, y, pieces, targets.width), row.size == targets.width
  require every x in 0..row.size { row[x] == lowest(pieces, x) }
  claim every x in 0..row.size { is_distance(targets, x, y, row[x]) } by {
    prove every u: Int {
      every v: Int { height(u, y - v, x) == (x - u) * (x - u) + (y - v) * (y - v) }
    }
  }
}
