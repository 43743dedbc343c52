// Each pixel's squared distance to the nearest set pixel of a bitmap, which here is called a
// target.
//
// It's the same transform as in distances.stet, but that one relies on the edge of the bitmap being
// near, and keeps its distances in 32 bits. The outside isn't a target, so a distance can be as
// long as the bitmap. This one goes down the rows that it's asked for, and only keeps a row at a
// time.

import ../bitmap { Bitmap, Side }
import ./parabolas { height }

part proofs/scan

// The squared distance when there's no target. No two pixels are this far apart.
pub const endless = Int.max_value()

// Whether this is what a search of every pixel gives: no target is nearer to (x, y), and one is
// that near.
pub spec fn is_distance(targets: Bitmap, x: Int, y: Int, squared: Int) -> Bool {
  opaque

  (every u: Int {
    every v: Int {
      not targets.pixel(u, v) or squared <= (x - u) * (x - u) + (y - v) * (y - v)
    }
  })
    and (squared == endless or any u: Int {
      any v: Int {
        targets.pixel(u, v) and squared == (x - u) * (x - u) + (y - v) * (y - v)
      }
    })
}

// `row` has the distances of the row that was measured last.
internal type Scan { columns: List<Column>, pieces: List<Piece>, internal readonly row: List<Int> }

// The scan hasn't gone past row y, so it can measure that one or any below it.
internal spec fn Scan.can_measure(self, targets: Bitmap, y: Int) -> Bool {
  are_columns(targets, y, @columns) and @row.size == targets.width
}

internal fn Scan.new(targets: Bitmap) -> Scan {
  claim result.can_measure(targets, 0)

  Scan {
    columns: List.filled(targets.width, Column { above: -1, below: -1 }),
    pieces: [],
    row: List.filled(targets.width, 0),
  }
}

internal fn Scan.measure(edit self, targets: Bitmap, y: Int) {
  proved require @can_measure(targets, y) and 0 <= y < targets.height
  claim @can_measure(targets, y) and are_distances(targets, y, @row)

  stack_row(targets, y, edit @columns, edit @pieces)
  measure_row(@pieces, edit @row)
  prove are_distances(targets, y, @row) by { lowest_are_distances(targets, y, @pieces, @row) }
}

// The rows of two targets in a column, with none between them. Each may be just outside the
// bitmap instead.
data Column { above: Int, below: Int }

// Moves down until row y is between the two. Each pixel is read once, however the rows are skipped.
inline fn Column.move_to(edit self, targets: Bitmap, x: Int, y: Int) {
  proved require @is_of(targets, x, y) and 0 <= y < targets.height
  claim @is_of(targets, x, y) and y <= @below

  while @below < y {
    decreases y - @below

    @above = @below
    @below += 1
    while @below < targets.height and not targets.has(x, @below) {
      invariant @above < @below <= targets.height
        and every v in @above + 1..@below { not targets.pixel(x, v) }

      @below += 1
    }
  }
}

// Returns the number of rows from y to the column's nearest target, if it has one.
inline fn Column.gap(self, y: Int, rows: Side) -> Offset? {
  proved require -1 <= @above <= y <= @below <= rows and 0 <= y < rows

  if @above < 0 {
    return if @below < rows { @below - y } else { none }
  }

  if @below < rows { min(y - @above, @below - y) } else { y - @above }
}

type Offset = Int where 0 <= it < 1 << 31

// The parabola of a target that's in column `site`, and `gap` rows away. It's the lowest from
// column `from` up to the next piece's.
data Piece { site: Offset, gap: Offset, from: Int }

inline fn Piece.at(self, x: Offset) -> Int {
  claim result == height(@site, @gap, x) and result < endless

  (x - @site) * (x - @site) + @gap * @gap
}

// Finds the lower envelope of row y. Each column is pushed and popped at most once.
fn stack_row(targets: Bitmap, y: Int, edit columns: [Column], edit pieces: List<Piece>) {
  proved require are_columns(targets, y, columns) and 0 <= y < targets.height
  claim are_columns(targets, y, columns) and is_envelope(pieces, targets.width, targets.width)
  claim has_columns(targets, y, pieces, targets.width)

  pieces.clear()
  for x in 0..columns.size {
    invariant has_columns(targets, y, pieces, x)

    spec before = pieces
    columns[x].move_to(targets, x, y)
    if columns[x].gap(y, targets.height) is some(gap) {
      stack(x, gap, targets.width, edit pieces)
      proof adds_column(targets, y, before, pieces, x, gap)
    }
  }
}

// Adds a parabola whose site is to the right of all the others.
inline fn stack(site: Offset, gap: Offset, width: Side, edit pieces: List<Piece>) {
  proved require is_envelope(pieces, site, width) and site < width
  claim is_envelope(pieces, site + 1, width)
  claim every x in 0..width {
    lowest(pieces, x) == min(lowest(old pieces, x), height(site, gap, x))
  }

  piece = Piece { site, gap, from: 0 }
  while pieces.last() is some(top) and piece.at(top.from) < top.at(top.from) {
    invariant every x in 0..width {
      min(lowest(pieces, x), height(site, gap, x))
        == min(lowest(old pieces, x), height(site, gap, x))
    }

    decreases pieces.size

    proof top_is_hidden(pieces, site, gap, width)
    pieces.pop()
  }

  from = if pieces.last() is some(top) { top.last_as_low_as(piece) + 1 } else { 0 }
  proof ends_envelope(pieces, Piece { site, gap, from }, width)
  if from < width { pieces.push(Piece { site, gap, from }) }
}

inline fn Piece.last_as_low_as(self, later: Piece) -> Int {
  proved require @site < later.site and 0 <= @from
  proved require height(@site, @gap, @from) <= height(later.site, later.gap, @from)
  claim @from <= result < 1 << 62
  claim every x: Int {
    (height(later.site, later.gap, x) < height(@site, @gap, x)) == (x > result)
  }

  (later.at(0) - @at(0)) / (2 * (later.site - @site))
}

fn measure_row(pieces: [Piece], edit row: [Int]) {
  proved require row.size <= 1 << 31 and is_envelope(pieces, row.size, row.size)
  claim every x in 0..row.size { row[x] == lowest(pieces, x) }

  if pieces.is_empty() { row.fill(endless) }
  for i, piece in pieces {
    spec done = if i < pieces.size { pieces[i].from } else { row.size }

    invariant every x in 0..done { row[x] == lowest(pieces, x) }

    to = if i + 1 < pieces.size { pieces[i + 1].from } else { row.size }
    for x in piece.from..to {
      proof piece_is_lowest(pieces, row.size, i, x)
      row[x] = piece.at(x)
    }
  }
}
