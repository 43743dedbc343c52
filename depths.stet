// How far each missed run is from what's been cut, in a straight line.
//
// It's the same transform as in distances.stet, but that one relies on the edge of the bitmap being
// near, and keeps its distances in 32 bits. The outside isn't cut, so a depth can be as long as the
// bitmap. This one goes down the rows that have a run, and only keeps a row at a time.

import ./bitmap { Bitmap, Side }
import ./parabolas { height }
import ./runs { Run, are_laid_out }

part proofs/depths

// The squared distance when nothing is cut. No two pixels are this far apart.
internal const endless = Int.max_value()

// The least and greatest squared distance from a run's pixels to the nearest cut one, and the first
// column that has the greatest.
internal data Depth { least: Int, most: Int, x: Int }

// Whether this is what a search of every pixel gives: nothing that's cut is nearer to (x, y), and
// something is that near.
internal spec fn is_distance(cut: Bitmap, x: Int, y: Int, squared: Int) -> Bool {
  opaque

  (every u: Int {
    every v: Int {
      not cut.pixel(u, v) or squared <= (x - u) * (x - u) + (y - v) * (y - v)
    }
  })
    and (squared == endless or any u: Int {
      any v: Int {
        cut.pixel(u, v) and squared == (x - u) * (x - u) + (y - v) * (y - v)
      }
    })
}

internal spec fn Depth.is_of(self, run: Run, cut: Bitmap) -> Bool {
  opaque

  run.from <= @x < run.to
    and is_distance(cut, @x, run.y, @most)
    and (any x in run.from..run.to { is_distance(cut, x, run.y, @least) })
    and every x in run.from..run.to {
      any squared: Int {
        is_distance(cut, x, run.y, squared) and @least <= squared and squared + Int(x < @x) <= @most
      }
    }
}

internal fn depths_of(runs: [Run], cut: Bitmap) -> List<Depth> {
  proved require are_laid_out(runs, cut.width, cut.height)
  claim result.size == runs.size and every i in 0..runs.size { result[i].is_of(runs[i], cut) }

  if runs.is_empty() { return [] }

  var columns = List.filled(cut.width, Column { above: -1, below: -1 })
  var pieces = List<Piece>(), row = List.filled(cut.width, 0), depths = List<Depth>()
  depths.reserve(runs.size)
  for i, run in runs {
    // `row` and the columns are still those of the last run, so only a new row needs measuring.
    invariant row.size == cut.width and (i == 0 or are_distances(cut, runs[i - 1].y, row))
    invariant are_columns(cut, if i == 0 { 0 } else { Int(runs[i - 1].y) }, columns)

    if i == 0 or runs[i - 1].y != run.y {
      stack_row(cut, run.y, edit columns, edit pieces)
      measure_row(pieces, edit row)
      prove are_distances(cut, run.y, row) by { lowest_are_distances(cut, run.y, pieces, row) }
    }

    depths.push(depth_in(proof_only(cut), row, run))
  }

  depths
}

// The rows of two cut pixels in a column, with none between them. Each may be just outside the
// bitmap instead.
data Column { above: Int, below: Int }

// Moves down until row y is between the two. Each pixel is read once, however the rows are skipped.
inline fn Column.move_to(edit self, cut: Bitmap, x: Int, y: Int) {
  proved require @is_of(cut, x, y) and 0 <= y < cut.height
  claim @is_of(cut, x, y) and y <= @below

  while @below < y {
    decreases y - @below

    @above = @below
    @below += 1
    while @below < cut.height and not cut.has(x, @below) {
      invariant @above < @below <= cut.height
        and every v in @above + 1..@below { not cut.pixel(x, v) }

      @below += 1
    }
  }
}

// Returns the number of rows from y to the column's nearest cut pixel, if it has one.
inline fn Column.gap(self, y: Int, rows: Side) -> Offset? {
  proved require -1 <= @above <= y <= @below <= rows and 0 <= y < rows

  if @above < 0 {
    return if @below < rows { @below - y } else { none }
  }

  if @below < rows { min(y - @above, @below - y) } else { y - @above }
}

type Offset = Int where 0 <= it < 1 << 31

// The parabola of a cut pixel that's in column `site`, and `gap` rows away. It's the lowest from
// column `from` up to the next piece's.
data Piece { site: Offset, gap: Offset, from: Int }

inline fn Piece.at(self, x: Offset) -> Int {
  claim result == height(@site, @gap, x) and result < endless

  (x - @site) * (x - @site) + @gap * @gap
}

// Finds the lower envelope of row y. Each column is pushed and popped at most once.
fn stack_row(cut: Bitmap, y: Int, edit columns: [Column], edit pieces: List<Piece>) {
  proved require are_columns(cut, y, columns) and 0 <= y < cut.height
  claim are_columns(cut, y, columns) and is_envelope(pieces, cut.width, cut.width)
  claim has_columns(cut, y, pieces, cut.width)

  pieces.clear()
  for x in 0..columns.size {
    invariant has_columns(cut, y, pieces, x)

    spec before = pieces
    columns[x].move_to(cut, x, y)
    if columns[x].gap(y, cut.height) is some(gap) {
      stack(x, gap, cut.width, edit pieces)
      proof adds_column(cut, y, before, pieces, x, gap)
    }
  }
}

// Adds a parabola whose site is to the right of all the others.
inline fn stack(site: Offset, gap: Offset, width: Side, edit pieces: List<Piece>) {
  proved require is_envelope(pieces, site, width) and site < width
  claim is_envelope(pieces, site + 1, width)
  claim every x in 0..width {
    lowest(pieces, x) == min(lowest(old pieces, x), height(site, gap, x))
  }

  piece = Piece { site, gap, from: 0 }
  while pieces.last() is some(top) and piece.at(top.from) < top.at(top.from) {
    invariant every x in 0..width {
      min(lowest(pieces, x), height(site, gap, x))
        == min(lowest(old pieces, x), height(site, gap, x))
    }

    decreases pieces.size

    proof top_is_hidden(pieces, site, gap, width)
    pieces.pop()
  }

  from = if pieces.last() is some(top) { top.last_as_low_as(piece) + 1 } else { 0 }
  proof ends_envelope(pieces, Piece { site, gap, from }, width)
  if from < width { pieces.push(Piece { site, gap, from }) }
}

inline fn Piece.last_as_low_as(self, later: Piece) -> Int {
  proved require @site < later.site and 0 <= @from
  proved require height(@site, @gap, @from) <= height(later.site, later.gap, @from)
  claim @from <= result < 1 << 62
  claim every x: Int {
    (height(later.site, later.gap, x) < height(@site, @gap, x)) == (x > result)
  }

  (later.at(0) - @at(0)) / (2 * (later.site - @site))
}

fn measure_row(pieces: [Piece], edit row: [Int]) {
  proved require row.size <= 1 << 31 and is_envelope(pieces, row.size, row.size)
  claim every x in 0..row.size { row[x] == lowest(pieces, x) }

  if pieces.is_empty() { row.fill(endless) }
  for i, piece in pieces {
    spec done = if i < pieces.size { pieces[i].from } else { row.size }

    invariant every x in 0..done { row[x] == lowest(pieces, x) }

    to = if i + 1 < pieces.size { pieces[i + 1].from } else { row.size }
    for x in piece.from..to {
      proof piece_is_lowest(pieces, row.size, i, x)
      row[x] = piece.at(x)
    }
  }
}

inline fn depth_in(cut: ProofOnly<Bitmap>, row: [Int], run: Run) -> Depth {
  proved require are_distances(cut, run.y, row) and run.to <= row.size
  claim result.is_of(run, cut)

  var depth = Depth { least: row[run.from], most: row[run.from], x: run.from }
  for x in run.from + 1..run.to {
    invariant run.from <= depth.x < x and depth.most == row[depth.x]

    depth.least = min(depth.least, row[x])
    if row[x] > depth.most { (depth.most, depth.x) = (row[x], x) }
  }

  depth
}
