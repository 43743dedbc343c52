// How far each missed run is from what's been cut, in a straight line.
//
// It's the same transform as in distances.stet, but that one relies on the edge of the bitmap being
// near, and keeps its distances in 32 bits. The outside isn't cut, so a depth can be as long as the
// bitmap. This one goes down the rows that have a run, and only keeps a row at a time.

import ./bitmap { Bitmap, Side }
import ./runs { Run }

// The squared distance when nothing is cut. No two pixels are this far apart.
internal const endless = Int.max_value()

// The least and greatest squared distance from a run's pixels to the nearest cut one, and the first
// column that has the greatest.
internal data Depth { least: Int, most: Int, x: Int }

// The runs have to be in reading order.
internal fn depths_of(runs: [Run], cut: Bitmap) -> List<Depth> {
  if runs.is_empty() { return [] }

  var columns = List.filled(cut.width, Column { above: -1, below: -1 })
  var pieces = List<Piece>(), row = List.filled(cut.width, endless), depths = List<Depth>()
  depths.reserve(runs.size)
  for i, run in runs {
    if i == 0 or runs[i - 1].y != run.y {
      stack_row(cut, run.y, edit columns, edit pieces)
      measure_row(pieces, edit row)
    }

    depths.push(depth_in(row, run))
  }

  depths
}

// The rows of two cut pixels in a column, with none between them. Each may be just outside the
// bitmap instead.
data Column { above: Int, below: Int }

// Moves down until row y is between the two. Each pixel is read once, however the rows are skipped.
inline fn Column.move_to(edit self, cut: Bitmap, x: Int, y: Int) {
  while @below < y {
    @above = @below
    @below += 1
    while @below < cut.height and not cut.has(x, @below) { @below += 1 }
  }
}

// Returns the number of rows from y to the column's nearest cut pixel, if it has one.
inline fn Column.gap(self, y: Int, height: Side) -> Int? {
  if @above < 0 {
    return if @below < height { @below - y } else { none }
  }

  if @below < height { min(y - @above, @below - y) } else { y - @above }
}

// The parabola of a cut pixel that's in column `site`, and `gap` rows away. It's the lowest from
// column `from` up to the next piece's.
data Piece { site: Int, gap: Int, from: Int }

inline fn Piece.at(self, x: Int) -> Int { (x - @site) * (x - @site) + @gap * @gap }

// Finds the lower envelope of row y. Each column is pushed and popped at most once.
fn stack_row(cut: Bitmap, y: Int, edit columns: [Column], edit pieces: List<Piece>) {
  pieces.clear()
  for x, edit column in columns {
    column.move_to(cut, x, y)
    if column.gap(y, cut.height) is some(gap) { stack(x, gap, cut.width, edit pieces) }
  }
}

// Adds a parabola whose site is to the right of all the others.
inline fn stack(site: Int, gap: Int, width: Side, edit pieces: List<Piece>) {
  var piece = Piece { site, gap, from: 0 }
  while pieces.last() is some(top) {
    if top.at(top.from) <= piece.at(top.from) {
      piece.from = (piece.at(0) - top.at(0)) / (2 * (site - top.site)) + 1
      break
    }

    pieces.pop()
  }

  if piece.from < width { pieces.push(piece) }
}

fn measure_row(pieces: [Piece], edit row: [Int]) {
  for i, piece in pieces {
    to = if i + 1 < pieces.size { pieces[i + 1].from } else { row.size }
    for x in piece.from..to { row[x] = piece.at(x) }
  }
}

inline fn depth_in(row: [Int], run: Run) -> Depth {
  var depth = Depth { least: row[run.from], most: row[run.from], x: run.from }
  for x in run.from + 1..run.to {
    depth.least = min(depth.least, row[x])
    if row[x] > depth.most { (depth.most, depth.x) = (row[x], x) }
  }

  depth
}
