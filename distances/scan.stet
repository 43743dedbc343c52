// An open plate's distances, a row at a time, from `kept`: the bitmap of the pixels that stay.
//
// It's the same transform as a closed plate's, but that one relies on the edge being near. Here a
// gap can be as long as the bitmap, so the sums are in Ints, and only the answer is in 32 bits.

part of distances

// Whether this is what a search of every pixel gives: no kept pixel is nearer to (x, y), and one is
// that near. A search that finds none within 32 bits gives `unbounded`.
internal spec fn is_distance(kept: Bitmap, x: Int, y: Int, squared: Int) -> Bool {
  opaque

  squared <= unbounded
    and (every u: Int {
      every v: Int {
        not kept.pixel(u, v) or squared <= (x - u) * (x - u) + (y - v) * (y - v)
      }
    })
    and (squared == unbounded or any u: Int {
      any v: Int {
        kept.pixel(u, v) and squared == (x - u) * (x - u) + (y - v) * (y - v)
      }
    })
}

// A bracket for each column, and the lower envelope of the row that was measured last.
type Scan { brackets: List<Bracket>, arcs: List<Arc> }

// The scan hasn't gone past row y, so it can measure that one or any below it.
spec fn Scan.can_measure(self, kept: Bitmap, y: Int) -> Bool { are_brackets(kept, y, @brackets) }

fn Scan.new(kept: Bitmap) -> Scan {
  claim result.can_measure(kept, 0)

  Scan { brackets: List.filled(kept.width, Bracket { above: -1, below: -1 }), arcs: [] }
}

fn Scan.measure(edit self, kept: Bitmap, y: Int, edit row: [u32]) {
  proved require @can_measure(kept, y) and 0 <= y < kept.height and row.size == kept.width
  claim @can_measure(kept, y) and is_scanned_row(kept, y, row)

  find_arcs(kept, y, edit @brackets, edit @arcs)
  write_lowest(@arcs, edit row)
  prove is_scanned_row(kept, y, row) by { lowest_arcs_are_distances(kept, y, @arcs, row) }
}

// The rows of two kept pixels in a column, with none between them. Each may be just outside the
// bitmap instead.
data Bracket { above: Int, below: Int }

// Moves down until row y is between the two. Each pixel is read once, however the rows are skipped.
inline fn Bracket.move_to(edit self, kept: Bitmap, x: Int, y: Int) {
  proved require @is_of(kept, x, y) and 0 <= y < kept.height
  claim @is_of(kept, x, y) and y <= @below

  while @below < y {
    decreases y - @below

    @above = @below
    @below += 1
    while @below < kept.height and not kept.has(x, @below) {
      invariant @above < @below <= kept.height
        and every v in @above + 1..@below { not kept.pixel(x, v) }

      @below += 1
    }
  }
}

// Returns the number of rows from y to the column's nearest kept pixel, if it has one.
inline fn Bracket.gap(self, y: Int, rows: Side) -> Offset? {
  proved require -1 <= @above <= y <= @below <= rows and 0 <= y < rows

  if @above < 0 {
    return if @below < rows { @below - y } else { none }
  }

  if @below < rows { min(y - @above, @below - y) } else { y - @above }
}

type Offset = Int where 0 <= it < 1 << 31

// The parabola of a kept pixel that's in column `site`, and `gap` rows away. It's the lowest from
// column `from` up to the next arc's.
data Arc { site: Offset, gap: Offset, from: Int }

inline fn Arc.at(self, x: Offset) -> Int {
  claim result == height(@site, @gap, x) and result >= 0

  (x - @site) * (x - @site) + @gap * @gap
}

// Finds the lower envelope of row y. Each column is pushed and popped at most once.
fn find_arcs(kept: Bitmap, y: Int, edit brackets: [Bracket], edit arcs: List<Arc>) {
  proved require are_brackets(kept, y, brackets) and 0 <= y < kept.height
  claim are_brackets(kept, y, brackets) and are_arcs(arcs, kept.width, kept.width)
  claim has_columns(kept, y, arcs, kept.width)

  arcs.clear()
  for x in 0..brackets.size {
    invariant has_columns(kept, y, arcs, x)

    spec before = arcs
    brackets[x].move_to(kept, x, y)
    if brackets[x].gap(y, kept.height) is some(gap) {
      add_parabola(x, gap, kept.width, edit arcs)
      proof adds_column(kept, y, before, arcs, x, gap)
    }
  }
}

// Adds a parabola whose site is to the right of all the others.
inline fn add_parabola(site: Offset, gap: Offset, width: Side, edit arcs: List<Arc>) {
  proved require are_arcs(arcs, site, width) and site < width
  claim are_arcs(arcs, site + 1, width)
  claim every x in 0..width {
    lowest_arc(arcs, x) == min(lowest_arc(old arcs, x), height(site, gap, x))
  }

  arc = Arc { site, gap, from: 0 }
  while arcs.last() is some(top) and arc.at(top.from) < top.at(top.from) {
    invariant every x in 0..width {
      min(lowest_arc(arcs, x), height(site, gap, x))
        == min(lowest_arc(old arcs, x), height(site, gap, x))
    }

    decreases arcs.size

    proof top_is_hidden(arcs, site, gap, width)
    arcs.pop()
  }

  from = if arcs.last() is some(top) { top.last_as_low_as(arc) + 1 } else { 0 }
  proof ends_envelope(arcs, Arc { site, gap, from }, width)
  if from < width { arcs.push(Arc { site, gap, from }) }
}

inline fn Arc.last_as_low_as(self, later: Arc) -> Int {
  proved require @site < later.site and 0 <= @from
  proved require height(@site, @gap, @from) <= height(later.site, later.gap, @from)
  claim @from <= result < 1 << 62
  claim every x: Int {
    (height(later.site, later.gap, x) < height(@site, @gap, x)) == (x > result)
  }

  (later.at(0) - @at(0)) / (2 * (later.site - @site))
}

fn write_lowest(arcs: [Arc], edit row: [u32]) {
  proved require row.size <= 1 << 31 and are_arcs(arcs, row.size, row.size)
  claim every x in 0..row.size { row[x] == lowest_arc(arcs, x) }

  if arcs.is_empty() { row.fill(unbounded) }
  for i, arc in arcs {
    spec done = if i < arcs.size { arcs[i].from } else { row.size }

    invariant every x in 0..done { row[x] == lowest_arc(arcs, x) }

    to = if i + 1 < arcs.size { arcs[i + 1].from } else { row.size }
    for x in arc.from..to {
      proof arc_is_lowest(arcs, row.size, i, x)
      row[x] = u32(min(arc.at(x), unbounded))
    }
  }
}
