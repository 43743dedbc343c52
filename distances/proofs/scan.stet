// Why a row's lower envelope gives the distances that a search of the kept pixels finds.

part of distances

spec fn Bracket.is_of(self, kept: Bitmap, x: Int, y: Int) -> Bool {
  -1 <= @above <= @below <= kept.height
    and @above <= y
    and (@above == -1 or kept.pixel(x, @above))
    and (@below == -1 or @below == kept.height or kept.pixel(x, @below))
    and every v in @above + 1..@below { not kept.pixel(x, v) }
}

// No column has gone past row y.
spec fn are_brackets(kept: Bitmap, y: Int, brackets: [Bracket]) -> Bool {
  brackets.size == kept.width and every x in 0..brackets.size { brackets[x].is_of(kept, x, y) }
}

spec fn is_scanned_row(kept: Bitmap, y: Int, row: [u32]) -> Bool {
  every x in 0..row.size { is_distance(kept, x, y, row[x]) }
}

spec fn Arc.height(self, x: Int) -> Int { height(@site, @gap, x) }

spec fn lowest_arc(arcs: [Arc], x: Int) -> Int {
  opaque

  claim result <= unbounded and every i in 0..arcs.size { result <= arcs[i].height(x) }
  claim result == unbounded or any i in 0..arcs.size { result == arcs[i].height(x) }

  last = arcs.last() else return unbounded
  min(lowest_arc(arcs[..arcs.size - 1], x), last.height(x))
}

// An arc is lower than the one before it from its own `from` on.
spec fn Arc.follows(self, before: Arc) -> Bool {
  before.from < @from and every x: Int { (@height(x) < before.height(x)) == (x >= @from) }
}

// The arcs cover a row this wide, and their sites are all before `end`.
spec fn are_arcs(arcs: [Arc], end: Int, width: Int) -> Bool {
  every i in 0..arcs.size {
    arcs[i].site < end
      and 0 <= arcs[i].from < width
      and if i == 0 { arcs[i].from == 0 } else { arcs[i].follows(arcs[i - 1]) }
  }
}

proof fn parabolas_cross(site: Int, gap: Int, later: Int, later_gap: Int, x: Int) {
  claim height(later, later_gap, x) - height(site, gap, x)
    == height(later, later_gap, 0) - height(site, gap, 0) - 2 * (later - site) * x
}

// If a later parabola is lower where the top arc begins, that arc is the lowest nowhere.
proof fn top_is_hidden(arcs: [Arc], site: Int, gap: Int, width: Int) {
  spec top = arcs[arcs.size - 1]
  spec rest = arcs[..arcs.size - 1]

  require arcs.size > 0, are_arcs(arcs, site, width)
  require height(site, gap, top.from) < top.height(top.from)

  claim every x in 0..width {
    min(lowest_arc(rest, x), height(site, gap, x)) == min(lowest_arc(arcs, x), height(site, gap, x))
  } by {
    unfold lowest_arc(arcs, x)
    parabolas_cross(top.site, top.gap, site, gap, top.from)
  }
}

proof fn ends_envelope(arcs: [Arc], arc: Arc, width: Int) {
  require if arcs.size == 0 { arc.from == 0 } else { arc.follows(arcs[arcs.size - 1]) }
  claim every x in 0..width {
    lowest_arc(if arc.from < width { arcs + [arc] } else { arcs }, x)
      == min(lowest_arc(arcs, x), arc.height(x))
  }
}

proof fn is_as_low(arcs: [Arc], width: Int, i: Int, j: Int, x: Int) {
  require are_arcs(arcs, width, width), 0 <= i < arcs.size, 0 <= j < arcs.size
  require arcs[i].from <= x <= Int.max_value(), i + 1 == arcs.size or x < arcs[i + 1].from
  decreases max(i - j, j - i)
  claim arcs[i].height(x) <= arcs[j].height(x) and (j <= i) == (arcs[j].from <= x)

  if j < i { is_as_low(arcs, width, i, j + 1, x) }
  if j > i { is_as_low(arcs, width, i, j - 1, x) }
}

proof fn arc_is_lowest(arcs: [Arc], width: Int, i: Int, x: Int) {
  require are_arcs(arcs, width, width), 0 <= i < arcs.size
  require arcs[i].from <= x <= Int.max_value(), i + 1 == arcs.size or x < arcs[i + 1].from
  claim lowest_arc(arcs, x) == min(arcs[i].height(x), unbounded)

  prove every j in 0..arcs.size { arcs[i].height(x) <= arcs[j].height(x) } by {
    is_as_low(arcs, width, i, j, x)
  }
}

// The same as `is_distance`, for the kept pixels in the columns before `end`.
spec fn is_nearest_before(kept: Bitmap, x: Int, y: Int, end: Int, squared: Int) -> Bool {
  opaque

  (every u in 0..end {
    every v: Int { not kept.pixel(u, v) or squared <= height(u, y - v, x) }
  })
    and (squared == unbounded or any u: Int {
      any v: Int { kept.pixel(u, v) and squared == height(u, y - v, x) }
    })
}

spec fn has_columns(kept: Bitmap, y: Int, arcs: [Arc], end: Int) -> Bool {
  every x in 0..kept.width { is_nearest_before(kept, x, y, end, lowest_arc(arcs, x)) }
}

proof fn adds_column(kept: Bitmap, y: Int, before: [Arc], after: [Arc], site: Int, gap: Int) {
  require has_columns(kept, y, before, site), 0 <= gap, 0 <= site < kept.width
  require kept.pixel(site, y - gap) or kept.pixel(site, y + gap)
  require every v in y - gap + 1..y + gap { not kept.pixel(site, v) }
  require every x in 0..kept.width {
    lowest_arc(after, x) == min(lowest_arc(before, x), height(site, gap, x))
  }

  claim every x in 0..kept.width {
    is_nearest_before(kept, x, y, site + 1, lowest_arc(after, x))
  } by {
    prove height(site, y - (y + gap), x) == height(site, gap, x)
    prove every v: Int {
      not kept.pixel(site, v) or height(site, gap, x) <= height(site, y - v, x)
    }
  }
}

proof fn lowest_arcs_are_distances(kept: Bitmap, y: Int, arcs: [Arc], row: [u32]) {
  require has_columns(kept, y, arcs, kept.width), row.size == kept.width
  require every x in 0..row.size { row[x] == lowest_arc(arcs, x) }
  claim every x in 0..row.size { is_distance(kept, x, y, row[x]) } by {
    prove every u: Int {
      every v: Int { height(u, y - v, x) == (x - u) * (x - u) + (y - v) * (y - v) }
    }
  }
}
