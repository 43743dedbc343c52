// Why an envelope's pieces give the lowest parabola, on its row and beyond it.

part of distances

// The pieces are in order, and each takes over from the one before it just past its `after`.
spec fn is_chain(gaps: [u16], pieces: [Piece]) -> Bool {
  opaque

  pieces.size > 0
    and pieces[0].site == margin - 1
    and pieces[0].after == 0
    and (every i in 0..pieces.size {
      pieces[i].site < gaps.size - margin
        and pieces[i].gap == gaps[pieces[i].site]
        and (i == 0 or is_corner(gaps, pieces[i].site) and follows(pieces[i - 1], pieces[i]))
    })
    and (every j in 0..pieces.size {
      every i in 0..j {
        pieces[i].site < pieces[j].site and pieces[i].after <= pieces[j].after
      }
    })
}

spec fn follows(a: Piece, b: Piece) -> Bool {
  height(a.site, a.gap, b.after) <= height(b.site, b.gap, b.after)
    and height(b.site, b.gap, b.after + 1) < height(a.site, a.gap, b.after + 1)
}

// Each column before `end` that has a bit is a piece's.
spec fn are_piece_columns(pieces: [Piece], columns: [u64], end: Int) -> Bool {
  every x in 0..end {
    if bit_at(columns, x) {
      any i in 0..pieces.size { pieces[i].site == margin + x }
    }
  }
}

spec fn only_hidden_are_dropped(gaps: [u16], given: [u64], columns: [u64], end: Int) -> Bool {
  columns.size == given.size and every x in 0..64 * given.size {
    bit_at(columns, x) == bit_at(given, x)
      or x < end and not bit_at(columns, x) and not is_exposed(gaps, margin + x)
  }
}

internal spec fn Envelope.is_of(self, gaps: [u16]) -> Bool {
  @columns.size == (gaps.size - 2 * margin) / 64
    and is_chain(gaps, @pieces)
    and are_piece_columns(@pieces, @columns, 64 * @columns.size)
}

// Take the line from a site's clear pixel to the point that's `rise` rows past the row at x. These
// say on which side of `edge` it crosses the row.
spec fn crosses_after(site: Int, gap: Int, x: Int, rise: Int, edge: Int) -> Bool {
  if rise == 0 { x > edge } else { gap * (x - site) > (edge - site) * (gap + rise) }
}

spec fn crosses_before(site: Int, gap: Int, x: Int, rise: Int, edge: Int) -> Bool {
  if rise == 0 { x < edge } else { gap * (x - site) < (edge - site) * (gap + rise) }
}

// How much higher another parabola is at the crossing, which weighs how much higher it is at the
// point against how far its clear pixel is from the site's.
proof fn weighs(site: Int, gap: Int, other: Int, other_gap: Int, x: Int, rise: Int, edge: Int) {
  claim (gap + rise) * (height(other, other_gap, edge) - height(site, gap, edge))
      + 2 * (site - other) * (gap * (x - site) - (edge - site) * (gap + rise))
    == gap * (height(other, other_gap + rise, x) - height(site, gap + rise, x))
      + rise * height(other, other_gap - gap, site)
  claim height(other, other_gap, edge) - height(site, gap, edge) + 2 * (site - other) * (x - edge)
    == height(other, other_gap, x) - height(site, gap, x)
  claim other == site or height(other, other_gap - gap, site) > 0
}

proof fn beats_left(site: Int, gap: Int, other: Int, other_gap: Int, x: Int, rise: Int, edge: Int) {
  require other < site, gap >= 0, rise >= 0
  require height(site, gap + rise, x) < height(other, other_gap + rise, x)
  require height(other, other_gap, edge) <= height(site, gap, edge)
  claim crosses_after(site, gap, x, rise, edge)

  weighs(site, gap, other, other_gap, x, rise, edge)
}

proof fn beats_right(
  site: Int,
  gap: Int,
  other: Int,
  other_gap: Int,
  x: Int,
  rise: Int,
  edge: Int,
) {
  require other > site, gap >= 0, rise >= 0
  require height(site, gap + rise, x) <= height(other, other_gap + rise, x)
  require height(other, other_gap, edge) < height(site, gap, edge)
  claim crosses_before(site, gap, x, rise, edge)

  weighs(site, gap, other, other_gap, x, rise, edge)
}

// A piece that a later site is already lower than at its `after` never wins.
proof fn pops(gaps: [u16], pieces: [Piece], site: Int) {
  spec top = pieces[pieces.size - 1]

  require pieces.size > 0,
    is_chain(gaps, pieces),
    top.site < site < gaps.size,
    gaps[margin - 1] == 0
  require height(site, gaps[site], top.after) < height(top.site, top.gap, top.after)

  claim pieces.size > 1 and margin <= top.site and is_chain(gaps, pieces[..pieces.size - 1])
  claim pieces[pieces.size - 2].site < top.site and not is_exposed(gaps, top.site)

  under = pieces[pieces.size - 2]
  prove every x: Int {
    every rise: Int { not wins(gaps, top.site, x, rise) }
  } by {
    beats_left(top.site, top.gap, under.site, under.gap, x, rise, top.after)
    beats_right(top.site, top.gap, site, gaps[site], x, rise, top.after)
  }
}

proof fn Envelope.sites_grow(self, gaps: [u16], i: Int) {
  require @is_of(gaps), 0 <= i < @pieces.size
  decreases i
  claim @pieces[i].site >= margin - 1 + i

  if i > 0 { @sites_grow(gaps, i - 1) }
}

// The piece that has this site, if there is one.
spec fn Envelope.piece_of(self, site: Int) -> Int {
  @pieces.find_where(piece => piece.site == site) else 0
}

// The way from a winner's clear pixel crosses the row within its piece.
proof fn Envelope.crosses_piece(self, gaps: [u16], site: Int, x: Int, rise: Int) {
  spec i = @piece_of(site)

  require @is_of(gaps), @keeps(site), wins(gaps, site, x, rise)

  claim 0 <= i < @pieces.size and @pieces[i].site == site and @pieces[i].gap == gaps[site]
  claim i == 0 or crosses_after(site, gaps[site], x, rise, @pieces[i].after)
  claim i + 1 == @pieces.size or crosses_before(site, gaps[site], x, rise, @pieces[i + 1].after + 1)

  if i > 0 {
    beats_left(site, gaps[site], @pieces[i - 1].site, @pieces[i - 1].gap, x, rise, @pieces[i].after)
  }

  if i + 1 < @pieces.size {
    beats_right(
      site,
      gaps[site],
      @pieces[i + 1].site,
      @pieces[i + 1].gap,
      x,
      rise,
      @pieces[i + 1].after + 1,
    )
  }
}

// A site that wins at another column is a corner: its neighbour on that side has a longer gap.
internal proof fn winner_is_corner(gaps: [u16], site: Int, x: Int, rise: Int) {
  spec neighbour = if x > site { site + 1 } else { site - 1 }

  require wins(gaps, site, x, rise), site != x, 0 <= x < gaps.size

  claim gaps[neighbour] > gaps[site]
}

internal proof fn nearer_is_lower(site: Int, gap: Int, other: Int, other_gap: Int, x: Int) {
  spec (offset, other_offset) = (max(x - site, site - x), max(x - other, other - x))

  require 0 <= gap <= other_gap, offset <= other_offset

  claim height(site, gap, x) + Int(offset < other_offset) + Int(gap < other_gap)
    <= height(other, other_gap, x)
}

proof fn own_gap_is_tried(gaps: [u16], x: Int) {
  require 0 <= x < gaps.size
  claim 0 <= lowest_height(gaps, x) <= gaps[x] * gaps[x]
    and height(x, gaps[x], x) == gaps[x] * gaps[x]
}

internal proof fn clear_pixel_is_exposed(gaps: [u16], site: Int) {
  require 0 <= site < gaps.size <= 1 << 32, gaps[site] == 0
  claim is_exposed(gaps, site)

  prove wins(gaps, site, site, 0)
}

proof fn cut_off_is_harmless(site: Int, gap: Int, x: Int, own: Int, across: Int) {
  require 0 <= own <= max_gap, across == min(max(x - site, site - x), max_gap)
  claim lower_of(site, gap, x, own)
    == min(min(across * across + gap * gap, (1 << 32) - 1), own * own)
}

// The clear pixel that ends the run which `site` is in, on the side that `step` leads to.
spec fn run_end(gaps: [u16], site: Int, step: Int) -> Int {
  decreases if step > 0 { gaps.size - site } else { site + 1 }
  claim if step > 0 {
    site <= result and every s in site..result { 0 <= s < gaps.size and gaps[s] > 0 }
  } else {
    result <= site and every s in result + 1..site + 1 { 0 <= s < gaps.size and gaps[s] > 0 }
  }

  claim not (0 <= result < gaps.size) or gaps[result] == 0

  if 0 <= site < gaps.size and gaps[site] > 0 {
    run_end(gaps, if step > 0 { site + 1 } else { site - 1 }, step)
  } else {
    site
  }
}

// Both ends of a run have pieces.
proof fn Envelope.has_run(self, gaps: [u16], width: Int, site: Int) {
  spec (left, right) = (run_end(gaps, site, -1), run_end(gaps, site, 1))

  require has_margins(gaps, width),
    @is_of(gaps),
    @is_complete(gaps, width),
    0 <= site < gaps.size,
    gaps[site] > 0

  claim 0 <= @piece_of(left) < @pieces.size
    and @pieces[@piece_of(left)].site == left
    and left < site
  claim 0 <= @piece_of(right) < @pieces.size
    and @pieces[@piece_of(right)].site == right
    and site < right

  prove is_corner(gaps, left) and is_corner(gaps, right)
}

// Nothing past the last piece is lettering.
proof fn Envelope.ends_clear(self, gaps: [u16], width: Int) {
  require has_margins(gaps, width), @is_of(gaps), @is_complete(gaps, width)
  claim @pieces.size > 0 and @pieces[0].site == margin - 1
  claim every i in 0..@pieces.size {
    margin - 1 <= @pieces[i].site <= margin + width and @pieces[i].gap == gaps[@pieces[i].site]
  }

  claim every site in Int(@pieces[@pieces.size - 1].site)..gaps.size { gaps[site] == 0 } by {
    @has_run(gaps, width, site)
  }
}

// Where `measure` stops writing a piece, and where it goes on from.
spec fn Envelope.ends_run(self, gaps: [u16], i: Int) -> Bool {
  0 <= i < @pieces.size and @pieces[i].gap == 0 and gaps.get(@pieces[i].site + 1) == 0
}

spec fn Envelope.stop(self, gaps: [u16], i: Int) -> Int {
  if i < 0 or i >= @pieces.size { return 0 }
  if @ends_run(gaps, i) {
    @pieces[i].site - margin
  } else {
    @pieces[min(i + 1, @pieces.size - 1)].after + 1 - margin
  }
}

spec fn Envelope.resume(self, gaps: [u16], i: Int) -> Int {
  if @ends_run(gaps, i) {
    @pieces[min(i + 1, @pieces.size - 1)].site - margin
  } else {
    @stop(gaps, i)
  }
}

// The pixels from `from` on don't need any piece before piece i.
spec fn Envelope.leaves(self, gaps: [u16], width: Int, i: Int, from: Int) -> Bool {
  has_margins(gaps, width) and every x in margin + max(from, 0)..margin + width {
    gaps[x] == 0
      or 0 <= i < @pieces.size
        and (lowest_site(gaps, x) == x or lowest_site(gaps, x) >= @pieces[i].site)
  }
}

// Every piece but the first takes over within the row.
proof fn Envelope.takes_over_inside(self, gaps: [u16], width: Int, i: Int) {
  require has_margins(gaps, width), @is_of(gaps), @is_complete(gaps, width), 1 <= i < @pieces.size
  claim margin - 1 <= @pieces[i].after < margin + width

  @ends_clear(gaps, width)
  (first, second, before, last) =
    (@pieces[0], @pieces[1], @pieces[@pieces.size - 2], @pieces[@pieces.size - 1])
  if second.after < margin - 1 {
    nearer_is_lower(first.site, 0, second.site, second.gap, second.after + 1)
  }

  if last.after >= last.site {
    nearer_is_lower(last.site, 0, before.site, before.gap, last.after)
  }
}

// A pixel's lowest parabola is that of a later piece just when the pixel is past the next `after`.
proof fn Envelope.splits(self, gaps: [u16], i: Int, x: Int) {
  spec site = lowest_site(gaps, x)

  require gaps.size > 0, @is_of(gaps), @keeps(site), 0 <= i < @pieces.size - 1

  claim if x <= @pieces[i + 1].after {
    site <= @pieces[i].site
  } else {
    site >= @pieces[i + 1].site
  }

  claim site <= @pieces[i].site or site >= @pieces[i + 1].site

  @crosses_piece(gaps, site, x, 0)
}

proof fn Envelope.piece_is_measured(self, gaps: [u16], width: Int, i: Int, from: Int) {
  spec (to, next) = (@stop(gaps, i), @resume(gaps, i))

  require has_margins(gaps, width), @is_of(gaps), @is_complete(gaps, width)
  require 0 <= i < @pieces.size, 0 <= from, @leaves(gaps, width, i, from)

  claim to <= width
    and (i + 1 == @pieces.size or next >= 0)
    and margin - 1 <= @pieces[i].site <= margin + width
  claim @leaves(gaps, width, i + 1, next)
  claim every x in max(to, 0)..min(next, width) {
    gaps[margin + x] == 0 and lowest_height(gaps, margin + x) == 0
  }

  claim every x in 0..width { gaps[margin + x] > 0 or lowest_height(gaps, margin + x) == 0 }
  claim every x in from..min(to, width) {
    lower_of(@pieces[i].site - margin, @pieces[i].gap, x, gaps[margin + x])
      == lowest_height(gaps, margin + x)
  }

  @ends_clear(gaps, width)
  (site, gap) = (Int(@pieces[i].site), Int(@pieces[i].gap))
  prove every x in 0..width { gaps[margin + x] > 0 or lowest_height(gaps, margin + x) == 0 } by {
    own_gap_is_tried(gaps, margin + x)
  }

  if i + 1 < @pieces.size { @takes_over_inside(gaps, width, i + 1) }

  if @ends_run(gaps, i) {
    prove every x in site..margin + next { gaps[x] == 0 } by { @has_run(gaps, width, x) }
  }

  prove every x in margin + max(next, 0)..margin + width {
    gaps[x] == 0
      or i + 1 < @pieces.size
        and (lowest_site(gaps, x) == x or lowest_site(gaps, x) >= @pieces[i + 1].site)
  } by {
    @splits(gaps, i, x)
    best = lowest_site(gaps, x)
    if @ends_run(gaps, i) and best <= site { nearer_is_lower(site + 1, 0, best, gaps[best], x) }
  }

  prove every x in from..min(to, width) {
    lower_of(site - margin, gap, x, gaps[margin + x]) == lowest_height(gaps, margin + x)
  } by {
    best = lowest_site(gaps, margin + x)
    prove lower_of(site - margin, gap, x, gaps[margin + x])
      == min(height(site, gap, margin + x), gaps[margin + x] * gaps[margin + x])

    if gaps[margin + x] > 0 and best != margin + x {
      if not @ends_run(gaps, i) { @splits(gaps, i, margin + x) }
      if @ends_run(gaps, i) and best > site {
        nearer_is_lower(site, 0, best, gaps[best], margin + x)
      }
    }
  }
}
