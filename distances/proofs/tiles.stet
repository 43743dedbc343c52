// Why a tile's parabolas are never too low, and include each pixel's nearest.

part of distances

spec fn Scene.count(self) -> Int { @below - @above - 1 }
spec fn Scene.strips(self) -> Int { @bitmap.width / 64 + 1 }
spec fn Scene.gap(self, x: Int, y: Int) -> Int { gap_at(@bitmap, x, @above + 1 + y) }
spec fn Scene.nearest(self, x: Int, y: Int) -> Int { nearest_column(@bitmap, x, @above + 1 + y) }
spec fn Scene.distance(self, x: Int, y: Int) -> Int { distance_at(@bitmap, x, @above + 1 + y) }

// The words are `count` rows of the bitmap from row `top` on, laid out as those of `Rows`.
spec fn are_rows(words: [u64], bitmap: Bitmap, top: Int, count: Int) -> Bool {
  opaque

  strips = bitmap.width / 64 + 1
  words.size == count * strips and every y in 0..count {
    every x in 0..64 * strips { padded(words, strips, x, y) == bitmap.pixel(x, top + y) }
  }
}

proof fn has_rows(rows: Rows, bitmap: Bitmap, top: Int, from: Int, to: Int) {
  require are_rows(rows.words, bitmap, top, rows.count), rows.strips == bitmap.width / 64 + 1
  require 0 <= from <= to <= rows.count
  claim 0 <= from * rows.strips <= to * rows.strips <= rows.words.size
  claim are_rows(rows.words[from * rows.strips..to * rows.strips], bitmap, top + from, to - from)
}

proof fn has_word(words: [u64], bitmap: Bitmap, top: Int, count: Int, strip: Int, y: Int) {
  spec strips = bitmap.width / 64 + 1

  require are_rows(words, bitmap, top, count), 0 <= strip < strips, 0 <= y < count

  claim 0 <= y * strips + strip < words.size
  claim every k in 0..64 {
    has_bit(words[y * strips + strip], k) == bitmap.pixel(64 * strip + k, top + y)
  }
}

spec fn Scene.has_distances(self, above: [u32], below: [u32]) -> Bool {
  are_distances(above, @bitmap, @above) and are_distances(below, @bitmap, @below)
}

spec fn Scene.is_around(self, words: [u64], above: [u32], below: [u32]) -> Bool {
  are_rows(words, @bitmap, @above, @count() + 2) and @has_distances(above, below)
}

// The gaps

// A strip has its gaps from row `from` on.
spec fn Scene.has_strip(self, rows: StripGaps, strip: Int, from: Int) -> Bool {
  every y in max(from, 0)..@count() {
    every k in 0..64 { rows[y][k] == @gap(64 * strip + k, y) }
  }
}

spec fn Scene.has_gaps(self, strips: [StripGaps]) -> Bool {
  strips.size == @strips() and every strip in 0..strips.size { @has_strip(strips[strip], strip, 0) }
}

proof fn Scene.has_gap(self, strips: [StripGaps], x: Int, y: Int) {
  require @has_gaps(strips), 0 <= x < 64 * strips.size, 0 <= y < @count()
  claim strips[x / 64][y][x % 64] == @gap(x, y)
}

// Counting down from a row's gaps gives at least the gap, and at most the gap upward.
spec fn are_half_done(gaps: [u16], bitmap: Bitmap, x: Int, y: Int) -> Bool {
  opaque

  gaps.size == 64 and every k in 0..64 {
    gap_at(bitmap, x + k, y) <= gaps[k] <= one_way_gap(bitmap, x + k, y, -1)
  }
}

proof fn counts_down(before: [u16], after: [u16], bitmap: Bitmap, x: Int, y: Int) {
  require before.size == 64, after.size == 64, are_half_done(before, bitmap, x, y - 1)
  require every k in 0..64 {
    after[k] == if bitmap.pixel(x + k, y) { min(before[k] + 1, max_gap) } else { 0 }
  }

  claim are_half_done(after, bitmap, x, y)

  unfold are_half_done(before, bitmap, x, y - 1)
}

proof fn counts_up(half: [u16], bitmap: Bitmap, x: Int, y: Int) {
  require half.size == 64, are_half_done(half, bitmap, x, y)
  claim every k in 0..64 {
    gap_at(bitmap, x + k, y) == min(min(gap_at(bitmap, x + k, y + 1) + 1, max_gap), Int(half[k]))
  }
}

// The parabolas

spec fn square(n: Int) -> Int {
  opaque

  claim result >= 0

  n * n
}

spec fn cut_off_square(gap: Int) -> Int { square(gap.clamp(0, max_tiled_width)) }

// The parabolas are nowhere lower than the distance.
spec fn Scene.is_above(self, parabolas: Parabolas) -> Bool {
  opaque

  every y in 0..@count() {
    every x in 0..@bitmap.width { parabolas.at(x, y) >= @distance(x, y) }
  }
}

spec fn Scene.is_exact(self, parabolas: Parabolas) -> Bool {
  every y in 0..@count() {
    parabolas.heights[y] == cut_off_square(@gap(parabolas.column, y))
  }
}

spec fn Scene.allows(self, candidates: Candidates) -> Bool {
  candidates.first_links.size == 4 * @strips()
    and every i in 0..candidates.parabolas.size { @is_above(candidates.parabolas[i]) }
}

spec fn Scene.finds(self, candidates: Candidates, x: Int, y: Int) -> Bool {
  candidates.least(x, y) <= @distance(x, y)
}

// At most `added` columns were added, and nothing was lost.
spec fn Scene.improves(self, before: Candidates, after: Candidates, added: Int) -> Bool {
  @allows(after) and after.load() <= before.load() + 4096 * added and every y in 0..@count() {
    every x in 0..@bitmap.width { after.least(x, y) <= before.least(x, y) }
  }
}

// The tiles `from..to` have been linked to the parabolas that were added last.
spec fn has_tried(before: Candidates, after: Candidates, from: Int, to: Int) -> Bool {
  after.parabolas == before.parabolas
    and after.parabolas.size > 0
    and after.first_links.size == before.first_links.size
    and after.load() <= before.load() + max(min(to, before.first_links.size) - from, 0)
    and every y in 0..tile_rows {
      every x: Int {
        after.least(x, y) <= before.least(x, y)
          and if 16 * from <= x < 16 * to {
            after.least(x, y) <= before.parabolas[before.parabolas.size - 1].at(x, y)
          }
      }
    }
}

// A gap may be too long, or cut off, but the nearest column's true gap gives the distance.
proof fn Scene.bounds(self, parabolas: Parabolas, gap: Int, x: Int, y: Int) {
  spec column = Int(parabolas.column)

  require 0 <= x < @bitmap.width, 0 <= y < @count()
  require parabolas.heights[y] == cut_off_square(gap), gap >= @gap(column, y)

  claim parabolas.at(x, y) >= @distance(x, y)
  claim if @nearest(x, y) == column and gap == @gap(column, y) {
    parabolas.at(x, y) == @distance(x, y)
  }

  cut = min(gap, max_tiled_width)
  prove parabolas.at(x, y) == height(column, cut, x) by { unfold parabolas.at(x, y) }

  nearest_is_lowest(@bitmap, x, @above + 1 + y, column)
  prove height(-1, 0, x) <= height(x, max_tiled_width, x)

  nearer_is_lower(column, @gap(column, y), column, gap, x)
}

proof fn Scene.is_reached(self, parabolas: Parabolas) {
  require @is_exact(parabolas)
  claim @is_above(parabolas)
  claim every y in 0..@count() {
    every x in 0..@bitmap.width {
      if @nearest(x, y) == parabolas.column { parabolas.at(x, y) == @distance(x, y) }
    }
  } by {
    @bounds(parabolas, @gap(parabolas.column, y), x, y)
  }

  prove every y in 0..@count() {
    every x in 0..@bitmap.width { parabolas.at(x, y) >= @distance(x, y) }
  } by {
    @bounds(parabolas, @gap(parabolas.column, y), x, y)
  }
}

// Where a pixel's nearest clear pixel can be

spec fn Scene.is_beyond(self, x: Int, y: Int, row: Int) -> Bool {
  opaque

  looks_across(@bitmap, x, @above + 1 + y, row) and gap_at(@bitmap, @nearest(x, y), row) > 0
}

spec fn has_mark(mark: Mark, bitmap: Bitmap, x: Int, y: Int) -> Bool {
  match mark {
    :lettering => bitmap.pixel(x, y)
    :left_end => not bitmap.pixel(x, y) and bitmap.pixel(x + 1, y)
    :right_end => not bitmap.pixel(x, y) and bitmap.pixel(x - 1, y)
  }
}

spec fn is_marked(mark: Mark, bitmap: Bitmap, x: Int, top: Int, bottom: Int) -> Bool {
  any y in top..bottom { has_mark(mark, bitmap, x, y) }
}

spec fn are_marked(bits: [u64], mark: Mark, bitmap: Bitmap, top: Int, bottom: Int) -> Bool {
  every x in 0..64 * bits.size { bit_at(bits, x) == is_marked(mark, bitmap, x, top, bottom) }
}

spec fn Scene.is_left_end(self, x: Int, y: Int) -> Bool {
  @nearest(x, y) < x and is_marked(:left_end, @bitmap, @nearest(x, y), @above, @below + 1)
}

spec fn Scene.is_right_end(self, x: Int, y: Int) -> Bool {
  @nearest(x, y) > x and is_marked(:right_end, @bitmap, @nearest(x, y), @above, @below + 1)
}

proof fn Scene.is_one_of_four(self, x: Int, y: Int) {
  require 0 <= x < @bitmap.width, 0 <= y < @count()
  claim @nearest(x, y) == x
    or @is_beyond(x, y, @above)
    or @is_beyond(x, y, @below)
    or @is_left_end(x, y)
    or @is_right_end(x, y)

  (column, row) = (@nearest(x, y), @above + 1 + y)
  gap = @gap(column, y)
  if column != x {
    looks_farther(@bitmap, x, row, row, @above, @below)

    // Its neighbour on the way to x would be nearer, if that were clear.
    (v, neighbour) = (
      if @bitmap.pixel(column, row - gap) { row + gap } else { row - gap },
      if column < x { column + 1 } else { column - 1 },
    )
    if not @bitmap.pixel(neighbour, v) {
      gap_is_least(@bitmap, neighbour, row, v)
      nearest_is_lowest(@bitmap, x, row, neighbour)
      nearer_is_lower(neighbour, @gap(neighbour, y), column, gap, x)
    }
  }
}

// The pieces

// How far from its column a piece can reach in the tiles, on a side where it reaches `offset` on
// its own row.
spec fn spread(offset: Int, gap: Int) -> Int { offset + max(offset, 0) * tile_rows / max(gap, 1) }

proof fn stays_within_spread(offset: Int, gap: Int, rise: Int, away: Int) {
  require gap > 0, 0 < rise <= tile_rows, gap * away < offset * (gap + rise)
  claim away <= spread(offset, gap)
}

proof fn Scene.has_pieces(self, envelope: Envelope, gaps: [u16], row: Int) {
  require serves(envelope, gaps, @bitmap, row)
  claim 0 < envelope.pieces.size <= @bitmap.width + 2
  claim every y in 0..@count() {
    every x in 0..@bitmap.width {
      if @is_beyond(x, y, row) {
        1 <= envelope.piece_of(@nearest(x, y) + margin) < envelope.pieces.size - 1
      }
    }
  } by {
    @crosses_piece(envelope, gaps, row, x, y)
  }

  envelope.sites_grow(gaps, envelope.pieces.size - 1)
}

proof fn Scene.crosses_piece(self, envelope: Envelope, gaps: [u16], row: Int, x: Int, y: Int) {
  spec site = @nearest(x, y) + margin
  spec i = envelope.piece_of(site)
  spec rise = max(@above + 1 + y - row, row - @above - 1 - y)

  require serves(envelope, gaps, @bitmap, row), @is_beyond(x, y, row), 0 <= y < @count()

  claim 1 <= i < envelope.pieces.size - 1 and envelope.pieces[i].site == site
  claim envelope.pieces[i].gap == gap_at(@bitmap, site - margin, row)
  claim crosses_after(site, envelope.pieces[i].gap, x + margin, rise, envelope.pieces[i].after)
  claim crosses_before(
    site,
    envelope.pieces[i].gap,
    x + margin,
    rise,
    envelope.pieces[i + 1].after + 1,
  )

  wins_across(gaps, @bitmap, x, @above + 1 + y, row)
  envelope.crosses_piece(gaps, site, x + margin, rise)
  envelope.ends_clear(gaps, @bitmap.width)
}

// The pixels whose nearest is this piece's clear pixel are within its spread.
proof fn Scene.piece_spreads(self, envelope: Envelope, gaps: [u16], row: Int, i: Int) {
  spec (site, gap) = (Int(envelope.pieces[i].site), Int(envelope.pieces[i].gap))
  spec column = site - margin

  require serves(envelope, gaps, @bitmap, row),
    row == @above or row == @below,
    1 <= i < envelope.pieces.size - 1

  claim 0 <= column <= @bitmap.width and gap == gap_at(@bitmap, column, row)
  claim every y in 0..@count() {
    every x in 0..@bitmap.width {
      if @is_beyond(x, y, row) and envelope.piece_of(@nearest(x, y) + margin) == i {
        @nearest(x, y) == column
          and gap > 0
          and gap_at(@bitmap, column, if row == @above { row + 1 } else { row - 1 }) == gap + 1
          and column - spread(site - envelope.pieces[i].after, gap) <= x
          and x <= column + spread(envelope.pieces[i + 1].after + 1 - site, gap)
      }
    }
  } by {
    (v, next) = (@above + 1 + y, if row == @above { row + 1 } else { row - 1 })
    @crosses_piece(envelope, gaps, row, x, y)
    gap_changes_slowly(@bitmap, column, v, next)
    stays_within_spread(site - envelope.pieces[i].after, gap, max(v - row, row - v), column - x)
    stays_within_spread(
      envelope.pieces[i + 1].after + 1 - site,
      gap,
      max(v - row, row - v),
      x - column,
    )
  }

  unfold serves(envelope, gaps, @bitmap, row)
}

// A key row's parabola may be continued into the tiles, by adding 1 to its gap for each row.
proof fn Scene.continues(self, parabolas: Parabolas, row: Int) {
  spec gap = gap_at(@bitmap, parabolas.column, row)

  require row == @above or row == @below
  require every y in 0..@count() {
    parabolas.heights[y] == cut_off_square(gap + if row == @above { y + 1 } else { @count() - y })
  }

  claim @is_above(parabolas)
  claim every y in 0..@count() {
    every x in 0..@bitmap.width {
      if @is_beyond(x, y, row) and @nearest(x, y) == parabolas.column {
        parabolas.at(x, y) == @distance(x, y)
      }
    }
  } by {
    @bounds(parabolas, gap + if row == @above { y + 1 } else { @count() - y }, x, y)
  }

  prove every y in 0..@count() {
    every x in 0..@bitmap.width { parabolas.at(x, y) >= @distance(x, y) }
  } by {
    gap_changes_slowly(@bitmap, parabolas.column, @above + 1 + y, row)
    @bounds(parabolas, gap + if row == @above { y + 1 } else { @count() - y }, x, y)
  }
}

// The ends of runs

// Something that's nearer by more than 4 is still nearer 4 rows away, and farther on.
proof fn stays_nearer(across: Int, gap: Int, offset: Int, farther: Int) {
  require gap >= 0,
    offset > 4,
    farther >= 0,
    across * across + gap * gap < (offset - 4) * (offset - 4)
  claim (across + farther) * (across + farther) + (gap + 4) * (gap + 4)
    < (offset + farther) * (offset + farther)

  prove across * across >= 0 and gap * gap >= 0

  if gap >= offset - 4 { square_is_within(offset - 4, gap) }
  if across >= offset - 4 { square_is_within(offset - 4, across) }
  mul_nonnegative(farther, offset - across)
}

proof fn Scene.is_out_of_reach(self, column: Int, from: Int) {
  spec offset = max(from - column, column - from)

  require 0 <= from < @bitmap.width, offset > 4
  require (offset - 4) * (offset - 4)
    > max(distance_at(@bitmap, from, @above), distance_at(@bitmap, from, @below))

  claim every y in 0..@count() {
    every x in 0..@bitmap.width {
      if column < from <= x or x <= from < column { @nearest(x, y) != column }
    }
  } by {
    row = if y < 4 { @above } else { @below }
    other = nearest_column(@bitmap, from, row)
    gap = gap_at(@bitmap, other, row)
    nearest_is_lowest(@bitmap, from, row, other)
    unfold height(other, gap, from)
    if column < from {
      stays_nearer(from - other, gap, from - column, x - from)
    } else {
      stays_nearer(other - from, gap, column - from, from - x)
    }

    gap_changes_slowly(@bitmap, other, @above + 1 + y, row)
    nearer_is_lower(other, @gap(other, y), other, gap + 4, x)
    nearest_is_lowest(@bitmap, x, @above + 1 + y, other)
  }
}

// Measuring

spec fn Scene.has_tile(self, tile: Tile, x: Int) -> Bool {
  every y in 0..@count() {
    every k in 0..16 { x + k >= @bitmap.width or tile[y][k] == @distance(x + k, y) }
  }
}

// No pixel of the tile is too low, and each is right already or will be by the end of the list.
spec fn Scene.is_on_course(self, candidates: Candidates, tile: Tile, x: Int, link: Int) -> Bool {
  opaque

  every y in 0..@count() {
    every k in 0..16 {
      rest = least_from(candidates.links, candidates.parabolas, link, x + k, y)
      x + k >= @bitmap.width or min(Int(tile[y][k]), rest) <= @distance(x + k, y) <= tile[y][k]
    }
  }
}

proof fn Tiles.starts_tile(self, scene: Scene, tile: Tile, strip: Int, quarter: Int) {
  spec (x, link) = (64 * strip + 16 * quarter, Int(@candidates.first_links[4 * strip + quarter]))

  require @are_ready(scene), 0 <= strip < @gaps.size, 0 <= quarter < 4
  require every y in 0..tile_rows {
    every k in 0..16 { tile[y][k] == square(@gaps[strip][y][16 * quarter + k]) }
  }

  claim scene.is_on_course(@candidates, tile, x, link)

  prove every y in 0..scene.count() {
    every k in 0..16 {
      rest = least_from(@candidates.links, @candidates.parabolas, link, x + k, y)
      x + k >= scene.bitmap.width
        or min(Int(tile[y][k]), rest) <= scene.distance(x + k, y) <= tile[y][k]
    }
  } by {
    unfold @are_ready(scene)
    unfold @candidates.least(x + k, y)
    prove @gaps[strip][y][16 * quarter + k] == scene.gap(x + k, y)
    nearest_is_lowest(scene.bitmap, x + k, scene.above + 1 + y, x + k)
  }
}

proof fn Tiles.follows_link(self, scene: Scene, before: Tile, after: Tile, x: Int, link: Int) {
  spec (parabolas, next) =
    (@candidates.parabolas[@candidates.links[link].parabolas], Int(@candidates.links[link].next))

  require @are_ready(scene),
    x >= 0,
    0 < link < @candidates.links.size,
    scene.is_on_course(@candidates, before, x, link)
  require every y in 0..tile_rows {
    every k in 0..16 {
      after[y][k] == min(Int(before[y][k]), parabolas.at(x + k, y))
    }
  }

  claim scene.is_on_course(@candidates, after, x, next)

  prove scene.is_above(parabolas)
  prove every y in 0..scene.count() {
    every k in 0..16 {
      rest = least_from(@candidates.links, @candidates.parabolas, next, x + k, y)
      x + k >= scene.bitmap.width
        or min(Int(after[y][k]), rest) <= scene.distance(x + k, y) <= after[y][k]
    }
  } by {
    unfold scene.is_on_course(@candidates, before, x, link)
  }
}

proof fn Scene.ends_tile(self, candidates: Candidates, tile: Tile, x: Int) {
  require @is_on_course(candidates, tile, x, 0)
  claim @has_tile(tile, x)
}

// The columns before `end` have their distances, and the rest are still 0.
spec fn Scene.is_measured(self, out: [u32], end: Int) -> Bool {
  opaque

  width = @bitmap.width
  out.size == @count() * width and every at in 0..out.size {
    out[at] == if at % width < end { @distance(at % width, at / width) } else { 0 }
  }
}

// The first `count` rows of the tile have been written, and nothing else.
spec fn is_stored(before: [u32], after: [u32], tile: Tile, x: Int, width: Int, count: Int) -> Bool {
  opaque

  width > 0 and count <= tile_rows and after.size == before.size and every at in 0..after.size {
    after[at]
      == if x <= at % width < x + 16 and at / width < count {
        tile[at / width][at % width - x]
      } else {
        before[at]
      }
  }
}

// Shows the prover that there is such a thing as a Scene.
internal spec fn some_scene() -> Scene { Scene { bitmap: Bitmap.sample(), above: 0, below: 2 } }
