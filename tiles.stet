// The rows between two that have their envelopes, which are measured together, a tile at a time.
//
// The two envelopes show which few parabolas can be the lowest anywhere in a tile, so the tile just
// takes the least of those. A pixel's nearest clear pixel is one of these:
// - Straight above or below it, which its own gap covers.
// - Beyond one of the two rows. Then the way there crosses that row within the clear pixel's piece.
// - At the end of a run, on those rows or between them.
//
// The time stays linear in the width. A run's end is tried only to about the middle of its run. A
// piece spreads far only if it's seen at a shallow angle, and the shallower that is, the fewer such
// pieces fit beside each other.

import ./bits { set_bits }
import ./gaps { Gaps, advance, margin }
import ./parabolas { Envelope }
import ./rows { Rows }

// A tile is 16 pixels wide, and up to this many rows tall.
internal const tile_rows = 7

// In a bitmap up to this wide, a squared offset and a squared gap add up within a u32. No pixel of
// it is this far from the edge, so a longer gap can be cut off here.
internal const max_tiled_width = 46_000

type Column = i32 where -1 <= it <= max_tiled_width + 64
type Height = u32 where it <= max_tiled_width * max_tiled_width

// One column's parabola in each row. There's room for one more row, to fill a vector.
type Parabolas { column: Column, heights: [Height; 8] }

// Each tile has a linked list of the parabolas to try, which ends at link 0.
type Link { parabolas: u32, next: u32 }

// Scratch space, which is kept from one row of tiles to the next to save allocating it.
internal type Tiles {
  width: Size where it <= max_tiled_width,
  gaps: List<[[u16; 64]; tile_rows]>,
  bits: List<u64>,
  parabolas: List<Parabolas> = [],
  links: List<Link> = [],
  first_links: List<u32>,
}

internal fn Tiles.new(width: Int, strips: Int) -> Tiles {
  Tiles {
    width,
    gaps: List.filled(strips, [[u16(0); 64]; tile_rows]),
    bits: List.filled(strips, u64(0)),
    first_links: List.filled(4 * strips, u32(0)),
  }
}

// A key row that's been measured already.
internal data Measured { y: Int, gaps: [u16], envelope: read Envelope, distances: [u32] }

internal fn Measured.new(
  gaps: Gaps,
  envelopes: [Envelope],
  key: Int,
  distances: [u32],
) -> Measured {
  Measured { y: gaps.y(key), gaps: gaps.row(key), envelope: envelopes[key], distances }
}

// Finds the parabolas to try in each tile between the two rows.
internal fn Tiles.gather(edit self, rows: Rows, above: Measured, below: Measured) {
  count = below.y - above.y - 1
  between = rows.words[(above.y + 1) * rows.strips..below.y * rows.strips]
  count_gaps(between, count, above.gaps, below.gaps, edit @gaps)

  @parabolas.clear()
  @links.clear()
  @links.push(Link { parabolas: 0, next: 0 })
  @first_links.fill(0)
  @add_pieces(above.envelope, 0, 1)
  @add_pieces(below.envelope, count - 1, -1)

  around = rows.words[above.y * rows.strips..(below.y + 1) * rows.strips]
  @add_left_ends(around, above.distances, below.distances)
  @add_right_ends(around, above.distances, below.distances)

  merge_rows(between, edit @bits, (words, strip) => words[strip])
}

// The pass down the columns, for just these rows.
simd fn count_gaps(
  words: [u64],
  count: Int,
  above: [u16],
  below: [u16],
  edit strips: [[[u16; 64]; tile_rows]],
) {
  require 0 < count <= tile_rows

  for strip, edit rows in strips {
    (first, last) = (above[margin + 64 * strip..][..64], below[margin + 64 * strip..][..64])
    var gaps = [u16(0); 64]
    for k in 0..64 { gaps[k] = first[k] }
    for y in 0..count {
      advance(edit gaps, words[y * strips.size + strip])
      rows[y] = gaps
    }

    for k in 0..64 { gaps[k] = last[k] }
    for y in reverse 0..count {
      for k in 0..64 { gaps[k] = min(gaps[k].saturating_add(1), rows[y][k]) }
      rows[y] = gaps
    }
  }
}

inline fn squares(gaps: [i32; 8]) -> [Height; 8] {
  var heights: [Height; 8] = [0; 8]
  for y in 0..8 {
    gap = u32(gaps[y].clamp(0, max_tiled_width))
    heights[y] = gap * gap
  }

  heights
}

// Adds the pieces whose clear pixels lie beyond the envelope's row. Row `nearest` of the tiles is
// next to that one, and `step` leads away from it.
simd fn Tiles.add_pieces(edit self, envelope: Envelope, nearest: Int, step: i32) {
  require 0 <= nearest < tile_rows, -1 <= step <= 1

  pieces = envelope.pieces[..]
  for i in 2..pieces.size {
    piece = pieces[i - 1]
    (column, gap) = (Int(piece.site) - margin, Int(piece.gap))
    if gap == 0 or @gaps[column >> 6][nearest][column & 63] != gap + 1 { continue }

    // Seen from its clear pixel, the piece goes on spreading across the rows of the tiles.
    left = Int(piece.after) - Int(piece.site)
    right = Int(pieces[i].after) + 1 - Int(piece.site)
    from = column + left - max(-left, 0) * tile_rows / gap
    to = column + right + max(right, 0) * tile_rows / gap

    var gaps = [i32(0); 8]
    for y in 0..8 { gaps[y] = i32(gap) + 1 + step * (i32(y) - i32(nearest)) }
    @parabolas.push(Parabolas { column: i32(column), heights: squares(gaps) })
    for tile in max(from, 0) >> 4..(min(to, @width) >> 4) + 1 { @link(tile) }
  }
}

// Has the tile try the parabolas that were added last.
inline fn Tiles.link(edit self, tile: Int) {
  next = replace(edit @first_links[tile], u32(@links.size))
  @links.push(Link { parabolas: u32(@parabolas.size - 1), next })
}

inline fn Tiles.add_column(edit self, column: Int) {
  (rows, k) = (@gaps[column >> 6], column & 63)
  var gaps = [i32(0); 8]
  for y in 0..tile_rows { gaps[y] = rows[y][k] }
  @parabolas.push(Parabolas { column: i32(column), heights: squares(gaps) })
}

// Adds the columns that have a clear pixel just left of a run.
simd fn Tiles.add_left_ends(edit self, words: [u64], above: [u32], below: [u32]) {
  @parabolas.push(Parabolas { column: -1, heights: [0; 8] })
  @link_rightward(-1, above, below)

  merge_rows(words, edit @bits, (row, strip) => {
    next = if strip + 1 < row.size { row[strip + 1] } else { 0 }
    ~row[strip] & ((row[strip] >> 1) | (next <<% 63))
  })

  for column in set_bits(@bits) {
    @add_column(column)
    @link_rightward(column, above, below)
  }
}

inline fn Tiles.link_rightward(edit self, column: Int, above: [u32], below: [u32]) {
  var x = (column + 1) & ~15
  loop {
    decreases above.size - x

    @link(x >> 4)
    x += 16
    if x >= above.size or is_past_reach(x - column, above[x], below[x]) { break }
  }
}

// Adds the columns that have a clear pixel just right of a run.
simd fn Tiles.add_right_ends(edit self, words: [u64], above: [u32], below: [u32]) {
  merge_rows(words, edit @bits, (row, strip) => {
    previous = if strip > 0 { row[strip - 1] } else { 0 }
    ~row[strip] & ((row[strip] <<% 1) | (previous >> 63))
  })

  for column in set_bits(@bits) {
    @add_column(column)
    var x = (column - 1) | 15
    loop {
      decreases x

      @link(x >> 4)
      x -= 16
      if x < 0 or is_past_reach(column - x, above[x], below[x]) { break }
    }
  }
}

// Whether a column that's `offset` away is too far to be the nearest, here or farther on, given the
// squared distances on the two rows. Every pixel between them is within 4 rows of one.
inline fn is_past_reach(offset: Int, above: u32, below: u32) -> Bool {
  offset > 4 and (offset - 4) * (offset - 4) > max(above, below)
}

// Sets each word of `merged` to the union of `bits(row, strip)` for all rows.
inline fn merge_rows(words: [u64], edit merged: [u64], bits: fn([u64], Int) -> u64) {
  merged.fill(0)
  for y in 0..words.size / merged.size {
    row = words.chunk(y, merged.size)
    for strip in 0..merged.size { merged[strip] |= bits(row, strip) }
  }
}

// Writes the distances of the `count` rows that were gathered. It skips tiles that are all clear,
// which have to be 0 already.
internal simd fn Tiles.measure(self, count: Int, edit out: [u32]) {
  require out.size == count * @width, 0 < count <= tile_rows

  width = @width
  for strip, word in @bits {
    if word == 0 { continue }
    for quarter in 0..4 {
      if u16.wrap(word >> (16 * quarter)) == 0 { continue }
      x: Column = i32(64 * strip + 16 * quarter)
      for y in 0..tile_rows { out.prefetch(y * width + x + 48) }
      lowest = @lowest(strip, quarter, x)
      for y in 0..tile_rows {
        if y < count { store(lowest[y], edit out[y * width + x..(y + 1) * width]) }
      }
    }
  }
}

// Returns the distances of the tile that's this quarter of a strip, and begins at x.
inline fn Tiles.lowest(self, strip: Int, quarter: Int, x: Column) -> [[u32; 16]; tile_rows] {
  var lowest = [[u32(0); 16]; tile_rows]
  for y in 0..tile_rows {
    for k in 0..16 {
      own = u32(@gaps[strip][y][16 * quarter + k])
      lowest[y][k] = own * own
    }
  }

  var link = @first_links[4 * strip + quarter]
  while link != 0 {
    decreases link

    Link { parabolas: index, next } = @links[link]
    if next >= link { panic("a link always leads to an earlier one") }
    link = next

    parabolas = @parabolas[index]
    var across = [u32(0); 16]
    for k in 0..16 {
      offset = x - parabolas.column + i32(k)
      across[k] = u32(offset * offset)
    }

    for y in 0..tile_rows {
      for k in 0..16 {
        lowest[y][k] = min(lowest[y][k], across[k] + parabolas.heights[y])
      }
    }
  }

  lowest
}

// Writes as many of the values as fit.
inline fn store(values: [u32; 16], edit out: [u32]) {
  if out.size >= 16 {
    for k in 0..16 { out[k] = values[k] }
  } else {
    // Slicing `values` itself would keep the whole tile out of registers.
    var spilled = [u32(0); 16]
    for k in 0..16 { spilled[k] = values[k] }
    out.copy_from(spilled[..out.size])
  }
}
