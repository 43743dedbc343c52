// The rows between two that have their envelopes, which are measured together, a tile at a time.
//
// The two envelopes show which few parabolas can be the lowest anywhere in a tile, so the tile just
// takes the least of those. A pixel's nearest clear pixel is one of these:
// - Straight above or below it, which its own gap covers.
// - Beyond one of the two rows. Then the way there crosses that row within the clear pixel's piece.
// - At the end of a run, on those rows or between them.
//
// The time stays linear in the width. A run's end is tried only to about the middle of its run. A
// piece spreads far only if it's seen at a shallow angle, and the shallower that is, the fewer such
// pieces fit beside each other.

part of distances

// A tile is 16 pixels wide, and up to this many rows tall.
const tile_rows = 7

// The rows of a bitmap that a row of tiles lies between. In a tile, row y is `above + 1 + y`.
spec data Scene { bitmap: Bitmap, above: Int, below: Int }
  where 0 <= above
    and below < bitmap.height
    and 2 <= below - above <= tile_rows + 1
    and 1 <= bitmap.width <= max_tiled_width

type StripGaps = [[u16; 64]; tile_rows]

// Scratch space, which is kept from one row of tiles to the next to save allocating it.
type Tiles {
  width: Size where it <= max_tiled_width,
  gaps: List<StripGaps>,
  bits: List<u64>,
  candidates: Candidates,
} where gaps.size == width / 64 + 1 and bits.size == gaps.size
  claim @candidates.first_links.size == 4 * @gaps.size

fn Tiles.new(width: Size) -> Tiles {
  require width <= max_tiled_width
  claim result.width == width

  strips = width / 64 + 1
  Tiles {
    width,
    gaps: List.filled(strips, [[u16(0); 64]; tile_rows]),
    bits: List.filled(strips, u64(0)),
    candidates: Candidates.new(4 * strips),
  }
}

// A key row that's been measured already.
data Measured { y: Int, gaps: [u16], envelope: read Envelope, distances: [u32] }

inline fn Measured.new(gaps: Gaps, envelopes: [Envelope], key: Int, distances: [u32]) -> Measured {
  require 0 <= key < gaps.keys and key < envelopes.size

  Measured { y: gaps.y(key), gaps: gaps.row(key), envelope: envelopes[key], distances }
}

spec fn Measured.is_of(self, bitmap: Bitmap, row: Int) -> Bool {
  serves(@envelope, @gaps, bitmap, row) and are_distances(@distances, bitmap, row)
}

spec fn are_distances(distances: [u32], bitmap: Bitmap, row: Int) -> Bool {
  distances.size == bitmap.width
    and every x in 0..bitmap.width { distances[x] == distance_at(bitmap, x, row) }
}

// No parabola of a tile is too low, and each pixel has one that's right, unless its own gap is.
spec fn Tiles.are_ready(self, scene: Scene) -> Bool {
  opaque

  @width == scene.bitmap.width
    and scene.has_gaps(@gaps)
    and scene.allows(@candidates)
    and are_marked(@bits, :lettering, scene.bitmap, scene.above + 1, scene.below)
    and every y in 0..scene.count() {
      every x in 0..@width { scene.nearest(x, y) == x or scene.finds(@candidates, x, y) }
    }
}

// Finds the parabolas to try in each tile between the two rows.
fn Tiles.gather(edit self, scene: ProofOnly<Scene>, rows: Rows, above: Measured, below: Measured) {
  require 0 <= above.y < below.y < rows.count and rows.strips == @width / 64 + 1
  proved require @width == scene.bitmap.width and below.y - above.y == scene.below - scene.above
  proved require above.is_of(scene.bitmap, scene.above) and below.is_of(scene.bitmap, scene.below)
  proved require are_rows(rows.words, scene.bitmap, scene.above - above.y, rows.count)
  claim @are_ready(scene) and @width == old @width

  proof {
    unfold serves(above.envelope, above.gaps, scene.bitmap, scene.above)
    unfold serves(below.envelope, below.gaps, scene.bitmap, scene.below)
    has_rows(rows, scene.bitmap, scene.above - above.y, above.y, below.y + 1)
  }

  count = below.y - above.y - 1
  between = rows.words[(above.y + 1) * rows.strips..below.y * rows.strips]
  count_gaps(scene, between, count, above.gaps, below.gaps, edit @gaps)

  @candidates.clear()
  add_pieces(scene, @gaps, @width, above, 0, 1, edit @candidates)
  add_pieces(scene, @gaps, @width, below, count - 1, -1, edit @candidates)

  around = rows.words[above.y * rows.strips..(below.y + 1) * rows.strips]
  add_left_ends(
    scene,
    @gaps,
    around,
    above.distances,
    below.distances,
    edit @bits,
    edit @candidates,
  )
  add_right_ends(
    scene,
    @gaps,
    around,
    above.distances,
    below.distances,
    edit @bits,
    edit @candidates,
  )

  mark_lettering(scene, between, edit @bits)
  prove every y in 0..count {
    every x in 0..@width { scene.nearest(x, y) == x or scene.finds(@candidates, x, y) }
  } by {
    scene.is_one_of_four(x, y)
  }
}

// The pass down the columns, for just these rows.
simd fn count_gaps(
  scene: ProofOnly<Scene>,
  words: [u64],
  count: Int,
  above: [u16],
  below: [u16],
  edit strips: [StripGaps],
) {
  spec bitmap = scene.bitmap
  spec top = scene.above + 1
  require 0 < count <= tile_rows
  proved require count == scene.count()
    and strips.size == scene.strips()
    and are_rows(words, bitmap, top, count)
  proved require is_gap_row(above, bitmap, scene.above) and is_gap_row(below, bitmap, scene.below)
  claim scene.has_gaps(strips)

  strip_count = strips.size
  for strip in 0..strip_count {
    edit rows = strips[strip]
    (first, last) = (above[margin + 64 * strip..][..64], below[margin + 64 * strip..][..64])
    var gaps = [u16(0); 64]
    for k in 0..64 { gaps[k] = first[k] }
    for y in 0..count {
      invariant every v in 0..y { are_half_done(rows[v], bitmap, 64 * strip, top + v) }

      spec before = gaps
      proof has_word(words, bitmap, top, count, strip, y)
      advance(edit gaps, words[y * strip_count + strip])
      proof counts_down(before, gaps, bitmap, 64 * strip, top + y)
      rows[y] = gaps
    }

    for k in 0..64 { gaps[k] = last[k] }
    for y in reverse 0..count {
      invariant every k in 0..64 { gaps[k] == gap_at(bitmap, 64 * strip + k, top + y) }
      invariant every v in 0..y { are_half_done(rows[v], bitmap, 64 * strip, top + v) }
      invariant scene.has_strip(rows, strip, y)

      proof counts_up(rows[y], bitmap, 64 * strip, top + y)
      for k in 0..64 { gaps[k] = min(gaps[k].saturating_add(1), rows[y][k]) }
      rows[y] = gaps
    }
  }
}

inline fn squares(gaps: [i32; 8]) -> [Height; 8] {
  claim every y in 0..8 { result[y] == cut_off_square(gaps[y]) }

  var heights: [Height; 8] = [0; 8]
  for y in 0..8 {
    gap = u32(gaps[y].clamp(0, max_tiled_width))
    heights[y] = gap * gap
  }

  heights
}

// Adds the pieces whose clear pixels lie beyond a key row. Row `nearest` of the tiles is next to
// that one, and `step` leads away from it.
simd fn add_pieces(
  scene: ProofOnly<Scene>,
  strips: [StripGaps],
  width: Size,
  key: Measured,
  nearest: Int,
  step: i32,
  edit candidates: Candidates,
) {
  spec row = if step > 0 { scene.above } else { scene.below }
  require 0 <= nearest < tile_rows, -1 <= step <= 1, width <= max_tiled_width
  proved require step == 1 and nearest == 0 or step == -1 and nearest == scene.count() - 1
  proved require width == scene.bitmap.width
    and scene.has_gaps(strips)
    and key.is_of(scene.bitmap, row)
  proved require scene.allows(candidates) and candidates.load() < 1 << 31
  claim scene.improves(old candidates, candidates, 1 << 16)
  claim every y in 0..scene.count() {
    every x in 0..width {
      if scene.is_beyond(x, y, row) { scene.finds(candidates, x, y) }
    }
  }

  pieces = key.envelope.pieces[..]
  proof scene.has_pieces(key.envelope, key.gaps, row)
  for i in 2..pieces.size {
    invariant scene.improves(old candidates, candidates, i)
    invariant every y in 0..scene.count() {
      every x in 0..width {
        if scene.is_beyond(x, y, row)
            and key.envelope.piece_of(scene.nearest(x, y) + margin) < i - 1 {
          scene.finds(candidates, x, y)
        }
      }
    }

    piece = pieces[i - 1]
    (column, gap) = (Int(piece.site) - margin, Int(piece.gap))
    proof scene.piece_spreads(key.envelope, key.gaps, row, i - 1)
    prove column >= 0
        and strips[column >> 6][nearest][column & 63]
          == gap_at(scene.bitmap, column, scene.above + 1 + nearest) by {
      scene.has_gap(strips, column, nearest)
    }

    if gap == 0 or strips[column >> 6][nearest][column & 63] != gap + 1 { continue }

    // Seen from its clear pixel, the piece goes on spreading across the rows of the tiles.
    left = Int(piece.after) - Int(piece.site)
    right = Int(pieces[i].after) + 1 - Int(piece.site)
    from = column + left - max(-left, 0) * tile_rows / gap
    to = column + right + max(right, 0) * tile_rows / gap

    var gaps = [i32(0); 8]
    for y in 0..8 { gaps[y] = i32(gap) + 1 + step * (i32(y) - i32(nearest)) }
    parabolas = Parabolas { column: i32(column), heights: squares(gaps) }
    proof scene.continues(parabolas, row)
    offer(scene, parabolas, from, min(to, width), edit candidates)
  }
}

// Has the tiles of the pixels `from..=to` try some parabolas.
inline fn offer(
  scene: ProofOnly<Scene>,
  parabolas: Parabolas,
  from: Int,
  to: Int,
  edit candidates: Candidates,
) {
  proved require scene.allows(candidates)
    and scene.is_above(parabolas)
    and candidates.load() < 3 << 30
  proved require to <= scene.bitmap.width
  claim scene.improves(old candidates, candidates, 1)
  claim every y in 0..scene.count() {
    every x in max(from, 0)..to + 1 { candidates.least(x, y) <= parabolas.at(x, y) }
  }

  candidates.add(parabolas)
  spec added = candidates
  for tile in max(from, 0) >> 4..(to >> 4) + 1 {
    invariant 0 <= tile and has_tried(added, candidates, max(from, 0) >> 4, tile)

    candidates.link(tile)
  }
}

inline fn column_parabolas(scene: ProofOnly<Scene>, strips: [StripGaps], column: Int) -> Parabolas {
  proved require scene.has_gaps(strips) and 0 <= column < 64 * strips.size
  claim result.column == column and scene.is_exact(result)

  (rows, k) = (strips[column >> 6], column & 63)
  var gaps = [i32(0); 8]
  for y in 0..tile_rows { gaps[y] = rows[y][k] }

  Parabolas { column: i32(column), heights: squares(gaps) }
}

// Adds the columns that have a clear pixel just left of a run.
simd fn add_left_ends(
  scene: ProofOnly<Scene>,
  strips: [StripGaps],
  words: [u64],
  above: [u32],
  below: [u32],
  edit bits: [u64],
  edit candidates: Candidates,
) {
  proved require scene.has_gaps(strips)
    and scene.is_around(words, above, below)
    and bits.size == strips.size
  proved require scene.allows(candidates) and candidates.load() < 1 << 31
  claim scene.improves(old candidates, candidates, 1 << 16)
  claim every y in 0..scene.count() {
    every x in 0..scene.bitmap.width {
      if scene.is_left_end(x, y) { scene.finds(candidates, x, y) }
    }
  }

  outside = Parabolas { column: -1, heights: [0; 8] }
  offer_rightward(scene, outside, above, below, edit candidates)

  merge_rows(scene, words, :left_end, edit bits)
  columns = set_bits(bits)
  for n, column in columns {
    spec next = if n < columns.size { columns[n] } else { 64 * bits.size }

    invariant n <= next and scene.improves(old candidates, candidates, n + 1)
    invariant every y in 0..scene.count() {
      every x in 0..scene.bitmap.width {
        if scene.is_left_end(x, y) and scene.nearest(x, y) < next { scene.finds(candidates, x, y) }
      }
    }

    offer_rightward(scene, column_parabolas(scene, strips, column), above, below, edit candidates)
  }
}

// Has the tiles to the right of a column try it, as far as it could be the nearest.
inline fn offer_rightward(
  scene: ProofOnly<Scene>,
  parabolas: Parabolas,
  above: [u32],
  below: [u32],
  edit candidates: Candidates,
) {
  proved require scene.has_distances(above, below)
    and scene.is_exact(parabolas)
    and parabolas.column + 1 < scene.bitmap.width
  proved require scene.allows(candidates) and candidates.load() < 3 << 30
  claim scene.improves(old candidates, candidates, 1)
  claim every y in 0..scene.count() {
    every x in parabolas.column + 1..scene.bitmap.width {
      if scene.nearest(x, y) == parabolas.column { scene.finds(candidates, x, y) }
    }
  }

  column = Int(parabolas.column)
  proof scene.is_reached(parabolas)
  candidates.add(parabolas)
  spec added = candidates
  var x = (column + 1) & ~15
  loop {
    invariant x % 16 == 0
      and column - 15 < x < above.size
      and x >= 0
      and has_tried(added, candidates, (column + 1) / 16, x / 16)
    decreases above.size - x

    candidates.link(x >> 4)
    x += 16
    if x >= above.size or is_past_reach(x - column, above[x], below[x]) { break }
  }

  proof if x < above.size { scene.is_out_of_reach(column, x) }
}

// Adds the columns that have a clear pixel just right of a run.
simd fn add_right_ends(
  scene: ProofOnly<Scene>,
  strips: [StripGaps],
  words: [u64],
  above: [u32],
  below: [u32],
  edit bits: [u64],
  edit candidates: Candidates,
) {
  proved require scene.has_gaps(strips)
    and scene.is_around(words, above, below)
    and bits.size == strips.size
  proved require scene.allows(candidates) and candidates.load() < 1 << 31
  claim scene.improves(old candidates, candidates, 1 << 16)
  claim every y in 0..scene.count() {
    every x in 0..scene.bitmap.width {
      if scene.is_right_end(x, y) { scene.finds(candidates, x, y) }
    }
  }

  merge_rows(scene, words, :right_end, edit bits)
  columns = set_bits(bits)
  for n, column in columns {
    spec next = if n < columns.size { columns[n] } else { 64 * bits.size }

    invariant n <= next and scene.improves(old candidates, candidates, n)
    invariant every y in 0..scene.count() {
      every x in 0..scene.bitmap.width {
        if scene.is_right_end(x, y) and scene.nearest(x, y) < next { scene.finds(candidates, x, y) }
      }
    }

    offer_leftward(scene, column_parabolas(scene, strips, column), above, below, edit candidates)
  }
}

inline fn offer_leftward(
  scene: ProofOnly<Scene>,
  parabolas: Parabolas,
  above: [u32],
  below: [u32],
  edit candidates: Candidates,
) {
  proved require scene.has_distances(above, below)
    and scene.is_exact(parabolas)
    and 0 < parabolas.column <= scene.bitmap.width
  proved require scene.allows(candidates) and candidates.load() < 3 << 30
  claim scene.improves(old candidates, candidates, 1)
  claim every y in 0..scene.count() {
    every x in 0..Int(parabolas.column) {
      if scene.nearest(x, y) == parabolas.column { scene.finds(candidates, x, y) }
    }
  }

  column = Int(parabolas.column)
  proof scene.is_reached(parabolas)
  candidates.add(parabolas)
  spec added = candidates
  var x = (column - 1) | 15
  loop {
    invariant x % 16 == 15
      and 0 <= x < column + 15
      and has_tried(added, candidates, x / 16 + 1, (column - 1) / 16 + 1)
    decreases x

    candidates.link(x >> 4)
    x -= 16
    if x < 0 or is_past_reach(column - x, above[x], below[x]) { break }
  }

  proof if x >= 0 { scene.is_out_of_reach(column, x) }
}

// Whether a column that's `offset` away is too far to be the nearest, here or farther on, given the
// squared distances on the two rows. Every pixel between them is within 4 rows of one.
inline fn is_past_reach(offset: Int, above: u32, below: u32) -> Bool {
  require offset <= max_tiled_width + 64

  offset > 4 and (offset - 4) * (offset - 4) > max(above, below)
}

// A pixel that's set, or a clear one that's just left or right of a run.
type Mark = lettering | left_end | right_end

simd fn mark_lettering(scene: ProofOnly<Scene>, words: [u64], edit bits: [u64]) {
  proved require bits.size == scene.strips()
    and are_rows(words, scene.bitmap, scene.above + 1, scene.count())
  claim are_marked(bits, :lettering, scene.bitmap, scene.above + 1, scene.below)

  merge_rows(scene, words, :lettering, edit bits)
}

// Sets a bit for each column that has the mark in any of the rows. Ends are looked for in the key
// rows too.
inline fn merge_rows(scene: ProofOnly<Scene>, words: [u64], mark: Mark, edit merged: [u64]) {
  spec top = if mark is :lettering { scene.above + 1 } else { scene.above }
  spec bottom = if mark is :lettering { scene.below } else { scene.below + 1 }
  proved require merged.size == scene.strips() and are_rows(words, scene.bitmap, top, bottom - top)
  claim are_marked(merged, mark, scene.bitmap, top, bottom)

  merged.fill(0)

  for y in 0..words.size / merged.size {
    invariant are_marked(merged, mark, scene.bitmap, top, top + y)

    row = words.chunk(y, merged.size)
    prove every x in 0..64 * merged.size { bit_at(row, x) == scene.bitmap.pixel(x, top + y) } by {
      prove bit_at(row, x) == padded(words, merged.size, x, y)
    }

    spec before = merged
    for strip in 0..merged.size { merged[strip] |= marks(mark, row, strip) }

    prove every x in 0..64 * merged.size {
      bit_at(merged, x) == (bit_at(before, x) or has_mark(mark, scene.bitmap, x, top + y))
    }
  }
}

inline fn marks(mark: Mark, row: [u64], strip: Int) -> u64 {
  require 0 <= strip < row.size
  claim every k in 0..64 {
    x = 64 * strip + k
    has_bit(result, k) == match mark {
      :lettering => bit_at(row, x)
      :left_end => not bit_at(row, x) and bit_at(row, x + 1)
      :right_end => not bit_at(row, x) and bit_at(row, x - 1)
    }
  }

  match mark {
    :lettering => row[strip]
    :left_end => {
      next = if strip + 1 < row.size { row[strip + 1] } else { 0 }
      ~row[strip] & ((row[strip] >> 1) | (next <<% 63))
    }
    :right_end => {
      previous = if strip > 0 { row[strip - 1] } else { 0 }
      ~row[strip] & ((row[strip] <<% 1) | (previous >> 63))
    }
  }
}

// Writes the distances of the `count` rows that were gathered. It skips tiles that are all clear,
// which have to be 0 already.
simd fn Tiles.measure(self, scene: ProofOnly<Scene>, count: Int, edit out: [u32]) {
  require out.size == count * @width, 0 < count <= tile_rows
  proved require @are_ready(scene)
    and count == scene.below - scene.above - 1
    and every at in 0..out.size { out[at] == 0 }
  claim @width == scene.bitmap.width and every at in 0..out.size {
    out[at] == distance_at(scene.bitmap, at % @width, scene.above + 1 + at / @width)
  }

  proof unfold @are_ready(scene)
  width = @width
  for strip, word in @bits {
    invariant scene.is_measured(out, 64 * strip)

    if word == 0 { continue }

    for quarter in 0..4 {
      invariant scene.is_measured(out, 64 * strip + 16 * quarter)

      if u16.wrap(word >> (16 * quarter)) == 0 { continue }

      x: Column = i32(64 * strip + 16 * quarter)
      for y in 0..tile_rows { out.prefetch(y * width + x + 48) }
      lowest = @lowest(scene, strip, quarter, x)
      store_tile(lowest, x, width, count, edit out)
    }
  }
}

type Tile = [[u32; 16]; tile_rows]

// Returns the distances of the tile that's this quarter of a strip, and begins at x.
inline fn Tiles.lowest(self, scene: ProofOnly<Scene>, strip: Int, quarter: Int, x: Column) -> Tile {
  proved require @are_ready(scene)
    and 0 <= strip < @gaps.size
    and 0 <= quarter < 4
    and x == 64 * strip + 16 * quarter
  claim scene.has_tile(result, x)

  var lowest = [[u32(0); 16]; tile_rows]
  for y in 0..tile_rows { lowest[y] = own_squares(@gaps[strip][y], quarter) }

  var link = @candidates.first_links[4 * strip + quarter]
  proof @starts_tile(scene, lowest, strip, quarter)
  while link != 0 {
    decreases link

    Link { parabolas: index, next } = @candidates.links[link]
    spec before = lowest
    lower_to(@candidates.parabolas[index], x, edit lowest)
    proof @follows_link(scene, before, lowest, x, link)
    link = next
  }

  proof scene.ends_tile(@candidates, lowest, x)
  lowest
}

inline fn own_squares(gaps: [u16; 64], quarter: Int) -> [u32; 16] {
  proved require 0 <= quarter < 4
  claim every k in 0..16 { result[k] == square(gaps[16 * quarter + k]) }

  var squares = [u32(0); 16]
  for k in 0..16 {
    own = u32(gaps[16 * quarter + k])
    squares[k] = own * own
  }

  squares
}

inline fn lower_to(parabolas: Parabolas, x: Column, edit lowest: Tile) {
  claim every y in 0..tile_rows {
    every k in 0..16 {
      lowest[y][k] == min(Int((old lowest)[y][k]), parabolas.at(x + k, y))
    }
  }

  var across = [u32(0); 16]
  for k in 0..16 {
    offset = x - parabolas.column + i32(k)

    across[k] = u32(offset * offset)
  }

  for y in 0..tile_rows {
    invariant every v in 0..tile_rows {
      every k in 0..16 {
        lowest[v][k]
          == if v < y {
            min((old lowest)[v][k], across[k] + parabolas.heights[v])
          } else {
            (old lowest)[v][k]
          }
      }
    }

    for k in 0..16 {
      lowest[y][k] = min(lowest[y][k], across[k] + parabolas.heights[y])
    }
  }
}

// Writes a tile that begins at x, as far as it's within the rows.
inline fn store_tile(tile: Tile, x: Column, width: Size, count: Int, edit out: [u32]) {
  proved require out.size == count * width
    and 0 < count <= tile_rows
    and 0 <= x < width <= max_tiled_width
  claim is_stored(old out, out, tile, x, width, count)

  for y in 0..tile_rows {
    invariant is_stored(old out, out, tile, x, width, min(y, count))

    if y < count { store(tile[y], edit out[y * width + x..(y + 1) * width]) }
  }
}

// Writes as many of the values as fit.
inline fn store(values: [u32; 16], edit out: [u32]) {
  claim every k in 0..out.size {
    out[k] == if k < 16 { values[k] } else { (old out)[k] }
  }

  if out.size >= 16 {
    for k in 0..16 { out[k] = values[k] }
  } else {
    // Slicing `values` itself would keep the whole tile out of registers.
    var spilled = [u32(0); 16]
    for k in 0..16 { spilled[k] = values[k] }
    out.copy_from(spilled[..out.size])
  }
}
