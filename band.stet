// Some rows of a bitmap. A band doesn't know its own size, so that's passed in.

import ./bits { change_run, has_bit, words_for }

// A band never changes, so bitmaps share what they have in common.
//
// In `bits`, pixel x of row y is bit `y * width + x`. Rows aren't padded, so a narrow bitmap wastes
// no memory, and the bits past the last pixel are clear.
//
// What a cutter misses is kept as `runs` where that's no larger, since they're quicker to walk.
// What it sweeps is then the `rest` of the lettering's bits without those runs, which takes no
// copy.
internal type Band =
  | blank
  | bits(Frozen<List<u64>>)
  | runs(Frozen<Runs>)
  | rest(Frozen<List<u64>>, Frozen<Runs>)

// The runs of row y are `edges[starts[y]..starts[y + 1]]`, in pairs: the first pixel of each, and
// the pixel after its last. `count` is the number of pixels in all of them.
internal data Runs { width: Int, edges: List<u32>, starts: List<Int>, count: Int }
  where are_runs(width, edges, starts)

fn are_runs(width: Int, edges: [u32], starts: [Int]) -> Bool {
  for y in 1..starts.size {
    row = edges.slice(starts[y - 1], starts[y]) else return false
    if row.size % 2 != 0 or (row.last() else 0) > width { return false }
    for i in 1..row.size {
      if row[i - 1] >= row[i] { return false }
    }
  }

  true
}

fn Runs.fits(self, width: Int, rows: Int) -> Bool { @width == width and @starts.size - 1 == rows }

inline fn Runs.row(self, y: Int) -> [u32] { @edges[@starts[y]..@starts[y + 1]] }

fn Runs.has(self, x: Int, y: Int) -> Bool { @row(y).partition_point(edge => edge <= x) % 2 == 1 }

// Applies `change_run` to the bits of every run.
inline fn Runs.change(self, edit words: [u64], change: fn(u64, u64) -> u64) {
  for y in 0..@starts.size - 1 {
    edges = @row(y)
    for i in 0..edges.size / 2 {
      change_run(edit words, y * @width + edges[2 * i], y * @width + edges[2 * i + 1], change)
    }
  }
}

internal simd fn Band.of(take words: List<u64>) -> Band {
  if words.any(word => word != 0) { :bits(Frozen.of(words)) } else { :blank }
}

// Whether the band has this size.
internal fn Band.fits(self, width: Int, rows: Int) -> Bool {
  match self {
    :blank => true
    :bits(words) => words.size == words_for(width * rows)
    :runs(runs) => runs.fits(width, rows)
    :rest(words, runs) => words.size == words_for(width * rows) and runs.fits(width, rows)
  }
}

// Returns the pixels as `bits` would hold them.
internal fn Band.words(self, width: Int, rows: Int) -> List<u64> {
  var words = match self {
    :blank | :runs(_) => List.filled(words_for(width * rows), u64(0))
    :bits(own) | :rest(own, _) => copy own.value
  }

  if self is :runs(runs) { runs.change(edit words, (word, run) => word | run) }
  if self is :rest(_, runs) { runs.change(edit words, (word, run) => word & ~run) }
  words
}

internal inline fn Band.has(self, width: Int, x: Int, y: Int) -> Bool {
  at = y * width + x
  match self {
    :blank => false
    :bits(words) => has_bit(words[at >> 6], at & 63)
    :runs(runs) => runs.has(x, y)
    :rest(words, runs) => has_bit(words[at >> 6], at & 63) and not runs.has(x, y)
  }
}

internal simd fn Band.count(self, width: Int, rows: Int) -> Int {
  match self {
    :blank => 0
    :bits(words) => words.sum(word => word.count_ones())
    :runs(runs) => runs.count
    :rest(_, _) => @words(width, rows).sum(word => word.count_ones())
  }
}

internal inline fn Band.each_run(self, width: Int, y: Int, visit: fn(Int, Int)) {
  match self {
    :blank => {}
    :bits(words) => each_run_outside(words.value, [], width, y, visit)
    :runs(runs) => {
      edges = runs.row(y)
      for i in 0..edges.size / 2 { visit(edges[2 * i], edges[2 * i + 1]) }
    }
    :rest(words, runs) => each_run_outside(words.value, runs.row(y), width, y, visit)
  }
}

// Visits the runs of bits in row y, before, between and after the runs that `edges` gives.
inline fn each_run_outside(words: [u64], edges: [u32], width: Int, y: Int, visit: fn(Int, Int)) {
  start = y * width
  for i in 0..=edges.size / 2 {
    left = if i > 0 { Int(edges[2 * i - 1]) } else { 0 }
    right = if 2 * i < edges.size { Int(edges[2 * i]) } else { width }
    bits.each_run(words, start + left, start + right, (from, to) => visit(from - start, to - start))
  }
}

internal simd fn Band.inverted(self, width: Int, rows: Int) -> Band {
  var words = @words(width, rows)
  for edit word in words { word = ~word }
  words[words.size - 1] &= u64.max_value() >> (-(width * rows) & 63)
  Band.of(words)
}

internal simd fn Band.without(self, other: Band, width: Int, rows: Int) -> Band {
  if self is :blank or other is :blank { return self }
  if self is :bits(words) and other is :runs(runs) { return :rest(words, runs) }

  var words = @words(width, rows)
  others = other.words(width, rows)
  for i, edit word in words { word &= ~others[i] }
  Band.of(words)
}
