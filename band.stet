// Some rows of a bitmap. A band doesn't know its own size, so that's passed in.

import ./bits { change_run, has_bit, words_for }

// In `bits`, pixel x of row y is bit `y * width + x`. Rows aren't padded, so a narrow bitmap wastes
// no memory, and the bits past the last pixel are clear.
//
// What a cutter misses is kept as `runs` where that's no larger, since they're quicker to walk.
// Only a `blank` band has no pixel set.
internal type Band = blank | bits(List<u64>) | runs(Runs)

// The runs of row y are `edges[starts[y]..starts[y + 1]]`, in pairs: the first pixel of each, and
// the pixel after its last. `count` is the number of pixels in all of them.
internal data Runs { width: Int, edges: List<u32>, starts: List<Int>, count: Int }
  where are_runs(width, edges, starts)

fn are_runs(width: Int, edges: [u32], starts: [Int]) -> Bool {
  for y in 1..starts.size {
    row = edges.slice(starts[y - 1], starts[y]) else return false
    if row.size % 2 != 0 or (row.last() else 0) > width { return false }
    for i in 1..row.size {
      if row[i - 1] >= row[i] { return false }
    }
  }

  true
}

// Whether the band has this size.
internal fn Band.fits(self, width: Int, rows: Int) -> Bool {
  match self {
    :blank => true
    :bits(words) => words.size == words_for(width * rows)
    :runs(runs) => runs.width == width and runs.starts.size - 1 == rows
  }
}

inline fn Runs.row(self, y: Int) -> [u32] { @edges[@starts[y]..@starts[y + 1]] }

// Applies `change_run` to the bits of every run.
inline fn Runs.change(self, edit words: [u64], change: fn(u64, u64) -> u64) {
  for y in 0..@starts.size - 1 {
    edges = @row(y)
    for i in 0..edges.size / 2 {
      change_run(edit words, y * @width + edges[2 * i], y * @width + edges[2 * i + 1], change)
    }
  }
}

internal simd fn Band.of(take words: List<u64>) -> Band {
  if words.any(word => word != 0) { :bits(words) } else { :blank }
}

// Returns the pixels as `bits` would hold them.
internal fn Band.words(self, width: Int, rows: Int) -> List<u64> {
  if self is :bits(words) { return words }
  var words = List.filled(words_for(width * rows), u64(0))
  if self is :runs(runs) { runs.change(edit words, (word, run) => word | run) }
  words
}

internal inline fn Band.has(self, width: Int, x: Int, y: Int) -> Bool {
  match self {
    :blank => false
    :bits(words) => has_bit(words[(y * width + x) >> 6], (y * width + x) & 63)
    :runs(runs) => runs.row(y).partition_point(edge => edge <= x) % 2 == 1
  }
}

internal simd fn Band.count(self) -> Int {
  match self {
    :blank => 0
    :bits(words) => words.sum(word => word.count_ones())
    :runs(runs) => runs.count
  }
}

internal inline fn Band.each_run(self, width: Int, y: Int, visit: fn(Int, Int)) {
  match self {
    :blank => {}
    :bits(words) => {
      start = y * width
      bits.each_run(words, start, start + width, (from, to) => visit(from - start, to - start))
    }
    :runs(runs) => {
      edges = runs.row(y)
      for i in 0..edges.size / 2 { visit(edges[2 * i], edges[2 * i + 1]) }
    }
  }
}

internal simd fn Band.inverted(self, width: Int, rows: Int) -> Band {
  var words = @words(width, rows)
  for edit word in words { word = ~word }
  words[words.size - 1] &= u64.max_value() >> (-(width * rows) & 63)
  Band.of(words)
}

internal simd fn Band.without(self, other: Band, width: Int, rows: Int) -> Band {
  if self is :blank { return :blank }
  var words = @words(width, rows)
  match other {
    :blank => {}
    :bits(others) => for i, edit word in words { word &= ~others[i] }
    :runs(runs) => runs.change(edit words, (word, run) => word & ~run)
  }

  Band.of(words)
}
