// Why the runs that `to_band` lists are the rows' pixels.
//
// Read as one line of bits, the words change at each bound of a run. Bound n is the nth change, so
// a pixel is set if an odd number of changes come at or before it.

part of bitmap

spec fn is_change(words: [u64], at: Int) -> Bool { bit_at(words, at) != bit_at(words, at - 1) }

spec fn changes_before(words: [u64], end: Int) -> Int {
  opaque

  claim 0 <= result <= max(end, 0)
  claim (result % 2 == 1) == bit_at(words, end - 1)

  if end <= 0 {
    0
  } else {
    changes_before(words, end - 1) + Int(is_change(words, end - 1))
  }
}

// The number of runs whose first pixel is before `end`, and of those whose last is.
spec fn begun_before(words: [u64], end: Int) -> Int { (changes_before(words, end) + 1) / 2 }
spec fn ended_before(words: [u64], end: Int) -> Int { changes_before(words, end + 1) / 2 }

proof fn one_more_bit(words: [u64], at: Int) {
  claim changes_before(words, at + 1) == changes_before(words, at) + Int(is_change(words, at))
}

proof fn changes_grow(words: [u64], from: Int, to: Int) {
  require from <= to
  decreases to - from
  claim changes_before(words, from) <= changes_before(words, to)

  if from < to { changes_grow(words, from, to - 1) }
}

// Where change n is, if it's before `end`.
spec fn nth_change(words: [u64], n: Int, end: Int) -> Int {
  opaque

  claim if 0 <= n < changes_before(words, end) {
    0 <= result < end
      and changes_before(words, result) == n
      and changes_before(words, result + 1) == n + 1
  } by {
    one_more_bit(words, end - 1)
  }

  if end <= 0 or changes_before(words, end - 1) <= n {
    end - 1
  } else {
    nth_change(words, n, end - 1)
  }
}

spec fn change_at(words: [u64], n: Int) -> Int { nth_change(words, n, 64 * words.size) }

spec fn bound_at(words: [u64], strips: Int, n: Int) -> Int {
  change_at(words, n) % (64 * max(strips, 1))
}

proof fn change_is_before(words: [u64], n: Int, at: Int) {
  require 0 <= n < changes_before(words, 64 * words.size)
  claim (change_at(words, n) < at) == (n < changes_before(words, at))
}

proof fn change_is_at(words: [u64], at: Int) {
  require 0 <= at < 64 * words.size, is_change(words, at)
  claim change_at(words, changes_before(words, at)) == at

  change_is_before(words, changes_before(words, at), at + 1)
}

spec fn is_first(words: [u64], at: Int) -> Bool { bit_at(words, at) and not bit_at(words, at - 1) }
spec fn is_last(words: [u64], at: Int) -> Bool { bit_at(words, at) and not bit_at(words, at + 1) }

// `bits` has the first pixels of runs in word i, from bit `from` on.
spec fn are_firsts(words: [u64], i: Int, bits: u64, from: Int) -> Bool {
  every k in 0..64 {
    has_bit(bits, k) == (k >= from and is_first(words, 64 * i + k))
  }
}

spec fn are_lasts(words: [u64], i: Int, bits: u64, from: Int) -> Bool {
  every k in 0..64 {
    has_bit(bits, k) == (k >= from and is_last(words, 64 * i + k))
  }
}

proof fn none_begins(words: [u64], from: Int, to: Int) {
  require from <= to, every at in from..to { not is_first(words, at) }
  decreases to - from
  claim begun_before(words, from) == begun_before(words, to)

  if from < to { none_begins(words, from, to - 1) }
}

proof fn none_ends(words: [u64], from: Int, to: Int) {
  require from <= to, every at in from..to { not is_last(words, at) }
  decreases to - from
  claim ended_before(words, from) == ended_before(words, to)

  if from < to { none_ends(words, from, to - 1) }
}

proof fn skips_to_first(words: [u64], i: Int, bits: u64, from: Int) {
  spec next = masks.first_set_bit(bits)

  require 0 <= from <= 64, are_firsts(words, i, bits, from)

  claim are_firsts(words, i, bits, next)
  claim begun_before(words, 64 * i + next) == begun_before(words, 64 * i + from)

  none_begins(words, 64 * i + from, 64 * i + next)
}

proof fn skips_to_last(words: [u64], i: Int, bits: u64, from: Int) {
  spec next = masks.first_set_bit(bits)

  require 0 <= from <= 64, are_lasts(words, i, bits, from)

  claim are_lasts(words, i, bits, next)
  claim ended_before(words, 64 * i + next) == ended_before(words, 64 * i + from)

  none_ends(words, 64 * i + from, 64 * i + next)
}

proof fn takes_first(words: [u64], i: Int, bits: u64) {
  spec at = 64 * i + masks.first_set_bit(bits)
  spec rest = masks.clear_first_set_bit(bits)

  require 0 <= i < words.size, are_firsts(words, i, bits, masks.first_set_bit(bits))

  claim are_firsts(words, i, rest, masks.first_set_bit(rest))
  claim begun_before(words, 64 * i + masks.first_set_bit(rest))
    == begun_before(words, at) + Int(bits != 0)
  claim bits == 0 or change_at(words, 2 * begun_before(words, at)) == at
  claim changes_before(words, at) <= changes_before(words, 64 * words.size)

  changes_grow(words, at, 64 * words.size)
  if bits != 0 {
    one_more_bit(words, at)
    change_is_at(words, at)
    skips_to_first(words, i, rest, masks.first_set_bit(bits) + 1)
  }
}

proof fn takes_last(words: [u64], i: Int, bits: u64) {
  spec at = 64 * i + masks.first_set_bit(bits)
  spec rest = masks.clear_first_set_bit(bits)

  require 0 <= i < words.size, are_lasts(words, i, bits, masks.first_set_bit(bits))
  require not bit_at(words, 64 * words.size - 1)

  claim are_lasts(words, i, rest, masks.first_set_bit(rest))
  claim ended_before(words, 64 * i + masks.first_set_bit(rest))
    == ended_before(words, at) + Int(bits != 0)
  claim bits == 0
    or is_last(words, at) and change_at(words, 2 * ended_before(words, at) + 1) == at + 1
  claim changes_before(words, at + 1) <= changes_before(words, 64 * words.size)

  changes_grow(words, at + 1, 64 * words.size + 1)
  if bits != 0 {
    prove is_last(words, at)
    change_is_at(words, at + 1)
    skips_to_last(words, i, rest, masks.first_set_bit(bits) + 1)
  }
}

proof fn counts_firsts(words: [u64], i: Int, bits: u64) {
  spec at = 64 * i + masks.first_set_bit(bits)

  require 0 <= i < words.size, are_firsts(words, i, bits, masks.first_set_bit(bits))
  decreases bits

  claim begun_before(words, 64 * i + 64) == begun_before(words, at) + bits.count_ones()

  if bits != 0 {
    takes_first(words, i, bits)
    counts_firsts(words, i, masks.clear_first_set_bit(bits))
  }
}

// The word after the last of the first n that are used.
spec fn next_word(used: [Int], n: Int) -> Int {
  if 0 < n <= used.size { used[n - 1] + 1 } else { 0 }
}

// No run begins or ends between two words that are used.
proof fn skips_blank_words(words: [u64], used: [Int], n: Int) {
  spec from = next_word(used, n)
  spec to = if n < used.size { used[n] } else { words.size }

  require lists_used(used, words), 0 <= n <= used.size

  claim from <= to and ended_before(words, 64 * to) == ended_before(words, 64 * from)
  claim begun_before(words, 64 * to) == begun_before(words, 64 * from)
  claim every at in 64 * from..64 * to + 1 {
    begun_before(words, at) == begun_before(words, 64 * from)
  }

  prove every at in 64 * from..64 * to { not bit_at(words, at) }
  none_ends(words, 64 * from, 64 * to)
}

// The first `begun` runs have their first bound written, and the first `ended` their second.
spec fn has_bounds(bounds: [u32], words: [u64], strips: Int, begun: Int, ended: Int) -> Bool {
  every n in 0..bounds.size {
    if n / 2 < (if n % 2 == 0 { begun } else { ended }) { bounds[n] == bound_at(words, strips, n) }
  }
}

// Word i begins at pixel x of its row, and no run in it ends past that row.
spec fn is_at(words: [u64], strips: Int, i: Int, x: Int) -> Bool {
  strips > 0 and 0 <= x <= 1 << 31 and every at in 64 * i..64 * i + 65 {
    if at < 64 * i + 64 or bit_at(words, at - 1) { at % (64 * strips) == x + at - 64 * i }
  }
}

proof fn word_in_row(rows: Rows, i: Int, y: Int) {
  spec x = 64 * (i - y * rows.strips)

  require 0 <= y,
    y * rows.strips <= i < (y + 1) * rows.strips,
    not rows.pixel(64 * rows.strips - 1, y)

  claim is_at(rows.words, rows.strips, i, x)
}

proof fn row_starts_clear(rows: Rows, y: Int) {
  require 0 <= y, y == 0 or not rows.pixel(64 * rows.strips - 1, y - 1)
  claim not bit_at(rows.words, 64 * rows.strips * y - 1)
  claim changes_before(rows.words, 64 * rows.strips * y) % 2 == 0
}

proof fn bounds_are_runs(rows: Rows, width: Int, bounds: [u32], starts: [Int]) {
  require width > 0, rows.has_width(width), starts.size == rows.count + 1
  require bounds.size == changes_before(rows.words, 64 * rows.words.size)
  require every n in 0..bounds.size { bounds[n] == bound_at(rows.words, rows.strips, n) }
  require every y in 0..rows.count + 1 {
    starts[y] == changes_before(rows.words, 64 * rows.strips * y)
  }

  claim every y in 0..rows.count {
    0 <= starts[y] <= starts[y + 1] <= bounds.size
      and is_row(width, bounds[starts[y]..starts[y + 1]])
      and every x in 0..width {
        is_in_a_run(bounds[starts[y]..starts[y + 1]], x) == rows.pixel(x, y)
      }
  } by {
    row_is_runs(rows, width, y, bounds[starts[y]..starts[y + 1]])
  }
}

proof fn row_is_runs(rows: Rows, width: Int, y: Int, bounds: [u32]) {
  spec start = 64 * rows.strips * y
  spec end = start + 64 * rows.strips
  spec first = changes_before(rows.words, start)

  require width > 0, rows.has_width(width), 0 <= y < rows.count
  require first + bounds.size == changes_before(rows.words, end)
  require every n in 0..bounds.size { bounds[n] == bound_at(rows.words, rows.strips, first + n) }

  claim is_row(width, bounds)
  claim every x in 0..width { is_in_a_run(bounds, x) == rows.pixel(x, y) }

  words = rows.words
  row_starts_clear(rows, y)
  row_starts_clear(rows, y + 1)
  changes_grow(words, end, 64 * words.size)
  prove every n in 0..bounds.size { start + bounds[n] == change_at(words, first + n) < end } by {
    change_is_before(words, first + n, start)
    change_is_before(words, first + n, end)
  }

  prove every n in 0..bounds.size { bounds[n] <= width } by {
    one_more_bit(words, start + bounds[n])
    prove bounds[n] <= width or not rows.pixel(bounds[n], y) and not rows.pixel(bounds[n] - 1, y)
  }

  prove every j in 0..bounds.size {
    every i in 0..j { bounds[i] < bounds[j] }
  } by {
    change_is_before(words, first + i, start + bounds[j])
  }

  prove every x in 0..width { is_in_a_run(bounds, x) == rows.pixel(x, y) } by {
    passed = changes_before(words, start + x + 1) - first
    changes_grow(words, start, start + x + 1)
    prove every n in 0..bounds.size { (bounds[n] <= x) == (n < passed) } by {
      change_is_before(words, first + n, start + x + 1)
    }

    prove passed % 2 == 0 or bounds[2 * (passed / 2)] <= x < bounds[2 * (passed / 2) + 1]
  }
}
