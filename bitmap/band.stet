// Some rows of a bitmap. A band doesn't know its own size, so that's passed in.

part of bitmap

// In `bits`, pixel x of row y is bit `y * width + x`. Rows aren't padded, so a narrow bitmap wastes
// no memory, and the bits past the last pixel are clear.
//
// What a cutter misses is kept as `runs` where that's no larger, since they're quicker to walk.
// Only a `blank` band has no pixel set.
internal type Band = blank | bits(List<u64>) | runs(Runs)

// A number of rows in a band.
internal type RowCount = Int where 1 <= it <= 8192

// No band has more words than this, even if each row is padded.
const max_words = 64 * ((1 << 25) + 1)

// The runs of row y are `bounds[starts[y]..starts[y + 1]]`, in pairs: the first pixel of each, and
// the pixel after its last. `count` is the number of pixels in all of them.
type Runs { width: Side, bounds: List<u32>, starts: List<Int>, count: Int }
  where 0 <= count <= 64 * max_words
  claim are_runs(@width, @bounds, @starts)

fn Runs.new(width: Side, take bounds: List<u32>, take starts: List<Int>, count: Int) -> Runs {
  proved require are_runs(width, bounds, starts) and 0 <= count <= 64 * max_words

  Runs { width, bounds, starts, count }
}

spec fn are_runs(width: Int, bounds: [u32], starts: [Int]) -> Bool {
  every y in 0..starts.size - 1 {
    0 <= starts[y] <= starts[y + 1] <= bounds.size
      and is_row(width, bounds[starts[y]..starts[y + 1]])
  }
}

spec fn is_row(width: Int, bounds: [u32]) -> Bool {
  bounds.size % 2 == 0 and every j in 0..bounds.size {
    bounds[j] <= width and every i in 0..j { bounds[i] < bounds[j] }
  }
}

spec fn is_in_a_run(bounds: [u32], x: Int) -> Bool {
  any i in 0..bounds.size / 2 { bounds[2 * i] <= x < bounds[2 * i + 1] }
}

// Whether a pixel is set in the words of a `bits` band.
internal spec fn packed(words: [u64], width: Int, x: Int, y: Int) -> Bool {
  bit_at(words, y * width + x)
}

// Whether a pixel is set, if it's within the band. The claims on bands all speak of this.
internal spec fn Band.pixel(self, width: Int, x: Int, y: Int) -> Bool {
  match self {
    :blank => false
    :bits(words) => packed(words, width, x, y)
    :runs(runs) => runs.pixel(x, y)
  }
}

spec fn Runs.pixel(self, x: Int, y: Int) -> Bool {
  0 <= y < @starts.size - 1 and is_in_a_run(@bounds[@starts[y]..@starts[y + 1]], x)
}

// Whether the words hold this many pixels, and have no bit set past the last.
internal spec fn are_sized(words: [u64], pixels: Int) -> Bool {
  words.size == (pixels + 63) / 64 and every at in pixels..64 * words.size { not bit_at(words, at) }
}

// There's just one way to hold some pixels in words.
proof fn pixels_settle_words(a: [u64], b: [u64], width: Int, rows: Int) {
  require width > 0, rows >= 0, are_sized(a, width * rows), are_sized(b, width * rows)
  claim a == b or any y in 0..rows {
    any x in 0..width { packed(a, width, x, y) != packed(b, width, x, y) }
  }

  if every y in 0..rows {
    every x in 0..width { packed(a, width, x, y) == packed(b, width, x, y) }
  } {
    prove every at in 0..width * rows { bit_at(a, at) == bit_at(b, at) } by {
      prove packed(a, width, at % width, at / width) == packed(b, width, at % width, at / width)
    }

    prove every i in 0..a.size { a[i] == b[i] } by { bits_settle_word(a[i], b[i]) }
  }
}

// Whether the band has this size.
internal spec fn Band.fits(self, width: Int, rows: Int) -> Bool {
  match self {
    :blank => true
    :bits(words) => are_sized(words, width * rows)
    :runs(runs) => runs.width == width and runs.starts.size - 1 == rows
  }
}

internal spec fn Band.has_row(self, width: Int, y: Int) -> Bool {
  0 <= y < 8192 and match self {
    :blank => true
    :bits(words) => (y + 1) * width <= 64 * words.size
    :runs(runs) => runs.width == width and y < runs.starts.size - 1
  }
}

inline fn Runs.row(self, y: Int) -> [u32] {
  proved require 0 <= y < @starts.size - 1

  @bounds[@starts[y]..@starts[y + 1]]
}

// Sets or clears the bits of every run.
inline fn Runs.fill(self, edit words: [u64], value: Bool) {
  spec end = @width * (@starts.size - 1)
  proved require end <= 64 * words.size and @starts.size <= 8193
  claim every at in end..64 * words.size { bit_at(words, at) == bit_at(old words, at) }
  claim every y in 0..@starts.size - 1 {
    every x in 0..@width {
      packed(words, @width, x, y)
        == if @pixel(x, y) { value } else { packed(old words, @width, x, y) }
    }
  }

  for y in 0..@starts.size - 1 {
    invariant every v in 0..@starts.size - 1 {
      every x in 0..@width {
        packed(words, @width, x, v)
          == if v < y and @pixel(x, v) { value } else { packed(old words, @width, x, v) }
      }
    }

    fill_row(edit words, @width, y, @row(y), value)
  }
}

inline fn fill_row(edit words: [u64], width: Side, y: Int, bounds: [u32], value: Bool) {
  proved require 0 <= y < 8192 and (y + 1) * width <= 64 * words.size and is_row(width, bounds)
  claim every at in (y + 1) * width..64 * words.size { bit_at(words, at) == bit_at(old words, at) }
  claim every v: Int {
    every x in 0..width {
      packed(words, width, x, v)
        == if v == y and is_in_a_run(bounds, x) { value } else { packed(old words, width, x, v) }
    }
  }

  for i in 0..bounds.size / 2 {
    invariant every at: Int {
      bit_at(words, at)
        == if is_in_a_run(bounds[..2 * i], at - y * width) { value } else { bit_at(old words, at) }
    }

    fill_bits(edit words, y * width + bounds[2 * i], y * width + bounds[2 * i + 1], value)
  }
}

internal simd fn Band.of(take words: List<u64>) -> Band {
  claim result == :bits(words) or result is :blank and every at: Int { not bit_at(words, at) }

  if words.any(word => word != 0) { :bits(words) } else { :blank }
}

// Returns the pixels as `bits` would hold them.
internal fn Band.words(self, width: Side, rows: RowCount) -> List<u64> {
  proved require @fits(width, rows)
  claim are_sized(result, width * rows)
  claim every y in 0..rows {
    every x in 0..width { packed(result, width, x, y) == @pixel(width, x, y) }
  }

  if self is :bits(words) { return words }
  var words = List.filled(words_for(width * rows), u64(0))
  if self is :runs(runs) { runs.fill(edit words, true) }
  words
}

internal inline fn Band.has(self, width: Side, x: Int, y: Int) -> Bool {
  proved require @has_row(width, y) and 0 <= x < width
  claim result == @pixel(width, x, y)

  match self {
    :blank => false
    :bits(words) => is_bit_set(words[(y * width + x) >> 6], (y * width + x) & 63)
    :runs(runs) => is_past_odd_bounds(runs.row(y), x)
  }
}

inline fn is_past_odd_bounds(bounds: [u32], x: Int) -> Bool {
  proved require is_row(1 << 31, bounds)
  claim result == is_in_a_run(bounds, x)

  passed = bounds.partition_point(bound => bound <= x)
  passed % 2 == 1
}

internal simd fn Band.count(self) -> Int {
  proved require if self is :bits(words) { words.size <= max_words }
  claim 0 <= result <= 64 * max_words

  match self {
    :blank => 0
    :bits(words) => words.sum(word => word.count_ones())
    :runs(runs) => runs.count
  }
}

internal inline fn Band.each_run(self, width: Side, y: Int, visit: fn(Int, Int)) {
  proved require @has_row(width, y)

  match self {
    :blank => {}
    :bits(words) => {
      (start, end) = (y * width, (y + 1) * width)
      var from = find_bit(words, true, start, end)
      while from < end {
        invariant start <= from <= end
        decreases end - from

        to = find_bit(words, false, from + 1, end)
        visit(from - start, to - start)
        from = find_bit(words, true, to, end)
      }
    }
    :runs(runs) => {
      bounds = runs.row(y)
      for i in 0..bounds.size / 2 { visit(bounds[2 * i], bounds[2 * i + 1]) }
    }
  }
}

internal simd fn Band.inverted(self, width: Side, rows: RowCount) -> Band {
  proved require @fits(width, rows) and width > 0
  claim result.fits(width, rows)
  claim every y in 0..rows {
    every x in 0..width { result.pixel(width, x, y) != @pixel(width, x, y) }
  }

  var words = @words(width, rows)
  spec before = words
  for edit word in words { word = ~word }
  words[words.size - 1] &= u64.max_value() >> (-(width * rows) & 63)
  prove every at in 0..width * rows { bit_at(words, at) != bit_at(before, at) }
  Band.of(words)
}

internal simd fn Band.without(self, other: Band, width: Side, rows: RowCount) -> Band {
  proved require @fits(width, rows) and other.fits(width, rows)
  claim result.fits(width, rows) and result is not :runs(_)
  claim every y in 0..rows {
    every x in 0..width {
      result.pixel(width, x, y) == (@pixel(width, x, y) and not other.pixel(width, x, y))
    }
  }

  if self is :blank { return :blank }
  var words = @words(width, rows)
  match other {
    :blank => {}
    :bits(others) => for i, edit word in words { word &= ~others[i] }
    :runs(runs) => runs.fill(edit words, false)
  }

  Band.of(words)
}
