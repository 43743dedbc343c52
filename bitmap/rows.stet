// A working copy of one band of a bitmap, in which each row begins on a word.

part of bitmap

internal type StripCount = Int where 1 <= it <= (1 << 25) + 1

// Word `strip` of a row has its pixels from x = 64·strip on. Each row has room for a clear pixel
// past its end.
internal data Rows { strips: StripCount, count: RowCount, words: List<u64> }
  where words.size == count * strips and words.size <= max_words

// Whether a pixel is set in words that are laid out as those of `Rows`.
internal spec fn padded(words: [u64], strips: Int, x: Int, y: Int) -> Bool {
  bit_at(words, 64 * strips * y + x)
}

internal spec fn Rows.pixel(self, x: Int, y: Int) -> Bool { padded(@words, @strips, x, y) }

// The rows are this wide, and clear past that.
spec fn Rows.has_width(self, width: Int) -> Bool {
  @strips == width / 64 + 1 and every y in 0..@count {
    every x in width..64 * @strips { not @pixel(x, y) }
  }
}

// The rows are those of this band.
internal spec fn Rows.are_of(self, bitmap: Bitmap, band: Int) -> Bool {
  @strips == bitmap.width / 64 + 1
    and @count == bitmap.bottom(band) - bitmap.top(band)
    and every y in 0..@count {
      every x in 0..64 * @strips { @pixel(x, y) == bitmap.pixel(x, bitmap.top(band) + y) }
    }
}

internal fn strip_count(width: Side) -> StripCount { width / 64 + 1 }

internal inline fn Rows.word(self, strip: Int, y: Int) -> u64 {
  proved require 0 <= strip < @strips and 0 <= y < @count
  claim every k in 0..64 { has_bit(result, k) == @pixel(64 * strip + k, y) }

  @words[y * @strips + strip]
}

internal fn Rows.new(bitmap: Bitmap, band: Int) -> Rows {
  require 0 <= band < bitmap.band_count()
  proved require bitmap.is_in_bits()
  claim result.are_of(bitmap, band)

  Rows.unpack(bitmap.words(band), bitmap.width, bitmap.rows_in(band))
}

// Copies the words of a band that has `count` rows.
internal simd fn Rows.unpack(band: [u64], width: Side, count: RowCount) -> Rows {
  require band.is_empty() or band.size == (width * count + 63) / 64
  require width < 64 or count <= 64
  claim result.count == count and result.has_width(width)
  claim every y in 0..count {
    every x in 0..width { result.pixel(x, y) == packed(band, width, x, y) }
  }

  strips = strip_count(width)
  var words = List.filled(count * strips, u64(0))
  if band.is_empty() { return Rows { strips, count, words } }
  for y in 0..count {
    invariant every v in 0..y {
      every x in 0..64 * strips {
        padded(words, strips, x, v) == (x < width and packed(band, width, x, v))
      }
    }

    copy_row(band, y * width, width, edit words[y * strips..])
  }

  Rows { strips, count, words }
}

// Copies a row that begins at bit `start`. It may spill into the next, which is written again.
inline fn copy_row(band: [u64], start: Int, width: Side, edit out: [u64]) {
  proved require 0 <= start and start + width <= 64 * band.size and width / 64 < out.size
  claim every x in 0..64 * (width / 64 + 1) {
    bit_at(out, x) == (x < width and bit_at(band, start + x))
  }

  (index, shift, strips) = (start >> 6, start & 63, strip_count(width))

  // Eight words are copied at a time.
  rounded = strips.round_up(8)
  if index + rounded < band.size and rounded <= out.size {
    from = band[index..][..rounded + 1]
    edit to = out[..rounded]
    for at in 0..rounded by 8 {
      invariant every i in 0..at { to[i] == joined(from[i], from[i + 1], shift) }

      part = from[at..at + 9]
      var row = [u64(0); 8]
      for k in 0..8 { row[k] = joined(part[k], part[k + 1], shift) }
      to[at..at + 8].copy_from(row)
    }
  } else {
    for strip in 0..words_for(width) { out[strip] = bits_from(band, start + 64 * strip) }
  }

  out[strips - 1] &= (u64(1) << (width & 63)) - 1
}

// Returns the 64 bits of two words that begin at bit `shift` of the first.
inline fn joined(low: u64, high: u64, shift: masks.Lane64) -> u64 {
  claim every k in 0..64 {
    has_bit(result, k)
      == if k + shift < 64 { has_bit(low, k + shift) } else { has_bit(high, k + shift - 64) }
  }

  (low >> shift) | ((high <<% 1) <<% (63 - shift))
}

// The words of some rows, as they're kept while other bands are worked on. Narrow rows are packed,
// since their padding could take more room than their distances do.
internal spec fn stowed(words: [u64], width: Int, x: Int, y: Int) -> Bool {
  if width < 64 {
    x < width and packed(words, width, x, y)
  } else {
    padded(words, width / 64 + 1, x, y)
  }
}

internal spec fn stowed_size(width: Int, count: Int) -> Int {
  if width < 64 { (width * count + 63) / 64 } else { count * (width / 64 + 1) }
}

internal fn Rows.stow(take self, width: Side) -> List<u64> {
  proved require width > 0 and @has_width(width)
  claim result.size == stowed_size(width, @count)
  claim every y in 0..@count {
    every x in 0..64 * @strips { stowed(result, width, x, y) == @pixel(x, y) }
  }

  if @strips == 1 { @pack(width) } else { take @words }
}

internal fn Rows.unstow(take words: List<u64>, width: Side, count: RowCount) -> Rows {
  proved require words.size == stowed_size(width, count) and (width < 64 or count <= 64)
  claim result.count == count and result.strips == width / 64 + 1
  claim every y in 0..count {
    every x in 0..64 * result.strips { result.pixel(x, y) == stowed(words, width, x, y) }
  }

  strips = strip_count(width)
  if strips == 1 { Rows.unpack(words, width, count) } else { Rows { strips, count, words } }
}

// Returns the pixels as a band of a bitmap, in runs unless those would take more room than bits.
internal simd fn Rows.to_band(self, width: Side) -> Band {
  proved require width > 0 and @has_width(width)
  claim result.fits(width, @count)
  claim every y in 0..@count {
    every x in 0..width { result.pixel(width, x, y) == @pixel(x, y) }
  }

  words = @words[..]
  used = used_words(words)
  if used.is_empty() { return :blank }

  prove not bit_at(words, 64 * words.size - 1) by { prove not @pixel(64 * @strips - 1, @count - 1) }
  var runs = 0, count = 0
  for n, i in used {
    invariant 0 <= count <= 64 * n and n <= next_word(used, n)
    invariant runs == begun_before(words, 64 * next_word(used, n))

    proof {
      skips_blank_words(words, used, n)
      skips_to_first(words, i, firsts(words, i), 0)
      counts_firsts(words, i, firsts(words, i))
    }

    runs += firsts(words, i).count_ones()
    count += words[i].count_ones()
  }

  proof skips_blank_words(words, used, used.size)
  if 64 * (runs + @count) > width * @count { return :bits(@pack(width)) }

  (bounds, starts) = @find_bounds(used, runs)
  proof bounds_are_runs(self, width, bounds, starts)
  :runs(Runs.new(width, bounds, starts, count))
}

// Returns the `bounds` and `starts` of the rows' runs.
inline fn Rows.find_bounds(self, used: [Int], runs: Int) -> (List<u32>, List<Int>) {
  proved require lists_used(used, @words) and 2 * runs == changes_before(@words, 64 * @words.size)
  proved require every y in 0..@count { not @pixel(64 * @strips - 1, y) }
  claim result.0.size == 2 * runs and result.1.size == @count + 1
  claim every n in 0..2 * runs { result.0[n] == bound_at(@words, @strips, n) }
  claim every y in 0..@count + 1 { result.1[y] == changes_before(@words, 64 * @strips * y) }

  words = @words[..]
  var bounds = List.filled(2 * runs + 2, u32(0)), starts = List.filled(@count + 1, 2 * runs)
  var begun = 0, ended = 0, y = 0, row_end = 0
  for n, i in used {
    invariant begun == begun_before(words, 64 * next_word(used, n))
    invariant ended == ended_before(words, 64 * next_word(used, n))
    invariant 0 <= y <= @count
      and row_end == y * @strips
      and row_end - @strips < next_word(used, n) <= row_end

    proof skips_blank_words(words, used, n)
    while i >= row_end {
      invariant 0 <= y <= @count
        and row_end == y * @strips
        and row_end - @strips <= i
        and next_word(used, n) <= row_end
      invariant every v in 0..@count + 1 {
        starts[v] == if v < y { changes_before(words, 64 * @strips * v) } else { 2 * runs }
      }

      proof row_starts_clear(self, y)
      starts[y] = 2 * begun
      (y, row_end) = (y + 1, row_end + @strips)
    }

    proof word_in_row(self, i, y - 1)
    add_bounds(
      words,
      proof_only(@strips),
      i,
      64 * (i + @strips - row_end),
      edit bounds,
      edit begun,
      edit ended,
    )
  }

  proof skips_blank_words(words, used, used.size)
  prove every v in y..@count + 1 { changes_before(words, 64 * @strips * v) == 2 * runs } by {
    row_starts_clear(self, v)
    row_starts_clear(self, @count)
  }

  bounds.truncate(2 * runs)
  (bounds, starts)
}

// Writes the bounds of the runs that begin or end in word i, whose first pixel is x.
inline fn add_bounds(
  words: [u64],
  strips: ProofOnly<Int>,
  i: Int,
  x: Int,
  edit bounds: [u32],
  edit begun: Int,
  edit ended: Int,
) {
  proved require 0 <= i < words.size <= max_words and is_at(words, strips, i, x)
  proved require bounds.size >= changes_before(words, 64 * words.size) + 2
    and not bit_at(words, 64 * words.size - 1)
  proved require begun == begun_before(words, 64 * i) and ended == ended_before(words, 64 * i)
  proved require has_bounds(bounds, words, strips, begun, ended)
  claim begun == begun_before(words, 64 * i + 64) and ended == ended_before(words, 64 * i + 64)
  claim has_bounds(bounds, words, strips, begun, ended)

  // Each pass writes both bounds, even if only one is left. A later word then writes the other.
  var first = firsts(words, i), last = lasts(words, i)
  proof {
    skips_to_first(words, i, first, 0)
    skips_to_last(words, i, last, 0)
  }

  while (first | last) != 0 {
    invariant begun == begun_before(words, 64 * i + masks.first_set_bit(first))
    invariant ended == ended_before(words, 64 * i + masks.first_set_bit(last))
    invariant has_bounds(bounds, words, strips, begun, ended)
    decreases first + last

    proof {
      takes_first(words, i, first)
      takes_last(words, i, last)
    }

    bounds[2 * begun] = u32(x + masks.first_set_bit(first))
    bounds[2 * ended + 1] = u32(x + masks.first_set_bit(last) + 1)
    (begun, ended) = (begun + Int(first != 0), ended + Int(last != 0))
    (first, last) = (masks.clear_first_set_bit(first), masks.clear_first_set_bit(last))
  }
}

// Returns the pixels of word i that are the first of a run. The clear pixel past each row keeps its
// runs apart from the next row's.
inline fn firsts(words: [u64], i: Int) -> u64 {
  require 0 <= i < words.size
  claim are_firsts(words, i, result, 0)

  before = if i > 0 { words[i - 1] } else { 0 }
  words[i] & ~((words[i] <<% 1) | (before >> 63))
}

inline fn lasts(words: [u64], i: Int) -> u64 {
  require 0 <= i < words.size
  claim are_lasts(words, i, result, 0)

  after = if i + 1 < words.size { words[i + 1] } else { 0 }
  words[i] & ~((words[i] >> 1) | (after <<% 63))
}

// Returns the pixels with no padding between the rows.
simd fn Rows.pack(self, width: Side) -> List<u64> {
  proved require width > 0 and @has_width(width)
  claim are_sized(result, width * @count)
  claim every y in 0..@count {
    every x in 0..width { packed(result, width, x, y) == @pixel(x, y) }
  }

  var words = List.filled(words_for(@count * width), u64(0))
  for y in 0..@count {
    row = @words.chunk(y, @strips)
    prove every x in 0..64 * @strips { bit_at(row, x) == @pixel(x, y) }
    append_row(row, y * width, edit words)
  }

  words
}

// Writes a row at bit `start`, from which on the words are clear.
inline fn append_row(row: [u64], start: Int, edit words: [u64]) {
  proved require 0 <= start < 64 * words.size and row.size > 0
  proved require every at in start..64 * words.size { not bit_at(words, at) }
  claim every at in 0..64 * words.size {
    bit_at(words, at) == if at < start { bit_at(old words, at) } else { bit_at(row, at - start) }
  }

  (index, shift) = (start >> 6, start & 63)
  edit part = words[index..min(index + row.size, words.size)]
  part[0] |= row[0] <<% shift
  for i in 1..part.size { part[i] = shifted(row[i - 1], row[i], shift) }
  if index + row.size < words.size {
    words[index + row.size] = shifted(row[row.size - 1], 0, shift)
  }
}

// Returns a word that's moved on by `shift` bits, behind the end of the one before it.
inline fn shifted(before: u64, word: u64, shift: masks.Lane64) -> u64 {
  claim every k in 0..64 {
    has_bit(result, k)
      == if k < shift { has_bit(before, k - shift + 64) } else { has_bit(word, k - shift) }
  }

  (word <<% shift) | ((before >> 1) >> (63 - shift))
}
