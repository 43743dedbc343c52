// A grid of pixels that are either set or clear, at one bit each.

import masks

// Within this limit, the square of any offset along a row or a column fits in an Int.
pub const max_long_side = 1 << 31

// Within this limit, no pixel is more than 65,535 from the edge, so a squared distance fits in a
// u32.
pub const max_short_side = 131_070

pub type Side = Int where 0 <= it <= max_long_side

// Pixel (x, y) is bit `y * width + x`. Rows aren't padded, so a narrow bitmap wastes no memory. The
// bits past the last pixel are clear, which `count` and `==` rely on.
pub type Bitmap {
  pub readonly width: Side,
  pub readonly height: Side,
  internal readonly words: List<u64>,
} where min(width, height) <= max_short_side and words.size == words_for(width * height)

pub data BadSize { width: Int, height: Int }

BadSize is Shown {
  fn text(self) -> Text {
    "a bitmap can't be {@width} by {@height}: its long side has to be from 0 to {max_long_side}, "
      + "and its short side from 0 to {max_short_side}"
  }
}

// The row and the column count from 0.
pub type BadPicture = uneven_row(Int) | unknown_symbol(Int, Int)

BadPicture is Shown {
  fn text(self) -> Text {
    match self {
      :uneven_row(y) => "row {y} of the picture isn't as long as row 0"
      :unknown_symbol(x, y) => "pixel ({x}, {y}) of the picture is neither '#' nor '.'"
    }
  }
}

internal fn words_for(pixels: Int) -> Int { (pixels + 63) / 64 }

// Returns a bitmap with no pixel set. Either side may be 0.
pub fn Bitmap.new(width: Int, height: Int) -> Bitmap fails BadSize {
  short = min(width, height)
  if short < 0 or short > max_short_side or max(width, height) > max_long_side {
    fail BadSize { width, height }
  }

  Bitmap { width, height, words: List.filled(words_for(width * height), u64(0)) }
}

// Returns a bitmap with the pixels set for which `is_set(x, y)` is true. It asks row by row.
pub simd fn Bitmap.filled_by(width: Int, height: Int, is_set: fn(Int, Int) -> Bool) -> Bitmap
    fails BadSize {
  var bitmap = Bitmap.new(width, height)
  fill_words(edit bitmap.words, width, 0, height, is_set)
  bitmap
}

const batch_pixels = 2048

// Fills `words` with the rows `top..bottom`. The answers are gathered as bytes, a batch at a time,
// so that a simple `is_set` becomes vector code wherever its rows begin in a word.
inline fn fill_words(
  edit words: [u64],
  width: Int,
  top: Int,
  bottom: Int,
  is_set: fn(Int, Int) -> Bool,
) {
  var batch = [u8(0); batch_pixels], filled = 0, batches = 0
  for y in top..bottom {
    var x = 0
    while x < width {
      edit part = batch[filled..min(filled + width - x, batch_pixels)]
      for i in 0..part.size { part[i] = u8(Int(is_set(x + i, y))) }
      (x, filled) = (x + part.size, filled + part.size)
      if filled == batch_pixels {
        pack(batch, edit words.chunk(batches, batch_pixels / 64))
        (filled, batches) = (0, batches + 1)
      }
    }
  }

  batch[filled..filled.round_up(64)].fill(0)
  pack(batch, edit words[batches * (batch_pixels / 64)..])
}

simd fn pack(bytes: [u8], edit words: [u64]) {
  require bytes.size >= 64 * words.size

  for i, edit word in words { word = masks.bitmask_x64(k => bytes[64 * i + k] != 0) }
}

// Reads a picture with a line for each row, in which '#' is a set pixel and '.' is a clear one.
pub fn Bitmap.parse(picture: Str) -> Bitmap fails BadPicture | BadSize {
  rows = picture.lines()
  width = rows.first()?.size else 0
  for y, row in rows {
    if row.bytes.find_where(symbol => symbol != '#' and symbol != '.') is some(x) {
      fail BadPicture.unknown_symbol(x, y)
    }

    if row.size != width { fail BadPicture.uneven_row(y) }
  }

  Bitmap.filled_by(width, rows.size, (x, y) => rows[y][x] == '#')
}

// Returns a bitmap of the same size with other pixels. The bits past the last pixel must be clear.
internal fn Bitmap.with_words(self, take words: List<u64>) -> Bitmap {
  require words.size == @words.size

  Bitmap { width: @width, height: @height, words }
}

// Work is shared among cores in bands of this many rows. With 64, a band begins on a word of the
// bitmap and is exactly `width` words long.
internal fn Bitmap.band_rows(self) -> Int { 64 }

internal fn Bitmap.band_count(self) -> Int { @height.ceil_div(@band_rows()) }

// Returns the band's first row, and the row after its last.
internal fn Bitmap.rows_of(self, band: Int) -> (Int, Int) {
  (band * @band_rows(), min((band + 1) * @band_rows(), @height))
}

// Whether (x, y) is a pixel of the bitmap. (0, 0) is at the top left.
pub fn Bitmap.is_inside(self, x: Int, y: Int) -> Bool { 0 <= x < @width and 0 <= y < @height }

// Whether the pixel is set. No pixel outside the bitmap is.
pub fn Bitmap.has(self, x: Int, y: Int) -> Bool {
  @is_inside(x, y) and bit_at(@words, y * @width + x)
}

// Returns the number of pixels that are set.
pub fn Bitmap.count(self) -> Int { @words.sum(word => word.count_ones()) }

// Returns a bitmap with just the other pixels set. For raised letters, this is what's cut away.
pub fn Bitmap.inverted(self) -> Bitmap {
  var words = @words.map(word => ~word)
  used = (@width * @height) & 63
  if used != 0 { words[words.size - 1] &= (u64(1) << used) - 1 }
  @with_words(words)
}

// Returns the pixels that are set here and not in `other`.
pub fn Bitmap.without(self, other: Bitmap) -> Bitmap {
  require other.width == @width, other.height == @height
  claim result.width == @width and result.height == @height
  claim every x: Int {
    every y: Int { result.has(x, y) == (@has(x, y) and not other.has(x, y)) }
  }

  @with_words(List.filled_by(@words.size, i => @words[i] & ~other.words[i]))
}

// Calls `visit(from, to)` for each run `from..to` of set pixels in row y, from left to right.
pub inline fn Bitmap.each_run(self, y: Int, visit: fn(Int, Int)) {
  require 0 <= y < @height

  start = y * @width
  end = start + @width
  var from = find_bit(@words, true, start, end)
  while from < end {
    decreases end - from

    to = find_bit(@words, false, from + 1, end)
    visit(from - start, to - start)
    from = find_bit(@words, true, to, end)
  }
}

// Returns the first bit in `start..end` that has this value, or else `end`.
inline fn find_bit(words: [u64], value: Bool, start: Int, end: Int) -> Int {
  claim min(start, end) <= result <= end

  var at = start
  while at < end {
    word = if value { words[at >> 6] } else { ~words[at >> 6] }
    found = word >> (at & 63)
    if found != 0 { return min(at + found.trailing_zeros(), end) }
    at = (at | 63) + 1
  }

  end
}

internal inline fn has_bit(word: u64, k: Int) -> Bool { ((word >> k) & 1) != 0 }

internal inline fn bit_at(words: [u64], at: Int) -> Bool {
  ((words[at >> 6] >> (at & 63)) & 1) == 1
}

internal inline fn add_bit_if(edit words: [u64], at: Int, is_set: Bool) {
  words[at >> 6] |= u64(Int(is_set)) << (at & 63)
}

// Returns the 64 bits that begin at any bit `at`. Those past the last word are clear.
internal inline fn bits_from(words: [u64], at: Int) -> u64 {
  (index, shift) = (at >> 6, at & 63)
  low = words[index] >> shift
  if shift == 0 or index + 1 == words.size {
    low
  } else {
    low | (words[index + 1] <<% (64 - shift))
  }
}
