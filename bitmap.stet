// A grid of pixels that are either set or clear, at one bit each.

import masks
import parallel

// Within this limit, the square of any offset along a row or a column fits in an Int.
pub const max_long_side = 1 << 31

// Within this limit, no pixel is more than 65,535 from the edge, so a squared distance fits in a
// u32.
pub const max_short_side = 131_070

pub type Side = Int where 0 <= it <= max_long_side

// The rows are kept in bands, so that each core can allocate and fill its own. Pixel x of a band's
// row y is bit `y * width + x`. Rows aren't padded, so a narrow bitmap wastes no memory.
//
// A band with no pixel set has no words, and the bits past a band's last pixel are clear. `count`
// and `==` rely on that.
pub type Bitmap { pub readonly width: Side, pub readonly height: Side, bands: List<List<u64>> }
  where min(width, height) <= max_short_side
    and bands.size == band_count(width, height)
    and every band in 0..bands.size {
      bands[band].is_empty() or bands[band].size == words_for(band_pixels(width, height, band))
    }

pub data BadSize { width: Int, height: Int }

BadSize is Shown {
  fn text(self) -> Text {
    "a bitmap can't be {@width} by {@height}: its long side has to be from 0 to {max_long_side}, "
      + "and its short side from 0 to {max_short_side}"
  }
}

// The row and the column count from 0.
pub type BadPicture = uneven_row(Int) | unknown_symbol(Int, Int)

BadPicture is Shown {
  fn text(self) -> Text {
    match self {
      :uneven_row(y) => "row {y} of the picture isn't as long as row 0"
      :unknown_symbol(x, y) => "pixel ({x}, {y}) of the picture is neither '#' nor '.'"
    }
  }
}

internal fn words_for(pixels: Int) -> Int { (pixels + 63) / 64 }

// A band has 2 to this power of rows. That's 64, or more if it would have under 4,096 pixels.
fn band_shift(width: Side) -> Int { 6 + max(0, 7 - width.bit_width()) }

fn band_count(width: Side, height: Side) -> Int {
  if width == 0 { 0 } else { (height + (1 << band_shift(width)) - 1) >> band_shift(width) }
}

fn band_pixels(width: Side, height: Side, band: Int) -> Int {
  min(1 << band_shift(width), height - (band << band_shift(width))) * width
}

// Returns a bitmap with no pixel set. Either side may be 0.
pub fn Bitmap.new(width: Int, height: Int) -> Bitmap fails BadSize {
  short = min(width, height)
  if short < 0 or short > max_short_side or max(width, height) > max_long_side {
    fail BadSize { width, height }
  }

  Bitmap { width, height, bands: List.filled(band_count(width, height), List<u64>()) }
}

// Returns a bitmap with the pixels set for which `is_set(x, y)` is true. It asks row by row.
pub simd fn Bitmap.filled_by(width: Int, height: Int, is_set: fn(Int, Int) -> Bool) -> Bitmap
    fails BadSize {
  blank = Bitmap.new(width, height)
  var bands = List<List<u64>>()
  for band in 0..blank.band_count() {
    (top, bottom) = blank.rows_of(band)
    var words = List.filled(words_for((bottom - top) * width), u64(0))
    fill_words(edit words, width, top, bottom, is_set)
    bands.push(unless_blank(words))
  }

  blank.with_bands(bands)
}

const batch_pixels = 2048

// Fills `words` with the rows `top..bottom`. The answers are gathered as bytes, a batch at a time,
// so that a simple `is_set` becomes vector code wherever its rows begin in a word.
inline fn fill_words(
  edit words: [u64],
  width: Int,
  top: Int,
  bottom: Int,
  is_set: fn(Int, Int) -> Bool,
) {
  var batch = [u8(0); batch_pixels], filled = 0, batches = 0
  for y in top..bottom {
    var x = 0
    while x < width {
      edit part = batch[filled..min(filled + width - x, batch_pixels)]
      for i in 0..part.size { part[i] = u8(Int(is_set(x + i, y))) }
      (x, filled) = (x + part.size, filled + part.size)
      if filled == batch_pixels {
        pack(batch, edit words.chunk(batches, batch_pixels / 64))
        (filled, batches) = (0, batches + 1)
      }
    }
  }

  batch[filled..filled.round_up(64)].fill(0)
  pack(batch, edit words[batches * (batch_pixels / 64)..])
}

simd fn pack(bytes: [u8], edit words: [u64]) {
  require bytes.size >= 64 * words.size

  for i, edit word in words { word = masks.bitmask_x64(k => bytes[64 * i + k] != 0) }
}

// Reads a picture with a line for each row, in which '#' is a set pixel and '.' is a clear one.
pub fn Bitmap.parse(picture: Str) -> Bitmap fails BadPicture | BadSize {
  rows = picture.lines()
  width = rows.first()?.size else 0
  for y, row in rows {
    if row.bytes.find_where(symbol => symbol != '#' and symbol != '.') is some(x) {
      fail BadPicture.unknown_symbol(x, y)
    }

    if row.size != width { fail BadPicture.uneven_row(y) }
  }

  Bitmap.filled_by(width, rows.size, (x, y) => rows[y][x] == '#')
}

// Returns a bitmap of the same size with other pixels. Each band has to come from `unless_blank`.
internal fn Bitmap.with_bands(self, take bands: List<List<u64>>) -> Bitmap {
  require bands.size == @bands.size

  Bitmap { width: @width, height: @height, bands }
}

internal simd fn unless_blank(take words: List<u64>) -> List<u64> {
  if words.any(word => word != 0) { words } else { [] }
}

// Returns a band's words, which are none if it's blank.
internal fn Bitmap.band(self, band: Int) -> [u64] { @bands[band] }

internal fn Bitmap.band_rows(self) -> Int { 1 << band_shift(@width) }

internal fn Bitmap.band_count(self) -> Int { @bands.size }

// Returns the band's first row, and the row after its last.
internal fn Bitmap.rows_of(self, band: Int) -> (Int, Int) {
  (band * @band_rows(), min((band + 1) * @band_rows(), @height))
}

// Whether (x, y) is a pixel of the bitmap. (0, 0) is at the top left.
pub fn Bitmap.is_inside(self, x: Int, y: Int) -> Bool { 0 <= x < @width and 0 <= y < @height }

// Whether the pixel is set. No pixel outside the bitmap is.
pub fn Bitmap.has(self, x: Int, y: Int) -> Bool {
  if not @is_inside(x, y) { return false }
  (words, start) = @row(y)
  not words.is_empty() and bit_at(words, start + x)
}

// Returns the words of a row's band, and the bit at which the row begins.
inline fn Bitmap.row(self, y: Int) -> ([u64], Int) {
  (@bands[y >> band_shift(@width)], (y & (@band_rows() - 1)) * @width)
}

// Returns the number of pixels that are set.
pub simd fn Bitmap.count(self) -> Int { @bands.sum(words => words.sum(word => word.count_ones())) }

// Returns a bitmap with just the other pixels set. For raised letters, this is what's cut away.
pub fn Bitmap.inverted(self) -> Bitmap {
  @with_bands(parallel.filled_by(@bands.size, band => {
    invert(@bands[band], band_pixels(@width, @height, band))
  }))
}

simd fn invert(band: [u64], pixels: Int) -> List<u64> {
  var words = List.filled(words_for(pixels), u64.max_value())
  for i, word in band { words[i] = ~word }
  words[words.size - 1] &= u64.max_value() >> (-pixels & 63)
  unless_blank(words)
}

// Returns the pixels that are set here and not in `other`.
pub fn Bitmap.without(self, other: Bitmap) -> Bitmap {
  require other.width == @width, other.height == @height
  claim result.width == @width and result.height == @height
  tested claim every x: Int {
    every y: Int { result.has(x, y) == (@has(x, y) and not other.has(x, y)) }
  }

  @with_bands(parallel.filled_by(@bands.size, band => subtract(@bands[band], other.bands[band])))
}

simd fn subtract(band: [u64], other: [u64]) -> List<u64> {
  if band.is_empty() or other.is_empty() { return copy band }
  unless_blank(List.filled_by(band.size, i => band[i] & ~other[i]))
}

// Calls `visit(from, to)` for each run `from..to` of set pixels in row y, from left to right.
pub inline fn Bitmap.each_run(self, y: Int, visit: fn(Int, Int)) {
  require 0 <= y < @height

  if @width == 0 { return }
  (words, start) = @row(y)
  if words.is_empty() { return }
  end = start + @width
  var from = find_bit(words, true, start, end)
  while from < end {
    decreases end - from

    to = find_bit(words, false, from + 1, end)
    visit(from - start, to - start)
    from = find_bit(words, true, to, end)
  }
}

// Returns the first bit in `start..end` that has this value, or else `end`.
inline fn find_bit(words: [u64], value: Bool, start: Int, end: Int) -> Int {
  claim min(start, end) <= result <= end

  var at = start
  while at < end {
    word = if value { words[at >> 6] } else { ~words[at >> 6] }
    found = word >> (at & 63)
    if found != 0 { return min(at + found.trailing_zeros(), end) }
    at = (at | 63) + 1
  }

  end
}

internal inline fn has_bit(word: u64, k: Int) -> Bool { ((word >> k) & 1) != 0 }

internal inline fn bit_at(words: [u64], at: Int) -> Bool {
  ((words[at >> 6] >> (at & 63)) & 1) == 1
}

// Returns the 64 bits that begin at any bit `at`. Those past the last word are clear.
internal inline fn bits_from(words: [u64], at: Int) -> u64 {
  (index, shift) = (at >> 6, at & 63)
  low = words[index] >> shift
  if shift == 0 or index + 1 == words.size {
    low
  } else {
    low | (words[index + 1] <<% (64 - shift))
  }
}
