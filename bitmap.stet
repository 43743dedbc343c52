// A grid of pixels that are either set or clear, in at most one bit each.

import masks
import parallel
import ./band { Band }
import ./bits { words_for }

// Within this limit, the square of any offset along a row or a column fits in an Int.
pub const max_long_side = 1 << 31

// Within this limit, no pixel is more than 65,535 from the edge, so a squared distance fits in a
// u32.
pub const max_short_side = 131_070

pub type Side = Int where 0 <= it <= max_long_side

// The rows are kept in bands, so that each core can allocate and fill its own.
pub type Bitmap { pub readonly width: Side, pub readonly height: Side, bands: List<Band> }
  where min(width, height) <= max_short_side
    and bands.size == band_count(width, height)
    and every i in 0..bands.size { bands[i].fits(width, band_height(width, height, i)) }

// The same pixels may be kept as bits in one bitmap, and as runs in another.
Bitmap is Equal {
  fn equals(self, other: Bitmap) -> Bool {
    if @width != other.width or @height != other.height { return false }
    for i, band in @bands {
      rows = @rows_in(i)
      if band.words(@width, rows) != other.bands[i].words(@width, rows) { return false }
    }

    true
  }
}

pub data BadSize { width: Int, height: Int }

BadSize is Shown {
  fn text(self) -> Text {
    "a bitmap can't be {@width} by {@height}: its long side has to be from 0 to {max_long_side}, "
      + "and its short side from 0 to {max_short_side}"
  }
}

// The row and the column count from 0.
pub type BadPicture = uneven_row(Int) | unknown_symbol(Int, Int)

BadPicture is Shown {
  fn text(self) -> Text {
    match self {
      :uneven_row(y) => "row {y} of the picture isn't as long as row 0"
      :unknown_symbol(x, y) => "pixel ({x}, {y}) of the picture is neither '#' nor '.'"
    }
  }
}

// A band has 2 to this power of rows. That's 64, or more if it would have under 4,096 pixels.
fn band_shift(width: Side) -> Int { 6 + max(0, 7 - width.bit_width()) }

fn band_count(width: Side, height: Side) -> Int {
  if width == 0 { 0 } else { (height + (1 << band_shift(width)) - 1) >> band_shift(width) }
}

fn band_height(width: Side, height: Side, band: Int) -> Int {
  min(1 << band_shift(width), height - (band << band_shift(width)))
}

// Returns a bitmap with no pixel set. Either side may be 0.
pub fn Bitmap.new(width: Int, height: Int) -> Bitmap fails BadSize {
  short = min(width, height)
  if short < 0 or short > max_short_side or max(width, height) > max_long_side {
    fail BadSize { width, height }
  }

  Bitmap { width, height, bands: List.filled(band_count(width, height), Band.blank) }
}

// Returns a bitmap with the pixels set for which `is_set(x, y)` is true. It asks row by row.
pub simd fn Bitmap.filled_by(width: Int, height: Int, is_set: fn(Int, Int) -> Bool) -> Bitmap
    fails BadSize {
  blank = Bitmap.new(width, height)
  var bands = List<Band>()
  for band in 0..blank.band_count() {
    (top, bottom) = blank.rows_of(band)
    var words = List.filled(words_for((bottom - top) * width), u64(0))
    fill_words(edit words, width, top, bottom, is_set)
    bands.push(Band.of(words))
  }

  blank.with_bands(bands)
}

const batch_pixels = 2048

// Fills `words` with the rows `top..bottom`. The answers are gathered as bytes, a batch at a time,
// so that a simple `is_set` becomes vector code wherever its rows begin in a word.
inline fn fill_words(
  edit words: [u64],
  width: Int,
  top: Int,
  bottom: Int,
  is_set: fn(Int, Int) -> Bool,
) {
  var batch = [u8(0); batch_pixels], filled = 0, batches = 0
  for y in top..bottom {
    var x = 0
    while x < width {
      decreases width - x

      edit part = batch[filled..min(filled + width - x, batch_pixels)]
      for i in 0..part.size { part[i] = u8(Int(is_set(x + i, y))) }
      (x, filled) = (x + part.size, filled + part.size)
      if filled == batch_pixels {
        pack(batch, edit words.chunk(batches, batch_pixels / 64))
        (filled, batches) = (0, batches + 1)
      }
    }
  }

  batch[filled..filled.round_up(64)].fill(0)
  pack(batch, edit words[batches * (batch_pixels / 64)..])
}

simd fn pack(bytes: [u8], edit words: [u64]) {
  require bytes.size >= 64 * words.size

  for i, edit word in words { word = masks.bitmask_x64(k => bytes[64 * i + k] != 0) }
}

// Reads a picture with a line for each row, in which '#' is a set pixel and '.' is a clear one.
pub fn Bitmap.parse(picture: Str) -> Bitmap fails BadPicture | BadSize {
  rows = picture.lines()
  width = rows.first()?.size else 0
  for y, row in rows {
    if row.bytes.find_where(symbol => symbol != '#' and symbol != '.') is some(x) {
      fail BadPicture.unknown_symbol(x, y)
    }

    if row.size != width { fail BadPicture.uneven_row(y) }
  }

  Bitmap.filled_by(width, rows.size, (x, y) => rows[y][x] == '#')
}

// Returns a bitmap of the same size with other pixels.
internal fn Bitmap.with_bands(self, take bands: List<Band>) -> Bitmap {
  require bands.size == @bands.size

  Bitmap { width: @width, height: @height, bands }
}

// Returns the same pixels with no band kept as runs.
internal fn Bitmap.in_bits(take self) -> Bitmap {
  if not @bands.any(band => band is :runs(_)) { return self }
  @with_bands(parallel.filled_by(@bands.size, i => Band.of(@bands[i].words(@width, @rows_in(i)))))
}

internal fn Bitmap.band(self, band: Int) -> read Band { @bands[band] }

// Returns the words of a band, in a bitmap that came from `in_bits`. A blank band has none.
internal fn Bitmap.words(self, band: Int) -> [u64] {
  match @bands[band] {
    :blank => []
    :bits(words) => words
    :runs(_) => panic("the bitmap has a band of runs")
  }
}

internal fn Bitmap.band_rows(self) -> Int { 1 << band_shift(@width) }

internal fn Bitmap.band_count(self) -> Int { @bands.size }

// Returns the band's first row, and the row after its last.
internal fn Bitmap.rows_of(self, band: Int) -> (Int, Int) {
  (band * @band_rows(), min((band + 1) * @band_rows(), @height))
}

internal fn Bitmap.rows_in(self, band: Int) -> Int { band_height(@width, @height, band) }

// Whether (x, y) is a pixel of the bitmap. (0, 0) is at the top left.
pub fn Bitmap.is_inside(self, x: Int, y: Int) -> Bool { 0 <= x < @width and 0 <= y < @height }

// Whether the pixel is set. No pixel outside the bitmap is.
pub fn Bitmap.has(self, x: Int, y: Int) -> Bool {
  @is_inside(x, y) and @bands[y >> band_shift(@width)].has(@width, x, y & (@band_rows() - 1))
}

// Returns the number of pixels that are set.
pub fn Bitmap.count(self) -> Int { @bands.sum(band => band.count()) }

// Returns a bitmap with just the other pixels set. For raised letters, this is what's cut away.
pub fn Bitmap.inverted(self) -> Bitmap {
  @with_bands(parallel.filled_by(@bands.size, i => @bands[i].inverted(@width, @rows_in(i))))
}

// Returns the pixels that are set here and not in `other`.
pub fn Bitmap.without(self, other: Bitmap) -> Bitmap {
  require other.width == @width, other.height == @height
  claim result.width == @width and result.height == @height
  tested claim every x: Int {
    every y: Int { result.has(x, y) == (@has(x, y) and not other.has(x, y)) }
  }

  @with_bands(parallel.filled_by(@bands.size, i => {
    @bands[i].without(other.bands[i], @width, @rows_in(i))
  }))
}

// Calls `visit(from, to)` for each run `from..to` of set pixels in row y, from left to right.
pub inline fn Bitmap.each_run(self, y: Int, visit: fn(Int, Int)) {
  require 0 <= y < @height

  if @width == 0 { return }
  @bands[y >> band_shift(@width)].each_run(@width, y & (@band_rows() - 1), visit)
}
