// A grid of pixels that are either set or clear, in at most one bit each.

import masks
import parallel

part bitmap/band, bitmap/bits, bitmap/rows
part bitmap/proofs/rows

// Within this limit, the square of any offset along a row or a column fits in an Int.
pub const max_long_side = 1 << 31

// Within this limit, no pixel is more than 65,535 from the edge, so a squared distance fits in a
// u32.
pub const max_short_side = 131_070

pub type Side = Int where 0 <= it <= max_long_side

// The rows are kept in bands, so that each core can allocate and fill its own.
pub type Bitmap { pub readonly width: Side, pub readonly height: Side, bands: List<Band> }
  where min(width, height) <= max_short_side and bands.size == band_count(width, height)
  claim every i in 0..@bands.size { @bands[i].fits(@width, rows_in_band(@width, @height, i)) }

// The same pixels may be kept as bits in one bitmap, and as runs in another.
Bitmap is Equal {
  fn equals(self, other: Bitmap) -> Bool {
    claim never panics
    claim result
      == (@width == other.width and @height == other.height and every y in 0..@height {
        every x in 0..@width { @pixel(x, y) == other.pixel(x, y) }
      })

    if @width != other.width or @height != other.height { return false }
    for i, band in @bands {
      invariant every y in 0..min(@top(i), @height) {
        every x in 0..@width { @pixel(x, y) == other.pixel(x, y) }
      }

      if @band(i) is :blank and other.band(i) is :blank { continue }
      rows = @rows_in(i)
      (words, others) = (band.words(@width, rows), other.bands[i].words(@width, rows))
      proof pixels_settle_words(words, others, @width, rows)
      prove every y in 0..rows {
        every x in 0..@width {
          packed(words, @width, x, y) == @pixel(x, @top(i) + y)
            and packed(others, @width, x, y) == other.pixel(x, @top(i) + y)
        }
      }

      if words != others { return false }
    }

    true
  }
}

pub data BadSize { width: Int, height: Int }

BadSize is Shown {
  fn text(self) -> Text {
    "a bitmap can't be {@width} by {@height}: its long side has to be from 0 to {max_long_side}, "
      + "and its short side from 0 to {max_short_side}"
  }
}

// The row and the column count from 0.
pub type BadPicture = uneven_row(Int) | unknown_symbol(Int, Int)

BadPicture is Shown {
  fn text(self) -> Text {
    match self {
      :uneven_row(y) => "row {y} of the picture isn't as long as row 0"
      :unknown_symbol(x, y) => "pixel ({x}, {y}) of the picture is neither '#' nor '.'"
    }
  }
}

// A band has 2 to this power of rows. That's 64, or more if it would have under 4,096 pixels.
fn band_shift(width: Side) -> Int { 6 + max(0, 7 - width.bit_width()) }

fn band_count(width: Side, height: Side) -> Int {
  if width == 0 { 0 } else { (height + (1 << band_shift(width)) - 1) >> band_shift(width) }
}

spec fn rows_per_band(width: Side) -> Int {
  opaque

  claim 64 <= result <= 8192 and result % 64 == 0 and (width < 64 or result == 64)

  1 << band_shift(width)
}

spec fn rows_in_band(width: Side, height: Side, band: Int) -> Int {
  min(rows_per_band(width), height - band * rows_per_band(width))
}

spec fn is_valid_size(width: Int, height: Int) -> Bool {
  0 <= width <= 1 << 31 and 0 <= height <= 1 << 31 and (width <= 131_070 or height <= 131_070)
}

// Returns a bitmap with no pixel set. Either side may be 0.
pub fn Bitmap.new(width: Int, height: Int) -> Bitmap fails BadSize {
  claim never panics
  claim fails == not is_valid_size(width, height)
  claim if succeeds { result.width == width and result.height == height }
  claim if succeeds {
    every x: Int {
      every y: Int { not result.has(x, y) }
    }
  }

  short = min(width, height)
  if short < 0 or short > max_short_side or max(width, height) > max_long_side {
    fail BadSize { width, height }
  }

  Bitmap { width, height, bands: List.filled(band_count(width, height), Band.blank) }
}

// Returns a bitmap with the pixels set for which `is_set(x, y)` is true. It asks row by row.
pub simd fn Bitmap.filled_by(width: Int, height: Int, is_set: fn(Int, Int) -> Bool) -> Bitmap
    fails BadSize {
  claim fails == not is_valid_size(width, height)
  claim if succeeds { result.width == width and result.height == height }
  claim if succeeds {
    every y in 0..height {
      every x in 0..width { result.pixel(x, y) == is_set(x, y) }
    }
  }

  blank = Bitmap.new(width, height)
  var bands = List<Band>()
  for band in 0..blank.band_count() {
    invariant bands.size == band
    invariant every i in 0..band { blank.fits(i, bands[i]) }
    invariant every i in 0..band {
      every y in blank.top(i)..blank.bottom(i) {
        every x in 0..width { bands[i].pixel(width, x, y - blank.top(i)) == is_set(x, y) }
      }
    }

    (top, bottom) = blank.rows_of(band)
    var words = List.filled(words_for((bottom - top) * width), u64(0))
    fill_words(edit words, width, top, bottom, is_set)
    prove every y in top..bottom {
      every x in 0..width { packed(words, width, x, y - top) == is_set(x, y) }
    } by {
      index_splits(y - top, x, width)
    }

    bands.push(Band.of(words))
  }

  blank.with_bands(bands)
}

const batch_pixels = 2048

// Fills `words` with the rows `top..bottom`. The answers are gathered as bytes, a batch at a time,
// so that a simple `is_set` becomes vector code wherever its rows begin in a word.
inline fn fill_words(
  edit words: [u64],
  width: Int,
  top: Int,
  bottom: Int,
  is_set: fn(Int, Int) -> Bool,
) {
  proved require 0 <= width <= max_long_side and 0 <= top <= bottom <= max_long_side
  proved require words.size == ((bottom - top) * width + 63) / 64
  claim are_sized(words, (bottom - top) * width)
  claim every at in 0..(bottom - top) * width {
    bit_at(words, at) == is_set(at % width, top + at / width)
  }

  var batch = [u8(0); batch_pixels], filled = 0, batches = 0
  for y in top..bottom {
    invariant batches >= 0 and batches * batch_pixels + filled == (y - top) * width
    invariant 0 <= filled < batch_pixels
    invariant every at in 0..batches * batch_pixels + filled {
      is_gathered(words, batch, batches, at) == is_set(at % width, top + at / width)
    }

    var x = 0
    while x < width {
      invariant batches >= 0 and batches * batch_pixels + filled == (y - top) * width + x
      invariant 0 <= filled < batch_pixels and 0 <= x <= width
      invariant every at in 0..batches * batch_pixels + filled {
        is_gathered(words, batch, batches, at) == is_set(at % width, top + at / width)
      }

      decreases width - x

      edit part = batch[filled..min(filled + width - x, batch_pixels)]
      for i in 0..part.size { part[i] = u8(Int(is_set(x + i, y))) }
      spec start = batches * batch_pixels + filled
      prove every at in start..start + part.size {
        at % width == x + at - start and top + at / width == y
      } by {
        index_splits(y - top, x + at - start, width)
      }

      (x, filled) = (x + part.size, filled + part.size)
      if filled == batch_pixels {
        pack(batch, edit words.chunk(batches, batch_pixels / 64))
        (filled, batches) = (0, batches + 1)
      }
    }
  }

  batch[filled..filled.round_up(64)].fill(0)
  pack(batch, edit words[batches * (batch_pixels / 64)..])
}

// Whether pixel `at` is set, in the words or else in the batch that's being gathered.
spec fn is_gathered(words: [u64], batch: [u8], batches: Int, at: Int) -> Bool {
  if at < batches * batch_pixels {
    bit_at(words, at)
  } else {
    batch.get(at - batches * batch_pixels) != 0
  }
}

simd fn pack(bytes: [u8], edit words: [u64]) {
  require bytes.size >= 64 * words.size
  claim every at in 0..64 * words.size { bit_at(words, at) == (bytes[at] != 0) }

  for i, edit word in words { word = masks.bitmask_x64(k => bytes[64 * i + k] != 0) }
}

spec fn is_picture(rows: [Str]) -> Bool {
  rows.is_empty()
    or is_valid_size(rows[0].size, rows.size)
      and every row in rows { is_picture_row(row, rows[0].size) }
}

spec fn is_picture_row(row: Str, width: Int) -> Bool {
  row.size == width and every symbol in row.bytes { symbol == '#' or symbol == '.' }
}

// Reads a picture with a line for each row, in which '#' is a set pixel and '.' is a clear one.
pub fn Bitmap.parse(picture: Str) -> Bitmap fails BadPicture | BadSize {
  claim never panics
  claim succeeds == is_picture(picture.lines())
  claim if succeeds {
    result.height == picture.lines().size and every y, row in picture.lines() {
      row.size == result.width and every x in 0..row.size { result.has(x, y) == (row[x] == '#') }
    }
  }

  rows = picture.lines()
  width = rows.first()?.size else 0
  for y, row in rows {
    invariant every v in 0..y { is_picture_row(rows[v], width) }

    if row.bytes.find_where(symbol => symbol != '#' and symbol != '.') is some(x) {
      fail BadPicture.unknown_symbol(x, y)
    }

    if row.size != width { fail BadPicture.uneven_row(y) }
  }

  Bitmap.filled_by(width, rows.size, (x, y) => rows[y][x] == '#')
}

// Whether the pixel is set. `has` is proved to agree with this, and other claims speak of it.
internal spec fn Bitmap.pixel(self, x: Int, y: Int) -> Bool {
  opaque

  claim if result { 0 <= x < @width and 0 <= y < @height }

  0 <= x < @width
    and 0 <= y < @height
    and 0 <= @band_of(y) < @bands.size
    and @bands[@band_of(y)].pixel(@width, x, y - @top(@band_of(y)))
}

internal spec fn Bitmap.full_rows(self) -> Int { rows_per_band(@width) }

internal spec fn Bitmap.band_of(self, y: Int) -> Int { y / @full_rows() }

internal spec fn Bitmap.top(self, band: Int) -> Int { band * @full_rows() }

internal spec fn Bitmap.bottom(self, band: Int) -> Int { min(@top(band) + @full_rows(), @height) }

// Whether some pixels are the size of this band.
internal spec fn Bitmap.fits(self, band: Int, pixels: Band) -> Bool {
  pixels.fits(@width, @bottom(band) - @top(band))
}

internal spec fn Bitmap.is_blank(self, band: Int) -> Bool {
  0 <= band < @bands.size and @bands[band] is :blank
}

internal spec fn Bitmap.is_in_bits(self) -> Bool {
  every i in 0..@bands.size { @bands[i] is not :runs(_) }
}

// Any bitmap with three rows would do. `some_scene` needs one.
internal spec fn Bitmap.sample() -> Bitmap { Bitmap { width: 1, height: 3, bands: [Band.blank] } }

// The bands are those that have a row.
internal proof fn band_has_rows(bitmap: Bitmap, band: Int) {
  require 0 <= band
  claim (band < bitmap.band_count()) == (bitmap.width > 0 and bitmap.top(band) < bitmap.height)
  claim band >= bitmap.band_count() or band < 1 << 25
  claim 0 <= bitmap.top(band) and bitmap.top(band + 1) == bitmap.top(band) + bitmap.full_rows()
}

// Each row is in just one band.
proof fn row_has_band(bitmap: Bitmap, y: Int) {
  spec band = bitmap.band_of(y)

  require 0 <= y < bitmap.height, bitmap.width > 0

  claim 0 <= band < bitmap.band_count() and bitmap.top(band) <= y < bitmap.bottom(band)
}

proof fn shifts_find_band(bitmap: Bitmap, y: Int) {
  require 0 <= y < bitmap.height
  claim y >> band_shift(bitmap.width) == bitmap.band_of(y)
  claim y & (bitmap.band_rows() - 1) == y - bitmap.top(bitmap.band_of(y))
}

// Returns a bitmap of the same size with other pixels.
internal fn Bitmap.with_bands(self, take bands: List<Band>) -> Bitmap {
  proved require bands.size == @band_count() and every i in 0..bands.size { @fits(i, bands[i]) }
  claim result.width == @width and result.height == @height
  claim every y in 0..@height {
    every x in 0..@width {
      0 <= @band_of(y) < bands.size
        and 0 <= y - @top(@band_of(y)) < @bottom(@band_of(y)) - @top(@band_of(y))
        and result.pixel(x, y) == bands[@band_of(y)].pixel(@width, x, y - @top(@band_of(y)))
    }
  }

  Bitmap { width: @width, height: @height, bands }
}

// Returns the same pixels with no band kept as runs.
internal fn Bitmap.in_bits(take self) -> Bitmap {
  claim result.width == @width and result.height == @height and result.is_in_bits()
  claim every x: Int {
    every y: Int { result.pixel(x, y) == @pixel(x, y) }
  }

  if not @bands.any(band => band is :runs(_)) { return self }
  @with_bands(parallel.filled_by(@bands.size, i => Band.of(@bands[i].words(@width, @rows_in(i)))))
}

internal fn Bitmap.band(self, band: Int) -> read Band {
  require 0 <= band < @band_count()
  claim @fits(band, result) and (result is :blank) == @is_blank(band)
  claim every y in @top(band)..@bottom(band) {
    every x in 0..@width { @pixel(x, y) == result.pixel(@width, x, y - @top(band)) }
  }

  @bands[band]
}

// Returns the words of a band, in a bitmap that came from `in_bits`. A blank band has none.
internal fn Bitmap.words(self, band: Int) -> [u64] {
  require 0 <= band < @band_count()
  proved require @is_in_bits()
  claim result.size == 0 or result.size == (@width * (@bottom(band) - @top(band)) + 63) / 64
  claim every y in @top(band)..@bottom(band) {
    every x in 0..@width { @pixel(x, y) == packed(result, @width, x, y - @top(band)) }
  }

  match @band(band) {
    :blank => []
    :bits(words) => words
    :runs(_) => never
  }
}

internal fn Bitmap.band_rows(self) -> RowCount {
  claim result == @full_rows()

  1 << band_shift(@width)
}

internal fn Bitmap.band_count(self) -> Int { @bands.size }

// Returns the band's first row, and the row after its last.
internal fn Bitmap.rows_of(self, band: Int) -> (Side, Side) {
  require 0 <= band < @band_count()
  claim result.0 == @top(band) and result.1 == @bottom(band) and result.0 < result.1 and @width > 0

  proof band_has_rows(self, band)
  top = band * @band_rows()
  (top, min(top + @band_rows(), @height))
}

internal fn Bitmap.rows_in(self, band: Int) -> RowCount {
  require 0 <= band < @band_count()
  claim result == @bottom(band) - @top(band) and @width > 0

  (top, bottom) = @rows_of(band)
  bottom - top
}

// Whether (x, y) is a pixel of the bitmap. (0, 0) is at the top left.
pub fn Bitmap.is_inside(self, x: Int, y: Int) -> Bool { 0 <= x < @width and 0 <= y < @height }

// Whether the pixel is set. No pixel outside the bitmap is.
pub fn Bitmap.has(self, x: Int, y: Int) -> Bool {
  claim never panics
  claim result == @pixel(x, y)

  if not @is_inside(x, y) { return false }
  proof {
    shifts_find_band(self, y)
    row_has_band(self, y)
  }

  @bands[y >> band_shift(@width)].has(@width, x, y & (@band_rows() - 1))
}

// Returns the number of pixels that are set.
pub fn Bitmap.count(self) -> Int {
  claim never panics

  @bands.sum(band => band.count())
}

// Returns a bitmap of the same size with no pixel set.
internal fn Bitmap.cleared(self) -> Bitmap {
  claim result.width == @width and result.height == @height
  claim every x: Int {
    every y: Int { not result.pixel(x, y) }
  }

  @with_bands(List.filled(@bands.size, Band.blank))
}

internal fn Bitmap.has_no_pixel(self) -> Bool {
  claim result == every x: Int {
    every y: Int { not @pixel(x, y) }
  }

  self == @cleared()
}

// Returns a bitmap with just the other pixels set. For raised letters, this is what's cut away.
pub fn Bitmap.inverted(self) -> Bitmap {
  claim never panics
  claim result.width == @width and result.height == @height
  claim every x: Int {
    every y: Int { result.has(x, y) == (@is_inside(x, y) and not @has(x, y)) }
  }

  @with_bands(parallel.filled_by(@bands.size, i => @bands[i].inverted(@width, @rows_in(i))))
}

// Returns the pixels that are set here and not in `other`.
pub fn Bitmap.without(self, other: Bitmap) -> Bitmap {
  require other.width == @width, other.height == @height
  claim never panics
  claim result.width == @width and result.height == @height
  claim every x: Int {
    every y: Int { result.has(x, y) == (@has(x, y) and not other.has(x, y)) }
  }

  rest = @with_bands(parallel.filled_by(@bands.size, i => {
    @bands[i].without(other.bands[i], @width, @rows_in(i))
  }))

  // Both bitmaps have row y in the same band.
  prove every y in 0..@height {
    every x in 0..@width { rest.pixel(x, y) == (@pixel(x, y) and not other.pixel(x, y)) }
  } by {
    row_has_band(self, y)
    unfold @pixel(x, y)
    unfold other.pixel(x, y)
  }

  rest
}

// Calls `visit(from, to)` for each run `from..to` of set pixels in row y, from left to right.
pub inline fn Bitmap.each_run(self, y: Int, visit: fn(Int, Int)) {
  require 0 <= y < @height

  if @width == 0 { return }
  proof {
    shifts_find_band(self, y)
    row_has_band(self, y)
  }

  @bands[y >> band_shift(@width)].each_run(@width, y & (@band_rows() - 1), visit)
}
