// A working copy of one band of a bitmap, in which each row begins on a word.

import ./bitmap { Bitmap, bits_from }

// Word `strip` of a row has its pixels from x = 64·strip on. Each row has room for a clear pixel
// past its end.
internal data Rows { strips: Size, count: Size, words: List<u64> }

internal fn strip_count(width: Int) -> Int { width / 64 + 1 }

internal simd fn Rows.new(bitmap: Bitmap, band: Int) -> Rows {
  (top, bottom) = bitmap.rows_of(band)
  (width, strips) = (bitmap.width, strip_count(bitmap.width))
  var words = List.filled((bottom - top) * strips, u64(0))
  for y in top..bottom {
    edit row = words.chunk(y - top, strips)
    copy_bits(bitmap.words, y * width, edit row[..strips - 1])
    if width % 64 != 0 {
      last = bits_from(bitmap.words, y * width + 64 * (strips - 1))
      row[strips - 1] = last & ((u64(1) << (width % 64)) - 1)
    }
  }

  Rows { strips, count: bottom - top, words }
}

// Fills `to` with the bits of `from` that begin at bit `start`.
inline fn copy_bits(from: [u64], start: Int, edit to: [u64]) {
  (index, shift) = (start >> 6, start & 63)
  if shift == 0 {
    to.copy_from(from[index..index + to.size])
  } else {
    source = from[index..index + to.size + 1]
    for i in 0..to.size {
      to[i] = (source[i] >> shift) | (source[i + 1] <<% (64 - shift))
    }
  }
}

// Adds the pixels to `words`, in which the rows follow each other with no padding.
internal simd fn Rows.pack(self, width: Int, edit words: [u64]) {
  for y in 0..@count {
    row = @words.chunk(y, @strips)
    (index, shift) = ((y * width) >> 6, (y * width) & 63)
    edit part = words[index..min(index + row.size, words.size)]
    part[0] |= row[0] <<% shift
    for i in 1..part.size {
      part[i] = (row[i] <<% shift) | ((row[i - 1] >> 1) >> (63 - shift))
    }

    if index + row.size < words.size {
      words[index + row.size] = (row[row.size - 1] >> 1) >> (63 - shift)
    }
  }
}
