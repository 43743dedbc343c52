// A working copy of one band of a bitmap, in which each row begins on a word.

import masks
import ./band { Band, Runs }
import ./bitmap { Bitmap, Side }
import ./bits { bits_from, used_words, words_for }

// Word `strip` of a row has its pixels from x = 64·strip on. Each row has room for a clear pixel
// past its end.
internal data Rows { strips: Size, count: Size, words: List<u64> }

internal fn strip_count(width: Int) -> Int { width / 64 + 1 }

internal fn Rows.new(bitmap: Bitmap, band: Int) -> Rows {
  Rows.unpack(bitmap.words(band), bitmap.width, bitmap.rows_in(band))
}

// Copies the words of a band that has `count` rows.
internal simd fn Rows.unpack(band: [u64], width: Side, count: Size) -> Rows {
  strips = strip_count(width)
  var words = List.filled(count * strips, u64(0))
  if band.is_empty() { return Rows { strips, count, words } }
  for y in 0..count {
    edit row = words.chunk(y, strips)
    copy_bits(band, y * width, edit row[..strips - 1])
    if width % 64 != 0 {
      last = bits_from(band, y * width + 64 * (strips - 1))
      row[strips - 1] = last & ((u64(1) << (width % 64)) - 1)
    }
  }

  Rows { strips, count, words }
}

// Fills `to` with the bits of `from` that begin at bit `start`.
inline fn copy_bits(from: [u64], start: Int, edit to: [u64]) {
  (index, shift) = (start >> 6, start & 63)
  if shift == 0 {
    to.copy_from(from[index..index + to.size])
  } else {
    source = from[index..index + to.size + 1]
    for i in 0..to.size {
      to[i] = (source[i] >> shift) | (source[i + 1] <<% (64 - shift))
    }
  }
}

// Returns the pixels as a band of a bitmap, in runs unless those would take more room than bits.
internal simd fn Rows.to_band(self, width: Side) -> Band {
  // A bit changes where a run begins or ends. The clear pixel past each row ends its last run.
  words = @words[..]
  if words.all(word => word == 0) { return :blank }
  var changes = List.filled_by(words.size, i => words[i] ^ (words[i] <<% 1))
  for i in 1..words.size { changes[i] ^= words[i - 1] >> 63 }

  used = used_words(changes)
  edge_count = used.sum(i => changes[i].count_ones())
  if 32 * edge_count + 64 * @count > width * @count { return Band.of(@pack(width)) }

  var edges = List.filled(edge_count + 2, u32(0)), starts = List.filled(@count + 1, edge_count)
  var found = 0, y = 0, row_end = 0
  for i in used {
    while i >= row_end {
      starts[y] = found
      (y, row_end) = (y + 1, row_end + @strips)
    }

    x = 64 * (i + @strips - row_end)
    var rest = changes[i]
    while rest != 0 {
      decreases rest

      edit pair = edges[found..found + 2]
      found += min(rest.count_ones(), 2)
      for k in 0..2 {
        pair[k] = u32(x + masks.first_set_bit(rest))
        rest = masks.clear_first_set_bit(rest)
      }
    }
  }

  edges.truncate(edge_count)
  var count = 0
  for i in 0..edges.size / 2 { count += Int(edges[2 * i + 1]) - Int(edges[2 * i]) }
  :runs(Runs { width, edges, starts, count })
}

simd fn Rows.pack(self, width: Side) -> List<u64> {
  var words = List.filled(words_for(@count * width), u64(0))
  for y in 0..@count {
    row = @words.chunk(y, @strips)
    (index, shift) = ((y * width) >> 6, (y * width) & 63)
    edit part = words[index..min(index + row.size, words.size)]
    part[0] |= row[0] <<% shift
    for i in 1..part.size {
      part[i] = (row[i] <<% shift) | ((row[i - 1] >> 1) >> (63 - shift))
    }

    if index + row.size < words.size {
      words[index + row.size] = (row[row.size - 1] >> 1) >> (63 - shift)
    }
  }

  words
}
