// A working copy of one band of a bitmap, in which each row begins on a word.

import masks
import ./band { Band, Runs }
import ./bitmap { Bitmap, Side }
import ./bits { bits_from, used_words, words_for }

// Word `strip` of a row has its pixels from x = 64·strip on. Each row has room for a clear pixel
// past its end.
internal data Rows { strips: Size, count: Size, words: List<u64> }

internal fn strip_count(width: Int) -> Int { width / 64 + 1 }

internal fn Rows.new(bitmap: Bitmap, band: Int) -> Rows {
  Rows.unpack(bitmap.words(band), bitmap.width, bitmap.rows_in(band))
}

// Copies the words of a band that has `count` rows.
internal simd fn Rows.unpack(band: [u64], width: Side, count: Size) -> Rows {
  strips = strip_count(width)
  var words = List.filled(count * strips, u64(0))
  if band.is_empty() { return Rows { strips, count, words } }
  for y in 0..count {
    (index, shift) = ((y * width) >> 6, (y * width) & 63)

    // Eight words are copied at a time. What spills into the next row is written again.
    padded = strips.round_up(8)
    if index + padded < band.size and y * strips + padded <= words.size {
      from = band[index..][..padded + 1]
      edit to = words[y * strips..][..padded]
      for at in 0..padded by 8 {
        part = from[at..at + 9]
        var row = [u64(0); 8]
        for k in 0..8 {
          row[k] = (part[k] >> shift) | ((part[k + 1] <<% 1) <<% (63 - shift))
        }

        to[at..at + 8].copy_from(row)
      }
    } else {
      for strip in 0..words_for(width) {
        words[y * strips + strip] = bits_from(band, y * width + 64 * strip)
      }
    }

    words[(y + 1) * strips - 1] &= (u64(1) << (width & 63)) - 1
  }

  Rows { strips, count, words }
}

// Returns the words to keep while other bands are worked on. Narrow rows are packed, since their
// padding could take more room than their distances do.
internal fn Rows.stow(take self, width: Side) -> List<u64> {
  if @strips == 1 { @pack(width) } else { take @words }
}

internal fn Rows.unstow(take words: List<u64>, width: Side, count: Size) -> Rows {
  strips = strip_count(width)
  if strips == 1 { Rows.unpack(words, width, count) } else { Rows { strips, count, words } }
}

// Returns the pixels as a band of a bitmap, in runs unless those would take more room than bits.
internal simd fn Rows.to_band(self, width: Side) -> Band {
  words = @words[..]
  used = used_words(words)
  if used.is_empty() { return :blank }

  var runs = 0, count = 0
  for i in used {
    runs += firsts(words, i).count_ones()
    count += words[i].count_ones()
  }

  if 64 * (runs + @count) > width * @count { return :bits(@pack(width)) }

  var edges = List.filled(2 * runs + 2, u32(0)), starts = List.filled(@count + 1, 2 * runs)
  var begun = 0, ended = 0, y = 0, row_end = 0
  for i in used {
    while i >= row_end {
      starts[y] = 2 * begun
      (y, row_end) = (y + 1, row_end + @strips)
    }

    // Each pass writes both edges, even if only one is left. A later word then writes the other.
    x = 64 * (i + @strips - row_end)
    var first = firsts(words, i), last = lasts(words, i)
    while (first | last) != 0 {
      decreases first + last

      edges[2 * begun] = u32(x + masks.first_set_bit(first))
      edges[2 * ended + 1] = u32(x + masks.first_set_bit(last) + 1)
      (begun, ended) = (begun + Int(first != 0), ended + Int(last != 0))
      (first, last) = (masks.clear_first_set_bit(first), masks.clear_first_set_bit(last))
    }
  }

  edges.truncate(2 * runs)
  :runs(Runs { width, edges, starts, count })
}

// Returns the pixels of word i that are the first of a run. The clear pixel past each row keeps its
// runs apart from the next row's.
inline fn firsts(words: [u64], i: Int) -> u64 {
  before = if i > 0 { words[i - 1] } else { 0 }
  words[i] & ~((words[i] <<% 1) | (before >> 63))
}

inline fn lasts(words: [u64], i: Int) -> u64 {
  after = if i + 1 < words.size { words[i + 1] } else { 0 }
  words[i] & ~((words[i] >> 1) | (after <<% 63))
}

// Returns the pixels with no padding between the rows.
simd fn Rows.pack(self, width: Side) -> List<u64> {
  var words = List.filled(words_for(@count * width), u64(0))
  for y in 0..@count {
    row = @words.chunk(y, @strips)
    (index, shift) = ((y * width) >> 6, (y * width) & 63)
    edit part = words[index..min(index + row.size, words.size)]
    part[0] |= row[0] <<% shift
    for i in 1..part.size {
      part[i] = (row[i] <<% shift) | ((row[i - 1] >> 1) >> (63 - shift))
    }

    if index + row.size < words.size {
      words[index + row.size] = (row[row.size - 1] >> 1) >> (63 - shift)
    }
  }

  words
}
