// The span of the distances in each block of 16 pixels, which is a cache line of them. A cutter
// only has to read the distances of the few blocks whose span has its radius in it.

import masks
import ./bits { set_bits }

// The least and greatest distance in each of a band's blocks, in whole pixels and at most 255.
// Blocks past the band's end, up to a multiple of 64, are clear.
internal data Spans { least: List<u8> = [], most: List<u8> = [] }

// Returns the spans of a band that has these words, and 64 squared distances for each.
internal simd fn Spans.new(words: [u64], distances: [u32]) -> Spans {
  require distances.size == 64 * words.size

  blocks = (4 * words.size).round_up(64)
  var least = List.filled(blocks, u8(0)), most = List.filled(blocks, u8(0))

  // Four words that aren't blank are taken at a time, so the list of them is padded with word 0.
  var used = List.filled(words.size + 4, 0), count = 0
  for i, word in words {
    used[count] = i
    count += Int(word != 0)
  }

  for at in 0..count by 4 {
    four = used[at..at + 4]
    var low = [[u32(0); 16]; 8], high = [[u32(0); 16]; 8]
    for w in 0..4 {
      part = distances.chunk(four[w], 64)
      for half in 0..2 {
        var left = [u32(0); 16], right = [u32(0); 16]
        for k in 0..16 {
          (left[k], right[k]) = (part[32 * half + k], part[32 * half + 16 + k])
        }

        low[2 * w + half] = halve(left, right, (a, b) => min(a, b))
        high[2 * w + half] = halve(left, right, (a, b) => max(a, b))
      }
    }

    lows = roots(fold(low, (a, b) => min(a, b)))
    highs = roots(fold(high, (a, b) => max(a, b)))
    for w in 0..4 {
      least.chunk(four[w], 4).copy_from(lows[4 * w..4 * w + 4])
      most.chunk(four[w], 4).copy_from(highs[4 * w..4 * w + 4])
    }
  }

  Spans { least, most }
}

// Combines each pair of neighbours, among the lanes of both vectors.
inline fn halve(left: [u32; 16], right: [u32; 16], combine: fn(u32, u32) -> u32) -> [u32; 16] {
  var even = [u32(0); 16], odd = [u32(0); 16]
  for k in 0..16 {
    even[k] = if k < 8 { left[(2 * k) & 15] } else { right[(2 * k) & 15] }
  }

  for k in 0..16 {
    odd[k] = if k < 8 { left[(2 * k + 1) & 15] } else { right[(2 * k + 1) & 15] }
  }

  for k in 0..16 { even[k] = combine(even[k], odd[k]) }
  even
}

// Combines each group of 8 lanes.
inline fn fold(vectors: [[u32; 16]; 8], combine: fn(u32, u32) -> u32) -> [u32; 16] {
  var rest = [[u32(0); 16]; 4]
  for i in 0..4 { rest[i] = halve(vectors[2 * i], vectors[2 * i + 1], combine) }
  halve(halve(rest[0], rest[1], combine), halve(rest[2], rest[3], combine), combine)
}

// An F32 has enough bits to give the whole square root of a u16 exactly.
inline fn roots(squares: [u32; 16]) -> [u8; 16] {
  var roots = [u8(0); 16]
  for k in 0..16 {
    roots[k] = u8(F32(i32(min(squares[k], 65_535))).sqrt().to_int_clamped(0, 255))
  }

  roots
}

// Returns words with a bit for each of the band's squared distances that's more than `limit`.
internal simd fn Spans.farther_than(self, distances: [u32], limit: u32) -> List<u64> {
  root = u8(min(limit.isqrt(), 255))
  if not @most.any(most => most >= root) { return [] }

  var words = List.filled(@least.size / 4, u64(0)), unsure = List.filled(@least.size / 64, u64(0))
  for group, edit blocks in unsure {
    (least, most) = (@least.chunk(group, 64), @most.chunk(group, 64))
    farther = masks.bitmask_x64(k => least[k] > root)
    blocks = masks.bitmask_x64(k => most[k] >= max(root, 1)) & ~farther
    edit part = words.chunk(group, 16)
    for k in 0..16 {
      bits = farther >> (4 * k)
      for block in 0..4 {
        part[k] |= if (bits & (1 << block)) != 0 { u64(0xffff) << (16 * block) } else { 0 }
      }
    }
  }

  blocks = set_bits(unsure)
  for i, block in blocks {
    distances.prefetch(16 * Int(blocks[min(i + 24, blocks.size - 1)]))
    part = distances.chunk(block, 16)
    words[block >> 2] |= u64(masks.bitmask_x16(k => part[k] > limit)) << (16 * (Int(block) & 3))
  }

  words.truncate(distances.size / 64)
  words
}
