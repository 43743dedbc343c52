// The span of the distances in each block of 16 pixels, which is a cache line of them. A cutter
// only has to read the distances of the few blocks whose span has its radius in it.

part of distances

// The least and greatest distance in each of a band's blocks, in whole pixels and at most 255.
// Blocks past the band's end, up to a multiple of 64, are clear.
data Spans { least: List<u8> = [], most: List<u8> = [] }

// The whole square root, up to 255.
spec fn root_of(squared: u32) -> Int {
  opaque

  claim 0 <= result <= 255 and (result == 0) == (squared == 0)

  min(squared.isqrt(), 255)
}

spec fn has_span(least: [u8], most: [u8], distances: [u32], at: Int) -> Bool {
  0 <= at < distances.size
    and at / 16 < least.size == most.size
    and least[at / 16] <= root_of(distances[at]) <= most[at / 16]
}

// The blocks of a word have their spans.
spec fn has_spans(least: [u8], most: [u8], distances: [u32], word: Int) -> Bool {
  every at in 64 * word..64 * word + 64 { has_span(least, most, distances, at) }
}

spec fn Spans.are_of(self, distances: [u32]) -> Bool {
  @least.size == @most.size
    and distances.size % 64 == 0
    and if @least.size == 0 {
      every at in 0..distances.size { distances[at] == 0 }
    } else {
      @least.size == (distances.size + 1023) / 1024 * 64
        and (every at in 0..distances.size { has_span(@least, @most, distances, at) })
        and every block in distances.size / 16..@most.size { @most[block] == 0 }
    }
}

// Returns the spans of a band that has these words, and 64 squared distances for each.
simd fn Spans.new(words: [u64], distances: [u32]) -> Spans {
  require distances.size == 64 * words.size
  proved require every at in 0..distances.size { words[at / 64] != 0 or distances[at] == 0 }
  claim result.are_of(distances)

  blocks = (4 * words.size).round_up(64)
  var least = List.filled(blocks, u8(0)), most = List.filled(blocks, u8(0))

  // Four words that aren't blank are taken at a time, so the list of them is padded with word 0.
  var used = List.filled(words.size + 4, 0), count = 0
  for i, word in words {
    invariant 0 <= count <= i and every j in 0..used.size { 0 <= used[j] <= max(i - 1, 0) }
    invariant every w in 0..i { words[w] == 0 or used[..count].has(w) }

    spec before = used[..count]
    used[count] = i
    count += Int(word != 0)
    prove used[..count] == if word != 0 { before + [i] } else { before }
  }

  for at in 0..count by 4 {
    invariant every w in 0..words.size { words[w] != 0 or has_spans(least, most, distances, w) }
    invariant every j in 0..min(at, count) { has_spans(least, most, distances, used[j]) }
    invariant every block in 4 * words.size..blocks { most[block] == 0 }

    add_spans(used[at..at + 4], distances, edit least, edit most)
  }

  Spans { least, most }
}

// Writes the spans of four words' blocks.
inline fn add_spans(four: [Int], distances: [u32], edit least: [u8], edit most: [u8]) {
  proved require four.size == 4 and least.size == most.size and distances.size <= 16 * most.size
  proved require every w in 0..4 { 0 <= four[w] and 64 * four[w] + 64 <= distances.size }
  claim every w in 0..4 { has_spans(least, most, distances, four[w]) }
  claim every block in 0..most.size {
    four.has(block / 4) or least[block] == (old least)[block] and most[block] == (old most)[block]
  }

  var low = [[u32(0); 16]; 8], high = [[u32(0); 16]; 8]
  for w in 0..4 {
    invariant every v in 0..2 * w {
      are_halved(low[v], high[v], distances, 64 * four[v / 2] + 32 * (v % 2))
    }

    part = distances.chunk(four[w], 64)
    for half in 0..2 {
      invariant every v in 0..2 * w + half {
        are_halved(low[v], high[v], distances, 64 * four[v / 2] + 32 * (v % 2))
      }

      var left = [u32(0); 16], right = [u32(0); 16]
      for k in 0..16 {
        (left[k], right[k]) = (part[32 * half + k], part[32 * half + 16 + k])
      }

      low[2 * w + half] = halve(left, right, :least)
      high[2 * w + half] = halve(left, right, :most)
      prove are_halved(low[2 * w + half], high[2 * w + half], distances, 64 * four[w] + 32 * half)
    }
  }

  (least_squares, most_squares) = (fold(low, :least), fold(high, :most))
  (lows, highs) = (roots(least_squares), roots(most_squares))
  prove every w in 0..4 {
    every i in 0..64 {
      lows[4 * w + i / 16] <= root_of(distances[64 * four[w] + i]) <= highs[4 * w + i / 16]
    }
  } by {
    (v, distance) = (2 * w + i / 32, distances[64 * four[w] + i])
    prove are_halved(low[v], high[v], distances, 64 * four[w] + 32 * (i / 32))
    roots_grow(least_squares[4 * w + i / 16], distance)
    roots_grow(distance, most_squares[4 * w + i / 16])
  }

  for w in 0..4 {
    invariant every done in 0..w { has_spans(least, most, distances, four[done]) }
    invariant every block in 0..most.size {
      four.has(block / 4) or least[block] == (old least)[block] and most[block] == (old most)[block]
    }

    least.chunk(four[w], 4).copy_from(lows[4 * w..4 * w + 4])
    most.chunk(four[w], 4).copy_from(highs[4 * w..4 * w + 4])
  }
}

// Which end of a span is wanted.
type End = least | most

spec fn End.bounds(self, bound: u32, value: u32) -> Bool {
  if self is :least { bound <= value } else { bound >= value }
}

// Each lane of `low` and `high` bounds a pair of the 32 distances from `start` on.
spec fn are_halved(low: [u32; 16], high: [u32; 16], distances: [u32], start: Int) -> Bool {
  0 <= start <= distances.size - 32 and every at in start..start + 32 {
    low[(at - start) / 2] <= distances[at] <= high[(at - start) / 2]
  }
}

// Combines each pair of neighbours, among the lanes of both vectors.
inline fn halve(left: [u32; 16], right: [u32; 16], end: End) -> [u32; 16] {
  claim every k in 0..16 {
    end.bounds(result[k / 2], left[k]) and end.bounds(result[8 + k / 2], right[k])
  }

  var even = [u32(0); 16], odd = [u32(0); 16]
  for k in 0..16 {
    even[k] = if k < 8 { left[(2 * k) & 15] } else { right[(2 * k) & 15] }
  }

  for k in 0..16 {
    odd[k] = if k < 8 { left[(2 * k + 1) & 15] } else { right[(2 * k + 1) & 15] }
  }

  for k in 0..16 {
    even[k] = if end is :least { min(even[k], odd[k]) } else { max(even[k], odd[k]) }
  }

  even
}

// Combines each group of 8 lanes.
inline fn fold(vectors: [[u32; 16]; 8], end: End) -> [u32; 16] {
  claim every v in 0..8 {
    every k in 0..16 { end.bounds(result[2 * v + k / 8], vectors[v][k]) }
  }

  var rest = [[u32(0); 16]; 4]
  for i in 0..4 {
    invariant every v in 0..2 * i {
      every k in 0..16 { end.bounds(rest[v / 2][8 * (v % 2) + k / 2], vectors[v][k]) }
    }

    rest[i] = halve(vectors[2 * i], vectors[2 * i + 1], end)
  }

  halve(halve(rest[0], rest[1], end), halve(rest[2], rest[3], end), end)
}

inline fn roots(squares: [u32; 16]) -> [u8; 16] {
  claim every k in 0..16 { result[k] == root_of(squares[k]) }

  var roots = [u8(0); 16]
  for k in 0..16 { roots[k] = float_root(min(squares[k], 65_535)) }

  roots
}

// Adding a half keeps the root well away from a whole number, so rounding can't carry it across.
inline fn float_root(squared: u32) -> u8 {
  require squared <= 65_535
  claim result * result <= squared < (result + 1) * (result + 1)

  root = (F32(i32(squared)) + 0.5).sqrt()
  prove (F64(root) * F64(root) - F64(squared) - 0.5).abs() <= 0.1
  u8(root.to_int_clamped(0, 255))
}

proof fn roots_grow(a: u32, b: u32) {
  require a <= b
  claim root_of(a) <= root_of(b)
}

// Returns words with a bit for each of the band's squared distances that's more than `limit`.
simd fn Spans.farther_than(self, distances: [u32], limit: u32) -> List<u64> {
  proved require @are_of(distances) and distances.size <= 1 << 40
  claim result.is_empty() or 64 * result.size == distances.size
  claim every at in 0..distances.size { bit_at(result, at) == (distances[at] > limit) }

  root = u8(min(limit.isqrt(), 255))
  proof @settle(distances, limit)

  if not @most.any(most => most >= root) { return [] }

  var words = List.filled(@least.size / 4, u64(0)), unsure = List.filled(@least.size / 64, u64(0))
  for group in 0..unsure.size {
    invariant every block in 0..64 * group {
      bit_at(unsure, block) == (@least[block] <= root and @most[block] >= max(root, 1))
    }

    invariant every at in 0..1024 * group { bit_at(words, at) == (@least[at / 16] > root) }

    (least, most) = (@least.chunk(group, 64), @most.chunk(group, 64))
    farther = masks.bitmask_x64(k => least[k] > root)
    unsure[group] = masks.bitmask_x64(k => most[k] >= max(root, 1)) & ~farther
    edit part = words.chunk(group, 16)
    for k in 0..16 { part[k] = whole_blocks(farther >> (4 * k)) }
    prove every at in 1024 * group..1024 * group + 1024 {
      bit_at(words, at) == has_bit(farther, at / 16 - 64 * group)
    }
  }

  blocks = set_bits(unsure)
  for i, block in blocks {
    invariant every at in 0..distances.size {
      bit_at(words, at)
        == (@least[at / 16] > root or blocks[..i].has(at / 16) and distances[at] > limit)
    }

    distances.prefetch(16 * blocks[min(i + 24, blocks.size - 1)])
    part = distances.chunk(block, 16)
    add_block(block, masks.bitmask_x16(k => part[k] > limit), edit words)
  }

  words.truncate(distances.size / 64)
  words
}

// Returns a word with all of a block's pixels set, for each of the first four bits that's set.
inline fn whole_blocks(bits: u64) -> u64 {
  claim every k in 0..64 { has_bit(result, k) == has_bit(bits, k / 16) }

  var word = u64(0)
  for block in 0..4 {
    word |= if (bits & (1 << block)) != 0 { u64(0xffff) << (16 * block) } else { 0 }
  }

  word
}

inline fn add_block(block: Int, pixels: u16, edit words: [u64]) {
  proved require 0 <= block < 4 * words.size
  claim every at in 0..64 * words.size {
    bit_at(words, at) == (bit_at(old words, at) or at / 16 == block and has_bit(pixels, at % 16))
  }

  words[block >> 2] |= u64(pixels) << (16 * (block & 3))
}

// A block whose span is all on one side of the limit's root needn't be read.
proof fn Spans.settle(self, distances: [u32], limit: u32) {
  require @are_of(distances)
  claim @least.size == 0 or every at in 0..distances.size {
    if distances[at] > limit {
      @most[at / 16] >= max(root_of(limit), 1)
    } else {
      @least[at / 16] <= root_of(limit)
    }
  }
}
