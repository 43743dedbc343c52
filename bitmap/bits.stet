// Reading and writing bits in a list of words. Bit `at` is bit `at % 64` of word `at / 64`.

part of bitmap

// Whether bit `at` is set. No bit outside the words is.
internal spec fn bit_at(words: [u64], at: Int) -> Bool {
  0 <= at < 64 * words.size and has_bit(words[at / 64], at % 64)
}

proof fn bits_settle_word(a: u64, b: u64) {
  require every k in 0..64 { has_bit(a, k) == has_bit(b, k) }
  claim a == b by bits
}

internal fn words_for(bits: Size) -> Int { (bits + 63) / 64 }

internal inline fn is_bit_set(word: u64, k: masks.Lane64) -> Bool {
  claim result == has_bit(word, k)

  ((word >> k) & 1) != 0
}

// Returns the 64 bits that begin at any bit `at`. Those past the last word are clear.
internal inline fn bits_from(words: [u64], at: Int) -> u64 {
  proved require 0 <= at < 64 * words.size
  claim every k in 0..64 { has_bit(result, k) == bit_at(words, at + k) }

  (index, shift) = (at >> 6, at & 63)
  low = words[index] >> shift
  if shift == 0 or index + 1 == words.size {
    low
  } else {
    low | (words[index + 1] <<% (64 - shift))
  }
}

// Returns the first bit in `start..end` that has this value, or else `end`.
internal inline fn find_bit(words: [u64], value: Bool, start: Int, end: Int) -> Int {
  proved require 0 <= start <= end <= 64 * words.size
  claim start <= result <= end
  claim result == end or bit_at(words, result) == value
  claim every at in start..result { bit_at(words, at) != value }

  var at = start
  while at < end {
    invariant start <= at
      and every before in start..at { before >= end or bit_at(words, before) != value }

    word = if value { words[at >> 6] } else { ~words[at >> 6] }
    found = word >> (at & 63)
    if found != 0 { return min(at + found.trailing_zeros(), end) }
    at = (at | 63) + 1
  }

  end
}

// Sets or clears the bits `from..to`.
internal inline fn fill_bits(edit words: [u64], from: Int, to: Int, value: Bool) {
  proved require 0 <= from < to <= 64 * words.size
  claim every at: Int {
    bit_at(words, at) == if from <= at < to { value } else { bit_at(old words, at) }
  }

  var index = from >> 6, bits = u64.max_value() <<% (from & 63)
  while index < (to - 1) >> 6 {
    invariant every k in 0..64 { has_bit(bits, k) == (from <= 64 * index + k) }
    invariant every at: Int {
      bit_at(words, at) == if from <= at < 64 * index { value } else { bit_at(old words, at) }
    }

    words[index] = filled(words[index], bits, value)
    (index, bits) = (index + 1, u64.max_value())
  }

  words[index] = filled(words[index], bits & (u64.max_value() >> (-to & 63)), value)
}

inline fn filled(word: u64, bits: u64, value: Bool) -> u64 {
  claim every k in 0..64 {
    has_bit(result, k) == if has_bit(bits, k) { value } else { has_bit(word, k) }
  }

  if value { word | bits } else { word & ~bits }
}

// `positions` has each bit that's set before `end`, in order, and no other.
spec fn lists_bits(positions: [Int], words: [u64], end: Int) -> Bool {
  (every i in 0..positions.size { positions[i] < end and bit_at(words, positions[i]) })
    and (every j in 0..positions.size {
      every i in 0..j { positions[i] < positions[j] }
    })
    and (every at in 0..end {
      if bit_at(words, at) { positions.has(at) }
    })
}

// Returns the position of each bit that's set, in order.
internal simd fn set_bits(words: [u64]) -> List<Int> {
  proved require words.size <= 1 << 40
  claim lists_bits(result, words, 64 * words.size)

  // Eight are written at a time, so that the loop's length is easier to predict.
  var positions = List.filled(words.sum(word => word.count_ones()) + 8, 0), count = 0
  for i, word in words {
    invariant count == words[..i].sum(each => each.count_ones())
    invariant lists_bits(positions[..count], words, 64 * i)

    var rest = word
    while rest != 0 {
      invariant 0 <= count
        and count + rest.count_ones() == words[..i + 1].sum(each => each.count_ones())
      invariant lists_bits(positions[..count], words, 64 * i + masks.first_set_bit(rest))
      invariant is_rest_of(rest, word)
      decreases rest

      spec start = count
      spec left = rest.count_ones()
      edit part = positions[count..count + 8]
      count += min(rest.count_ones(), 8)
      for k in 0..8 {
        invariant rest.count_ones() == max(left - k, 0) and is_rest_of(rest, word)
        invariant lists_bits(
          positions[..start + min(k, left)],
          words,
          64 * i + masks.first_set_bit(rest),
        )

        spec before = positions[..start + min(k, left)]
        proof next_is_listed(before, words, i, rest)
        part[k] = 64 * i + masks.first_set_bit(rest)
        prove positions[..start + min(k + 1, left)]
          == if rest == 0 { before } else { before + [64 * i + masks.first_set_bit(rest)] }
        rest = masks.clear_first_set_bit(rest)
      }
    }
  }

  positions.truncate(count)
  positions
}

// `rest` is what's left of `word` after clearing some of its first bits.
internal spec fn is_rest_of(rest: u64, word: u64) -> Bool {
  every k in 0..64 {
    has_bit(rest, k) == (has_bit(word, k) and k >= masks.first_set_bit(rest))
  }
}

// `used` has the index of each word that has a bit set, in order.
spec fn lists_used(used: [Int], words: [u64]) -> Bool {
  (every i in 0..used.size { 0 <= used[i] < words.size })
    and (every j in 0..used.size {
      every i in 0..j { used[i] < used[j] }
    })
    and (every i in 0..words.size { words[i] == 0 or used.has(i) })
}

// Returns the index of each word that has a bit set, in order.
simd fn used_words(words: [u64]) -> List<Int> {
  proved require words.size <= 1 << 40
  claim lists_used(result, words)

  var used = List.filled(words_for(words.size), u64(0))
  whole = words.size / 64
  for i in 0..whole {
    invariant every at: Int { bit_at(used, at) == (0 <= at < 64 * i and words[at] != 0) }

    part = words.chunk(i, 64)
    used[i] = masks.bitmask_x64(k => part[k] != 0)
  }

  for k, word in words[64 * whole..] {
    invariant every at: Int {
      bit_at(used, at) == (0 <= at < 64 * whole + k and words[at] != 0)
    }

    used[whole] |= u64(Int(word != 0)) << k
  }

  set_bits(used)
}

proof fn next_is_listed(positions: [Int], words: [u64], i: Int, rest: u64) {
  spec at = 64 * i + masks.first_set_bit(rest)
  spec next = masks.clear_first_set_bit(rest)

  require 0 <= i < words.size, is_rest_of(rest, words[i]), lists_bits(positions, words, at)

  claim is_rest_of(next, words[i]) and next.count_ones() == max(rest.count_ones() - 1, 0)
  claim rest == 0 or lists_bits(positions + [at], words, 64 * i + masks.first_set_bit(next))
}
