// Reading and writing bits in a list of words. Bit `at` is bit `at % 64` of word `at / 64`.

import masks

internal fn words_for(bits: Int) -> Int { (bits + 63) / 64 }

internal inline fn has_bit(word: u64, k: Int) -> Bool { ((word >> k) & 1) != 0 }

// Returns the 64 bits that begin at any bit `at`. Those past the last word are clear.
internal inline fn bits_from(words: [u64], at: Int) -> u64 {
  (index, shift) = (at >> 6, at & 63)
  low = words[index] >> shift
  if shift == 0 or index + 1 == words.size {
    low
  } else {
    low | (words[index + 1] <<% (64 - shift))
  }
}

// Calls `visit(from, to)` for each run `from..to` of set bits within `start..end`, in order.
internal inline fn each_run(words: [u64], start: Int, end: Int, visit: fn(Int, Int)) {
  var from = find_bit(words, true, start, end)
  while from < end {
    decreases end - from

    to = find_bit(words, false, from + 1, end)
    visit(from, to)
    from = find_bit(words, true, to, end)
  }
}

// Returns the first bit in `start..end` that has this value, or else `end`.
inline fn find_bit(words: [u64], value: Bool, start: Int, end: Int) -> Int {
  claim min(start, end) <= result <= end

  var at = start
  while at < end {
    word = if value { words[at >> 6] } else { ~words[at >> 6] }
    found = word >> (at & 63)
    if found != 0 { return min(at + found.trailing_zeros(), end) }
    at = (at | 63) + 1
  }

  end
}

// Replaces each word that holds any of the bits `from..to` by `change(word, those bits)`.
internal inline fn change_run(edit words: [u64], from: Int, to: Int, change: fn(u64, u64) -> u64) {
  require 0 <= from < to

  var index = from >> 6, bits = u64.max_value() <<% (from & 63)
  while index < (to - 1) >> 6 {
    words[index] = change(words[index], bits)
    (index, bits) = (index + 1, u64.max_value())
  }

  words[index] = change(words[index], bits & (u64.max_value() >> (-to & 63)))
}

// Returns the position of each bit that's set, in order.
internal simd fn set_bits(words: [u64]) -> List<Int> {
  // Eight are written at a time, so that the loop's length is easier to predict.
  var positions = List.filled(words.sum(word => word.count_ones()) + 8, 0), count = 0
  for i, word in words {
    var rest = word
    while rest != 0 {
      decreases rest

      edit part = positions[count..count + 8]
      count += min(rest.count_ones(), 8)
      for k in 0..8 {
        part[k] = 64 * i + masks.first_set_bit(rest)
        rest = masks.clear_first_set_bit(rest)
      }
    }
  }

  positions.truncate(count)
  positions
}

// Returns the index of each word that has a bit set, in order.
internal simd fn used_words(words: [u64]) -> List<Int> {
  var used = List.filled(words_for(words.size), u64(0))
  whole = words.size / 64
  for i in 0..whole {
    part = words.chunk(i, 64)
    used[i] = masks.bitmask_x64(k => part[k] != 0)
  }

  for k, word in words[64 * whole..] { used[whole] |= u64(Int(word != 0)) << k }
  set_bits(used)
}
