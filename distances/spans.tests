import random

test "every root is exact, up to 255" {
  for start in 0..70_000 by 16 {
    var squares = [u32(0); 16]
    for k in 0..16 { squares[k] = u32(start + k) }
    for k, root in roots(squares) { expect root == min(squares[k].isqrt(), 255) }
  }
}

test "the spans pick the same pixels as reading every distance" (seed: u32) {
  var rng = random.new(seed)
  limit = [0, 1, 24, 25, 65_024, 65_025, 65_535, 65_536, 4_000_000_000][rng.below(9)]
  words = List.filled_by(1 + rng.below(40), _ => u64(rng.below(3)))
  blocks = List.filled_by(4 * words.size, _ => max(0, limit + rng.below(1500) - 1000))
  spread = [2, 30, 1000][rng.below(3)]
  distances = List.filled_by(64 * words.size, at => {
    if words[at / 64] == 0 { u32(0) } else { u32(blocks[at / 16] + rng.below(spread)) }
  })

  farther = Spans.new(words, distances).farther_than(distances, u32(limit))
  for at, distance in distances {
    is_set = not farther.is_empty() and ((farther[at / 64] >> (at % 64)) & 1) == 1
    expect is_set == (distance > limit)
  }
}
