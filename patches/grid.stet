// A number for each pixel of a bitmap, which is 0 until it's set. It takes memory only near the
// pixels that are set.

part of patches

const block_size = 256

type Value = Int where it >= 0

// The pixels are in reading order, in blocks. Block b is chunk `slots[b]` of the values. Those in
// which nothing is set all share chunk 0, so reading one needs no test.
type Grid { width: Side, height: Side, slots: List<Size>, values: List<Value> }
  claim @width * @height <= block_size * @slots.size and @width * @height <= 1 << 48
  claim @values.size % block_size == 0 and @values.size >= block_size
  claim every i in 0..block_size { @values[i] == 0 }
  claim every b in 0..@slots.size {
    @slots[b] < @values.size / block_size
      and every a in 0..@slots.size { a == b or @slots[a] != @slots[b] or @slots[b] == 0 }
  }

// What a pixel holds, which is 0 outside the bitmap. `get` is proved to agree with this.
spec fn Grid.at(self, x: Int, y: Int) -> Int {
  opaque

  claim 0 <= result <= Int.max_value()
  claim result == 0 or 0 <= x < @width and 0 <= y < @height

  if not (0 <= x < @width and 0 <= y < @height) { return 0 }
  at = y * @width + x
  @values[@slots[at / block_size] * block_size + at % block_size]
}

spec fn Grid.total(self) -> Int {
  opaque

  claim result >= 0

  @values.sum()
}

// How many pixels hold this value, if it isn't 0.
spec fn Grid.count_of(self, value: Int) -> Int {
  opaque

  claim 0 <= result <= 1 << 56

  @values.count(each => each == value)
}

fn Grid.new(bitmap: Bitmap) -> Grid {
  claim result.width == bitmap.width and result.height == bitmap.height
  claim every x: Int {
    every y: Int { result.at(x, y) == 0 }
  }

  (width, height) = (bitmap.width, bitmap.height)
  slots = List<Size>.filled((width * height).ceil_div(block_size), 0)
  Grid { width, height, slots, values: List.filled(block_size, 0) }
}

inline fn Grid.get(self, x: Int, y: Int) -> Int {
  claim result == @at(x, y)

  if not (0 <= x < @width and 0 <= y < @height) { return 0 }
  at = y * @width + x
  @values[@slots[at / block_size] * block_size + at % block_size]
}

inline fn Grid.set(edit self, x: Int, y: Int, value: Value) {
  proved require 0 <= x < @width and 0 <= y < @height
  claim @width == old @width and @height == old @height
  claim every u: Int {
    every v: Int {
      @at(u, v) == if u == x and v == y { value } else { (old self).at(u, v) }
    }
  } by {
    prove if 0 <= u < @width and v * @width + u == y * @width + x { u == x and v == y }
  }

  claim @total() == (old self).total() - (old self).at(x, y) + value
  claim every other: Int {
    other == 0
      or @count_of(other)
        == (old self).count_of(other) - Int((old self).at(x, y) == other) + Int(value == other)
  }

  at = y * @width + x
  if @slots[at / block_size] == 0 {
    @slots[at / block_size] = @values.size / block_size
    @values.grow_by(block_size, 0)
  }

  @values[@slots[at / block_size] * block_size + at % block_size] = value
}
