// A number for each pixel of a bitmap, which is 0 until it's set. It takes memory only near the
// pixels that are set.

import ./bitmap { Bitmap, Side }

const block_size = 256

// The pixels are in reading order, in blocks. Block b is chunk `slots[b]` of the values. Those in
// which nothing is set all share chunk 0, so reading one needs no test.
internal type Grid { width: Side, height: Side, slots: List<Size>, values: List<Int> }

internal fn Grid.new(bitmap: Bitmap) -> Grid {
  (width, height) = (bitmap.width, bitmap.height)
  slots = List<Size>.filled((width * height).ceil_div(block_size), 0)
  Grid { width, height, slots, values: List.filled(block_size, 0) }
}

// It's 0 outside the bitmap.
internal inline fn Grid.get(self, x: Int, y: Int) -> Int {
  if not (0 <= x < @width and 0 <= y < @height) { return 0 }

  at = y * @width + x
  @values[@slots[at / block_size] * block_size + at % block_size]
}

internal inline fn Grid.set(edit self, x: Int, y: Int, value: Int) {
  proved require 0 <= x < @width and 0 <= y < @height

  at = y * @width + x
  if @slots[at / block_size] == 0 {
    @slots[at / block_size] = @values.size / block_size
    @values.grow_by(block_size, 0)
  }

  @values[@slots[at / block_size] * block_size + at % block_size] = value
}
