// A length for each pixel of a bitmap. It takes memory only near the pixels that are given one.

import ./bitmap { Bitmap, Side }

// What a pixel has until it's given a length.
internal const unreached = Int.max_value()

const block_size = 256

// The pixels are in reading order, in blocks. A block is empty until one of its pixels is set.
internal type Grid {
  internal readonly width: Side,
  internal readonly height: Side,
  blocks: List<List<Int>>,
}
  claim @width * @height <= block_size * @blocks.size and @width * @height <= 1 << 48
  claim every block in @blocks { block.size == 0 or block.size == block_size }

internal fn Grid.new(bitmap: Bitmap) -> Grid {
  (width, height) = (bitmap.width, bitmap.height)
  Grid { width, height, blocks: List.filled((width * height).ceil_div(block_size), []) }
}

internal inline fn Grid.get(self, x: Int, y: Int) -> Int {
  proved require 0 <= x < @width and 0 <= y < @height

  at = y * @width + x
  block = @blocks[at / block_size]
  if block.is_empty() { unreached } else { block[at % block_size] }
}

internal inline fn Grid.set(edit self, x: Int, y: Int, length: Int) {
  proved require 0 <= x < @width and 0 <= y < @height

  at = y * @width + x
  edit block = @blocks[at / block_size]
  if block.is_empty() { block = List.filled(block_size, unreached) }
  block[at % block_size] = length
}
