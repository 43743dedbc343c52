// Finds where a cutter's centre can go.

import masks
import ./bitmap { Bitmap }

// Returns the pixels whose distance is more than `limit`, in a bitmap of the same size as `shape`.
internal fn farther_than(shape: Bitmap, distances: [u32], limit: u32) -> Bitmap {
  require distances.size == shape.width * shape.height

  var words = List.filled(shape.words.size, u64(0))
  words.parallel_chunks(4096, (start, edit part) => {
    mark_farther(distances[start * 64..], limit, edit part)
  })

  shape.with_words(words)
}

simd fn mark_farther(distances: [u32], limit: u32, edit words: [u64]) {
  for i, edit word in words {
    block = distances[i * 64..]
    if block.size >= 64 {
      word = masks.bitmask_x64(k => block[k] > limit)
    } else {
      word = masks.bitmask_x64(k => k < block.size and block[k] > limit)
    }
  }
}
