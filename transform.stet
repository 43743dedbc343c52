// Finds where a cutter's centre can go.

import masks
import parallel
import ./bitmap { Bitmap, unless_blank }

// Returns the pixels whose distance is more than `limit`, in a bitmap of the same size as `shape`.
internal fn farther_than(shape: Bitmap, distances: [u32], limit: u32) -> Bitmap {
  require distances.size == shape.width * shape.height

  shape.with_bands(parallel.filled_by(shape.band_count(), band => {
    var words = List.filled(shape.band(band).size, u64(0))
    mark_farther(distances.chunk_up_to(band, shape.band_rows() * shape.width), limit, edit words)
    unless_blank(words)
  }))
}

simd fn mark_farther(distances: [u32], limit: u32, edit words: [u64]) {
  for i, edit word in words {
    block = distances[i * 64..]
    if block.size >= 64 {
      word = masks.bitmask_x64(k => block[k] > limit)
    } else {
      word = masks.bitmask_x64(k => k < block.size and block[k] > limit)
    }
  }
}
