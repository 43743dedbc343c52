import random

fn searched_gap(bitmap: Bitmap, x: Int, y: Int) -> Int {
  var gap = 0
  while bitmap.has(x, y - gap) and bitmap.has(x, y + gap) { gap += 1 }
  gap
}

// The sizes are on both sides of a strip's width and of a band's height.
test "every key row gets the gaps that a search of its columns gives" {
  (width, height) = each((1, 9000), (5, 2048), (63, 1), (64, 64), (65, 65), (70, 200))
  (one_in, spacing) = (each(3, 150), each(1, 8))
  var rng = random.new(7)
  bitmap = Bitmap.filled_by(width, height, (_, _) => rng.below(one_in) != 0)

  seams = Seams.new(bitmap)
  for band in 0..bitmap.band_count() {
    gaps = Gaps.new(proof_only(bitmap), Rows.new(bitmap, band), seams, band, spacing)
    (top, bottom) = bitmap.rows_of(band)
    expect gaps.y(0) == 0 and top + gaps.y(gaps.keys - 1) == bottom - 1
    for key in 0..gaps.keys {
      y = top + gaps.y(key)
      for i, gap in gaps.row(key) { expect gap == searched_gap(bitmap, i - margin, y) }
    }
  }
}

test "a gap stops at 65,535" {
  bitmap = Bitmap.new(1, 140_000).inverted()
  seams = Seams.new(bitmap)
  for y in [0, 65_533, 65_534, 65_535, 70_000, 74_466] {
    band = y / bitmap.band_rows()
    gaps = Gaps.new(proof_only(bitmap), Rows.new(bitmap, band), seams, band, 1)
    expect gaps.row(y % bitmap.band_rows())[margin] == min(min(y + 1, 140_000 - y), 65_535)
  }
}
