import random

fn searched_gap(targets: Bitmap, outside_gap: u32, x: Int, y: Int) -> Int {
  if x < 0 or x >= targets.width { return outside_gap }
  var best = min(y + 1, targets.height - y) + outside_gap
  for row in 0..targets.height {
    if targets.has(x, row) { best = min(best, (row - y).abs()) }
  }

  best
}

// The sizes are on both sides of a vector's width and of a band's height.
test "every row gets the gaps that a search of its columns gives" {
  (width, height) = each((1, 200), (5, 128), (31, 1), (32, 64), (33, 65), (70, 130))
  (one_in, outside_gap) = each((3, u32(0)), (150, u32(0)), (150, u32(1 << 16)))
  var rng = random.new(7)
  targets = Bitmap.filled_by(width, height, (_, _) => rng.below(one_in) == 0)

  columns = Columns.new(targets, outside_gap)
  var visited = List<Int>()
  for band in 0..band_count(targets) {
    columns.each_row(band, (y, gaps) => {
      visited.push(y)
      expected = List.filled_by(width + 2, i => searched_gap(targets, outside_gap, i - 1, y))
      expect gaps.map(gap => Int(gap)) == expected
    })
  }

  expect visited.sorted() == List.filled_by(height, y => y)
}
