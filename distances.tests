fn with_one_kept(width: Int, height: Int, at: (Int, Int)) -> Bitmap {
  Bitmap.filled_by(width, height, (x, y) => (x, y) != at)
}

// The tall ones have several bands.
test "open distances are measured to the one pixel that stays, and not to the edge" {
  (width, height) = each((12, 3), (70, 200), (3, 2100))
  (u, v) = each((0, 0), (2, height - 1), (width / 2, height / 2))
  expect Distances.open(with_one_kept(width, height, (u, v))).all()
    == List.filled_by(width * height, at => u32((at % width - u).pow(2) + (at / width - v).pow(2)))
}

test "open distances are measured across bands that have no lettering" {
  lettering = Bitmap.filled_by(64, 260, (_, y) => y < 64 or y >= 192)
  expect Distances.open(lettering).all()
    == List.filled_by(64 * 260, at => { u32(max(max(64 - at / 64, at / 64 - 191), 0).pow(2)) })
}

test "a pixel may be 65,535 from what stays, and no farther" {
  (across, down) = each((1, 0), (0, 1))
  longest = with_one_kept(1 + 65_535 * across, 1 + 65_535 * down, (0, 0))
  expect Distances.open(longest).all().last() == 65_535 * 65_535

  (x, y) = (65_536 * across, 65_536 * down)
  expect Distances.open(with_one_kept(x + 1, y + 1, (0, 0))) fails TooFar { x, y }
}

test "with nothing that stays, open distances are unbounded" {
  (width, height) = each((1, 1), (5, 3), (70_000, 1))
  expect Distances.open(Bitmap.new(width, height).inverted()).all()
    == List.filled(width * height, u32(unbounded))
}

test "a plate with no pixels has no open distances" {
  (width, height) = each((0, 0), (0, 1 << 31), (1 << 31, 0))
  expect Distances.open(Bitmap.new(width, height)).all().is_empty()
}
