test "a picture is read row by row from the top left" {
  bitmap = Bitmap.parse("#..\n.##\n")
  expect bitmap.width == 3 and bitmap.height == 2 and bitmap.count() == 3
  expect bitmap.has(0, 0) and bitmap.has(2, 1) and not bitmap.has(0, 1)
  expect Bitmap.parse("#..\r\n.##") == bitmap
  expect Bitmap.parse("") == Bitmap.new(0, 0)
}

test "a bad picture is refused, with the place" {
  expect Bitmap.parse("##\n#") fails BadPicture.uneven_row(1)
  expect Bitmap.parse("###\n#.é") fails BadPicture.unknown_symbol(2, 1)
  expect Bitmap.parse("#{each(" ", "x", "\r")}#") fails BadPicture.unknown_symbol(1, 0)
  expect "{BadPicture.uneven_row(1)}" == "row 1 of the picture isn't as long as row 0"
}

test "a cut's picture can't be read back, since 'x' is no symbol of a bitmap" {
  expect Bitmap.parse("###\n#.x") fails BadPicture.unknown_symbol(2, 1)
  expect "{BadPicture.unknown_symbol(2, 1)}" == "pixel (2, 1) of the picture is neither '#' nor '.'"
}

test "a size is refused if it's negative, or if distances could overflow" {
  expect Bitmap.new(-1, 5) fails BadSize { width: -1, height: 5 }
  expect Bitmap.new(5, -1) fails BadSize { .. }
  expect Bitmap.new(131_071, 131_071) fails BadSize { .. }
  expect Bitmap.new(1, (1 << 31) + 1) fails BadSize { .. }
  expect Bitmap.new(Int.max_value(), Int.max_value()) fails BadSize { .. }
  expect Bitmap.new(1 << 31, 0) succeeds
  expect "{BadSize { width: -1, height: 5 }}".starts_with("a bitmap can't be -1 by 5")
}

type Short = Int where 0 <= it <= 70

fn speckle(x: Int, y: Int, seed: u8) -> Bool { (x * x + 7 * y + seed) % 5 < 2 }

test "a bitmap holds what it was given, and nothing outside" (
  width: Short,
  height: Short,
  seed: u8,
) {
  bitmap = Bitmap.filled_by(width, height, (x, y) => speckle(x, y, seed))
  var count = 0
  for y in -1..=height {
    for x in -1..=width {
      is_set = 0 <= x < width and 0 <= y < height and speckle(x, y, seed)
      expect bitmap.has(x, y) == is_set
      count += Int(is_set)
    }
  }

  expect bitmap.count() == count
}

test "inverting flips every pixel, and sets no spare bit" (width: Short, height: Short, seed: u8) {
  bitmap = Bitmap.filled_by(width, height, (x, y) => speckle(x, y, seed))
  expect bitmap.inverted() == Bitmap.filled_by(width, height, (x, y) => not speckle(x, y, seed))
}

test "a run may cross words, but ends with its row" {
  bitmap = Bitmap.filled_by(150, 3, (x, y) => y < 2 and (x == 0 or x >= 10 + 139 * y))
  var runs = List<(Int, Int, Int)>()
  for y in 0..3 { bitmap.each_run(y, (from, to) => runs.push((y, from, to))) }
  expect runs == [(0, 0, 1), (0, 10, 150), (1, 0, 1), (1, 149, 150)]
}

test "each pixel is asked about once, row by row" {
  (width, height) = each((1, 5000), (70, 70), (2048, 2), (5000, 3))
  var asked = 0
  bitmap = Bitmap.filled_by(width, height, (x, y) => {
    expect y * width + x == asked
    asked += 1
    speckle(x, y, 1)
  })

  expect asked == width * height
  for at in 0..asked {
    expect bitmap.has(at % width, at / width) == speckle(at % width, at / width, 1)
  }
}

test "blank bands are like any others" {
  (width, height) = each((70, 200), (3, 7000))
  lower = Bitmap.filled_by(width, height, (_, y) => y >= height - 10)
  upper = lower.inverted()
  expect lower.band_count() == 4 and lower.band(0) is :blank
  expect lower.count() == 10 * width and not lower.has(0, 0)
  expect upper == Bitmap.filled_by(width, height, (_, y) => y < height - 10)
  expect upper.inverted() == lower
  expect upper.without(lower) == upper and lower.without(upper) == lower
  expect upper.without(upper) == Bitmap.new(width, height)
  lower.each_run(0, (_, _) => panic("a blank row has no runs"))
  Bitmap.new(0, 5).each_run(4, (_, _) => panic("an empty row has no runs"))
}

test "a bitmap has no pixel once it's cleared, wherever its one pixel was" {
  (width, height) = each((70, 200), (3, 7000))
  y = each(0, height / 2, height - 1)
  dot = Bitmap.filled_by(width, height, (u, v) => (u, v) == (1, y))
  expect not dot.has_no_pixel() and dot.cleared().has_no_pixel()
  expect dot.cleared() == Bitmap.new(width, height)
}

test "bitmaps aren't equal if one pixel is in another place, or a side differs" {
  (width, height) = each((70, 200), (3, 7000))
  (x, y) = (each(0, width - 2), each(0, height / 2, height - 1))
  dot = Bitmap.filled_by(width, height, (u, v) => (u, v) == (x, y))
  expect dot != Bitmap.filled_by(width, height, (u, v) => (u, v) == (x + 1, y))
  expect dot != Bitmap.new(width, height) and Bitmap.new(width, height) != dot
  expect Bitmap.new(width, height) != Bitmap.new(width, height - 1)
  expect Bitmap.new(width, 0) != Bitmap.new(width - 1, 0)
}
