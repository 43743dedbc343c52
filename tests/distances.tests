import cutter { Bitmap, Plate }
import ./compare { expect_searched_distances }
import ./plain
import ./samples

test "distances are measured to kept pixels and to the outside" {
  plate = Plate.new(Bitmap.parse("""
    .#####
    ######
    ######
    ######
    ######
    """))

  expect plate.squared_distances().chunks(6).map(row => row.map(n => "{n}").join("")) == [
    "011111",
    "124441",
    "148941",
    "144441",
    "111111",
  ]
}

test "a blank plate is all 0, and one with no pixels has no distances" {
  expect Plate.new(Bitmap.new(3, 2)).squared_distances() == [0, 0, 0, 0, 0, 0]
  expect Plate.new(Bitmap.new(each(0, 1 << 31), 0)).squared_distances().is_empty()
  expect Plate.new(Bitmap.new(0, 1 << 31)).squared_distances().is_empty()
}

test "every bitmap of 12 pixels matches a search" {
  (width, height) = each((3, 4), (4, 3), (12, 1), (1, 12))
  for code in 0..1 << 12 {
    expect_searched_distances(Plate.new(samples.numbered(width, height, code)))
  }
}

type Short = Int where 0 <= it <= 24

test "a small bitmap matches a search" (width: Short, height: Short, seed: u32) {
  expect_searched_distances(Plate.new(samples.scattered(width, height, seed)))
}

test "a bitmap of several words and bands matches a search" {
  (width, height) = each((130, 13), (13, 130), (35, 67))
  expect_searched_distances(Plate.new(samples.scattered(width, height, u32(each(0..6)))))
}

test "a row whose offsets squared pass 32 bits is still exact" {
  width = 70_000
  plate = Plate.new(Bitmap.new(width, 3).inverted())
  for x in 0..width {
    expect plate.squared_distance(x, 1) == if x == 0 or x == width - 1 { 1 } else { 4 }
  }
}

type Long = Int where 1 <= it <= 200

test "curves and slanted strokes match a search" (width: Long, height: Long, seed: u32) {
  lettering = samples.shapes(width, height, seed)
  distances = Plate.new(lettering).squared_distances().map(distance => Int(distance))
  expect distances == plain.squared_distances(lettering, false)
}

test "the widest bitmap that's measured in tiles agrees with the next, which isn't" {
  width = each(46_000, 46_001)
  lettering = Bitmap.filled_by(width, 9, (x, y) => (x, y) != (width - 20, 5))
  plate = Plate.new(lettering)
  for y in 0..9 {
    for x in 0..width {
      to_edge = min(min(x + 1, width - x), min(y + 1, 9 - y))
      to_speck = (x - width + 20).pow(2) + (y - 5).pow(2)
      expect plate.squared_distance(x, y) == min(to_edge * to_edge, to_speck)
    }
  }
}
