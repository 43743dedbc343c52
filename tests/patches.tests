import cutter { Bitmap, Plate }
import ./compare { expect_plain_patches }
import ./samples { corners, hairline, patch, plaque, speck }

test "lost patches come first, then the deepest, and ties go in reading order" {
  patches = Plate.new(plaque()).cut(5).patches()
  expect patches == [speck(), patch(11, (4, 3), (9, 4), (9, 4), 54)] + corners()
  expect patches.map(each => each.is_lost()) == [true, false, false, false, false]
}

test "a patch is a flaw if it's lost, or deeper than the tolerance" {
  plate = Plate.new(plaque())
  patches = plate.cut(250, pixel_size: 50).patches()
  expect patches == plate.cut(5).patches()

  (tolerance, flaws) = each((0, 5), (49, 5), (50, 2), (269, 2), (270, 1), (Int.max_value(), 1))
  for i, found in patches { expect found.is_flaw(tolerance, 50) == (i < flaws) }
}

test "the largest lengths are compared with no rounding" {
  most = Int.max_value()
  expect not corners()[0].is_flaw(most, most) and corners()[0].is_flaw(most - 1, most)

  far = patch(1, (0, 0), (0, 0), (0, 0), (10 << 58) + 1)
  expect far.is_flaw((1 << 62) + 1, 16) and not far.is_flaw((1 << 62) + 2, 16)
}

test "a depth may be as long as the plate" {
  patches = Plate.new(Bitmap.filled_by(100_000, 3, (x, y) => x < 3 or y == 1)).cut(3).patches()
  expect patches == [patch(99_997, (3, 1), (99_999, 1), (99_999, 1), 999_970)]
  expect patches[0].is_flaw(99_996, 1) and not patches[0].is_flaw(99_997, 1)
}

test "a depth is measured round what has to stay, and a patch that touches no cut is lost" {
  plate = Plate.new(Bitmap.parse("""
    .###...
    #...#..
    #.###..
    #.###.#
    #.###..
    """))

  expect plate.cut(3).patches()
    == [patch(1, (6, 3), (6, 3), (6, 3), none), patch(8, (0, 0), (4, 4), (0, 4), 88)]
}

test "a hairline is as deep as it's long, though it runs beside a cut stroke" {
  patches = Plate.new(hairline()).cut(1000, pixel_size: 50).patches()
  expect patches[0] == patch(1920, (20, 22), (979, 23), (20, 23), 4808)
  expect patches[0].is_flaw(24_039, 50) and not patches[0].is_flaw(24_040, 50)
  expect patches[1..].map(left => (left.count, left.depth_in_tenths))
    == List.filled(4, (31, some(42)))
  expect patches[1..].map(left => (left.worst_spot.x, left.worst_spot.y))
    == [(0, 0), (999, 0), (0, 20), (999, 20)]
}

test "a way may step to a corner between two pixels that stay" {
  plate = Plate.new(Bitmap.parse("""
    ###...
    ###...
    ###...
    ...#..
    ....#.
    .....#
    """))

  expect plate.cut(3).patches() == [patch(3, (3, 3), (5, 5), (5, 5), 42)]
}

test "a blank plate has no patches" {
  (width, height) = each((9, 70), (0, 0), (0, 1 << 31), (1 << 31, 0))
  expect Plate.new(Bitmap.new(width, height)).cut(3).patches().is_empty()
}

test "every 4 by 3 bitmap has the patches that a search finds" {
  for code in 0..1 << 12 {
    expect_plain_patches(Plate.new(samples.numbered(4, 3, code)).cut(2))
  }
}

type Short = Int where 0 <= it <= 36
type Diameter = Int where 1 <= it <= 12

test "patches match a search" (width: Short, height: Short, seed: u32, diameter: Diameter) {
  expect_plain_patches(Plate.new(samples.scattered(width, height, seed)).cut(diameter))
  expect_plain_patches(Plate.new(samples.shapes(width, height, seed)).cut(diameter))
}

test "patches over several words and bands match a search" {
  (width, height) = each((5, 1100), (21, 270), (70, 130))
  expect_plain_patches(Plate.new(samples.scattered(width, height, u32(each(0..3)))).cut(each(3, 9)))
}
