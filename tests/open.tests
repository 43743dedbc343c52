// Distances, cuts and patches on open plates. Most tests of their plans are in plans.tests.

import cutter { Bitmap, Plate, TooFar, unbounded }
import random
import ./compare {
  expect_plain_cut, expect_plain_patches, expect_searched_cuts, expect_searched_distances,
}
import ./samples { patch, raised_dot }

test "a plate is closed unless the caller asks" {
  expect not Plate.new(raised_dot()).is_open() and Plate.open(raised_dot()).is_open()
}

test "distances are only to the bitmap's own pixels" {
  plate = Plate.open(raised_dot())
  half: List<List<u32>> = [
    [13, 8, 5, 4, 4, 5, 8, 13],
    [10, 5, 2, 1, 1, 2, 5, 10],
    [9, 4, 1, 0, 0, 1, 4, 9],
  ]

  expect plate.squared_distances() == (half + half.reversed()).flat_map(row => row)
  expect plate.squared_distance(-1, 0) == 0
  expect Plate.new(raised_dot()).squared_distances()[..8].all(distance => distance == 1)
}

test "a cutter may hang over the edge, and be wider than the plate" {
  plate = Plate.open(raised_dot())
  (five, seven, eight) = (plate.cut(5), plate.cut(7), plate.cut(8))
  expect five.centres == Bitmap.parse("##....##\n#......#\n#......#\n#......#\n#......#\n##....##")
  expect seven.centres == Bitmap.parse("#......#\n........\n........\n........\n........\n#......#")
  expect five.swept == raised_dot() and seven.swept == raised_dot() and five.swept.count() == 44
  expect eight.centres.count() == 0 and eight.patches() == [patch(44, (0, 0), (7, 5), (0, 0), none)]
  for diameter in [5, 7, 8] {
    expect Plate.new(raised_dot()).cut(diameter).missed == raised_dot()
  }
}

test "a depth is measured only to cut pixels of the bitmap" {
  plate = Plate.open(Bitmap.filled_by(12, 3, (x, y) => (x, y) != (0, 0)))
  expect plate.squared_distance(11, 2) == 125

  cut = plate.cut(9)
  expect cut.centres == Bitmap.filled_by(12, 3, (x, _) => x >= 5) and cut.centres.count() == 21
  expect cut.missed == Bitmap.filled_by(12, 3, (x, y) => x == 0 and y > 0)
  expect cut.patches() == [patch(2, (0, 1), (0, 2), (0, 1), 10)]
}

test "a cutter's centre can't leave the bitmap" {
  plate = Plate.open(Bitmap.filled_by(9, 3, (_, y) => y < 2))
  expect plate.cut(3).centres == Bitmap.filled_by(9, 3, (_, y) => y == 0)
  expect plate.cut(3).swept.count() == 18
  expect plate.cut(4).centres.count() == 0
  expect plate.cut(4).patches() == [patch(18, (0, 0), (8, 1), (0, 0), none)]
}

test "if nothing has to stay, any cutter goes everywhere" {
  (width, height) = each((1, 1), (9, 70), (70_000, 2))
  all = Bitmap.new(width, height).inverted()
  plate = Plate.open(all)
  expect plate.squared_distance(width - 1, 0) == unbounded and plate.squared_distance(width, 0) == 0
  for diameter in [1, 5, 131_071, Int.max_value()] {
    cut = plate.cut(diameter)
    expect cut.centres == all and cut.swept == all and cut.patches().is_empty()
  }
}

// A row is kept in words, so the end of one is next to the start of another.
test "a cutter that hangs over one side doesn't cut the other" {
  (width, diameter) = each((63, 9), (127, 40), (319, 140), (320, 140))
  is_left = each(false, true)
  lettering = Bitmap.filled_by(width, 4, (x, _) => x != if is_left { 2 } else { width - 3 })
  expect Plate.open(lettering)
    .cut(diameter)
    .patches()
    .any(left => left.is_lost() and left.count == 8)
}

test "the longest distance and the broadest cutter that fits are exact" {
  (width, height) = each((65_536, 1), (1, 65_536))
  plate = Plate.open(Bitmap.filled_by(width, height, (x, y) => x + y > 0))
  expect plate.squared_distance(width - 1, height - 1) == 65_535 * 65_535

  cut = plate.cut(131_069)
  expect cut.centres.count() == 1 and cut.swept == plate.lettering
  expect plate.cut(each(131_070, Int.max_value())).missed == plate.lettering
}

test "a plate is refused for a pixel that's too far from what stays, and not for its size" {
  expect Plate.open(Bitmap.filled_by(100_000, 3, (x, _) => x > 0)) fails TooFar { x: 65_536, y: 0 }

  plate = Plate.open(Bitmap.filled_by(100_000, 3, (x, y) => (x, y) != (50_000, 0)))
  expect plate.squared_distance(0, 2) == 50_000 * 50_000 + 4
}

test "the limit on a distance holds on a slant too" {
  plate = Plate.open(Bitmap.filled_by(65_535, 363, (x, y) => x + y > 0))
  expect plate.squared_distance(65_534, 362) == 4_294_836_200

  expect Plate.open(Bitmap.filled_by(65_536, 2, (x, y) => x + y > 0)) fails TooFar {
    x: 65_535,
    y: 1,
  }

  expect "{TooFar { x: 65_535, y: 1 }}"
    == "the plate can't be open: pixel (65535, 1) is more than 65535 pixels from the nearest "
      + "that has to stay"
}

test "every open bitmap of 12 pixels matches a search, and stamping the cutter" {
  (width, height) = each((4, 3), (12, 1), (1, 12))
  for code in 0..1 << 12 {
    plate = Plate.open(samples.numbered(width, height, code))
    expect_searched_distances(plate)
    for diameter in [2, 3, 5] {
      expect_plain_cut(plate, diameter)
      expect_plain_patches(plate.cut(diameter))
    }
  }
}

type Short = Int where 0 <= it <= 24
type Halves = Int where 1 <= it <= 60

test "any open plate matches too" (width: Short, height: Short, seed: u32, diameter: Halves) {
  plate = Plate.open(samples.mixed(width, height, seed))
  expect_searched_distances(plate)
  expect_plain_cut(plate, diameter, 2)
  expect_plain_patches(plate.cut(diameter, 2))
}

// The widths are around the end of a word, and the cutters on both sides of a radius of 64.
test "open plates of several words and bands match a search" {
  (width, height) = each((127, 70), (128, 130), (200, 9), (21, 300))
  var rng = random.new(each(0..3))
  specks = List.filled_by(3, _ => (rng.below(width), rng.below(height)))
  lettering = Bitmap.filled_by(width, height, (x, y) => not specks.has((x, y)))
  expect_searched_cuts(Plate.open(lettering), [7, 50, 129, 130, 190])
}

fn expect_same_open_or_closed(lettering: Bitmap, rack: [Int]) {
  (open, closed) = (Plate.open(lettering), Plate.new(lettering))
  expect open.squared_distances() == closed.squared_distances()
  for diameter in rack {
    (a, b) = (open.cut(diameter), closed.cut(diameter))
    expect a.centres == b.centres and a.swept == b.swept and a.missed == b.missed
    expect a.patches() == b.patches()
  }

  (a, b) = (open.plan(rack, 1), closed.plan(rack, 1))
  expect a.passes.map(pass => (pass.diameter, pass.visits, pass.clears))
    == b.passes.map(pass => (pass.diameter, pass.visits, pass.clears))
  expect a.cut == b.cut and a.left == b.left and a.flaws == b.flaws
  expect a.patches == b.patches and a.is_good_enough == b.is_good_enough
}

test "lettering that keeps off the edge is the same open or closed" (
  width: Short,
  height: Short,
  seed: u32,
) {
  inner = samples.mixed(width, height, seed)
  framed = Bitmap.filled_by(width + 2, height + 2, (x, y) => inner.has(x - 1, y - 1))
  expect_same_open_or_closed(framed, [2, 5, 9, 40])
}

test "a blank plate is the same open or closed" {
  (width, height) = each((9, 70), (0, 0), (0, 1 << 31), (1 << 31, 0))
  expect_same_open_or_closed(Bitmap.new(width, height), [1, 4, Int.max_value()])
}
