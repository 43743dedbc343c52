// Compares a plate's answers with the plain version's. Each helper takes a closed or an open plate.

import cutter { Bitmap, Cut, Plate }
import ./plain

// Searches the whole grid for each pixel, so it's only for small plates.
pub fn expect_searched_distances(plate: Plate) {
  for y in -1..=plate.lettering.height {
    for x in -1..=plate.lettering.width {
      expect plate.squared_distance(x, y)
        == plain.squared_distance(plate.lettering, x, y, plate.is_open())
    }
  }
}

pub fn expect_plain_cut(plate: Plate, diameter: Int, pixel_size: Int = 1) {
  cut = plate.cut(diameter, pixel_size)
  expected = plain.cut(plate.lettering, diameter, pixel_size, plate.is_open())
  expect cut.centres == expected.centres
  expect cut.swept == expected.swept
  expect cut.missed == expected.missed

  // Whatever the plain cut says, nothing that has to stay is cut, and an open edge misses no more.
  expect cut.swept.without(plate.lettering).count() == 0
  if plate.is_open() {
    closed = Plate.new(plate.lettering).cut(diameter, pixel_size)
    expect closed.swept.without(cut.swept).count() == 0
  }
}

// For larger cutters and bitmaps than can be stamped in good time. Something has to stay.
pub fn expect_searched_cuts(plate: Plate, diameters: [Int]) {
  lettering = plate.lettering
  (width, height) = (lettering.width, lettering.height)
  to_kept = if plate.is_open() {
    plain.squared_distances(lettering.inverted(), true)
  } else {
    plain.squared_distances(lettering, false)
  }

  expect plate.squared_distances().map(distance => Int(distance)) == to_kept
  for diameter in diameters {
    (cut, reach) = (plate.cut(diameter), diameter * diameter / 4)
    expect cut.centres == Bitmap.filled_by(width, height, (x, y) => to_kept[y * width + x] > reach)
    to_centre = plain.squared_distances(cut.centres, true)
    expect cut.swept == Bitmap.filled_by(width, height, (x, y) => to_centre[y * width + x] <= reach)
    expect cut.missed == Bitmap.filled_by(width, height, (x, y) => {
      lettering.has(x, y) and not cut.swept.has(x, y)
    })
  }
}

pub fn expect_plain_patches(cut: Cut) {
  expect cut.patches() == plain.patches(cut.missed, cut.swept)
}

pub fn expect_plain_plan(plate: Plate, diameters: [Int], tolerance: Int, pixel_size: Int = 1) {
  lettering = plate.lettering
  plan = plate.plan(diameters, tolerance, pixel_size)
  expected = plain.plan(lettering, diameters, tolerance, pixel_size, plate.is_open())
  expect plan.passes.map(pass => plain.Pass {
    diameter: pass.diameter,
    visits: pass.visits,
    clears: pass.clears,
  }) == expected.passes

  expect plan.cut == expected.cut and plan.left == expected.left and plan.flaws == expected.flaws
  expect plan.patches == plain.patches(expected.left, expected.cut)
  expect plan.is_good_enough == not plan.patches.any(left => left.is_flaw(tolerance, pixel_size))

  // Whatever the plain plan says, nothing that has to stay is cut, each lettering pixel is counted
  // once, and no cutter in the rack can reach a flaw that's left.
  for pass in plan.passes { expect pass.clears.without(lettering).count() == 0 }
  expect plan.passes.sum(pass => pass.clears.count()) + plan.patches.sum(left => left.count)
    == lettering.count()
  for diameter in diameters {
    expect plan.flaws.without(plate.cut(diameter, pixel_size).swept) == plan.flaws
  }
}
