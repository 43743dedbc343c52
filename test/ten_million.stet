// Checks answers at the size that the spec speaks of, on all cores, which tests don't use.

import cutter { Bitmap, Plan, Plate, Spot }
import random
import ./support/check { check_pixel, check_whole }

// Whether any pixel within a squared distance of `reach` from (x, y) passes the test.
fn any_near(x: Int, y: Int, reach: Int, passes: fn(Int, Int) -> Bool) -> Bool {
  if reach < 0 { return false }
  radius = reach.isqrt()
  for v in -radius..=radius {
    for u in -radius..=radius {
      if u * u + v * v <= reach and passes(x + u, y + v) { return true }
    }
  }

  false
}

// In a rectangle that's all lettering, the nearest thing that stays is straight across an edge.
fn check_pocket(width: Int, height: Int) {
  plate = Plate.new(Bitmap.new(width, height).inverted())
  for y in 0..height {
    for x in 0..width {
      gap = min(min(x + 1, width - x), min(y + 1, height - y))
      check_pixel(plate.squared_distance(x, y) == gap * gap, "a pocket's distance", x, y)
    }
  }

  // This cutter covers 3 by 3 pixels without their corners.
  missed = if min(width, height) >= 3 { 4 } else { width * height }
  check_whole(plate.cut(2).missed.count() == missed, "the count of missed pixels", plate.lettering)
}

// The widest cutter that fits has one centre, and sweeps one disc.
fn check_widest_cutter(side: Int) {
  cut = Plate.new(Bitmap.new(side, side).inverted()).cut(side)
  for y in 0..side {
    for x in 0..side {
      distance = (x - side / 2).pow(2) + (y - side / 2).pow(2)
      check_pixel(cut.centres.has(x, y) == (distance == 0), "the widest cutter's centre", x, y)
      check_pixel(cut.swept.has(x, y) == (4 * distance <= side * side), "the widest sweep", x, y)
    }
  }
}

// Searches around a sample of the pixels, since searching around them all would take too long.
fn check_specks(width: Int, height: Int) {
  var rng = random.new(1)
  plate = Plate.new(Bitmap.filled_by(width, height, (_, _) => rng.below(2000) != 0))
  sample = List.filled_by(5000, _ => (rng.below(width), rng.below(height)))
  for (x, y) in sample {
    distance = plate.squared_distance(x, y)
    is_enough = any_near(x, y, distance, (u, v) => not plate.lettering.has(u, v))
    is_too_much = any_near(x, y, distance - 1, (u, v) => not plate.lettering.has(u, v))
    check_pixel(is_enough and not is_too_much, "a distance", x, y)
  }

  for diameter in [5, 24, 61, 110] {
    cut = plate.cut(diameter)
    reach = diameter * diameter / 4
    for (x, y) in sample {
      check_pixel(cut.centres.has(x, y) == (plate.squared_distance(x, y) > reach), "a centre", x, y)
      is_swept = any_near(x, y, reach, (u, v) => cut.centres.has(u, v))
      check_pixel(cut.swept.has(x, y) == is_swept, "the sweep", x, y)
      check_pixel(
        cut.missed.has(x, y) == (plate.lettering.has(x, y) and not is_swept),
        "a miss",
        x,
        y,
      )
    }
  }
}

// Each pixel is a patch of its own, which only the finest cutter fits.
fn check_dots() {
  plate = Plate.new(Bitmap.filled_by(4000, 2500, (x, y) => x % 2 == 0 and y % 2 == 0))
  patches = plate.cut(3).patches()
  check_whole(patches.size == 2_500_000, "the count of dots", plate.lettering)
  for i, patch in patches {
    (x, y) = (2 * (i % 2000), 2 * (i / 2000))
    check_pixel(
      patch.is_lost() and patch.count == 1 and patch.worst_spot == Spot { x, y },
      "a dot",
      x,
      y,
    )
  }

  plan = plate.plan([3, 1], 100)
  check_whole(plan.passes.map(pass => pass.diameter) == [1], "the dots' passes", plate.lettering)
  check_whole(
    plan.passes[0].clears == plate.lettering and plan.is_good_enough,
    "the dots' plan",
    plate.lettering,
  )
}

// Returns the length of the shortest way to a pixel that's left, by a search back from it.
fn way_back(plan: Plan, spot: Spot) -> Int? {
  var waiting = Heap<(Int, Int, Int)>(), seen = Set<(Int, Int)>()
  waiting.push((0, spot.x, spot.y), (a, b) => a < b)
  while waiting.pop((a, b) => a < b) is some((length, x, y)) {
    if plan.cut.has(x, y) { return length }
    if not plan.left.has(x, y) or not seen.add((x, y)) { continue }
    for v in y - 1..=y + 1 {
      for u in x - 1..=x + 1 {
        waiting.push((length + if u == x or v == y { 10 } else { 14 }, u, v), (a, b) => a < b)
      }
    }
  }

  none
}

// Checks the rules that a plan must keep.
fn check_plan(take lettering: Bitmap, rack: [Int], tolerance: Int) {
  (width, height) = (lettering.width, lettering.height)
  plate = Plate.new(lettering)
  plan = plate.plan(rack, tolerance)
  check_whole(
    plan.passes.size == rack.size and not plan.is_good_enough,
    "a plan's outcome",
    plate.lettering,
  )
  for y in 0..height {
    for x in 0..width {
      times = plan.passes.count(pass => pass.clears.has(x, y)) + Int(plan.left.has(x, y))
      check_pixel(times == Int(plate.lettering.has(x, y)), "what's cleared or left", x, y)
    }
  }

  check_whole(
    plan.patches.sum(patch => patch.count) == plan.left.count(),
    "what's in patches",
    plate.lettering,
  )
  for diameter in rack {
    check_whole(
      plan.flaws.without(plate.cut(diameter).swept) == plan.flaws,
      "what's out of reach",
      plate.lettering,
    )
  }

  for patch in plan.patches {
    Spot { x, y } = patch.worst_spot
    check_pixel(plan.flaws.has(x, y) == patch.is_flaw(tolerance, 1), "a flaw", x, y)
    depth = patch.depth_in_tenths else continue
    check_pixel(depth == way_back(plan, patch.worst_spot), "a depth", x, y)
  }
}

// Blobs with sharp tips, and specks between them.
fn blobs(width: Int, height: Int) -> Bitmap {
  var rng = random.new(1)
  Bitmap.filled_by(width, height, (x, y) => {
    (x % 500 - 250).abs() + 3 * (y % 190 - 95).abs() < 240 or rng.below(500) == 0
  })
}

// A border of 5 mm, which a cutter of 6.35 mm only clears by hanging over the edge.
fn check_border() {
  border = Bitmap.filled_by(4000, 2500, (x, y) => not (100 <= x < 3900 and 100 <= y < 2400))
  rack = [6350, 3175, 1000]
  open = Plate.open(border).plan(rack, 150, pixel_size: 50)
  passes = open.passes.map(pass => (pass.diameter, pass.visits.count(), pass.clears.count()))
  check_whole(
    passes == [(6350, 479_008, 1_260_000)] and open.is_good_enough,
    "an open border",
    border,
  )

  closed = Plate.new(border).plan(rack, 150, pixel_size: 50)
  flaws = closed.patches.count(patch => patch.is_flaw(150, 50))
  check_whole(
    closed.passes.map(pass => pass.diameter) == [3175, 1000] and flaws == 4,
    "a closed border",
    border,
  )
}

// One hairline that winds over the whole plate, from a block at the top left.
fn check_winding() {
  plate = Plate.new(Bitmap.filled_by(4000, 2501, (x, y) => {
    if y < 2 {
      x < 3
    } else {
      y % 2 == 0 or x == if y % 4 == 3 { 3999 } else { 0 }
    }
  }))

  patches =
    plate.cut(3).patches().map(patch => (patch.count, patch.depth_in_tenths, patch.worst_spot))
  check_whole(
    patches == [(5_001_246, some(49_997_472), Spot { x: 0, y: 2500 })],
    "a long way",
    plate.lettering,
  )

  plan = plate.plan([3, 1], 5000)
  check_whole(
    plan.passes.size == 2 and plan.left.count() == 0,
    "a winding hairline's plan",
    plate.lettering,
  )
}

fn main() {
  check_pocket(3163, 3163)
  check_pocket(10_000_000, 1)
  check_pocket(1, 10_000_000)
  check_pocket(2_000_000, 5)
  check_widest_cutter(3163)
  check_specks(4001, 2500)
  check_dots()
  check_border()
  check_winding()
  check_plan(blobs(4001, 2500), [120, 60, 30, 14, 7, 3], 1)
}
