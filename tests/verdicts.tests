// What "good enough" promises an engraver. None of this rests on patches or their depths.

import cutter { Bitmap, Plan, Plate }
import random
import ./plain
import ./samples { patch }

type Short = Int where 0 <= it <= 20
type Halves = Int where 1 <= it <= 16

// Whether each pixel that the plan leaves has a way within the tolerance.
fn is_finished(plan: Plan, tolerance: Int, pixel_size: Int) -> Bool {
  lengths = plain.way_lengths(plan.left, plan.cut)
  plain.spots(plan.left).all(spot => {
    lengths.get(spot) is some(length) and length * pixel_size <= 10 * tolerance
  })
}

test "a plan is good enough just when all that it leaves has a way within the tolerance" (
  width: Short,
  height: Short,
  seed: u32,
  halves: [Halves; 2],
  is_open: Bool,
) {
  plate = samples.plate(samples.walled(width, height, seed), is_open)
  for tolerance in 0..12 {
    plan = plate.plan(halves.map(each => Int(each)), tolerance, 2)
    expect plan.is_good_enough == is_finished(plan, tolerance, 2)
  }
}

// Few plates could show a difference, so each run tries many small ones.
test "adding a cutter, or opening the edge, never makes a plan not good enough" (seed: u32) {
  var rng = random.new(seed)
  for _ in 0..150 {
    lettering = samples.walled(5 + rng.below(6), 5 + rng.below(6), u32(rng.below(1 << 32)))
    (closed, open) = (Plate.new(lettering), Plate.open(lettering))
    (fine, added, tolerance) = (2 + rng.below(2), 1 + rng.below(7), 1 + rng.below(4))
    if closed.plan([fine], tolerance).is_good_enough {
      expect closed.plan([fine, added], tolerance).is_good_enough
      expect open.plan([fine], tolerance).is_good_enough
    }

    if open.plan([fine], tolerance).is_good_enough
        or closed.plan([fine, added], tolerance).is_good_enough {
      expect open.plan([fine, added], tolerance).is_good_enough
    }
  }
}

test "a broader cutter that leaves the same flaw doesn't change the verdict" {
  plate = Plate.new(Bitmap.parse("""
    .#####
    ######
    ######
    ######
    #.###.
    #.###.
    ..###.
    """))

  rack = [2, 5][..each(1, 2)]
  plan = plate.plan(rack, 2)
  expect not plan.is_good_enough and plate.plan(rack, 3).is_good_enough
  expect plan.flaws == Bitmap.filled_by(6, 7, (x, y) => x == 0 and 3 <= y <= 5)
  expect plan.patches[0] == patch(3, (0, 3), (0, 5), (0, 5), 24)
}

test "an open edge that leaves the same flaw doesn't change the verdict" {
  lettering = Bitmap.parse("""
    ######..
    ###.##..
    ###.##..
    ###.##..
    ........
    """)

  plate = samples.plate(lettering, each(false, true))
  for tolerance in 3..=5 {
    plan = plate.plan([5, 3], tolerance)
    expect plan.is_good_enough == (tolerance == 5)
    expect plan.patches[0] == patch(9, (3, 0), (5, 3), (5, 3), 48)
  }
}
