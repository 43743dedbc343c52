// A caller's mistakes, each of which panics.

import cutter { Bitmap, Plate }
import sim
import tasks

test "a cut with a length of 0 is a caller's mistake" {
  (diameter, pixel_size) = each((0, 1), (3, 0))
  plate = Plate.new(Bitmap.new(4, 3))
  sim.allow_panics(1)
  expect tasks.isolated(
    () => plate.cut(diameter, pixel_size).missed.count()
  ) fails tasks.StopReport { .. }
}

test "asking for the runs of a row outside the bitmap is a caller's mistake" {
  (bitmap, y) = (Bitmap.new(4, 3), each(-1, 3))
  sim.allow_panics(1)
  expect tasks.isolated(() => bitmap.each_run(y, (_, _) => {})) fails tasks.StopReport { .. }
}

test "taking away a bitmap of another size is a caller's mistake" {
  (bitmap, other) = (Bitmap.new(4, 3), Bitmap.new(3, 4))
  sim.allow_panics(1)
  expect tasks.isolated(() => bitmap.without(other).count()) fails tasks.StopReport { .. }
}

test "a negative tolerance, or a length that isn't positive, is a caller's mistake" {
  (diameter, tolerance, pixel_size) = each((3, -1, 1), (0, 1, 1), (-3, 1, 1), (3, 1, 0))
  sim.allow_panics(1)
  expect tasks.isolated(() => {
    Plate.new(Bitmap.new(2, 2)).plan([5, diameter], tolerance, pixel_size).is_good_enough
  }) fails tasks.StopReport { .. }
}
