// Checks that time grows in step with the pixel count, whatever the diameter.
//
// It only compares times with each other, so the machine's speed doesn't matter. Each plate is made
// at least 32 times as wide or as tall, so work that grew with that side would pass the limit
// several times over.

import cutter { Bitmap, Plate }
import ./support/patterns { Pattern, drawn }

// How many times as long a pixel may take on the larger plate, where the caches help less.
const max_slowdown = 6.0

fn measured(lettering: Bitmap, is_open: Bool) -> Plate {
  if is_open {
    Plate.open(copy lettering) catch e { panic("{e}") }
  } else {
    Plate.new(copy lettering)
  }
}

// Other scripts run beside this one, so only the best of several runs counts.
fn best_seconds(work: fn()) -> F64 {
  var best = F64.infinity()
  for _ in 0..3 {
    start = Clock.monotonic()
    work()
    best = min(best, (Clock.monotonic() - start).float_seconds())
    if best > 1.0 { break }  // It's far too slow, and there's no need to wait for more.
  }

  best
}

// Returns the time for each pixel, to measure a plate and try a fine and a broad cutter on it.
fn seconds_per_pixel(lettering: Bitmap, is_open: Bool) -> F64 {
  seconds = best_seconds(() => {
    plate = measured(lettering, is_open)
    for diameter in [2, 150] { _ = plate.cut(diameter) }
  })

  seconds / F64(lettering.width * lettering.height)
}

// A busy machine can spoil a few measurements, but work that isn't linear is too slow every time.
fn check_ratio(what: Str, limit: F64, measure: fn() -> F64) {
  var ratio = 0.0
  for _ in 0..4 {
    ratio = measure()
    if ratio <= limit { break }
  }

  Console.print("{what}: {ratio.to_fixed(1)} times as long")
  if ratio > limit {
    panic("{what} takes {ratio.to_fixed(1)} times as long, and not {limit}")
  }
}

fn check_growth(pattern: Pattern, small: (Int, Int), large: (Int, Int), is_open: Bool = false) {
  (before, after) = (drawn(pattern, small.0, small.1), drawn(pattern, large.0, large.1))
  pixel = if is_open { "an open pixel" } else { "a pixel" }
  check_ratio("{pixel} of {pattern} at {large} and not {small}", max_slowdown, () => {
    seconds_per_pixel(after, is_open) / seconds_per_pixel(before, is_open)
  })
}

// A broad cutter has more rim to count than a fine one, but it never needs more than a few passes
// over the pixels, as the distances do.
fn check_diameters(side: Int) {
  lettering = drawn(:pocket, side, side)
  plate = Plate.new(copy lettering)
  for diameter in [3, 30, 129, 130, side / 4, side / 2, side - 1] {
    check_ratio("a cutter of {diameter} and not the distances", 3.0, () => {
      cutting = best_seconds(() => { _ = plate.cut(diameter) })
      cutting / best_seconds(() => { _ = Plate.new(copy lettering) })
    })
  }
}

// The fine cutter cuts something of most patterns, and the broad one of those that it fits.
fn check_plan_growth(pattern: Pattern, small: (Int, Int), large: (Int, Int)) {
  (before, after) =
    (Plate.new(drawn(pattern, small.0, small.1)), Plate.new(drawn(pattern, large.0, large.1)))
  check_ratio("a plan's pixel of {pattern} at {large} and not {small}", max_slowdown, () => {
    (plan_seconds(after, [2, 20], 1) / F64(large.0 * large.1))
      / (plan_seconds(before, [2, 20], 1) / F64(small.0 * small.1))
  })
}

fn plan_seconds(plate: Plate, rack: [Int], tolerance: Int) -> F64 {
  best_seconds(() => { _ = plate.plan(rack, tolerance) })
}

// A plan's time depends on how much it leaves to search, which may be next to nothing. So the
// yardstick is measuring an open plate of the same size, which visits each pixel.
fn check_plan_time(plate: Plate, rack: [Int], tolerance: Int) {
  raised = raised_corner(plate.lettering.width, plate.lettering.height)
  check_ratio("a plan for {rack} within {tolerance}, and not open distances", max_slowdown, () => {
    measuring = best_seconds(() => { _ = measured(raised, is_open: true) })
    plan_seconds(plate, rack, tolerance) / measuring
  })
}

fn raised_corner(width: Int, height: Int) -> Bitmap {
  Bitmap.filled_by(width, height, (x, y) => x + y > 0)
}

// Each of these plans has one pass, and then measures what that leaves.
fn check_plan_lengths(side: Int) {
  plate = Plate.new(drawn(:pocket, side, side))
  for (diameter, tolerance) in [(side / 4, 0), (side - 1, 0), (side - 1, side / 8), (4, side)] {
    check_plan_time(plate, [diameter], tolerance)
  }
}

// On an open plate, a cutter may be many times as wide as the short side.
fn check_open_diameters(width: Int, height: Int) {
  plate = Plate.open(raised_corner(width, height))
  for diameter in [3000, 30_000, 100_000] { check_plan_time(plate, [diameter, 2], 0) }
}

fn main() {
  for pattern in Pattern.all {
    check_growth(pattern, (1000, 192), (46_000, 192))
    check_growth(pattern, (192, 1000), (192, 46_000))

    // These are too wide for tiles.
    check_growth(pattern, (46_001, 8), (1_500_000, 8))

    check_growth(pattern, (1000, 48), (32_000, 48), is_open: true)
    check_growth(pattern, (48, 1000), (48, 32_000), is_open: true)

    check_plan_growth(pattern, (1000, 48), (32_000, 48))
    check_plan_growth(pattern, (48, 1000), (48, 32_000))
  }

  check_diameters(3163)
  check_plan_lengths(1501)
  check_open_diameters(60_000, 20)
  check_open_diameters(20, 60_000)
}
