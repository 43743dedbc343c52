// Compares every answer on whole plates with a plain transform's, on all cores. A search of the
// grid would take too long at this size, so the plain one is the textbook's.

import cutter { Bitmap, Plate }
import parallel
import random
import ../bench/signs
import ./support/check { check_pixel, check_whole }

const far = 1 << 40

// Returns the least (x - site)² + heights[site] for each x.
fn lowest(heights: [Int]) -> List<Int> {
  var stack = List<(Int, Int)>()  // A site, and the first x at which it's the lowest.
  for site, height in heights {
    var from = 0
    while stack.last() is some((top, top_from)) {
      from = (site * site + height - top * top - heights[top]).floor_div(2 * (site - top)) + 1
      if from > top_from { break }
      stack.pop()
      from = 0
    }

    stack.push((site, from))
  }

  var at = 0
  List.filled_by(heights.size, x => {
    while at + 1 < stack.size and stack[at + 1].1 <= x { at += 1 }
    (x - stack[at].0).pow(2) + heights[stack[at].0]
  })
}

// Returns the squared distance from (x, y) to the nearest pixel of `bitmap`, or of the ring around
// it, for which `has` gives `target`. It's at `[y + 1][x + 1]`.
fn plain_distances(bitmap: Bitmap, target: Bool) -> List<List<Int>> {
  columns = parallel.filled_by(bitmap.width + 2, x => {
    lowest(List.filled_by(bitmap.height + 2, y => Int(bitmap.has(x - 1, y - 1) != target) * far))
  })

  parallel.filled_by(bitmap.height + 2, y => lowest(columns.map(column => column[y])))
}

// The runs and the count have to tell the same story as `has`.
fn check_runs(bitmap: Bitmap) {
  var count = 0
  for y in 0..bitmap.height {
    var walked = List.filled(bitmap.width, false), last_end = -1
    bitmap.each_run(y, (from, to) => {
      check_pixel(last_end < from < to, "a run", from, y)
      walked[from..to].fill(true)
      count += to - from
      last_end = to
    })

    for x, is_set in walked {
      check_pixel(bitmap.has(x, y) == is_set, "a run's pixel", x, y)
    }
  }

  check_whole(bitmap.count() == count, "a count", bitmap)
}

fn check_plate(plate: Plate, diameters: [Int]) {
  (width, height) = (plate.lettering.width, plate.lettering.height)
  distances = if plate.is_open() {
    plain_distances(plate.lettering.inverted(), true)
  } else {
    plain_distances(plate.lettering, false)
  }

  for y in 0..height {
    for x, distance in plate.squared_distances().chunk(y, width) {
      check_pixel(distance == distances[y + 1][x + 1], "a distance", x, y)
    }
  }

  for diameter in diameters {
    cut = plate.cut(diameter, signs.pixel_micrometres)
    reach = diameter.pow(2) / (2 * signs.pixel_micrometres).pow(2)
    to_centre = plain_distances(cut.centres, true)
    parallel.each_index(height, y => {
      for x in 0..width {
        is_swept = to_centre[y + 1][x + 1] <= reach
        check_pixel(cut.centres.has(x, y) == (distances[y + 1][x + 1] > reach), "a centre", x, y)
        check_pixel(cut.swept.has(x, y) == is_swept, "the sweep", x, y)
        check_pixel(
          cut.missed.has(x, y) == (plate.lettering.has(x, y) and not is_swept),
          "a miss",
          x,
          y,
        )
      }
    })

    for bitmap in [cut.centres, cut.swept, cut.missed] { check_runs(bitmap) }
  }
}

fn check_sign(number: Int, diameters: [Int], is_open: Bool = false) {
  sign = signs.sign(number)
  letters = Bitmap.filled_by(sign.width, sign.height, (x, y) => sign.gray[y * sign.width + x] < 128)
  lettering = if sign.is_raised { letters.inverted() } else { letters }
  for at, gray in sign.gray {
    (x, y) = (at % sign.width, at / sign.width)
    check_pixel(lettering.has(x, y) == ((gray < 128) != sign.is_raised), "the lettering", x, y)
  }

  check_plate(if is_open { Plate.open(lettering) } else { Plate.new(lettering) }, diameters)
}

// Lettering with no shape, apart from a few specks and a slanted scratch at its start.
fn scratched(width: Int, height: Int) -> Bitmap {
  var rng = random.new(1)
  Bitmap.filled_by(width, height, (x, y) => rng.below(100_000) != 0 and x + 3 * y != 500)
}

fn main() {
  // A plate and a nameplate of each kind, sunk and raised, with the shop's cutters and wider ones.
  check_sign(1, [500, 1588, 3175])
  check_sign(2, [1000, 6350, 6500, 30_000, 80_000])
  check_sign(9, [500, 2000])
  check_sign(14, [1588, 6350, 12_700])

  // One that's too wide for tiles, and one whose columns are longer than a gap can count.
  check_plate(Plate.new(scratched(46_100, 140)), [1000, 6700])
  check_plate(Plate.new(scratched(20, 140_000)), [800])

  // Open plates, some with cutters that are wider than they are.
  check_sign(2, [1000, 6350, 30_000], is_open: true)
  check_sign(14, [6350, 12_700], is_open: true)
  check_plate(Plate.open(scratched(46_100, 140)), [6700, 100_000])
  check_plate(Plate.open(scratched(20, 140_000)), [800, 500_000])
}
