// The plain version, written from the spec's words. It uses the package only to hold pixels.

import cutter { Bitmap, Patch, Spot, unbounded }

fn stays(lettering: Bitmap, is_open: Bool, x: Int, y: Int) -> Bool {
  if lettering.is_inside(x, y) { not lettering.has(x, y) } else { not is_open }
}

// Searches the grid, and the ring of pixels around it, for the nearest that has to stay.
pub fn squared_distance(lettering: Bitmap, x: Int, y: Int, is_open: Bool = false) -> Int {
  if not lettering.has(x, y) { return 0 }
  var best: Int? = none
  for v in -1..=lettering.height {
    for u in -1..=lettering.width {
      distance = (u - x) * (u - x) + (v - y) * (v - y)
      if stays(lettering, is_open, u, v) { best = min(distance, best else distance) }
    }
  }

  best else unbounded
}

// Returns each pixel's squared distance to the nearest for which `has` gives `target`, in the grid
// or the ring around it. It searches each column and then each row, which is quick enough for
// larger bitmaps. If there's no such pixel, the answer is at least 2^40.
pub fn squared_distances(bitmap: Bitmap, target: Bool) -> List<Int> {
  var distances = List<Int>()
  for y in 0..bitmap.height {
    gaps = List.filled_by(bitmap.width + 2, i => {
      for gap in 0..=max(y + 1, bitmap.height - y) {
        if bitmap.has(i - 1, y - gap) == target or bitmap.has(i - 1, y + gap) == target {
          return gap
        }
      }

      1 << 20
    })

    for x in 0..bitmap.width {
      var best = Int.max_value()
      for i, gap in gaps { best = min(best, (i - 1 - x) * (i - 1 - x) + gap * gap) }
      distances.push(best)
    }
  }

  distances
}

pub data Cut { centres: Bitmap, swept: Bitmap, missed: Bitmap }

// Returns the offsets from a cutter's centre to the pixels that it covers.
fn disc_of(diameter: Int, pixel_size: Int) -> List<(Int, Int)> {
  var disc = List<(Int, Int)>()
  for v in -diameter..=diameter {
    for u in -diameter..=diameter {
      if (2 * u * pixel_size).pow(2) + (2 * v * pixel_size).pow(2) <= diameter.pow(2) {
        disc.push((u, v))
      }
    }
  }

  disc
}

// Tries the cutter on every pixel, and stamps its disc wherever none of that has to stay. It
// uses no distance transform.
pub fn cut(lettering: Bitmap, diameter: Int, pixel_size: Int, is_open: Bool = false) -> Cut {
  (width, height) = (lettering.width, lettering.height)
  disc = disc_of(diameter, pixel_size)
  var is_swept = List.filled(width * height, false)
  centres = Bitmap.filled_by(width, height, (x, y) => {
    fits = disc.all(((u, v)) => not stays(lettering, is_open, x + u, y + v))
    if fits {
      for (u, v) in disc {
        if lettering.is_inside(x + u, y + v) { is_swept[(y + v) * width + x + u] = true }
      }
    }

    fits
  })

  swept = Bitmap.filled_by(width, height, (x, y) => is_swept[y * width + x])
  missed = Bitmap.filled_by(width, height, (x, y) => lettering.has(x, y) and not swept.has(x, y))
  Cut { centres, swept, missed }
}

// Returns the runs of row y, by looking at each pixel.
pub fn runs(bitmap: Bitmap, y: Int) -> List<(Int, Int)> {
  var found = List<(Int, Int)>(), from = 0
  for x in 0..bitmap.width {
    if not bitmap.has(x - 1, y) { from = x }
    if bitmap.has(x, y) and not bitmap.has(x + 1, y) { found.push((from, x + 1)) }
  }

  found
}

pub fn picture(swept: Bitmap, missed: Bitmap) -> Text {
  var text = ""
  for y in 0..swept.height {
    for x in 0..swept.width {
      text.add(if swept.has(x, y) { "#" } else if missed.has(x, y) { "x" } else { "." })
    }

    text.add("\n")
  }

  text
}

// Returns the pixels that are set, in reading order.
pub fn spots(bitmap: Bitmap) -> List<Spot> {
  var found = List<Spot>()
  for y in 0..bitmap.height {
    for x in 0..bitmap.width {
      if bitmap.has(x, y) { found.push(Spot { x, y }) }
    }
  }

  found
}

fn around(spot: Spot) -> List<Spot> {
  List.filled_by(9, i => Spot { x: spot.x + i % 3 - 1, y: spot.y + i / 3 - 1 })
}

// Returns the length of the shortest way to each pixel that has one. It tries every step again,
// forward and backward by turns, until none makes a way shorter.
pub fn way_lengths(left: Bitmap, cut: Bitmap) -> Map<Spot, Int> {
  var lengths = Map.of(spots(cut), spot => (spot, 0)), missed = spots(left), is_done = false
  while not is_done {
    is_done = true
    for to in missed {
      for from in around(to) {
        so_far = lengths.get(from) else continue
        length = so_far + if from.x == to.x or from.y == to.y { 10 } else { 14 }
        if lengths.get(to) is some(best) and best <= length { continue }
        lengths[to] = length
        is_done = false
      }
    }

    missed.reverse()
  }

  lengths
}

// Returns the pixels of each patch, in reading order.
fn patch_pixels(left: Bitmap) -> List<List<Spot>> {
  var found = List<List<Spot>>(), seen = Set<Spot>()
  for first in spots(left) {
    if not seen.add(first) { continue }
    var pixels: List<Spot> = [first], done = 0
    while done < pixels.size {
      for next in around(pixels[done]) {
        if left.has(next.x, next.y) and seen.add(next) { pixels.push(next) }
      }

      done += 1
    }

    found.push(pixels.sorted_by(spot => (spot.y, spot.x)))
  }

  found
}

// `lengths` has the shortest way to each pixel that has one.
fn patch_of(pixels: [Spot], cut: Bitmap, lengths: Map<Spot, Int>) -> Patch {
  (xs, ys) = (pixels.map(spot => spot.x).sorted(), pixels.map(spot => spot.y).sorted())
  is_lost = not pixels.any(spot => around(spot).any(next => cut.has(next.x, next.y)))
  depths = if is_lost { List<Int>() } else { pixels.map(spot => lengths[spot]) }
  depth_in_tenths = depths.max()
  Patch {
    count: pixels.size,
    top_left: Spot { x: xs[0], y: ys[0] },
    bottom_right: Spot { x: xs[xs.size - 1], y: ys[ys.size - 1] },
    worst_spot: pixels[depths.find_where(depth => depth == depth_in_tenths) else 0],
    depth_in_tenths,
  }
}

pub fn patches(left: Bitmap, cut: Bitmap) -> List<Patch> {
  lengths = way_lengths(left, cut)
  patch_pixels(left).map(pixels => patch_of(pixels, cut, lengths)).sorted_by(patch => {
    (depth, spot) = (patch.depth_in_tenths, patch.worst_spot)
    (depth is not none, -(depth else 0), spot.y, spot.x)
  })
}

fn flaws(left: Bitmap, cut: Bitmap, tolerance: Int, pixel_size: Int) -> Bitmap {
  lengths = way_lengths(left, cut)
  flawed = Set.of(
    patch_pixels(left)
      .filter(pixels => {
        depth = patch_of(pixels, cut, lengths).depth_in_tenths else return true
        depth * pixel_size > 10 * tolerance
      })
      .flat_map(pixels => pixels)
  )

  Bitmap.filled_by(left.width, left.height, (x, y) => flawed.has(Spot { x, y }))
}

pub data Pass { diameter: Int, visits: Bitmap, clears: Bitmap }
pub data Plan { passes: List<Pass>, cut: Bitmap, left: Bitmap, flaws: Bitmap }

pub fn plan(
  lettering: Bitmap,
  rack: [Int],
  tolerance: Int,
  pixel_size: Int,
  is_open: Bool,
) -> Plan {
  (width, height) = (lettering.width, lettering.height)
  var passes = List<Pass>(), left = lettering
  for diameter in Set.of(rack).keys().sorted_by(each => -each) {
    disc = disc_of(diameter, pixel_size)
    flawed = flaws(left, lettering.without(left), tolerance, pixel_size)
    visits = Bitmap.filled_by(width, height, (x, y) => {
      disc.all(((u, v)) => not stays(lettering, is_open, x + u, y + v))
        and disc.any(((u, v)) => flawed.has(x + u, y + v))
    })

    if spots(visits).is_empty() { continue }
    clears = Bitmap.filled_by(width, height, (x, y) => {
      disc.any(((u, v)) => visits.has(x - u, y - v))
        and not passes.any(pass => pass.clears.has(x, y))
    })

    left = left.without(clears)
    passes.push(Pass { diameter, visits, clears })
  }

  cleared = Bitmap.filled_by(width, height, (x, y) => passes.any(pass => pass.clears.has(x, y)))
  Plan { passes, cut: cleared, left, flaws: flaws(left, cleared, tolerance, pixel_size) }
}
