// Shows an engraver what a round cutter would leave uncut in a bitmap of lettering.
//
// A set pixel is lettering, which should be cut away. Every other pixel has to stay, and so does
// everything outside the bitmap, unless the plate is open. A pixel counts as the point at its
// middle.
//
// The public functions claim that they never panic. A `must only panic explicitly` line would say
// the same, but every caller's build would then have to prove it again, and those that pass a
// closure to `each_run` would fail.

pub module

import ./bitmap
import ./distances { Distances, max_distance }
import ./patches {
  Stage, Survey, are_apart, flaws_only_shrink, has_flaw_if_far, has_no_flaw_too, has_way,
  is_all_lost, longest_within,
}
import ./sweep
import ./terms/covers { Job, can_skip, is_skipped }
import ./terms/nearest { apart, distance_at, none_is_nearer }
import ./terms/workpiece { Workpiece, can_open, can_still_open, is_near_if_close }

part plans, proofs/cutter, proofs/plans

pub type Bitmap = bitmap.Bitmap
pub type Side = bitmap.Side
pub type BadSize = bitmap.BadSize
pub type BadPicture = bitmap.BadPicture
pub type TooFar = distances.TooFar
pub type Patch = patches.Patch
pub type Spot = patches.Spot
pub type Tolerance = patches.Tolerance

// The squared distance of each pixel on an open plate where nothing has to stay. No real one has
// this value, which is the greatest that a u32 can hold.
pub const unbounded = distances.unbounded

// Lettering whose distances have been measured. They serve for any number of cutters.
pub type Plate { pub readonly lettering: Bitmap, distances: Distances }
  where distances.size == lettering.width * lettering.height
  claim @lettering.is_in_bits() and @distances.are_of(@lettering)
  claim @distances.workpiece(@lettering).can_be_measured()

spec fn Plate.workpiece(self) -> Workpiece { @distances.workpiece(@lettering) }

// Returns a closed plate, on which everything outside the bitmap has to stay.
pub fn Plate.new(take lettering: Bitmap) -> Plate {
  // The only recursion halves a band's rows, so it's at most 14 calls deep.
  claim never panics except ["deep recursion"]
  claim terminates

  claim not result.is_open()
  claim result.lettering.width == lettering.width and result.lettering.height == lettering.height
  claim every x: Int {
    every y: Int { result.lettering.has(x, y) == lettering.has(x, y) }
  }

  in_bits = lettering.in_bits()
  distances = Distances.new(in_bits)
  Plate { lettering: in_bits, distances }
}

// Returns an open plate, on which the outside is air that a cutter may hang over. It fails if
// something has to stay, and a pixel is more than 65,535 from all that does.
pub fn Plate.open(take lettering: Bitmap) -> Plate fails TooFar {
  claim never panics
  claim terminates
  claim succeeds == can_open(lettering)
  claim if succeeds {
    result.is_open()
      and result.lettering.width == lettering.width
      and result.lettering.height == lettering.height
      and every x: Int {
        every y: Int { result.lettering.has(x, y) == lettering.has(x, y) }
      }
  }

  spec given = lettering
  in_bits = lettering.in_bits()
  proof {
    if can_open(given) { can_still_open(given, in_bits) }
    if can_open(in_bits) { can_still_open(in_bits, given) }
  }

  distances = Distances.open(in_bits)
  Plate { lettering: in_bits, distances }
}

pub fn Plate.is_open(self) -> Bool { @distances.is_open }

// Returns the squared distance in pixels from (x, y) to the nearest material that has to stay. It's
// 0 on such material and outside the bitmap, and otherwise `unbounded` if there's none.
pub fn Plate.squared_distance(self, x: Int, y: Int) -> Int {
  claim never panics
  claim result == @workpiece().distance(x, y)

  // It's what a brute-force search gives: nothing that stays is nearer, and something is that near.
  claim every u: Int {
    every v: Int {
      not @workpiece().stays(u, v) or result <= (x - u) * (x - u) + (y - v) * (y - v)
    }
  } by {
    @workpiece().none_stays_nearer(x, y, u, v)
  }

  claim if @workpiece().is_air(x, y) {
    result == 0
  } else if @workpiece().keeps_nothing() {
    result == unbounded
  } else {
    any u: Int {
      any v: Int {
        @workpiece().stays(u, v) and result == (x - u) * (x - u) + (y - v) * (y - v)
      }
    }
  } by {
    if not @workpiece().is_air(x, y) { @workpiece().one_stays_that_near(x, y) }
  }

  if not @lettering.is_inside(x, y) { return 0 }
  proof @distances.has_pixel(@lettering, x, y)
  @distances.all()[y * @lettering.width + x]
}

// Returns every pixel's squared distance. That of (x, y) is at `y * width + x`.
pub fn Plate.squared_distances(self) -> [u32] {
  claim never panics
  claim result.size == @lettering.width * @lettering.height
  claim every y in 0..@lettering.height {
    every x in 0..@lettering.width { result[y * @lettering.width + x] == @squared_distance(x, y) }
  }

  @distances.all()
}

// A length in any unit, such as pixels or micrometres.
pub type Length = Int where it > 0

// What one cutter does to a plate. Each bitmap is the size of the lettering.
pub type Cut {
  pub readonly centres: Bitmap,  // Where its centre can go without touching what has to stay.
  pub readonly swept: Bitmap,    // What it cuts by going to all of those places.
  pub readonly missed: Bitmap,   // The rest of the lettering, which it can't reach.
} where missed.width == swept.width and missed.height == swept.height
  claim are_apart(@missed, @swept)

// Whether a cutter whose centre is on (u, v) covers (x, y): twice the distance between them, in the
// diameter's unit, is at most the diameter.
pub spec fn covers(diameter: Int, pixel_size: Int, u: Int, v: Int, x: Int, y: Int) -> Bool {
  4 * ((u - x) * (u - x) + (v - y) * (v - y)) * pixel_size * pixel_size <= diameter * diameter
}

// Works out what a round cutter can reach, if its centre may be put down on any pixel of the
// bitmap. It covers the pixels that are at most half its diameter from there.
//
// `pixel_size` is the width of a pixel in the diameter's unit, so `cut(25, pixel_size: 2)` is for a
// cutter that's exactly 12.5 pixels wide.
pub fn Plate.cut(self, diameter: Length, pixel_size: Length = 1) -> Cut {
  claim never panics
  claim terminates

  // Nothing that has to stay is reported as cut, or as missed.
  claim every x: Int {
    every y: Int {
      if not @lettering.has(x, y) { not result.swept.has(x, y) and not result.missed.has(x, y) }
    }
  }

  // Each lettering pixel is either cut or missed, and not both.
  claim every x: Int {
    every y: Int {
      if @lettering.has(x, y) { result.swept.has(x, y) != result.missed.has(x, y) }
    }
  }

  // A cutter on a centre touches nothing that has to stay, and every such place is a centre.
  claim every u: Int {
    every v: Int {
      result.centres.has(u, v) == @is_safe(diameter, pixel_size, u, v)
    }
  }

  // A pixel is cut just when the cutter covers it from some centre. The air is never cut.
  claim every x: Int {
    every y: Int {
      result.swept.has(x, y)
        == (is_covered(result.centres, diameter, pixel_size, x, y)
          and not @workpiece().is_air(x, y))
    }
  }

  claim result.centres.width == @lettering.width and result.centres.height == @lettering.height
  claim result.swept.width == @lettering.width and result.swept.height == @lettering.height

  @cut_skipping(diameter, pixel_size, none)
}

// The same, for a cutter that keeps off the centres that are in `skipped`.
fn Plate.cut_skipping(self, diameter: Length, pixel_size: Length, skipped: Bitmap?) -> Cut {
  proved require can_skip(@lettering, skipped)
  proved require not @workpiece().keeps_nothing() or every x: Int {
    every y: Int { not is_skipped(skipped, x, y) }
  }

  claim result.is_swept_from_centres(self, diameter, pixel_size)
  claim every u: Int {
    every v: Int {
      result.centres.pixel(u, v)
        == (@is_safe(diameter, pixel_size, u, v) and not is_skipped(skipped, u, v))
    }
  }

  if @is_unbounded() {
    return Cut { centres: @lettering, swept: @lettering, missed: @lettering.cleared() }
  }

  // A cutter that reaches as far as any distance can be has no centres.
  reach = squared_reach(diameter, pixel_size)
  farthest = @distance_limit()
  if reach >= farthest * farthest {
    blank = @lettering.cleared()
    proof fits_nowhere(self, diameter, pixel_size, reach, blank)
    return Cut { centres: blank, swept: blank, missed: @lettering }
  }

  outcome = sweep.cut(@lettering, @distances, u32(reach), skipped)
  proof is_what_a_cutter_does(self, diameter, pixel_size, u32(reach), skipped, outcome)
  sweep.Outcome { centres, swept, missed } = take outcome
  Cut { centres, swept, missed }
}

// Whether the plate is open and all lettering, so that any cutter is safe anywhere on it.
fn Plate.is_unbounded(self) -> Bool {
  claim result == @workpiece().keeps_nothing()

  proof is_within_limit(self, 0, 0)
  @squared_distance(0, 0) == unbounded
}

// No pixel is farther than this from what has to stay, if anything does.
fn Plate.distance_limit(self) -> Int {
  claim 0 <= result <= max_distance
  claim every x: Int {
    every y: Int {
      @workpiece().distance(x, y) <= result * result or @workpiece().keeps_nothing()
    }
  } by {
    is_within_limit(self, x, y)
  }

  (width, height) = (@lettering.width, @lettering.height)
  if @is_open() { min(width + height, max_distance) } else { (min(width, height) + 1) / 2 }
}

// Whether (u, v) is a pixel of the bitmap from which a cutter covers nothing that has to stay.
pub spec fn Plate.is_safe(self, diameter: Int, pixel_size: Int, u: Int, v: Int) -> Bool {
  opaque

  not @workpiece().is_air(u, v) and every x: Int {
    every y: Int {
      if covers(diameter, pixel_size, u, v, x, y) { not @workpiece().stays(x, y) }
    }
  }
}

// Whether a cutter covers (x, y) from any of the centres.
pub spec fn is_covered(centres: Bitmap, diameter: Int, pixel_size: Int, x: Int, y: Int) -> Bool {
  opaque

  any u: Int {
    any v: Int {
      centres.pixel(u, v) and covers(diameter, pixel_size, u, v, x, y)
    }
  }
}

// Opening the edge never makes a cutter miss a pixel that it cuts on the closed plate.
pub proof fn opening_misses_no_more(
  closed: Plate,
  open: Plate,
  diameter: Length,
  pixel_size: Length,
) {
  require not closed.is_open(), open.is_open(), open.lettering == closed.lettering
  claim every x: Int {
    every y: Int {
      if closed.cut(diameter, pixel_size).swept.has(x, y) {
        open.cut(diameter, pixel_size).swept.has(x, y)
      }
    }
  }

  opening_covers_more(
    closed,
    open,
    closed.cut(diameter, pixel_size).centres,
    open.cut(diameter, pixel_size).centres,
    diameter,
    pixel_size,
  )
}

// Returns the greatest squared distance, in whole pixels, that a cutter covers from its centre.
fn squared_reach(diameter: Length, pixel_size: Length) -> i128 {
  // A pixel is covered when twice its distance, in the diameter's unit, is at most the diameter.
  claim every squared: Int {
    (squared <= result) == (4 * squared * pixel_size * pixel_size <= diameter * diameter)
  }

  claim is_reach(diameter, pixel_size, result)

  i128(diameter) * i128(diameter) / (i128(pixel_size) * i128(pixel_size)) / 4
}

// Lists what's missed as patches: the lost ones, and then the others, deepest first. Ties go by
// worst spot, in reading order.
pub fn Cut.patches(self) -> List<Patch> {
  claim never panics
  claim terminates
  claim any survey: Survey { survey.is_of(@missed, @swept) and survey.has_patches(result) }

  Survey.new(@missed, @swept).worst_first()
}

// Draws the cut with a line for each row: '#' is cut, 'x' is missed, and '.' is meant to stay.
pub fn Cut.picture(self) -> Text {
  claim never panics except [as_text]

  width = @swept.width
  var picture = List<u8>.filled((width + 1) * @swept.height, '.')
  for y in 0..@swept.height {
    edit line = picture.chunk(y, width + 1)
    @swept.each_run(y, (from, to) => line[from..to].fill('#'))
    @missed.each_run(y, (from, to) => line[from..to].fill('x'))
    line[width] = '\n'
  }

  as_text(picture)
}

fn as_text(take picture: List<u8>) -> Text {
  picture.into_text() else panic("the picture is all ASCII")
}
