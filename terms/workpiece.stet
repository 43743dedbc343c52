// What has to stay on a closed or an open plate, and how far a pixel is from it. None of this runs.

import ../bitmap { Bitmap }
import ../distances { is_distance, unbounded }
import ./nearest { apart, distance_at, distance_is_least, none_is_nearer }

// All that the claims need to know of a plate: its lettering, and whether the outside is air.
pub spec data Workpiece { lettering: Bitmap, is_open: Bool }

pub spec fn Workpiece.closed(lettering: Bitmap) -> Workpiece {
  Workpiece { lettering, is_open: false }
}

pub spec fn Workpiece.open(lettering: Bitmap) -> Workpiece {
  Workpiece { lettering, is_open: true }
}

// Whether (x, y) is off the edge of an open plate.
pub spec fn Workpiece.is_air(self, x: Int, y: Int) -> Bool {
  @is_open and not (0 <= x < @lettering.width and 0 <= y < @lettering.height)
}

pub spec fn Workpiece.stays(self, x: Int, y: Int) -> Bool {
  not @lettering.pixel(x, y) and not @is_air(x, y)
}

// The plate is open and all lettering, so its distances are `unbounded`. One with no pixels doesn't
// count, since it has no distances.
pub spec fn Workpiece.keeps_nothing(self) -> Bool {
  (width, height) = (@lettering.width, @lettering.height)
  @is_open and width > 0 and height > 0 and every v in 0..height {
    every u in 0..width { @lettering.pixel(u, v) }
  }
}

// Whether a clear pixel of the bitmap is at most 65,535 from (x, y).
pub spec fn is_near_kept(bitmap: Bitmap, x: Int, y: Int) -> Bool {
  opaque

  any u: Int {
    any v: Int {
      Workpiece.open(bitmap).stays(u, v) and apart(x, y, u, v) <= 65_535 * 65_535
    }
  }
}

pub spec fn can_open(bitmap: Bitmap) -> Bool {
  Workpiece.open(bitmap).keeps_nothing() or every y in 0..bitmap.height {
    every x in 0..bitmap.width { is_near_kept(bitmap, x, y) }
  }
}

// Whether its distances are within the limit, as a closed plate's always are.
pub spec fn Workpiece.can_be_measured(self) -> Bool { not @is_open or can_open(@lettering) }

// The least squared distance from (x, y) to a clear pixel of row v, before column `end`. It's
// `unbounded` if none is less than that.
spec fn search_row(bitmap: Bitmap, x: Int, y: Int, v: Int, end: Int) -> Int {
  opaque

  decreases end
  claim 0 <= result <= unbounded
  claim every u in 0..end { bitmap.pixel(u, v) or result <= apart(x, y, u, v) }
  claim result == unbounded
    or any u in 0..end { not bitmap.pixel(u, v) and result == apart(x, y, u, v) }

  if end <= 0 { return unbounded }
  least = search_row(bitmap, x, y, v, end - 1)
  if bitmap.pixel(end - 1, v) { least } else { min(least, apart(x, y, end - 1, v)) }
}

// The same for all the rows before `end`.
spec fn search(bitmap: Bitmap, x: Int, y: Int, end: Int) -> Int {
  opaque

  decreases end
  claim 0 <= result <= unbounded
  claim every v in 0..end { result <= search_row(bitmap, x, y, v, bitmap.width) }
  claim result == unbounded
    or any v in 0..end { result == search_row(bitmap, x, y, v, bitmap.width) }

  if end <= 0 { return unbounded }
  min(search(bitmap, x, y, end - 1), search_row(bitmap, x, y, end - 1, bitmap.width))
}

// The squared distance to the nearest pixel that has to stay. `none_stays_nearer` and
// `one_stays_that_near` show that it is.
pub spec fn Workpiece.distance(self, x: Int, y: Int) -> Int {
  opaque

  claim 0 <= result <= unbounded by { distance_is_least(@lettering, x, y) }
  claim @lettering.pixel(x, y) or result == 0
  claim @is_open or result == distance_at(@lettering, x, y)

  if not @is_open { return distance_at(@lettering, x, y) }
  if @lettering.pixel(x, y) { search(@lettering, x, y, @lettering.height) } else { 0 }
}

pub proof fn Workpiece.none_stays_nearer(self, x: Int, y: Int, u: Int, v: Int) {
  require @stays(u, v)
  claim @distance(x, y) <= apart(x, y, u, v)

  if @is_open {
    prove search(@lettering, x, y, @lettering.height)
      <= search_row(@lettering, x, y, v, @lettering.width)
  } else {
    none_is_nearer(@lettering, x, y, u, v)
  }
}

proof fn search_finds_one(bitmap: Bitmap, x: Int, y: Int) {
  spec workpiece = Workpiece.open(bitmap)

  require not workpiece.is_air(x, y)

  claim workpiece.distance(x, y) == unbounded or any u: Int {
    any v: Int {
      workpiece.stays(u, v) and workpiece.distance(x, y) == apart(x, y, u, v)
    }
  }
}

pub proof fn Workpiece.one_stays_that_near(self, x: Int, y: Int) {
  require @can_be_measured(), not @is_air(x, y)
  require Int.min_value() <= x <= Int.max_value(), Int.min_value() <= y <= Int.max_value()
  claim if @keeps_nothing() {
    @distance(x, y) == unbounded
  } else {
    any u: Int {
      any v: Int { @stays(u, v) and @distance(x, y) == apart(x, y, u, v) }
    }
  }

  if @is_open {
    search_finds_one(@lettering, x, y)
    is_near_if_close(@lettering, x, y)
  } else {
    distance_is_least(@lettering, x, y)
  }
}

// A scan from the pixels that stay gives an open plate's distances.
pub proof fn scan_gives_distance(bitmap: Bitmap, kept: Bitmap, x: Int, y: Int, squared: Int) {
  spec workpiece = Workpiece.open(bitmap)

  require is_distance(kept, x, y, squared), not workpiece.is_air(x, y)
  require every u: Int {
    every v: Int { kept.pixel(u, v) == workpiece.stays(u, v) }
  }

  claim workpiece.distance(x, y) == squared

  unfold is_distance(kept, x, y, squared)
  search_finds_one(bitmap, x, y)
  prove every u: Int {
    every v: Int {
      if kept.pixel(u, v) { workpiece.distance(x, y) <= apart(x, y, u, v) }
    }
  } by {
    workpiece.none_stays_nearer(x, y, u, v)
  }
}

pub proof fn is_near_if_close(bitmap: Bitmap, x: Int, y: Int) {
  spec workpiece = Workpiece.open(bitmap)

  require not workpiece.is_air(x, y)

  claim is_near_kept(bitmap, x, y) == (workpiece.distance(x, y) <= 65_535 * 65_535)

  // Some pixel that stays is exactly as far as the distance, and none is nearer.
  search_finds_one(bitmap, x, y)
  prove every u: Int {
    every v: Int {
      if workpiece.stays(u, v) { workpiece.distance(x, y) <= apart(x, y, u, v) }
    }
  } by {
    workpiece.none_stays_nearer(x, y, u, v)
  }
}

// Keeping more brings no pixel farther from what stays, unless nothing did and just some of it does
// now.
pub proof fn can_still_open(bitmap: Bitmap, rest: Bitmap) {
  require can_open(bitmap), rest.width == bitmap.width, rest.height == bitmap.height
  require every x: Int {
    every y: Int { bitmap.pixel(x, y) or not rest.pixel(x, y) }
  }

  require not Workpiece.open(bitmap).keeps_nothing()
    or Workpiece.open(rest).keeps_nothing()
    or every x: Int {
      every y: Int { not rest.pixel(x, y) }
    }

  claim can_open(rest)

  prove every y in 0..bitmap.height {
    every x in 0..bitmap.width {
      if is_near_kept(bitmap, x, y) or not rest.pixel(x, y) { is_near_kept(rest, x, y) }
    }
  }
}
