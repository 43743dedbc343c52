// What has to stay on a closed or an open plate, and how far a pixel is from it. None of this runs.

import ../bitmap { Bitmap }
import ../distances/distances { unbounded }
import ./nearest { apart, distance_at, distance_is_least, none_is_nearer }
import ../distances/scan { endless, is_distance }

// Whether (x, y) is off the edge of an open plate.
pub spec fn is_air(bitmap: Bitmap, is_open: Bool, x: Int, y: Int) -> Bool {
  is_open and not (0 <= x < bitmap.width and 0 <= y < bitmap.height)
}

pub spec fn stays(bitmap: Bitmap, is_open: Bool, x: Int, y: Int) -> Bool {
  not bitmap.pixel(x, y) and not is_air(bitmap, is_open, x, y)
}

// The plate is open, and all of its pixels are lettering.
pub spec fn keeps_nothing(bitmap: Bitmap, is_open: Bool) -> Bool {
  is_open and every v in 0..bitmap.height {
    every u in 0..bitmap.width { bitmap.pixel(u, v) }
  }
}

// Whether a clear pixel of the bitmap is at most 65,535 from (x, y).
pub spec fn is_near_kept(bitmap: Bitmap, x: Int, y: Int) -> Bool {
  opaque

  any u: Int {
    any v: Int {
      stays(bitmap, true, u, v) and apart(x, y, u, v) <= 65_535 * 65_535
    }
  }
}

pub spec fn can_open(bitmap: Bitmap) -> Bool {
  keeps_nothing(bitmap, is_open: true) or every y in 0..bitmap.height {
    every x in 0..bitmap.width { is_near_kept(bitmap, x, y) }
  }
}

// The least squared distance from (x, y) to a clear pixel of row v, before column `end`.
spec fn search_row(bitmap: Bitmap, x: Int, y: Int, v: Int, end: Int) -> Int {
  opaque

  decreases end
  claim 0 <= result <= endless
  claim every u in 0..end { bitmap.pixel(u, v) or result <= apart(x, y, u, v) }
  claim result == endless
    or any u in 0..end { not bitmap.pixel(u, v) and result == apart(x, y, u, v) }

  if end <= 0 { return endless }
  least = search_row(bitmap, x, y, v, end - 1)
  if bitmap.pixel(end - 1, v) { least } else { min(least, apart(x, y, end - 1, v)) }
}

// The same for all the rows before `end`.
spec fn search(bitmap: Bitmap, x: Int, y: Int, end: Int) -> Int {
  opaque

  decreases end
  claim 0 <= result <= endless
  claim every v in 0..end { result <= search_row(bitmap, x, y, v, bitmap.width) }
  claim result == endless or any v in 0..end { result == search_row(bitmap, x, y, v, bitmap.width) }

  if end <= 0 { return endless }
  min(search(bitmap, x, y, end - 1), search_row(bitmap, x, y, end - 1, bitmap.width))
}

// The squared distance to the nearest pixel that has to stay.
pub spec fn distance_on(bitmap: Bitmap, is_open: Bool, x: Int, y: Int) -> Int {
  opaque

  claim result >= 0 and (bitmap.pixel(x, y) or result == 0)
  claim is_open or result == distance_at(bitmap, x, y)

  if not is_open { return distance_at(bitmap, x, y) }
  if not bitmap.pixel(x, y) { return 0 }
  if keeps_nothing(bitmap, is_open: true) { unbounded } else { search(bitmap, x, y, bitmap.height) }
}

pub proof fn none_stays_nearer(bitmap: Bitmap, is_open: Bool, x: Int, y: Int, u: Int, v: Int) {
  require stays(bitmap, is_open, u, v)
  claim distance_on(bitmap, is_open, x, y) <= apart(x, y, u, v)

  if is_open {
    prove search(bitmap, x, y, bitmap.height) <= search_row(bitmap, x, y, v, bitmap.width)
  } else {
    none_is_nearer(bitmap, x, y, u, v)
  }
}

proof fn are_not_endlessly_apart(bitmap: Bitmap, x: Int, y: Int, u: Int, v: Int) {
  require not is_air(bitmap, true, x, y), not is_air(bitmap, true, u, v)
  claim apart(x, y, u, v) < endless
}

pub proof fn one_stays_that_near(bitmap: Bitmap, is_open: Bool, x: Int, y: Int) {
  spec distance = distance_on(bitmap, is_open, x, y)

  require not is_air(bitmap, is_open, x, y)

  claim if keeps_nothing(bitmap, is_open) {
    distance == unbounded
  } else {
    any u: Int {
      any v: Int {
        stays(bitmap, is_open, u, v) and distance == apart(x, y, u, v)
      }
    }
  }

  if not is_open {
    distance_is_least(bitmap, x, y)
  } else {
    prove every v in 0..bitmap.height {
      every u in 0..bitmap.width { bitmap.pixel(u, v) or distance < endless }
    } by {
      are_not_endlessly_apart(bitmap, x, y, u, v)
    }
  }
}

// A scan whose targets are the clear pixels gives an open plate's distances.
pub proof fn scan_gives_distance(bitmap: Bitmap, kept: Bitmap, x: Int, y: Int, squared: Int) {
  require is_distance(kept, x, y, squared), not is_air(bitmap, true, x, y)
  require every u: Int {
    every v: Int { kept.pixel(u, v) == stays(bitmap, true, u, v) }
  }

  claim (squared == endless) == keeps_nothing(bitmap, is_open: true) and 0 <= squared <= endless
  claim distance_on(bitmap, true, x, y) == if squared == endless { unbounded } else { squared }

  unfold is_distance(kept, x, y, squared)
  one_stays_that_near(bitmap, true, x, y)
  prove every u: Int {
    every v: Int {
      if kept.pixel(u, v) {
        distance_on(bitmap, true, x, y) <= apart(x, y, u, v) < endless
      }
    }
  } by {
    none_stays_nearer(bitmap, true, x, y, u, v)
    are_not_endlessly_apart(bitmap, x, y, u, v)
  }
}

pub proof fn is_near_if_close(bitmap: Bitmap, x: Int, y: Int) {
  require not is_air(bitmap, true, x, y), not keeps_nothing(bitmap, is_open: true)
  claim is_near_kept(bitmap, x, y) == (distance_on(bitmap, true, x, y) <= 65_535 * 65_535)

  // Some pixel that stays is exactly as far as the distance, and none is nearer.
  one_stays_that_near(bitmap, true, x, y)
  prove every u: Int {
    every v: Int {
      if stays(bitmap, true, u, v) { distance_on(bitmap, true, x, y) <= apart(x, y, u, v) }
    }
  } by {
    none_stays_nearer(bitmap, true, x, y, u, v)
  }
}

// Keeping more brings no pixel farther from what stays, unless nothing did and just some of it does
// now.
pub proof fn can_still_open(bitmap: Bitmap, rest: Bitmap) {
  require can_open(bitmap), rest.width == bitmap.width, rest.height == bitmap.height
  require every x: Int {
    every y: Int { bitmap.pixel(x, y) or not rest.pixel(x, y) }
  }

  require not keeps_nothing(bitmap, is_open: true)
    or keeps_nothing(rest, is_open: true)
    or every x: Int {
      every y: Int { not rest.pixel(x, y) }
    }

  claim can_open(rest)

  prove every y in 0..bitmap.height {
    every x in 0..bitmap.width {
      if is_near_kept(bitmap, x, y) or not rest.pixel(x, y) { is_near_kept(rest, x, y) }
    }
  }
}
