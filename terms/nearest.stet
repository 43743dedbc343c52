// What a pixel's distance is, in the words that the transform's claims use. None of this runs.
//
// The distance is defined from the gaps of the pixel's row, and `distance_is_least` proves that
// it's the one that a search of every pixel finds.

import ../bitmap { Bitmap }
import ../distances {
  Envelope, clear_pixel_is_exposed, gap_at, gap_changes_slowly, gap_ends, gap_is_least, has_margins,
  has_strips, height, is_corner, is_exposed, is_gap_row, lowest_height, lowest_site, margin,
  max_gap, nearer_is_lower, winner_is_corner, wins,
}

// The squared distance between two pixels.
pub spec fn apart(x: Int, y: Int, u: Int, v: Int) -> Int { (x - u) * (x - u) + (y - v) * (y - v) }

// The height of a column's parabola at a pixel.
internal spec fn height_at(bitmap: Bitmap, column: Int, x: Int, y: Int) -> Int {
  height(column, gap_at(bitmap, column, y), x)
}

// The leftmost of the columns from -1 to `last` whose parabola is the lowest.
spec fn best_column(bitmap: Bitmap, x: Int, y: Int, last: Int) -> Int {
  opaque

  decreases last + 1
  claim -1 <= result <= max(last, -1)
  claim every column in -1..last + 1 {
    height_at(bitmap, result, x, y) + Int(column < result) <= height_at(bitmap, column, x, y)
  }

  if last < 0 { return -1 }
  best = best_column(bitmap, x, y, last - 1)
  if height_at(bitmap, last, x, y) < height_at(bitmap, best, x, y) { last } else { best }
}

// The column of the nearest clear pixel.
pub spec fn nearest_column(bitmap: Bitmap, x: Int, y: Int) -> Int {
  opaque

  claim -1 <= result <= bitmap.width

  best_column(bitmap, x, y, bitmap.width)
}

// The squared distance to the nearest pixel that's clear or outside.
pub spec fn distance_at(bitmap: Bitmap, x: Int, y: Int) -> Int {
  opaque

  claim result >= 0 and (bitmap.pixel(x, y) or result == 0)

  if bitmap.pixel(x, y) { height_at(bitmap, nearest_column(bitmap, x, y), x, y) } else { 0 }
}

pub proof fn nearest_is_lowest(bitmap: Bitmap, x: Int, y: Int, column: Int) {
  spec nearest = nearest_column(bitmap, x, y)

  require 0 <= x < bitmap.width

  claim distance_at(bitmap, x, y) == height_at(bitmap, nearest, x, y)
  claim distance_at(bitmap, x, y) + Int(column < nearest) <= height_at(bitmap, column, x, y)

  prove height_at(bitmap, nearest, x, y) <= height_at(bitmap, x, x, y)
  if column < -1 { nearer_is_lower(-1, 0, column, 0, x) }

  if column > bitmap.width { nearer_is_lower(bitmap.width, 0, column, 0, x) }
}

pub proof fn square_is_within(n: Int, limit: Int) {
  require -limit <= n <= limit
  claim n * n <= limit * limit
}

// A gap that was cut off only gives a distance in the pixel's own column.
proof fn nearest_gap_is_whole(bitmap: Bitmap, x: Int, y: Int) {
  spec nearest = nearest_column(bitmap, x, y)

  require 0 <= x < bitmap.width

  claim nearest == x or gap_at(bitmap, nearest, y) < max_gap

  if gap_at(bitmap, nearest, y) == max_gap {
    nearer_is_lower(x, gap_at(bitmap, x, y), nearest, max_gap, x)
  }
}

// No pixel that has to stay is nearer than the distance.
pub proof fn none_is_nearer(bitmap: Bitmap, x: Int, y: Int, u: Int, v: Int) {
  require not bitmap.pixel(u, v)
  claim distance_at(bitmap, x, y) <= apart(x, y, u, v)

  unfold height(u, max(v - y, y - v), x)
  if bitmap.pixel(x, y) {
    nearest_is_lowest(bitmap, x, y, u)
    gap_is_least(bitmap, u, y, v)
    nearer_is_lower(u, gap_at(bitmap, u, y), u, max(v - y, y - v), x)
  }
}

// A pixel that has to stay, and is the nearest such to (x, y).
internal spec fn nearest_pixel(bitmap: Bitmap, x: Int, y: Int) -> (Int, Int) {
  opaque

  if not bitmap.pixel(x, y) { return (x, y) }
  column = nearest_column(bitmap, x, y)
  gap = gap_at(bitmap, column, y)
  if gap < max_gap {
    return (column, if bitmap.pixel(column, y - gap) { y + gap } else { y - gap })
  }

  // The gap was cut off, but some edge of the bitmap is no farther.
  if x < max_gap { return (-1, y) }
  if y < max_gap { return (x, -1) }
  if bitmap.width - x <= max_gap { (bitmap.width, y) } else { (x, bitmap.height) }
}

internal proof fn distance_is_least(bitmap: Bitmap, x: Int, y: Int) {
  spec (u, v) = (nearest_pixel(bitmap, x, y).0, nearest_pixel(bitmap, x, y).1)
  claim not bitmap.pixel(u, v) and distance_at(bitmap, x, y) == apart(x, y, u, v)
  claim (u, v) == (x, y) or -1 <= u <= bitmap.width and -max_gap <= v <= bitmap.height + max_gap
  claim distance_at(bitmap, x, y) <= max_gap * max_gap

  if bitmap.pixel(x, y) {
    column = nearest_column(bitmap, x, y)
    gap = gap_at(bitmap, column, y)
    nearest_is_lowest(bitmap, x, y, x)
    nearest_gap_is_whole(bitmap, x, y)
    gap_ends(bitmap, column, y)
    none_is_nearer(bitmap, x, y, u, v)
    nearer_is_lower(x, gap_at(bitmap, x, y), x, max_gap, x)
    unfold height(x, max_gap, x)
    if gap == max_gap {
      // This is what the limit on a bitmap's short side is for: an edge is straight across, and
      // near.
      prove u == x and -max_gap <= y - v <= max_gap or v == y and -max_gap <= x - u <= max_gap
      square_is_within(x - u + y - v, max_gap)
    }
  }
}

// The nearest clear pixel to (x, y) is in another column, and on `row` or beyond it.
pub spec fn looks_across(bitmap: Bitmap, x: Int, y: Int, row: Int) -> Bool {
  column = nearest_column(bitmap, x, y)
  0 <= x < bitmap.width
    and column != x
    and gap_at(bitmap, column, y) == gap_at(bitmap, column, row) + max(y - row, row - y)
}

// Every other column's gap grows by at most as much on the way from that row, so the nearest one
// wins there too.
pub proof fn wins_across(gaps: [u16], bitmap: Bitmap, x: Int, y: Int, row: Int) {
  spec column = nearest_column(bitmap, x, y)
  spec rise = max(y - row, row - y)

  require is_gap_row(gaps, bitmap, row), 0 <= x < bitmap.width
  require gap_at(bitmap, column, y) == gap_at(bitmap, column, row) + rise

  claim wins(gaps, column + margin, x + margin, rise)

  prove every other in 0..gaps.size {
    height(column + margin, gaps[column + margin] + rise, x + margin) + Int(other < column + margin)
      <= height(other, gaps[other] + rise, x + margin)
  } by {
    nearest_is_lowest(bitmap, x, y, other - margin)
    gap_changes_slowly(bitmap, other - margin, y, row)
    nearer_is_lower(
      other - margin,
      gap_at(bitmap, other - margin, y),
      other - margin,
      gaps[other] + rise,
      x,
    )
  }
}

pub proof fn row_gives_distance(gaps: [u16], bitmap: Bitmap, x: Int, y: Int) {
  spec column = nearest_column(bitmap, x, y)

  require is_gap_row(gaps, bitmap, y), 0 <= x < bitmap.width

  claim lowest_site(gaps, x + margin) == column + margin
  claim lowest_height(gaps, x + margin) == distance_at(bitmap, x, y)

  wins_across(gaps, bitmap, x, y, y)
  nearest_is_lowest(bitmap, x, y, x)
}

// A clear pixel that's found across a row is either near it, or beyond one of its neighbours too.
pub proof fn looks_farther(bitmap: Bitmap, x: Int, y: Int, row: Int, above: Int, below: Int) {
  spec column = nearest_column(bitmap, x, y)
  spec gap = gap_at(bitmap, column, row)

  require looks_across(bitmap, x, y, row), above < row < below

  claim not bitmap.pixel(column, row - gap) or not bitmap.pixel(column, row + gap)
  claim if not bitmap.pixel(column, row - gap) and row - gap <= above {
    looks_across(bitmap, x, y, above) and gap_at(bitmap, column, above) == above - (row - gap)
  }

  claim if not bitmap.pixel(column, row + gap) and row + gap >= below {
    looks_across(bitmap, x, y, below) and gap_at(bitmap, column, below) == row + gap - below
  }

  nearest_gap_is_whole(bitmap, x, y)
  gap_ends(bitmap, column, row)
  gap_changes_slowly(bitmap, column, y, above)
  gap_changes_slowly(bitmap, column, y, below)
  if not bitmap.pixel(column, row - gap) { gap_is_least(bitmap, column, above, row - gap) }

  if not bitmap.pixel(column, row + gap) { gap_is_least(bitmap, column, below, row + gap) }
}

// The envelope is that of this row, and has the column of each clear pixel that's found across it.
pub spec fn serves(envelope: Envelope, gaps: [u16], bitmap: Bitmap, row: Int) -> Bool {
  opaque

  is_gap_row(gaps, bitmap, row)
    and envelope.is_of(gaps)
    and envelope.is_complete(gaps, bitmap.width)
    and every y in 0..bitmap.height {
      every x in 0..bitmap.width {
        if looks_across(bitmap, x, y, row) { envelope.keeps(nearest_column(bitmap, x, y) + margin) }
      }
    }
}

internal proof fn has_shape(gaps: [u16], bitmap: Bitmap, row: Int) {
  require is_gap_row(gaps, bitmap, row)
  claim has_margins(gaps, bitmap.width) and has_strips(gaps)
}

proof fn is_worth_stacking(gaps: [u16], bitmap: Bitmap, x: Int, y: Int, row: Int) {
  spec site = nearest_column(bitmap, x, y) + margin

  require is_gap_row(gaps, bitmap, row), looks_across(bitmap, x, y, row)
  require 0 <= y < bitmap.height, 0 <= row < bitmap.height

  claim is_corner(gaps, site) and is_exposed(gaps, site)

  wins_across(gaps, bitmap, x, y, row)
  winner_is_corner(gaps, site, x + margin, max(y - row, row - y))
}

proof fn serves_its_row(envelope: Envelope, gaps: [u16], bitmap: Bitmap, row: Int) {
  require is_gap_row(gaps, bitmap, row), envelope.is_of(gaps), 0 <= row < bitmap.height
  require every site in margin..gaps.size - margin {
    if gaps[site] == 0 and is_corner(gaps, site) and is_exposed(gaps, site) { envelope.keeps(site) }
  }

  require every y in 0..bitmap.height {
    every x in 0..bitmap.width {
      if looks_across(bitmap, x, y, row) { envelope.keeps(nearest_column(bitmap, x, y) + margin) }
    }
  }

  claim serves(envelope, gaps, bitmap, row)

  prove every x in margin..margin + bitmap.width {
    lowest_site(gaps, x) == x or envelope.keeps(lowest_site(gaps, x))
  } by {
    row_gives_distance(gaps, bitmap, x - margin, row)
  }

  prove every site in margin - 1..margin + bitmap.width + 1 {
    if is_corner(gaps, site) and gaps[site] == 0 { envelope.keeps(site) }
  } by {
    clear_pixel_is_exposed(gaps, site)
  }
}

// It's enough to stack the corners.
pub proof fn corners_serve(envelope: Envelope, gaps: [u16], bitmap: Bitmap, row: Int) {
  require is_gap_row(gaps, bitmap, row), envelope.is_of(gaps), 0 <= row < bitmap.height
  require every site in margin..gaps.size - margin {
    if is_corner(gaps, site) and is_exposed(gaps, site) { envelope.keeps(site) }
  }

  claim serves(envelope, gaps, bitmap, row)

  prove every y in 0..bitmap.height {
    every x in 0..bitmap.width {
      if looks_across(bitmap, x, y, row) { envelope.keeps(nearest_column(bitmap, x, y) + margin) }
    }
  } by {
    is_worth_stacking(gaps, bitmap, x, y, row)
  }

  serves_its_row(envelope, gaps, bitmap, row)
}

// A row whose envelope has been found.
pub spec data Stacked { envelope: Envelope, gaps: [u16], row: Int }

// Between two such rows, it's enough to stack their corners and those with short gaps.
pub proof fn neighbours_serve(
  bitmap: Bitmap,
  middle: Stacked,
  above: Stacked,
  below: Stacked,
  near: Int,
) {
  spec (envelope, gaps, row) = (middle.envelope, middle.gaps, middle.row)

  require is_gap_row(gaps, bitmap, row), envelope.is_of(gaps), 0 <= row < bitmap.height
  require serves(above.envelope, above.gaps, bitmap, above.row),
    serves(below.envelope, below.gaps, bitmap, below.row)
  require above.row < row < below.row, near + 1 >= max(row - above.row, below.row - row)
  require every site in margin..gaps.size - margin {
    is_tried = gaps[site] <= near or above.envelope.keeps(site) or below.envelope.keeps(site)
    if is_tried and is_corner(gaps, site) and is_exposed(gaps, site) { envelope.keeps(site) }
  }

  claim serves(envelope, gaps, bitmap, row)

  prove every y in 0..bitmap.height {
    every x in 0..bitmap.width {
      if looks_across(bitmap, x, y, row) { envelope.keeps(nearest_column(bitmap, x, y) + margin) }
    }
  } by {
    is_worth_stacking(gaps, bitmap, x, y, row)
    looks_farther(bitmap, x, y, row, above.row, below.row)
  }

  serves_its_row(envelope, gaps, bitmap, row)
}
