// What a cutter sweeps, in the words that the second transform's claims use. None of this runs.

import ../bitmap { Bitmap }
import ./nearest { apart }
import ./workpiece { Workpiece }

// A cutter that covers the pixels within a squared distance of `reach`, on some plate. It goes
// to every safe centre that isn't in `skipped`, and here only those count as centres.
pub spec data Job { workpiece: Workpiece, reach: u32, skipped: Bitmap? }

pub spec fn Job.lettering(self) -> Bitmap { @workpiece.lettering }

pub spec fn Job.radius(self) -> Int { @reach.isqrt() }

pub spec fn Job.is_centre(self, x: Int, y: Int) -> Bool {
  @workpiece.distance(x, y) > @reach and not is_skipped(@skipped, x, y)
}

pub spec fn is_skipped(skipped: Bitmap?, x: Int, y: Int) -> Bool {
  skipped is some(bitmap) and bitmap.pixel(x, y)
}

pub spec fn can_skip(lettering: Bitmap, skipped: Bitmap?) -> Bool {
  if skipped is some(bitmap) {
    bitmap.width == lettering.width and bitmap.height == lettering.height
  } else {
    true
  }
}

pub spec fn Job.is_swept(self, x: Int, y: Int) -> Bool {
  opaque

  any v in 0..@lettering().height {
    any u in 0..@lettering().width { @is_centre(u, v) and apart(u, v, x, y) <= @reach }
  }
}

pub spec fn Job.is_missed(self, x: Int, y: Int) -> Bool {
  @lettering().pixel(x, y) and not @is_swept(x, y)
}

// In how many rows, from its own up or down, a centre covers the column at this offset.
pub spec fn cover_at(reach: u32, offset: Int) -> Int {
  opaque

  claim 0 <= result <= reach.isqrt() + 1

  if offset * offset <= reach { (reach - offset * offset).isqrt() + 1 } else { 0 }
}

proof fn cover_is_within_reach(reach: u32, offset: Int, rows: Int) {
  require rows >= 0
  claim (rows < cover_at(reach, offset)) == (offset * offset + rows * rows <= reach)
}

// A cover is longest in the centre's own column, and ends at the radius.
pub proof fn cover_has_ends(reach: u32, offset: Int) {
  claim cover_at(reach, 0) == reach.isqrt() + 1
  claim (cover_at(reach, offset) > 0) == (-reach.isqrt() <= offset <= reach.isqrt())
}

pub proof fn nearer_covers_more(reach: u32, near: Int, far: Int) {
  require 0 <= near <= far or far <= near <= 0
  claim cover_at(reach, near) >= cover_at(reach, far)
}

// The cover that pixel (u, y) gives column x, if it's a centre.
internal spec fn Job.cover_from(self, u: Int, x: Int, y: Int) -> Int {
  if @is_centre(u, y) { cover_at(@reach, x - u) } else { 0 }
}

// The column before `end` that gives the longest cover.
spec fn Job.best_before(self, x: Int, y: Int, end: Int) -> Int {
  opaque

  decreases end
  claim every u in 0..end { @cover_from(u, x, y) <= @cover_from(result, x, y) }

  if end <= 0 { return 0 }
  best = @best_before(x, y, end - 1)
  if @cover_from(end - 1, x, y) > @cover_from(best, x, y) { end - 1 } else { best }
}

pub spec fn Job.best_centre(self, x: Int, y: Int) -> Int { @best_before(x, y, @lettering().width) }

// A pixel's cover from the centres in its own row.
pub spec fn Job.own_cover(self, x: Int, y: Int) -> Int {
  opaque

  claim 0 <= result <= @radius() + 1

  @cover_from(@best_centre(x, y), x, y)
}

pub proof fn Job.own_cover_is_longest(self, x: Int, y: Int, u: Int) {
  claim @own_cover(x, y) == @cover_from(@best_centre(x, y), x, y)
  claim @own_cover(x, y) >= @cover_from(u, x, y)
}

// What's left at row y of the covers from row `start` on. They go down if `step` is 1, and up if
// it's -1.
pub spec fn Job.cover(self, x: Int, y: Int, start: Int, step: Int) -> Int {
  opaque

  decreases (if step > 0 { y - start } else { start - y }) + 1
  claim 0 <= result <= @radius() + 1

  if (if step > 0 { y < start } else { y > start }) { return 0 }
  max(@own_cover(x, y), @cover(x, if step > 0 { y - 1 } else { y + 1 }, start, step) - 1)
}

// How many rows y is past `start`, in the direction of `step`.
pub spec fn rows_past(y: Int, start: Int, step: Int) -> Int {
  if step > 0 { y - start } else { start - y }
}

// A cover is at least what's left of any earlier row's own.
pub proof fn Job.cover_lasts(self, x: Int, y: Int, start: Int, step: Int, v: Int) {
  require step == 1 or step == -1, rows_past(v, start, step) >= 0, rows_past(y, v, step) >= 0
  decreases rows_past(y, v, step)
  claim @cover(x, y, start, step) >= @own_cover(x, v) - rows_past(y, v, step)

  if y != v { @cover_lasts(x, y - step, start, step, v) }
}

// The row whose own cover it's what is left of.
spec fn Job.source(self, x: Int, y: Int, start: Int, step: Int) -> Int {
  opaque

  decreases rows_past(y, start, step) + 1
  claim if @cover(x, y, start, step) > 0 {
    rows_past(result, start, step) >= 0
      and rows_past(y, result, step) >= 0
      and @cover(x, y, start, step) == @own_cover(x, result) - rows_past(y, result, step)
  } by {
    unfold @cover(x, y, start, step)
  }

  if rows_past(y, start, step) < 0 or @cover(x, y, start, step) == @own_cover(x, y) { return y }
  @source(x, if step > 0 { y - 1 } else { y + 1 }, start, step)
}

// A cover comes from a centre in those rows that reaches the pixel, which then needn't stay.
pub proof fn Job.cover_has_centre(self, x: Int, y: Int, start: Int, step: Int) {
  require @cover(x, y, start, step) > 0
  claim @is_swept(x, y) and not @workpiece.stays(x, y)
  claim any v in min(y, start)..max(y, start) + 1 {
    any u in 0..@lettering().width { @is_centre(u, v) }
  }

  v = @source(x, y, start, step)
  u = @best_centre(x, v)
  @own_cover_is_longest(x, v, u)
  cover_is_within_reach(@reach, x - u, rows_past(y, v, step))
  if @workpiece.stays(x, y) { @workpiece.none_stays_nearer(u, v, x, y) }
}

// A pixel is swept just when a cover from above or below gets to it.
pub proof fn Job.covers_sweep(self, x: Int, y: Int) {
  spec last = @lettering().height - 1
  claim @is_swept(x, y) == (@cover(x, y, 0, 1) > 0 or @cover(x, y, last, -1) > 0)
  claim not (@workpiece.stays(x, y) and @is_swept(x, y))

  if @cover(x, y, 0, 1) > 0 { @cover_has_centre(x, y, 0, 1) }
  if @cover(x, y, last, -1) > 0 { @cover_has_centre(x, y, last, -1) }
  prove every v in 0..@lettering().height {
    every u in 0..@lettering().width {
      if @is_centre(u, v) and apart(u, v, x, y) <= @reach {
        @cover(x, y, 0, 1) > 0 or @cover(x, y, last, -1) > 0
      }
    }
  } by {
    if v <= y {
      cover_is_within_reach(@reach, x - u, y - v)
      @cover_lasts(x, y, 0, 1, v)
    } else {
      cover_is_within_reach(@reach, x - u, v - y)
      @cover_lasts(x, y, last, -1, v)
    }
  }
}

// The covers from before row `middle` can be counted apart from the rest.
pub proof fn Job.cover_splits(self, x: Int, y: Int, start: Int, middle: Int, step: Int) {
  require step == 1 or step == -1,
    rows_past(middle, start, step) >= 0,
    rows_past(y, middle, step) >= -1
  decreases rows_past(y, middle, step) + 1
  claim @cover(x, y, start, step) == max(
    @cover(x, y, middle, step),
    @cover(x, middle - step, start, step) - rows_past(y, middle, step) - 1,
  )

  if y != middle - step { @cover_splits(x, y - step, start, middle, step) }
}

// A centre has the longest cover that there is, and a pixel that stays has none.
pub proof fn Job.settles(self, x: Int, y: Int, start: Int, step: Int) {
  spec cover = if @is_centre(x, y) { @radius() + 1 } else { 0 }

  require @is_centre(x, y) or @workpiece.stays(x, y),
    step == 1 or step == -1,
    rows_past(y, start, step) >= 0

  claim @own_cover(x, y) == cover and @cover(x, y, start, step) == cover

  @own_cover_is_longest(x, y, x)
  if @cover(x, y, start, step) > 0 { @cover_has_centre(x, y, start, step) }
}
