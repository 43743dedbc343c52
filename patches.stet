// What's left uncut, as patches of pixels that touch.

import parallel
import ./bitmap { Bitmap }
import ./cutter { Length }
import ./depths { Depth, depths_of }
import ./groups { Groups }
import ./runs { Run, are_laid_out, drawn, runs_of }

// A pixel's place. (0, 0) is at the top left.
pub data Spot { x: Int, y: Int }

// How deep a patch may be without being a flaw, in the diameter's unit.
pub type Tolerance = Int where it >= 0

// Missed pixels that touch, at a side or a corner.
pub data Patch {
  count: Int,
  top_left: Spot,  // The corners of its bounding box, which are both inside that.
  bottom_right: Spot,
  worst_spot: Spot,     // Its deepest pixel, or the first in reading order if several tie.
  squared_depth: Int?,  // From the worst spot to the nearest cut pixel. A lost patch has none.
}

// Whether the patch touches no cut pixel, even at a corner. Its worst spot is then its first pixel.
pub fn Patch.is_lost(self) -> Bool { @squared_depth is none }

// Whether the patch is lost, or its depth times the pixel size is more than the tolerance. The
// pixel size has no default, since leaving it out by mistake would let flaws pass.
pub fn Patch.is_flaw(self, tolerance: Tolerance, pixel_size: Length) -> Bool {
  claim never panics
  claim result
    == (@squared_depth is none
      or (@squared_depth else 0) * pixel_size * pixel_size > tolerance * tolerance)

  squared_depth = @squared_depth else return true
  squared_depth > i128(tolerance) * i128(tolerance) / (i128(pixel_size) * i128(pixel_size))
}

// The patches of what's left, in the order of their first pixels. Run i is in `patches[labels[i]]`.
internal type Survey { runs: List<Run>, labels: List<Int>, patches: List<Patch> }

internal spec fn Survey.is_of(self, left: Bitmap) -> Bool {
  are_laid_out(@runs, left.width, left.height)
    and @labels.size == @runs.size
    and every i in 0..@labels.size { 0 <= @labels[i] < @patches.size }
}

internal fn Survey.new(left: Bitmap, cut: Bitmap) -> Survey {
  proved require cut.width == left.width and cut.height == left.height
  claim result.is_of(left)

  runs = runs_of(left)
  (groups, depths) = parallel.both_complete(() => Groups.new(runs), () => depths_of(runs, cut))
  Groups { labels, firsts } = take groups

  // Two pixels touch just when their squared distance is at most 2.
  var touches_cut = List.filled(firsts.size, false)
  for i, depth in depths {
    if depth.least <= 2 { touches_cut[labels[i]] = true }
  }

  var patches = List.filled_by(firsts.size, g => Patch.begun_at(runs[firsts[g]], touches_cut[g]))
  for i, run in runs { patches[labels[i]].add(run, depths[i]) }

  Survey { runs, labels, patches }
}

// Returns a patch that's ready for its runs, of which this is the first.
inline fn Patch.begun_at(run: Run, touches_cut: Bool) -> Patch {
  first = Spot { x: run.from, y: run.y }
  Patch {
    count: 0,
    top_left: first,
    bottom_right: first,
    worst_spot: first,
    squared_depth: if touches_cut { 0 } else { none },
  }
}

// The runs have to come in reading order.
inline fn Patch.add(edit self, run: Run, depth: Depth) {
  @count += run.to - run.from
  @top_left.x = min(@top_left.x, run.from)
  @bottom_right = Spot { x: max(@bottom_right.x, run.to - 1), y: run.y }
  if @squared_depth is some(so_far) and depth.most > so_far {
    (@squared_depth, @worst_spot) = (depth.most, Spot { x: depth.x, y: run.y })
  }
}

// Returns the pixels of the patches that are flaws. `left` is what was surveyed.
internal fn Survey.flaws(self, left: Bitmap, tolerance: Tolerance, pixel_size: Length) -> Bitmap {
  proved require @is_of(left)
  claim result.width == left.width and result.height == left.height

  are_flaws = @patches.map(patch => patch.is_flaw(tolerance, pixel_size))
  drawn(@runs, @labels.map(label => are_flaws[label]), left)
}

internal fn Survey.worst_first(take self) -> List<Patch> {
  var patches = take @patches
  patches.sort_with(is_worse)
  patches
}

// Lost patches come first, and then the deepest. Ties go by worst spot, in reading order.
fn is_worse(a: Patch, b: Patch) -> Bool {
  if a.squared_depth == b.squared_depth {
    return (a.worst_spot.y, a.worst_spot.x) < (b.worst_spot.y, b.worst_spot.x)
  }

  depth = a.squared_depth else return true
  b.squared_depth is some(other) and depth > other
}
