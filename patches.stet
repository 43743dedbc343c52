// What's left uncut, as patches of pixels that touch.

import parallel
import ./bitmap { Band, Bitmap, Side, are_sized, bit_at, fill_bits, find_bit, packed, words_for }
import ./cutter { Length }
import ./terms/touching { pixels_touch, runs_touch, touches_cut, touching_columns }

part patches/runs, patches/groups, patches/depths, patches/ways, patches/grid
part patches/proofs/depths, patches/proofs/flaws, patches/proofs/patches, patches/proofs/ways

// A pixel's place. (0, 0) is at the top left.
pub data Spot { x: Int, y: Int }

// How deep a patch may be without being a flaw, in the diameter's unit.
pub type Tolerance = Int where it >= 0

// Missed pixels that touch, at a side or a corner.
pub data Patch {
  count: Int,
  top_left: Spot,  // The corners of its bounding box, which are both inside that.
  bottom_right: Spot,
  worst_spot: Spot,  // Its deepest pixel, or the first in reading order if several tie.

  // The shortest way to the worst spot from a cut pixel, over missed pixels only. A step counts 10
  // tenths of a pixel, or 14 if it's to a corner. A lost patch has none.
  depth_in_tenths: Int?,
}

// Whether the patch touches no cut pixel, even at a corner. Its worst spot is then its first pixel.
pub fn Patch.is_lost(self) -> Bool { @depth_in_tenths is none }

// Whether the patch is lost, or its depth times the pixel size is more than ten times the
// tolerance. The pixel size has no default, since leaving it out by mistake would let flaws pass.
pub fn Patch.is_flaw(self, tolerance: Tolerance, pixel_size: Length) -> Bool {
  claim never panics
  claim result
    == (@depth_in_tenths is none or (@depth_in_tenths else 0) * pixel_size > 10 * tolerance)

  depth = @depth_in_tenths else return true
  i128(depth) * i128(pixel_size) > 10 * i128(tolerance)
}

// The patches of what's left, in the order of their first pixels. Each is one group of runs.
internal type Survey { runs: List<Run>, groups: Groups, patches: List<Patch> }

// Which patch a pixel lies in, or -1 if it's in none.
spec fn Survey.label_at(self, x: Int, y: Int) -> Int {
  opaque

  i = @runs.find_where(run => run.has(x, y)) else return -1
  @groups.labels.get(i) else -1
}

// Each pixel that's left lies in one patch, with all that touch it, and each patch is joined up.
spec fn Survey.divides(self, left: Bitmap) -> Bool {
  opaque

  claim if result {
    are_laid_out(@runs, left.width, left.height) and @is_labelled()
  }

  are_laid_out(@runs, left.width, left.height)
    and have_pixels(@runs, left, left.height)
    and @is_labelled()
    and are_firsts(@groups.firsts, @groups.labels)
    and is_closed(@runs, @groups.labels, [])
    and are_joined_up(@runs, @groups.firsts, @groups.labels, @runs.size)
}

spec fn Survey.is_labelled(self) -> Bool {
  @groups.labels.size == @runs.size
    and @groups.firsts.size == @patches.size
    and every i in 0..@runs.size { 0 <= @groups.labels[i] < @patches.size }
}

// The patch is lost just when none of the pixels with this label touches the cut. Otherwise each
// has a way that's no longer than its depth, and its worst spot is the first that has none shorter.
spec fn Survey.has_depth(self, label: Int, patch: Patch, left: Bitmap, cut: Bitmap) -> Bool {
  opaque

  worst = patch.worst_spot
  depth = patch.depth_in_tenths else return every x: Int {
    every y: Int { @label_at(x, y) != label or not touches_cut(cut, x, y) }
  }

  (any x: Int {
    any y: Int { @label_at(x, y) == label and touches_cut(cut, x, y) }
  })
    and @label_at(worst.x, worst.y) == label
    and not has_way(left, cut, worst.x, worst.y, depth - 1)
    and every x: Int {
      every y: Int {
        @label_at(x, y) != label
          or has_way(left, cut, x, y, depth - Int(y < worst.y or y == worst.y and x < worst.x))
      }
    }
}

internal spec fn Survey.is_of(self, left: Bitmap, cut: Bitmap) -> Bool {
  are_apart(left, cut)
    and @divides(left)
    and every g in 0..@patches.size { @has_depth(g, @patches[g], left, cut) }
}

internal fn Survey.new(left: Bitmap, cut: Bitmap) -> Survey {
  proved require are_apart(left, cut)
  claim result.is_of(left, cut)

  runs = runs_of(left)
  (groups, depths) =
    parallel.both_complete(() => Groups.new(runs), () => depths_of(runs, left, cut))
  patches = sum_up(runs, groups, depths)
  survey = Survey { runs, groups, patches }
  prove every g in 0..survey.patches.size { survey.has_depth(g, survey.patches[g], left, cut) } by {
    survey.has_depth_of_runs(left, cut, depths, g)
  }

  survey
}

// Returns a patch for each group.
fn sum_up(runs: [Run], groups: Groups, depths: [Depth]) -> List<Patch> {
  proved require are_laid_out(runs, 1 << 31, 1 << 31) and depths.size == runs.size
  proved require every i in 0..runs.size {
    depths[i].length >= 0 and runs[i].from <= depths[i].x < runs[i].to
  }

  proved require groups.labels.size == runs.size and are_firsts(groups.firsts, groups.labels)
  proved require every i in 0..runs.size { 0 <= groups.labels[i] < groups.firsts.size }
  claim result.size == groups.firsts.size
  claim every g in 0..result.size {
    result[g].is_lost() == depths[groups.firsts[g]].is_lost()
      and result[g].is_deepest(runs, groups.labels, depths, g, runs.size)
  }

  (labels, firsts) = (groups.labels[..], groups.firsts[..])
  var patches = firsts.map(first => Patch.begun_at(runs[first], depths[first]))
  for i, run in runs {
    invariant patches.size == firsts.size and every g in 0..firsts.size {
      patches[g].is_lost() == depths[firsts[g]].is_lost()
        and patches[g].is_deepest(runs, labels, depths, g, max(i, firsts[g] + 1))
    }

    invariant every g in 0..firsts.size {
      0 <= patches[g].count <= if i == 0 { 0 } else { runs[i - 1].y * (1 << 31) + runs[i - 1].to }
    }

    patches[labels[i]].add(run, depths[i])
  }

  patches
}

// Returns a patch that's as deep as its first run, but has counted no pixels until that's added. A
// way leads to all of a patch's runs or to none, so the first also shows whether it's lost.
inline fn Patch.begun_at(run: Run, depth: Depth) -> Patch {
  first = Spot { x: run.from, y: run.y }
  Patch {
    count: 0,
    top_left: first,
    bottom_right: first,
    worst_spot: if depth.is_lost() { first } else { Spot { x: depth.x, y: run.y } },
    depth_in_tenths: if depth.is_lost() { none } else { depth.length },
  }
}

// The runs have to come in reading order.
inline fn Patch.add(edit self, run: Run, depth: Depth) {
  @count += run.to - run.from
  @top_left.x = min(@top_left.x, run.from)
  @bottom_right = Spot { x: max(@bottom_right.x, run.to - 1), y: run.y }
  if @depth_in_tenths is some(so_far) and depth.length > so_far {
    (@depth_in_tenths, @worst_spot) = (depth.length, Spot { x: depth.x, y: run.y })
  }
}

// Whether a pixel lies in a flaw.
internal spec fn Survey.is_flawed(
  self,
  x: Int,
  y: Int,
  tolerance: Tolerance,
  pixel_size: Length,
) -> Bool {
  0 <= @label_at(x, y) < @patches.size and @patches[@label_at(x, y)].is_flaw(tolerance, pixel_size)
}

// Returns the pixels of the patches that are flaws. `left` is what was surveyed.
internal fn Survey.flaws(self, left: Bitmap, tolerance: Tolerance, pixel_size: Length) -> Bitmap {
  proved require @divides(left)
  claim result.width == left.width and result.height == left.height
  claim every x: Int {
    every y: Int {
      result.pixel(x, y) == @is_flawed(x, y, tolerance, pixel_size)
    }
  } by {
    @labels_pixels(left)
  }

  are_flaws = @patches.map(patch => patch.is_flaw(tolerance, pixel_size))
  drawn(@runs, @groups.labels.map(label => are_flaws[label]), left)
}

internal spec fn Survey.has_patches(self, patches: [Patch]) -> Bool {
  is_permutation(patches, @patches)
}

internal fn Survey.worst_first(take self) -> List<Patch> {
  claim @has_patches(result)

  var patches = take @patches
  patches.sort_with(is_worse)
  patches
}

// Lost patches come first, and then the deepest. Ties go by worst spot, in reading order.
fn is_worse(a: Patch, b: Patch) -> Bool {
  if a.depth_in_tenths == b.depth_in_tenths {
    return (a.worst_spot.y, a.worst_spot.x) < (b.worst_spot.y, b.worst_spot.x)
  }

  depth = a.depth_in_tenths else return true
  b.depth_in_tenths is some(other) and depth > other
}
