// How deep each missed run is, by the shortest ways to its pixels.

part of patches

// The longest of the shortest ways to a run's pixels, and the first column that has it.
data Depth { length: Int, x: Int }

// Whether no way leads to the run.
fn Depth.is_lost(self) -> Bool { @length == unreached }

spec fn Depth.is_of(self, run: Run, left: Bitmap, cut: Bitmap) -> Bool {
  opaque

  claim if result { @length > 0 and run.from <= @x < run.to }

  @length > 0
    and run.from <= @x < run.to
    and if @length == unreached {
      every x in run.from..run.to { not touches_cut(cut, x, run.y) }
    } else {
      not has_way(left, cut, @x, run.y, @length - 1)
        and every x in run.from..run.to { has_way(left, cut, x, run.y, @length - Int(x < @x)) }
    }
}

// Of two runs that touch, both are lost or neither is.
spec fn are_lost_together(runs: [Run], depths: [Depth]) -> Bool {
  depths.size == runs.size and every i in 0..runs.size {
    every j in 0..runs.size {
      if runs_touch(runs[i], runs[j]) { depths[i].is_lost() == depths[j].is_lost() }
    }
  }
}

fn depths_of(runs: [Run], left: Bitmap, cut: Bitmap) -> List<Depth> {
  proved require are_apart(left, cut) and have_pixels(runs, left, left.height)
  claim are_lost_together(runs, result)
  claim every i in 0..runs.size { result[i].is_of(runs[i], left, cut) }

  // A plan begins with all of its lettering left, which needs no search and no memory for one.
  if runs.is_empty() or cut.has_no_pixel() {
    return runs.map(run => Depth { length: unreached, x: run.from })
  }

  lengths = shortest_ways(runs, proof_only(left), cut)
  depths = runs.map(run => depth_in(lengths, run))
  proof are_depths(runs, depths, lengths, left, cut)
  depths
}

inline fn depth_in(lengths: Grid, run: Run) -> Depth {
  claim result.is_longest(lengths, run, run.to)

  var depth = Depth { length: lengths.get(run.from, run.y), x: run.from }
  for x in run.from + 1..run.to {
    length = lengths.get(x, run.y)
    if length > depth.length { depth = Depth { length, x } }
  }

  depth
}
