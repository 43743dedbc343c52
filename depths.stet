// How deep each missed run is, by the shortest ways to its pixels.

import ./bitmap { Bitmap }
import ./grid { Grid }
import ./runs { Run, are_laid_out }
import ./ways { shortest_ways, unreached }

// The longest of the shortest ways to a run's pixels, and the first column that has it. The length
// is `unreached` if the run is lost.
internal data Depth { length: Int, x: Int }

internal fn depths_of(runs: [Run], cut: Bitmap) -> List<Depth> {
  // A plan begins with all of its lettering left, which needs no search and no memory for one.
  if runs.is_empty() or cut.has_no_pixel() {
    return runs.map(run => Depth { length: unreached, x: run.from })
  }

  lengths = shortest_ways(runs, cut)
  runs.map(run => depth_in(lengths, run))
}

inline fn depth_in(lengths: Grid, run: Run) -> Depth {
  var depth = Depth { length: lengths.get(run.from, run.y), x: run.from }
  for x in run.from + 1..run.to {
    length = lengths.get(x, run.y)
    if length > depth.length { depth = Depth { length, x } }
  }

  depth
}
