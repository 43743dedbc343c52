// How deep each missed run is, by the shortest ways to its pixels.

import ./bitmap { Bitmap }
import ./grid { Grid }
import ./runs { Run, are_laid_out }
import ./ways { shortest_ways }

// The longest of the shortest ways to a run's pixels, and the first column that has it. The length
// is `unreached` if the run is lost.
internal data Depth { length: Int, x: Int }

// `runs` are those of `left`.
internal fn depths_of(runs: [Run], left: Bitmap, cut: Bitmap) -> List<Depth> {
  if runs.is_empty() { return [] }

  lengths = shortest_ways(runs, left.in_bits(), cut)
  runs.map(run => depth_in(lengths, run))
}

inline fn depth_in(lengths: Grid, run: Run) -> Depth {
  var depth = Depth { length: lengths.get(run.from, run.y), x: run.from }
  for x in run.from + 1..run.to {
    length = lengths.get(x, run.y)
    if length > depth.length { depth = Depth { length, x } }
  }

  depth
}
