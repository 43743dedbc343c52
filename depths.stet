// How far each missed run is from what's been cut, in a straight line.

import ./bitmap { Bitmap }
import ./runs { Run, are_laid_out }
import ./scan { Scan, are_distances, is_distance }

// The least and greatest squared distance from a run's pixels to the nearest cut one, and the first
// column that has the greatest.
internal data Depth { least: Int, most: Int, x: Int }

internal spec fn Depth.is_of(self, run: Run, cut: Bitmap) -> Bool {
  opaque

  run.from <= @x < run.to
    and is_distance(cut, @x, run.y, @most)
    and (any x in run.from..run.to { is_distance(cut, x, run.y, @least) })
    and every x in run.from..run.to {
      any squared: Int {
        is_distance(cut, x, run.y, squared) and @least <= squared and squared + Int(x < @x) <= @most
      }
    }
}

internal fn depths_of(runs: [Run], cut: Bitmap) -> List<Depth> {
  proved require are_laid_out(runs, cut.width, cut.height)
  claim result.size == runs.size and every i in 0..runs.size { result[i].is_of(runs[i], cut) }

  if runs.is_empty() { return [] }

  var scan = Scan.new(cut), depths = List<Depth>()
  depths.reserve(runs.size)
  for i, run in runs {
    // The scan is still on the last run's row, so only a new row needs measuring.
    invariant i == 0 or are_distances(cut, runs[i - 1].y, scan.row)
    invariant scan.can_measure(cut, if i == 0 { 0 } else { Int(runs[i - 1].y) })

    if i == 0 or runs[i - 1].y != run.y { scan.measure(cut, run.y) }
    depths.push(depth_in(proof_only(cut), scan.row, run))
  }

  depths
}

inline fn depth_in(cut: ProofOnly<Bitmap>, row: [Int], run: Run) -> Depth {
  proved require are_distances(cut, run.y, row) and run.to <= row.size
  claim result.is_of(run, cut)

  var depth = Depth { least: row[run.from], most: row[run.from], x: run.from }
  for x in run.from + 1..run.to {
    invariant run.from <= depth.x < x and depth.most == row[depth.x]

    depth.least = min(depth.least, row[x])
    if row[x] > depth.most { (depth.most, depth.x) = (row[x], x) }
  }

  depth
}
