// From the lengths in a grid to the depths of runs.

part of patches

// It's the first of the run's pixels before `end` that has the greatest length.
spec fn Depth.is_longest(self, lengths: Grid, run: Run, end: Int) -> Bool {
  run.from <= @x < end
    and @length == lengths.at(@x, run.y)
    and every x in run.from..end { lengths.at(x, run.y) + Int(x < @x) <= @length }
}

spec fn is_within(run: Run, left: Bitmap) -> Bool {
  every x in run.from..run.to { left.pixel(x, run.y) }
}

proof fn is_reached_along(lengths: Grid, left: Bitmap, cut: Bitmap, run: Run, x: Int) {
  require are_shortest(lengths, left, cut), is_within(run, left), run.from <= x < run.to
  decreases x
  claim (lengths.at(x, run.y) == unreached) == (lengths.at(run.from, run.y) == unreached)

  if x > run.from {
    is_reached_along(lengths, left, cut, run, x - 1)
    steps_on(lengths, left, cut, x - 1, run.y, x, run.y)
    steps_on(lengths, left, cut, x, run.y, x - 1, run.y)
  }
}

proof fn is_depth(depth: Depth, run: Run, lengths: Grid, left: Bitmap, cut: Bitmap) {
  require are_shortest(lengths, left, cut),
    is_within(run, left),
    depth.is_longest(lengths, run, run.to)
  claim depth.is_of(run, left, cut)
  claim every x in run.from..run.to { (lengths.at(x, run.y) == unreached) == depth.is_lost() }

  is_reached_along(lengths, left, cut, run, depth.x)
  is_shortest(lengths, left, cut, depth.x, run.y, depth.length - 1)
  prove every x in run.from..run.to { (lengths.at(x, run.y) == unreached) == depth.is_lost() }

  if depth.is_lost() {
    prove every x in run.from..run.to {
      every u: Int {
        every v: Int {
          if cut.pixel(u, v) { not pixels_touch(u, v, x, run.y) }
        }
      }
    }
  } else {
    prove every x in run.from..run.to {
      has_way(left, cut, x, run.y, depth.length - Int(x < depth.x))
    } by {
      is_shortest(lengths, left, cut, x, run.y, depth.length - Int(x < depth.x))
    }
  }
}

proof fn are_depths(runs: [Run], depths: [Depth], lengths: Grid, left: Bitmap, cut: Bitmap) {
  require are_shortest(lengths, left, cut), have_pixels(runs, left, left.height)
  require depths.size == runs.size
  require every i in 0..runs.size { depths[i].is_longest(lengths, runs[i], runs[i].to) }
  claim every i in 0..runs.size { depths[i].is_of(runs[i], left, cut) } by {
    is_depth(depths[i], runs[i], lengths, left, cut)
  }

  claim are_lost_together(runs, depths)

  prove every i in 0..runs.size { is_within(runs[i], left) }

  prove every i in 0..runs.size {
    every j in 0..runs.size {
      if runs_touch(runs[i], runs[j]) { depths[i].is_lost() == depths[j].is_lost() }
    }
  } by {
    (one, other) = (runs[i], runs[j])
    (x, u) = touching_columns(one, other)
    steps_on(lengths, left, cut, x, one.y, u, other.y)
    steps_on(lengths, left, cut, u, other.y, x, one.y)
  }
}
