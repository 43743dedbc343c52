// From a survey's runs to its pixels.

part of patches

// Unless the patch is lost, it has the depth of the first of its runs before `end` that's the
// deepest.
spec fn Patch.is_deepest(
  self,
  runs: [Run],
  labels: [Int],
  depths: [Depth],
  g: Int,
  end: Int,
) -> Bool {
  depth = @depth_in_tenths else return true
  end <= runs.size
    and runs.size == labels.size == depths.size
    and (any i in 0..end {
      labels[i] == g
        and depths[i].length == depth
        and @worst_spot.x == depths[i].x
        and @worst_spot.y == runs[i].y
    })
    and every i in 0..end {
      is_earlier =
        runs[i].y < @worst_spot.y or runs[i].y == @worst_spot.y and runs[i].to <= @worst_spot.x
      labels[i] != g or depths[i].length + Int(is_earlier) <= depth
    }
}

// A pixel has the label of its run.
proof fn Survey.labels_pixels(self, left: Bitmap) {
  require @divides(left)
  claim every i in 0..@runs.size {
    every x in @runs[i].from..@runs[i].to { @label_at(x, @runs[i].y) == @groups.labels[i] }
  }

  claim every x: Int {
    every y: Int {
      left.pixel(x, y) == is_listed(@runs, x, y)
        and if left.pixel(x, y) {
          0 <= @label_at(x, y) < @patches.size
        } else {
          @label_at(x, y) == -1
        }
    }
  }
}

proof fn is_lost_along_chain(runs: [Run], depths: [Depth], first: Int, i: Int, steps: Int) {
  require are_lost_together(runs, depths), 0 <= first < runs.size, 0 <= i < runs.size
  require has_chain(runs, first, i, steps), steps >= 0
  decreases steps
  claim depths[i].is_lost() == depths[first].is_lost()

  prove every j in 0..runs.size {
    if steps > 0 and runs_touch(runs[j], runs[i]) and has_chain(runs, first, j, steps - 1) {
      depths[i].is_lost() == depths[first].is_lost()
    }
  } by {
    is_lost_along_chain(runs, depths, first, j, steps - 1)
  }
}

spec fn Survey.is_cut_off(self, label: Int, cut: Bitmap) -> Bool {
  every x: Int {
    every y: Int { @label_at(x, y) != label or not touches_cut(cut, x, y) }
  }
}

// No way leads into a patch that touches no cut pixel.
proof fn Survey.lets_no_way_in(self, left: Bitmap, cut: Bitmap, x: Int, y: Int, length: Int) {
  require are_apart(left, cut), @divides(left), left.pixel(x, y), @is_cut_off(@label_at(x, y), cut)
  require Int.min_value() <= x <= Int.max_value(), Int.min_value() <= y <= Int.max_value()
  decreases length + 14
  claim not has_way(left, cut, x, y, length)

  unfold touches_cut(cut, x, y)
  if length >= 0 {
    prove every u: Int {
      every v: Int {
        if pixels_touch(u, v, x, y) {
          not has_way(left, cut, u, v, length - step_length(u, v, x, y))
        }
      }
    } by {
      if left.pixel(u, v) {
        @joins_neighbours(left, x, y, u, v)
        @lets_no_way_in(left, cut, u, v, length - step_length(u, v, x, y))
      }
    }
  }
}

proof fn Survey.has_depth_of_runs(self, left: Bitmap, cut: Bitmap, depths: [Depth], g: Int) {
  require are_apart(left, cut), @divides(left), 0 <= g < @patches.size
  require are_lost_together(@runs, depths)
  require every i in 0..@runs.size { depths[i].is_of(@runs[i], left, cut) }
  require 0 <= @groups.firsts[g] < @runs.size,
    @patches[g].is_lost() == depths[@groups.firsts[g]].is_lost()
  require @patches[g].is_deepest(@runs, @groups.labels, depths, g, @runs.size)
  claim @has_depth(g, @patches[g], left, cut)

  first = @groups.firsts[g]
  prove every i in 0..@runs.size {
    every steps in 0..@runs.size + 1 {
      if has_chain(@runs, first, i, steps) { depths[i].is_lost() == depths[first].is_lost() }
    }
  } by {
    is_lost_along_chain(@runs, depths, first, i, steps)
  }

  prove every i in 0..@runs.size {
    if @groups.labels[i] == g { depths[i].is_lost() == depths[first].is_lost() }
  }

  if @patches[g].depth_in_tenths is some(depth) {
    worst = @patches[g].worst_spot
    prove every i in 0..@runs.size {
      every x in @runs[i].from..@runs[i].to {
        if @groups.labels[i] == g {
          has_way(
            left,
            cut,
            x,
            @runs[i].y,
            depth - Int(@runs[i].y < worst.y or @runs[i].y == worst.y and x < worst.x),
          )
        }
      }
    } by {
      y = @runs[i].y
      longer_will_do(
        left,
        cut,
        x,
        y,
        depths[i].length - Int(x < depths[i].x),
        depth - Int(y < worst.y or y == worst.y and x < worst.x),
      )
    }

    if @is_cut_off(g, cut) { @lets_no_way_in(left, cut, worst.x, worst.y, depth) }
  }
}
