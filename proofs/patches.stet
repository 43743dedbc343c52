// From a survey's runs to its pixels.

part of patches

// Whether one of the group's runs before `end` touches the cut.
spec fn is_near_cut(labels: [Int], depths: [Depth], g: Int, end: Int) -> Bool {
  any i in 0..min(end, min(labels.size, depths.size)) { labels[i] == g and depths[i].least <= 2 }
}

// Unless the patch is lost, it has the depth of the first of its runs before `end` that's the
// deepest.
spec fn Patch.is_deepest(
  self,
  runs: [Run],
  labels: [Int],
  depths: [Depth],
  g: Int,
  end: Int,
) -> Bool {
  depth = @squared_depth else return true
  end <= runs.size
    and runs.size == labels.size == depths.size
    and (depth == -1 or any i in 0..end {
      labels[i] == g
        and depths[i].most == depth
        and @worst_spot.x == depths[i].x
        and @worst_spot.y == runs[i].y
    })
    and every i in 0..end {
      is_earlier =
        runs[i].y < @worst_spot.y or runs[i].y == @worst_spot.y and runs[i].to <= @worst_spot.x
      labels[i] != g or depths[i].most + Int(is_earlier) <= depth
    }
}

// A pixel has the label of its run.
proof fn Survey.labels_pixels(self, left: Bitmap) {
  require @divides(left)
  claim every i in 0..@runs.size {
    every x in @runs[i].from..@runs[i].to { @label_at(x, @runs[i].y) == @groups.labels[i] }
  }

  claim every x: Int {
    every y: Int {
      left.pixel(x, y) == is_listed(@runs, x, y)
        and if left.pixel(x, y) {
          0 <= @label_at(x, y) < @patches.size
        } else {
          @label_at(x, y) == -1
        }
    }
  }
}

proof fn is_least_if_touching(depth: Depth, run: Run, cut: Bitmap) {
  require depth.is_of(run, cut)
  claim (depth.least <= 2) == any x in run.from..run.to { touches(cut, x, run.y) }
  claim depth.most >= 0

  prove every x in run.from..run.to {
    every squared: Int {
      not is_distance(cut, x, run.y, squared)
        or squared >= 0 and touches(cut, x, run.y) == (squared <= 2)
    }
  }
}

proof fn Survey.has_depth_of_runs(self, left: Bitmap, cut: Bitmap, depths: [Depth], g: Int) {
  require @divides(left), 0 <= g < @patches.size, depths.size == @runs.size
  require every i in 0..@runs.size { depths[i].is_of(@runs[i], cut) }
  require @patches[g].is_lost() == not is_near_cut(@groups.labels, depths, g, @runs.size)
  require @patches[g].is_deepest(@runs, @groups.labels, depths, g, @runs.size)
  claim @has_depth(g, @patches[g], cut)

  @labels_pixels(left)
  prove every i in 0..@runs.size {
    depths[i].most >= 0
      and (depths[i].least <= 2)
        == any x in @runs[i].from..@runs[i].to { touches(cut, x, @runs[i].y) }
  } by {
    is_least_if_touching(depths[i], @runs[i], cut)
  }

  if @patches[g].squared_depth is some(depth) {
    worst = @patches[g].worst_spot
    prove every i in 0..@runs.size {
      @runs[i].from <= depths[i].x < @runs[i].to
        and is_distance(cut, depths[i].x, @runs[i].y, depths[i].most)
    }

    prove every i in 0..@runs.size {
      every x in @runs[i].from..@runs[i].to {
        y = @runs[i].y
        @groups.labels[i] != g or any squared: Int {
          is_distance(cut, x, y, squared)
            and squared + Int(y < worst.y or y == worst.y and x < worst.x) <= depth
        }
      }
    } by {
      unfold depths[i].is_of(@runs[i], cut)
    }
  }
}
