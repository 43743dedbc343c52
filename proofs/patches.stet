// From a survey's runs to its pixels.

part of patches

// Unless the patch is lost, it has the depth of the first of its runs before `end` that's the
// deepest.
spec fn Patch.is_deepest(
  self,
  runs: [Run],
  labels: [Int],
  depths: [Depth],
  g: Int,
  end: Int,
) -> Bool {
  depth = @depth_in_tenths else return true
  end <= runs.size
    and runs.size == labels.size == depths.size
    and (depth == -1 or any i in 0..end {
      labels[i] == g
        and depths[i].length == depth
        and @worst_spot.x == depths[i].x
        and @worst_spot.y == runs[i].y
    })
    and every i in 0..end {
      is_earlier =
        runs[i].y < @worst_spot.y or runs[i].y == @worst_spot.y and runs[i].to <= @worst_spot.x
      labels[i] != g or depths[i].length + Int(is_earlier) <= depth
    }
}

// A pixel has the label of its run.
proof fn Survey.labels_pixels(self, left: Bitmap) {
  require @divides(left)
  claim every i in 0..@runs.size {
    every x in @runs[i].from..@runs[i].to { @label_at(x, @runs[i].y) == @groups.labels[i] }
  }

  claim every x: Int {
    every y: Int {
      left.pixel(x, y) == is_listed(@runs, x, y)
        and if left.pixel(x, y) {
          0 <= @label_at(x, y) < @patches.size
        } else {
          @label_at(x, y) == -1
        }
    }
  }
}
