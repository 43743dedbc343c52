// Why cutting more never makes a new flaw, so that a plan needn't go back to a broader cutter.

part of patches

// Pixels that touch, and are both left, are in one patch.
proof fn Survey.joins_neighbours(self, left: Bitmap, x: Int, y: Int, u: Int, v: Int) {
  require @divides(left), left.pixel(x, y), left.pixel(u, v), -1 <= x - u <= 1, -1 <= y - v <= 1
  claim @label_at(x, y) == @label_at(u, v)

  @labels_pixels(left)
}

// No step within patch g of one survey leads out of patch h of another.
spec fn never_leaves(a: Survey, g: Int, b: Survey, h: Int) -> Bool {
  opaque

  every x: Int {
    every y: Int {
      every u: Int {
        every v: Int {
          if a.label_at(x, y) == g
              and a.label_at(u, v) == g
              and -1 <= x - u <= 1
              and -1 <= y - v <= 1 {
            b.label_at(x, y) != h or b.label_at(u, v) == h
          }
        }
      }
    }
  }
}

spec fn starts_in(run: Run, b: Survey, h: Int) -> Bool { b.label_at(run.from, run.y) == h }

proof fn stays_along_run(a: Survey, left: Bitmap, b: Survey, h: Int, i: Int, x: Int) {
  require a.divides(left), 0 <= i < a.runs.size, a.runs[i].from <= x < a.runs[i].to
  require never_leaves(a, a.groups.labels[i], b, h)
  decreases x
  claim (b.label_at(x, a.runs[i].y) == h) == starts_in(a.runs[i], b, h)

  if x > a.runs[i].from {
    stays_along_run(a, left, b, h, i, x - 1)
    a.labels_pixels(left)
  }
}

proof fn stays_across_touch(a: Survey, left: Bitmap, b: Survey, h: Int, i: Int, j: Int) {
  require a.divides(left), 0 <= i < a.runs.size, 0 <= j < a.runs.size, touch(a.runs[i], a.runs[j])
  require never_leaves(a, a.groups.labels[i], b, h)
  claim a.groups.labels[j] == a.groups.labels[i]
    and starts_in(a.runs[j], b, h) == starts_in(a.runs[i], b, h)

  (one, other) = (a.runs[i], a.runs[j])
  (x, u) =
    (min(max(one.from, other.from), one.to - 1), min(max(one.from, other.from), other.to - 1))
  stays_along_run(a, left, b, h, i, x)
  stays_along_run(a, left, b, h, j, u)
  a.labels_pixels(left)
}

proof fn stays_along_chain(
  a: Survey,
  left: Bitmap,
  b: Survey,
  h: Int,
  first: Int,
  i: Int,
  steps: Int,
) {
  require a.divides(left), 0 <= i < a.runs.size, 0 <= first < a.runs.size, steps >= 0
  require has_chain(a.runs, first, i, steps), never_leaves(a, a.groups.labels[i], b, h)
  decreases steps
  claim starts_in(a.runs[i], b, h) == starts_in(a.runs[first], b, h)

  prove every j in 0..a.runs.size {
    if steps > 0 and touch(a.runs[j], a.runs[i]) and has_chain(a.runs, first, j, steps - 1) {
      starts_in(a.runs[i], b, h) == starts_in(a.runs[first], b, h)
    }
  } by {
    stays_across_touch(a, left, b, h, i, j)
    stays_along_chain(a, left, b, h, first, j, steps - 1)
  }
}

// A patch is joined up, so it's then wholly in the other, or wholly out of it.
proof fn stays_in_patch(a: Survey, left: Bitmap, g: Int, b: Survey, h: Int) {
  require a.divides(left), 0 <= g < a.patches.size, never_leaves(a, g, b, h)
  claim 0 <= a.groups.firsts[g] < a.runs.size and every x: Int {
    every y: Int {
      if a.label_at(x, y) == g {
        (b.label_at(x, y) == h) == starts_in(a.runs[a.groups.firsts[g]], b, h)
      }
    }
  }

  first = a.groups.firsts[g]
  prove every i in 0..a.runs.size {
    every steps in 0..a.runs.size + 1 {
      if a.groups.labels[i] == g and has_chain(a.runs, first, i, steps) {
        starts_in(a.runs[i], b, h) == starts_in(a.runs[first], b, h)
      }
    }
  } by {
    stays_along_chain(a, left, b, h, first, i, steps)
  }

  prove every i in 0..a.runs.size {
    every x in a.runs[i].from..a.runs[i].to {
      if a.groups.labels[i] == g {
        (b.label_at(x, a.runs[i].y) == h) == starts_in(a.runs[first], b, h)
      }
    }
  } by {
    stays_along_run(a, left, b, h, i, x)
  }
}

// A survey, with what was left and what was cut when it was made.
internal spec data Stage { survey: Survey, left: Bitmap, cut: Bitmap }

// Some more of what was left has been cut.
internal spec fn Stage.follows(self, before: Stage) -> Bool {
  @survey.is_of(@left, @cut) and before.survey.is_of(before.left, before.cut) and every x: Int {
    every y: Int {
      (before.left.pixel(x, y) or not @left.pixel(x, y))
        and @cut.pixel(x, y)
          == (before.cut.pixel(x, y) or before.left.pixel(x, y) and not @left.pixel(x, y))
    }
  }
}

// Each new patch is a part of an old one.
proof fn patches_only_split(before: Stage, after: Stage, g: Int, h: Int) {
  require after.follows(before)
  claim never_leaves(after.survey, h, before.survey, g) or h < 0

  after.survey.labels_pixels(after.left)
  prove every x: Int {
    every y: Int {
      every u: Int {
        every v: Int {
          if after.left.pixel(x, y)
              and after.left.pixel(u, v)
              and -1 <= x - u <= 1
              and -1 <= y - v <= 1 {
            before.survey.label_at(x, y) == before.survey.label_at(u, v)
          }
        }
      }
    }
  } by {
    before.survey.joins_neighbours(before.left, x, y, u, v)
  }
}

// Nothing beside a lost patch has been cut, so it's the whole of the old one.
proof fn lost_patch_is_whole(before: Stage, after: Stage, g: Int, h: Int) {
  require after.follows(before),
    g >= 0,
    0 <= h < after.survey.patches.size,
    after.survey.patches[h].is_lost()
  claim never_leaves(before.survey, g, after.survey, h)

  before.survey.labels_pixels(before.left)
  after.survey.labels_pixels(after.left)
  prove every x: Int {
    every y: Int {
      every u: Int {
        every v: Int {
          if after.survey.label_at(x, y) == h
              and before.left.pixel(u, v)
              and -1 <= x - u <= 1
              and -1 <= y - v <= 1 {
            after.survey.label_at(u, v) == h
          }
        }
      }
    }
  } by {
    unfold touches(after.cut, x, y)
    after.survey.joins_neighbours(after.left, x, y, u, v)
  }
}

// A pixel's patch is never newly lost, and never gets deeper.
proof fn patch_gets_no_worse(before: Stage, after: Stage, x: Int, y: Int) {
  spec (g, h) = (before.survey.label_at(x, y), after.survey.label_at(x, y))

  require after.follows(before),
    0 <= g < before.survey.patches.size,
    0 <= h < after.survey.patches.size

  claim if before.survey.patches[g].depth_in_tenths is some(was) {
    after.survey.patches[h].depth_in_tenths is some(now) and now <= was
  }

  unfold before.survey.has_depth(g, before.survey.patches[g], before.left, before.cut)
  unfold after.survey.has_depth(h, after.survey.patches[h], after.left, after.cut)
  if after.survey.patches[h].depth_in_tenths is some(now) {
    patches_only_split(before, after, g, h)
    stays_in_patch(after.survey, after.left, h, before.survey, g)
  } else {
    lost_patch_is_whole(before, after, g, h)
    stays_in_patch(before.survey, before.left, g, after.survey, h)
    prove every u: Int {
      every v: Int { touches(after.cut, u, v) or not touches(before.cut, u, v) }
    }
  }
}

internal proof fn flaws_only_shrink(
  before: Stage,
  after: Stage,
  tolerance: Tolerance,
  pixel_size: Length,
) {
  require after.follows(before)
  claim every x: Int {
    every y: Int {
      if after.survey.is_flawed(x, y, tolerance, pixel_size) {
        after.left.pixel(x, y) and before.survey.is_flawed(x, y, tolerance, pixel_size)
      }
    }
  } by {
    after.survey.labels_pixels(after.left)
    patch_gets_no_worse(before, after, x, y)
  }
}

// Until something is cut, every patch is lost.
internal proof fn is_all_lost(
  survey: Survey,
  left: Bitmap,
  cut: Bitmap,
  tolerance: Tolerance,
  pixel_size: Length,
) {
  require survey.is_of(left, cut),
    every x: Int {
      every y: Int { not cut.pixel(x, y) }
    }

  claim every x: Int {
    every y: Int {
      survey.is_flawed(x, y, tolerance, pixel_size) == left.pixel(x, y)
    }
  }
}
