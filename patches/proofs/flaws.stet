// Why cutting more never makes a new flaw, so that a plan needn't go back to a broader cutter,
// and why a plan's verdict depends only on what its cutters can reach.

part of patches

// Pixels that touch, and are both left, are in one patch.
proof fn Survey.joins_neighbours(self, left: Bitmap, x: Int, y: Int, u: Int, v: Int) {
  require @divides(left), left.pixel(x, y), left.pixel(u, v), pixels_touch(u, v, x, y)
  claim @label_at(x, y) == @label_at(u, v)

  @labels_pixels(left)
}

// No step within patch g of one survey leads out of patch h of another.
spec fn never_leaves(a: Survey, g: Int, b: Survey, h: Int) -> Bool {
  opaque

  every x: Int {
    every y: Int {
      every u: Int {
        every v: Int {
          if a.label_at(x, y) == g and a.label_at(u, v) == g and pixels_touch(u, v, x, y) {
            b.label_at(x, y) != h or b.label_at(u, v) == h
          }
        }
      }
    }
  }
}

spec fn starts_in(run: Run, b: Survey, h: Int) -> Bool { b.label_at(run.from, run.y) == h }

proof fn stays_along_run(a: Survey, left: Bitmap, b: Survey, h: Int, i: Int, x: Int) {
  require a.divides(left), 0 <= i < a.runs.size, a.runs[i].from <= x < a.runs[i].to
  require never_leaves(a, a.groups.labels[i], b, h)
  decreases x
  claim (b.label_at(x, a.runs[i].y) == h) == starts_in(a.runs[i], b, h)

  if x > a.runs[i].from {
    stays_along_run(a, left, b, h, i, x - 1)
    a.labels_pixels(left)
  }
}

proof fn stays_across_touch(a: Survey, left: Bitmap, b: Survey, h: Int, i: Int, j: Int) {
  require a.divides(left),
    0 <= i < a.runs.size,
    0 <= j < a.runs.size,
    runs_touch(a.runs[i], a.runs[j])
  require never_leaves(a, a.groups.labels[i], b, h)
  claim a.groups.labels[j] == a.groups.labels[i]
    and starts_in(a.runs[j], b, h) == starts_in(a.runs[i], b, h)

  (one, other) = (a.runs[i], a.runs[j])
  (x, u) = touching_columns(one, other)
  stays_along_run(a, left, b, h, i, x)
  stays_along_run(a, left, b, h, j, u)
  a.labels_pixels(left)
}

proof fn stays_along_chain(
  a: Survey,
  left: Bitmap,
  b: Survey,
  h: Int,
  first: Int,
  i: Int,
  steps: Int,
) {
  require a.divides(left), 0 <= i < a.runs.size, 0 <= first < a.runs.size, steps >= 0
  require has_chain(a.runs, first, i, steps), never_leaves(a, a.groups.labels[i], b, h)
  decreases steps
  claim starts_in(a.runs[i], b, h) == starts_in(a.runs[first], b, h)

  prove every j in 0..a.runs.size {
    if steps > 0 and runs_touch(a.runs[j], a.runs[i]) and has_chain(a.runs, first, j, steps - 1) {
      starts_in(a.runs[i], b, h) == starts_in(a.runs[first], b, h)
    }
  } by {
    stays_across_touch(a, left, b, h, i, j)
    stays_along_chain(a, left, b, h, first, j, steps - 1)
  }
}

// A patch is joined up, so it's then wholly in the other, or wholly out of it.
proof fn stays_in_patch(a: Survey, left: Bitmap, g: Int, b: Survey, h: Int) {
  require a.divides(left), 0 <= g < a.patches.size, never_leaves(a, g, b, h)
  claim 0 <= a.groups.firsts[g] < a.runs.size and every x: Int {
    every y: Int {
      if a.label_at(x, y) == g {
        (b.label_at(x, y) == h) == starts_in(a.runs[a.groups.firsts[g]], b, h)
      }
    }
  }

  first = a.groups.firsts[g]
  prove every i in 0..a.runs.size {
    every steps in 0..a.runs.size + 1 {
      if a.groups.labels[i] == g and has_chain(a.runs, first, i, steps) {
        starts_in(a.runs[i], b, h) == starts_in(a.runs[first], b, h)
      }
    }
  } by {
    stays_along_chain(a, left, b, h, first, i, steps)
  }

  prove every i in 0..a.runs.size {
    every x in a.runs[i].from..a.runs[i].to {
      if a.groups.labels[i] == g {
        (b.label_at(x, a.runs[i].y) == h) == starts_in(a.runs[first], b, h)
      }
    }
  } by {
    stays_along_run(a, left, b, h, i, x)
  }
}

// A survey, with what was left and what was cut when it was made.
internal spec data Stage { survey: Survey, left: Bitmap, cut: Bitmap }

// Some more of what was left has been cut.
internal spec fn Stage.follows(self, before: Stage) -> Bool {
  @survey.is_of(@left, @cut) and before.survey.is_of(before.left, before.cut) and every x: Int {
    every y: Int {
      (before.left.pixel(x, y) or not @left.pixel(x, y))
        and @cut.pixel(x, y)
          == (before.cut.pixel(x, y) or before.left.pixel(x, y) and not @left.pixel(x, y))
    }
  }
}

// Each new patch is a part of patches old one.
proof fn patches_only_split(before: Stage, after: Stage, g: Int, h: Int) {
  require after.follows(before)
  claim never_leaves(after.survey, h, before.survey, g) or h < 0

  after.survey.labels_pixels(after.left)
  prove every x: Int {
    every y: Int {
      every u: Int {
        every v: Int {
          if after.left.pixel(x, y) and after.left.pixel(u, v) and pixels_touch(u, v, x, y) {
            before.survey.label_at(x, y) == before.survey.label_at(u, v)
          }
        }
      }
    }
  } by {
    before.survey.joins_neighbours(before.left, x, y, u, v)
  }
}

// Whether a pixel is left, and has no way within the tolerance.
spec fn Stage.is_far(self, x: Int, y: Int, tolerance: Int, pixel_size: Int) -> Bool {
  @left.pixel(x, y) and not has_way(@left, @cut, x, y, longest_within(tolerance, pixel_size))
}

// A patch is a flaw just when it has such a pixel.
proof fn is_flaw_if_far(stage: Stage, g: Int, tolerance: Tolerance, pixel_size: Length) {
  spec (survey, left, cut) = (stage.survey, stage.left, stage.cut)

  require survey.is_of(left, cut), 0 <= g < survey.patches.size

  claim survey.patches[g].is_flaw(tolerance, pixel_size) == any x: Int {
    any y: Int {
      survey.label_at(x, y) == g and stage.is_far(x, y, tolerance, pixel_size)
    }
  }

  (patch, longest) = (survey.patches[g], longest_within(tolerance, pixel_size))
  worst = patch.worst_spot
  survey.labels_pixels(left)
  if patch.depth_in_tenths is some(depth) {
    if depth > longest {
      longer_will_do(left, cut, worst.x, worst.y, longest, depth - 1)
    } else {
      prove every x: Int {
        every y: Int {
          if survey.label_at(x, y) == g { has_way(left, cut, x, y, longest) }
        }
      } by {
        longer_will_do(
          left,
          cut,
          x,
          y,
          depth - Int(y < worst.y or y == worst.y and x < worst.x),
          longest,
        )
      }
    }
  } else {
    first = survey.runs[survey.groups.firsts[g]]
    survey.lets_no_way_in(left, cut, first.from, first.y, longest)
  }
}

// The two stages are of the same lettering.
spec fn Stage.matches(self, other: Stage) -> Bool {
  every x: Int {
    every y: Int {
      (@left.pixel(x, y) or @cut.pixel(x, y)) == (other.left.pixel(x, y) or other.cut.pixel(x, y))
    }
  }
}

// A way in another stage that hasn't cut any of a patch has to come in from a pixel beside it,
// which this stage has cut. So the rest of that way serves here too.
proof fn way_serves_too(stage: Stage, other: Stage, x: Int, y: Int, length: Int) {
  require stage.survey.divides(stage.left), stage.matches(other), stage.left.pixel(x, y)
  require every u: Int {
    every v: Int {
      stage.survey.label_at(u, v) != stage.survey.label_at(x, y) or not other.cut.pixel(u, v)
    }
  }

  decreases length + 14
  claim if has_way(other.left, other.cut, x, y, length) {
    has_way(stage.left, stage.cut, x, y, length)
  }

  if length >= 0 {
    prove every u: Int {
      every v: Int {
        if pixels_touch(u, v, x, y)
            and has_way(other.left, other.cut, u, v, length - step_length(u, v, x, y)) {
          has_way(stage.left, stage.cut, u, v, length - step_length(u, v, x, y))
        }
      }
    } by {
      if stage.left.pixel(u, v) {
        stage.survey.joins_neighbours(stage.left, x, y, u, v)
        way_serves_too(stage, other, u, v, length - step_length(u, v, x, y))
      }
    }
  }
}

// A flaw has a pixel that's far in any other stage that has cut none of it.
proof fn is_far_elsewhere(
  stage: Stage,
  other: Stage,
  h: Int,
  tolerance: Tolerance,
  pixel_size: Length,
) {
  require stage.survey.is_of(stage.left, stage.cut), stage.matches(other)
  require 0 <= h < stage.survey.patches.size, stage.survey.patches[h].is_flaw(tolerance, pixel_size)
  require every u: Int {
    every v: Int {
      stage.survey.label_at(u, v) != h or not other.cut.pixel(u, v)
    }
  }

  claim any x: Int {
    any y: Int {
      stage.survey.label_at(x, y) == h and other.is_far(x, y, tolerance, pixel_size)
    }
  }

  is_flaw_if_far(stage, h, tolerance, pixel_size)
  prove every x: Int {
    every y: Int {
      if stage.survey.label_at(x, y) == h and stage.is_far(x, y, tolerance, pixel_size) {
        other.is_far(x, y, tolerance, pixel_size)
      }
    }
  } by {
    way_serves_too(stage, other, x, y, longest_within(tolerance, pixel_size))
  }
}

proof fn was_flawed(
  before: Stage,
  after: Stage,
  x: Int,
  y: Int,
  tolerance: Tolerance,
  pixel_size: Length,
) {
  require after.follows(before), after.survey.is_flawed(x, y, tolerance, pixel_size)
  require Int.min_value() <= x <= Int.max_value(), Int.min_value() <= y <= Int.max_value()
  claim after.left.pixel(x, y) and before.survey.is_flawed(x, y, tolerance, pixel_size)

  (g, h) = (before.survey.label_at(x, y), after.survey.label_at(x, y))
  before.survey.labels_pixels(before.left)
  after.survey.labels_pixels(after.left)

  // The flaw is a part of patches old patch, and has a pixel that was already far.
  patches_only_split(before, after, g, h)
  stays_in_patch(after.survey, after.left, h, before.survey, g)
  is_far_elsewhere(after, before, h, tolerance, pixel_size)
  is_flaw_if_far(before, g, tolerance, pixel_size)
}

internal proof fn flaws_only_shrink(
  before: Stage,
  after: Stage,
  tolerance: Tolerance,
  pixel_size: Length,
) {
  require after.follows(before)
  claim every x: Int {
    every y: Int {
      if after.survey.is_flawed(x, y, tolerance, pixel_size) {
        after.left.pixel(x, y) and before.survey.is_flawed(x, y, tolerance, pixel_size)
      }
    }
  } by {
    if after.survey.is_flawed(x, y, tolerance, pixel_size) {
      was_flawed(before, after, x, y, tolerance, pixel_size)
    }
  }
}

spec fn Stage.has_far_pixel(self, tolerance: Tolerance, pixel_size: Length) -> Bool {
  any x: Int {
    any y: Int { @is_far(x, y, tolerance, pixel_size) }
  }
}

// There's a flaw just when a pixel is far.
internal proof fn has_flaw_if_far(
  stage: Stage,
  flaws: Bitmap,
  tolerance: Tolerance,
  pixel_size: Length,
) {
  require stage.survey.is_of(stage.left, stage.cut),
    every x: Int {
      every y: Int {
        flaws.pixel(x, y) == stage.survey.is_flawed(x, y, tolerance, pixel_size)
      }
    }

  claim stage.has_far_pixel(tolerance, pixel_size) == any x: Int {
    any y: Int { flaws.pixel(x, y) }
  }

  prove every x: Int {
    every y: Int {
      if stage.left.pixel(x, y) {
        if stage.survey.is_flawed(x, y, tolerance, pixel_size) {
          stage.has_far_pixel(tolerance, pixel_size)
        } else {
          not stage.is_far(x, y, tolerance, pixel_size)
        }
      }
    }
  } by {
    is_flaw_if_far(stage, stage.survey.label_at(x, y), tolerance, pixel_size)
  }
}

// If another stage leaves nothing far, and has cut none of this one's flaws, there are none.
internal proof fn has_no_flaw_too(
  stage: Stage,
  other: Stage,
  tolerance: Tolerance,
  pixel_size: Length,
) {
  require stage.survey.is_of(stage.left, stage.cut), stage.matches(other)
  require not other.has_far_pixel(tolerance, pixel_size)
  require every x: Int {
    every y: Int {
      not (stage.survey.is_flawed(x, y, tolerance, pixel_size) and other.cut.pixel(x, y))
    }
  }

  claim every x: Int {
    every y: Int { not stage.survey.is_flawed(x, y, tolerance, pixel_size) }
  } by {
    if stage.survey.is_flawed(x, y, tolerance, pixel_size) {
      is_far_elsewhere(stage, other, stage.survey.label_at(x, y), tolerance, pixel_size)
    }
  }
}

// Until something is cut, every patch is lost.
internal proof fn is_all_lost(
  survey: Survey,
  left: Bitmap,
  cut: Bitmap,
  tolerance: Tolerance,
  pixel_size: Length,
) {
  require survey.is_of(left, cut),
    every x: Int {
      every y: Int { not cut.pixel(x, y) }
    }

  claim every x: Int {
    every y: Int {
      survey.is_flawed(x, y, tolerance, pixel_size) == left.pixel(x, y)
    }
  }
}
