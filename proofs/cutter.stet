// From a squared reach in pixels to the cutter's own diameter, in which the claims on `cut` speak.

part of cutter

spec fn Cut.is_swept_from_centres(
  self,
  lettering: Bitmap,
  is_open: Bool,
  diameter: Int,
  pixel_size: Int,
) -> Bool {
  @centres.width == lettering.width
    and @centres.height == lettering.height
    and @swept.width == lettering.width
    and @swept.height == lettering.height
    and every x: Int {
      every y: Int {
        @swept.pixel(x, y)
            == (is_covered(@centres, diameter, pixel_size, x, y)
              and not is_air(lettering, is_open, x, y))
          and (lettering.pixel(x, y) or not @swept.pixel(x, y))
          and @missed.pixel(x, y) == (lettering.pixel(x, y) and not @swept.pixel(x, y))
      }
    }
}

spec fn is_reach(diameter: Int, pixel_size: Int, reach: Int) -> Bool {
  reach >= 0
    and 4 * reach * pixel_size * pixel_size
      <= diameter * diameter
      < 4 * (reach + 1) * pixel_size * pixel_size
}

proof fn covers_its_reach(
  diameter: Int,
  pixel_size: Int,
  reach: Int,
  u: Int,
  v: Int,
  x: Int,
  y: Int,
) {
  require is_reach(diameter, pixel_size, reach)
  claim covers(diameter, pixel_size, u, v, x, y) == (apart(u, v, x, y) <= reach)
}

// A place is safe just when its distance is more than the reach.
proof fn is_safe_if_far(
  lettering: Bitmap,
  is_open: Bool,
  diameter: Int,
  pixel_size: Int,
  reach: Int,
  u: Int,
  v: Int,
) {
  require is_reach(diameter, pixel_size, reach),
    Int.min_value() <= u <= Int.max_value(),
    Int.min_value() <= v <= Int.max_value()
  require not keeps_nothing(lettering, is_open) or not lettering.is_inside(0, 0)
  claim is_safe(lettering, diameter, pixel_size, u, v, is_open)
    == (distance_on(lettering, is_open, u, v) > reach)

  if distance_on(lettering, is_open, u, v) > reach {
    prove every x: Int {
      every y: Int {
        if covers(diameter, pixel_size, u, v, x, y) { not stays(lettering, is_open, x, y) }
      }
    } by {
      covers_its_reach(diameter, pixel_size, reach, u, v, x, y)
      if stays(lettering, is_open, x, y) { none_stays_nearer(lettering, is_open, u, v, x, y) }
    }
  } else if not is_air(lettering, is_open, u, v) {
    one_stays_that_near(lettering, is_open, u, v)
    prove every x: Int {
      every y: Int {
        if apart(u, v, x, y) <= reach { covers(diameter, pixel_size, u, v, x, y) }
      }
    }
  }
}

proof fn is_near_an_edge(lettering: Bitmap, u: Int, v: Int) {
  spec to_edge = (min(lettering.width, lettering.height) + 1) / 2
  claim distance_at(lettering, u, v) <= to_edge * to_edge

  if lettering.pixel(u, v) {
    if lettering.width <= lettering.height {
      x = if u < to_edge { -1 } else { Int(lettering.width) }
      none_is_nearer(lettering, u, v, x, v)
    } else {
      y = if v < to_edge { -1 } else { Int(lettering.height) }
      none_is_nearer(lettering, u, v, u, y)
    }
  }
}

proof fn is_within_limit(lettering: Bitmap, is_open: Bool, x: Int, y: Int) {
  spec (width, height) = (lettering.width, lettering.height)
  spec limit = if is_open { min(width + height, max_gap) } else { (min(width, height) + 1) / 2 }

  require not is_open or can_open(lettering)

  claim keeps_nothing(lettering, is_open) and lettering.is_inside(0, 0)
    or distance_on(lettering, is_open, x, y) <= limit * limit <= max_gap * max_gap

  if not is_open {
    is_near_an_edge(lettering, x, y)
  } else if lettering.pixel(x, y) and not keeps_nothing(lettering, is_open: true) {
    is_near_if_close(lettering, x, y)
    one_stays_that_near(lettering, true, x, y)
    prove every u in 0..width {
      every v in 0..height { apart(x, y, u, v) <= (width + height) * (width + height) }
    }
  }
}

proof fn fits_everywhere(lettering: Bitmap, diameter: Int, pixel_size: Int) {
  require keeps_nothing(lettering, is_open: true)
  claim every u: Int {
    every v: Int {
      is_safe(lettering, diameter, pixel_size, u, v, is_open: true) == lettering.pixel(u, v)
    }
  }

  claim every x: Int {
    every y: Int {
      if lettering.pixel(x, y) { is_covered(lettering, diameter, pixel_size, x, y) }
    }
  }
}

proof fn fits_nowhere(
  lettering: Bitmap,
  is_open: Bool,
  diameter: Int,
  pixel_size: Int,
  reach: Int,
  blank: Bitmap,
) {
  require is_reach(diameter, pixel_size, reach)
  require not keeps_nothing(lettering, is_open) or not lettering.is_inside(0, 0)
  require every x: Int {
    every y: Int {
      not blank.pixel(x, y) and distance_on(lettering, is_open, x, y) <= reach
    }
  }

  claim every u: Int {
    every v: Int { not is_safe(lettering, diameter, pixel_size, u, v, is_open) }
  } by {
    is_safe_if_far(lettering, is_open, diameter, pixel_size, reach, u, v)
  }

  claim every x: Int {
    every y: Int { not is_covered(blank, diameter, pixel_size, x, y) }
  }
}

proof fn is_what_a_cutter_does(job: Job, diameter: Int, pixel_size: Int, outcome: sweep.Outcome) {
  require is_reach(diameter, pixel_size, job.reach), outcome.is_of(job)
  require not keeps_nothing(job.lettering, job.is_open) or not job.lettering.is_inside(0, 0)
  claim every u: Int {
    every v: Int {
      outcome.centres.pixel(u, v)
        == (is_safe(job.lettering, diameter, pixel_size, u, v, job.is_open)
          and not is_skipped(job.skipped, u, v))
    }
  } by {
    is_safe_if_far(job.lettering, job.is_open, diameter, pixel_size, job.reach, u, v)
  }

  claim every x: Int {
    every y: Int {
      outcome.swept.pixel(x, y)
        == (is_covered(outcome.centres, diameter, pixel_size, x, y)
          and not is_air(job.lettering, job.is_open, x, y))
    }
  } by {
    is_covered_if_swept(job, diameter, pixel_size, outcome.centres, x, y)
  }

  claim every x: Int {
    every y: Int {
      (job.lettering.pixel(x, y) or not outcome.swept.pixel(x, y))
        and outcome.missed.pixel(x, y)
          == (job.lettering.pixel(x, y) and not outcome.swept.pixel(x, y))
    }
  }
}

proof fn is_covered_if_swept(
  job: Job,
  diameter: Int,
  pixel_size: Int,
  centres: Bitmap,
  x: Int,
  y: Int,
) {
  require is_reach(diameter, pixel_size, job.reach),
    centres.width == job.lettering.width,
    centres.height == job.lettering.height
  require every v in 0..centres.height {
    every u in 0..centres.width { centres.pixel(u, v) == job.is_centre(u, v) }
  }

  claim is_covered(centres, diameter, pixel_size, x, y) == job.is_swept(x, y)

  prove every u: Int {
    every v: Int {
      if centres.pixel(u, v) and covers(diameter, pixel_size, u, v, x, y) { job.is_swept(x, y) }
    }
  } by {
    covers_its_reach(diameter, pixel_size, job.reach, u, v, x, y)
  }

  prove every v in 0..centres.height {
    every u in 0..centres.width {
      if job.is_centre(u, v) and apart(u, v, x, y) <= job.reach {
        is_covered(centres, diameter, pixel_size, x, y)
      }
    }
  }
}

// A centre that's safe on the closed plate is safe on the open one.
proof fn opening_covers_more(
  closed: Bitmap,
  open: Bitmap,
  fewer: Bitmap,
  more: Bitmap,
  diameter: Int,
  pixel_size: Int,
) {
  require every x: Int {
    every y: Int {
      open.pixel(x, y) == closed.pixel(x, y)
        and fewer.pixel(x, y) == is_safe(closed, diameter, pixel_size, x, y, is_open: false)
        and more.pixel(x, y) == is_safe(open, diameter, pixel_size, x, y, is_open: true)
    }
  }

  claim every x: Int {
    every y: Int {
      if is_covered(fewer, diameter, pixel_size, x, y) {
        is_covered(more, diameter, pixel_size, x, y)
      }
    }
  }

  prove every u: Int {
    every v: Int {
      if fewer.pixel(u, v) { more.pixel(u, v) }
    }
  } by {
    unfold is_safe(closed, diameter, pixel_size, u, v, is_open: false)
    prove covers(diameter, pixel_size, u, v, u, v)
  }
}

// A safe centre stops being safe, if the flaws have to stay, just when it covers one of their
// pixels.
proof fn is_unsafe_near_flaws(
  lettering: Bitmap,
  flaws: Bitmap,
  rest: Bitmap,
  diameter: Int,
  pixel_size: Int,
  is_open: Bool,
) {
  require rest.width == lettering.width, rest.height == lettering.height
  require flaws.width == lettering.width, flaws.height == lettering.height
  require every x: Int {
    every y: Int {
      rest.pixel(x, y) == (lettering.pixel(x, y) and not flaws.pixel(x, y))
    }
  }

  claim every u: Int {
    every v: Int {
      if is_safe(lettering, diameter, pixel_size, u, v, is_open) {
        is_safe(rest, diameter, pixel_size, u, v, is_open)
          != is_covered(flaws, diameter, pixel_size, u, v)
      }
    }
  } by {
    unfold is_safe(lettering, diameter, pixel_size, u, v, is_open)
    unfold is_safe(rest, diameter, pixel_size, u, v, is_open)
    unfold is_covered(flaws, diameter, pixel_size, u, v)
  }
}

// A cutter that goes to each safe centre near the flaws sweeps all of them that it can reach.
proof fn sweeps_flaws_in_reach(
  lettering: Bitmap,
  flaws: Bitmap,
  cut: Cut,
  diameter: Int,
  pixel_size: Int,
  is_open: Bool,
) {
  require flaws.width == lettering.width, flaws.height == lettering.height
  require cut.is_swept_from_centres(lettering, is_open, diameter, pixel_size)
  require every u: Int {
    every v: Int {
      cut.centres.pixel(u, v)
        == (is_safe(lettering, diameter, pixel_size, u, v, is_open)
          and is_covered(flaws, diameter, pixel_size, u, v))
    }
  }

  claim every x: Int {
    every y: Int {
      if flaws.pixel(x, y) and can_reach(lettering, diameter, pixel_size, x, y, is_open) {
        cut.swept.pixel(x, y) and any u: Int {
          any v: Int { cut.centres.pixel(u, v) }
        }
      }
    }
  } by {
    prove every u: Int {
      every v: Int {
        if covers(diameter, pixel_size, u, v, x, y) {
          is_covered(flaws, diameter, pixel_size, u, v)
        }
      }
    }
  }
}

// What's left of the flaws after turn i is out of that cutter's reach, and still out of the
// others'.
proof fn stay_out_of_reach(
  before: Bitmap,
  after: Bitmap,
  lettering: Bitmap,
  diameters: [Int],
  i: Int,
  pixel_size: Int,
  is_open: Bool,
) {
  require 0 <= i < diameters.size
  require every j in 0..i {
    is_out_of_reach(before, lettering, diameters[j], pixel_size, is_open)
  }

  require every x: Int {
    every y: Int {
      if after.pixel(x, y) {
        before.pixel(x, y) and not can_reach(lettering, diameters[i], pixel_size, x, y, is_open)
      }
    }
  }

  claim every j in 0..i + 1 {
    is_out_of_reach(after, lettering, diameters[j], pixel_size, is_open)
  }
}

// What a pass clears is still within its cutter's reach if the edge is opened.
proof fn clears_within_reach(
  pass: Pass,
  lettering: Bitmap,
  was_open: Bool,
  same: Bitmap,
  is_open: Bool,
  pixel_size: Int,
  x: Int,
  y: Int,
) {
  require pass.is_safe_on(lettering, pixel_size, was_open), is_open or not was_open
  require same.width == lettering.width,
    same.height == lettering.height,
    every u: Int {
      every v: Int { same.pixel(u, v) == lettering.pixel(u, v) }
    }

  claim if pass.clears.pixel(x, y) { can_reach(same, pass.diameter, pixel_size, x, y, is_open) }

  prove every u: Int {
    every v: Int {
      if pass.visits.pixel(u, v) { is_safe(same, pass.diameter, pixel_size, u, v, is_open) }
    }
  }
}

// A plan cuts no pixel of another's flaws, if those are out of its own cutters' reach.
proof fn cuts_no_flaw_of(plan: Plan, plate: Plate, other: Plan, freer: Plate, pixel_size: Int) {
  require freer.lettering == plate.lettering, freer.is_open() or not plate.is_open()
  require every pass in plan.passes {
    pass.is_safe_on(plate.lettering, pixel_size, plate.is_open())
      and is_out_of_reach(other.flaws, freer.lettering, pass.diameter, pixel_size, freer.is_open())
  }

  claim every x: Int {
    every y: Int {
      not other.flaws.pixel(x, y) or times_cleared(plan.passes, x, y) == 0
    }
  } by {
    prove every pass in plan.passes {
      not (other.flaws.pixel(x, y) and pass.clears.pixel(x, y))
    } by {
      clears_within_reach(
        pass,
        plate.lettering,
        plate.is_open(),
        freer.lettering,
        freer.is_open(),
        pixel_size,
        x,
        y,
      )
    }
  }
}

proof fn leaves_no_flaw_too(plan: Plan, other: Plan, tolerance: Tolerance, pixel_size: Length) {
  require every x: Int {
    every y: Int {
      (plan.left.pixel(x, y) or plan.cut.pixel(x, y))
          == (other.left.pixel(x, y) or other.cut.pixel(x, y))
        and not (other.flaws.pixel(x, y) and plan.cut.pixel(x, y))
        and (not plan.left.pixel(x, y)
          or has_way(plan.left, plan.cut, x, y, longest_within(tolerance, pixel_size)))
    }
  }

  claim every survey: Survey {
    if survey.is_of(other.left, other.cut) and every x: Int {
      every y: Int {
        other.flaws.pixel(x, y) == survey.is_flawed(x, y, tolerance, pixel_size)
      }
    } {
      every x: Int {
        every y: Int { not other.flaws.pixel(x, y) }
      }
    }
  } by {
    // Only the pixels of the second stage matter, so any survey will do for it.
    has_no_flaw_too(
      Stage { survey, left: other.left, cut: other.cut },
      Stage { survey, left: plan.left, cut: plan.cut },
      tolerance,
      pixel_size,
    )
  }
}
