// From a squared reach in pixels to the cutter's own diameter, in which the claims on `cut` speak.

part of cutter

spec fn Cut.is_swept_from_centres(self, lettering: Bitmap, diameter: Int, pixel_size: Int) -> Bool {
  @centres.width == lettering.width
    and @centres.height == lettering.height
    and @swept.width == lettering.width
    and @swept.height == lettering.height
    and every x: Int {
      every y: Int {
        @swept.pixel(x, y) == is_covered(@centres, diameter, pixel_size, x, y)
          and (lettering.pixel(x, y) or not @swept.pixel(x, y))
          and @missed.pixel(x, y) == (lettering.pixel(x, y) and not @swept.pixel(x, y))
      }
    }
}

spec fn is_reach(diameter: Int, pixel_size: Int, reach: Int) -> Bool {
  reach >= 0
    and 4 * reach * pixel_size * pixel_size
      <= diameter * diameter
      < 4 * (reach + 1) * pixel_size * pixel_size
}

proof fn covers_its_reach(
  diameter: Int,
  pixel_size: Int,
  reach: Int,
  u: Int,
  v: Int,
  x: Int,
  y: Int,
) {
  require is_reach(diameter, pixel_size, reach)
  claim covers(diameter, pixel_size, u, v, x, y) == (apart(u, v, x, y) <= reach)
}

// A place is safe just when its distance is more than the reach.
proof fn is_safe_if_far(
  lettering: Bitmap,
  diameter: Int,
  pixel_size: Int,
  reach: Int,
  u: Int,
  v: Int,
) {
  require is_reach(diameter, pixel_size, reach),
    Int.min_value() <= u <= Int.max_value(),
    Int.min_value() <= v <= Int.max_value()
  claim is_safe(lettering, diameter, pixel_size, u, v) == (distance_at(lettering, u, v) > reach)

  if distance_at(lettering, u, v) > reach {
    prove every x: Int {
      every y: Int {
        if covers(diameter, pixel_size, u, v, x, y) { lettering.pixel(x, y) }
      }
    } by {
      covers_its_reach(diameter, pixel_size, reach, u, v, x, y)
      none_is_nearer(lettering, u, v, x, y)
    }
  } else {
    (x, y) = nearest_pixel(lettering, u, v)
    distance_is_least(lettering, u, v)
    covers_its_reach(diameter, pixel_size, reach, u, v, x, y)
  }
}

proof fn is_near_an_edge(lettering: Bitmap, u: Int, v: Int) {
  spec to_edge = (min(lettering.width, lettering.height) + 1) / 2
  claim distance_at(lettering, u, v) <= to_edge * to_edge

  if lettering.pixel(u, v) {
    if lettering.width <= lettering.height {
      x = if u < to_edge { -1 } else { Int(lettering.width) }
      none_is_nearer(lettering, u, v, x, v)
    } else {
      y = if v < to_edge { -1 } else { Int(lettering.height) }
      none_is_nearer(lettering, u, v, u, y)
    }
  }
}

proof fn fits_nowhere(
  lettering: Bitmap,
  diameter: Int,
  pixel_size: Int,
  reach: Int,
  blank: Bitmap,
) {
  spec to_edge = (min(lettering.width, lettering.height) + 1) / 2

  require is_reach(diameter, pixel_size, reach), reach >= to_edge * to_edge
  require every x: Int {
    every y: Int { not blank.pixel(x, y) }
  }

  claim every u: Int {
    every v: Int { not is_safe(lettering, diameter, pixel_size, u, v) }
  } by {
    is_safe_if_far(lettering, diameter, pixel_size, reach, u, v)
    is_near_an_edge(lettering, u, v)
  }

  claim every x: Int {
    every y: Int { not is_covered(blank, diameter, pixel_size, x, y) }
  }
}

proof fn is_what_a_cutter_does(job: Job, diameter: Int, pixel_size: Int, outcome: sweep.Outcome) {
  require is_reach(diameter, pixel_size, job.reach), outcome.is_of(job)
  claim every u: Int {
    every v: Int {
      outcome.centres.pixel(u, v)
        == (is_safe(job.lettering, diameter, pixel_size, u, v)
          and not is_skipped(job.skipped, u, v))
    }
  } by {
    is_safe_if_far(job.lettering, diameter, pixel_size, job.reach, u, v)
  }

  claim every x: Int {
    every y: Int {
      outcome.swept.pixel(x, y) == is_covered(outcome.centres, diameter, pixel_size, x, y)
    }
  } by {
    is_covered_if_swept(job, diameter, pixel_size, outcome.centres, x, y)
  }

  claim every x: Int {
    every y: Int {
      (job.lettering.pixel(x, y) or not outcome.swept.pixel(x, y))
        and outcome.missed.pixel(x, y)
          == (job.lettering.pixel(x, y) and not outcome.swept.pixel(x, y))
    }
  }
}

proof fn is_covered_if_swept(
  job: Job,
  diameter: Int,
  pixel_size: Int,
  centres: Bitmap,
  x: Int,
  y: Int,
) {
  require is_reach(diameter, pixel_size, job.reach),
    centres.width == job.lettering.width,
    centres.height == job.lettering.height
  require every v in 0..centres.height {
    every u in 0..centres.width { centres.pixel(u, v) == job.is_centre(u, v) }
  }

  claim is_covered(centres, diameter, pixel_size, x, y) == job.is_swept(x, y)

  prove every u: Int {
    every v: Int {
      if centres.pixel(u, v) and covers(diameter, pixel_size, u, v, x, y) { job.is_swept(x, y) }
    }
  } by {
    covers_its_reach(diameter, pixel_size, job.reach, u, v, x, y)
  }

  prove every v in 0..centres.height {
    every u in 0..centres.width {
      if job.is_centre(u, v) and apart(u, v, x, y) <= job.reach {
        is_covered(centres, diameter, pixel_size, x, y)
      }
    }
  }
}

// A safe centre stops being safe, if the flaws have to stay, just when it covers one of their
// pixels.
proof fn is_unsafe_near_flaws(
  lettering: Bitmap,
  flaws: Bitmap,
  rest: Bitmap,
  diameter: Int,
  pixel_size: Int,
) {
  require every x: Int {
    every y: Int {
      rest.pixel(x, y) == (lettering.pixel(x, y) and not flaws.pixel(x, y))
    }
  }

  claim every u: Int {
    every v: Int {
      if is_safe(lettering, diameter, pixel_size, u, v) {
        is_safe(rest, diameter, pixel_size, u, v) != is_covered(flaws, diameter, pixel_size, u, v)
      }
    }
  } by {
    unfold is_safe(lettering, diameter, pixel_size, u, v)
    unfold is_safe(rest, diameter, pixel_size, u, v)
    unfold is_covered(flaws, diameter, pixel_size, u, v)
  }
}

// A cutter that goes to each safe centre near the flaws sweeps all of them that it can reach.
proof fn sweeps_flaws_in_reach(
  lettering: Bitmap,
  flaws: Bitmap,
  cut: Cut,
  diameter: Int,
  pixel_size: Int,
) {
  require cut.is_swept_from_centres(lettering, diameter, pixel_size)
  require every u: Int {
    every v: Int {
      cut.centres.pixel(u, v)
        == (is_safe(lettering, diameter, pixel_size, u, v)
          and is_covered(flaws, diameter, pixel_size, u, v))
    }
  }

  claim every x: Int {
    every y: Int {
      if flaws.pixel(x, y) and can_reach(lettering, diameter, pixel_size, x, y) {
        cut.swept.pixel(x, y) and any u: Int {
          any v: Int { cut.centres.pixel(u, v) }
        }
      }
    }
  } by {
    prove every u: Int {
      every v: Int {
        if covers(diameter, pixel_size, u, v, x, y) {
          is_covered(flaws, diameter, pixel_size, u, v)
        }
      }
    }
  }
}

// What's left of the flaws after turn i is out of that cutter's reach, and still out of the
// others'.
proof fn stay_out_of_reach(
  before: Bitmap,
  after: Bitmap,
  lettering: Bitmap,
  diameters: [Int],
  i: Int,
  pixel_size: Int,
) {
  require 0 <= i < diameters.size
  require every j in 0..i { is_out_of_reach(before, lettering, diameters[j], pixel_size) }
  require every x: Int {
    every y: Int {
      if after.pixel(x, y) {
        before.pixel(x, y) and not can_reach(lettering, diameters[i], pixel_size, x, y)
      }
    }
  }

  claim every j in 0..i + 1 { is_out_of_reach(after, lettering, diameters[j], pixel_size) }
}
