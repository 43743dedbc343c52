// From a squared reach in pixels to the cutter's own diameter, in which the claims on `cut` speak.

part of cutter

spec fn Cut.is_swept_from_centres(self, plate: Plate, diameter: Int, pixel_size: Int) -> Bool {
  @centres.width == plate.lettering.width
    and @centres.height == plate.lettering.height
    and @swept.width == plate.lettering.width
    and @swept.height == plate.lettering.height
    and every x: Int {
      every y: Int {
        @swept.pixel(x, y)
            == (is_covered(@centres, diameter, pixel_size, x, y)
              and not plate.workpiece().is_air(x, y))
          and (plate.lettering.pixel(x, y) or not @swept.pixel(x, y))
          and @missed.pixel(x, y) == (plate.lettering.pixel(x, y) and not @swept.pixel(x, y))
      }
    }
}

spec fn is_reach(diameter: Int, pixel_size: Int, reach: Int) -> Bool {
  reach >= 0
    and 4 * reach * pixel_size * pixel_size
      <= diameter * diameter
      < 4 * (reach + 1) * pixel_size * pixel_size
}

proof fn covers_its_reach(
  diameter: Int,
  pixel_size: Int,
  reach: Int,
  u: Int,
  v: Int,
  x: Int,
  y: Int,
) {
  require is_reach(diameter, pixel_size, reach)
  claim covers(diameter, pixel_size, u, v, x, y) == (apart(u, v, x, y) <= reach)
}

// A place is safe just when its distance is more than the reach.
proof fn is_safe_if_far(plate: Plate, diameter: Int, pixel_size: Int, reach: Int, u: Int, v: Int) {
  require is_reach(diameter, pixel_size, reach),
    Int.min_value() <= u <= Int.max_value(),
    Int.min_value() <= v <= Int.max_value()
  require not plate.workpiece().keeps_nothing()
  claim plate.is_safe(diameter, pixel_size, u, v) == (plate.workpiece().distance(u, v) > reach)

  if plate.workpiece().distance(u, v) > reach {
    prove every x: Int {
      every y: Int {
        if covers(diameter, pixel_size, u, v, x, y) { not plate.workpiece().stays(x, y) }
      }
    } by {
      covers_its_reach(diameter, pixel_size, reach, u, v, x, y)
      if plate.workpiece().stays(x, y) { plate.workpiece().none_stays_nearer(u, v, x, y) }
    }
  } else if not plate.workpiece().is_air(u, v) {
    plate.workpiece().one_stays_that_near(u, v)
    prove every x: Int {
      every y: Int {
        if apart(u, v, x, y) <= reach { covers(diameter, pixel_size, u, v, x, y) }
      }
    }
  }
}

proof fn is_near_an_edge(lettering: Bitmap, u: Int, v: Int) {
  spec to_edge = (min(lettering.width, lettering.height) + 1) / 2
  claim distance_at(lettering, u, v) <= to_edge * to_edge

  if lettering.pixel(u, v) {
    if lettering.width <= lettering.height {
      x = if u < to_edge { -1 } else { Int(lettering.width) }
      none_is_nearer(lettering, u, v, x, v)
    } else {
      y = if v < to_edge { -1 } else { Int(lettering.height) }
      none_is_nearer(lettering, u, v, u, y)
    }
  }
}

proof fn is_within_limit(plate: Plate, x: Int, y: Int) {
  spec (width, height) = (plate.lettering.width, plate.lettering.height)
  spec limit = if plate.is_open() {
    min(width + height, max_distance)
  } else {
    (min(width, height) + 1) / 2
  }

  claim plate.workpiece().keeps_nothing()
    or plate.workpiece().distance(x, y) <= limit * limit <= max_distance * max_distance

  if not plate.is_open() {
    is_near_an_edge(plate.lettering, x, y)
  } else if plate.lettering.pixel(x, y) and not plate.workpiece().keeps_nothing() {
    is_near_if_close(plate.lettering, x, y)
    plate.workpiece().one_stays_that_near(x, y)
    prove every u in 0..width {
      every v in 0..height { apart(x, y, u, v) <= (width + height) * (width + height) }
    }
  }
}

proof fn fits_nowhere(plate: Plate, diameter: Int, pixel_size: Int, reach: Int, blank: Bitmap) {
  require is_reach(diameter, pixel_size, reach)
  require not plate.workpiece().keeps_nothing()
  require every x: Int {
    every y: Int {
      not blank.pixel(x, y) and plate.workpiece().distance(x, y) <= reach
    }
  }

  claim every u: Int {
    every v: Int { not plate.is_safe(diameter, pixel_size, u, v) }
  } by {
    is_safe_if_far(plate, diameter, pixel_size, reach, u, v)
  }

  claim every x: Int {
    every y: Int { not is_covered(blank, diameter, pixel_size, x, y) }
  }
}

proof fn is_what_a_cutter_does(
  plate: Plate,
  diameter: Int,
  pixel_size: Int,
  reach: u32,
  skipped: Bitmap?,
  outcome: sweep.Outcome,
) {
  spec job = Job { workpiece: plate.workpiece(), reach, skipped }

  require is_reach(diameter, pixel_size, reach), outcome.is_of(job)
  require not plate.workpiece().keeps_nothing()

  claim every u: Int {
    every v: Int {
      outcome.centres.pixel(u, v)
        == (plate.is_safe(diameter, pixel_size, u, v) and not is_skipped(skipped, u, v))
    }
  } by {
    is_safe_if_far(plate, diameter, pixel_size, reach, u, v)
  }

  claim every x: Int {
    every y: Int {
      outcome.swept.pixel(x, y)
        == (is_covered(outcome.centres, diameter, pixel_size, x, y)
          and not plate.workpiece().is_air(x, y))
    }
  } by {
    is_covered_if_swept(job, diameter, pixel_size, outcome.centres, x, y)
  }

  claim every x: Int {
    every y: Int {
      (plate.lettering.pixel(x, y) or not outcome.swept.pixel(x, y))
        and outcome.missed.pixel(x, y)
          == (plate.lettering.pixel(x, y) and not outcome.swept.pixel(x, y))
    }
  }
}

proof fn is_covered_if_swept(
  job: Job,
  diameter: Int,
  pixel_size: Int,
  centres: Bitmap,
  x: Int,
  y: Int,
) {
  require is_reach(diameter, pixel_size, job.reach),
    centres.width == job.lettering().width,
    centres.height == job.lettering().height
  require every v in 0..centres.height {
    every u in 0..centres.width { centres.pixel(u, v) == job.is_centre(u, v) }
  }

  claim is_covered(centres, diameter, pixel_size, x, y) == job.is_swept(x, y)

  prove every u: Int {
    every v: Int {
      if centres.pixel(u, v) and covers(diameter, pixel_size, u, v, x, y) { job.is_swept(x, y) }
    }
  } by {
    covers_its_reach(diameter, pixel_size, job.reach, u, v, x, y)
  }

  prove every v in 0..centres.height {
    every u in 0..centres.width {
      if job.is_centre(u, v) and apart(u, v, x, y) <= job.reach {
        is_covered(centres, diameter, pixel_size, x, y)
      }
    }
  }
}

// A centre that's safe on the closed plate is safe on the open one.
proof fn opening_covers_more(
  closed: Plate,
  open: Plate,
  fewer: Bitmap,
  more: Bitmap,
  diameter: Int,
  pixel_size: Int,
) {
  require not closed.is_open(), open.is_open()
  require every x: Int {
    every y: Int {
      open.lettering.pixel(x, y) == closed.lettering.pixel(x, y)
        and fewer.pixel(x, y) == closed.is_safe(diameter, pixel_size, x, y)
        and more.pixel(x, y) == open.is_safe(diameter, pixel_size, x, y)
    }
  }

  claim every x: Int {
    every y: Int {
      if is_covered(fewer, diameter, pixel_size, x, y) {
        is_covered(more, diameter, pixel_size, x, y)
      }
    }
  }

  prove every u: Int {
    every v: Int {
      if fewer.pixel(u, v) { more.pixel(u, v) }
    }
  } by {
    unfold closed.is_safe(diameter, pixel_size, u, v)
    prove every x: Int {
      every y: Int {
        if covers(diameter, pixel_size, u, v, x, y) { open.lettering.pixel(x, y) }
      }
    }
  }
}
