// Why one turn for each cutter leaves no flaw that the rack could reach.

part of cutter

spec fn Draft.stage(self) -> Stage { Stage { survey: @survey, left: @left, cut: @cut } }

// Its passes are safe, each lettering pixel is cleared by one of them or is left, and its survey
// and flaws are those of what's left. If it has flaws, the next turn can measure a plate that keeps
// them.
spec fn Draft.is_sound(self, plate: Plate, tolerance: Tolerance, pixel_size: Length) -> Bool {
  lettering = plate.lettering
  @left.width == @flaws.width == lettering.width
    and @left.height == @flaws.height == lettering.height
    and @survey.is_of(@left, @cut)
    and (every pass in @passes { pass.is_safe_on(plate, pixel_size) })
    and (every x: Int {
      every y: Int {
        times_cleared(@passes, x, y) + Int(@left.pixel(x, y)) == Int(lettering.pixel(x, y))
          and @cut.pixel(x, y) == (lettering.pixel(x, y) and not @left.pixel(x, y))
          and @flaws.pixel(x, y) == @survey.is_flawed(x, y, tolerance, pixel_size)
      }
    })
    and (plate.can_keep(@flaws) or every x: Int {
      every y: Int { not @flaws.pixel(x, y) }
    })
}

// Once no flaw is left, the rest of the rack needs no turn.
proof fn reaches_no_flaw(plate: Plate, flaws: Bitmap, rack: [Int], pixel_size: Int) {
  require every x: Int {
    every y: Int { not flaws.pixel(x, y) }
  }

  claim every diameter in rack { plate.is_out_of_reach(flaws, diameter, pixel_size) }
}

// A safe centre stops being safe, if the flaws have to stay, just when it covers one of their
// pixels.
proof fn is_unsafe_near_flaws(
  plate: Plate,
  flaws: Bitmap,
  rest: Plate,
  diameter: Int,
  pixel_size: Int,
) {
  require rest.is_open() == plate.is_open()
  require rest.lettering.width == plate.lettering.width,
    rest.lettering.height == plate.lettering.height
  require flaws.width == plate.lettering.width, flaws.height == plate.lettering.height
  require every x: Int {
    every y: Int {
      rest.lettering.pixel(x, y) == (plate.lettering.pixel(x, y) and not flaws.pixel(x, y))
    }
  }

  claim every u: Int {
    every v: Int {
      if plate.is_safe(diameter, pixel_size, u, v) {
        rest.is_safe(diameter, pixel_size, u, v) != is_covered(flaws, diameter, pixel_size, u, v)
      }
    }
  } by {
    unfold plate.is_safe(diameter, pixel_size, u, v)
    unfold rest.is_safe(diameter, pixel_size, u, v)
    unfold is_covered(flaws, diameter, pixel_size, u, v)
  }
}

// A cutter that goes to each safe centre near the flaws sweeps all of them that it can reach.
proof fn sweeps_flaws_in_reach(
  plate: Plate,
  flaws: Bitmap,
  cut: Cut,
  diameter: Int,
  pixel_size: Int,
) {
  require flaws.width == plate.lettering.width, flaws.height == plate.lettering.height
  require cut.is_swept_from_centres(plate, diameter, pixel_size)
  require every u: Int {
    every v: Int {
      cut.centres.pixel(u, v)
        == (plate.is_safe(diameter, pixel_size, u, v)
          and is_covered(flaws, diameter, pixel_size, u, v))
    }
  }

  claim every x: Int {
    every y: Int {
      if flaws.pixel(x, y) and plate.can_reach(diameter, pixel_size, x, y) {
        cut.swept.pixel(x, y) and any u: Int {
          any v: Int { cut.centres.pixel(u, v) }
        }
      }
    }
  } by {
    prove every u: Int {
      every v: Int {
        if covers(diameter, pixel_size, u, v, x, y) {
          is_covered(flaws, diameter, pixel_size, u, v)
        }
      }
    }
  }
}

// What a pass clears is still within its cutter's reach if the edge is opened.
proof fn clears_within_reach(
  pass: Pass,
  plate: Plate,
  freer: Plate,
  pixel_size: Int,
  x: Int,
  y: Int,
) {
  require pass.is_safe_on(plate, pixel_size)
  require freer.lettering == plate.lettering, freer.is_open() or not plate.is_open()
  claim if pass.clears.pixel(x, y) { freer.can_reach(pass.diameter, pixel_size, x, y) }

  prove every u: Int {
    every v: Int {
      if pass.visits.pixel(u, v) { freer.is_safe(pass.diameter, pixel_size, u, v) }
    }
  }
}

// A plan cuts no pixel of another's flaws, if those are out of its own cutters' reach.
proof fn cuts_no_flaw_of(plan: Plan, plate: Plate, other: Plan, freer: Plate, pixel_size: Int) {
  require freer.lettering == plate.lettering, freer.is_open() or not plate.is_open()
  require every pass in plan.passes {
    pass.is_safe_on(plate, pixel_size)
      and freer.is_out_of_reach(other.flaws, pass.diameter, pixel_size)
  }

  claim every x: Int {
    every y: Int {
      not other.flaws.pixel(x, y) or times_cleared(plan.passes, x, y) == 0
    }
  } by {
    prove every pass in plan.passes {
      not (other.flaws.pixel(x, y) and pass.clears.pixel(x, y))
    } by {
      clears_within_reach(pass, plate, freer, pixel_size, x, y)
    }
  }
}

proof fn leaves_no_flaw_too(plan: Plan, other: Plan, tolerance: Tolerance, pixel_size: Length) {
  require every x: Int {
    every y: Int {
      (plan.left.pixel(x, y) or plan.cut.pixel(x, y))
          == (other.left.pixel(x, y) or other.cut.pixel(x, y))
        and not (other.flaws.pixel(x, y) and plan.cut.pixel(x, y))
        and (not plan.left.pixel(x, y)
          or has_way(plan.left, plan.cut, x, y, longest_within(tolerance, pixel_size)))
    }
  }

  claim every survey: Survey {
    if survey.is_of(other.left, other.cut) and every x: Int {
      every y: Int {
        other.flaws.pixel(x, y) == survey.is_flawed(x, y, tolerance, pixel_size)
      }
    } {
      every x: Int {
        every y: Int { not other.flaws.pixel(x, y) }
      }
    }
  } by {
    // Only the pixels of the second stage matter, so any survey will do for it.
    has_no_flaw_too(
      Stage { survey, left: other.left, cut: other.cut },
      Stage { survey, left: plan.left, cut: plan.cut },
      tolerance,
      pixel_size,
    )
  }
}
