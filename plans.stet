// Plans a job for a rack of cutters: which to fit, and where to send each.

part of cutter

// One cutter's turn. Each bitmap is the size of the lettering.
pub type Pass {
  pub readonly diameter: Length,
  pub readonly visits: Bitmap,  // The safe centres from which it covers a pixel of a flaw.
  pub readonly clears: Bitmap,  // What it covers from those, and no earlier pass cleared.
}

pub type Plan {
  pub readonly passes: List<Pass>,
  pub readonly cut: Bitmap,           // All that the passes clear.
  pub readonly left: Bitmap,          // The rest of the lettering.
  pub readonly patches: List<Patch>,  // What's left, in the order that `Cut.patches` has.
  pub readonly flaws: Bitmap,         // The pixels of those patches that are flaws.
  pub readonly is_good_enough: Bool,  // Whether no flaw is left.
}

// Whether the cutter covers nothing that stays from each visit, and covers each pixel that it
// clears.
pub spec fn Pass.is_safe_on(self, plate: Plate, pixel_size: Int) -> Bool {
  every x: Int {
    every y: Int {
      (not @visits.pixel(x, y) or plate.is_safe(@diameter, pixel_size, x, y))
        and (not @clears.pixel(x, y) or is_covered(@visits, @diameter, pixel_size, x, y))
    }
  }
}

pub spec fn times_cleared(passes: [Pass], x: Int, y: Int) -> Int {
  passes.count(pass => pass.clears.pixel(x, y))
}

// Whether a cutter covers (x, y) from any safe centre.
pub spec fn Plate.can_reach(self, diameter: Int, pixel_size: Int, x: Int, y: Int) -> Bool {
  opaque

  any u: Int {
    any v: Int {
      @is_safe(diameter, pixel_size, u, v) and covers(diameter, pixel_size, u, v, x, y)
    }
  }
}

pub spec fn Plate.is_out_of_reach(self, pixels: Bitmap, diameter: Int, pixel_size: Int) -> Bool {
  opaque

  every x: Int {
    every y: Int {
      not (pixels.pixel(x, y) and @can_reach(diameter, pixel_size, x, y))
    }
  }
}

// Tries each diameter in the rack once, broadest first, and sends the cutter only to the flaws that
// the broader ones left. A cutter that can't reach a flaw gets no pass. All the lengths are in one
// unit, as they are for `cut`.
pub fn Plate.plan(self, rack: [Int], tolerance: Tolerance, pixel_size: Length = 1) -> Plan {
  require rack.all(diameter => diameter > 0)
  claim never panics except ["deep recursion"]
  claim terminates

  // No pass touches what has to stay, and each clears only what it covers from its visits.
  claim every pass in result.passes { pass.is_safe_on(self, pixel_size) }

  // Each pass is by a cutter in the rack.
  claim every pass in result.passes { rack.has(pass.diameter) }

  // Each lettering pixel is cleared by exactly one pass or else is left, and no other pixel is.
  claim every x: Int {
    every y: Int {
      times_cleared(result.passes, x, y) + Int(result.left.has(x, y)) == Int(@lettering.has(x, y))
        and result.cut.has(x, y) == (times_cleared(result.passes, x, y) == 1)
    }
  }

  // No cutter in the rack could safely reach a pixel of a flaw that's left.
  claim every diameter in rack { @is_out_of_reach(result.flaws, diameter, pixel_size) }

  // The patches and the flaws are those of what's left.
  claim any survey: Survey {
    survey.is_of(result.left, result.cut) and survey.has_patches(result.patches) and every x: Int {
      every y: Int {
        result.flaws.pixel(x, y) == survey.is_flawed(x, y, tolerance, pixel_size)
      }
    }
  }

  // It's good enough just when it leaves no flaw.
  claim result.is_good_enough == every y in 0..@lettering.height {
    every x in 0..@lettering.width { not result.flaws.pixel(x, y) }
  }

  // That's also just when each pixel that it leaves has a way within the tolerance.
  claim result.is_good_enough == every x: Int {
    every y: Int {
      if result.left.pixel(x, y) {
        has_way(result.left, result.cut, x, y, longest_within(tolerance, pixel_size))
      }
    }
  }

  diameters = broadest_first(rack)
  var draft = Draft.new(self, tolerance, pixel_size)
  for i, diameter in diameters {
    // Each turn keeps the draft sound, and leaves no flaw that a cutter so far could reach.
    invariant draft.is_sound(self, tolerance, pixel_size)
    invariant every j in 0..i { @is_out_of_reach(draft.flaws, diameters[j], pixel_size) }

    if draft.flaws.has_no_pixel() {
      proof reaches_no_flaw(self, draft.flaws, rack, pixel_size)
      break
    }

    draft.take_turn(self, diameter, tolerance, pixel_size)
  }

  proof has_flaw_if_far(draft.stage(), draft.flaws, tolerance, pixel_size)
  draft.into_plan()
}

// Adding cutters to the rack, or opening the edge, never turns a good enough plan into one that
// isn't.
pub proof fn more_is_never_worse(
  plate: Plate,
  rack: [Int],
  freer: Plate,
  fuller: [Int],
  tolerance: Tolerance,
  pixel_size: Length,
) {
  require freer.lettering == plate.lettering, freer.is_open() or not plate.is_open()
  require every diameter in rack { fuller.has(diameter) }, fuller.all(diameter => diameter > 0)
  claim if plate.plan(rack, tolerance, pixel_size).is_good_enough {
    freer.plan(fuller, tolerance, pixel_size).is_good_enough
  }

  if plate.plan(rack, tolerance, pixel_size) returns plan {
    if freer.plan(fuller, tolerance, pixel_size) returns other {
      cuts_no_flaw_of(plan, plate, other, freer, pixel_size)
      if plan.is_good_enough { leaves_no_flaw_too(plan, other, tolerance, pixel_size) }
    }
  }
}

fn broadest_first(rack: [Int]) -> List<Int> {
  claim every diameter: Int { result.has(diameter) == rack.has(diameter) }

  var diameters = rack.sorted()
  diameters.dedup()
  diameters.reversed()
}

// A plan that's being made: the passes so far, and what they leave.
type Draft { passes: List<Pass>, cut: Bitmap, left: Bitmap, survey: Survey, flaws: Bitmap }

// Nothing is cut yet, so all the lettering is lost, and is flawed.
fn Draft.new(plate: Plate, tolerance: Tolerance, pixel_size: Length) -> Draft {
  claim result.is_sound(plate, tolerance, pixel_size) and result.passes.is_empty()

  (cut, left) = (plate.lettering.cleared(), plate.lettering)
  survey = Survey.new(left, cut)
  flaws = survey.flaws(left, tolerance, pixel_size)
  proof is_all_lost(survey, left, cut, tolerance, pixel_size)
  Draft { passes: [], cut, left, survey, flaws }
}

// Sends a cutter to the flaws, and finds those that are then left. If it can't reach any, it gets
// no pass.
fn Draft.take_turn(
  edit self,
  plate: Plate,
  diameter: Length,
  tolerance: Tolerance,
  pixel_size: Length,
) {
  proved require @is_sound(plate, tolerance, pixel_size) and not @flaws.has_no_pixel()
  claim @is_sound(plate, tolerance, pixel_size)
  claim every i, pass in @passes {
    pass.diameter == if i < (old @passes).size { (old @passes)[i].diameter } else { diameter }
  }

  // No flaw is new, so a cutter that has had its turn needn't come back.
  claim every x: Int {
    every y: Int {
      if @flaws.pixel(x, y) {
        (old @flaws).pixel(x, y) and not plate.can_reach(diameter, pixel_size, x, y)
      }
    }
  }

  turn = plate.cut_near(@flaws, diameter, pixel_size)
  proof sweeps_flaws_in_reach(plate, @flaws, turn, diameter, pixel_size)
  if turn.centres.has_no_pixel() { return }

  spec before = @stage()
  @passes.push(Pass { diameter, visits: turn.centres, clears: turn.swept.without(@cut) })
  @left = @left.without(turn.swept)
  @cut = plate.lettering.without(@left)
  @survey = Survey.new(@left, @cut)
  @flaws = @survey.flaws(@left, tolerance, pixel_size)
  proof flaws_only_shrink(before, @stage(), tolerance, pixel_size)
}

fn Draft.into_plan(take self) -> Plan {
  Draft { passes, cut, left, survey, flaws } = take self
  is_good_enough = flaws.has_no_pixel()
  Plan { passes, cut, left, patches: survey.worst_first(), flaws, is_good_enough }
}

// Cuts from just the safe centres that cover a pixel of `flaws`. The others are those that would
// still be safe if the flaws had to stay.
fn Plate.cut_near(self, flaws: Bitmap, diameter: Length, pixel_size: Length) -> Cut {
  proved require flaws.width == @lettering.width and flaws.height == @lettering.height
  proved require @can_keep(flaws)
  claim result.is_swept_from_centres(self, diameter, pixel_size)
  claim every u: Int {
    every v: Int {
      result.centres.pixel(u, v)
        == (@is_safe(diameter, pixel_size, u, v) and is_covered(flaws, diameter, pixel_size, u, v))
    }
  }

  rest = @keeping(flaws)
  others = rest.cut(diameter, pixel_size).centres
  proof is_unsafe_near_flaws(self, flaws, rest, diameter, pixel_size)
  @cut_skipping(diameter, pixel_size, others)
}

// Where nothing has to stay, a few flaws could be too far from the other pixels to measure. But
// there the first cutter finds the whole plate flawed, and leaves nothing for the next.
spec fn Plate.can_keep(self, flaws: Bitmap) -> Bool {
  not @workpiece().keeps_nothing() or Workpiece.open(flaws).keeps_nothing()
}

// Returns a plate with the same kind of edge, on which the flaws have to stay too.
fn Plate.keeping(self, flaws: Bitmap) -> Plate {
  proved require flaws.width == @lettering.width and flaws.height == @lettering.height
  proved require @can_keep(flaws)
  claim result.is_open() == @is_open()
  claim result.lettering.width == @lettering.width and result.lettering.height == @lettering.height
  claim every x: Int {
    every y: Int {
      result.lettering.pixel(x, y) == (@lettering.pixel(x, y) and not flaws.pixel(x, y))
    }
  }

  rest = @lettering.without(flaws)
  if not @is_open() { return Plate.new(rest) }

  proof can_still_open(@lettering, rest)
  Plate.open(rest) catch _ { never }
}
