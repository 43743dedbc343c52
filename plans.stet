// Plans a job for a rack of cutters: which to fit, and where to send each.

part of cutter

// One cutter's turn. Each bitmap is the size of the lettering.
pub type Pass {
  pub readonly diameter: Length,
  pub readonly visits: Bitmap,  // The safe centres from which it covers a pixel of a flaw.
  pub readonly clears: Bitmap,  // What it covers from those, and no earlier pass cleared.
}

pub type Plan {
  pub readonly passes: List<Pass>,
  pub readonly cut: Bitmap,           // All that the passes clear.
  pub readonly left: Bitmap,          // The rest of the lettering.
  pub readonly patches: List<Patch>,  // What's left, in the order that `Cut.patches` has.
  pub readonly flaws: Bitmap,         // The pixels of those patches that are flaws.
  pub readonly is_good_enough: Bool,  // Whether no flaw is left.
}

// Tries each diameter in the rack once, broadest first, and sends the cutter only to the flaws that
// the broader ones left. A cutter that can't reach a flaw gets no pass. All the lengths are in one
// unit, as they are for `cut`.
pub fn Plate.plan(self, rack: [Int], tolerance: Tolerance, pixel_size: Length = 1) -> Plan {
  require rack.all(diameter => diameter > 0)

  blank = @lettering.without(@lettering)
  var passes = List<Pass>(), left = @lettering
  var survey = Survey.new(left, blank), flaws = survey.flaws(left, tolerance, pixel_size)
  for diameter in broadest_first(rack) {
    if flaws == blank { break }
    cut = @cut_near(flaws, diameter, pixel_size)
    if cut.centres == blank { continue }

    passes.push(Pass { diameter, visits: cut.centres, clears: left.without(cut.missed) })
    left = left.without(cut.swept)
    survey = Survey.new(left, @lettering.without(left))
    flaws = survey.flaws(left, tolerance, pixel_size)
  }

  (cut, is_good_enough) = (@lettering.without(left), flaws == blank)
  Plan { passes, cut, left, patches: survey.worst_first(), flaws, is_good_enough }
}

fn broadest_first(rack: [Int]) -> List<Int> {
  var diameters = rack.sorted()
  diameters.dedup()
  diameters.reversed()
}

// Cuts from just the safe centres that cover a pixel of `flaws`. The others are those that would
// still be safe if the flaws had to stay.
fn Plate.cut_near(self, flaws: Bitmap, diameter: Length, pixel_size: Length) -> Cut {
  others = Plate.new(@lettering.without(flaws)).cut(diameter, pixel_size).centres
  @cut_skipping(diameter, pixel_size, others)
}
