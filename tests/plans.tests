import cutter { Bitmap, Plan, Plate }
import ./compare { expect_plain_plan }
import ./plain
import ./samples { corners, hairline, patch, plaque, raised_dot, raised_letter, speck }

fn places(bitmap: Bitmap) -> List<(Int, Int)> { plain.spots(bitmap).map(spot => (spot.x, spot.y)) }

// Returns each pass's diameter, and how many pixels it visits and clears.
fn counts(plan: Plan) -> List<(Int, Int, Int)> {
  plan.passes.map(pass => (pass.diameter, pass.visits.count(), pass.clears.count()))
}

const rack: List<Int> = [1, 9, 5, 3, 5]

test "each cutter goes only to the flaws that the broader ones left" {
  plan = Plate.new(plaque()).plan(rack, 1)
  expect counts(plan) == [(5, 1, 21), (3, 1, 1), (1, 12, 12)]
  expect places(plan.passes[0].visits) == [(2, 2)]
  expect places(plan.passes[1].visits) == [(3, 3)] and places(plan.passes[1].clears) == [(4, 4)]

  rest = Bitmap.filled_by(10, 5, (x, y) => x >= 5 and plaque().has(x, y))
  expect plan.passes[2].visits == rest and plan.passes[2].clears == rest
  expect plan.patches == corners() and plan.is_good_enough and plan.flaws.count() == 0
  expect places(plan.left) == [(0, 0), (4, 0), (0, 4)] and plan.cut == plaque().without(plan.left)
}

test "at a tolerance of 0, nothing is left that a cutter can reach" {
  plan = Plate.new(plaque()).plan(rack, 0)
  expect counts(plan) == [(5, 1, 21), (3, 4, 4), (1, 12, 12)]
  expect places(plan.passes[1].visits) == [(1, 1), (3, 1), (1, 3), (3, 3)]
  expect plan.cut == plaque() and plan.left.count() == 0
  expect plan.patches.is_empty() and plan.is_good_enough
}

test "a cutter with no visits gets no pass, and what's cut across a gap makes no patch shallower" {
  plan = Plate.new(plaque()).plan(rack, 6)
  expect counts(plan) == [(5, 1, 21), (1, 2, 2)]
  expect places(plan.passes[1].visits) == [(8, 0), (9, 1)]
  expect plan.passes[1].clears == plan.passes[1].visits
  expect plan.patches == [patch(11, (4, 3), (9, 4), (9, 4), 54)] + corners()
  expect plan.is_good_enough
}

test "a plan that leaves a flaw isn't good enough" {
  plan = Plate.new(plaque()).plan([5, 3], 1)
  expect plan.patches == [speck(), patch(10, (5, 3), (9, 4), (9, 3), 50)] + corners()
  expect not plan.is_good_enough and plan.flaws.count() == 12
}

test "a patch that's cut at both ends is deepest in the middle" {
  plate = Plate.new(Bitmap.parse("""
    ###......###
    ############
    ###......###
    """))

  expect plate.cut(3).patches() == [patch(6, (3, 1), (8, 1), (5, 1), 30)]

  (close, rough) = (plate.plan([3, 1], 2), plate.plan([3, 1], 3))
  expect counts(close) == [(3, 2, 18), (1, 6, 6)] and close.is_good_enough
  expect counts(rough) == [(3, 2, 18)] and rough.is_good_enough
}

test "a finer cutter may split a flaw, and the parts are measured from what it cut" {
  plate = Plate.new(Bitmap.parse("""
    #####..........
    #####...###....
    ###############
    #####...###....
    #####..........
    """))

  block_corners = [(0, 0), (4, 0), (0, 4), (4, 4)].map(at => patch(1, at, at, at, 10))
  expect plate.cut(5).patches() == [patch(16, (5, 1), (14, 3), (14, 2), 100)] + block_corners

  plan = plate.plan([5, 3], 3)
  parts = [patch(4, (11, 2), (14, 2), (14, 2), 40), patch(3, (5, 2), (7, 2), (6, 2), 20)]
  expect counts(plan) == [(5, 1, 21), (3, 1, 9)] and plan.patches == parts + block_corners
  expect places(plan.flaws) == [(11, 2), (12, 2), (13, 2), (14, 2)] and not plan.is_good_enough

  (looser, loosest) = (plate.plan([5, 3], 4), plate.plan([5, 3], 10))
  expect counts(looser) == counts(plan) and looser.is_good_enough
  expect counts(loosest) == [(5, 1, 21)] and loosest.is_good_enough
}

test "a hairline beside a broad stroke gets the finer cutter" {
  plan = Plate.new(hairline()).plan([1000, 50], 150, pixel_size: 50)
  expect counts(plan) == [(1000, 981, 20_877), (50, 2044, 2044)]
  expect plan.left.count() == 0 and plan.is_good_enough
}

test "the inside of a raised letter isn't finished by what's cut outside it" {
  plate = Plate.open(raised_letter())
  (broad, both) = (plate.plan([5], 3), plate.plan([5, 1], 3))
  expect counts(broad) == [(5, 44, 96)] and not broad.is_good_enough
  expect broad.patches == [patch(10, (4, 4), (7, 6), (4, 4), 44)]
  expect counts(both) == [(5, 44, 96), (1, 10, 10)] and both.is_good_enough

  rough = plate.plan([5, 1][..each(1, 2)], 5)
  expect counts(rough) == [(5, 44, 96)] and rough.is_good_enough
}

test "an empty rack leaves all the lettering lost" {
  plan = Plate.new(plaque()).plan([], 1)
  expect plan.passes.is_empty() and not plan.is_good_enough and plan.left == plaque()
  expect plan.patches == [patch(35, (0, 0), (9, 4), (0, 0), none), speck()]
}

test "a blank plate needs no pass" {
  (width, height) = each((9, 70), (0, 0), (0, 1 << 31), (1 << 31, 0))
  plan = Plate.new(Bitmap.new(width, height)).plan(rack[..each(0, 5)], 1)
  expect plan.passes.is_empty() and plan.patches.is_empty() and plan.is_good_enough
}

test "a pocket's corners get a finer cutter only if they're too deep, and it reaches them" {
  pocket = Plate.new(Bitmap.new(40, 40).inverted())
  close = pocket.plan([15, 7, 3], 2)
  expect counts(close) == [(15, 676, 1552), (7, 20, 36)] and pocket.cut(7).centres.count() == 1156
  expect close.patches.map(left => (left.count, left.depth_in_tenths))
    == List.filled(4, (3, some(14)))

  rough = pocket.plan([15, 7, 3], 3)
  expect counts(rough) == [(15, 676, 1552)]
  expect rough.patches.map(left => (left.count, left.depth_in_tenths))
    == List.filled(4, (12, some(28)))
  for plan in [close, rough] {
    expect plan.is_good_enough
      and plan.patches.map(left => (left.worst_spot.x, left.worst_spot.y))
        == [(0, 0), (39, 0), (0, 39), (39, 39)]
  }

  exact = pocket.plan([14, 15], 0)
  expect counts(exact) == [(15, 676, 1552)] and not exact.is_good_enough
}

test "the largest lengths make a plan" {
  most = Int.max_value()
  expect counts(Plate.new(plaque()).plan([most, 5], most)) == [(5, 1, 21)]
  expect counts(Plate.new(plaque()).plan([1, most], most, pixel_size: most)) == [(most, 37, 37)]
}

test "a broad cutter clears an open plate's border alone" {
  (open, closed) =
    (Plate.open(raised_dot()).plan([5, 3, 1], 0), Plate.new(raised_dot()).plan([5, 3, 1], 0))
  expect counts(open) == [(5, 16, 44)] and counts(closed) == [(3, 8, 36), (1, 8, 8)]
  expect open.left.count() == 0 and closed.left.count() == 0
}

test "an open plate's corners aren't left" {
  background = Bitmap.filled_by(40, 40, (x, y) => not (15 <= x <= 24 and 15 <= y <= 24))
  open = Plate.open(background).plan([15, 7, 3], 2)
  expect counts(open) == [(15, 1072, 1500)] and open.patches.is_empty()

  closed = Plate.new(background).plan([15, 7, 3], 2)
  expect counts(closed) == [(15, 148, 1452), (7, 20, 36)]
  expect closed.patches.map(left => left.count) == [3, 3, 3, 3]
}

test "a finer cutter goes only to the flaws on an open plate, and not along its edge" {
  plan = Plate.open(Bitmap.filled_by(12, 3, (x, y) => (x, y) != (0, 0))).plan([9, 2], 0)
  expect counts(plan) == [(9, 21, 33), (2, 3, 2)]
  expect places(plan.passes[1].visits) == [(1, 1), (0, 2), (1, 2)]
}

test "on an open plate, a finer cutter goes to a lost pixel and leaves the shallow patches" {
  plate = Plate.open(Bitmap.parse("""
    #########
    #########
    ##...####
    ##.#.####
    ##...####
    """))

  expect plate.cut(4).picture() == """
    #########
    ###x#####
    ##...####
    #x.x.####
    xx...####

    """

  expect plate.cut(4).patches() == [
    patch(1, (3, 3), (3, 3), (3, 3), none),
    patch(3, (0, 3), (1, 4), (1, 4), 14),
    patch(1, (3, 1), (3, 1), (3, 1), 10),
  ]

  plan = plate.plan([4, 1], 2)
  expect counts(plan) == [(4, 16, 32), (1, 1, 1)]
  expect places(plan.passes[1].visits) == [(3, 3)] and places(plan.passes[1].clears) == [(3, 3)]
}

test "if nothing has to stay, the broadest cutter clears it all" {
  (width, broadest) = each((9, 5), (9, Int.max_value()), (70_000, 5))
  plan = Plate.open(Bitmap.new(width, 2).inverted()).plan([3, broadest], 0)
  expect counts(plan) == [(broadest, 2 * width, 2 * width)] and plan.is_good_enough
}

test "every 4 by 3 bitmap has the plan that stamping gives" {
  (is_open, tolerance) = (each(false, true), each(0..3))
  for code in 0..1 << 12 {
    expect_plain_plan(samples.plate(samples.numbered(4, 3, code), is_open), [1, 2, 4], tolerance)
  }
}

type Short = Int where 0 <= it <= 30
type Halves = Int where 1 <= it <= 24
type Slack = Int where 0 <= it <= 9

test "any rack matches stamping" (
  width: Short,
  height: Short,
  seed: u32,
  halves: [Halves; 4],
  tolerance: Slack,
) {
  for is_open in [false, true] {
    plate = samples.plate(samples.mixed(width, height, seed), is_open)
    expect_plain_plan(plate, halves.map(each => Int(each)), tolerance, 2)
  }
}

test "a plan over several words and bands matches stamping" {
  (width, height) = each((5, 1100), (21, 270), (63, 70), (70, 130))
  lettering = samples.scattered(width, height, u32(each(0..3)))
  expect_plain_plan(samples.plate(lettering, each(false, true)), [2, 9, 4], 1)
}
