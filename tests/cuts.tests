import cutter { Bitmap, Cut, Plate }
import ./compare { expect_plain_cut, expect_searched_cuts }
import ./plain
import ./samples

fn pocket(width: Int, height: Int) -> Plate { Plate.new(Bitmap.new(width, height).inverted()) }

test "a round cutter misses the corners of a square pocket" {
  cut = pocket(6, 5).cut(5)
  expect cut.centres == Bitmap.parse("......\n......\n..##..\n......\n......")
  expect cut.missed == Bitmap.parse("#....#\n......\n......\n......\n#....#")
  expect cut.swept == cut.missed.inverted()
}

test "a cutter never fits in a stroke that's a whole pixel narrower than it" {
  stroke = each(1..=12)
  expect pocket(stroke, 30).cut(stroke + 1).swept.count() == 0

  // An even stroke has no middle pixel, so its cutter has to be a little narrower.
  expect (pocket(stroke, 30).cut(stroke).centres.count() > 0) == (stroke % 2 == 1)
  expect pocket(stroke, 30).cut(1000 * stroke - 1, pixel_size: 1000).centres.count() > 0
}

// These two follow from counting pixels as points, which the owner has settled.
test "a cutter fits an odd stroke that's less than a pixel narrower than it" {
  stroke = each(1, 5, 63)
  expect pocket(stroke, 70).cut(1000 * stroke + 999, pixel_size: 1000).centres.count() > 0
}

test "a finer cutter may miss more pixels than a broader one" {
  plate = pocket(40, 40)
  expect [2, 3, 14, 15].map(diameter => plate.cut(diameter).missed.count()) == [4, 0, 76, 48]
}

test "the finest cutter misses nothing, and the widest misses everything" {
  lettering = samples.scattered(20, 70, 1)
  plate = Plate.new(lettering)
  expect plate.cut(1).swept == lettering
  expect plate.cut(1, pixel_size: Int.max_value()).swept == lettering
  expect plate.cut(Int.max_value(), pixel_size: Int.max_value()).swept == lettering
  for diameter in [131_071, 131_072, 1 << 32, Int.max_value()] {
    expect plate.cut(diameter).missed == lettering
  }
}

test "a blank plate has nothing to cut or to miss" {
  (width, height) = each((9, 70), (0, 0), (0, 1 << 31), (1 << 31, 0))
  blank = Bitmap.new(width, height)
  cut = Plate.new(blank).cut(each(1, 4))
  expect cut.centres == blank and cut.swept == blank and cut.missed == blank
}

test "every 4 by 3 bitmap matches stamping the cutter" {
  diameter = each(1..=4)
  for code in 0..1 << 12 {
    expect_plain_cut(Plate.new(samples.numbered(4, 3, code)), diameter)
  }
}

type Short = Int where 0 <= it <= 40
type Quarters = Int where 1 <= it <= 60

test "any cutter matches stamping it" (width: Short, height: Short, seed: u32, diameter: Quarters) {
  expect_plain_cut(Plate.new(samples.scattered(width, height, seed)), diameter, 4)
}

test "a bitmap of several words and bands matches stamping the cutter" {
  (width, height) = each((130, 21), (21, 130), (67, 67))
  expect_plain_cut(Plate.new(samples.scattered(width, height, u32(each(0..6)))), each(2, 3, 7, 18))
}

test "a cutter reaches across a whole band that has no centre" {
  cut = pocket(201, 201).cut(201)
  expect cut.centres == Bitmap.filled_by(201, 201, (x, y) => x == 100 and y == 100)
  expect cut.swept == Bitmap.filled_by(201, 201, (x, y) => {
    4 * ((x - 100).pow(2) + (y - 100).pow(2)) <= 201 * 201
  })
}

// The lettering is the cutter's own disc, so each pixel hangs on the one centre. Bands have 64
// rows here. The centre is on a band's first or last row, and the disc ends around a later border.
test "a cutter that just reaches across a band misses nothing of its own disc" {
  radius = each(63, 64, 65, 66, 128, 129)
  (x, y) = (radius + 5, 64 * (radius / 64 + 1) - each(0, 1))
  (width, height) = (2 * radius + 11, y + radius + 8)
  disc = Bitmap.filled_by(width, height, (u, v) => (u - x).pow(2) + (v - y).pow(2) <= radius.pow(2))
  cut = Plate.new(disc).cut(2 * radius)
  expect cut.centres == Bitmap.filled_by(width, height, (u, v) => (u, v) == (x, y))
  expect cut.swept == disc and cut.missed.count() == 0
}

test "a bitmap that's marked in several parts matches stamping the cutter" {
  expect_plain_cut(Plate.new(samples.scattered(601, 450, 2)), 3)
}

test "a picture shows the corners that are missed" {
  plate = Plate.new(Bitmap.parse("""
    ###....
    ###....
    #######
    #######
    #######
    """))

  expect plate.cut(5, pixel_size: 2).picture() == """
    x#x....
    ###....
    ######x
    #######
    x#####x

    """
}

// The proofs speak of `has`, but an engraver is shown these. Each size has three bands.
test "a cut's runs, counts and picture show the pixels that it has" (seed: u32) {
  (width, height) = [(5, 2100), (21, 530), (64, 130), (200, 140)][Int(seed) % 4]
  cut = Plate.new(samples.shapes(width, height, seed)).cut(1 + Int(seed) / 4 % 20)
  expect cut.picture() == plain.picture(cut.swept, cut.missed)
  for bitmap in [cut.centres, cut.swept, cut.missed] {
    var count = 0
    for y in 0..height {
      var runs = List<(Int, Int)>()
      bitmap.each_run(y, (from, to) => runs.push((from, to)))
      expect runs == plain.runs(bitmap, y)
      count += runs.sum(((from, to)) => to - from)
    }

    expect bitmap.count() == count
  }
}

type Long = Int where 1 <= it <= 160

test "curves and slanted strokes match a search" (width: Long, height: Long, seed: u32) {
  expect_searched_cuts(Plate.new(samples.shapes(width, height, seed)), [1 + Int(seed) % 50])
}

// A radius of 64 is the last that's counted in bytes, and that stays within the next word and band.
test "cutters on both sides of a radius of 64 match a search" {
  lettering =
    Bitmap.filled_by(each(192, 205), 210, (x, y) => x + 2 * y > 70 and (x, y) != (170, 150))
  expect_searched_cuts(Plate.new(lettering), [each(127, 129, 130, 151)])
}

test "a narrow bitmap of several bands matches a search" {
  (width, height) = each((5, 2100), (21, 530), (40, 270))
  expect_searched_cuts(Plate.new(samples.scattered(width, height, u32(each(0..4)))), [each(3, 18)])
}

test "what one cutter misses can be a plate for the next" {
  missed = pocket(400, 70).cut(69).missed
  expect Plate.new(missed).lettering == missed
  expect_plain_cut(Plate.new(missed), 5)
}

const built_in: Cut = small_pocket_cut()

fn small_pocket_cut() -> Cut {
  lettering = Bitmap.parse("#####\n#####\n#####") catch _ { panic("the picture is valid") }
  Plate.new(lettering.inverted().inverted()).cut(2)
}

test "a caller can keep a cut and its bitmaps in a constant" { expect built_in.missed.count() == 4 }
