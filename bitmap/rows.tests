import random

fn runs_of(bitmap: Bitmap) -> List<(Int, Int, Int)> {
  var runs = List<(Int, Int, Int)>()
  for y in 0..bitmap.height { bitmap.each_run(y, (from, to) => runs.push((y, from, to))) }
  runs
}

// Returns the bitmap after a trip through its working copies, which leaves sparse bands as runs.
fn repacked(bitmap: Bitmap) -> Bitmap {
  bitmap.with_bands(List.filled_by(bitmap.band_count(), band => {
    Rows.new(bitmap, band).to_band(bitmap.width)
  }))
}

// Each pixel differs from the one before it once in `length`, on average.
fn striped(width: Int, height: Int, length: Int) -> Bitmap {
  var rng = random.new(length), is_set = false
  Bitmap.filled_by(width, height, (_, _) => {
    if rng.below(length) == 0 { is_set = not is_set }
    is_set
  })
}

test "a band is kept as runs only if that takes no more room" {
  expect repacked(striped(300, 9, 200)).band(0) is :runs(_)
  expect repacked(striped(300, 9, 3)).band(0) is :bits(_)
  expect repacked(striped(1, 4000, 200)).band(0) is :bits(_)
  expect repacked(Bitmap.new(300, 9)).band(0) is :blank
}

fn expect_same(bitmap: Bitmap, in_bits: Bitmap) {
  (width, height) = (bitmap.width, bitmap.height)
  expect bitmap == in_bits and bitmap.in_bits() == in_bits and bitmap != in_bits.inverted()
  expect bitmap.count() == in_bits.count() and runs_of(bitmap) == runs_of(in_bits)
  for y in -1..=height {
    for x in -1..=width { expect bitmap.has(x, y) == in_bits.has(x, y) }
  }

  expect bitmap.inverted() == in_bits.inverted()
  other = striped(width, height, 40)
  expect bitmap.without(other) == difference(in_bits, other)
  expect other.without(bitmap) == difference(other, in_bits)
}

fn difference(a: Bitmap, b: Bitmap) -> Bitmap {
  Bitmap.filled_by(a.width, a.height, (x, y) => a.has(x, y) and not b.has(x, y))
}

test "a bitmap gives the same answers however its bands are kept" {
  (width, height) = each((1, 70), (63, 130), (128, 65), (191, 20), (300, 70))
  bitmap = striped(width, height, each(2, 90, 700))
  expect_same(repacked(bitmap), bitmap)

  other = striped(width, height, 150)
  expect_same(bitmap.without(repacked(other)), difference(bitmap, other))
  expect_same(bitmap.without(repacked(bitmap)), Bitmap.new(width, height))
}
