import random
import ../tests/plain

type Short = Int where 0 <= it <= 30

test "depths match a plain search" (width: Short, height: Short, seed: u32) {
  var rng = random.new(seed)
  one_in = [2, 10, 100, 1000][rng.below(4)]
  cut = Bitmap.filled_by(width, height, (_, _) => rng.below(one_in) == 0)

  // Some rows have no run.
  has_runs = List.filled_by(height, _ => rng.below(3) != 0)
  left = Bitmap.filled_by(width, height, (_, y) => has_runs[y] and rng.below(3) != 0).without(cut)
  (runs, ways) = (runs_of(left), plain.way_lengths(left, cut))
  expect depths_of(runs, left, cut) == runs.map(run => {
    lengths = List.filled_by(run.to - run.from, i => {
      ways.get(Spot { x: run.from + i, y: run.y }) else unreached
    })

    length = lengths.max() else panic("a run has a pixel")
    Depth { length, x: run.from + (lengths.find(length) else panic("it's one of them")) }
  })
}

fn deepest(cut: Bitmap) -> Depth? {
  left = cut.inverted()
  depths_of(runs_of(left), left, cut).max_by(depth => depth.length)
}

test "a long way is exact, along a row or a column" {
  last = 69_999
  along = Bitmap.filled_by(last + 1, 2, (x, y) => (x, y) == (last, 1))
  expect deepest(along) == Depth { length: 10 * last + 4, x: 0 }

  down = Bitmap.filled_by(2, last + 1, (x, y) => (x, y) == (0, 0))
  expect deepest(down) == Depth { length: 10 * last + 4, x: 1 }
}
