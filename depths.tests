import random
import ./runs { runs_of }
import ./scan { endless }

fn searched_depth(run: Run, cut: [(Int, Int)]) -> Depth {
  distances = List.filled_by(run.to - run.from, i => {
    cut.map(((u, v)) => (run.from + i - u).pow(2) + (run.y - v).pow(2)).min() else endless
  })

  most = distances.max() else panic("a run has a pixel")
  Depth {
    least: distances.min() else panic("a run has a pixel"),
    most,
    x: run.from + (distances.find(most) else panic("it's one of them")),
  }
}

type Short = Int where 0 <= it <= 30

test "depths match a search of the cut pixels" (width: Short, height: Short, seed: u32) {
  var rng = random.new(seed), spots = List<(Int, Int)>()
  one_in = [2, 10, 100, 1000][rng.below(4)]
  cut = Bitmap.filled_by(width, height, (x, y) => {
    is_cut = rng.below(one_in) == 0
    if is_cut { spots.push((x, y)) }
    is_cut
  })

  // Some rows have no run, and are skipped.
  has_runs = List.filled_by(height, _ => rng.below(3) != 0)
  runs = runs_of(Bitmap.filled_by(width, height, (_, y) => has_runs[y] and rng.below(3) != 0))
  expect depths_of(runs, cut) == runs.map(run => searched_depth(run, spots))
}

test "a depth of more than 32 bits is exact, along a row or a column" {
  last = 69_999
  along = Bitmap.filled_by(last + 1, 2, (x, y) => (x, y) == (last, 1))
  expect depths_of([Run { y: 0, from: 0, to: last }], along)
    == [Depth { least: 2, most: last * last + 1, x: 0 }]

  down = Bitmap.filled_by(2, last + 1, (x, y) => (x, y) == (0, 0))
  expect depths_of([Run { y: last, from: 0, to: 2 }], down)
    == [Depth { least: last * last, most: last * last + 1, x: 1 }]
}
