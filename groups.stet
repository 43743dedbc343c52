// Sorts runs into groups. Those that touch, at a side or a corner, are in one group.

import ./runs { Run }

// Run i is in group `labels[i]`, and the first run of group g is `firsts[g]`.
internal data Groups { labels: List<Int>, firsts: List<Int> }

const unlabelled = -1

internal fn Groups.new(runs: [Run]) -> Groups {
  (above, below) = (first_neighbours(runs, -1), first_neighbours(runs, 1))
  var labels = List.filled(runs.size, unlabelled), firsts = List<Int>(), waiting = List<Int>()
  for first in 0..runs.size {
    if labels[first] != unlabelled { continue }
    labels[first] = firsts.size
    firsts.push(first)
    waiting.push(first)

    // Each run waits once, and two rows have fewer touching pairs than runs, so this is linear.
    while waiting.pop() is some(i) {
      spread(runs, i, -1, above[i], edit labels, edit waiting)
      spread(runs, i, 1, below[i], edit labels, edit waiting)
    }
  }

  Groups { labels, firsts }
}

// Returns for each run the first that might touch it in the row above, if `step` is -1, or below.
fn first_neighbours(runs: [Run], step: Int) -> List<Int> {
  var firsts = List.filled(runs.size, 0), first = 0
  for i, run in runs {
    while first < runs.size and ends_before(runs[first], run.from, run.y + step) { first += 1 }
    firsts[i] = first
  }

  firsts
}

// Whether the run is over, in reading order, before the pixel to the left of (x, y).
inline fn ends_before(run: Run, x: Int, y: Int) -> Bool { run.y < y or run.y == y and run.to < x }

// Gives run i's label to its neighbours in one row that have none, and has them wait their turn.
inline fn spread(
  runs: [Run],
  i: Int,
  step: Int,
  first: Int,
  edit labels: [Int],
  edit waiting: List<Int>,
) {
  for next in first..runs.size {
    if runs[next].y != runs[i].y + step or runs[next].from > runs[i].to { break }
    if labels[next] == unlabelled {
      labels[next] = labels[i]
      waiting.push(next)
    }
  }
}
