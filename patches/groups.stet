// Sorts runs into groups. Those that touch, at a side or a corner, are in one group.

part of patches

// Run i is in group `labels[i]`, and the first run of group g is `firsts[g]`.
data Groups { labels: List<Int>, firsts: List<Int> }

const unlabelled = -1

// Whether a chain of at most this many touches leads from run `first` to run i.
spec fn has_chain(runs: [Run], first: Int, i: Int, steps: Int) -> Bool {
  opaque

  decreases steps

  i == first
    or steps > 0 and 0 <= i < runs.size and any j in 0..runs.size {
      runs_touch(runs[j], runs[i]) and has_chain(runs, first, j, steps - 1)
    }
}

spec fn are_joined(runs: [Run], first: Int, i: Int, most: Int) -> Bool {
  any steps in 0..most + 1 { has_chain(runs, first, i, steps) }
}

fn Groups.new(runs: [Run]) -> Groups {
  proved require are_laid_out(runs, 1 << 31, 1 << 31)
  claim result.labels.size == runs.size
  claim every i in 0..runs.size { 0 <= result.labels[i] < result.firsts.size }
  claim are_firsts(result.firsts, result.labels)

  // Runs that touch are in one group, and each group is joined up.
  claim is_closed(runs, result.labels, [])
  claim are_joined_up(runs, result.firsts, result.labels, runs.size)

  (above, below) = (first_neighbours(runs, -1), first_neighbours(runs, 1))
  var labels = List.filled(runs.size, unlabelled), firsts = List<Int>(), waiting = List<Int>()
  spec var done = 0
  for first in 0..runs.size {
    invariant labels.size == runs.size and waiting.is_empty()
    invariant every i in 0..runs.size { Int(i < first) - 1 <= labels[i] < firsts.size }
    invariant are_firsts(firsts, labels)
      and is_closed(runs, labels, [])
      and are_joined_up(runs, firsts, labels, done)
    invariant done >= 0 and done + count_unlabelled(labels) + waiting.size == runs.size

    if labels[first] != unlabelled { continue }
    labels[first] = firsts.size
    firsts.push(first)
    waiting.push(first)
    prove has_chain(runs, first, first, 0)

    // Each run waits once, and two rows have fewer touching pairs than runs, so this is linear.
    while waiting.pop() is some(i) {
      invariant labels.size == runs.size and are_labelled(waiting, labels, firsts.size - 1)
      invariant are_firsts(firsts, labels)
        and is_closed(runs, labels, waiting)
        and are_joined_up(runs, firsts, labels, done)
      invariant done >= 0 and done + count_unlabelled(labels) + waiting.size == runs.size
      invariant every j in 0..runs.size { Int(j <= first) - 1 <= labels[j] < firsts.size }
      decreases runs.size - done

      proof neighbours_are_joined(runs, first, i, done)
      spec done += 1
      spread(runs, i, -1, above[i], edit labels, edit waiting)
      spread(runs, i, 1, below[i], edit labels, edit waiting)
    }
  }

  Groups { labels, firsts }
}

spec fn are_firsts(firsts: [Int], labels: [Int]) -> Bool {
  (every g in 0..firsts.size { 0 <= firsts[g] < labels.size and labels[firsts[g]] == g })
    and every i in 0..labels.size { not (0 <= labels[i] < firsts.size) or firsts[labels[i]] <= i }
}

// A run that has a label shares it with all that touch it, unless it's still waiting to pass it on.
spec fn is_closed(runs: [Run], labels: [Int], waiting: [Int]) -> Bool {
  labels.size == runs.size and every i in 0..runs.size {
    every j in 0..runs.size {
      if labels[i] != unlabelled and runs_touch(runs[i], runs[j]) {
        labels[j] == labels[i] or labels[j] == unlabelled and waiting.has(i)
      }
    }
  }
}

// A chain of at most `most` touches leads to each run that has a label, from its group's first.
spec fn are_joined_up(runs: [Run], firsts: [Int], labels: [Int], most: Int) -> Bool {
  every i in 0..labels.size {
    not (0 <= labels[i] < firsts.size) or are_joined(runs, firsts[labels[i]], i, most)
  }
}

proof fn neighbours_are_joined(runs: [Run], first: Int, i: Int, most: Int) {
  require 0 <= i < runs.size, are_joined(runs, first, i, most)
  claim every j in 0..runs.size {
    not runs_touch(runs[i], runs[j]) or are_joined(runs, first, j, most + 1)
  } by {
    prove every steps in 0..most + 1 {
      if runs_touch(runs[i], runs[j]) and has_chain(runs, first, i, steps) {
        has_chain(runs, first, j, steps + 1)
      }
    }
  }
}

spec fn count_unlabelled(labels: [Int]) -> Int { labels.count(label => label == unlabelled) }

spec fn are_labelled(waiting: [Int], labels: [Int], label: Int) -> Bool {
  every k in 0..waiting.size {
    0 <= waiting[k] < labels.size and labels[waiting[k]] == label
  }
}

// Run `first` is the first that doesn't end before it could touch the pixel (x, y).
spec fn is_first_near(runs: [Run], first: Int, x: Int, y: Int) -> Bool {
  0 <= first <= runs.size and every j in 0..runs.size {
    (j < first) == (runs[j].y < y or runs[j].y == y and runs[j].to < x)
  }
}

// Returns for each run the first that might touch it in the row above, if `step` is -1, or below.
fn first_neighbours(runs: [Run], step: Int) -> List<Int> {
  proved require (step == 1 or step == -1) and are_laid_out(runs, 1 << 31, 1 << 31)
  claim result.size == runs.size
  claim every i in 0..runs.size {
    is_first_near(runs, result[i], runs[i].from, runs[i].y + step)
  }

  var firsts = List.filled(runs.size, 0), first = 0
  for i, run in runs {
    invariant every j in 0..i {
      is_first_near(runs, firsts[j], runs[j].from, runs[j].y + step)
    }

    invariant first == if i == 0 { 0 } else { firsts[i - 1] }

    while first < runs.size and ends_before(runs[first], run.from, run.y + step) { first += 1 }

    firsts[i] = first
  }

  firsts
}

// Whether the run is over, in reading order, before the pixel to the left of (x, y).
inline fn ends_before(run: Run, x: Int, y: Int) -> Bool { run.y < y or run.y == y and run.to < x }

// Run i has given its label to its neighbours before `end` in one row, if they had none.
spec fn has_spread(
  runs: [Run],
  i: Int,
  step: Int,
  end: Int,
  before: [Int],
  after: [Int],
  waiting: [Int],
) -> Bool {
  0 <= i < runs.size
    and after.size == runs.size
    and before.size == runs.size
    and every j in 0..runs.size {
      if j < end
          and before[j] == unlabelled
          and runs[j].y == runs[i].y + step
          and runs_touch(runs[i], runs[j]) {
        after[j] == before[i] and waiting.has(j)
      } else {
        after[j] == before[j]
      }
    }
}

// Gives run i's label to its neighbours in one row that have none, and has them wait their turn.
inline fn spread(
  runs: [Run],
  i: Int,
  step: Int,
  first: Int,
  edit labels: [Int],
  edit waiting: List<Int>,
) {
  proved require labels.size == runs.size and 0 <= i < runs.size and labels[i] >= 0
  proved require (step == 1 or step == -1) and are_labelled(waiting, labels, labels[i])
  proved require are_laid_out(runs, 1 << 31, 1 << 31)
    and is_first_near(runs, first, runs[i].from, runs[i].y + step)
  claim has_spread(runs, i, step, runs.size, old labels, labels, waiting)
    and are_labelled(waiting, labels, labels[i])
  claim every j in 0..runs.size { waiting.has(j) or not (old waiting).has(j) }
  claim count_unlabelled(labels) + waiting.size == count_unlabelled(old labels) + (old waiting).size

  for next in first..runs.size {
    if runs[next].y != runs[i].y + step or runs[next].from > runs[i].to { break }
    if labels[next] == unlabelled {
      labels[next] = labels[i]
      waiting.push(next)
    }
  }
}
