// Sorts runs into groups. Those that touch, at a side or a corner, are in one group.

import ./runs { Run }

// Run i is in group `labels[i]`, and the first run of group g is `firsts[g]`.
internal data Groups { labels: List<Int>, firsts: List<Int> }

const unlabelled = -1

internal fn Groups.new(runs: [Run]) -> Groups {
  claim result.labels.size == runs.size
  claim every i in 0..runs.size { 0 <= result.labels[i] < result.firsts.size }
  claim every g in 0..result.firsts.size { 0 <= result.firsts[g] < runs.size }

  (above, below) = (first_neighbours(runs, -1), first_neighbours(runs, 1))
  var labels = List.filled(runs.size, unlabelled), firsts = List<Int>(), waiting = List<Int>()
  for first in 0..runs.size {
    invariant labels.size == runs.size and waiting.is_empty()
    invariant every i in 0..runs.size { Int(i < first) - 1 <= labels[i] < firsts.size }
    invariant every g in 0..firsts.size { 0 <= firsts[g] < runs.size }

    if labels[first] != unlabelled { continue }
    labels[first] = firsts.size
    firsts.push(first)
    waiting.push(first)

    // Each run waits once, and two rows have fewer touching pairs than runs, so this is linear.
    while waiting.pop() is some(i) {
      invariant labels.size == runs.size and are_labelled(waiting, labels)
      invariant every j in 0..runs.size { Int(j <= first) - 1 <= labels[j] < firsts.size }
      decreases labels.count(label => label == unlabelled) + waiting.size

      spread(runs, i, -1, above[i], edit labels, edit waiting)
      spread(runs, i, 1, below[i], edit labels, edit waiting)
    }
  }

  Groups { labels, firsts }
}

spec fn are_labelled(waiting: [Int], labels: [Int]) -> Bool {
  every k in 0..waiting.size { 0 <= waiting[k] < labels.size and labels[waiting[k]] >= 0 }
}

// Returns for each run the first that might touch it in the row above, if `step` is -1, or below.
fn first_neighbours(runs: [Run], step: Int) -> List<Int> {
  proved require step == 1 or step == -1
  claim result.size == runs.size and every i in 0..runs.size { 0 <= result[i] <= runs.size }

  var firsts = List.filled(runs.size, 0), first = 0
  for i, run in runs {
    invariant 0 <= first <= runs.size and firsts.size == runs.size
    invariant every j in 0..runs.size { 0 <= firsts[j] <= runs.size }

    while first < runs.size and ends_before(runs[first], run.from, run.y + step) { first += 1 }
    firsts[i] = first
  }

  firsts
}

// Whether the run is over, in reading order, before the pixel to the left of (x, y).
inline fn ends_before(run: Run, x: Int, y: Int) -> Bool { run.y < y or run.y == y and run.to < x }

spec fn has_spread(before: [Int], after: [Int], label: Int) -> Bool {
  after.size == before.size and every j in 0..after.size {
    after[j] == before[j] or before[j] == unlabelled and after[j] == label
  }
}

// Gives run i's label to its neighbours in one row that have none, and has them wait their turn.
inline fn spread(
  runs: [Run],
  i: Int,
  step: Int,
  first: Int,
  edit labels: [Int],
  edit waiting: List<Int>,
) {
  proved require labels.size == runs.size and 0 <= i < runs.size and labels[i] >= 0
  proved require (step == 1 or step == -1) and first >= 0 and are_labelled(waiting, labels)
  claim has_spread(old labels, labels, (old labels)[i]) and are_labelled(waiting, labels)
  claim labels.count(label => label == unlabelled) + waiting.size
    == (old labels).count(label => label == unlabelled) + (old waiting).size

  for next in first..runs.size {
    invariant has_spread(old labels, labels, (old labels)[i]) and are_labelled(waiting, labels)
    invariant labels.count(label => label == unlabelled) + waiting.size
      == (old labels).count(label => label == unlabelled) + (old waiting).size

    if runs[next].y != runs[i].y + step or runs[next].from > runs[i].to { break }
    if labels[next] == unlabelled {
      labels[next] = labels[i]
      waiting.push(next)
    }
  }
}
