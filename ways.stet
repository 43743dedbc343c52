// Ways from what's been cut, through what's left. Their lengths are in tenths of a pixel.

import ./bitmap { Bitmap, Side }
import ./grid { Grid }
import ./runs { Run }

// Whether the two pixels meet, at a side or a corner.
internal spec fn are_touching(u: Int, v: Int, x: Int, y: Int) -> Bool {
  -1 <= x - u <= 1 and -1 <= y - v <= 1 and (u != x or v != y)
}

internal spec fn step_length(u: Int, v: Int, x: Int, y: Int) -> Int {
  if u == x or v == y { 10 } else { 14 }
}

// Whether a way of at most this length leads to (x, y). It starts on any cut pixel, and steps from
// each pixel to one that touches it, over those that are left.
internal spec fn has_way(left: Bitmap, cut: Bitmap, x: Int, y: Int, length: Int) -> Bool {
  opaque

  decreases length + 14

  length >= 0
    and (cut.pixel(x, y)
      or left.pixel(x, y) and any u: Int {
        any v: Int {
          are_touching(u, v, x, y) and has_way(left, cut, u, v, length - step_length(u, v, x, y))
        }
      })
}

// The longest way that's within the tolerance. Lengths are whole, so nothing is lost by dividing.
internal spec fn longest_within(tolerance: Int, pixel_size: Int) -> Int {
  claim if pixel_size > 0 and tolerance >= 0 {
    every length: Int {
      (length <= result) == (length * pixel_size <= 10 * tolerance)
    }
  }

  10 * tolerance / max(pixel_size, 1)
}

// The length for a pixel that's left, and has no way.
internal const unreached = Int.max_value()

// Returns the length of the shortest way to each pixel of the runs, which are what's left. Any
// other pixel has 0, so that no step ever looks shorter there.
internal fn shortest_ways(runs: [Run], cut: Bitmap) -> Grid {
  var search = Search { lengths: Grid.new(cut), by_side: Deque(), by_corner: Deque() }
  for run in runs {
    for x in run.from..run.to { search.lengths.set(x, run.y, unreached) }
  }

  for run in runs {
    for v in run.y - 1..run.y + 2 {
      for u in run.from - 1..run.to + 1 {
        if cut.has(u, v) { search.step_from(Way { x: u, y: v, length: 0 }) }
      }
    }
  }

  while search.next() is some(way) {
    // A way that ended at a corner may have been beaten while it waited.
    if way.length == search.lengths.get(way.x, way.y) { search.step_from(way) }
  }

  take search.lengths
}

// Where a way ends, and how long it is.
data Way { x: Side, y: Side, length: Int }

// Dijkstra's search. Ways are taken further in order of length, so those that end with the same
// kind of step are found in that order too. Two plain queues then do the work of a heap, and the
// time is linear: each pixel waits at most once in each.
type Search { lengths: Grid, by_side: Deque<Way>, by_corner: Deque<Way> }

// Takes the shortest way that's waiting.
inline fn Search.next(edit self) -> Way? {
  side = @by_side.first()?.length else unreached
  if @by_corner.first() is some(corner) and corner.length <= side {
    @by_corner.pop_front()
  } else {
    @by_side.pop_front()
  }
}

// Takes a way one step further, in each direction. A loop over them takes twice as long.
inline fn Search.step_from(edit self, way: Way) {
  @step(way, -1, -1)
  @step(way, 0, -1)
  @step(way, 1, -1)
  @step(way, -1, 0)
  @step(way, 1, 0)
  @step(way, -1, 1)
  @step(way, 0, 1)
  @step(way, 1, 1)
}

inline fn Search.step(edit self, way: Way, across: Int, down: Int) {
  (x, y, is_side) = (way.x + across, way.y + down, across == 0 or down == 0)
  length = way.length + if is_side { 10 } else { 14 }
  if length < @lengths.get(x, y) {
    @lengths.set(x, y, length)
    edit queue = if is_side { @by_side } else { @by_corner }
    queue.push_back(Way { x, y, length })
  }
}
