// Ways from what's been cut, through what's left. Their lengths are in tenths of a pixel.

import ./bitmap { Bitmap, Side }
import ./grid { Grid, unreached }
import ./runs { Run }

// Whether the two pixels meet, at a side or a corner.
internal spec fn are_touching(u: Int, v: Int, x: Int, y: Int) -> Bool {
  -1 <= x - u <= 1 and -1 <= y - v <= 1 and (u != x or v != y)
}

internal spec fn step_length(u: Int, v: Int, x: Int, y: Int) -> Int {
  if u == x or v == y { 10 } else { 14 }
}

// Whether a way of at most this length leads to (x, y). It starts on any cut pixel, and steps from
// each pixel to one that touches it, over those that are left.
internal spec fn has_way(left: Bitmap, cut: Bitmap, x: Int, y: Int, length: Int) -> Bool {
  opaque

  decreases length + 14

  length >= 0
    and (cut.pixel(x, y)
      or left.pixel(x, y) and any u: Int {
        any v: Int {
          are_touching(u, v, x, y) and has_way(left, cut, u, v, length - step_length(u, v, x, y))
        }
      })
}

// The longest way that's within the tolerance. Lengths are whole, so nothing is lost by dividing.
internal spec fn longest_within(tolerance: Int, pixel_size: Int) -> Int {
  claim if pixel_size > 0 and tolerance >= 0 {
    every length: Int {
      (length <= result) == (length * pixel_size <= 10 * tolerance)
    }
  }

  10 * tolerance / max(pixel_size, 1)
}

// Returns the length of the shortest way to each pixel that's left, or `unreached` if it has none.
// `runs` are those of `left`, which is in bits so that reading a pixel takes constant time.
internal fn shortest_ways(runs: [Run], left: Bitmap, cut: Bitmap) -> Grid {
  var search = Search { lengths: Grid.new(left), by_side: Deque(), by_corner: Deque() }
  for run in runs {
    for v in run.y - 1..run.y + 2 {
      for u in run.from - 1..run.to + 1 {
        if cut.has(u, v) { search.step_from(left, u, v, 0) }
      }
    }
  }

  while search.next() is some(way) {
    // A way that ended at a corner may have been beaten while it waited.
    if way.length == search.lengths.get(way.x, way.y) {
      search.step_from(left, way.x, way.y, way.length)
    }
  }

  take search.lengths
}

// Where a way ends, and how long it is.
data Way { x: Side, y: Side, length: Int }

// Dijkstra's search. Ways are taken further in order of length, so those that end with the same
// kind of step are found in that order too. Two plain queues then do the work of a heap, and the
// time is linear: each pixel waits at most once in each.
type Search { lengths: Grid, by_side: Deque<Way>, by_corner: Deque<Way> }

// Takes the shortest way that's waiting.
inline fn Search.next(edit self) -> Way? {
  side = @by_side.first()?.length else unreached
  if @by_corner.first() is some(corner) and corner.length <= side {
    @by_corner.pop_front()
  } else {
    @by_side.pop_front()
  }
}

// Takes a way of this length one step further from (u, v), to each pixel for which that's shorter.
fn Search.step_from(edit self, left: Bitmap, u: Int, v: Int, length: Int) {
  for y in v - 1..v + 2 {
    for x in u - 1..u + 2 {
      is_side = x == u or y == v
      longer = length + if is_side { 10 } else { 14 }
      if left.has(x, y) and longer < @lengths.get(x, y) {
        @lengths.set(x, y, longer)
        edit queue = if is_side { @by_side } else { @by_corner }
        queue.push_back(Way { x, y, length: longer })
      }
    }
  }
}
