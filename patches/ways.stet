// Ways from what's been cut, through what's left. Their lengths are in tenths of a pixel.

part of patches

spec fn step_length(u: Int, v: Int, x: Int, y: Int) -> Int {
  if u == x or v == y { 10 } else { 14 }
}

// Whether a way of at most this length leads to (x, y). It starts on any cut pixel, and steps from
// each pixel to one that touches it, over those that are left.
internal spec fn has_way(left: Bitmap, cut: Bitmap, x: Int, y: Int, length: Int) -> Bool {
  opaque

  decreases length + 14

  length >= 0
    and (cut.pixel(x, y)
      or left.pixel(x, y) and any u: Int {
        any v: Int {
          pixels_touch(u, v, x, y) and has_way(left, cut, u, v, length - step_length(u, v, x, y))
        }
      })
}

// The longest way that's within the tolerance. Lengths are whole, so nothing is lost by dividing.
internal spec fn longest_within(tolerance: Int, pixel_size: Int) -> Int {
  claim if pixel_size > 0 and tolerance >= 0 {
    every length: Int {
      (length <= result) == (length * pixel_size <= 10 * tolerance)
    }
  }

  10 * tolerance / max(pixel_size, 1)
}

// The length for a pixel that's left, and has no way.
const unreached = Int.max_value()

// The pixels that are left and those that are cut are two parts of one plate.
internal spec fn are_apart(left: Bitmap, cut: Bitmap) -> Bool {
  left.width == cut.width and left.height == cut.height and every x: Int {
    every y: Int { not (left.pixel(x, y) and cut.pixel(x, y)) }
  }
}

// Each length is that of a way, and no step from the cut or from another pixel would shorten one.
// `is_shortest` shows that no way is then shorter.
spec fn are_shortest(lengths: Grid, left: Bitmap, cut: Bitmap) -> Bool {
  opaque

  are_apart(left, cut) and are_ways(lengths, left, cut) and every u: Int {
    every v: Int {
      if cut.pixel(u, v) or left.pixel(u, v) and lengths.at(u, v) != unreached {
        has_stepped(lengths, u, v, lengths.at(u, v))
      }
    }
  }
}

// Returns the length of the shortest way to each pixel of the runs, which are those of `left`. Any
// other pixel has 0, so that no step ever looks shorter there.
fn shortest_ways(runs: [Run], left: ProofOnly<Bitmap>, cut: Bitmap) -> Grid {
  proved require are_apart(left, cut) and have_pixels(runs, left, left.height)
  claim are_shortest(result, left, cut)

  var search = Search {
    lengths: all_unreached(runs, left, cut),
    by_side: Deque(),
    by_corner: Deque(),
    left,
    cut: proof_only(cut),
  }

  for i, run in runs {
    invariant every j in 0..i {
      has_entered(search.lengths, cut, runs[j], runs[j].y + 2, runs[j].from - 1)
    }

    search.enter(run, cut)
  }

  while search.next() is some(way) {
    invariant search.is_for(left, cut) and search.has_kept_up()
    invariant every u: Int {
      every v: Int { not cut.pixel(u, v) or has_stepped(search.lengths, u, v, 0) }
    }

    decreases search.work()

    // A way that ended at a corner may have been beaten while it waited.
    if way.length == search.lengths.get(way.x, way.y) { search.step_from(way) }
  }

  take search.lengths
}

fn all_unreached(runs: [Run], left: ProofOnly<Bitmap>, cut: Bitmap) -> Grid {
  proved require are_apart(left, cut) and have_pixels(runs, left, left.height)
  claim every x: Int {
    every y: Int {
      result.at(x, y) == if left.pixel(x, y) { unreached } else { 0 }
    }
  }

  var lengths = Grid.new(cut)
  for i, run in runs {
    for x in run.from..run.to {
      invariant every u: Int {
        every v: Int {
          lengths.at(u, v)
            == if is_listed(runs[..i], u, v) or v == run.y and run.from <= u < x {
              unreached
            } else {
              0
            }
        }
      }

      prove is_listed(runs, x, run.y)
      lengths.set(x, run.y, unreached)
    }
  }

  lengths
}

// Where a way ends, and how long it is.
data Way { x: Side, y: Side, length: Int } where 0 <= length < unreached

// Dijkstra's search. Ways are taken further in order of length, so those that end with the same
// kind of step are found in that order too. Two plain queues then do the work of a heap, and the
// time is linear: each pixel waits at most once in each.
type Search {
  lengths: Grid,
  by_side: Deque<Way>,
  by_corner: Deque<Way>,
  left: ProofOnly<Bitmap>,
  cut: ProofOnly<Bitmap>,
}
  claim are_apart(@left, @cut) and are_ways(@lengths, @left, @cut)
  claim every way in @by_side.items() { way.length > 0 }
  claim every way in @by_corner.items() { way.length > 0 }

// Starts a way on each cut pixel that touches the run.
inline fn Search.enter(edit self, run: Run, cut: Bitmap) {
  proved require identical(cut, @cut)
  claim @follows(old self) and has_entered(@lengths, cut, run, run.y + 2, run.from - 1)

  for v in run.y - 1..run.y + 2 {
    for u in run.from - 1..run.to + 1 {
      invariant @follows(old self) and has_entered(@lengths, cut, run, v, u)

      if cut.has(u, v) { @step_from(Way { x: u, y: v, length: 0 }) }
    }
  }
}

// Takes the shortest way that's waiting.
inline fn Search.next(edit self) -> Way? {
  claim identical(@lengths, old @lengths) and @is_for(old @left, old @cut)
  claim if result is some(way) { way.length > 0 }
  claim @work() == (old self).work() - Int(result is not none)
  claim every x: Int {
    every y: Int {
      if (old self).is_waiting(x, y) {
        result is some(way)
          and (@is_waiting(x, y) or way.x == x and way.y == y and way.length == @lengths.at(x, y))
      }
    }
  }

  side = @by_side.first()?.length else unreached
  if @by_corner.first() is some(corner) and corner.length <= side {
    @by_corner.pop_front()
  } else {
    @by_side.pop_front()
  }
}

// Takes a way one step further, in each direction. A loop over them is much slower.
inline fn Search.step_from(edit self, way: Way) {
  proved require @can_extend(way)
  claim @follows(old self) and has_stepped(@lengths, way.x, way.y, way.length)

  @step(way, -1, -1)
  @step(way, 0, -1)
  @step(way, 1, -1)
  @step(way, -1, 0)
  @step(way, 1, 0)
  @step(way, -1, 1)
  @step(way, 0, 1)
  @step(way, 1, 1)
}

inline fn Search.step(edit self, way: Way, across: Int, down: Int) {
  proved require @can_extend(way) and pixels_touch(0, 0, across, down)
  claim @follows(old self) and @can_extend(way)
  claim @lengths.at(way.x + across, way.y + down) <= way.length + step_length(0, 0, across, down)

  (x, y, is_side) = (way.x + across, way.y + down, across == 0 or down == 0)
  length = way.length + if is_side { 10 } else { 14 }
  if length < @lengths.get(x, y) {
    prove has_way(@left, @cut, x, y, length)
    @lengths.set(x, y, length)
    edit queue = if is_side { @by_side } else { @by_corner }
    queue.push_back(Way { x, y, length })
  }
}
