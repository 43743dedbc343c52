// Why a search that has nothing left waiting has found the shortest ways.

part of patches

// A way gets at most 14 longer for each pixel that it's the first to reach, so none overflows.
spec fn has_room(lengths: Grid, length: Int) -> Bool {
  length + 14 * lengths.count_of(unreached) <= 1 << 60
}

spec fn are_ways(lengths: Grid, left: Bitmap, cut: Bitmap) -> Bool {
  every x: Int {
    every y: Int {
      length = lengths.at(x, y)
      (length > 0) == left.pixel(x, y)
        and (length == 0
          or length == unreached
          or has_way(left, cut, x, y, length) and has_room(lengths, length))
    }
  }
}

// No step from a way of this length at (u, v) would make a pixel's length shorter.
spec fn has_stepped(lengths: Grid, u: Int, v: Int, length: Int) -> Bool {
  every x: Int {
    every y: Int {
      if pixels_touch(u, v, x, y) { lengths.at(x, y) <= length + step_length(u, v, x, y) }
    }
  }
}

// Ways have been started on the cut pixels around the run that come before (x, y).
spec fn has_entered(lengths: Grid, cut: Bitmap, run: Run, y: Int, x: Int) -> Bool {
  every u: Int {
    every v: Int {
      if cut.pixel(u, v)
          and run.y - 1 <= v
          and run.from - 1 <= u <= run.to
          and (v < y or v == y and u < x) {
        has_stepped(lengths, u, v, 0)
      }
    }
  }
}

spec fn Search.is_for(self, left: Bitmap, cut: Bitmap) -> Bool {
  identical(@left, left) and identical(@cut, cut)
}

spec fn is_queued(queue: [Way], x: Int, y: Int, length: Int) -> Bool {
  any way in queue { way.x == x and way.y == y and way.length == length }
}

// Whether the best way to the pixel so far has yet to be taken further.
spec fn Search.is_waiting(self, x: Int, y: Int) -> Bool {
  opaque

  is_queued(@by_side.items(), x, y, @lengths.at(x, y))
    or is_queued(@by_corner.items(), x, y, @lengths.at(x, y))
}

spec fn Search.has_kept_up(self) -> Bool {
  every u: Int {
    every v: Int {
      length = @lengths.at(u, v)
      if 0 < length < unreached and not @is_waiting(u, v) { has_stepped(@lengths, u, v, length) }
    }
  }
}

// A way only joins a queue by making a length shorter, so this never grows.
spec fn Search.work(self) -> Int { @lengths.total() + @by_side.size + @by_corner.size }

spec fn Search.can_extend(self, way: Way) -> Bool {
  has_way(@left, @cut, way.x, way.y, way.length) and has_room(@lengths, way.length)
}

// Lengths have only got shorter, and each pixel is waiting if it was before or its length changed.
spec fn Search.follows(self, before: Search) -> Bool {
  @is_for(before.left, before.cut) and @work() <= before.work() and every x: Int {
    every y: Int {
      @lengths.at(x, y) <= before.lengths.at(x, y)
        and (@is_waiting(x, y)
          or @lengths.at(x, y) == before.lengths.at(x, y) and not before.is_waiting(x, y))
    }
  }
}

proof fn longer_will_do(left: Bitmap, cut: Bitmap, x: Int, y: Int, length: Int, longer: Int) {
  require length <= longer
  decreases length + 14
  claim if has_way(left, cut, x, y, length) { has_way(left, cut, x, y, longer) }

  if length >= 0 {
    prove every u: Int {
      every v: Int {
        if has_way(left, cut, u, v, length - step_length(u, v, x, y)) {
          has_way(left, cut, u, v, longer - step_length(u, v, x, y))
        }
      }
    } by {
      longer_will_do(
        left,
        cut,
        u,
        v,
        length - step_length(u, v, x, y),
        longer - step_length(u, v, x, y),
      )
    }
  }
}

// A pixel has a way of at most this length just when the search says so.
proof fn is_shortest(lengths: Grid, left: Bitmap, cut: Bitmap, x: Int, y: Int, length: Int) {
  require are_shortest(lengths, left, cut), left.pixel(x, y)
  claim lengths.at(x, y) > 0
  claim has_way(left, cut, x, y, length)
    == (lengths.at(x, y) != unreached and lengths.at(x, y) <= length)

  none_is_shorter(lengths, left, cut, x, y, length)
  if lengths.at(x, y) <= length { longer_will_do(left, cut, x, y, lengths.at(x, y), length) }
}

proof fn none_is_shorter(lengths: Grid, left: Bitmap, cut: Bitmap, x: Int, y: Int, length: Int) {
  require are_shortest(lengths, left, cut)
  decreases length + 14
  claim if has_way(left, cut, x, y, length) {
    lengths.at(x, y) != unreached and lengths.at(x, y) <= length
  }

  if length >= 0 {
    prove every u: Int {
      every v: Int {
        if pixels_touch(u, v, x, y) and has_way(left, cut, u, v, length - step_length(u, v, x, y)) {
          lengths.at(x, y) != unreached and lengths.at(x, y) <= length
        }
      }
    } by {
      none_is_shorter(lengths, left, cut, u, v, length - step_length(u, v, x, y))
      steps_on(lengths, left, cut, u, v, x, y)
    }
  }
}

// A pixel is reached if it touches one that's cut or reached.
proof fn steps_on(lengths: Grid, left: Bitmap, cut: Bitmap, u: Int, v: Int, x: Int, y: Int) {
  require are_shortest(lengths, left, cut), pixels_touch(u, v, x, y)
  claim if cut.pixel(u, v) or left.pixel(u, v) and lengths.at(u, v) != unreached {
    lengths.at(x, y) <= lengths.at(u, v) + step_length(u, v, x, y) < unreached
  }
}
