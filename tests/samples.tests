// Lettering to test with.

import cutter { Bitmap, Patch, Plate, Spot }
import random

pub fn plate(take lettering: Bitmap, is_open: Bool) -> Plate {
  if is_open { Plate.open(lettering) } else { Plate.new(lettering) }
}

// The bitmap whose pixels are the bits of `code`.
pub fn numbered(width: Int, height: Int, code: Int) -> Bitmap {
  Bitmap.filled_by(width, height, (x, y) => ((code >> (y * width + x)) & 1) == 1)
}

// Lettering with scattered pixels and a few blocks to keep, from nearly none to nearly all.
pub fn scattered(width: Int, height: Int, seed: u32) -> Bitmap {
  var rng = random.new(seed)
  one_in = [2, 6, 30, 300, 3000][rng.below(5)]
  blocks = List.filled_by(rng.below(4), _ => (rng.below(width + 1), rng.below(height + 1)))
  Bitmap.filled_by(width, height, (x, y) => {
    rng.below(one_in) != 0 and not blocks.any(((u, v)) => u <= x < u + 7 and v <= y < v + 4)
  })
}

data Shape { x: Int, y: Int, across: Int, down: Int, size: Int, is_round: Bool }

fn Shape.has(self, x: Int, y: Int) -> Bool {
  (u, v) = (x - @x, y - @y)
  if @is_round { return u * u + v * v <= @size * @size }
  0 <= u * @across + v * @down <= 8 * @size and (u * @down - v * @across).abs() <= 40 * @size
}

// A few discs and slanted strokes, either sunk or raised. Where two overlap, they cancel.
pub fn shapes(width: Int, height: Int, seed: u32) -> Bitmap {
  var rng = random.new(seed)
  is_raised = rng.below(2) == 0
  drawn = List.filled_by(1 + rng.below(6), _ => Shape {
    x: rng.below(width + 1),
    y: rng.below(height + 1),
    across: rng.below(41) - 20,
    down: rng.below(41) - 20,
    size: rng.below([3, 20, 90][rng.below(3)]),
    is_round: rng.below(3) == 0,
  })

  Bitmap.filled_by(width, height, (x, y) => {
    (drawn.count(shape => shape.has(x, y)) % 2 == 1) != is_raised
  })
}

// Thin walls with gaps in them, so that what's near in a straight line may be a long way round.
pub fn walled(width: Int, height: Int, seed: u32) -> Bitmap {
  var rng = random.new(seed)
  walls = List.filled_by(1 + rng.below(8), _ => {
    (x, y, length) = (rng.below(width + 1), rng.below(height + 1), rng.below(12))
    (across, down) = if rng.below(2) == 0 { (length, 0) } else { (0, length) }
    (x - across, x + across, y - down, y + down)
  })

  Bitmap.filled_by(width, height, (x, y) => {
    rng.below(12) == 0
      or not walls.any(((left, right, top, bottom)) => left <= x <= right and top <= y <= bottom)
  })
}

// A block with a thin tail, and a speck apart from them.
pub fn plaque() -> Bitmap {
  Bitmap.parse("""
    #####...#.
    #####....#
    #####.....
    ##########
    ##########
    """)
}

pub fn patch(
  count: Int,
  from: (Int, Int),
  to: (Int, Int),
  worst: (Int, Int),
  depth: Int?,
) -> Patch {
  Patch {
    count,
    top_left: Spot { x: from.0, y: from.1 },
    bottom_right: Spot { x: to.0, y: to.1 },
    worst_spot: Spot { x: worst.0, y: worst.1 },
    depth_in_tenths: depth,
  }
}

// What a cutter of 5 misses of the plaque: its speck, and three corners of its block.
pub fn speck() -> Patch { patch(2, (8, 0), (9, 1), (8, 0), none) }
pub fn corners() -> List<Patch> { [(0, 0), (4, 0), (0, 4)].map(at => patch(1, at, at, at, 10)) }

// The background of a raised dot.
pub fn raised_dot() -> Bitmap {
  Bitmap.parse("""
    ########
    ########
    ###..###
    ###..###
    ########
    ########
    """)
}

// Scattered pixels or shapes, by turns.
pub fn mixed(width: Int, height: Int, seed: u32) -> Bitmap {
  if seed % 2 == 0 { scattered(width, height, seed) } else { shapes(width, height, seed) }
}

// A hairline that runs beside a broad stroke, and is joined to it by one pixel.
pub fn hairline() -> Bitmap {
  Bitmap.filled_by(1000, 24, (x, y) => y <= 20 or if y == 21 { x == 500 } else { 20 <= x <= 979 })
}

// The background of a small raised C, whose inside has a narrow mouth.
pub fn raised_letter() -> Bitmap {
  Bitmap.parse("""
    ###########
    ###########
    ###########
    ###.....###
    ###.###.###
    ###.#######
    ###.###.###
    ###.....###
    ###########
    ###########
    ###########
    """)
}
