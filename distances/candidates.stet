// The parabolas that each tile in a row of tiles has to try.

part of distances

// In a bitmap up to this wide, a squared offset and a squared gap add up within a u32. No pixel of
// it is this far from the edge, so a longer gap can be cut off here.
const max_tiled_width = 46_000

type Column = i32 where -1 <= it <= max_tiled_width + 64
type Height = u32 where it <= max_tiled_width * max_tiled_width

// One column's parabola in each row. There's room for one more row, to fill a vector.
data Parabolas { column: Column, heights: [Height; 8] }

spec fn Parabolas.at(self, x: Int, y: Int) -> Int {
  opaque

  height(@column, 0, x) + @heights[y.clamp(0, 7)]
}

// Each tile has a linked list of the parabolas to try, which ends at link 0.
data Link { parabolas: u32, next: u32 }

type Candidates {
  parabolas: List<Parabolas> = [],
  links: List<Link> = [Link { parabolas: 0, next: 0 }],
  first_links: List<u32>,
}
  claim @links.size > 0 and every tile in 0..@first_links.size { @first_links[tile] < @links.size }
  claim every link in 1..@links.size {
    @links[link].next < link and @links[link].parabolas < @parabolas.size
  }

// The least height at (x, y) among a list's parabolas, which is huge if it's empty.
spec fn least_from(links: [Link], parabolas: [Parabolas], link: Int, x: Int, y: Int) -> Int {
  opaque

  decreases link

  if link <= 0 or link >= links.size { return 1 << 40 }
  (index, next) = (links[link].parabolas, links[link].next)
  if next >= link or index >= parabolas.size { return 1 << 40 }
  min(parabolas[index].at(x, y), least_from(links, parabolas, next, x, y))
}

// The least height at (x, y) among the parabolas of its tile.
spec fn Candidates.least(self, x: Int, y: Int) -> Int {
  opaque

  if 0 <= x < 16 * @first_links.size {
    least_from(@links, @parabolas, @first_links[x / 16], x, y)
  } else {
    1 << 40
  }
}

// How much is stored, which has to stay within what a link can name.
spec fn Candidates.load(self) -> Int { @links.size + @parabolas.size }

fn Candidates.new(tiles: Size) -> Candidates {
  claim result.first_links.size == tiles

  Candidates { first_links: List.filled(tiles, u32(0)) }
}

fn Candidates.clear(edit self) {
  claim @parabolas.is_empty() and @load() == 1 and @first_links.size == (old @first_links).size

  @parabolas.clear()
  @links.truncate(1)
  @first_links.fill(0)
}

inline fn Candidates.add(edit self, added: Parabolas) {
  claim @parabolas == old @parabolas + [added]
    and @links == old @links
    and @first_links == old @first_links
  claim every x: Int {
    every y: Int { @least(x, y) == (old self).least(x, y) }
  }

  @parabolas.push(added)
}

// Has the tile try the parabolas that were added last.
inline fn Candidates.link(edit self, tile: Int) {
  spec last = (old @parabolas)[(old @parabolas).size - 1]
  proved require 0 <= tile < @first_links.size and @parabolas.size > 0 and @load() < 1 << 32
  claim @parabolas == old @parabolas
    and @load() == (old self).load() + 1
    and @first_links.size == (old @first_links).size
  claim every x: Int {
    every y: Int {
      @least(x, y)
        == if 16 * tile <= x < 16 * tile + 16 {
          min((old self).least(x, y), last.at(x, y))
        } else {
          (old self).least(x, y)
        }
    }
  }

  next = replace(edit @first_links[tile], u32(@links.size))
  @links.push(Link { parabolas: u32(@parabolas.size - 1), next })
}
