// A cutter's table of covers, for each offset from its centre along a row.

part of sweep

// A number of rows, in the narrowest type that the cutter allows.
trait Cover: Number + Plain {
  most() -> Int

  of(rows: Int) -> Self
    require 0 <= rows <= Self.most()

  rows(self) -> Int
  less(self, rows: Self) -> Self
}

u8 is Cover {
  fn most() -> Int { 255 }
  fn of(rows: Int) -> u8 { u8(rows) }
  fn rows(self) -> Int { self }
  fn less(self, rows: u8) -> u8 { @saturating_sub(rows) }
}

u16 is Cover {
  fn most() -> Int { 65_535 }
  fn of(rows: Int) -> u16 { u16(rows) }
  fn rows(self) -> Int { self }
  fn less(self, rows: u16) -> u16 { @saturating_sub(rows) }
}

// Up to this radius, a cover fits in a byte, and only centres in the next word can reach a pixel.
const max_small_radius = 64

// `covers[middle + offset]` is the cover of a pixel at that offset from a centre in its row. They
// go on far enough for a word of pixels that's just out of reach.
type Cutter<T: Cover> { reach: u32, radius: u16, middle: Size, covers: List<T> }
  where middle == max(Int(radius), max_small_radius) + 65 and covers.size == 2 * middle + 1
  claim @radius == @reach.isqrt() and @radius < T.most() and is_table(@covers, @reach, @middle)

fn Cutter.new(reach: u32) -> Cutter<T> {
  proved require reach.isqrt() < T.most()
  claim result.reach == reach

  radius = u16(reach.isqrt())
  middle = max(Int(radius), max_small_radius) + 65
  var covers = List<T>.filled(2 * middle + 1, 0)
  for offset in 0..Int(radius) + 1 {
    invariant every at in 0..covers.size {
      covers[at].rows()
        == if -offset < at - middle < offset { cover_at(reach, at - middle) } else { 0 }
    }

    proof unfold cover_at(reach, -offset)

    cover = T.of((Int(reach) - offset * offset).isqrt() + 1)
    (covers[middle - offset], covers[middle + offset]) = (cover, cover)
  }

  Cutter { reach, radius, middle, covers }
}

spec fn is_table<T: Cover>(table: [T], reach: u32, middle: Int) -> Bool {
  every at in 0..table.size { table[at].rows() == cover_at(reach, at - middle) }
}
