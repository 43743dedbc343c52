// A cutter's table of covers, for each offset from its centre along a row.

part of sweep

// A number of rows, in the narrowest type that the cutter allows.
trait Cover: Number + Plain {
  most() -> Int

  // Whether it's for small cutters. Each type gets its own code, so testing this costs nothing.
  is_small() -> Bool uses nothing

  of(rows: Int) -> Self
    require 0 <= rows <= Self.most()

  rows(self) -> Int
  less(self, rows: Self) -> Self
}

u8 is Cover {
  fn most() -> Int { 255 }
  fn is_small() -> Bool { true }
  fn of(rows: Int) -> u8 { u8(rows) }
  fn rows(self) -> Int { self }
  fn less(self, rows: u8) -> u8 { @saturating_sub(rows) }
}

u16 is Cover {
  fn most() -> Int { 65_535 }
  fn is_small() -> Bool { false }
  fn of(rows: Int) -> u16 { u16(rows) }
  fn rows(self) -> Int { self }
  fn less(self, rows: u16) -> u16 { @saturating_sub(rows) }
}

// Up to this radius, a cover fits in a byte, and only centres in the next word can reach a pixel.
const max_small_radius = 64

// The table goes on this far past the limit on each side. A word may begin one pixel past the
// limit, and all 64 of its pixels look up their covers.
const table_margin = 1 + 64

// `covers[middle() + offset]` is the cover of a pixel at that offset from a centre in its row.
type Cutter<T: Cover> { reach: u32, radius: u16, covers: List<T> }
  where covers.size == 2 * (Int(limit_for<T>(radius)) + table_margin) + 1
  claim @radius == @reach.isqrt() and @radius < T.most() and @radius <= limit_for<T>(@radius)
  claim is_table(@covers, @reach, limit_for<T>(@radius) + table_margin)

// How far the sweep looks along a row for a centre. All small cutters have the same limit, so that
// their code has it as a constant.
inline fn limit_for<T: Cover>(radius: u16) -> u16 {
  if T.is_small() { max_small_radius } else { radius }
}

inline fn Cutter.limit(self) -> u16 { limit_for<T>(@radius) }

inline fn Cutter.middle(self) -> Int { Int(@limit()) + table_margin }

// The cover of a centre itself.
inline fn Cutter.full(self) -> T { @covers[@middle()] }

// Returns the covers from this offset on.
inline fn Cutter.covers_from(self, offset: Int) -> [T] { @covers[@middle() + offset..] }

fn Cutter.new(reach: u32) -> Cutter<T> {
  proved require reach.isqrt() < T.most()
    and (reach.isqrt() <= max_small_radius or not T.is_small())
  claim result.reach == reach

  radius = u16(reach.isqrt())
  middle = Int(limit_for<T>(radius)) + table_margin
  var covers = List<T>.filled(2 * middle + 1, 0)
  for offset in 0..Int(radius) + 1 {
    invariant every at in 0..covers.size {
      covers[at].rows()
        == if -offset < at - middle < offset { cover_at(reach, at - middle) } else { 0 }
    }

    proof unfold cover_at(reach, -offset)

    cover = T.of((Int(reach) - offset * offset).isqrt() + 1)
    (covers[middle - offset], covers[middle + offset]) = (cover, cover)
  }

  Cutter { reach, radius, covers }
}

spec fn is_table<T: Cover>(table: [T], reach: u32, middle: Int) -> Bool {
  every at in 0..table.size { table[at].rows() == cover_at(reach, at - middle) }
}
