// The second transform, which is measured from a cutter's centres and finds what it misses.
//
// It only has to tell whether each distance is within the cutter's reach, which makes both passes
// simpler. The pass along a row finds the nearest centre, and from its offset the pixel's cover: in
// how many rows, from this one up or down, that centre's parabola stays within reach. The pass down
// the columns counts covers down to 0, once in each direction, for 64 columns side by side.
//
// A centre's disc lies wholly in the lettering, and that saves work. A cover ends by itself before
// it gets to a clear pixel, or runs off the end of a row into the next.

import masks
import parallel
import ./bitmap { Bitmap }
import ./bits { has_bit }
import ./rows { Rows }

// A number of rows, in the narrowest type that the cutter allows.
trait Cover: Number + Plain {
  of(rows: Int) -> Self
  less(self, rows: Self) -> Self
}

u8 is Cover {
  fn of(rows: Int) -> u8 { u8(rows) }
  fn less(self, rows: u8) -> u8 { @saturating_sub(rows) }
}

u16 is Cover {
  fn of(rows: Int) -> u16 { u16(rows) }
  fn less(self, rows: u16) -> u16 { @saturating_sub(rows) }
}

// Up to this radius, a cover fits in a byte, and only centres in the next word can reach a pixel.
const max_small_radius = 64

// Returns the pixels of `lettering` that are farther than `reach`, squared, from every centre. All
// pixels within reach of a centre have to be lettering.
internal fn missed(lettering: Bitmap, centres: Bitmap, reach: u32) -> Bitmap {
  if reach.isqrt() <= max_small_radius {
    missed_by(lettering, centres, Cutter<u8>.new(reach))
  } else {
    missed_by(lettering, centres, Cutter<u16>.new(reach))
  }
}

// `covers[middle + offset]` is the cover of a pixel at that offset from a centre in its row. They
// go on far enough for a word of pixels that's just out of reach.
type Cutter<T: Cover> { radius: u16, middle: Size, covers: List<T> }

fn Cutter.new(reach: u32) -> Cutter<T> {
  radius = u16(reach.isqrt())
  middle = max(Int(radius), max_small_radius) + 65
  var covers = List<T>.filled(2 * middle + 1, 0)
  for offset in 0..=Int(radius) {
    cover = T.of((Int(reach) - offset * offset).isqrt() + 1)
    (covers[middle - offset], covers[middle + offset]) = (cover, cover)
  }

  Cutter { radius, middle, covers }
}

// What a band's own centres leave of it, and the covers that reach its first and last rows from
// inside. A band that has no centres has no covers.
type Swept<T: Cover> { missed: Rows, first: List<[T; 64]> = [], last: List<[T; 64]> = [] }

fn missed_by<T: Cover>(lettering: Bitmap, centres: Bitmap, cutter: Cutter<T>) -> Bitmap {
  count = lettering.band_count()
  var bands = parallel.filled_by(count, band => {
    sweep_band(Rows.new(lettering, band), Rows.new(centres, band), cutter)
  })

  var first = bands.map(band => band.first), last = bands.map(band => band.last)
  if cutter.radius > lettering.band_rows() {
    rows = T.of(lettering.band_rows())
    for band in 1..count { carry(last[band - 1], rows, edit last[band]) }
    for band in reverse 1..count { carry(first[band], rows, edit first[band - 1]) }
  }

  bands.parallel_each((band, edit swept) => {
    if band > 0 { sweep_from_outside(last[band - 1], 0, 1, edit swept.missed) }
    if band + 1 < count {
      sweep_from_outside(first[band + 1], swept.missed.count - 1, -1, edit swept.missed)
    }
  })

  lettering.with_bands(parallel.map(bands, swept => swept.missed.to_band(lettering.width)))
}

simd fn sweep_band<T: Cover>(take lettering: Rows, centres: Rows, cutter: Cutter<T>) -> Swept<T> {
  require centres.words.size == lettering.words.size

  var missed = lettering
  if centres.words.all(word => word == 0) { return Swept { missed } }
  for i, edit word in missed.words { word &= ~centres.words[i] }

  words = centres.words[..]
  if cutter.radius <= max_small_radius {
    sweep_strips(missed, words, cutter, i => {
      before = if i > 0 { words[i - 1] } else { 0 }
      after = if i + 1 < words.size { words[i + 1] } else { 0 }
      (before.leading_zeros(), after.trailing_zeros())
    })
  } else {
    gaps = gaps_to_centres(words, cutter.radius)
    sweep_strips(missed, words, cutter, i => (Int(gaps[i].0), Int(gaps[i].1)))
  }
}

// Returns for each word how many pixels lie between it and the nearest centre before it, and after
// it. It stops counting at the radius, where a centre is out of reach.
fn gaps_to_centres(words: [u64], radius: u16) -> List<(u16, u16)> {
  var gaps = List.filled(words.size, (radius, radius)), gap = radius
  for i, word in words {
    gaps[i].0 = gap
    gap = u16(min(if word == 0 { Int(gap) + 64 } else { word.leading_zeros() }, radius))
  }

  gap = radius
  for i, word in reverse words {
    gaps[i].1 = gap
    gap = u16(min(if word == 0 { Int(gap) + 64 } else { word.trailing_zeros() }, radius))
  }

  gaps
}

// `rim` has the lettering that isn't a centre. `gaps_around(i)` gives the gaps from word i to the
// centres on either side.
inline fn sweep_strips<T: Cover>(
  take rim: Rows,
  centres: [u64],
  cutter: Cutter<T>,
  gaps_around: fn(Int) -> (Int, Int),
) -> Swept<T> {
  require centres.size == rim.words.size

  var missed = rim
  (strips, middle, table) = (missed.strips, cutter.middle, cutter.covers[..])
  (one, full) = (T.of(1), table[middle])
  nothing: [T; 64] = [0; 64]
  var first = List.filled(strips, nothing), last = List.filled(strips, nothing)
  var own = List.filled(missed.count, nothing), has_rim = List.filled(missed.count, false)
  edit words = missed.words[..]
  for strip in 0..strips {
    var covers = copy nothing
    for y in 0..own.size {
      i = y * strips + strip
      word = centres[i]
      has_rim[y] = words[i] != 0
      if words[i] == 0 {
        for k in 0..64 {
          covers[k] = if has_bit(word, k) { full } else { 0 }
        }

        continue
      }

      var row = copy nothing
      for k in 0..64 {
        row[k] = if has_bit(word, k) { full } else { 0 }
      }

      (before, after) = gaps_around(i)
      raise(edit row, table[middle + 1 + before..])
      raise(edit row, table[middle - 64 - after..])
      var ends = word & ~(((word <<% 1) | 1) & ((word >> 1) | (1 << 63)))
      while ends != 0 {
        decreases ends

        raise(edit row, table[middle - masks.first_set_bit(ends)..])
        ends = masks.clear_first_set_bit(ends)
      }

      own[y] = row
      for k in 0..64 { covers[k] = max(covers[k].less(one), row[k]) }
      words[i] &= masks.bitmask_x64(k => covers[k] == 0)
    }

    last[strip] = covers
    covers = copy nothing
    for y in reverse 0..own.size {
      i = y * strips + strip
      if has_rim[y] {
        for k in 0..64 { covers[k] = max(covers[k].less(one), own[y][k]) }
        words[i] &= masks.bitmask_x64(k => covers[k] == 0)
      } else {
        for k in 0..64 {
          covers[k] = if has_bit(centres[i], k) { full } else { 0 }
        }
      }
    }

    first[strip] = covers
  }

  Swept { missed, first, last }
}

inline fn raise<T: Cover>(edit covers: [T; 64], others: [T]) {
  require others.size >= 64

  for k in 0..64 { covers[k] = max(covers[k], others[k]) }
}

// Adds the covers that come right across a band, from `rows` rows away, to that band's own.
simd fn carry<T: Cover>(from: [[T; 64]], rows: T, edit to: List<[T; 64]>) {
  to.grow_to(from.size, [0; 64])
  for strip, covers in from {
    for k in 0..64 { to[strip][k] = max(to[strip][k], covers[k].less(rows)) }
  }
}

// Clears what's swept by the covers of the row just outside the band. Row `start` is next to that
// one, and `step` leads away from it.
simd fn sweep_from_outside<T: Cover>(outside: [[T; 64]], start: Int, step: Int, edit missed: Rows) {
  one = T.of(1)
  edit words = missed.words[..]
  for strip, edge in outside {
    var covers = copy edge, i = start * missed.strips + strip
    for _ in 0..missed.count {
      for k in 0..64 { covers[k] = covers[k].less(one) }
      uncovered = masks.bitmask_x64(k => covers[k] == 0)
      if uncovered == u64.max_value() { break }
      words[i] &= uncovered
      i += step * missed.strips
    }
  }
}
