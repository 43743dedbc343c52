// The second transform, which is measured from a cutter's centres and finds what it misses.
//
// It only has to tell whether each distance is within the cutter's reach, which makes both passes
// simpler. The pass along a row finds the nearest centre, and from its offset the pixel's cover: in
// how many rows, from this one up or down, that centre's parabola stays within reach. The pass down
// the columns counts covers down to 0, once in each direction, for 64 columns side by side.
//
// A centre's disc lies wholly in the lettering, and that saves work. A cover ends by itself before
// it gets to a clear pixel, or runs off the end of a row into the next.

import masks
import parallel
import ./band { Band }
import ./bitmap { Bitmap }
import ./bits { each_run, is_bit_set, words_for }
import ./distances { Distances }
import ./rows { Rows }

// A number of rows, in the narrowest type that the cutter allows.
trait Cover: Number + Plain {
  of(rows: Int) -> Self
  less(self, rows: Self) -> Self
}

u8 is Cover {
  fn of(rows: Int) -> u8 { u8(rows) }
  fn less(self, rows: u8) -> u8 { @saturating_sub(rows) }
}

u16 is Cover {
  fn of(rows: Int) -> u16 { u16(rows) }
  fn less(self, rows: u16) -> u16 { @saturating_sub(rows) }
}

// Up to this radius, a cover fits in a byte, and only centres in the next word can reach a pixel.
const max_small_radius = 64

internal data Outcome { centres: Bitmap, swept: Bitmap, missed: Bitmap }

// Tries a cutter that covers the pixels within a squared distance of `reach` from its centre.
internal fn cut(lettering: Bitmap, distances: Distances, reach: u32) -> Outcome {
  if reach.isqrt() <= max_small_radius {
    cut_with(lettering, distances, Cutter<u8>.new(reach))
  } else {
    cut_with(lettering, distances, Cutter<u16>.new(reach))
  }
}

// `covers[middle + offset]` is the cover of a pixel at that offset from a centre in its row. They
// go on far enough for a word of pixels that's just out of reach.
type Cutter<T: Cover> { reach: u32, radius: u16, middle: Size, covers: List<T> }

fn Cutter.new(reach: u32) -> Cutter<T> {
  radius = u16(reach.isqrt())
  middle = max(Int(radius), max_small_radius) + 65
  var covers = List<T>.filled(2 * middle + 1, 0)
  for offset in 0..=Int(radius) {
    cover = T.of((Int(reach) - offset * offset).isqrt() + 1)
    (covers[middle - offset], covers[middle + offset]) = (cover, cover)
  }

  Cutter { reach, radius, middle, covers }
}

// The covers on a band's first or last row, for each strip. `own` come from that row's centres, and
// `leaving` from any that can reach past it. A band that has no centres has neither.
type Border<T: Cover> { own: List<[T; 64]> = [], leaving: List<[T; 64]> = [] }
type Borders<T: Cover> { top: Border<T> = Border {}, bottom: Border<T> = Border {} }

// Each band first sweeps from its own centres, and then from the covers that leave its neighbours.
fn cut_with<T: Cover>(lettering: Bitmap, distances: Distances, cutter: Cutter<T>) -> Outcome {
  (width, count) = (lettering.width, lettering.band_count())
  var centres = List.filled(count, Band.blank), borders = List.filled(count, Borders<T> {})
  var unswept = List.filled(count, List<u64>())
  bitmap: ProofOnly<Bitmap> = proof_only(lettering)
  parallel.each_index(count, band => {
    if lettering.band(band) is not :blank {
      found = distances.farther_than(bitmap, band, cutter.reach)
      var rows = Rows.new(lettering, band)
      if found is :bits(words) {
        borders[band] = sweep_band(Rows.unpack(words, width, rows.count), cutter, edit rows)
      }

      centres[band] = found
      unswept[band] = rows.stow(width)
    }
  })

  if cutter.radius > lettering.band_rows() {
    carry_across(T.of(lettering.band_rows()), edit borders)
  }

  var swept = List.filled(count, Band.blank), missed = List.filled(count, Band.blank)
  parallel.each_index(count, band => {
    if lettering.band(band) is not :blank {
      var rows = Rows.unstow(unswept[band].take(), width, lettering.rows_in(band))
      (top, bottom) = (borders[band].top, borders[band].bottom)
      if band > 0 { sweep_from(borders[band - 1].bottom, top, 0, 1, edit rows) }
      if band + 1 < count {
        sweep_from(borders[band + 1].top, bottom, rows.count - 1, -1, edit rows)
      }

      missed[band] = rows.to_band(width)
      swept[band] = lettering.band(band).without(missed[band], width, rows.count)
    }
  })

  Outcome {
    centres: lettering.with_bands(centres),
    swept: lettering.with_bands(swept),
    missed: lettering.with_bands(missed),
  }
}

// Clears what the band's own centres sweep.
simd fn sweep_band<T: Cover>(centres: Rows, cutter: Cutter<T>, edit unswept: Rows) -> Borders<T> {
  words = centres.words[..]
  if cutter.radius <= max_small_radius {
    sweep_strips(words, cutter.covers, max_small_radius + 65, edit unswept, i => {
      before = if i > 0 { words[i - 1] } else { 0 }
      after = if i + 1 < words.size { words[i + 1] } else { 0 }
      (before.leading_zeros(), after.trailing_zeros())
    })
  } else {
    gaps = gaps_to_centres(words, cutter.radius)
    sweep_strips(words, cutter.covers, cutter.middle, edit unswept, i => {
      (Int(gaps[i].0), Int(gaps[i].1))
    })
  }
}

// Returns for each word how many pixels lie between it and the nearest centre before it, and after
// it. It stops counting at the radius, where a centre is out of reach.
fn gaps_to_centres(words: [u64], radius: u16) -> List<(u16, u16)> {
  var gaps = List.filled(words.size, (radius, radius)), gap = radius
  for i, word in words {
    gaps[i].0 = gap
    gap = u16(min(if word == 0 { Int(gap) + 64 } else { word.leading_zeros() }, radius))
  }

  gap = radius
  for i, word in reverse words {
    gaps[i].1 = gap
    gap = u16(min(if word == 0 { Int(gap) + 64 } else { word.trailing_zeros() }, radius))
  }

  gaps
}

// Clears the centres, which leaves the rim around them. Returns a bit for each of the rim's words
// that isn't blank, strip by strip, and in whole words for each strip.
inline fn clear_centres(centres: [u64], edit unswept: Rows) -> List<u64> {
  require centres.size == unswept.words.size

  // Only a band of one strip has more than 64 rows.
  strips = unswept.strips
  var used = List.filled(strips * words_for(unswept.count), u64(0))
  for y in 0..unswept.count {
    (row, bit) = (centres.chunk(y, strips), u64(1) << (y & 63))
    edit rim = unswept.words.chunk(y, strips)
    edit flags = used.chunk(y >> 6, strips)
    for strip in 0..strips {
      rim[strip] &= ~row[strip]
      flags[strip] |= if rim[strip] != 0 { bit } else { 0 }
    }
  }

  used
}

// `gaps_around(i)` gives the gaps from word i to the centres on either side.
//
// Only the rim's words need counting. In any other, each pixel is a centre or is clear, which
// settles its cover.
inline fn sweep_strips<T: Cover>(
  centres: [u64],
  table: [T],
  middle: Size,
  edit unswept: Rows,
  gaps_around: fn(Int) -> (Int, Int),
) -> Borders<T> {
  require centres.size == unswept.words.size, table.size == 2 * middle + 1, middle >= 129

  (strips, count, full, one) = (unswept.strips, unswept.count, table[middle], T.of(1))
  used = clear_centres(centres, edit unswept)
  var top = Border.of(centres[..strips], full), bottom = Border.of(centres.last_items(strips), full)
  var own = List<[T; 64]>.filled(count, [0; 64])
  edit words = unswept.words[..]
  for strip in 0..strips {
    each_run(used.chunk(strip, words_for(count)), 0, count, (from, to) => {
      var i = from * strips + strip
      var covers = of_centres(if from > 0 { centres[i - strips] } else { 0 }, full)
      for edit stored in own[from..to] {
        word = centres[i]
        var row = of_centres(word, full)
        (before, after) = gaps_around(i)
        raise(edit row, table[middle + 1 + before..])
        raise(edit row, table[middle - 64 - after..])
        var ends = word & ~(((word <<% 1) | 1) & ((word >> 1) | (1 << 63)))
        while ends != 0 {
          decreases ends

          raise(edit row, table[middle - masks.first_set_bit(ends)..])
          ends = masks.clear_first_set_bit(ends)
        }

        stored = row
        for k in 0..64 { covers[k] = max(covers[k].less(one), row[k]) }
        words[i] &= masks.bitmask_x64(k => covers[k] == 0)
        i += strips
      }

      if to == count {
        (bottom.own[strip], bottom.leaving[strip]) = (own[count - 1], covers)
      }

      covers = of_centres(if to < count { centres[i] } else { 0 }, full)
      for row in reverse own[from..to] {
        i -= strips
        for k in 0..64 { covers[k] = max(covers[k].less(one), row[k]) }
        words[i] &= masks.bitmask_x64(k => covers[k] == 0)
      }

      if from == 0 { (top.own[strip], top.leaving[strip]) = (own[0], covers) }
    })
  }

  Borders { top, bottom }
}

// Returns the covers of a word that has no rim.
inline fn of_centres<T: Cover>(word: u64, full: T) -> [T; 64] {
  var covers: [T; 64] = [0; 64]
  for k in 0..64 {
    covers[k] = if is_bit_set(word, k) { full } else { 0 }
  }

  covers
}

inline fn Border.of(centres: [u64], full: T) -> Border<T> {
  own = centres.map(word => of_centres(word, full))
  Border { own, leaving: own }
}

inline fn raise<T: Cover>(edit covers: [T; 64], others: [T]) {
  require others.size >= 64

  for k in 0..64 { covers[k] = max(covers[k], others[k]) }
}

// Hands on the covers that go right across a band of this many rows.
fn carry_across<T: Cover>(rows: T, edit borders: [Borders<T>]) {
  for band in 1..borders.size {
    carry(borders[band - 1].bottom.leaving, rows, edit borders[band].bottom.leaving)
  }

  for band in reverse 1..borders.size {
    carry(borders[band].top.leaving, rows, edit borders[band - 1].top.leaving)
  }
}

simd fn carry<T: Cover>(from: [[T; 64]], rows: T, edit to: List<[T; 64]>) {
  to.grow_to(from.size, [0; 64])
  for strip, covers in from {
    for k in 0..64 { to[strip][k] = max(to[strip][k], covers[k].less(rows)) }
  }
}

// Clears what's swept by the covers that leave a neighbour's border. The band's own border is row
// `start`, and `step` leads away from it.
simd fn sweep_from<T: Cover>(
  neighbour: Border<T>,
  border: Border<T>,
  start: Int,
  step: Int,
  edit unswept: Rows,
) {
  (strips, count, one) = (unswept.strips, unswept.count, T.of(1))
  edit words = unswept.words[..]
  for strip, entering in neighbour.leaving {
    var covers = copy entering, i = start * strips + strip
    for k in 0..64 { covers[k] = covers[k].less(one) }

    // Only those that go farther than the band's own add anything.
    if border.own.get(strip) is some(own) {
      for k in 0..64 {
        covers[k] = if covers[k] > own[k] { covers[k] } else { 0 }
      }
    }

    for _ in 0..count {
      uncovered = masks.bitmask_x64(k => covers[k] == 0)
      if uncovered == u64.max_value() { break }
      words[i] &= uncovered
      for k in 0..64 { covers[k] = covers[k].less(one) }
      i += step * strips
    }
  }
}
