// The second transform, which is measured from a cutter's centres and finds what it misses.
//
// It only has to tell whether each distance is within the cutter's reach, which makes both passes
// simpler. The pass along a row finds the nearest centre, and from its offset the pixel's cover: in
// how many rows, from this one up or down, that centre's parabola stays within reach. The pass down
// the columns counts covers down to 0, once in each direction, for 64 columns side by side.
//
// A centre's disc has no clear pixel of the bitmap in it, and that saves work, since a cover ends
// by itself before it gets to one. On an open plate a disc may hang over the end of a row. The
// covers of the columns there are never used, so they needn't be right.

import masks
import parallel
import ../bitmaps/band { Band }
import ../bitmap { Bitmap, band_has_rows }
import ../bitmaps/bits { bit_at, find_bit, is_bit_set, is_rest_of, words_for }
import ../terms/covers { Job, can_skip, cover_at, cover_has_ends, nearer_covers_more, rows_past }
import ../distances/distances { Distances, max_distance }
import ../bitmaps/rows { Rows, StripCount, padded, stowed, stowed_size }

part proofs/sweep, proofs/borders

// A number of rows, in the narrowest type that the cutter allows.
trait Cover: Number + Plain {
  most() -> Int

  of(rows: Int) -> Self
    require 0 <= rows <= Self.most()

  rows(self) -> Int
  less(self, rows: Self) -> Self
}

u8 is Cover {
  fn most() -> Int { 255 }
  fn of(rows: Int) -> u8 { u8(rows) }
  fn rows(self) -> Int { self }
  fn less(self, rows: u8) -> u8 { @saturating_sub(rows) }
}

u16 is Cover {
  fn most() -> Int { 65_535 }
  fn of(rows: Int) -> u16 { u16(rows) }
  fn rows(self) -> Int { self }
  fn less(self, rows: u16) -> u16 { @saturating_sub(rows) }
}

// Up to this radius, a cover fits in a byte, and only centres in the next word can reach a pixel.
const max_small_radius = 64

pub data Outcome { centres: Bitmap, swept: Bitmap, missed: Bitmap }

pub spec fn Outcome.is_of(self, job: Job) -> Bool {
  (width, height) = (job.lettering().width, job.lettering().height)
  @centres.width == width
    and @swept.width == width
    and @missed.width == width
    and @centres.height == height
    and @swept.height == height
    and @missed.height == height
    and every y in 0..height {
      every x in 0..width {
        @centres.pixel(x, y) == job.is_centre(x, y)
          and @swept.pixel(x, y) == job.is_swept(x, y)
          and @missed.pixel(x, y) == job.is_missed(x, y)
      }
    }
}

// Tries a cutter that covers the pixels within a squared distance of `reach` from its centre. It
// leaves out the centres that are in `skipped`.
pub fn cut(lettering: Bitmap, distances: Distances, reach: u32, skipped: Bitmap?) -> Outcome {
  require reach < max_distance * max_distance
  proved require lettering.is_in_bits()
    and distances.are_of(lettering)
    and can_skip(lettering, skipped)
  claim result.is_of(Job { workpiece: distances.workpiece(lettering), reach, skipped })

  if reach.isqrt() <= max_small_radius {
    cut_with(lettering, distances, Cutter<u8>.new(reach), skipped)
  } else {
    cut_with(lettering, distances, Cutter<u16>.new(reach), skipped)
  }
}

// `covers[middle + offset]` is the cover of a pixel at that offset from a centre in its row. They
// go on far enough for a word of pixels that's just out of reach.
type Cutter<T: Cover> { reach: u32, radius: u16, middle: Size, covers: List<T> }
  where middle == max(Int(radius), max_small_radius) + 65 and covers.size == 2 * middle + 1
  claim @radius == @reach.isqrt() and @radius < T.most() and is_table(@covers, @reach, @middle)

fn Cutter.new(reach: u32) -> Cutter<T> {
  proved require reach.isqrt() < T.most()
  claim result.reach == reach

  radius = u16(reach.isqrt())
  middle = max(Int(radius), max_small_radius) + 65
  var covers = List<T>.filled(2 * middle + 1, 0)
  for offset in 0..Int(radius) + 1 {
    invariant every at in 0..covers.size {
      covers[at].rows()
        == if -offset < at - middle < offset { cover_at(reach, at - middle) } else { 0 }
    }

    proof unfold cover_at(reach, -offset)

    cover = T.of((Int(reach) - offset * offset).isqrt() + 1)
    (covers[middle - offset], covers[middle + offset]) = (cover, cover)
  }

  Cutter { reach, radius, middle, covers }
}

// The covers on a band's first or last row, for each strip. `own` come from that row's centres, and
// `leaving` from any that can reach past it. A band that has no centres has neither.
type Border<T: Cover> { own: List<[T; 64]> = [], leaving: List<[T; 64]> = [] }
type Borders<T: Cover> { top: Border<T> = Border {}, bottom: Border<T> = Border {} }

// Each band first sweeps from its own centres, and then from the covers that leave its neighbours.
fn cut_with<T: Cover>(
  lettering: Bitmap,
  distances: Distances,
  cutter: Cutter<T>,
  skipped: Bitmap?,
) -> Outcome {
  spec job = Job { workpiece: distances.workpiece(lettering), reach: cutter.reach, skipped }
  proved require lettering.is_in_bits()
    and distances.are_of(lettering)
    and can_skip(lettering, skipped)
  claim result.is_of(job)

  count = lettering.band_count()
  var centres = List.filled(count, Band.blank), borders = List.filled(count, Borders<T> {})
  var unswept = List.filled(count, List<u64>())
  parallel.each_index(count, band => {
    invariant every done in 0..band { are_centres(job, done, centres[done]) }
    invariant every done in 0..band { borders[done].are_of(Section.of(job, done)) }
    invariant every done in 0..band { is_stowed(job, done, unswept[done]) }

    (centres[band], borders[band], unswept[band]) =
      start_band(lettering, distances, cutter, skipped, band)
  })

  if cutter.radius > lettering.band_rows() {
    carry_across(proof_only(job), T.of(lettering.band_rows()), edit borders)
  } else {
    proof need_no_carrying(job, borders)
  }

  (swept, missed) = finish_bands(proof_only(job), lettering, borders, unswept)
  prove every band in 0..count { lettering.fits(band, centres[band]) } by {
    unfold are_centres(job, band, centres[band])
  }

  prove every band in 0..count {
    lettering.fits(band, swept[band]) and lettering.fits(band, missed[band])
  } by {
    unfold is_finished(job, band, swept[band], missed[band])
  }

  spec (all_centres, all_swept, all_missed) = (centres, swept, missed)
  outcome = Outcome {
    centres: lettering.with_bands(centres),
    swept: lettering.with_bands(swept),
    missed: lettering.with_bands(missed),
  }

  prove every y in 0..lettering.height {
    every x in 0..lettering.width {
      outcome.centres.pixel(x, y) == job.is_centre(x, y)
        and outcome.swept.pixel(x, y) == job.is_swept(x, y)
        and outcome.missed.pixel(x, y) == job.is_missed(x, y)
    }
  } by {
    band = lettering.band_of(y)
    unfold are_centres(job, band, all_centres[band])
    unfold is_finished(job, band, all_swept[band], all_missed[band])
  }

  outcome
}

// Returns a band's centres, the covers on its borders, and the lettering that's still unswept.
fn start_band<T: Cover>(
  lettering: Bitmap,
  distances: Distances,
  cutter: Cutter<T>,
  skipped: Bitmap?,
  band: Int,
) -> (Band, Borders<T>, List<u64>) {
  spec job = Job { workpiece: distances.workpiece(lettering), reach: cutter.reach, skipped }
  spec section = Section.of(job, band)
  require 0 <= band < lettering.band_count()
  proved require lettering.is_in_bits()
    and distances.are_of(lettering)
    and can_skip(lettering, skipped)
  claim are_centres(job, band, result.0)
    and result.1.are_of(section)
    and is_stowed(job, band, result.2)

  var borders = Borders<T> {}
  proof band_has_rows(lettering, band)
  if lettering.band(band) is :blank {
    proof section.has_no_covers()
    return (:blank, borders, [])
  }

  var centres = distances.farther_than(proof_only(lettering), band, cutter.reach)
  var rows = Rows.new(lettering, band)
  if skipped is some(bitmap) {
    centres = centres.without(bitmap.band(band), lettering.width, rows.count)
  }

  if centres is :bits(words) {
    borders = sweep_band(
      proof_only(section),
      Rows.unpack(words, lettering.width, rows.count),
      cutter,
      edit rows,
    )
  } else {
    proof section.has_no_covers()
  }

  proof unfold section.is_counted(rows.words, section.strips(), 0, 0, 0)
  (centres, borders, rows.stow(lettering.width))
}

// Returns what's swept in each band, and what's missed.
fn finish_bands<T: Cover>(
  job: ProofOnly<Job>,
  lettering: Bitmap,
  borders: [Borders<T>],
  take unswept: List<List<u64>>,
) -> (List<Band>, List<Band>) {
  proved require identical(job.lettering(), lettering)
  proved require are_carried(job, borders) and unswept.size == lettering.band_count()
  proved require every band in 0..unswept.size { is_stowed(job, band, unswept[band]) }
  claim result.0.size == lettering.band_count() and result.1.size == lettering.band_count()
  claim every band in 0..lettering.band_count() {
    is_finished(job, band, result.0[band], result.1[band])
  }

  count = lettering.band_count()
  var swept = List.filled(count, Band.blank), missed = List.filled(count, Band.blank)
  parallel.each_index(count, band => {
    invariant every done in 0..band { is_finished(job, done, swept[done], missed[done]) }

    (swept[band], missed[band]) = finish_band(job, lettering, borders, band, unswept[band].take())
  })

  (swept, missed)
}

fn finish_band<T: Cover>(
  job: ProofOnly<Job>,
  lettering: Bitmap,
  borders: [Borders<T>],
  band: Int,
  take unswept: List<u64>,
) -> (Band, Band) {
  spec section = Section.of(job, band)
  require 0 <= band < lettering.band_count()
  proved require identical(job.lettering(), lettering)
  proved require are_carried(job, borders) and is_stowed(job, band, unswept)
  claim is_finished(job, band, result.0, result.1)

  proof sweeps_only_lettering(job)

  if lettering.band(band) is :blank { return (:blank, :blank) }

  width = lettering.width
  var rows = Rows.unstow(unswept, width, lettering.rows_in(band))
  (top, bottom) = (borders[band].top, borders[band].bottom)
  if band > 0 { sweep_from(borders[band - 1].bottom, top, 1, edit rows) }
  if band + 1 < borders.size { sweep_from(borders[band + 1].top, bottom, -1, edit rows) }
  prove every y in 0..rows.count {
    every x in 0..64 * rows.strips { rows.pixel(x, y) == job.is_missed(x, section.top + y) }
  } by {
    is_swept_in_three_ways(job, borders, band, x, y)
  }

  missed = rows.to_band(width)
  (lettering.band(band).without(missed, width, rows.count), missed)
}

// Clears what the band's own centres sweep.
simd fn sweep_band<T: Cover>(
  section: ProofOnly<Section>,
  centres: Rows,
  cutter: Cutter<T>,
  edit unswept: Rows,
) -> Borders<T> {
  proved require section.job.reach == cutter.reach
    and section.fits(centres)
    and section.fits(unswept)
  proved require section.has_centres(centres.words) and section.has_lettering(unswept.words)
  claim section.fits(unswept)
    and section.is_swept_within(unswept.words, section.strips())
    and result.are_of(section)

  words = centres.words[..]
  if cutter.radius <= max_small_radius {
    sweep_strips(
      section,
      words,
      Reach { table: cutter.covers, middle: max_small_radius + 65, gaps: [] },
      true,
      edit unswept,
    )
  } else {
    gaps = gaps_to_centres(words, cutter.radius)
    sweep_strips(
      section,
      words,
      Reach { table: cutter.covers, middle: cutter.middle, gaps },
      false,
      edit unswept,
    )
  }
}

// A cutter's table of covers, and the gaps from each word to the centres on either side. A small
// cutter has no list of those, since the next words show them.
type Reach<T: Cover> { table: [T], middle: Size, gaps: [(u16, u16)] }

// Returns for each word how many pixels lie between it and the nearest centre before it, and after
// it. It stops counting at the radius, where a centre is out of reach.
fn gaps_to_centres(words: [u64], radius: u16) -> List<(u16, u16)> {
  claim result.size == words.size
  claim every i in 0..words.size {
    is_gap_before(words, i, result[i].0, radius) and is_gap_after(words, i, result[i].1, radius)
  }

  var gaps = List.filled(words.size, (radius, radius)), gap = radius
  for i, word in words {
    invariant is_gap_before(words, i, gap, radius)
      and every done in 0..i { is_gap_before(words, done, gaps[done].0, radius) }

    gaps[i].0 = gap
    proof word_has_ends(words, i)
    gap = u16(min(if word == 0 { Int(gap) + 64 } else { word.leading_zeros() }, radius))
  }

  gap = radius
  for i, word in reverse words {
    invariant is_gap_after(words, i - 1, gap, radius)
      and every done in i..words.size { is_gap_after(words, done, gaps[done].1, radius) }

    gaps[i].1 = gap
    gap = u16(min(if word == 0 { Int(gap) + 64 } else { word.trailing_zeros() }, radius))
  }

  gaps
}

// Returns the gaps from word i to the nearest centres in its own row.
inline fn Reach.gaps_around(
  self,
  is_small: Bool,
  words: [u64],
  strips: StripCount,
  strip: Int,
  i: Int,
) -> (Int, Int) {
  spec gaps = @gaps_across_rows(is_small, words, i)
  spec limit = @middle - 65
  proved require @has_gaps(is_small, words) and 0 <= strip < strips
  proved require strip <= i and i - strip + strips <= words.size
  claim result.0 == gap_in_row(gaps.0, strip, limit)
    and result.1 == gap_in_row(gaps.1, strips - 1 - strip, limit)
  claim 0 <= result.0 <= limit and 0 <= result.1 <= limit

  if not is_small {
    return (
      gap_in_row(@gaps[i].0, strip, @middle - 65),
      gap_in_row(@gaps[i].1, strips - 1 - strip, @middle - 65),
    )
  }

  before = if strip > 0 { words[i - 1] } else { 0 }
  after = if strip + 1 < strips { words[i + 1] } else { 0 }
  (before.leading_zeros(), after.trailing_zeros())
}

// The words run on from row to row, so a gap that crosses all those that are left in its row ends
// at a centre in another. That's the same as finding none within the limit.
inline fn gap_in_row(gap: Int, words_left: Size, limit: Int) -> Int {
  if gap < 64 * words_left { gap } else { limit }
}

// Clears the centres, which leaves the rim around them. Returns a bit for each of the rim's words
// that isn't blank, strip by strip, and in whole words for each strip.
inline fn clear_centres(centres: [u64], edit unswept: Rows) -> List<u64> {
  require centres.size == unswept.words.size

  // Only a band of one strip has more than 64 rows.
  proved require unswept.strips == 1 or unswept.count <= 64
  claim unswept.strips == old unswept.strips and unswept.count == old unswept.count
  claim every i in 0..centres.size { unswept.words[i] == (old unswept.words)[i] & ~centres[i] }
  claim result.size == unswept.strips * ((unswept.count + 63) / 64)
  claim flags_rim(result, unswept.words, unswept.strips, unswept.count)

  strips = unswept.strips
  var used = List.filled(strips * words_for(unswept.count), u64(0))
  edit words = unswept.words[..]
  spec given = words
  for y in 0..unswept.count {
    invariant every i in 0..centres.size {
      words[i] == if i < y * strips { given[i] & ~centres[i] } else { given[i] }
    }

    spec used_before = used
    spec words_before = words
    clear_row(
      centres.chunk(y, strips),
      y & 63,
      edit words.chunk(y, strips),
      edit used.chunk(y >> 6, strips),
    )
    proof flags_row(used_before, used, words_before, words, strips, y)
  }

  used
}

inline fn clear_row(centres: [u64], k: masks.Lane64, edit rim: [u64], edit flags: [u64]) {
  require rim.size == centres.size and flags.size == centres.size
  claim every strip in 0..rim.size {
    rim[strip] == (old rim)[strip] & ~centres[strip]
      and flags[strip] == (old flags)[strip] | if rim[strip] != 0 { u64(1) << k } else { 0 }
  }

  bit = u64(1) << k
  for strip in 0..centres.size {
    rim[strip] &= ~centres[strip]
    flags[strip] |= if rim[strip] != 0 { bit } else { 0 }
  }
}

// Only the rim's words need counting. In any other, each pixel is a centre or is clear, which
// settles its cover.
inline fn sweep_strips<T: Cover>(
  section: ProofOnly<Section>,
  centres: [u64],
  reach: Reach<T>,
  is_small: Bool,
  edit unswept: Rows,
) -> Borders<T> {
  require centres.size == unswept.words.size,
    reach.table.size == 2 * reach.middle + 1,
    reach.middle >= 129
  proved require section.fits(unswept)
    and reach.is_of(section, is_small, centres)
    and section.has_lettering(unswept.words)
  claim section.fits(unswept)
    and section.is_swept_within(unswept.words, section.strips())
    and result.are_of(section)

  (strips, count, full) = (unswept.strips, unswept.count, reach.table[reach.middle])
  spec lettering = unswept.words
  used = clear_centres(centres, edit unswept)
  spec rim = unswept.words
  proof {
    section.leaves_rim(lettering, centres, rim)
    cover_has_ends(section.job.reach, 0)
  }

  var top = Border.of(centres[..strips], full), bottom = Border.of(centres.last_items(strips), full)
  var own = List<[T; 64]>.filled(count, [0; 64])
  edit words = unswept.words[..]
  for strip in 0..strips {
    invariant section.is_swept_within(words, strip) and own.size == count
    invariant top.is_counted(section, centres, strip, -1)
      and bottom.is_counted(section, centres, strip, 1)

    rows = used.chunk(strip, words_for(count))
    proof section.finds_rim(used, rim, strip)
    var from = find_bit(rows, true, 0, count)
    proof section.skips_rows(words, strip, 0, from)
    proof top.settles(section, centres, strip, -1)

    while from < count {
      invariant from == 0 or from == count or section.has_no_rim(strip, from - 1)
      invariant top.is_counted(section, centres, if from > 0 { strip + 1 } else { strip }, -1)
      invariant bottom.is_counted(
        section,
        centres,
        if from == count { strip + 1 } else { strip },
        1,
      )
      decreases count - from

      to = find_bit(rows, false, from + 1, count)
      (down, up) =
        sweep_run(section, centres, reach, is_small, strips, strip, from, to, edit own, edit words)
      if to == count { bottom.set(section, centres, strip, 1, own[count - 1], down) }
      if from == 0 { top.set(section, centres, strip, -1, own[0], up) }
      from = find_bit(rows, true, to, count)
      proof section.skips_rows(words, strip, to, from)
    }

    proof section.ends_strip(words, strip)
  }

  Borders { top, bottom }
}

// Counts the covers down and then up the rows `from..to` of a strip, which have no rim beside them.
// It leaves their own covers in `own`, and returns those that get to the last row and to the first.
inline fn sweep_run<T: Cover>(
  section: ProofOnly<Section>,
  centres: [u64],
  reach: Reach<T>,
  is_small: Bool,
  strips: StripCount,
  strip: Int,
  from: Int,
  to: Int,
  edit own: [[T; 64]],
  edit words: [u64],
) -> ([T; 64], [T; 64]) {
  proved require reach.is_of(section, is_small, centres)
    and strips == section.strips()
    and own.size == section.count()
  proved require 0 <= strip < strips
    and 0 <= from < to <= own.size
    and section.is_swept_up_to(words, strip, from)
  proved require (from == 0 or section.has_no_rim(strip, from - 1))
    and (to == own.size or section.has_no_rim(strip, to))
  claim section.is_swept_up_to(words, strip, to)
  claim section.are_own(own[from], strip, from) and section.are_own(own[to - 1], strip, to - 1)
  claim section.are_covers(result.0, strip, to - 1, 1)
    and section.are_covers(result.1, strip, from, -1)

  full = reach.table[reach.middle]
  var i = from * strips + strip
  var covers = covers_beside(
    section,
    centres,
    strip,
    from - 1,
    1,
    if from > 0 { centres[i - strips] } else { 0 },
    full,
  )
  for y in from..to {
    invariant i == y * strips + strip and section.are_covers(covers, strip, y - 1, 1)
    invariant section.is_counted(words, strip, from, y, y)
      and every v in from..y { section.are_own(own[v], strip, v) }

    row = own_covers(section, centres, reach, is_small, strips, strip, y, i)
    own[y] = row
    count_on(section, strip, y, 1, row, edit covers)
    spec before = words
    clear_covered(covers, i, edit words)
    proof section.counts_down(before, words, covers, strip, from, y)
    i += strips
  }

  down = covers
  covers =
    covers_beside(section, centres, strip, to, -1, if to < own.size { centres[i] } else { 0 }, full)
  for y in reverse from..to {
    invariant i == y * strips + strip and section.are_covers(covers, strip, y, -1)

    i -= strips
    count_on(section, strip, y, -1, own[y], edit covers)
    spec before = words
    clear_covered(covers, i, edit words)
    proof section.counts_up(before, words, covers, strip, from, to, y)
  }

  (down, covers)
}

// Returns the covers in a row that has no rim in this strip, or is just outside the band.
inline fn covers_beside<T: Cover>(
  section: ProofOnly<Section>,
  centres: [u64],
  strip: Int,
  y: Int,
  step: Int,
  word: u64,
  full: T,
) -> [T; 64] {
  proved require section.has_centres(centres)
    and 0 <= strip < section.strips()
    and full.rows() == section.job.radius() + 1
  proved require step == 1 or step == -1
  proved require if 0 <= y < section.count() {
    section.has_no_rim(strip, y) and word == centres[y * section.strips() + strip]
  } else {
    word == 0 and y == section.start(step) - step
  }

  claim section.are_covers(result, strip, y, step)

  covers = of_centres(word, full)
  proof if 0 <= y < section.count() { section.settles(centres, covers, strip, y, step) }

  covers
}

// Returns the covers of word i from the centres in its row.
inline fn own_covers<T: Cover>(
  section: ProofOnly<Section>,
  centres: [u64],
  reach: Reach<T>,
  is_small: Bool,
  strips: StripCount,
  strip: Int,
  y: Int,
  i: Int,
) -> [T; 64] {
  proved require reach.is_of(section, is_small, centres) and section.has_word(strip, y, i)
  proved require strips == section.strips()
  claim section.are_own(result, strip, y)

  (table, middle, word) = (reach.table, reach.middle, centres[i])
  (before, after) = reach.gaps_around(is_small, centres, strips, strip, i)
  spec gaps = reach.gaps_across_rows(is_small, centres, i)
  proof {
    section.bounds_covers(centres, strip, y, i, gaps.0, gaps.1, middle - 65)
    cover_has_ends(section.job.reach, 0)
  }

  var row = of_centres(word, table[middle])
  raise(edit row, table[middle + 1 + before..])
  raise(edit row, table[middle - 64 - after..])
  var ends = run_ends(word)
  while ends != 0 {
    invariant is_rest_of(ends, run_ends(word))
    invariant every k in 0..64 {
      row[k].rows() <= section.own(64 * strip + k, y)
        and has_raised(
          row[k].rows(),
          section.job.reach,
          word,
          k,
          before,
          after,
          masks.first_set_bit(ends),
        )
    }

    decreases ends

    spec end = masks.first_set_bit(ends)
    prove has_bit(run_ends(word), end) and has_bit(word, end)
    raise(edit row, table[middle - masks.first_set_bit(ends)..])
    ends = masks.clear_first_set_bit(ends)
  }

  prove every k in 0..64 { row[k].rows() >= section.own(64 * strip + k, y) } by {
    section.finds_best_centre(centres, strip, y, i, gaps.0, gaps.1, middle - 65, k, row[k].rows())
  }

  row
}

// Returns the bits at either end of a run, apart from those that may go on in the next word.
inline fn run_ends(word: u64) -> u64 {
  claim every k in 0..64 { has_bit(result, k) == is_run_end(word, k) }

  word & ~(((word <<% 1) | 1) & ((word >> 1) | (1 << 63)))
}

// Moves the covers on to row y, whose own are `row`.
inline fn count_on<T: Cover>(
  section: ProofOnly<Section>,
  strip: Int,
  y: Int,
  step: Int,
  row: [T; 64],
  edit covers: [T; 64],
) {
  proved require (step == 1 or step == -1) and 0 <= y < section.count()
  proved require section.are_own(row, strip, y)
    and section.are_covers(covers, strip, y - step, step)
  claim section.are_covers(covers, strip, y, step)

  for k in 0..64 { covers[k] = max(covers[k].less(T.of(1)), row[k]) }
}

inline fn clear_covered<T: Cover>(covers: [T; 64], i: Int, edit words: [u64]) {
  proved require 0 <= i < words.size
  claim are_cleared(old words, words, covers, i)

  words[i] &= masks.bitmask_x64(k => covers[k] == 0)
}

// Returns the covers of a word that has no rim.
inline fn of_centres<T: Cover>(word: u64, full: T) -> [T; 64] {
  claim are_of_centres(result, word, full.rows())

  var covers: [T; 64] = [0; 64]
  for k in 0..64 {
    covers[k] = if is_bit_set(word, k) { full } else { 0 }
  }

  covers
}

inline fn Border.of(centres: [u64], full: T) -> Border<T> {
  claim result.own.size == centres.size and result.leaving == result.own
  claim every strip in 0..centres.size {
    are_of_centres(result.own[strip], centres[strip], full.rows())
  }

  own = centres.map(word => of_centres(word, full))
  Border { own, leaving: own }
}

inline fn Border.set(
  edit self,
  section: ProofOnly<Section>,
  centres: [u64],
  strip: Int,
  step: Int,
  own: [T; 64],
  leaving: [T; 64],
) {
  proved require @is_counted(section, centres, strip, step) and 0 <= strip < section.strips()
  proved require section.are_own(own, strip, section.end(step))
    and section.are_covers(leaving, strip, section.end(step), step)
  claim @is_counted(section, centres, strip + 1, step)

  (@own[strip], @leaving[strip]) = (own, leaving)
}

inline fn raise<T: Cover>(edit covers: [T; 64], others: [T]) {
  require others.size >= 64
  claim every k in 0..64 { covers[k] == max((old covers)[k], others[k]) }

  for k in 0..64 { covers[k] = max(covers[k], others[k]) }
}

// Hands on the covers that go right across a band of this many rows.
fn carry_across<T: Cover>(job: ProofOnly<Job>, rows: T, edit borders: [Borders<T>]) {
  proved require rows.rows() == job.lettering().full_rows()
    and borders.size == job.lettering().band_count()
  proved require every band in 0..borders.size { borders[band].are_of(Section.of(job, band)) }
  claim are_carried(job, borders)

  last = borders.size - 1
  if last < 0 { return }

  for band in 1..last {
    invariant every i in 0..borders.size {
      if i < band {
        borders[i].bottom.is_carried(job, i, 1)
      } else {
        identical(borders[i].bottom, (old borders)[i].bottom)
      }
    }

    carry(job, band, 1, borders[band - 1].bottom, rows, edit borders[band].bottom)
  }

  spec halfway = borders
  for band in reverse 1..last {
    invariant every i in 0..borders.size { identical(borders[i].bottom, halfway[i].bottom) }
    invariant every i in 0..borders.size {
      if i >= band {
        borders[i].top.is_carried(job, i, -1)
      } else {
        identical(borders[i].top, (old borders)[i].top)
      }
    }

    carry(job, band, -1, borders[band + 1].top, rows, edit borders[band].top)
  }
}

simd fn carry<T: Cover>(
  job: ProofOnly<Job>,
  band: Int,
  step: Int,
  from: Border<T>,
  rows: T,
  edit to: Border<T>,
) {
  proved require (step == 1 or step == -1)
    and 0 < band < job.lettering().band_count() - 1
    and rows.rows() == job.lettering().full_rows()
  proved require from.is_carried(job, band - step, step) and to.is_of(Section.of(job, band), step)
  claim to.is_carried(job, band, step)

  to.leaving.grow_to(from.leaving.size, [0; 64])
  spec grown = to.leaving
  edit leaving = to.leaving[..]
  for strip, covers in from.leaving {
    invariant every x in 0..64 * leaving.size {
      cover_in(leaving, x)
        == if x < 64 * strip {
          max(cover_in(grown, x), cover_in(from.leaving, x) - rows.rows())
        } else {
          cover_in(grown, x)
        }
    }

    var carried = copy leaving[strip]
    for k in 0..64 { carried[k] = max(carried[k], covers[k].less(rows)) }

    leaving[strip] = carried
  }

  prove every x in 0..job.lettering().width {
    hands_on(job, band, step, x, cover_in(to.leaving, x))
  } by {
    crosses_band(job, band, step, x)
  }
}

// Clears what's swept by the covers that leave a neighbour's border. They go down from the band's
// top border if `step` is 1, and up from its bottom one if it's -1.
simd fn sweep_from<T: Cover>(
  neighbour: Border<T>,
  border: Border<T>,
  step: Int,
  edit unswept: Rows,
) {
  proved require (step == 1 or step == -1) and neighbour.leaving.size <= unswept.strips
  claim unswept.strips == old unswept.strips and unswept.count == old unswept.count
  claim every y in 0..unswept.count {
    every x in 0..64 * unswept.strips {
      passed = if step > 0 { y } else { unswept.count - 1 - y }
      unswept.pixel(x, y)
        == ((old unswept).pixel(x, y) and entering(neighbour, border, x) <= passed)
    }
  }

  (strips, count, one) = (unswept.strips, unswept.count, T.of(1))
  edit words = unswept.words[..]
  for strip, leaving in neighbour.leaving {
    invariant every y in 0..count {
      every x in 0..64 * strips {
        passed = if step > 0 { y } else { count - 1 - y }
        padded(words, strips, x, y)
          == ((old unswept).pixel(x, y)
            and (x >= 64 * strip or entering(neighbour, border, x) <= passed))
      }
    }

    var covers = copy leaving
    for k in 0..64 { covers[k] = covers[k].less(one) }

    // Only those that go farther than the band's own add anything.
    if border.own.get(strip) is some(own) {
      for k in 0..64 {
        covers[k] = if covers[k] > own[k] { covers[k] } else { 0 }
      }
    }

    sweep_column(covers, strips, strip, count, step, edit words)
  }
}

// Clears what some covers sweep as they go down or up a strip.
inline fn sweep_column<T: Cover>(
  entering: [T; 64],
  strips: StripCount,
  strip: Int,
  count: Int,
  step: Int,
  edit words: [u64],
) {
  proved require (step == 1 or step == -1)
    and 0 <= strip < strips
    and 0 < count <= 8192
    and words.size == count * strips
  claim every y in 0..count {
    every x in 0..64 * strips {
      passed = if step > 0 { y } else { count - 1 - y }
      padded(words, strips, x, y)
        == (padded(old words, strips, x, y)
          and (x / 64 != strip or entering[x % 64].rows() <= passed))
    }
  }

  var covers = copy entering, i = if step > 0 { strip } else { (count - 1) * strips + strip }
  for done in 0..count {
    spec row = if step > 0 { done } else { count - 1 - done }

    invariant i == row * strips + strip
      and every k in 0..64 { covers[k].rows() == max(entering[k].rows() - done, 0) }
    invariant every y in 0..count {
      every x in 0..64 * strips {
        passed = if step > 0 { y } else { count - 1 - y }
        padded(words, strips, x, y)
          == (padded(old words, strips, x, y)
            and (x / 64 != strip or passed >= done or entering[x % 64].rows() <= passed))
      }
    }

    uncovered = masks.bitmask_x64(k => covers[k] == 0)
    if uncovered == u64.max_value() {
      prove every k in 0..64 { covers[k].rows() == 0 } by { prove has_bit(uncovered, k) }
      return
    }

    spec before = words
    words[i] &= uncovered
    prove are_cleared(before, words, covers, i)

    for k in 0..64 { covers[k] = covers[k].less(T.of(1)) }
    i = if step > 0 { i + strips } else { i - strips }
  }
}
