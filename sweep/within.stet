// The sweep within one band, from that band's own centres.

part of sweep

// Clears what the band's own centres sweep.
simd fn sweep_band<T: Cover>(
  section: ProofOnly<Section>,
  centres: Rows,
  cutter: Cutter<T>,
  edit unswept: Rows,
) -> Borders<T> {
  proved require section.job.reach == cutter.reach
    and section.fits(centres)
    and section.fits(unswept)
  proved require section.has_centres(centres.words) and section.has_lettering(unswept.words)
  claim section.fits(unswept)
    and section.is_swept_within(unswept.words, section.strips())
    and result.are_of(section)

  words = centres.words[..]

  // A small cutter needs no list of gaps, since the next words show them.
  gaps = if T.is_small() { List<(u16, u16)>() } else { gaps_to_centres(words, cutter.radius) }
  sweep_strips(section, words, cutter, gaps, edit unswept)
}

// Returns for each word how many pixels lie between it and the nearest centre before it, and after
// it. It stops counting at the radius, where a centre is out of reach.
fn gaps_to_centres(words: [u64], radius: u16) -> List<(u16, u16)> {
  claim result.size == words.size
  claim every i in 0..words.size {
    is_gap_before(words, i, result[i].0, radius) and is_gap_after(words, i, result[i].1, radius)
  }

  var gaps = List.filled(words.size, (radius, radius)), gap = radius
  for i, word in words {
    invariant is_gap_before(words, i, gap, radius)
      and every done in 0..i { is_gap_before(words, done, gaps[done].0, radius) }

    gaps[i].0 = gap
    proof word_has_ends(words, i)
    gap = u16(min(if word == 0 { Int(gap) + 64 } else { word.leading_zeros() }, radius))
  }

  gap = radius
  for i, word in reverse words {
    invariant is_gap_after(words, i - 1, gap, radius)
      and every done in i..words.size { is_gap_after(words, done, gaps[done].1, radius) }

    gaps[i].1 = gap
    gap = u16(min(if word == 0 { Int(gap) + 64 } else { word.trailing_zeros() }, radius))
  }

  gaps
}

// Returns the gaps from word i to the nearest centres in its own row.
inline fn Cutter.gaps_around(
  self,
  words: [u64],
  gaps: [(u16, u16)],
  strips: StripCount,
  strip: Int,
  i: Int,
) -> (Int, Int) {
  spec across = @gaps_across_rows(words, gaps, i)
  spec limit = @limit()
  proved require @has_gaps(words, gaps) and 0 <= strip < strips
  proved require strip <= i and i - strip + strips <= words.size
  claim result.0 == gap_in_row(across.0, strip, limit)
    and result.1 == gap_in_row(across.1, strips - 1 - strip, limit)
  claim 0 <= result.0 <= limit and 0 <= result.1 <= limit

  if not T.is_small() {
    return (
      gap_in_row(gaps[i].0, strip, @limit()),
      gap_in_row(gaps[i].1, strips - 1 - strip, @limit()),
    )
  }

  before = if strip > 0 { words[i - 1] } else { 0 }
  after = if strip + 1 < strips { words[i + 1] } else { 0 }
  (before.leading_zeros(), after.trailing_zeros())
}

// The words run on from row to row, so a gap that crosses all those that are left in its row ends
// at a centre in another. That's the same as finding none within the limit.
inline fn gap_in_row(gap: Int, words_left: Size, limit: Int) -> Int {
  if gap < 64 * words_left { gap } else { limit }
}

// Clears the centres, which leaves the rim around them. Returns a bit for each of the rim's words
// that isn't blank, strip by strip, and in whole words for each strip.
inline fn clear_centres(centres: [u64], edit unswept: Rows) -> List<u64> {
  require centres.size == unswept.words.size

  // Only a band of one strip has more than 64 rows.
  proved require unswept.strips == 1 or unswept.count <= 64
  claim unswept.strips == old unswept.strips and unswept.count == old unswept.count
  claim every i in 0..centres.size { unswept.words[i] == (old unswept.words)[i] & ~centres[i] }
  claim result.size == unswept.strips * ((unswept.count + 63) / 64)
  claim flags_rim(result, unswept.words, unswept.strips, unswept.count)

  strips = unswept.strips
  var used = List.filled(strips * words_for(unswept.count), u64(0))
  edit words = unswept.words[..]
  spec given = words
  for y in 0..unswept.count {
    invariant every i in 0..centres.size {
      words[i] == if i < y * strips { given[i] & ~centres[i] } else { given[i] }
    }

    spec used_before = used
    spec words_before = words
    clear_row(
      centres.chunk(y, strips),
      y & 63,
      edit words.chunk(y, strips),
      edit used.chunk(y >> 6, strips),
    )
    proof flags_row(used_before, used, words_before, words, strips, y)
  }

  used
}

inline fn clear_row(centres: [u64], k: masks.Lane64, edit rim: [u64], edit flags: [u64]) {
  require rim.size == centres.size and flags.size == centres.size
  claim every strip in 0..rim.size {
    rim[strip] == (old rim)[strip] & ~centres[strip]
      and flags[strip] == (old flags)[strip] | if rim[strip] != 0 { u64(1) << k } else { 0 }
  }

  bit = u64(1) << k
  for strip in 0..centres.size {
    rim[strip] &= ~centres[strip]
    flags[strip] |= if rim[strip] != 0 { bit } else { 0 }
  }
}

// Only the rim's words need counting. In any other, each pixel is a centre or is clear, which
// settles its cover.
inline fn sweep_strips<T: Cover>(
  section: ProofOnly<Section>,
  centres: [u64],
  cutter: Cutter<T>,
  gaps: [(u16, u16)],
  edit unswept: Rows,
) -> Borders<T> {
  require centres.size == unswept.words.size
  proved require section.fits(unswept)
    and cutter.is_for(section, centres, gaps)
    and section.has_lettering(unswept.words)
  claim section.fits(unswept)
    and section.is_swept_within(unswept.words, section.strips())
    and result.are_of(section)

  (strips, count, full) = (unswept.strips, unswept.count, cutter.full())
  spec lettering = unswept.words
  used = clear_centres(centres, edit unswept)
  spec rim = unswept.words
  proof {
    section.leaves_rim(lettering, centres, rim)
    cover_has_ends(section.job.reach, 0)
  }

  var top = Border.of(centres[..strips], full), bottom = Border.of(centres.last_items(strips), full)
  var own = List<[T; 64]>.filled(count, [0; 64])
  edit words = unswept.words[..]
  for strip in 0..strips {
    invariant section.is_swept_within(words, strip) and own.size == count
    invariant top.is_counted(section, centres, strip, -1)
      and bottom.is_counted(section, centres, strip, 1)

    rows = used.chunk(strip, words_for(count))
    proof section.finds_rim(used, rim, strip)
    var from = find_bit(rows, true, 0, count)
    proof section.skips_rows(words, strip, 0, from)
    proof top.settles(section, centres, strip, -1)

    while from < count {
      invariant from == 0 or from == count or section.has_no_rim(strip, from - 1)
      invariant top.is_counted(section, centres, if from > 0 { strip + 1 } else { strip }, -1)
      invariant bottom.is_counted(
        section,
        centres,
        if from == count { strip + 1 } else { strip },
        1,
      )
      decreases count - from

      to = find_bit(rows, false, from + 1, count)
      (down, up) =
        sweep_run(section, centres, cutter, gaps, strips, strip, from, to, edit own, edit words)
      if to == count { bottom.set(section, centres, strip, 1, own[count - 1], down) }
      if from == 0 { top.set(section, centres, strip, -1, own[0], up) }
      from = find_bit(rows, true, to, count)
      proof section.skips_rows(words, strip, to, from)
    }

    proof section.ends_strip(words, strip)
  }

  Borders { top, bottom }
}

// Counts the covers down and then up the rows `from..to` of a strip, which have no rim beside them.
// It leaves their own covers in `own`, and returns those that get to the last row and to the first.
inline fn sweep_run<T: Cover>(
  section: ProofOnly<Section>,
  centres: [u64],
  cutter: Cutter<T>,
  gaps: [(u16, u16)],
  strips: StripCount,
  strip: Int,
  from: Int,
  to: Int,
  edit own: [[T; 64]],
  edit words: [u64],
) -> ([T; 64], [T; 64]) {
  proved require cutter.is_for(section, centres, gaps)
    and strips == section.strips()
    and own.size == section.count()
  proved require 0 <= strip < strips
    and 0 <= from < to <= own.size
    and section.is_swept_up_to(words, strip, from)
  proved require (from == 0 or section.has_no_rim(strip, from - 1))
    and (to == own.size or section.has_no_rim(strip, to))
  claim section.is_swept_up_to(words, strip, to)
  claim section.are_own(own[from], strip, from) and section.are_own(own[to - 1], strip, to - 1)
  claim section.are_covers(result.0, strip, to - 1, 1)
    and section.are_covers(result.1, strip, from, -1)

  full = cutter.full()
  var i = from * strips + strip
  var covers = covers_beside(
    section,
    centres,
    strip,
    from - 1,
    1,
    if from > 0 { centres[i - strips] } else { 0 },
    full,
  )
  for y in from..to {
    invariant i == y * strips + strip and section.are_covers(covers, strip, y - 1, 1)
    invariant section.is_counted(words, strip, from, y, y)
      and every v in from..y { section.are_own(own[v], strip, v) }

    row = own_covers(section, centres, cutter, gaps, strips, strip, y, i)
    own[y] = row
    count_on(section, strip, y, 1, row, edit covers)
    spec before = words
    clear_covered(covers, i, edit words)
    proof section.counts_down(before, words, covers, strip, from, y)
    i += strips
  }

  down = covers
  covers =
    covers_beside(section, centres, strip, to, -1, if to < own.size { centres[i] } else { 0 }, full)
  for y in reverse from..to {
    invariant i == y * strips + strip and section.are_covers(covers, strip, y, -1)

    i -= strips
    count_on(section, strip, y, -1, own[y], edit covers)
    spec before = words
    clear_covered(covers, i, edit words)
    proof section.counts_up(before, words, covers, strip, from, to, y)
  }

  (down, covers)
}

// Returns the covers in a row that has no rim in this strip, or is just outside the band.
inline fn covers_beside<T: Cover>(
  section: ProofOnly<Section>,
  centres: [u64],
  strip: Int,
  y: Int,
  step: Int,
  word: u64,
  full: T,
) -> [T; 64] {
  proved require section.has_centres(centres)
    and 0 <= strip < section.strips()
    and full.rows() == section.job.radius() + 1
  proved require step == 1 or step == -1
  proved require if 0 <= y < section.count() {
    section.has_no_rim(strip, y) and word == centres[y * section.strips() + strip]
  } else {
    word == 0 and y == section.start(step) - step
  }

  claim section.are_covers(result, strip, y, step)

  covers = of_centres(word, full)
  proof if 0 <= y < section.count() { section.settles(centres, covers, strip, y, step) }

  covers
}

// Returns the covers of word i from the centres in its row.
inline fn own_covers<T: Cover>(
  section: ProofOnly<Section>,
  centres: [u64],
  cutter: Cutter<T>,
  gaps: [(u16, u16)],
  strips: StripCount,
  strip: Int,
  y: Int,
  i: Int,
) -> [T; 64] {
  proved require cutter.is_for(section, centres, gaps) and section.has_word(strip, y, i)
  proved require strips == section.strips()
  claim section.are_own(result, strip, y)

  word = centres[i]
  (before, after) = cutter.gaps_around(centres, gaps, strips, strip, i)
  spec across = cutter.gaps_across_rows(centres, gaps, i)
  proof {
    section.bounds_covers(centres, strip, y, i, across.0, across.1, cutter.limit())
    cover_has_ends(section.job.reach, 0)
  }

  var row = of_centres(word, cutter.full())
  raise(edit row, cutter.covers_from(1 + before))
  raise(edit row, cutter.covers_from(-64 - after))
  var ends = run_ends(word)
  while ends != 0 {
    invariant is_rest_of(ends, run_ends(word))
    invariant every k in 0..64 {
      row[k].rows() <= section.own(64 * strip + k, y)
        and has_raised(
          row[k].rows(),
          section.job.reach,
          word,
          k,
          before,
          after,
          masks.first_set_bit(ends),
        )
    }

    decreases ends

    spec end = masks.first_set_bit(ends)
    prove has_bit(run_ends(word), end) and has_bit(word, end)
    raise(edit row, cutter.covers_from(-masks.first_set_bit(ends)))
    ends = masks.clear_first_set_bit(ends)
  }

  prove every k in 0..64 { row[k].rows() >= section.own(64 * strip + k, y) } by {
    section.finds_best_centre(
      centres,
      strip,
      y,
      i,
      across.0,
      across.1,
      cutter.limit(),
      k,
      row[k].rows(),
    )
  }

  row
}

// Returns the bits at either end of a run, apart from those that may go on in the next word.
inline fn run_ends(word: u64) -> u64 {
  claim every k in 0..64 { has_bit(result, k) == is_run_end(word, k) }

  word & ~(((word <<% 1) | 1) & ((word >> 1) | (1 << 63)))
}

// Moves the covers on to row y, whose own are `row`.
inline fn count_on<T: Cover>(
  section: ProofOnly<Section>,
  strip: Int,
  y: Int,
  step: Int,
  row: [T; 64],
  edit covers: [T; 64],
) {
  proved require (step == 1 or step == -1) and 0 <= y < section.count()
  proved require section.are_own(row, strip, y)
    and section.are_covers(covers, strip, y - step, step)
  claim section.are_covers(covers, strip, y, step)

  for k in 0..64 { covers[k] = max(covers[k].less(T.of(1)), row[k]) }
}

inline fn clear_covered<T: Cover>(covers: [T; 64], i: Int, edit words: [u64]) {
  proved require 0 <= i < words.size
  claim are_cleared(old words, words, covers, i)

  words[i] &= masks.bitmask_x64(k => covers[k] == 0)
}

// Returns the covers of a word that has no rim.
inline fn of_centres<T: Cover>(word: u64, full: T) -> [T; 64] {
  claim are_of_centres(result, word, full.rows())

  var covers: [T; 64] = [0; 64]
  for k in 0..64 {
    covers[k] = if is_bit_set(word, k) { full } else { 0 }
  }

  covers
}

inline fn raise<T: Cover>(edit covers: [T; 64], others: [T]) {
  require others.size >= 64
  claim every k in 0..64 { covers[k] == max((old covers)[k], others[k]) }

  for k in 0..64 { covers[k] = max(covers[k], others[k]) }
}
