// The hand-over between bands. Each notes the covers that leave by its first and last rows, and
// its neighbours go on counting them down.

part of sweep

// The covers on a band's first or last row, for each strip. `own` come from that row's centres, and
// `leaving` from any that can reach past it. A band that has no centres has neither.
type Border<T: Cover> { own: List<[T; 64]> = [], leaving: List<[T; 64]> = [] }
type Borders<T: Cover> { top: Border<T> = Border {}, bottom: Border<T> = Border {} }

inline fn Border.of(centres: [u64], full: T) -> Border<T> {
  claim result.own.size == centres.size and result.leaving == result.own
  claim every strip in 0..centres.size {
    are_of_centres(result.own[strip], centres[strip], full.rows())
  }

  own = centres.map(word => of_centres(word, full))
  Border { own, leaving: own }
}

inline fn Border.set(
  edit self,
  section: ProofOnly<Section>,
  centres: [u64],
  strip: Int,
  step: Int,
  own: [T; 64],
  leaving: [T; 64],
) {
  proved require @is_counted(section, centres, strip, step) and 0 <= strip < section.strips()
  proved require section.are_own(own, strip, section.end(step))
    and section.are_covers(leaving, strip, section.end(step), step)
  claim @is_counted(section, centres, strip + 1, step)

  (@own[strip], @leaving[strip]) = (own, leaving)
}

// Hands on the covers that go right across a band of this many rows.
fn carry_across<T: Cover>(job: ProofOnly<Job>, rows: T, edit borders: [Borders<T>]) {
  proved require rows.rows() == job.lettering().full_rows()
    and borders.size == job.lettering().band_count()
  proved require every band in 0..borders.size { borders[band].are_of(Section.of(job, band)) }
  claim are_carried(job, borders)

  last = borders.size - 1
  if last < 0 { return }

  for band in 1..last {
    invariant every i in 0..borders.size {
      if i < band {
        borders[i].bottom.is_carried(job, i, 1)
      } else {
        identical(borders[i].bottom, (old borders)[i].bottom)
      }
    }

    carry(job, band, 1, borders[band - 1].bottom, rows, edit borders[band].bottom)
  }

  spec halfway = borders
  for band in reverse 1..last {
    invariant every i in 0..borders.size { identical(borders[i].bottom, halfway[i].bottom) }
    invariant every i in 0..borders.size {
      if i >= band {
        borders[i].top.is_carried(job, i, -1)
      } else {
        identical(borders[i].top, (old borders)[i].top)
      }
    }

    carry(job, band, -1, borders[band + 1].top, rows, edit borders[band].top)
  }
}

simd fn carry<T: Cover>(
  job: ProofOnly<Job>,
  band: Int,
  step: Int,
  from: Border<T>,
  rows: T,
  edit to: Border<T>,
) {
  proved require (step == 1 or step == -1)
    and 0 < band < job.lettering().band_count() - 1
    and rows.rows() == job.lettering().full_rows()
  proved require from.is_carried(job, band - step, step) and to.is_of(Section.of(job, band), step)
  claim to.is_carried(job, band, step)

  to.leaving.grow_to(from.leaving.size, [0; 64])
  spec grown = to.leaving
  edit leaving = to.leaving[..]
  for strip, covers in from.leaving {
    invariant every x in 0..64 * leaving.size {
      cover_in(leaving, x)
        == if x < 64 * strip {
          max(cover_in(grown, x), cover_in(from.leaving, x) - rows.rows())
        } else {
          cover_in(grown, x)
        }
    }

    var carried = copy leaving[strip]
    for k in 0..64 { carried[k] = max(carried[k], covers[k].less(rows)) }

    leaving[strip] = carried
  }

  prove every x in 0..job.lettering().width {
    hands_on(job, band, step, x, cover_in(to.leaving, x))
  } by {
    crosses_band(job, band, step, x)
  }
}

// Clears what's swept by the covers that leave a neighbour's border. They go down from the band's
// top border if `step` is 1, and up from its bottom one if it's -1.
simd fn sweep_from<T: Cover>(
  neighbour: Border<T>,
  border: Border<T>,
  step: Int,
  edit unswept: Rows,
) {
  proved require (step == 1 or step == -1) and neighbour.leaving.size <= unswept.strips
  claim unswept.strips == old unswept.strips and unswept.count == old unswept.count
  claim every y in 0..unswept.count {
    every x in 0..64 * unswept.strips {
      passed = if step > 0 { y } else { unswept.count - 1 - y }
      unswept.pixel(x, y)
        == ((old unswept).pixel(x, y) and entering(neighbour, border, x) <= passed)
    }
  }

  (strips, count, one) = (unswept.strips, unswept.count, T.of(1))
  edit words = unswept.words[..]
  for strip, leaving in neighbour.leaving {
    invariant every y in 0..count {
      every x in 0..64 * strips {
        passed = if step > 0 { y } else { count - 1 - y }
        padded(words, strips, x, y)
          == ((old unswept).pixel(x, y)
            and (x >= 64 * strip or entering(neighbour, border, x) <= passed))
      }
    }

    var covers = copy leaving
    for k in 0..64 { covers[k] = covers[k].less(one) }

    // Only those that go farther than the band's own add anything.
    if border.own.get(strip) is some(own) {
      for k in 0..64 {
        covers[k] = if covers[k] > own[k] { covers[k] } else { 0 }
      }
    }

    sweep_column(covers, strips, strip, count, step, edit words)
  }
}

// Clears what some covers sweep as they go down or up a strip.
inline fn sweep_column<T: Cover>(
  entering: [T; 64],
  strips: StripCount,
  strip: Int,
  count: Int,
  step: Int,
  edit words: [u64],
) {
  proved require (step == 1 or step == -1)
    and 0 <= strip < strips
    and 0 < count <= 8192
    and words.size == count * strips
  claim every y in 0..count {
    every x in 0..64 * strips {
      passed = if step > 0 { y } else { count - 1 - y }
      padded(words, strips, x, y)
        == (padded(old words, strips, x, y)
          and (x / 64 != strip or entering[x % 64].rows() <= passed))
    }
  }

  var covers = copy entering, i = if step > 0 { strip } else { (count - 1) * strips + strip }
  for done in 0..count {
    spec row = if step > 0 { done } else { count - 1 - done }

    invariant i == row * strips + strip
      and every k in 0..64 { covers[k].rows() == max(entering[k].rows() - done, 0) }
    invariant every y in 0..count {
      every x in 0..64 * strips {
        passed = if step > 0 { y } else { count - 1 - y }
        padded(words, strips, x, y)
          == (padded(old words, strips, x, y)
            and (x / 64 != strip or passed >= done or entering[x % 64].rows() <= passed))
      }
    }

    uncovered = masks.bitmask_x64(k => covers[k] == 0)
    if uncovered == u64.max_value() {
      prove every k in 0..64 { covers[k].rows() == 0 } by { prove has_bit(uncovered, k) }
      return
    }

    spec before = words
    words[i] &= uncovered
    prove are_cleared(before, words, covers, i)

    for k in 0..64 { covers[k] = covers[k].less(T.of(1)) }
    i = if step > 0 { i + strips } else { i - strips }
  }
}
