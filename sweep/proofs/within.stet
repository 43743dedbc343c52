// Why the covers that are counted within a band are those that terms/covers.stet defines.

part of sweep

// One band of a job. Its row y is the lettering's row `top + y`.
spec data Section { job: Job, top: Int, bottom: Int }

spec fn Section.of(job: Job, band: Int) -> Section {
  Section { job, top: job.lettering().top(band), bottom: job.lettering().bottom(band) }
}

spec fn Section.strips(self) -> Int { @job.lettering().width / 64 + 1 }
spec fn Section.width(self) -> Int { @job.lettering().width }
spec fn Section.count(self) -> Int { @bottom - @top }

// The rows where covers that go in this direction start, and where they leave the band.
spec fn Section.start(self, step: Int) -> Int {
  if step > 0 { 0 } else { @count() - 1 }
}

spec fn Section.end(self, step: Int) -> Int { @start(-step) }

spec fn Section.own(self, x: Int, y: Int) -> Int { @job.own_cover(x, @top + y) }

// A cover from the band's own centres.
spec fn Section.cover(self, x: Int, y: Int, step: Int) -> Int {
  @job.cover(x, @top + y, @top + @start(step), step)
}

spec fn Section.is_rim(self, x: Int, y: Int) -> Bool {
  @job.lettering().pixel(x, @top + y) and not @job.is_centre(x, @top + y)
}

spec fn Section.fits(self, rows: Rows) -> Bool {
  rows.strips == @strips() and rows.count == @count() and (rows.strips == 1 or rows.count <= 64)
}

spec fn Section.has_word(self, strip: Int, y: Int, i: Int) -> Bool {
  0 <= strip < @strips() and 0 <= y < @count() and i == y * @strips() + strip
}

spec fn Section.has_centres(self, words: [u64]) -> Bool {
  words.size == @count() * @strips()
    and 0 <= @top < @bottom <= @job.lettering().height
    and every y in 0..@count() {
      every x in 0..64 * @strips() {
        padded(words, @strips(), x, y) == @job.is_centre(x, @top + y)
      }
    }
}

spec fn Section.has_lettering(self, words: [u64]) -> Bool {
  every y in 0..@count() {
    every x in 0..64 * @strips() {
      padded(words, @strips(), x, y) == @job.lettering().pixel(x, @top + y)
    }
  }
}

// These two say nothing of the columns past the end of a row.
spec fn Section.are_own<T: Cover>(self, covers: [T; 64], strip: Int, y: Int) -> Bool {
  every k in 0..64 {
    64 * strip + k >= @width() or covers[k].rows() == @own(64 * strip + k, y)
  }
}

spec fn Section.are_covers<T: Cover>(self, covers: [T; 64], strip: Int, y: Int, step: Int) -> Bool {
  every k in 0..64 {
    64 * strip + k >= @width() or covers[k].rows() == @cover(64 * strip + k, y, step)
  }
}

spec fn are_of_centres<T: Cover>(covers: [T; 64], word: u64, full: Int) -> Bool {
  every k in 0..64 {
    covers[k].rows() == if has_bit(word, k) { full } else { 0 }
  }
}

// The pass along a row

// The nearest set bit before word i is `gap` bits from it, or else there's none within the limit.
spec fn is_gap_before(words: [u64], i: Int, gap: Int, limit: Int) -> Bool {
  0 <= gap <= limit
    and (gap == limit or bit_at(words, 64 * i - gap - 1))
    and every at in 64 * i - gap..64 * i { not bit_at(words, at) }
}

spec fn is_gap_after(words: [u64], i: Int, gap: Int, limit: Int) -> Bool {
  0 <= gap <= limit
    and (gap == limit or bit_at(words, 64 * i + 64 + gap))
    and every at in 64 * i + 64..64 * i + 64 + gap { not bit_at(words, at) }
}

proof fn word_has_ends(words: [u64], i: Int) {
  spec (leading, trailing) = (words[i].leading_zeros(), words[i].trailing_zeros())

  require 0 <= i < words.size

  claim is_gap_before(words, i + 1, leading, 64) and is_gap_after(words, i - 1, trailing, 64)
  claim (leading == 64) == (words[i] == 0) and (trailing == 64) == (words[i] == 0)
}

spec fn Cutter.has_gaps(self, words: [u64], gaps: [(u16, u16)]) -> Bool {
  T.is_small()
    or gaps.size == words.size and every i in 0..words.size {
      is_gap_before(words, i, gaps[i].0, @limit()) and is_gap_after(words, i, gaps[i].1, @limit())
    }
}

// The gaps from word i to the nearest centres among all the words, whichever rows they're in.
spec fn Cutter.gaps_across_rows(self, words: [u64], gaps: [(u16, u16)], i: Int) -> (Int, Int) {
  claim if @has_gaps(words, gaps) and 0 <= i < words.size {
    is_gap_before(words, i, result.0, @limit()) and is_gap_after(words, i, result.1, @limit())
  }

  if not T.is_small() {
    return if 0 <= i < gaps.size { (Int(gaps[i].0), Int(gaps[i].1)) } else { (0, 0) }
  }

  ((words.get(i - 1) else 0).leading_zeros(), (words.get(i + 1) else 0).trailing_zeros())
}

spec fn Cutter.is_for(self, section: Section, centres: [u64], gaps: [(u16, u16)]) -> Bool {
  @reach == section.job.reach and @has_gaps(centres, gaps) and section.has_centres(centres)
}

// A centre in the same row gives no more than the pixel's own cover.
proof fn Section.bounds_cover(self, centres: [u64], x: Int, y: Int, at: Int) {
  spec stride = 64 * @strips()

  require @has_centres(centres), 0 <= x < stride, 0 <= y < @count(), bit_at(centres, at)
  require stride * y <= at < stride * y + stride

  claim cover_at(@job.reach, stride * y + x - at) <= @own(x, y)

  @job.own_cover_is_longest(x, @top + y, at - stride * y)
}

// Nothing that `own_covers` tries is too long.
proof fn Section.bounds_covers(
  self,
  centres: [u64],
  strip: Int,
  y: Int,
  i: Int,
  before: Int,
  after: Int,
  limit: Int,
) {
  spec reach = @job.reach
  spec (left, right) =
    (gap_in_row(before, strip, limit), gap_in_row(after, @strips() - 1 - strip, limit))

  require @has_centres(centres), @has_word(strip, y, i), @job.radius() <= limit <= u16.max_value()
  require is_gap_before(centres, i, before, limit), is_gap_after(centres, i, after, limit)

  claim 0 <= i < centres.size
  claim every k in 0..64 { cover_at(reach, k + 1 + left) <= @own(64 * strip + k, y) } by {
    if left < limit {
      @bounds_cover(centres, 64 * strip + k, y, 64 * i - before - 1)
    }
  }

  claim every k in 0..64 { cover_at(reach, k - 64 - right) <= @own(64 * strip + k, y) } by {
    if right < limit {
      @bounds_cover(centres, 64 * strip + k, y, 64 * i + 64 + after)
    }
  }

  claim every j in 0..64 {
    every k in 0..64 {
      if has_bit(centres[i], j) { cover_at(reach, k - j) <= @own(64 * strip + k, y) }
    }
  } by {
    @bounds_cover(centres, 64 * strip + k, y, 64 * i + j)
  }
}

spec fn is_run_end(word: u64, k: Int) -> Bool {
  has_bit(word, k) and (k > 0 and not has_bit(word, k - 1) or k < 63 and not has_bit(word, k + 1))
}

// Pixel k's cover takes in the centres beside its word, its own, and the ends of runs before `end`.
spec fn has_raised(
  cover: Int,
  reach: u32,
  word: u64,
  k: Int,
  before: Int,
  after: Int,
  end: Int,
) -> Bool {
  cover >= cover_at(reach, k + 1 + before)
    and cover >= cover_at(reach, k - 64 - after)
    and (not has_bit(word, k) or cover >= cover_at(reach, 0))
    and every j in 0..end {
      if is_run_end(word, j) { cover >= cover_at(reach, k - j) }
    }
}

// A centre in the word covers no more than the end of its run does.
proof fn run_end_covers_more(
  cover: Int,
  reach: u32,
  word: u64,
  k: Int,
  before: Int,
  after: Int,
  j: Int,
) {
  require has_raised(cover, reach, word, k, before, after, 64), 0 <= k < 64, has_bit(word, j)
  decreases max(k - j, j - k)
  claim cover >= cover_at(reach, k - j)

  if j != k and not is_run_end(word, j) {
    next = if j < k { j + 1 } else { j - 1 }
    run_end_covers_more(cover, reach, word, k, before, after, next)
  }
}

proof fn Section.finds_best_centre(
  self,
  centres: [u64],
  strip: Int,
  y: Int,
  i: Int,
  before: Int,
  after: Int,
  limit: Int,
  k: Int,
  cover: Int,
) {
  spec (left, right) =
    (gap_in_row(before, strip, limit), gap_in_row(after, @strips() - 1 - strip, limit))

  require @has_centres(centres), @has_word(strip, y, i), 0 <= i < centres.size, 0 <= k < 64
  require is_gap_before(centres, i, before, limit), is_gap_after(centres, i, after, limit)
  require has_raised(cover, @job.reach, centres[i], k, left, right, 64)

  claim cover >= @own(64 * strip + k, y)

  u = @job.best_centre(64 * strip + k, @top + y)
  j = u - 64 * strip
  if @job.is_centre(u, @top + y) {
    prove padded(centres, @strips(), u, y)
    if j < 0 { nearer_covers_more(@job.reach, k + 1 + left, k - j) }
    if j >= 64 { nearer_covers_more(@job.reach, k - 64 - right, k - j) }
    if 0 <= j < 64 {
      run_end_covers_more(cover, @job.reach, centres[i], k, left, right, j)
    }
  }
}

// The rim

// Each word of the first `count` rows that isn't blank has its bit, where `clear_row` puts it.
spec fn flags_rim(used: [u64], words: [u64], strips: Int, count: Int) -> Bool {
  opaque

  strips > 0 and every i in 0..min(count * strips, words.size) {
    words[i] == 0 or bit_at(used, 64 * (i % strips) + i / strips)
  }
}

proof fn flags_row(
  used_before: [u64],
  used: [u64],
  words_before: [u64],
  words: [u64],
  strips: Int,
  y: Int,
) {
  spec (row, flags) = (y * strips, if strips == 1 { y / 64 } else { 0 })

  require flags_rim(used_before, words_before, strips, y), 0 <= y, strips == 1 or y < 64, strips > 0
  require used.size == used_before.size,
    flags + strips <= used.size,
    words.size == words_before.size,
    row + strips <= words.size
  require every i in 0..row { words[i] == words_before[i] }
  require every at in 0..used.size {
    used[at]
      == used_before[at]
        | if flags <= at < flags + strips and words[row + at - flags] != 0 {
          u64(1) << (y % 64)
        } else {
          0
        }
  }

  claim flags_rim(used, words, strips, y + 1)
}

spec fn Section.has_no_rim(self, strip: Int, y: Int) -> Bool {
  opaque

  every x in 64 * strip..64 * strip + 64 { not @is_rim(x, y) }
}

proof fn Section.leaves_rim(self, lettering: [u64], centres: [u64], rim: [u64]) {
  require @has_lettering(lettering),
    @has_centres(centres),
    lettering.size == centres.size,
    rim.size == centres.size
  require every i in 0..rim.size { rim[i] == lettering[i] & ~centres[i] }
  claim @is_swept_within(rim, 0)

  prove every at: Int {
    bit_at(rim, at) == (bit_at(lettering, at) and not bit_at(centres, at))
  }
}

proof fn Section.finds_rim(self, used: [u64], rim: [u64], strip: Int) {
  spec size = (@count() + 63) / 64

  require @is_swept_within(rim, 0), flags_rim(used, rim, @strips(), @count()), @count() > 0
  require 0 <= strip < @strips(), @strips() == 1 or @count() <= 64, used.size == @strips() * size

  claim 0 <= strip * size and strip * size + size <= used.size
  claim every y in 0..@count() {
    bit_at(used[strip * size..strip * size + size], y) or @has_no_rim(strip, y)
  } by {
    unfold flags_rim(used, rim, @strips(), @count())
    prove rim[y * @strips() + strip] == 0
  }
}

// A word with no rim has the covers of its centres.
proof fn Section.settles<T: Cover>(
  self,
  centres: [u64],
  covers: [T; 64],
  strip: Int,
  y: Int,
  step: Int,
) {
  require @has_centres(centres), 0 <= strip < @strips(), 0 <= y < @count(), step == 1 or step == -1
  require @has_no_rim(strip, y),
    are_of_centres(covers, centres[y * @strips() + strip], @job.radius() + 1)
  claim @are_own(covers, strip, y) and @are_covers(covers, strip, y, step)

  prove every k in 0..min(@width() - 64 * strip, 64) {
    covers[k].rows() == @own(64 * strip + k, y)
      and covers[k].rows() == @cover(64 * strip + k, y, step)
  } by {
    @job.settles(64 * strip + k, @top + y, @top + @start(step), step)
  }
}

// The pass down the columns

// The rim, less what's been counted. The strips before `strip` are done, and so are its rows before
// `from`. From there to `down` they've been counted downward, and from `up` to there upward too.
spec fn Section.is_left(self, x: Int, y: Int, strip: Int, from: Int, down: Int, up: Int) -> Bool {
  is_done = x < 64 * strip or x < 64 * strip + 64 and (y < from or up <= y < down)
  is_begun = is_done or x < 64 * strip + 64 and y < down
  @is_rim(x, y)
    and not (is_begun and @cover(x, y, 1) > 0)
    and not (is_done and @cover(x, y, -1) > 0)
}

spec fn Section.is_counted(self, words: [u64], strip: Int, from: Int, down: Int, up: Int) -> Bool {
  opaque

  claim if result { words.size == @count() * @strips() }

  words.size == @count() * @strips() and every y in 0..@count() {
    every x in 0..64 * @strips() {
      padded(words, @strips(), x, y) == @is_left(x, y, strip, from, down, up)
    }
  }
}

spec fn Section.is_swept_up_to(self, words: [u64], strip: Int, y: Int) -> Bool {
  @is_counted(words, strip, y, y, y)
}

spec fn Section.is_swept_within(self, words: [u64], strips: Int) -> Bool {
  @is_counted(words, strips, 0, 0, 0)
}

proof fn Section.ends_strip(self, words: [u64], strip: Int) {
  require @is_swept_up_to(words, strip, @count())
  claim @is_swept_within(words, strip + 1)
}

proof fn Section.skips_rows(self, words: [u64], strip: Int, from: Int, to: Int) {
  require @is_swept_up_to(words, strip, from),
    from <= to,
    every y in from..to { @has_no_rim(strip, y) }
  claim @is_swept_up_to(words, strip, to)
}

// Word i has lost the pixels that have a cover, and nothing else has changed.
spec fn are_cleared<T: Cover>(before: [u64], after: [u64], covers: [T; 64], i: Int) -> Bool {
  after.size == before.size and every at in 0..64 * after.size {
    bit_at(after, at) == (bit_at(before, at) and not (at / 64 == i and covers[at % 64].rows() > 0))
  }
}

proof fn Section.counts_down<T: Cover>(
  self,
  before: [u64],
  after: [u64],
  covers: [T; 64],
  strip: Int,
  from: Int,
  row: Int,
) {
  require @is_counted(before, strip, from, row, row), 0 <= strip < @strips(), 0 <= from <= row
  require @are_covers(covers, strip, row, 1),
    are_cleared(before, after, covers, row * @strips() + strip)
  claim @is_counted(after, strip, from, row + 1, row + 1)
}

proof fn Section.counts_up<T: Cover>(
  self,
  before: [u64],
  after: [u64],
  covers: [T; 64],
  strip: Int,
  from: Int,
  to: Int,
  row: Int,
) {
  require @is_counted(before, strip, from, to, row + 1),
    0 <= strip < @strips(),
    0 <= from <= row < to
  require @are_covers(covers, strip, row, -1),
    are_cleared(before, after, covers, row * @strips() + strip)
  claim @is_counted(after, strip, from, to, row)

  prove every y in 0..@count() {
    every x in 0..64 * @strips() {
      padded(after, @strips(), x, y) == @is_left(x, y, strip, from, to, row)
    }
  }
}

// The borders

// The border where covers in this direction leave is right for the strips before `end`. The rest
// have the covers of their centres.
spec fn Border.is_counted(self, section: Section, centres: [u64], end: Int, step: Int) -> Bool {
  y = section.end(step)
  @own.size == section.strips()
    and @leaving.size == section.strips()
    and every strip in 0..section.strips() {
      if strip < end {
        section.are_own(@own[strip], strip, y)
          and section.are_covers(@leaving[strip], strip, y, step)
      } else {
        @leaving[strip] == @own[strip]
          and are_of_centres(
            @own[strip],
            centres.get(y * section.strips() + strip) else 0,
            section.job.radius() + 1,
          )
      }
    }
}

proof fn Border.settles(self, section: Section, centres: [u64], strip: Int, step: Int) {
  require @is_counted(section, centres, strip, step),
    section.has_centres(centres),
    0 <= strip < section.strips(),
    step == 1 or step == -1
  claim if section.has_no_rim(strip, section.end(step)) {
    @is_counted(section, centres, strip + 1, step)
  }

  if section.has_no_rim(strip, section.end(step)) {
    section.settles(centres, @own[strip], strip, section.end(step), step)
  }
}
