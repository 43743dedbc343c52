// Why the covers that bands hand to each other finish the sweep.

part of sweep

// The cover of column x in a border's list, which may be empty.
spec fn cover_in<T: Cover>(covers: [[T; 64]], x: Int) -> Int {
  if 0 <= x < 64 * covers.size { covers[x / 64][x % 64].rows() } else { 0 }
}

// The border is the one where covers in this direction leave the band.
spec fn Border.has_own(self, section: Section, step: Int) -> Bool {
  @leaving.size <= section.strips()
    and every x in 0..section.width() { cover_in(@own, x) == section.own(x, section.end(step)) }
}

spec fn Border.is_of(self, section: Section, step: Int) -> Bool {
  @has_own(section, step) and every x in 0..section.width() {
    cover_in(@leaving, x) == section.cover(x, section.end(step), step)
  }
}

spec fn Borders.are_of(self, section: Section) -> Bool {
  @top.is_of(section, -1) and @bottom.is_of(section, 1)
}

proof fn Section.has_no_covers(self) {
  require @count() > 0,
    every y in @top..@bottom {
      every x in 0..@job.lettering().width { not @job.is_centre(x, y) }
    }

  claim every y in 0..@count() {
    every x in 0..64 * @strips() {
      @own(x, y) == 0 and @cover(x, y, 1) == 0 and @cover(x, y, -1) == 0
    }
  } by {
    @job.cover_lasts(x, @top + y, @top, 1, @top + y)
    if @cover(x, y, 1) > 0 { @job.cover_has_centre(x, @top + y, @top, 1) }
  }
}

spec fn are_centres(job: Job, band: Int, centres: Band) -> Bool {
  opaque

  job.lettering().fits(band, centres)
    and every y in job.lettering().top(band)..job.lettering().bottom(band) {
      every x in 0..job.lettering().width {
        centres.pixel(job.lettering().width, x, y - job.lettering().top(band))
          == job.is_centre(x, y)
      }
    }
}

// The words are what the band's own centres leave, unless the band is blank.
spec fn is_stowed(job: Job, band: Int, words: [u64]) -> Bool {
  opaque

  (section, width) = (Section.of(job, band), job.lettering().width)
  job.lettering().is_blank(band)
    or words.size == stowed_size(width, section.count()) and every y in 0..section.count() {
      every x in 0..64 * section.strips() {
        stowed(words, width, x, y) == section.is_left(x, y, section.strips(), 0, 0, 0)
      }
    }
}

spec fn is_finished(job: Job, band: Int, swept: Band, missed: Band) -> Bool {
  opaque

  (top, width) = (job.lettering().top(band), job.lettering().width)
  job.lettering().fits(band, swept)
    and job.lettering().fits(band, missed)
    and every y in top..job.lettering().bottom(band) {
      every x in 0..width {
        swept.pixel(width, x, y - top) == job.is_swept(x, y)
          and missed.pixel(width, x, y - top) == job.is_missed(x, y)
      }
    }
}

proof fn sweeps_only_lettering(job: Job) {
  claim every y in 0..job.lettering().height {
    every x in 0..job.lettering().width { job.lettering().pixel(x, y) or not job.is_swept(x, y) }
  } by {
    job.covers_sweep(x, y)
  }
}

// The cover that leaves a band, from all the centres in it and behind it.
spec fn leaving_cover(job: Job, band: Int, step: Int, x: Int) -> Int {
  section = Section.of(job, band)
  job.cover(
    x,
    section.top + section.end(step),
    if step > 0 { 0 } else { job.lettering().height - 1 },
    step,
  )
}

// A cover of 1 ends on the border's row, so to the next band it's the same as none.
spec fn hands_on(job: Job, band: Int, step: Int, x: Int, cover: Int) -> Bool {
  max(cover, 1) == max(leaving_cover(job, band, step, x), 1)
}

spec fn Border.is_carried(self, job: Job, band: Int, step: Int) -> Bool {
  @has_own(Section.of(job, band), step)
    and every x in 0..job.lettering().width { hands_on(job, band, step, x, cover_in(@leaving, x)) }
}

// Each border that faces another band hands on all that it should.
spec fn are_carried<T: Cover>(job: Job, borders: [Borders<T>]) -> Bool {
  opaque

  borders.size == job.lettering().band_count() and every band in 0..borders.size {
    (band == 0 or borders[band].top.is_carried(job, band, -1))
      and (band + 1 == borders.size or borders[band].bottom.is_carried(job, band, 1))
  }
}

// A cover in a band is from its own centres, or is what's left of one that came in.
proof fn enters_band(job: Job, band: Int, step: Int, x: Int, y: Int) {
  spec section = Section.of(job, band)
  spec came_in = if 0 <= band - step < job.lettering().band_count() {
    leaving_cover(job, band - step, step, x)
  } else {
    0
  }

  spec start = if step > 0 { 0 } else { job.lettering().height - 1 }

  require step == 1 or step == -1,
    0 <= band < job.lettering().band_count(),
    0 <= y < section.count()

  claim job.cover(x, section.top + y, start, step)
    == max(section.cover(x, y, step), came_in - rows_past(y, section.start(step), step) - 1)

  band_has_rows(job.lettering(), band + 1)
  job.cover_splits(x, section.top + y, start, section.top + section.start(step), step)
}

proof fn crosses_band(job: Job, band: Int, step: Int, x: Int) {
  spec section = Section.of(job, band)

  require step == 1 or step == -1, 0 < band < job.lettering().band_count() - 1

  claim leaving_cover(job, band, step, x) == max(
    section.cover(x, section.end(step), step),
    leaving_cover(job, band - step, step, x) - job.lettering().full_rows(),
  )

  band_has_rows(job.lettering(), band + 1)
  enters_band(job, band, step, x, section.end(step))
}

// Nothing crosses a band that has none behind it, or that's at least as tall as the radius.
proof fn Border.needs_no_carrying(self, job: Job, band: Int, step: Int) {
  spec (section, count) = (Section.of(job, band), job.lettering().band_count())

  require step == 1 or step == -1, 0 <= band < count, @is_of(section, step)
  require not (0 <= band - step < count)
    or 0 < band < count - 1 and job.radius() <= job.lettering().full_rows()

  claim @is_carried(job, band, step)

  prove every x in 0..section.width() { hands_on(job, band, step, x, cover_in(@leaving, x)) } by {
    if 0 <= band - step < count {
      crosses_band(job, band, step, x)
    } else {
      enters_band(job, band, step, x, section.end(step))
    }
  }
}

proof fn need_no_carrying<T: Cover>(job: Job, borders: [Borders<T>]) {
  require job.radius() <= job.lettering().full_rows(), borders.size == job.lettering().band_count()
  require every band in 0..borders.size { borders[band].are_of(Section.of(job, band)) }
  claim are_carried(job, borders)

  prove every band in 1..borders.size { borders[band].top.is_carried(job, band, -1) } by {
    borders[band].top.needs_no_carrying(job, band, -1)
  }
}

// The cover that comes in from a neighbour, if it's longer than the border row's own.
spec fn entering<T: Cover>(neighbour: Border<T>, border: Border<T>, x: Int) -> Int {
  cover = cover_in(neighbour.leaving, x) - 1
  if cover > cover_in(border.own, x) { cover } else { 0 }
}

// A pixel is swept from its own band, from those above or from those below.
proof fn is_swept_in_three_ways<T: Cover>(
  job: Job,
  borders: [Borders<T>],
  band: Int,
  x: Int,
  y: Int,
) {
  spec section = Section.of(job, band)

  require are_carried(job, borders),
    0 <= band < borders.size,
    0 <= x < 64 * section.strips(),
    0 <= y < section.count()

  claim job.is_missed(x, section.top + y)
    == (section.is_left(x, y, section.strips(), 0, 0, 0)
      and (band == 0 or entering(borders[band - 1].bottom, borders[band].top, x) <= y)
      and (band + 1 == borders.size
        or entering(borders[band + 1].top, borders[band].bottom, x) <= section.count() - 1 - y))

  unfold are_carried(job, borders)
  job.covers_sweep(x, section.top + y)
  enters_band(job, band, 1, x, y)
  enters_band(job, band, -1, x, y)
  job.cover_lasts(x, section.top + y, section.top, 1, section.top)
  job.cover_lasts(x, section.top + y, section.bottom - 1, -1, section.bottom - 1)
  if job.is_centre(x, section.top + y) { job.settles(x, section.top + y, section.top, 1) }
  if band > 0 and x < section.width() {
    prove hands_on(job, band - 1, 1, x, cover_in(borders[band - 1].bottom.leaving, x))
    prove cover_in(borders[band].top.own, x) == section.own(x, 0)
  }

  if band + 1 < borders.size and x < section.width() {
    prove cover_in(borders[band].bottom.own, x) == section.own(x, section.count() - 1)
  }
}
