// The second transform, which is measured from a cutter's centres and finds what it misses.
//
// It only has to tell whether each distance is within the cutter's reach, which makes both passes
// simpler. The pass along a row finds the nearest centre, and from its offset the pixel's cover: in
// how many rows, from this one up or down, that centre's parabola stays within reach. The pass down
// the columns counts covers down to 0, once in each direction, for 64 columns side by side.
//
// A centre's disc has no clear pixel of the bitmap in it, and that saves work, since a cover ends
// by itself before it gets to one. On an open plate a disc may hang over the end of a row. The
// covers of the columns there are never used, so they needn't be right.
//
// This file drives the sweep, a band on each core. table.stet has a cutter's covers, within.stet
// sweeps a band from its own centres, and borders.stet hands covers on from band to band.

import masks
import parallel
import ./bitmap {
  Band, Bitmap, Rows, StripCount, band_has_rows, bit_at, find_bit, is_bit_set, is_rest_of, padded,
  stowed, stowed_size, words_for,
}
import ./distances { Distances, max_distance }
import ./terms/covers { Job, can_skip, cover_at, cover_has_ends, nearer_covers_more, rows_past }

part sweep/table, sweep/within, sweep/borders
part sweep/proofs/borders, sweep/proofs/within

internal data Outcome { centres: Bitmap, swept: Bitmap, missed: Bitmap }

internal spec fn Outcome.is_of(self, job: Job) -> Bool {
  (width, height) = (job.lettering().width, job.lettering().height)
  @centres.width == width
    and @swept.width == width
    and @missed.width == width
    and @centres.height == height
    and @swept.height == height
    and @missed.height == height
    and every y in 0..height {
      every x in 0..width {
        @centres.pixel(x, y) == job.is_centre(x, y)
          and @swept.pixel(x, y) == job.is_swept(x, y)
          and @missed.pixel(x, y) == job.is_missed(x, y)
      }
    }
}

// Tries a cutter that covers the pixels within a squared distance of `reach` from its centre. It
// leaves out the centres that are in `skipped`.
internal fn cut(lettering: Bitmap, distances: Distances, reach: u32, skipped: Bitmap?) -> Outcome {
  require reach < max_distance * max_distance
  proved require lettering.is_in_bits()
    and distances.are_of(lettering)
    and can_skip(lettering, skipped)
  claim result.is_of(Job { workpiece: distances.workpiece(lettering), reach, skipped })

  if reach.isqrt() <= max_small_radius {
    cut_with(lettering, distances, Cutter<u8>.new(reach), skipped)
  } else {
    cut_with(lettering, distances, Cutter<u16>.new(reach), skipped)
  }
}

// Each band first sweeps from its own centres, and then from the covers that leave its neighbours.
fn cut_with<T: Cover>(
  lettering: Bitmap,
  distances: Distances,
  cutter: Cutter<T>,
  skipped: Bitmap?,
) -> Outcome {
  spec job = Job { workpiece: distances.workpiece(lettering), reach: cutter.reach, skipped }
  proved require lettering.is_in_bits()
    and distances.are_of(lettering)
    and can_skip(lettering, skipped)
  claim result.is_of(job)

  count = lettering.band_count()
  var centres = List.filled(count, Band.blank), borders = List.filled(count, Borders<T> {})
  var unswept = List.filled(count, List<u64>())
  parallel.each_index(count, band => {
    invariant every done in 0..band { are_centres(job, done, centres[done]) }
    invariant every done in 0..band { borders[done].are_of(Section.of(job, done)) }
    invariant every done in 0..band { is_stowed(job, done, unswept[done]) }

    (centres[band], borders[band], unswept[band]) =
      start_band(lettering, distances, cutter, skipped, band)
  })

  if cutter.radius > lettering.band_rows() {
    carry_across(proof_only(job), T.of(lettering.band_rows()), edit borders)
  } else {
    proof need_no_carrying(job, borders)
  }

  (swept, missed) = finish_bands(proof_only(job), lettering, borders, unswept)
  prove every band in 0..count { lettering.fits(band, centres[band]) } by {
    unfold are_centres(job, band, centres[band])
  }

  prove every band in 0..count {
    lettering.fits(band, swept[band]) and lettering.fits(band, missed[band])
  } by {
    unfold is_finished(job, band, swept[band], missed[band])
  }

  spec (all_centres, all_swept, all_missed) = (centres, swept, missed)
  outcome = Outcome {
    centres: lettering.with_bands(centres),
    swept: lettering.with_bands(swept),
    missed: lettering.with_bands(missed),
  }

  prove every y in 0..lettering.height {
    every x in 0..lettering.width {
      outcome.centres.pixel(x, y) == job.is_centre(x, y)
        and outcome.swept.pixel(x, y) == job.is_swept(x, y)
        and outcome.missed.pixel(x, y) == job.is_missed(x, y)
    }
  } by {
    band = lettering.band_of(y)
    unfold are_centres(job, band, all_centres[band])
    unfold is_finished(job, band, all_swept[band], all_missed[band])
  }

  outcome
}

// Returns a band's centres, the covers on its borders, and the lettering that's still unswept.
fn start_band<T: Cover>(
  lettering: Bitmap,
  distances: Distances,
  cutter: Cutter<T>,
  skipped: Bitmap?,
  band: Int,
) -> (Band, Borders<T>, List<u64>) {
  spec job = Job { workpiece: distances.workpiece(lettering), reach: cutter.reach, skipped }
  spec section = Section.of(job, band)
  require 0 <= band < lettering.band_count()
  proved require lettering.is_in_bits()
    and distances.are_of(lettering)
    and can_skip(lettering, skipped)
  claim are_centres(job, band, result.0)
    and result.1.are_of(section)
    and is_stowed(job, band, result.2)

  var borders = Borders<T> {}
  proof band_has_rows(lettering, band)
  if lettering.band(band) is :blank {
    proof section.has_no_covers()
    return (:blank, borders, [])
  }

  var centres = distances.farther_than(proof_only(lettering), band, cutter.reach)
  var rows = Rows.new(lettering, band)
  if skipped is some(bitmap) {
    centres = centres.without(bitmap.band(band), lettering.width, rows.count)
  }

  if centres is :bits(words) {
    borders = sweep_band(
      proof_only(section),
      Rows.unpack(words, lettering.width, rows.count),
      cutter,
      edit rows,
    )
  } else {
    proof section.has_no_covers()
  }

  proof unfold section.is_counted(rows.words, section.strips(), 0, 0, 0)
  (centres, borders, rows.stow(lettering.width))
}

// Returns what's swept in each band, and what's missed.
fn finish_bands<T: Cover>(
  job: ProofOnly<Job>,
  lettering: Bitmap,
  borders: [Borders<T>],
  take unswept: List<List<u64>>,
) -> (List<Band>, List<Band>) {
  proved require identical(job.lettering(), lettering)
  proved require are_carried(job, borders) and unswept.size == lettering.band_count()
  proved require every band in 0..unswept.size { is_stowed(job, band, unswept[band]) }
  claim result.0.size == lettering.band_count() and result.1.size == lettering.band_count()
  claim every band in 0..lettering.band_count() {
    is_finished(job, band, result.0[band], result.1[band])
  }

  count = lettering.band_count()
  var swept = List.filled(count, Band.blank), missed = List.filled(count, Band.blank)
  parallel.each_index(count, band => {
    invariant every done in 0..band { is_finished(job, done, swept[done], missed[done]) }

    (swept[band], missed[band]) = finish_band(job, lettering, borders, band, unswept[band].take())
  })

  (swept, missed)
}

fn finish_band<T: Cover>(
  job: ProofOnly<Job>,
  lettering: Bitmap,
  borders: [Borders<T>],
  band: Int,
  take unswept: List<u64>,
) -> (Band, Band) {
  spec section = Section.of(job, band)
  require 0 <= band < lettering.band_count()
  proved require identical(job.lettering(), lettering)
  proved require are_carried(job, borders) and is_stowed(job, band, unswept)
  claim is_finished(job, band, result.0, result.1)

  proof sweeps_only_lettering(job)

  if lettering.band(band) is :blank { return (:blank, :blank) }

  width = lettering.width
  var rows = Rows.unstow(unswept, width, lettering.rows_in(band))
  (top, bottom) = (borders[band].top, borders[band].bottom)
  if band > 0 { sweep_from(borders[band - 1].bottom, top, 1, edit rows) }
  if band + 1 < borders.size { sweep_from(borders[band + 1].top, bottom, -1, edit rows) }
  prove every y in 0..rows.count {
    every x in 0..64 * rows.strips { rows.pixel(x, y) == job.is_missed(x, section.top + y) }
  } by {
    is_swept_in_three_ways(job, borders, band, x, y)
  }

  missed = rows.to_band(width)
  (lettering.band(band).without(missed, width, rows.count), missed)
}
