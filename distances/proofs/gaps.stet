// What a gap means, and how far the column pass has got.

part of distances

// A row's one-way gaps follow from those of the next row in that direction.
proof fn gaps_count_on(bitmap: Bitmap, x: Int, y: Int, step: Int) {
  require step == 1 or step == -1
  claim every k in 0..64 {
    one_way_gap(bitmap, x + k, y, step)
      == if bitmap.pixel(x + k, y) {
        min(one_way_gap(bitmap, x + k, y + step, step) + 1, max_gap)
      } else {
        0
      }
  }
}

proof fn one_way_gap_is_a_run(bitmap: Bitmap, x: Int, y: Int, step: Int) {
  spec gap = one_way_gap(bitmap, x, y, step)

  require step == 1 or step == -1
  decreases if step > 0 { bitmap.height - y } else { y + 1 }

  claim gap == max_gap or not bitmap.pixel(x, if step > 0 { y + gap } else { y - gap })
  claim every v: Int {
    if (if step > 0 { y <= v < y + gap } else { y - gap < v <= y }) { bitmap.pixel(x, v) }
  }

  if bitmap.pixel(x, y) { one_way_gap_is_a_run(bitmap, x, y + step, step) }
}

// Unless it's cut off, a gap ends at a clear pixel.
internal proof fn gap_ends(bitmap: Bitmap, x: Int, y: Int) {
  spec gap = gap_at(bitmap, x, y)
  claim gap == max_gap or not bitmap.pixel(x, y - gap) or not bitmap.pixel(x, y + gap)

  one_way_gap_is_a_run(bitmap, x, y, -1)
  one_way_gap_is_a_run(bitmap, x, y, 1)
}

// No clear pixel of the column is nearer than its gap.
internal proof fn gap_is_least(bitmap: Bitmap, x: Int, y: Int, v: Int) {
  require not bitmap.pixel(x, v)
  claim gap_at(bitmap, x, y) <= max(v - y, y - v)

  one_way_gap_is_a_run(bitmap, x, y, -1)
  one_way_gap_is_a_run(bitmap, x, y, 1)
}

// A gap changes by at most 1 from row to row.
internal proof fn gap_changes_slowly(bitmap: Bitmap, x: Int, y: Int, v: Int) {
  spec gap = gap_at(bitmap, x, v)
  claim gap_at(bitmap, x, y) <= gap + max(v - y, y - v)

  gap_ends(bitmap, x, v)
  if not bitmap.pixel(x, v - gap) { gap_is_least(bitmap, x, y, v - gap) }
  if not bitmap.pixel(x, v + gap) { gap_is_least(bitmap, x, y, v + gap) }
}

proof fn Gaps.has_row(self, bitmap: Bitmap, top: Int, key: Int) {
  require @are_of(bitmap, top), 0 <= key < @keys
  claim is_gap_row(@row(key), bitmap, top + @y(key))

  unfold @are_of(bitmap, top)
}

spec fn has_above(seams: [Outside], bitmap: Bitmap, left: Int, at: Int) -> Bool {
  bands = bitmap.band_count()
  bands > 0
    and 0 <= at < seams.size
    and are_gaps(seams[at].above, bitmap, left + 64 * (at / bands), bitmap.top(at % bands) - 1, -1)
}

spec fn has_below(seams: [Outside], bitmap: Bitmap, left: Int, at: Int) -> Bool {
  bands = bitmap.band_count()
  bands > 0
    and 0 <= at < seams.size
    and are_gaps(seams[at].below, bitmap, left + 64 * (at / bands), bitmap.bottom(at % bands), 1)
}

// The shape of the values that `Gaps.new` is filling.
spec data Table { bitmap: Bitmap, top: Int, keys: Int, spacing: Int, last_row: Int, stride: Int }

spec fn Table.y(self, key: Int) -> Int { min(key * @spacing, @last_row) }

// Earlier strips are done. This one has its upward gaps for the keys before `upward`, and its whole
// gaps for those from `whole` on.
spec fn Table.value(self, strip: Int, upward: Int, whole: Int, key: Int, x: Int) -> Int {
  if key >= @keys or x >= 64 * strip + 64 { return 0 }
  if x < 64 * strip or key >= whole { return gap_at(@bitmap, x, @top + @y(key)) }
  if key < upward { one_way_gap(@bitmap, x, @top + @y(key), -1) } else { 0 }
}

spec fn Table.is_filled(self, values: [u16], strip: Int, upward: Int, whole: Int) -> Bool {
  opaque

  @stride > 0 and every at in 0..values.size {
    values[at] == @value(strip, upward, whole, at / @stride, at % @stride - margin)
  }
}

spec fn Table.has_part(self, values: [u16], strip: Int, key: Int) -> Bool {
  0 <= key < @keys
    and 0 <= strip
    and 64 * strip + 64 + margin <= @stride
    and values.size == @keys * @stride + margin
}

proof fn Table.fills_upward(self, before: [u16], after: [u16], strip: Int, key: Int) {
  spec start = key * @stride + margin + 64 * strip

  require @has_part(before, strip, key),
    after.size == before.size,
    @is_filled(before, strip, key, @keys)
  require every at in 0..after.size {
    after[at]
      == if start <= at < start + 64 {
        one_way_gap(@bitmap, 64 * strip + at - start, @top + @y(key), -1)
      } else {
        before[at]
      }
  }

  claim @is_filled(after, strip, key + 1, @keys)
}

proof fn Table.fills_downward(self, before: [u16], after: [u16], strip: Int, key: Int) {
  spec start = key * @stride + margin + 64 * strip

  require @has_part(before, strip, key),
    after.size == before.size,
    @is_filled(before, strip, @keys, key + 1)
  require every at in 0..after.size {
    after[at]
      == if start <= at < start + 64 {
        min(Int(before[at]), one_way_gap(@bitmap, 64 * strip + at - start, @top + @y(key), 1))
      } else {
        before[at]
      }
  }

  claim @is_filled(after, strip, @keys, key)
}

proof fn Table.has_row(self, values: [u16], key: Int) {
  spec strips = strip_count(@bitmap.width)

  require 0 <= key < @keys, @stride == 64 * strips + margin, values.size == @keys * @stride + margin
  require @is_filled(values, strips, 0, @keys)

  claim key * @stride + @stride + margin <= values.size
  claim is_gap_row(values[key * @stride..][..@stride + margin], @bitmap, @top + @y(key))
}
