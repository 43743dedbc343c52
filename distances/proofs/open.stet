// Why the rows that a scan stores add up to the distances of an open plate.

part of distances

proof fn fills_unbounded(bitmap: Bitmap, all: [u32]) {
  require Workpiece.open(bitmap).keeps_nothing()
  require every at in 0..all.size {
    all[at] == if at < bitmap.width * bitmap.height { unbounded } else { 0 }
  }

  claim every at in 0..all.size { all[at] == distance_of(Workpiece.open(bitmap), 0, at) }
}

// The rows before `end` have their distances, and none is too far. The rest are still 0.
spec fn is_scanned(bitmap: Bitmap, all: [u32], end: Int) -> Bool {
  opaque

  (every at in 0..all.size {
    all[at] == if at < end * bitmap.width { distance_of(Workpiece.open(bitmap), 0, at) } else { 0 }
  })
    and every y in 0..end {
      every x in 0..bitmap.width { is_near_kept(bitmap, x, y) }
    }
}

proof fn skips_rows(bitmap: Bitmap, all: [u32], from: Int, to: Int) {
  require is_scanned(bitmap, all, from), 0 <= from <= to <= bitmap.height
  require every y in from..to {
    every x in 0..bitmap.width { not bitmap.pixel(x, y) }
  }

  claim is_scanned(bitmap, all, to)
}

proof fn ends_row(bitmap: Bitmap, before: [u32], after: [u32], y: Int) {
  spec start = y * bitmap.width

  require is_scanned(bitmap, before, y), after.size == before.size, 0 <= y
  require every x in 0..bitmap.width { is_near_kept(bitmap, x, y) }
  require every at in 0..after.size {
    after[at]
      == if start <= at < start + bitmap.width {
        Workpiece.open(bitmap).distance(at - start, y)
      } else {
        before[at]
      }
  }

  claim is_scanned(bitmap, after, y + 1)
}

proof fn ends_scan(bitmap: Bitmap, all: [u32]) {
  require is_scanned(bitmap, all, bitmap.height)
  claim can_open(bitmap)
    and every at in 0..all.size { all[at] == distance_of(Workpiece.open(bitmap), 0, at) }
}
