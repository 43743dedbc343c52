// Shows an engraver what a round cutter would leave uncut in a bitmap of lettering.
//
// A set pixel is lettering, which should be cut away. Every other pixel has to stay, and so does
// everything outside the bitmap. A pixel counts as the point at its middle.

pub module

import ./bitmap
import ./transform

pub type Bitmap = bitmap.Bitmap
pub type Side = bitmap.Side
pub type BadSize = bitmap.BadSize
pub type BadPicture = bitmap.BadPicture

// Lettering whose distances have been measured. They serve for any number of cutters.
pub type Plate { pub readonly lettering: Bitmap, distances: List<u32> }
  where distances.size == lettering.width * lettering.height

pub fn Plate.new(take lettering: Bitmap) -> Plate {
  distances = transform.distances_to_clear(lettering)
  Plate { lettering, distances }
}

// Returns the squared distance in pixels from (x, y) to the nearest material that has to stay. It's
// 0 on such material, which includes everything outside the bitmap.
pub fn Plate.squared_distance(self, x: Int, y: Int) -> Int {
  if @lettering.is_inside(x, y) { @distances[y * @lettering.width + x] } else { 0 }
}

// Returns every pixel's squared distance. That of (x, y) is at `y * width + x`.
pub fn Plate.squared_distances(self) -> [u32] { @distances }
