// Shows an engraver what a round cutter would leave uncut in a bitmap of lettering.

pub module

import ./bitmap

pub type Side = bitmap.Side

pub type Bitmap = bitmap.Bitmap
pub type BadSize = bitmap.BadSize
pub type BadPicture = bitmap.BadPicture
