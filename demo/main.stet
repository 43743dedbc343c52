// Tries four cutters on a sign. It prints what each would miss, and draws that in red in oak.svg.

import cutter { Bitmap, Cut, Plate }
import io
import markup
import ./lettering

const pixels_per_mm = 5
const diameters_mm = [2, 4, 6, 10]

// Returns an SVG path with a rectangle for each run of set pixels.
fn outline(bitmap: Bitmap) -> Text {
  var path = ""
  for y in 0..bitmap.height {
    bitmap.each_run(y, (from, to) => path.add("M{from} {y}H{to}v1H{from}z"))
  }

  path
}

fn panel(cut: Cut, caption: Str, left: Int, top: Int) -> Html {
  """
    <g transform="translate({left} {top})" shape-rendering="crispEdges">
      <rect width="{cut.swept.width}" height="{cut.swept.height}" rx="24" fill="#dcc080"/>
      <path d="{outline(cut.swept)}" fill="#2b2620"/>
      <path d="{outline(cut.missed)}" fill="#e5201a"/>
      <text y="{cut.swept.height + 60}" font-family="sans-serif" font-size="48">{caption}</text>
    </g>
    """
}

fn main() {
  plate = Plate.new(lettering.oak(pixels_per_mm))
  total = plate.lettering.count()
  (across, down) = (plate.lettering.width + 50, plate.lettering.height + 120)

  var panels = List<Html>()
  for i, diameter in diameters_mm {
    cut = plate.cut(diameter * pixels_per_mm)
    missed = cut.missed.count()
    percent = (100.0 * F64(missed) / F64(total)).to_fixed(1)
    caption = "A {diameter} mm cutter misses {missed} of {total} pixels ({percent}%)"
    Console.print(caption)
    panels.push(panel(cut, caption, 50 + i % 2 * across, 50 + i / 2 * down))
  }

  (width, height) = (50 + 2 * across, 50 + panels.size.ceil_div(2) * down)
  svg: Html = """
    <svg xmlns="http://www.w3.org/2000/svg" viewBox="0 0 {width} {height}">{panels}</svg>
    """

  io.save("oak.svg", svg.text())
  Console.print("Open oak.svg to see where.")
}
