// Tries four cutters on a sign. It prints what each would miss, and draws that in red in oak.svg.
// Then it plans a job for a rack of them, prints that, and draws it in plan.svg.

import cutter { Bitmap, Cut, Patch, Plan, Plate }
import io
import markup
import ./lettering

const pixels_per_mm = 5
const diameters_mm = [2, 4, 6, 10]

// The plan's lengths are in micrometres.
const pixel_size = 1000 / pixels_per_mm
const rack = [1500, 3000, 6000, 10_000, 20_000]
const tolerance = 750
const pass_colours = ["#2b2620", "#1f62b5", "#1b9e77", "#f7f7f7", "#8e44ad"]
const flaw_colour = "#e5201a"
const minor_colour = "#ff9d00"

// Returns an SVG path with a rectangle for each run of set pixels.
fn outline(bitmap: Bitmap) -> Text {
  var path = ""
  for y in 0..bitmap.height {
    bitmap.each_run(y, (from, to) => path.add("M{from} {y}H{to}v1H{from}z"))
  }

  path
}

fn panel(cut: Cut, caption: Str, left: Int, top: Int) -> Html {
  """
    <g transform="translate({left} {top})" shape-rendering="crispEdges">
      <rect width="{cut.swept.width}" height="{cut.swept.height}" rx="24" fill="#dcc080"/>
      <path d="{outline(cut.swept)}" fill="#2b2620"/>
      <path d="{outline(cut.missed)}" fill="#e5201a"/>
      <text y="{cut.swept.height + 60}" font-family="sans-serif" font-size="48">{caption}</text>
    </g>
    """
}

fn in_mm(micrometres: Int) -> Text { "{F64(micrometres) / 1000.0} mm" }

fn describe(flaw: Patch) -> Text {
  place = "{flaw.count} pixels at ({flaw.worst_spot.x}, {flaw.worst_spot.y})"
  tenths = flaw.depth_in_tenths else return "A flaw of {place} is lost"
  "A flaw of {place} is {(F64(tenths) / F64(10 * pixels_per_mm)).to_fixed(2)} mm deep"
}

// Draws each line of the report beside the colour that it has on the plate.
fn plan_picture(plan: Plan, flaws: [Patch], report: [(Text, Str)]) -> Html {
  (width, height) = (plan.left.width, plan.left.height)
  var shapes = List<Html>()
  for i, pass in plan.passes {
    shapes.push("<path d=\"{outline(pass.clears)}\" fill=\"{pass_colours[i]}\"/>")
  }

  shapes.push("<path d=\"{outline(plan.left)}\" fill=\"{minor_colour}\"/>")
  shapes.push("<path d=\"{outline(plan.flaws)}\" fill=\"{flaw_colour}\"/>")
  for flaw in flaws {
    (x, y) = (flaw.worst_spot.x, flaw.worst_spot.y)
    shapes.push("""
      <circle cx="{x}" cy="{y}" r="22" fill="none" stroke="{flaw_colour}" stroke-width="4"/>
      """)
  }

  for i, (line, colour) in report {
    y = height + 30 + 45 * i
    shapes.push("""
      <rect y="{y}" width="30" height="30" fill="{colour}" stroke="#2b2620"/>
      <text x="45" y="{y + 26}" font-family="sans-serif" font-size="30">{line}</text>
      """)
  }

  """
    <svg xmlns="http://www.w3.org/2000/svg" viewBox="-50 -50 {width + 100} {height + 120 + 45 * report.size}">
      <rect width="{width}" height="{height}" rx="24" fill="#dcc080"/>
      <g shape-rendering="crispEdges">{shapes}</g>
    </svg>
    """
}

fn show_plan(plate: Plate) {
  plan = plate.plan(rack, tolerance, pixel_size)
  flaws = plan.patches.filter(patch => patch.is_flaw(tolerance, pixel_size))

  var report = List<(Text, Str)>()
  for i, pass in plan.passes {
    work = "visits {pass.visits.count()} centres and clears {pass.clears.count()} pixels"
    report.push(("Pass {i + 1}: the {in_mm(pass.diameter)} cutter {work}", pass_colours[i]))
  }

  for flaw in flaws { report.push((describe(flaw), flaw_colour)) }
  report.push(("{plan.patches.size - flaws.size} other patches are within tolerance", minor_colour))

  verdict = if plan.is_good_enough { "is" } else { "isn't" }
  Console.print("\nAt a tolerance of {in_mm(tolerance)}, this plan {verdict} good enough:")
  for (line, _) in report { Console.print(line) }
  io.save("plan.svg", plan_picture(plan, flaws, report).text())
}

fn main() {
  plate = Plate.new(lettering.oak(pixels_per_mm))
  total = plate.lettering.count()
  (across, down) = (plate.lettering.width + 50, plate.lettering.height + 120)

  var panels = List<Html>()
  for i, diameter in diameters_mm {
    cut = plate.cut(diameter * pixels_per_mm)
    missed = cut.missed.count()
    percent = (100.0 * F64(missed) / F64(total)).to_fixed(1)
    caption = "A {diameter} mm cutter misses {missed} of {total} pixels ({percent}%)"
    Console.print(caption)
    panels.push(panel(cut, caption, 50 + i % 2 * across, 50 + i / 2 * down))
  }

  (width, height) = (50 + 2 * across, 50 + panels.size.ceil_div(2) * down)
  svg: Html = """
    <svg xmlns="http://www.w3.org/2000/svg" viewBox="0 0 {width} {height}">{panels}</svg>
    """

  io.save("oak.svg", svg.text())
  Console.print("Open oak.svg to see where.")

  show_plan(plate)
  Console.print("Open plan.svg to see each pass, and the flaws.")
}
