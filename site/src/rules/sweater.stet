// The sweater that she wears. It has the same chart of stitches on both sides, and each stitch
// that's left open lets the cool air reach her skin.
import json { Json }
import ./skin { Part, Site, spokes_before_top }

pub const columns = 11
pub const rows = 9
pub const stitch_count = columns * rows

const patches_per_stitch = 2
const hem_ring = 13
const collar_ring = 41
const first_chart_ring = 16
const spokes_above_chart = 4

// Stitches are numbered row by row from her spine, and each row runs from her tail to her head.
pub type Stitch = Int where 0 <= it < stitch_count

pub data Sweater { is_open: List<Bool> } where is_open.size == stitch_count
pub Sweater is Json

pub table Pattern | label: Str {
  plain           | "No holes"
  heart           | "Heart"
  stripes         | "Stripes"
  diamond         | "Diamond"
  fish            | "Fish"
}

pub fn Pattern.sweater(self) -> Sweater {
  chart = match self {
    :plain => ".".repeat(stitch_count)
    :stripes => "oo..oo..oo.".repeat(rows)
    :heart => """
      ...........
      ..oo...oo..
      .oooo.oooo.
      .ooooooooo.
      .ooooooooo.
      ..ooooooo..
      ...ooooo...
      ....ooo....
      .....o.....
      """
    :diamond => """
      .....o.....
      ....ooo....
      ...ooooo...
      ..ooo.ooo..
      .ooo...ooo.
      ..ooo.ooo..
      ...ooooo...
      ....ooo....
      .....o.....
      """
    :fish => """
      ...........
      .....ooo...
      o...oooooo.
      oo.ooooo.oo
      ooooooooooo
      oo.oooooooo
      o...oooooo.
      .....ooo...
      ...........
      """
  }

  Sweater { is_open: chart.replace("\n", "").bytes.map(mark => mark == 'o') }
}

// The stitch of the chart that lies over a site on her trunk, if any does.
fn stitch_over(site: Site) -> Stitch? {
  past_top = (site.spoke - spokes_before_top).floor_mod(Part.trunk.spokes)
  from_spine = min(past_top, Part.trunk.spokes - 1 - past_top)
  row = (from_spine - spokes_above_chart).floor_div(patches_per_stitch)
  column = (site.ring - first_chart_ring).floor_div(patches_per_stitch)
  if 0 <= row < rows and 0 <= column < columns { row * columns + column } else { none }
}

pub fn Sweater.covers(self, site: Site) -> Bool {
  if site.part != :trunk or not (hem_ring <= site.ring < collar_ring) { return false }
  stitch = stitch_over(site) else return true
  not @is_open[stitch]
}

// The percentage of the chart that's knitted.
pub fn Sweater.wool(self) -> Int { 100 * @is_open.count(is_open => not is_open) / stitch_count }
