// The ways to color a cat's patches.
import math { tau }
import ../rules/calendar { Day }
import ../rules/coat { Coat, Warmth }
import ../rules/skin { Site, patch_count, region_of, site_of }
import ../rules/sweater { Sweater }
import ../body/vector { ramp }
import ./cat { Tuft }
import ./colors { difference_color, fur_color, region_color, rgb, warmth_color }

// Her coat as it was once this many days had passed. Hairs are longer than a patch is wide, so each
// lock has some of its neighbors' in it.
pub fn fur(coat: Coat, days: Day) -> List<Tuft> {
  shades = List.filled_by(patch_count, patch => coat.shade(patch, days))
  List.filled_by(patch_count, patch => {
    nearby = site_of(patch).neighbors().sum(neighbor => shades[neighbor])
    Tuft { color: fur_color((2 * shades[patch] + nearby) / 6) }
  })
}

pub fn thermal(warmth: Warmth) -> List<Tuft> {
  warmth.map(temperature => Tuft { color: warmth_color(temperature), is_fur: false })
}

pub fn differences(points: [Int]) -> List<Tuft> {
  points.map(difference => Tuft { color: difference_color(difference), is_fur: false })
}

pub fn regions() -> List<Tuft> {
  List.filled_by(patch_count, patch => Tuft { color: region_color(region_of(patch)) })
}

const wool_color = rgb(196, 58, 64)

// Puts a sweater over her fur, with a rib in every other row.
pub fn dressed(take tufts: List<Tuft>, sweater: Sweater?) -> List<Tuft> {
  worn = sweater else return tufts
  for patch in 0..patch_count {
    site = site_of(patch)
    rib = if site.spoke % 2 == 0 { 1.0 } else { 0.88 }
    if worn.covers(site) {
      tufts[patch] = Tuft { color: wool_color * rib, is_fur: false }
    }
  }

  tufts
}

// Marmalade is an ordinary tabby, whose stripes take no notice of the cold.
pub fn ginger() -> List<Tuft> {
  List.filled_by(patch_count, patch => {
    site = site_of(patch)
    wave = (F64(site.ring) * 0.95 + 0.9 * (site.around() * tau * 3.0).cos()).sin()
    stripe = if site.part == :head { forehead_stripe(site) } else { ramp(wave, 0.0, 0.8) }
    Tuft {
      color: rgb(236, 160, 78)
        .toward(rgb(192, 102, 40), stripe)
        .toward(rgb(252, 236, 208), bib(site)),
    }
  })
}

fn forehead_stripe(site: Site) -> F64 {
  ramp((site.around() * tau * 10.0).cos(), 0.0, 0.8) * ramp(site.along(), 0.85, 0.7)
}

// How much cream there is on his chin, his belly and his socks.
fn bib(site: Site) -> F64 {
  match site.part {
    :muzzle => 1.0
    :trunk | :head => ramp((site.around() * tau).cos(), -0.5, -0.9)
    :tail | :left_ear | :right_ear => 0.0
    else => ramp(site.along(), 0.7, 0.85)
  }
}
