// How two portraits differ. Each difference is the second's shade minus the first's.
import ./pigment { Shade }
import ./portrait { Portrait }
import ./skin { Patch, Region, patch_count }
import ./winter { Winter }

// The shades that one portrait shows. The regions are in their usual order.
pub type Shading { pub readonly regions: List<Shade>, pub readonly patches: List<Shade> }
  claim @regions.size == Region.all.size and @patches.size == patch_count

pub fn Shading.of(portrait: Portrait, winter: Winter) -> Shading {
  require portrait.day() <= winter.day()
  claim every i, region in Region.all { result.regions[i] == portrait.shade(winter, region) }
  claim every patch: Patch {
    result.patches[patch] == winter.coat.shade(patch, portrait.day())
  }

  Shading {
    regions: Region.all.map(region => portrait.shade(winter, region)),
    patches: List.filled_by(patch_count, patch => winter.coat.shade(patch, portrait.day())),
  }
}

pub data Contrast { region: Region, first: Shade, second: Shade, difference: Int }

pub fn by_region(first: Shading, second: Shading) -> List<Contrast> {
  claim result.size == 15
  claim every i, row in result {
    row.region == Region.all[i]
      and row.first == first.regions[i]
      and row.second == second.regions[i]
      and row.difference == row.second - row.first
  }

  List.filled_by(Region.all.size, i => Contrast {
    region: Region.all[i],
    first: first.regions[i],
    second: second.regions[i],
    difference: second.regions[i] - first.regions[i],
  })
}

pub fn by_patch(first: Shading, second: Shading) -> List<Int> {
  claim result.size == patch_count
  claim every patch: Patch {
    result[patch] == second.patches[patch] - first.patches[patch]
  }

  List.filled_by(patch_count, patch => second.patches[patch] - first.patches[patch])
}

// The position of the row that differs most, or of the earliest of those that tie.
fn widest(rows: [Contrast]) -> Int? {
  claim (result is none) == every row in rows { row.difference == 0 }
  claim if result is some(at) {
    0 <= at < rows.size and every i, row in rows {
      row.difference.abs() <= rows[at].difference.abs()
        and (i >= at or row.difference.abs() < rows[at].difference.abs())
    }
  }

  most = try rows.map(row => row.difference.abs()).max()
  if most == 0 { return none }
  rows.find_where(row => row.difference.abs() == most)
}

pub fn verdict(rows: [Contrast]) -> Text {
  claim if widest(rows) is some(at) {
    (name, points) =
      (rows[at].region.label.lower_ascii(), rows[at].difference.abs().with_noun("point", "points"))
    if rows[at].difference < 0 {
      result == "The {name} differs most: it's {points} paler in the second portrait."
    } else {
      result == "The {name} differs most: it's {points} darker in the second portrait."
    }
  } else {
    result == "No region differs."
  }

  row = rows[widest(rows) else return "No region differs."]
  points = row.difference.abs().with_noun("point", "points")
  way = if row.difference > 0 { "darker" } else { "paler" }
  "The {row.region.label.lower_ascii()} differs most: it's {points} {way} in the second portrait."
}

// The order of the two portraits decides nothing but the signs.
pub proof fn swapping_turns_every_sign(a: Shading, b: Shading) {
  claim every i, row in by_region(a, b) { by_region(b, a)[i].difference == -row.difference }
  claim every patch: Patch { by_patch(b, a)[patch] == -by_patch(a, b)[patch] }
  claim widest(by_region(b, a)) == widest(by_region(a, b))
}

// A comparison of one month with the next never contradicts the later one's own table.
pub proof fn it_agrees_with_the_change(earlier: Portrait, later: Portrait, winter: Winter) {
  require earlier.day() == later.since() and later.day() <= winter.day()
  claim every row in by_region(Shading.of(earlier, winter), Shading.of(later, winter)) {
    row.difference == later.change(winter, row.region)
  }
}
