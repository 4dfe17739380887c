import ./skin { Region }

const cool_air = Touch { temperature: 180, pull: 30 }

fn average(warmth: Warmth, region: Region) -> Int {
  region.patches().sum(patch => warmth[patch]) / region.patches().size
}

fn trunk(ring: Int, spoke: Int) -> Patch { Site { part: :trunk, ring, spoke }.patch() }

test "in cool air her points are much cooler than her body" {
  warmth = skin_warmth(List.filled(patch_count, cool_air))

  // Away from any edge, it's (100 * 38.5 + 30 * 18) / 130 degrees.
  expect (warmth[trunk(20, 16)] - 338).abs() <= 1
  for region in [Region.muzzle, Region.left_ear, Region.right_ear, Region.tail] {
    expect average(warmth, region) < 280
  }
}

test "a warm touch spreads to the skin round it, and fades with distance" {
  var touches = List.filled(patch_count, cool_air)
  before = skin_warmth(touches)
  touches[trunk(20, 0)] = Touch { temperature: 450, pull: 1000 }
  after = skin_warmth(touches)

  gains = [0, 1, 2, 10].map(spoke => after[trunk(20, spoke)] - before[trunk(20, spoke)])
  expect gains[0] > gains[1] > gains[2] > gains[3] == 0

  // The grid has no seam, and warmth goes along her as well as round her.
  for patch in [trunk(20, 55), trunk(19, 0), trunk(21, 0)] {
    expect after[patch] > before[patch] + 10
  }
}

test "her body's warmth reaches into the root of her tail" {
  var touches = List.filled(patch_count, cool_air)
  before = skin_warmth(touches)
  for patch in Region.back.patches() { touches[patch] = Touch { temperature: 450, pull: 1000 } }
  expect skin_warmth(touches)[Part.tail.first] > before[Part.tail.first] + 10
}

// A slow model, in which all the patches change at once, with no rounding, until they're at rest.
fn at_rest(touches: [Touch]) -> List<F64> {
  sites = List.filled_by(patch_count, patch => site_of(patch))
  bloods = sites.map(site => F64(pull_of_blood(site.part, site.ring)))
  neighbors = sites.map(site => site.neighbors())
  var warmth = List.filled(patch_count, 385.0)
  for _ in 0..100 {
    warmth = List.filled_by(patch_count, patch => {
      (blood, pull) = (bloods[patch], F64(touches[patch].pull))
      nearby = neighbors[patch].sum(other => warmth[other])
      (blood * 385.0 + pull * F64(touches[patch].temperature) + 40.0 * nearby)
        / (blood + pull + 160.0)
    })
  }

  warmth
}

test "the sweeps are enough to bring her within 1.5 degrees of rest" {
  bed = each(cool_air, Touch { temperature: 420, pull: 70 }, Touch { temperature: 120, pull: 50 })
  touches =
    List.filled_by(patch_count, patch => if site_of(patch).around() > 0.5 { bed } else { cool_air })
  (warmth, model) = (skin_warmth(touches), at_rest(touches))
  for patch in 0..patch_count { expect F64(warmth[patch]).is_near(model[patch], 15.0) }
}
