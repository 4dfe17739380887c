// How warmth spreads through her. Each patch is warmed by her blood, trades warmth with its
// neighbors, and is pulled toward the temperature of whatever is against it.
import ../body/vector { between_stops }
import ./coat { Warmth }
import ./pigment { Temperature, blood_temperature }
import ./skin { Part, Patch, Site, patch_count }

// How strongly something pulls a patch toward its own temperature.
pub type Pull = Int where 1 <= it <= 1000

// What's against one patch of skin, such as the air, a cushion or another cat.
pub data Touch { temperature: Temperature, pull: Pull }

const pull_of_neighbor = 40
const sweeps = 8

// The pull of her blood along each part, from its root to its tip. Little of it reaches her face,
// ears, paws and tail, which is why every Siamese cat has dark points.
table circulation(part: Part) -> [F64; 6] {
  :trunk                          => [90, 100, 100, 100, 110, 120]
  :head                           => [150, 150, 140, 110, 34, 10]
  :muzzle                         => [14, 14, 12, 10, 10, 10]
  :left_ear or :right_ear         => [40, 22, 14, 10, 8, 6]
  :left_foreleg or :right_foreleg => [100, 100, 70, 34, 14, 7]
  :left_hindleg or :right_hindleg => [100, 100, 90, 50, 16, 7]
  :tail                           => [50, 22, 14, 10, 8, 6]
}

fn pull_of_blood(part: Part, ring: Int) -> Pull {
  between_stops(circulation(part), Site { part, ring, spoke: 0 }.along()).to_int_clamped(1, 1000)
}

// The temperature at which a patch gains as much warmth as it loses.
fn balance(blood: Pull, touch: Touch, neighbors: [Temperature; 4]) -> Temperature {
  pulled =
    blood * blood_temperature + touch.pull * touch.temperature + pull_of_neighbor * neighbors.sum()
  total = blood + touch.pull + 4 * pull_of_neighbor
  (pulled + total / 2).floor_div(total)
}

// Whether no patch is cooler than all that touches her, or warmer than all of that and her blood.
spec fn is_explained(warmth: [Temperature], touches: [Touch]) -> Bool {
  sources = touches.map(touch => touch.temperature)
  coldest = min(sources.min() else blood_temperature, blood_temperature)
  warmest = max(sources.max() else blood_temperature, blood_temperature)
  every temperature in warmth { coldest <= temperature <= warmest }
}

// Starts her at the warmth of her blood all over, and lets each patch settle in turn.
pub fn skin_warmth(touches: [Touch]) -> Warmth {
  require touches.size == patch_count
  claim is_explained(result, touches)

  var warmth = List.filled(patch_count, blood_temperature)
  for _ in 0..sweeps {
    for part in Part.all {
      for ring in 0..part.rings { settle_ring(edit warmth, part, ring, touches) }
    }
  }

  warmth
}

fn settle_ring(edit warmth: [Temperature], part: Part, ring: Int, touches: [Touch]) {
  proved require is_explained(warmth, touches)
  claim is_explained(warmth, touches)

  blood = pull_of_blood(part, ring)
  for spoke in 0..part.spokes {
    site = Site { part, ring, spoke }
    [a, b, c, d] = site.neighbors()
    warmth[site.patch()] =
      balance(blood, touches[site.patch()], [warmth[a], warmth[b], warmth[c], warmth[d]])
  }
}
