// How warmth spreads through her. Each patch is warmed by her blood, trades warmth with its
// neighbors, and is pulled toward the temperature of whatever is against it.
import ../body/vector { between_stops }
import ./coat { Warmth }
import ./pigment { Temperature, blood_temperature }
import ./skin { Part, Patch, Site, patch_count, site_of, sites_have_their_own_patches }

part proofs/heat

// How strongly something pulls a patch toward its own temperature.
pub type Pull = Int where 1 <= it <= 1000

// What's against one patch of skin, such as the air, a cushion or another cat.
pub data Touch { temperature: Temperature, pull: Pull }

const pull_of_neighbor = 40
const sweeps = 8

// The pull of her blood along each part, from its root to its tip. Little of it reaches her face,
// ears, paws and tail, which is why every Siamese cat has dark points.
table circulation(part: Part) -> [F64; 6] {
  :trunk                          => [90, 100, 100, 100, 110, 120]
  :head                           => [150, 150, 140, 110, 34, 10]
  :muzzle                         => [14, 14, 12, 10, 10, 10]
  :left_ear or :right_ear         => [40, 22, 14, 10, 8, 6]
  :left_foreleg or :right_foreleg => [100, 100, 70, 34, 14, 7]
  :left_hindleg or :right_hindleg => [100, 100, 90, 50, 16, 7]
  :tail                           => [50, 22, 14, 10, 8, 6]
}

fn pull_of_blood(part: Part, ring: Int) -> Pull {
  between_stops(circulation(part), Site { part, ring, spoke: 0 }.along()).to_int_clamped(1, 1000)
}

// The temperature at which a patch gains as much warmth as it loses.
fn balance(blood: Pull, touch: Touch, neighbors: [Temperature; 4]) -> Temperature {
  spec gain = blood * (blood_temperature - result)
    + touch.pull * (touch.temperature - result)
    + pull_of_neighbor * (neighbors.sum() - 4 * result)
  spec pulls = blood + touch.pull + 4 * pull_of_neighbor
  claim -pulls <= 2 * gain < pulls
  claim result >= min(blood_temperature, touch.temperature)
    or any i in 0..4 { result >= neighbors[i] }
  claim result <= max(blood_temperature, touch.temperature)
    or any i in 0..4 { result <= neighbors[i] }

  pulled =
    blood * blood_temperature + touch.pull * touch.temperature + pull_of_neighbor * neighbors.sum()
  total = blood + touch.pull + 4 * pull_of_neighbor
  (pulled + total / 2).floor_div(total)
}

// Whether no patch is cooler than both her blood and all that touches her, or warmer than both.
spec fn is_explained(warmth: [Temperature], touches: [Touch]) -> Bool {
  sources = touches.map(touch => touch.temperature)
  coldest = min(sources.min() else blood_temperature, blood_temperature)
  warmest = max(sources.max() else blood_temperature, blood_temperature)
  every temperature in warmth { coldest <= temperature <= warmest }
}

// The temperature that one patch comes to, if the rest of her stays as it is.
spec fn settled(patch: Patch, warmth: [Temperature], touch: Touch) -> Temperature {
  require warmth.size == patch_count

  site = site_of(patch)
  [a, b, c, d] = site.neighbors()
  balance(pull_of_blood(site.part, site.ring), touch, [warmth[a], warmth[b], warmth[c], warmth[d]])
}

// Her warmth once each of the patches from `first` up to `end` has settled in turn.
spec fn swept(warmth: [Temperature], touches: [Touch], first: Int, end: Int) -> [Temperature] {
  require warmth.size == patch_count
    and touches.size == patch_count
    and 0 <= first <= end <= patch_count
  claim result.size == patch_count

  if end == first { return warmth }
  before = swept(warmth, touches, first, end - 1)
  before.with_item_at(end - 1, settled(end - 1, before, touches[end - 1]))
}

spec fn after_sweeps(touches: [Touch], count: Int) -> [Temperature] {
  require touches.size == patch_count and count >= 0
  claim result.size == patch_count

  if count == 0 { return touches.map(_ => blood_temperature) }
  swept(after_sweeps(touches, count - 1), touches, 0, patch_count)
}

// Starts her at the warmth of her blood all over, and lets each patch settle in turn.
pub fn skin_warmth(touches: [Touch]) -> Warmth {
  require touches.size == patch_count
  claim is_explained(result, touches)
  claim result == after_sweeps(touches, sweeps)

  var warmth = List.filled(patch_count, blood_temperature)
  for sweep in 0..sweeps {
    invariant warmth == after_sweeps(touches, sweep)

    spec start = warmth
    for index, part in Part.all {
      invariant warmth == swept(start, touches, 0, Part.all.get(index)?.first else patch_count)

      for ring in 0..part.rings {
        invariant warmth == swept(start, touches, 0, part.first + ring * part.spokes)

        spec first = part.first + ring * part.spokes
        proof sweeps_join(start, touches, first, first + part.spokes)
        settle_ring(edit warmth, part, ring, touches)
      }
    }
  }

  warmth
}

fn settle_ring(edit warmth: [Temperature], part: Part, ring: Int, touches: [Touch]) {
  proved require is_explained(warmth, touches)
  proved require warmth.size == patch_count
    and touches.size == patch_count
    and 0 <= ring < part.rings
  spec first = part.first + ring * part.spokes
  claim is_explained(warmth, touches)
  claim warmth == swept(old warmth, touches, first, first + part.spokes)

  blood = pull_of_blood(part, ring)
  for spoke in 0..part.spokes {
    // Said here, so that the prover needn't search for it.
    invariant is_explained(warmth, touches)
    invariant warmth == swept(old warmth, touches, first, first + spoke)

    site = Site { part, ring, spoke }
    proof sites_have_their_own_patches(site)
    [a, b, c, d] = site.neighbors()
    warmth[site.patch()] =
      balance(blood, touches[site.patch()], [warmth[a], warmth[b], warmth[c], warmth[d]])
  }
}

// Whether each patch is touched just as firmly in both, and by nothing warmer in `colder`.
spec fn is_colder(colder: [Touch], warmer: [Touch]) -> Bool {
  colder.size == patch_count and warmer.size == patch_count and every patch: Patch {
    colder[patch].pull == warmer[patch].pull
      and colder[patch].temperature <= warmer[patch].temperature
  }
}

spec fn is_nowhere_warmer(a: [Temperature], b: [Temperature]) -> Bool {
  a.size == patch_count and b.size == patch_count and every patch: Patch { a[patch] <= b[patch] }
}

pub proof fn a_colder_touch_never_leaves_a_patch_warmer(colder: [Touch], warmer: [Touch]) {
  require is_colder(colder, warmer)
  claim is_nowhere_warmer(skin_warmth(colder), skin_warmth(warmer))

  sweeps_keep_order(colder, warmer, sweeps)
}

// Whether a patch has given up at least its touch's share of the gap between that and her blood.
spec fn is_cooled(patch: Patch, warmth: Temperature, touch: Touch) -> Bool {
  site = site_of(patch)
  pulls = pull_of_blood(site.part, site.ring) + touch.pull + 4 * pull_of_neighbor
  2 * pulls * (blood_temperature - warmth) + pulls
    >= 2 * touch.pull * (blood_temperature - touch.temperature)
}

// Her blood can't make up for a cool touch, unless something hotter than it is warming her.
pub proof fn a_cool_touch_is_felt(touches: [Touch], patch: Patch) {
  require touches.size == patch_count
  require every touch in touches { touch.temperature <= blood_temperature }
  claim is_cooled(patch, skin_warmth(touches)[patch], touches[patch])

  // So even a touch as mild as her sweater's leaves a patch cooler than her blood.
  claim if touches[patch].temperature <= 310 and touches[patch].pull >= 10 {
    skin_warmth(touches)[patch] < blood_temperature
  }

  sweeps_cool(touches, sweeps)
}
