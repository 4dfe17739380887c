// Works out what's against each patch of her skin during a nap. It goes by the real shape of her
// pose: which patches lie on the bed, face a radiator or a draft, or are pressed against fur.
import math { tau }
import ../body/figure { Ball, Spot, balls, figure }
import ../body/marmalade
import ../body/poses { asleep }
import ../body/skeleton { Skeleton }
import ../body/vector { Vector, ramp, upward, xyz }
import ./beds { Bedding, Berth, berth_of, radiator_temperature }
import ./choice { Plan }
import ./climate { air_at, felt_at }
import ./heat { Touch }
import ./layout { Layout }
import ./pieces { Piece }
import ./skin { Part, patch_count, site_of }
import ./sweater { Sweater }
import ./weather { Weather }

// A Touch that can be blended with others before it's rounded.
data Contact { temperature: F64, pull: F64 }

const pull_of_air = 26.0
const own_fur = Contact { temperature: 305.0, pull: 18.0 }
const other_cat = Contact { temperature: 380.0, pull: 90.0 }
const wool = Contact { temperature: 310.0, pull: 14.0 }

// The tenths of a degree that these add to skin that faces them squarely.
const glow_of_radiator = 190.0
const glow_of_sun = 90.0

const pull_of_draft = 50.0

// Even a sealed window is cold to lie beside.
const chill_of_glass = 0.2

// The centimeters from one slat of a radiator's shelf to the next.
const slat_spacing = 4.6

// Something that acts on the skin that faces it, as a lamp lights one side of a ball.
data Source { direction: Vector, strength: F64 }

data Scene {
  air: F64,
  outside: F64,
  glows: List<Source>,
  drafts: List<Source>,
  bed: Contact,
  companion: List<Ball>,
}

// Covers a share of a patch with something else.
fn Contact.covered(self, cover: Contact, share: F64) -> Contact {
  (kept, added) = (@pull * (1.0 - share), cover.pull * share)
  Contact {
    temperature: (kept * @temperature + added * cover.temperature) / (kept + added),
    pull: kept + added,
  }
}

fn contact_with(berth: Berth, air: F64) -> Contact {
  match berth.bedding {
    :floor => Contact { temperature: air - 10.0, pull: 50.0 }
    :sill => Contact { temperature: air, pull: 40.0 }
    :radiator => Contact {
      temperature: radiator_temperature(berth.setting).map(top => F64(top)) else air,
      pull: 70.0,
    }
    :cushion | :basket => Contact { temperature: 280.0, pull: 14.0 }
    :sweater => wool
  }
}

table height_of(bedding: Bedding) -> F64 {
  :sill     => 170.0
  :radiator => 100.0
  else      => 0.0
}

// The direction from her bed to a piece on the wall, in her own terms.
fn direction_to(piece: Piece, berth: Berth) -> Vector {
  height = if piece.kind == :sill { 180.0 } else { 50.0 }
  facing = if berth.wall_flank() == :left { 1.0 } else { -1.0 }
  across = F64(piece.place.x - berth.place.x)
  to_wall = F64(berth.place.depth) + 60.0
  xyz(facing * across, facing * to_wall, (height - height_of(berth.bedding)) / 2.0).unit()
}

fn scene_of(berth: Berth, layout: Layout, weather: Weather) -> Scene {
  var glows = List<Source>(), drafts = List<Source>()
  for piece in layout.pieces {
    (direction, felt) = (direction_to(piece, berth), felt_at(berth.place, piece))
    is_her_bed = berth == berth_of(piece)
    match piece.kind {
      :radiator if not is_her_bed =>
        glows.push(Source { direction, strength: glow_of_radiator * felt })
      :sill => drafts.push(Source {
        direction,
        strength: pull_of_draft * (if is_her_bed { felt + chill_of_glass } else { felt }),
      })
      else => continue
    }
  }

  if berth.bedding == :sill and weather.sky == :sunny {
    glows.push(Source { direction: upward, strength: glow_of_sun })
  }

  air = F64(air_at(berth.place, layout.pieces, weather))
  Scene {
    air,
    outside: F64(weather.outside),
    glows,
    drafts,
    bed: contact_with(berth, air),
    companion: if berth.bedding == :basket { marmalade.bulk(berth.wall_flank()) } else { [] },
  }
}

fn strength_on(spot: Spot, sources: [Source]) -> F64 {
  sources.sum(source => source.strength * max(spot.normal.dot(source.direction), 0.0))
}

fn open_air(spot: Spot, scene: Scene) -> Contact {
  still = Contact { temperature: scene.air + strength_on(spot, scene.glows), pull: pull_of_air }
  draft = strength_on(spot, scene.drafts)
  pull = still.pull + draft
  Contact { temperature: (still.pull * still.temperature + draft * scene.outside) / pull, pull }
}

// How many centimeters up her side a bed reaches, as she sinks or burrows into it.
table reach_of(bedding: Bedding) -> F64 {
  :sweater  => 6.5
  :radiator => 4.5
  else      => 1.4
}

// How much of a spot is against the bed. A radiator touches her only with its slats.
fn bedded(spot: Spot, bedding: Bedding) -> F64 {
  sunk = ramp(spot.at.z, reach_of(bedding) + 0.8, reach_of(bedding) - 0.8)
  if bedding == :radiator {
    sunk * ramp((tau * spot.at.x / slat_spacing).cos(), -0.3, 0.3)
  } else {
    sunk
  }
}

// How closely the fur of a spot is pressed against any of these, if it's within `reach` of them.
fn closeness(spot: Spot, others: [Ball], reach: F64) -> F64 {
  fur = spot.at + spot.normal
  var gap = reach
  for ball in others { gap = min(gap, (fur - ball.center).length() - ball.radius) }
  ramp(gap, reach, reach - 1.5)
}

// The rest of her, which a part may be tucked against.
fn rest_of_her(skeleton: Skeleton, part: Part) -> List<Ball> {
  own = if part is :muzzle | :left_ear | :right_ear { Part.head } else { part }
  others = Part.all.filter(other => other != own and other is not :muzzle | :left_ear | :right_ear)
  others.flat_map(other => balls(skeleton, other))
}

// Returns what touches each patch, in the order of their numbers.
pub fn touches(plan: Plan, layout: Layout, weather: Weather, sweater: Sweater?) -> List<Touch> {
  skeleton = asleep(plan.pose, plan.berth.wall_flank())
  scene = scene_of(plan.berth, layout, weather)
  spots = figure(skeleton)
  rests = Part.all.map(part => rest_of_her(skeleton, part))
  List.filled_by(patch_count, patch => {
    (spot, site) = (spots[patch], site_of(patch))
    contact = open_air(spot, scene)
      .covered(scene.bed, bedded(spot, plan.berth.bedding))
      .covered(own_fur, closeness(spot, rests[Int(site.part)], 0.8))
      .covered(other_cat, closeness(spot, scene.companion, 3.0))
      .covered(wool, if sweater?.covers(site) else false { 1.0 } else { 0.0 })
    Touch {
      temperature: contact.temperature.to_int_clamped(-300, 700),
      pull: contact.pull.to_int_clamped(1, 1000),
    }
  })
}
