// How the kitten picks her bed and her pose. Only comfort and company count.
import json { Json }
import ./beds { Bed, Bedding, Berth, Pose, bare_floor, berth_of, radiator_temperature, suits }
import ./calendar { Day }
import ./climate { air_at }
import ./layout { Layout }
import ./pigment { Temperature }
import ./pieces { Place }
import ./scatter { scatter }
import ./weather { Seed, Weather, day_number }
import ./placing { is_clear_at }

const most_comfort_from_warmth = 70

// A bed that's this much too warm or too cool gives half of that comfort.
const tolerance = 55

const warmth_of_sunshine = 75
const warmth_of_full_sweater = 50
const staleness_percent = 9
const earshot = 300.0

pub const naps_remembered = 3

pub type Percent = Int where 0 <= it <= 100

// How warm she'd like to feel today, and what company is worth to her.
pub data Mood { wanted: Temperature, loneliness: Percent }

pub fn mood_on(seed: Seed, day: Day) -> Mood {
  number = day_number(seed, day)
  Mood { wanted: 190 + Int(scatter(number, 4, 100)), loneliness: Int(scatter(number, 5, 60)) }
}

// A nap as she thinks of it.
pub data Plan { berth: Berth, pose: Pose }

// A nap as the page shows it and her diary keeps it.
pub data Nap { bed: Bed, pose: Pose }
pub Nap is Json

pub fn Nap.plan(self) -> Plan { Plan { berth: @bed.berth(), pose: @pose } }

// What a nap leaves in its bed. `other_beds` is where the others of that kind stood that day.
pub data Hollow { bedding: Bedding, place: Place, other_beds: List<Place> = [] }

// Her bed may have been moved or replaced since, so a hollow is in the nearest of its kind that
// isn't one of the others.
fn Hollow.flattens(self, berth: Berth, layout: Layout) -> Bool {
  if berth.bedding != @bedding { return false }
  if berth.bedding == :floor { return true }
  places = layout.places_of(@bedding).filter(place => not @other_beds.has(place))
  places.min_by(place => (place.squared_distance_to(@place), place.x, place.depth)) == berth.place
}

// All that she goes by. `wool` is how much of a whole sweater she has on.
pub data Situation {
  layout: Layout,
  weather: Weather,
  mood: Mood,
  wool: Percent,
  recent: List<Hollow>,
}

pub data Appeal { comfort: Int, company: Int }

pub fn Appeal.total(self) -> Int { @comfort + @company }

pub fn Situation.appeal(self, plan: Plan) -> Appeal {
  Appeal { comfort: @comfort(plan), company: @company(plan.berth) }
}

// How warm she would feel.
fn Situation.felt(self, plan: Plan) -> Int {
  air = air_at(plan.berth.place, @layout.pieces, @weather)
  heating = match plan.berth.bedding {
    :sill if @weather.sky == :sunny => warmth_of_sunshine
    :radiator => ((radiator_temperature(plan.berth.setting) else air) - air) / 3
    else => 0
  }

  air
    + heating
    + plan.berth.bedding.snugness
    + plan.pose.snugness
    + warmth_of_full_sweater * @wool / 100
}

// A bed is less comfortable for each of her last few naps that has flattened it.
fn Situation.comfort(self, plan: Plan) -> Int {
  miss = @felt(plan) - @mood.wanted
  warmth = most_comfort_from_warmth * tolerance * tolerance / (tolerance * tolerance + miss * miss)
  repeats = @recent.count(hollow => hollow.flattens(plan.berth, @layout))
  (warmth + plan.berth.bedding.softness) * (100 - staleness_percent * repeats) / 100
}

// Marmalade is the best company. The birds at a window will do, or having him within earshot.
fn Situation.company(self, berth: Berth) -> Int {
  claim 0 <= result <= @mood.loneliness
  claim if berth.bedding == :basket { result == @mood.loneliness }

  // There's no company where nobody is.
  claim if result > 0 and berth.bedding is not :basket | :sill {
    any piece in @layout.pieces { piece.kind == :basket }
  }

  has_birds = berth.bedding == :sill and @weather.sky != :rainy
  is_near_him = @layout.pieces.any(
    piece => piece.kind == :basket and piece.place.distance_to(berth.place) < earshot
  )
  if berth.bedding == :basket { return @mood.loneliness }
  if has_birds { return @mood.loneliness * 3 / 4 }
  if is_near_him { @mood.loneliness / 4 } else { 0 }
}

// Her best pose for one bed.
pub fn Situation.settle_in(self, berth: Berth) -> Plan {
  claim result.berth == berth and suits(berth.bedding, result.pose)
  claim every pose: Pose {
    if suits(berth.bedding, pose) {
      @appeal(Plan { berth, pose }).total() <= @appeal(result).total()
    }
  }

  poses = Pose.all.filter(pose => suits(berth.bedding, pose))
  pose =
    poses.max_by(pose => @appeal(Plan { berth, pose }).total()) else panic("every bed suits a pose")
  Plan { berth, pose }
}

// Each bed in the room, with the pose that she'd take in it.
fn Situation.options(self) -> List<Plan> { @layout.berths().map(berth => @settle_in(berth)) }

table turn_in_a_tie(bedding: Bedding) -> Int {
  :floor    => 0
  :sill     => 1
  :radiator => 2
  :cushion  => 3
  :sweater  => 4
  :basket   => 5
}

// She takes the nap for which this is least.
fn Situation.rank(self, plan: Plan) -> (Int, Int, Int, Int) {
  (
    -@appeal(plan).total(),
    turn_in_a_tie(plan.berth.bedding),
    plan.berth.place.x,
    plan.berth.place.depth,
  )
}

pub fn Situation.choose(self) -> Plan {
  claim never panics
  claim suits(result.berth.bedding, result.pose)
  claim every berth in @layout.berths() {
    every pose: Pose {
      if suits(berth.bedding, pose) {
        @comfort(Plan { berth, pose }) + @company(berth)
          <= @comfort(result) + @company(result.berth)
      }
    }
  }

  // Of beds that tie, she takes the first by kind, then the leftmost, and then the farthest back.
  spec kinds = [Bedding.floor, :sill, :radiator, :cushion, :sweater, :basket]
  claim every berth in @layout.berths() {
    every pose: Pose {
      if suits(berth.bedding, pose)
          and @appeal(Plan { berth, pose }).total() == @appeal(result).total() {
        (kinds.find(result.berth.bedding) else 0, result.berth.place.x, result.berth.place.depth)
          <= (kinds.find(berth.bedding) else 0, berth.place.x, berth.place.depth)
      }
    }
  }

  // She's never in a bed that has been taken away, or snuggled up to a cat who isn't there.
  claim result.berth == bare_floor(@layout.pieces)
    or any piece in @layout.pieces { result.berth == berth_of(piece) }
  claim if result.berth.bedding == :floor { is_clear_at(result.berth.place, @layout.pieces) }
  claim if result.pose == :snuggle {
    any piece in @layout.pieces { piece.kind == :basket }
  }

  @options().min_by(plan => @rank(plan)) else panic("there's the floor, or else what covers it")
}
