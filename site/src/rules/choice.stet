// How the kitten picks her bed and her pose. Only comfort and company count.
import json { Json }
import ./beds {
  Bed, Bedding, Pose, bare_floor, bed_in, beds_in, places_of, radiator_temperature, suits,
}
import ./calendar { Day }
import ./climate { air_at }
import ./pigment { Temperature }
import ./pieces { Place }
import ./room { Room }
import ./scatter { scatter }
import ./weather { Seed, Weather, day_number }
import ./placing { is_clear_at }

const most_comfort_from_warmth = 70

// A bed that's this much too warm or too cool gives half of that comfort.
const tolerance = 55

const warmth_of_sunshine = 75
const warmth_of_full_sweater = 50
const staleness_percent = 9
const earshot = 300.0

pub const naps_remembered = 3

pub type Percent = Int where 0 <= it <= 100

// How warm she'd like to feel today, and what company is worth to her.
pub data Mood { wanted: Temperature, loneliness: Percent }

pub fn mood_on(seed: Seed, day: Day) -> Mood {
  number = day_number(seed, day)
  Mood { wanted: 190 + Int(scatter(number, 4, 100)), loneliness: Int(scatter(number, 5, 60)) }
}

pub data Nap { bed: Bed, pose: Pose }
pub Nap is Json

// What a nap leaves in its bed. `other_beds` is where the others of that kind stood that day.
pub data Hollow { bedding: Bedding, place: Place, other_beds: List<Place> = [] }

// It goes by places, since ids depend on the order in which pieces came. If the bed has been moved,
// it's the nearest of its kind that isn't one of the others.
fn Hollow.is_in(self, bed: Bed, room: Room) -> Bool {
  if bed.bedding != @bedding { return false }
  if bed.bedding == :floor { return true }
  places = places_of(@bedding, room).filter(place => not @other_beds.has(place))
  places.min_by(place => (place.squared_distance_to(@place), place.x, place.depth)) == bed.place
}

// All that she goes by. `wool` is how much of a whole sweater she has on.
pub data Situation { room: Room, weather: Weather, mood: Mood, wool: Percent, recent: List<Hollow> }

pub data Appeal { comfort: Int, company: Int }

pub fn Appeal.total(self) -> Int { @comfort + @company }

pub fn Situation.appeal(self, nap: Nap) -> Appeal {
  Appeal { comfort: @comfort(nap), company: @company(nap.bed) }
}

// How warm she would feel.
fn Situation.felt(self, nap: Nap) -> Int {
  air = air_at(nap.bed.place, @room, @weather)
  heating = match nap.bed.bedding {
    :sill if @weather.sky == :sunny => warmth_of_sunshine
    :radiator => ((radiator_temperature(nap.bed.setting) else air) - air) / 3
    else => 0
  }

  air
    + heating
    + nap.bed.bedding.snugness
    + nap.pose.snugness
    + warmth_of_full_sweater * @wool / 100
}

// A bed is less comfortable for each of her last few naps that has flattened it.
fn Situation.comfort(self, nap: Nap) -> Int {
  miss = @felt(nap) - @mood.wanted
  warmth = most_comfort_from_warmth * tolerance * tolerance / (tolerance * tolerance + miss * miss)
  repeats = @recent.count(hollow => hollow.is_in(nap.bed, @room))
  (warmth + nap.bed.bedding.softness) * (100 - staleness_percent * repeats) / 100
}

// Marmalade is the best company. The birds at a window will do, or having him within earshot.
fn Situation.company(self, bed: Bed) -> Int {
  claim 0 <= result <= @mood.loneliness
  claim if bed.bedding == :basket { result == @mood.loneliness }

  // There's no company where nobody is.
  claim if result > 0 and bed.bedding is not :basket | :sill {
    any _, piece in @room.pieces { piece.kind == :basket }
  }

  has_birds = bed.bedding == :sill and @weather.sky != :rainy
  is_near_him = @room.pieces.any(
    (_, piece) => piece.kind == :basket and piece.place.distance_to(bed.place) < earshot
  )
  if bed.bedding == :basket { return @mood.loneliness }
  if has_birds { return @mood.loneliness * 3 / 4 }
  if is_near_him { @mood.loneliness / 4 } else { 0 }
}

// Her best pose for one bed.
pub fn Situation.settle_in(self, bed: Bed) -> Nap {
  claim result.bed == bed and suits(bed.bedding, result.pose)
  claim every pose: Pose {
    if suits(bed.bedding, pose) {
      @appeal(Nap { bed, pose }).total() <= @appeal(result).total()
    }
  }

  poses = Pose.all.filter(pose => suits(bed.bedding, pose))
  pose =
    poses.max_by(pose => @appeal(Nap { bed, pose }).total()) else panic("every bed suits a pose")
  Nap { bed, pose }
}

// Each bed in the room, with the pose that she'd take in it.
fn Situation.options(self) -> List<Nap> { beds_in(@room).map(bed => @settle_in(bed)) }

table turn_in_a_tie(bedding: Bedding) -> Int {
  :floor    => 0
  :sill     => 1
  :radiator => 2
  :cushion  => 3
  :sweater  => 4
  :basket   => 5
}

// She takes the nap for which this is least.
fn Situation.rank(self, nap: Nap) -> (Int, Int, Int, Int) {
  (-@appeal(nap).total(), turn_in_a_tie(nap.bed.bedding), nap.bed.place.x, nap.bed.place.depth)
}

pub fn Situation.choose(self) -> Nap {
  claim never panics
  claim suits(result.bed.bedding, result.pose)
  claim every bed in beds_in(@room) {
    every pose: Pose {
      if suits(bed.bedding, pose) {
        @comfort(Nap { bed, pose }) + @company(bed) <= @comfort(result) + @company(result.bed)
      }
    }
  }

  // Of beds that tie, she takes the first by kind, then the leftmost, and then the farthest back.
  spec kinds = [Bedding.floor, :sill, :radiator, :cushion, :sweater, :basket]
  claim every bed in beds_in(@room) {
    every pose: Pose {
      if suits(bed.bedding, pose)
          and @appeal(Nap { bed, pose }).total() == @appeal(result).total() {
        (kinds.find(result.bed.bedding) else 0, result.bed.place.x, result.bed.place.depth)
          <= (kinds.find(bed.bedding) else 0, bed.place.x, bed.place.depth)
      }
    }
  }

  // She's never in a bed that has been taken away, or snuggled up to a cat who isn't there.
  claim result.bed == bare_floor(@room)
    or any id, piece in @room.pieces { result.bed == bed_in(id, piece) }
  claim if result.bed.bedding == :floor { is_clear_at(result.bed.place, @room.pieces.values()) }
  claim if result.pose == :snuggle {
    any _, piece in @room.pieces { piece.kind == :basket }
  }

  @options().min_by(nap => @rank(nap)) else panic("there's the floor, or else what covers it")
}
