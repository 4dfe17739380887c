import random
import ./pieces { Kind, Setting }
import ./skin { Region, Site }
import ./sweater { Pattern }
import ./samples { live_on, lived, piece_at, room_with }

// This many days are enough to replace every hair.
const new_coat = 40

fn Winter.shade(self, region: Region) -> Int { @coat.region_shade(region, @day()) }

test "she grows the dark points of a Siamese cat" {
  winter = lived(new_coat, seed: 7)
  for point in [Region.muzzle, Region.left_ear, Region.right_ear, Region.tail] {
    for body in [Region.back, Region.belly, Region.ruff] {
      expect winter.shade(point) > winter.shade(body) + 25
    }
  }
}

test "the side that Marmalade snuggles stays pale, whichever side that is" {
  on_left = lived(new_coat, seed: 7, room: room_with([piece_at(:basket, 200, depth: 200)]))
  expect on_left.shade(:left_flank) + 12 < on_left.shade(:right_flank)
  on_right = lived(new_coat, seed: 7, room: room_with([piece_at(:basket, 760, depth: 200)]))
  expect on_right.shade(:right_flank) + 12 < on_right.shade(:left_flank)
}

test "a radiator keeps her paler than a cold room does" {
  (cushion, radiator) =
    (piece_at(:cushion, 300, depth: 100), piece_at(:radiator, 300, setting: :high))
  cold = lived(new_coat, seed: 7, room: room_with([cushion]))
  warm = lived(new_coat, seed: 7, room: room_with([cushion, radiator]))
  for region in [Region.back, Region.left_flank, Region.right_flank] {
    expect warm.shade(region) < cold.shade(region)
  }
}

test "the openwork of a sweater develops on her flank" {
  room = room_with([piece_at(:cushion, 300, depth: 200)])
  winter = lived(new_coat, seed: 7, room: room, sweater: Pattern.heart.sweater())
  in_heart = Site { part: :trunk, ring: 27, spoke: 46 }
  beside_heart = Site { part: :trunk, ring: 17, spoke: 46 }
  expect winter.coat.shade(in_heart.patch(), 40) > winter.coat.shade(beside_heart.patch(), 40) + 20
}

test "rearranging the room changes no hair that has grown" {
  var winter = lived(5, seed: 7)
  before = copy winter.coat
  live_on(edit winter, 1, room: room_with([piece_at(:sill, 300, setting: :high)]))
  for patch, history in before.histories {
    expect winter.coat.histories[patch][..history.size] == history
  }
}

test "she goes by that day's weather and mood, and by the sweater that she has on" {
  winter = lived(5, seed: 7, room: Room())
  dressed = winter.situation(Home { room: Room(), sweater: Pattern.heart.sweater() })
  expect (dressed.weather, dressed.mood, dressed.wool) == (weather_on(7, 5), mood_on(7, 5), 53)
  expect winter.situation(Home { room: Room() }).wool == 0
}

test "a whole winter in named beds has the same naps and hairs as one in unnamed beds" {
  names: List<Name> = ["Perch", "Toast", "Velvet", "Ginger"]
  var room = Room.furnished()
  plain = lived(winter_days, seed: 7, room: room)
  for id, name in names { room.rename(u32(id), name) }
  named = lived(winter_days, seed: 7, room: room)
  expect named.coat == plain.coat
  for day, entry in named.diary {
    expect entry
      == DiaryEntry { ..plain.diary[day], bed_name: entry.nap.bed.piece.map(id => names[id]) }
  }

  expect plain.diary.all(entry => entry.bed_name is none)
}

// Each day the second room is furnished afresh in another order, and her bed may be moved in both.
test "the order in which pieces came changes no nap or hair" (seed: u16) {
  set_time_limit(120s)
  var rng = random.new(seed), home = Home { room: Room() }
  for kind in Kind.all {
    for _ in 0..rng.below(4) {
      setting = Setting.all[rng.below(3)]
      _ = home.room.add(piece_at(kind, rng.below(960), depth: rng.below(330), setting: setting))
    }
  }

  var one = Winter(seed), other = Winter(seed)
  for day in 0..4 {
    var pieces = home.room.pieces.values()
    rng.shuffle(edit pieces)
    one.pass_day(home)
    other.pass_day(Home { room: room_with(pieces) })
    (nap, hers) = (one.diary[day].nap, other.diary[day].nap)
    expect (nap.pose, nap.bed.bedding, nap.bed.place)
      == (hers.pose, hers.bed.bedding, hers.bed.place)
    if rng.below(2) == 0 and nap.bed.piece is some(id) {
      home.room.move(id, Place { x: rng.below(960), depth: rng.below(330) })
    }
  }

  expect one.coat == other.coat
}

test "her cushion stays flattened when it's moved, and no other is when it's taken away" {
  var home = Home { room: room_with([100, 400].map(x => piece_at(:cushion, x, depth: 200))) }
  winter = lived(1, seed: 7, room: home.room)
  expect winter.diary[0].nap.bed.piece == 0
  home.room.move(0, Place { x: 800, depth: 200 })
  expect winter.today(home).nap.bed.piece == 1
  home.room.remove(0)
  (situation, nap) = (winter.situation(home), winter.today(home).nap)
  expect nap.bed.piece == 1
  expect situation.appeal(nap.plan()) == Situation { ..situation, recent: [] }.appeal(nap.plan())
}
