import ./beds { Pose, suits }
import ./calendar { Day }
import ./heat { skin_warmth }
import ./pieces { Kind, Place, Setting }
import ./room { Room }
import ./samples { room_with }
import ./skin { Region, Site }
import ./sweater { Pattern }
import ./weather { Seed, weather_on }

// How much warmer her left flank is than her right, as she loafs on the first of these pieces.
fn left_over_right(pieces: [Piece]) -> Int {
  layout = Layout.of(room_with(pieces))
  plan = Plan { berth: berth_of(pieces[0]), pose: :loaf }
  warmth = skin_warmth(touches(plan, layout, Weather { sky: :cloudy, outside: 0 }, none))
  [left, right] = [Region.left_flank, Region.right_flank].map(
    flank => flank.patches().sum(patch => warmth[patch]) / flank.patches().size
  ) else panic("she has two flanks")
  left - right
}

test "the flank that faces a radiator is warmer, and the one that faces a draft is cooler" {
  (x, toward_wall) = each((300, 1), (660, -1))
  cushion = Piece { kind: :cushion, place: Place { x, depth: 80 } }
  radiator = Piece { kind: :radiator, place: Place { x, depth: 0 }, setting: :high }
  sill = Piece { ..radiator, kind: :sill }
  expect left_over_right([cushion]).abs() < 5
  expect toward_wall * left_over_right([cushion, radiator]) > 12
  expect toward_wall * left_over_right([cushion, sill]) < -20
  expect toward_wall * left_over_right([sill]) < -30
}

test "a radiator's slats warm her tail in bands, where a cushion warms it evenly" {
  (kind, bands) = each((Kind.radiator, 3), (Kind.cushion, 0))
  piece = Piece { kind, place: Place { x: 300, depth: 0 } }
  plan = Plan { berth: berth_of(piece), pose: :curl }
  touched = touches(plan, empty, Weather { sky: :cloudy, outside: 0 }, none)
  is_hot = List.filled_by(
    20,
    ring => touched[Site { part: :tail, ring: ring + 10, spoke: 4 }.patch()].temperature > 300,
  )
  expect List.filled_by(19, ring => is_hot[ring + 1] and not is_hot[ring]).count(it => it) == bands
}

const empty = Layout.of(Room())

// In an unheated room, this makes the air 13 degrees.
const freezing = Weather { sky: :cloudy, outside: 0 }
const floor = Berth { bedding: :floor, place: Place { x: 480, depth: 200 } }
const spine = Site { part: :trunk, ring: 24, spoke: 4 }.patch()
const navel = Site { part: :trunk, ring: 24, spoke: 32 }.patch()

fn berth_on(kind: Kind, setting: Setting = :off) -> Berth {
  berth_of(Piece { kind, place: Place { x: 300, depth: 0 }, setting })
}

test "in a loaf, her belly is against the bed and her back is in the air" {
  (berth, temperature, pull) = each(
    (floor, 120, 50),
    (berth_on(:sill), 130, 40),
    (berth_on(:cushion), 280, 14),
    (berth_on(:sweater), 310, 14),
  )
  touched = touches(Plan { berth, pose: :loaf }, empty, freezing, none)
  expect touched[navel] == Touch { temperature, pull }
  expect touched[spine] == Touch { temperature: 130, pull: 26 }
}

test "belly up, it's the other way round" {
  touched = touches(Plan { berth: berth_on(:cushion), pose: :belly_up }, empty, freezing, none)
  expect (touched[navel].temperature, touched[spine].temperature) == (130, 280)
}

test "a radiator's slats are as hot as it's turned up" {
  (setting, hottest) = each((Setting.low, 350), (Setting.high, 420))
  touched = touches(
    Plan { berth: berth_on(:radiator, setting: setting), pose: :loaf },
    empty,
    freezing,
    none,
  )
  expect touched.map(touch => touch.temperature).max() == hottest
}

test "her own fur covers more of her when she curls up than when she stretches out" {
  tucked = [Pose.curl, Pose.sprawl].map(
    pose => touches(Plan { berth: floor, pose }, empty, freezing, none)
      .count(touch => touch == Touch { temperature: 305, pull: 18 })
  )
  expect tucked[0] > tucked[1] > 0
}

test "the sun warms her back by nine degrees, but only on the sill" {
  (kind, warmed) = each((Kind.sill, 219), (Kind.cushion, 130))
  sunny = Weather { ..freezing, sky: :sunny }
  expect touches(Plan { berth: berth_on(kind), pose: :loaf }, empty, sunny, none)[spine].temperature
    == warmed
}

test "even a sealed window chills the flank that lies against it" {
  expect left_over_right([Piece { kind: :sill, place: Place { x: 300, depth: 0 }, setting: :off }])
    < -10
}

test "a sweater changes what touches the patches that it covers, and no others" {
  (plan, sweater) = (Plan { berth: floor, pose: :sprawl }, Pattern.fish.sweater())
  bare = touches(plan, empty, freezing, none)
  for patch, touch in touches(plan, empty, freezing, sweater) {
    expect touch
      == if sweater.covers(site_of(patch)) {
        Touch { temperature: 310, pull: 14 }
      } else {
        bare[patch]
      }
  }
}

test "in any room and nap, turning up a radiator leaves no patch colder, and warms some" (
  radiator_x: u8,
  others: List<Piece>,
  seed: Seed,
  day: Day,
  choice: (u8, u8),
) {
  var room = Room()
  _ = room.add(Piece { kind: :radiator, place: Place { x: 3 * Int(radiator_x), depth: 0 } })
  for piece in others { _ = room.add(piece) }
  warmths = Setting.all.map(setting => {
    room.adjust(0, setting)
    layout = Layout.of(room)
    berths = layout.berths()
    berth = berths[Int(choice.0) % berths.size]
    poses = Pose.all.filter(pose => suits(berth.bedding, pose))
    skin_warmth(
      touches(
        Plan { berth, pose: poses[Int(choice.1) % poses.size] },
        layout,
        weather_on(seed, day),
        none,
      )
    )
  })

  for patch in 0..patch_count {
    expect warmths[0][patch] <= warmths[1][patch] <= warmths[2][patch]
  }

  expect warmths[0] != warmths[2]
}
