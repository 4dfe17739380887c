import ./pieces { Kind, Piece, Setting }
import ./samples { room_with }
import ./weather { Sky }

const freezing = Weather { sky: :cloudy, outside: 0 }

fn situation(pieces: [Piece], wanted: Temperature, loneliness: Percent = 0) -> Situation {
  layout = Layout.of(room_with(pieces))
  Situation { layout, weather: freezing, mood: Mood { wanted, loneliness }, wool: 0, recent: [] }
}

const cushion = Piece { kind: :cushion, place: Place { x: 800, depth: 300 } }
const basket = Piece { kind: :basket, place: Place { x: 150, depth: 200 } }
const radiator = Piece { kind: :radiator, place: Place { x: 100, depth: 0 } }
const sill = Piece { kind: :sill, place: Place { x: 100, depth: 0 }, setting: :off }

test "in an empty room she curls up on the floor" {
  plan = situation([], 250).choose()
  expect (plan.berth.bedding, plan.pose) == (Bedding.floor, Pose.curl)
}

test "when the furniture covers the floor, she isn't offered it" {
  spots = [(480, 180), (200, 100), (760, 100), (480, 300), (200, 280), (760, 280)]
  kinds: List<Kind> = [:cushion, :cushion, :cushion, :sweater, :sweater, :basket]
  pieces = List.filled_by(6, i => Piece {
    kind: kinds[i],
    place: Place { x: spots[i].0, depth: spots[i].1 },
  })

  expect situation(pieces[..5], 0).options().any(plan => plan.berth.bedding == :floor)
  expect situation(pieces, 0).options().map(plan => plan.berth.bedding.name)
    == kinds.map(kind => kind.name)
}

// The air is 13 degrees, the cushion adds 3, and curling up adds 4.5.
test "comfort is full at the warmth that she wants, and its warm part halves 5.5 degrees away" {
  plan = Plan { berth: berth_of(cushion), pose: :curl }
  expect situation([cushion], 205).appeal(plan) == Appeal { comfort: 100, company: 0 }
  expect situation([cushion], 260).appeal(plan) == Appeal { comfort: 65, company: 0 }
}

test "she uncurls as she gets warmer than she'd like" {
  poses = [205, 175, 145, 115].map(wanted => situation([cushion], wanted).choose().pose)
  expect poses == [Pose.curl, Pose.loaf, Pose.sprawl, Pose.belly_up]
}

test "loneliness takes her from a better bed to Marmalade" {
  expect situation([cushion, basket], 205).choose().berth.bedding == :cushion
  expect situation([cushion, basket], 205, loneliness: 40).choose().pose == :snuggle
}

test "she leaves the cushion for the radiator only when it's on" {
  expect situation([cushion, radiator], 290).choose().berth.bedding == :radiator
  expect situation([cushion, Piece { ..radiator, setting: :off }], 290).choose().berth.bedding
    == :cushion
}

test "sunshine draws her to the sill" {
  cloudy = situation([cushion, sill], 250)
  sunny = Situation { ..cloudy, weather: Weather { ..freezing, sky: :sunny } }
  expect cloudy.choose().berth.bedding == :cushion
  expect sunny.choose().berth.bedding == :sill
}

test "of two beds that are alike, she takes the one that she hasn't flattened" {
  fresh = situation([cushion, Piece { ..cushion, place: Place { x: 200, depth: 300 } }], 205)
  first = fresh.choose()
  second =
    Situation { ..fresh, recent: [Hollow { bedding: :cushion, place: first.berth.place }] }.choose()
  expect second.berth.bedding == :cushion and second.berth != first.berth
}

test "Marmalade is worth all her loneliness, birds three quarters, and hearing him a quarter" {
  (sky, birds) = each((Sky.sunny, 30), (Sky.cloudy, 30), (Sky.snowy, 30), (Sky.rainy, 0))
  far_sill = Piece { ..sill, place: Place { x: 800, depth: 0 } }
  lonely = Situation {
    ..situation([basket], 250, loneliness: 40),
    weather: Weather { ..freezing, sky },
  }

  cushions = [449, 450].map(x => Piece { ..cushion, place: Place { x, depth: 200 } })
  expect cushions.map(piece => lonely.company(berth_of(piece))) == [10, 0]
  expect lonely.company(berth_of(basket)) == 40
  expect lonely.company(berth_of(far_sill)) == birds

  // A window that's within earshot of him gives the better of the two, and not both.
  expect lonely.company(berth_of(sill)) == max(birds, 10)
}

// The air is 13 degrees, and a loaf adds 1.5. A radiator adds a third of what it's hotter by.
test "how warm each bed feels" {
  cold = situation([], 250)
  berths = [
    bare_floor(cold.layout.pieces) else panic("the room is empty"),
    berth_of(sill),
    berth_of(cushion),
    berth_of(Piece { ..cushion, kind: :sweater }),
    berth_of(basket),
  ]
  expect berths.map(berth => cold.felt(Plan { berth, pose: :loaf })) == [135, 145, 175, 215, 205]
  radiators = Setting.all.map(setting => berth_of(Piece { ..radiator, setting }))
  expect radiators.map(berth => cold.felt(Plan { berth, pose: :loaf })) == [135, 135 + 73, 135 + 96]
}

test "sunshine warms only the sill, and a sweater warms her by how much of it is knitted" {
  cloudy = situation([], 250)
  sunny = Situation { ..cloudy, weather: Weather { ..freezing, sky: :sunny } }
  plans = [sill, cushion].map(piece => Plan { berth: berth_of(piece), pose: :loaf })
  expect plans.map(plan => sunny.felt(plan) - cloudy.felt(plan)) == [75, 0]
  expect plans.map(plan => Situation { ..cloudy, wool: 60 }.felt(plan) - cloudy.felt(plan))
    == [30, 30]
}

test "each recent nap flattens its own bed by 9%, even if that has been moved since" {
  plan = Plan { berth: berth_of(cushion), pose: :curl }
  own = Hollow { bedding: :cushion, place: cushion.place }
  moved = Hollow { ..own, place: basket.place }
  other = Hollow { ..moved, other_beds: [cushion.place] }
  replaced = Hollow { ..own, bedding: :radiator }
  fresh = situation([cushion], 205)
  expect Situation { ..fresh, recent: [own, moved, own] }.comfort(plan) == 73
  expect Situation { ..fresh, recent: [other, replaced, own] }.comfort(plan) == 91
}

test "a hollow goes with its cushion, even past another, and is in the nearer of two that have moved" {
  (stayed_at, comforts) = each((500, [100, 91]), (480, [91, 100]))
  hollow = Hollow {
    bedding: :cushion,
    place: Place { x: 200, depth: 300 },
    other_beds: [Place { x: stayed_at, depth: 300 }],
  }

  pieces = [Piece { ..cushion, place: Place { x: 500, depth: 300 } }, cushion]
  later = Situation { ..situation(pieces, 205), recent: [hollow] }
  expect pieces.map(piece => later.comfort(Plan { berth: berth_of(piece), pose: :curl }))
    == comforts
}

test "she only snuggles in the basket, and can't lie belly up in the old sweater" {
  poses = Bedding.all.map(bedding => Pose.all.filter(pose => suits(bedding, pose)))
  for bedding in [Bedding.floor, Bedding.radiator, Bedding.sill, Bedding.cushion] {
    expect poses[Int(bedding)] == [Pose.curl, Pose.loaf, Pose.sprawl, Pose.belly_up]
  }

  expect poses[Int(Bedding.sweater)] == [Pose.curl, Pose.loaf, Pose.sprawl]
  expect poses[Int(Bedding.basket)] == [Pose.snuggle]
}
