import ./calendar { winter_days }
import ./cats { Cat }
import ./room { Kind, Piece, Place, Room }
import ./winter { Home }

fn raised(take winter: Winter, room: Room, days: Int) -> Winter {
  for _ in 0..days { winter.pass_day(Home { room }) }
  winter
}

fn littermate_of(winter: Winter) -> Winter { Cat { name: "Mochi", winter }.new_littermate(2) }

fn only_basket(x: Int) -> Room {
  var room = Room()
  _ = room.add(Piece { kind: Kind.basket, place: Place { x, depth: 240 } })
  room
}

test "littermates in one room have the same hairs and naps, whatever the winter" (seed: u16) {
  one = raised(Winter(seed), Room.furnished(), 2)
  other = raised(littermate_of(one), Room.furnished(), 2)
  expect one.coat == other.coat and one.diary == other.diary
}

test "after a whole winter in one room, littermates' March portraits don't differ at all" {
  one = raised(Winter(7), Room.furnished(), winter_days)
  other = raised(littermate_of(one), Room.furnished(), winter_days)
  expect one.coat == other.coat and one.diary == other.diary
  (first, second) = (Shading.of(:end_of(:march), one), Shading.of(:end_of(:march), other))
  expect by_region(first, second).map(row => row.difference) == List.filled(15, 0)
  expect by_patch(first, second).all(difference => difference == 0)
  expect verdict(by_region(first, second)) == "No region differs."
}

test "moving the basket across the room turns the flanks about 21 points in opposite ways" {
  one = raised(Winter(each(u16(3), u16(7), u16(900))), only_basket(340), 61)
  other = raised(littermate_of(one), only_basket(620), 61)
  rows = by_region(Shading.of(:end_of(:november), one), Shading.of(:end_of(:november), other))
  expect rows[7].region == :left_flank and 19 <= rows[7].difference <= 23
  expect rows[8].region == :right_flank and -23 <= rows[8].difference <= -19
}

test "against her arrival, each difference is October's shade and no patch is paler" {
  winter = raised(Winter(7), Room.furnished(), 40)
  october = Portrait.end_of(:october)
  (first, second) = (Shading.of(:arrival, winter), Shading.of(october, winter))
  expect by_region(first, second).map(row => row.difference)
    == Region.all.map(region => Int(october.shade(winter, region)))
  expect by_patch(first, second).all(difference => difference >= 0)
}

fn verdict_on(differences: [Int]) -> Text {
  verdict(List.filled_by(differences.size, i => Contrast {
    region: Region.all[i],
    first: 50,
    second: 50 + differences[i],
    difference: differences[i],
  }))
}

expect verdict_on([0, 0, 0]) == "No region differs."

expect verdict_on([0, 0, 1])
  == "The crown differs most: it's 1 point darker in the second portrait."

expect verdict_on([3, 0, 2, -9, 9])
  == "The left ear differs most: it's 9 points paler in the second portrait."

expect verdict_on([3, 0, 2, 9, -9])
  == "The left ear differs most: it's 9 points darker in the second portrait."
