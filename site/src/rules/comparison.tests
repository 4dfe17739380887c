import ./calendar { winter_days }
import ./cats { Cat }
import ./room { Room }
import ./samples { live_on, lived, piece_at, room_with }

fn littermate_of(winter: Winter) -> Winter { Cat { name: "Mochi", winter }.new_littermate(2) }

fn only_basket(x: Int) -> Room { room_with([piece_at(:basket, x, depth: 240)]) }

test "littermates in one room have the same hairs and naps, whatever the winter" (seed: u16) {
  one = lived(2, seed: seed)
  var other = littermate_of(one)
  live_on(edit other, 2)
  expect one.coat == other.coat and one.diary == other.diary
}

test "after a whole winter in one room, littermates' March portraits don't differ at all" {
  one = lived(winter_days, seed: 7)
  var other = littermate_of(one)
  live_on(edit other, winter_days)
  expect one.coat == other.coat and one.diary == other.diary
  (first, second) = (Shading.of(:end_of(:march), one), Shading.of(:end_of(:march), other))
  expect by_region(first, second).map(row => row.difference) == List.filled(15, 0)
  expect by_patch(first, second).all(difference => difference == 0)
  expect verdict(by_region(first, second)) == "No region differs."
}

test "moving the basket across the room turns the flanks about 21 points in opposite ways" {
  one = lived(61, seed: each(u16(3), u16(7), u16(900)), room: only_basket(340))
  var other = littermate_of(one)
  live_on(edit other, 61, room: only_basket(620))
  rows = by_region(Shading.of(:end_of(:november), one), Shading.of(:end_of(:november), other))
  expect rows[7].region == :left_flank and 19 <= rows[7].difference <= 23
  expect rows[8].region == :right_flank and -23 <= rows[8].difference <= -19
}

test "against her arrival, each difference is October's shade and no patch is paler" {
  winter = lived(40, seed: 7)
  october = Portrait.end_of(:october)
  (first, second) = (Shading.of(:arrival, winter), Shading.of(october, winter))
  expect by_region(first, second).map(row => row.difference)
    == Region.all.map(region => Int(october.shade(winter, region)))
  expect by_patch(first, second).all(difference => difference >= 0)
}

fn verdict_on(differences: [Int]) -> Text {
  verdict(List.filled_by(differences.size, i => Contrast {
    region: Region.all[i],
    first: 50,
    second: 50 + differences[i],
    difference: differences[i],
  }))
}

expect verdict_on([0, 0, 0]) == "No region differs."

expect verdict_on([0, 0, 1])
  == "The crown differs most: it's 1 point darker in the second portrait."

expect verdict_on([3, 0, 2, -9, 9])
  == "The left ear differs most: it's 9 points paler in the second portrait."

expect verdict_on([3, 0, 2, 9, -9])
  == "The left ear differs most: it's 9 points darker in the second portrait."
