import ./room { Room }
import ./winter { Home }

fn after(days: Int) -> Winter {
  var winter = Winter(3)
  for _ in 0..days { winter.pass_day(Home { room: Room.furnished() }) }
  winter
}

test "a winter comes back from its text with every hair and every nap" {
  winter = after(each(0, 1, 23, winter_days))
  expect json.decode<Record>(json.encode(Record.of(winter))).winter() == winter
}

test "a record that has lost or gained a hair is refused" {
  var record = Record.of(after(3))
  if each(true, false) { _ = record.hairs[1].pop() } else { record.hairs[1].push(300) }
  expect record.winter() is none
}
