import ./beds { beds_in }
import ./choice { Nap }
import ./coat { Coat }
import ./papers { Papers }
import ./pieces { Kind }
import ./room { Room }
import ./skin { patch_count }
import ./sweater { Pattern }
import ./samples { live_on, lived, piece_at, room_with }

fn only(kind: Kind, x: Int) -> Room { room_with([piece_at(kind, x, depth: 200)]) }

test "a portrait counts only its own month, and the side that Marmalade was on" {
  stripes = Pattern.stripes.sweater()
  var winter = lived(31, seed: 7, room: only(:cushion, 200))
  live_on(edit winter, 1, room: only(:basket, 200), sweater: stripes)
  live_on(edit winter, 20, room: only(:basket, 800))
  live_on(edit winter, 4, room: only(:cushion, 800), sweater: stripes)
  live_on(edit winter, 1, room: Room(), sweater: stripes)
  live_on(edit winter, 7, room: only(:cushion, 800), sweater: stripes)

  november = Portrait.end_of(:november)
  expect november.habits(winter).map(habit => (habit.bedding.name, habit.naps))
    == [("basket", 21), ("cushion", 8), ("floor", 1)]
  expect november.caption(winter) == "Most often beside Marmalade"
  expect november.remarks(winter)[0].starts_with("Her right flank is the paler")
  expect november.remarks(winter)[1..] == [
    "Marmalade kept her left side warm on 1 day.",
    "Marmalade kept her right side warm on 20 days.",
    "She wore her sweater on 10 days.",
  ]

  october = Portrait.end_of(:october)
  expect october.caption(winter) == "Most often on the cushion"
  expect october.change(winter, :tail) + november.change(winter, :tail)
    == november.shade(winter, :tail)
}

expect taken_by(30) == [Portrait.arrival]
expect taken_by(31) == [Portrait.arrival, Portrait.end_of(:october)]

expect compare_flanks(10, 40)
  == "Her left flank is the paler, at 10% dark against 40% on her right."

expect compare_flanks(23, 20)
  == "Her flanks are much alike, at 23% dark on the left and 20% on the right."

test "a portrait's numbers are those of its own day" {
  var coat = Coat()
  for day in 0..70 {
    coat.grow(List.filled(patch_count, if day < 31 { 290 } else { 330 }))
  }

  nap = Nap { bed: beds_in(Room())[0], pose: :curl }
  winter = Winter.resumed(Papers { number: 1 }, 1, coat, List.filled(70, DiaryEntry {
    nap,
    wore_sweater: false,
  }))

  // October's hairs are 80% dark, and November's 40%. By October's end nine patches in ten have
  // three of its hairs, and the rest have four. By November's, each has one left.
  (october, november) = (Portrait.end_of(:october), Portrait.end_of(:november))
  expect (october.shade(winter, :tail), october.change(winter, :tail)) == (62, 62)
  expect (november.shade(winter, :tail), november.change(winter, :tail)) == (50, -12)
}

expect compare_flanks(24, 20)
  == "Her right flank is the paler, at 20% dark against 24% on her left."

test "named beds end the remarks: the most used first, then the earliest, and for this month alone" {
  var coat = Coat()
  for _ in 0..61 { coat.grow(List.filled(patch_count, 300)) }
  nap = Nap { bed: beds_in(Room())[0], pose: :curl }
  var diary = List.filled(61, DiaryEntry { nap, wore_sweater: true })
  names: List<Name> = [
    "Last month", "Moss", "Once", "Zinc", "Ash", "Moss", "Ash", "Zinc", "Most", "Most", "Most",
  ]
  for i, name in names { diary[29 + i].bed_name = name }
  winter = Winter.resumed(Papers { number: 1 }, 1, coat, diary)

  expect Portrait.end_of(:november).remarks(winter)[1..] == [
    "She wore her sweater on 30 days.",
    "Most was her bed on 3 days.",
    "Zinc was her bed on 2 days.",
    "Ash was her bed on 2 days.",
    "Once was her bed on 1 day.",
    "Moss was her bed on 1 day.",
  ]
}
