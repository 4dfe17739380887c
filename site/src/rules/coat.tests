import ./skin { region_of }

fn grow_for(edit coat: Coat, days: Int, temperature: Temperature) {
  warmth = List.filled(patch_count, temperature)
  for _ in 0..days { coat.grow(warmth) }
}

test "about a tenth of the patches grow a hair each day" {
  day = each(0..10)
  due = List.filled_by(patch_count, patch => is_due(patch, day)).count(it => it)
  expect due is 541 | 542
}

test "a cold spell takes forty days to come in, and forty to grow out" {
  var coat = Coat()
  grow_for(edit coat, 40, 270)
  grow_for(edit coat, 40, 380)
  for patch in [0, 1234, patch_count - 1] {
    shades = [0, 10, 20, 30, 40, 50, 60, 70, 80].map(days => coat.shade(patch, days))
    expect shades == [0, 25, 50, 75, 100, 75, 50, 25, 0]
  }
}

test "only the cool region darkens" {
  var coat = Coat()
  warmth = List<Temperature>.filled_by(patch_count, patch => if region_of(patch) == :tail {
    300
  } else {
    380
  })

  for _ in 0..20 { coat.grow(warmth) }
  for region in Region.all {
    expect coat.region_shade(region, 20) == (if region == :tail { 35 } else { 0 })
  }
}
