import ./skin { patch_count, region_of, site_of }

test "opening one stitch bares four patches on each flank, and nothing else" (stitch: Stitch) {
  plain = Pattern.plain.sweater()
  var holed = copy plain
  holed.is_open[stitch] = true
  var bared = List<Site>()
  for patch in 0..Part.trunk.rings * Part.trunk.spokes {
    if plain.covers(site_of(patch)) != holed.covers(site_of(patch)) { bared.push(site_of(patch)) }
  }

  expect bared.size == 8
  expect bared.count(site => 0.0 < site.around() < 0.5) == 4
}

test "a sweater has no sleeves or hood" {
  plain = Pattern.plain.sweater()
  for patch in 0..patch_count {
    if plain.covers(site_of(patch)) { expect region_of(patch).part == :trunk }
  }
}

expect Pattern.all.map(pattern => pattern.sweater().wool()) == [100, 53, 45, 63, 49]

test "the chart's first stitch is by her spine and tail, and its last by her belly and head" {
  (stitch, ring, spokes) = each((0, 16, [8, 55]), (stitch_count - 1, 37, [25, 38]))
  var holed = Pattern.plain.sweater()
  holed.is_open[stitch] = true
  for spoke in spokes { expect not holed.covers(Site { part: :trunk, ring, spoke }) }
}
