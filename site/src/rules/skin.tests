test "the regions' lists of patches hold every patch once" {
  var listed = List<Patch>()
  for region in Region.all {
    for patch in region.patches() {
      expect region_of(patch) == region
      listed.push(patch)
    }
  }

  expect listed.sorted() == List<Patch>.filled_by(patch_count, patch => patch)
}

test "the flanks mirror each other across her spine" {
  left = Region.left_flank.patches().map(patch => site_of(patch).around())
  right = Region.right_flank.patches().map(patch => 1.0 - site_of(patch).around())
  expect left.size == right.size
  for i, turn in left.sorted() { expect turn.is_near(right.sorted()[i], 0.0001) }
  expect left.all(turn => 0.0 < turn < 0.5)
}

expect site_of(0) == Site { part: :trunk, ring: 0, spoke: 0 }
expect site_of(2688 + 41) == Site { part: :head, ring: 1, spoke: 1 }
expect region_of(patch_count - 1) == :tail

test "within a part, a patch's neighbors are one step away, and have it as a neighbor too" {
  for patch in 0..patch_count {
    site = site_of(patch)
    others = site.neighbors().filter(other => other != patch and site_of(other).part == site.part)
    is_at_end = site.ring == 0 or site.ring == site.part.rings - 1
    expect Set.of(others).size == if is_at_end { 3 } else { 4 }
    for other in others.map(other => site_of(other)) {
      round = (other.spoke - site.spoke).abs()
      expect (other.ring - site.ring).abs() + min(round, site.part.spokes - round) == 1
      expect other.neighbors().has(patch)
    }
  }
}

test "each part is joined to the region that it grows from" {
  roots = Part.all.map(part => region_of(Site { part, ring: 0, spoke: 0 }.neighbors()[2]).name)
  expect roots.join(" ")
    == "back ruff face crown crown left_flank right_flank left_flank right_flank back"
}
