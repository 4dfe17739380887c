test "the regions' lists of patches hold every patch once" {
  var listed = List<Patch>()
  for region in Region.all {
    for patch in region.patches() {
      expect region_of(patch) == region
      listed.push(patch)
    }
  }

  expect listed.sorted() == List<Patch>.filled_by(patch_count, patch => patch)
}

test "the flanks mirror each other across her spine" {
  left = Region.left_flank.patches().map(patch => site_of(patch).around())
  right = Region.right_flank.patches().map(patch => 1.0 - site_of(patch).around())
  expect left.size == right.size
  for i, turn in left.sorted() { expect turn.is_near(right.sorted()[i], 0.0001) }
  expect left.all(turn => 0.0 < turn < 0.5)
}

expect site_of(0) == Site { part: :trunk, ring: 0, spoke: 0 }
expect site_of(2688 + 41) == Site { part: :head, ring: 1, spoke: 1 }
expect region_of(patch_count - 1) == :tail
