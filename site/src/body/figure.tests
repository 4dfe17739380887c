import ../rules/beds { Pose, Side }
import ../rules/skin { Region, site_of }
import ./poses { asleep, lying_down, sitting, standing }

fn middle_of(region: Region, spots: [Spot]) -> Vector {
  var sum = Vector {}
  for patch in region.patches() { sum += spots[patch].at }
  sum / F64(region.patches().size)
}

test "each region is where its name says" {
  spots = figure(standing)
  for region in Region.all {
    side = middle_of(region, spots).y
    if region.label.starts_with("Left") {
      expect side > 2.0
    } else if region.label.starts_with("Right") {
      expect side < -2.0
    } else {
      expect side.abs() < 0.01
    }
  }

  expect middle_of(:back, spots).z > middle_of(:belly, spots).z + 6.0
  expect middle_of(:face, spots).x > middle_of(:crown, spots).x
}

// If a pose tore the skin or shuffled it, patches that are next to each other would come apart.
test "in every pose, and on the way to it, each patch stays beside its neighbors" {
  pose = Pose.all[each(0..5)]
  lying = lying_down(pose, each(Side.left, Side.right), each(0.0, 0.25, 0.5, 0.75, 1.0))
  spots = figure(each(lying, sitting))
  for patch in 0..patch_count {
    site = site_of(patch)
    beside = Site { ..site, spoke: (site.spoke + 1) % site.part.spokes }
    beyond = Site { ..site, ring: min(site.ring + 1, site.part.rings - 1) }
    for neighbor in [beside, beyond] {
      expect (spots[patch].at - spots[neighbor.patch()].at).length() < 2.5
    }
  }
}

test "stretched out, she lies on the flank that she turns to the wall" {
  on_left = figure(asleep(:sprawl, :left))
  on_right = figure(asleep(:sprawl, :right))
  expect middle_of(:left_flank, on_left).z + 5.0 < middle_of(:right_flank, on_left).z
  expect middle_of(:right_flank, on_right).z + 5.0 < middle_of(:left_flank, on_right).z
}
