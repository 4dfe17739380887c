// Wraps her skin round a skeleton, to find where each patch is in that pose.
import math { pi, tau }
import ../rules/skin { Part, Site, patch_count }
import ./skeleton { Bone, Skeleton }
import ./vector { Vector, between_stops }

// A part's radii go from its root to its tip. `width` and `height` squash it out of round.
data Build { length: F64, radii: [F64; 4], width: F64 = 1.0, height: F64 = 1.0 }

table build_of(part: Part) -> Build {
  :trunk                          => Build { length: 17.5, radii: [5.8, 6.1, 5.8, 4.6] }
  :head                           => Build { length: 0.6, radii: [5.5, 5.5, 5.5, 5.5], width: 1.14, height: 0.96 }
  :muzzle                         => Build { length: 1.0, radii: [1.7, 1.7, 1.6, 1.5], width: 1.35 }
  :left_ear or :right_ear         => Build { length: 6.2, radii: [2.6, 2.3, 1.4, 0.25], height: 0.35 }
  :left_foreleg or :right_foreleg => Build { length: 11.5, radii: [2.1, 2.0, 1.6, 1.8] }
  :left_hindleg or :right_hindleg => Build { length: 12.0, radii: [3.1, 2.9, 1.6, 1.8] }
  :tail                           => Build { length: 19.0, radii: [1.6, 1.5, 1.5, 1.3] }
}

// One patch in one pose. `lie` is the way that its fur points, and `size` is its width.
pub data Spot { at: Vector, normal: Vector, lie: Vector, size: F64 }

// A ring's center and axes. `slope` is the angle by which it tips over a rounded end.
data Ring { center: Vector, axis: Vector, top: Vector, radius: F64, slope: F64 }

// The distance over the skin from the very root of a part to its very tip.
fn Build.span(self) -> F64 { @length + (@radii[0] + @radii[3]) * pi / 2.0 }

// `top` comes from the ring before, which keeps the skin from twisting where the bone bends.
fn ring_at(bone: Bone, build: Build, share: F64, top: Vector) -> Ring {
  distance = share * build.span() - build.radii[0] * pi / 2.0
  along = (distance / build.length).clamp(0.0, 1.0)
  radius = between_stops(build.radii, along)
  slope = (distance - along * build.length) / radius
  axis = bone.direction(along)
  center = bone.point(along) + axis * (radius * slope.sin())
  Ring { center, axis, top: top.square_to(axis), radius: radius * slope.cos(), slope }
}

fn spot_on(ring: Ring, build: Build, site: Site) -> Spot {
  angle = site.around() * tau
  (above, beside) = (ring.top * angle.cos(), ring.top.cross(ring.axis) * angle.sin())
  outward = (above / build.height + beside / build.width).unit()
  tipward = ring.axis * ring.slope.cos() - outward * ring.slope.sin()
  ring_spacing = build.span() / F64(site.part.rings)
  Spot {
    at: ring.center + (above * build.height + beside * build.width) * ring.radius,
    normal: outward * ring.slope.cos() + ring.axis * ring.slope.sin(),
    lie: if site.part is :trunk | :head | :muzzle { -tipward } else { tipward },
    size: max(ring_spacing, tau * ring.radius * build.width / F64(site.part.spokes)),
  }
}

// Returns a spot for every patch, in the order of their numbers.
pub fn figure(skeleton: Skeleton) -> List<Spot> {
  claim result.size == patch_count

  var spots =
    List.filled(patch_count, Spot { at: Vector {}, normal: Vector {}, lie: Vector {}, size: 0.0 })
  for part in Part.all {
    (bone, build) = (skeleton.bone(part), build_of(part))
    var top = bone.top
    for ring_number in 0..part.rings {
      ring = ring_at(bone, build, Site { part, ring: ring_number, spoke: 0 }.along(), top)
      top = ring.top
      for spoke in 0..part.spokes {
        site = Site { part, ring: ring_number, spoke }
        spots[site.patch()] = spot_on(ring, build, site)
      }
    }
  }

  spots
}

pub data Ball { center: Vector, radius: F64 }

// A few balls that roughly fill a part, for telling what's touching it.
pub fn balls(skeleton: Skeleton, part: Part) -> List<Ball> {
  (bone, build) = (skeleton.bone(part), build_of(part))
  count = if part == :head { 1 } else { 6 }
  List.filled_by(count, index => {
    along = F64(index) / 5.0
    Ball { center: bone.point(along), radius: between_stops(build.radii, along) }
  })
}
