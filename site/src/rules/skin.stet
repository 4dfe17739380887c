// The map of a cat's skin. Each part of her is a tube that's closed at both ends, and is covered by
// a grid of patches: rings from its root to its tip, and spokes round it. Nothing here depends on
// her pose, so a patch's number names the same piece of skin for her whole life.

pub const patch_count = 5416

pub type Patch = Int where 0 <= it < patch_count

// The patches of a part are numbered from `first`, ring by ring.
pub table Part  | first: Int | rings: Int | spokes: Int {
  trunk         | 0          | 48         | 56
  head          | 2688       | 24         | 40
  muzzle        | 3648       | 6          | 16
  left_ear      | 3744       | 8          | 12
  right_ear     | 3840       | 8          | 12
  left_foreleg  | 3936       | 20         | 14
  right_foreleg | 4216       | 20         | 14
  left_hindleg  | 4496       | 20         | 14
  right_hindleg | 4776       | 20         | 14
  tail          | 5056       | 30         | 12
}

// The spokes go over the top of a part toward her left. This many come before its topmost line.
pub const spokes_before_top = 4

pub data Site { part: Part, ring: Int, spoke: Int }
  where 0 <= ring < part.rings and 0 <= spoke < part.spokes

// A region is a rectangle of one part's grid, which leaves out `end_ring` and `end_spoke`.
pub table Region | label: Str | part: Part | ring: Int | end_ring: Int | spoke: Int
    | end_spoke: Int {
  face          | "Face"           | :head          | 15 | 24 | 0  | 40
  muzzle        | "Muzzle"         | :muzzle        | 0  | 6  | 0  | 16
  crown         | "Crown"          | :head          | 0  | 15 | 0  | 40
  left_ear      | "Left ear"       | :left_ear      | 0  | 8  | 0  | 12
  right_ear     | "Right ear"      | :right_ear     | 0  | 8  | 0  | 12
  ruff          | "Ruff"           | :trunk         | 36 | 48 | 0  | 56
  back          | "Back"           | :trunk         | 0  | 36 | 0  | 8
  left_flank    | "Left flank"     | :trunk         | 0  | 36 | 8  | 25
  right_flank   | "Right flank"    | :trunk         | 0  | 36 | 39 | 56
  belly         | "Belly"          | :trunk         | 0  | 36 | 25 | 39
  left_foreleg  | "Left foreleg"   | :left_foreleg  | 0  | 20 | 0  | 14
  right_foreleg | "Right foreleg"  | :right_foreleg | 0  | 20 | 0  | 14
  left_hindleg  | "Left hind leg"  | :left_hindleg  | 0  | 20 | 0  | 14
  right_hindleg | "Right hind leg" | :right_hindleg | 0  | 20 | 0  | 14
  tail          | "Tail"           | :tail          | 0  | 30 | 0  | 12
}

pub fn Region.has(self, site: Site) -> Bool {
  site.part == @part and @ring <= site.ring < @end_ring and @spoke <= site.spoke < @end_spoke
}

pub fn Site.patch(self) -> Patch { @part.first + @ring * @part.spokes + @spoke }

fn part_of(patch: Patch) -> Part {
  claim result.first <= patch < result.first + result.rings * result.spokes

  Part.all.last_where(part => part.first <= patch) else panic("the trunk starts at patch 0")
}

pub fn site_of(patch: Patch) -> Site {
  claim result.patch() == patch

  part = part_of(patch)
  offset = patch - part.first
  Site { part, ring: offset / part.spokes, spoke: offset % part.spokes }
}

// Every patch of skin belongs to exactly one region.
pub fn region_of(patch: Patch) -> Region {
  claim never panics
  claim every region: Region { region.has(site_of(patch)) == (region == result) }

  site = site_of(patch)
  Region.all.first_where(region => region.has(site)) else panic("the regions cover the skin")
}

// No two places on her body share a patch.
pub proof fn sites_have_their_own_patches(site: Site) { claim site_of(site.patch()) == site }

// Each patch of the region, just once.
pub fn Region.patches(self) -> List<Patch> {
  claim every patch: Patch { result.count_of(patch) == Int(region_of(patch) == self) }
  claim result.size > 0

  var patches = List<Patch>()
  for ring in @ring..@end_ring {
    for spoke in @spoke..@end_spoke {
      invariant every patch: Patch {
        site = site_of(patch)
        patches.count_of(patch)
          == Int(@has(site) and (site.ring < ring or (site.ring == ring and site.spoke < spoke)))
      }

      proof sites_have_their_own_patches(Site { part: @part, ring, spoke })
      patches.push(Site { part: @part, ring, spoke }.patch())
    }
  }

  patches
}

// A patch that can stand for its region. On a leg, it's one that's clear of her body.
pub fn Region.middle(self) -> Patch {
  claim region_of(result) == self

  Site {
    part: @part,
    ring: (@ring + 2 * @end_ring) / 3,
    spoke: if @end_spoke - @spoke == @part.spokes {
      spokes_before_top
    } else {
      (@spoke + @end_spoke) / 2
    },
  }.patch()
}

// How far a site is along its part, from 0 at the root to 1 at the tip.
pub fn Site.along(self) -> F64 { (F64(@ring) + 0.5) / F64(@part.rings) }

// How far round its part a site is, as a fraction of a turn from the top toward her left.
pub fn Site.around(self) -> F64 { (F64(@spoke - spokes_before_top) + 0.5) / F64(@part.spokes) }

// The four patches that a site trades warmth with. A part's first ring is joined to the part that
// it grows from, and a site stands in for any neighbor that it lacks.
pub fn Site.neighbors(self) -> [Patch; 4] {
  ring_start = @part.first + @ring * @part.spokes
  here = @patch()
  [
    ring_start + (@spoke + 1) % @part.spokes,
    ring_start + (@spoke + @part.spokes - 1) % @part.spokes,
    if @ring > 0 { here - @part.spokes } else { joint(@part)?.patch() else here },
    if @ring + 1 < @part.rings { here + @part.spokes } else { here },
  ]
}

table joint(part: Part) -> Site? {
  :trunk         => none
  :head          => Site { part: :trunk, ring: 47, spoke: 4 }
  :muzzle        => Site { part: :head, ring: 22, spoke: 24 }
  :left_ear      => Site { part: :head, ring: 12, spoke: 9 }
  :right_ear     => Site { part: :head, ring: 12, spoke: 38 }
  :left_foreleg  => Site { part: :trunk, ring: 33, spoke: 20 }
  :right_foreleg => Site { part: :trunk, ring: 33, spoke: 43 }
  :left_hindleg  => Site { part: :trunk, ring: 13, spoke: 20 }
  :right_hindleg => Site { part: :trunk, ring: 13, spoke: 43 }
  :tail          => Site { part: :trunk, ring: 4, spoke: 4 }
}
