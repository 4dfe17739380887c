// The pieces of furniture, and the places where they can stand. A unit is about a quarter of a
// centimeter.
import json { Json }

pub const room_width = 960
pub const nearest_to_wall = 80
pub const room_depth = 330
pub const floor_piece_depth = 120

// `x` is measured from the left wall, and `depth` from the back wall.
pub data Place { x: Int, depth: Int } where 0 <= x <= room_width and 0 <= depth <= room_depth
pub Place is Json

pub fn Place.near(x: Int, depth: Int) -> Place {
  Place { x: x.clamp(0, room_width), depth: depth.clamp(0, room_depth) }
}

pub fn Place.distance_to(self, other: Place) -> F64 {
  F64(@x - other.x).hypot(F64(@depth - other.depth))
}

// It puts places in the same order as their distance does, and is exact.
pub fn Place.squared_distance_to(self, other: Place) -> Int {
  (@x - other.x) * (@x - other.x) + (@depth - other.depth) * (@depth - other.depth)
}

// Pieces only get in each other's way on the same level, so a radiator fits under a window.
pub type Level = high_on_wall | low_on_wall | floor

pub table Kind | label: Str           | level: Level  | width: Int | most: Int {
  radiator     | "Radiator"           | :low_on_wall  | 170        | 3
  sill         | "Windowsill"         | :high_on_wall | 200        | 3
  cushion      | "Cushion"            | :floor        | 180        | 3
  sweater      | "Old sweater"        | :floor        | 180        | 2
  basket       | "Marmalade's basket" | :floor        | 200        | 1
}

pub Kind is Json

// How far a radiator is turned up, or how much air a window lets in.
pub type Setting = off | low | high
pub Setting is Json

pub data Piece { kind: Kind, place: Place, setting: Setting = :low }
pub Piece is Json

pub fn Piece.is_inside(self) -> Bool {
  is_clear_of_side_walls = @kind.width / 2 <= @place.x <= room_width - @kind.width / 2
  is_clear_of_side_walls
    and (if @kind.level == :floor { @place.depth >= nearest_to_wall } else { @place.depth == 0 })
}

pub fn overlap(a: Piece, b: Piece) -> Bool {
  a.kind.level == b.kind.level
    and 2 * (a.place.x - b.place.x).abs() < a.kind.width + b.kind.width
    and (a.place.depth - b.place.depth).abs() < floor_piece_depth
}
