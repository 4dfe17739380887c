// Marmalade is the old ginger cat. He always sleeps in his basket, on the side nearer the wall.
import ../rules/beds { Side }
import ../rules/skin { Part }
import ./figure { Ball, balls }
import ./poses { asleep }
import ./skeleton { Skeleton }
import ./vector { Vector, xyz }

// How many times her size he is.
pub const size = 1.25

pub fn skeleton(wall_flank: Side) -> Skeleton { asleep(:loaf, wall_flank) }

// Where he lies, measured from her place in the basket.
pub fn offset(wall_flank: Side) -> Vector {
  xyz(-1.0, if wall_flank == :left { 12.0 } else { -12.0 }, 0.0)
}

// His trunk and head, as they lie beside her.
pub fn bulk(wall_flank: Side) -> List<Ball> {
  own = [Part.trunk, Part.head].flat_map(part => balls(skeleton(wall_flank), part))
  own.map(ball => Ball {
    center: ball.center * size + offset(wall_flank),
    radius: ball.radius * size,
  })
}
