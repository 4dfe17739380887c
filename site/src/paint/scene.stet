// The whole picture of the room.
import browser
import ../body/walker { Walker }
import ../rules/beds { berth_of }
import ../rules/sweater { Sweater }
import ../rules/winter { Winter }
import ./cast { Cast }
import ../rules/pieces { Piece, floor_piece_depth }
import ../rules/room { PieceId, Room }
import ./backdrop { paint_backdrop, paint_climate }
import ./brush { Pen }
import ./furniture
import ./stage { foot_of, sill_height }
import ./windows { Outlook, paint_draft, paint_window }

pub data Scene { room: Room, outlook: Outlook, walker: Walker }

type Layer = piece(PieceId) | front(PieceId) | kitten

pub fn paint_scene(pen: Pen, scene: Scene, edit cast: Cast, winter: Winter, sweater: Sweater?) {
  (pieces, seconds) = (scene.room.pieces, scene.outlook.seconds)
  paint_backdrop(pen)
  cast.picture.paint(pen, scene.room, winter)
  for _, piece in pieces { paint_climate(pen, piece) }
  for layer in back_to_front(scene) {
    match layer {
      :piece(id) => {
        paint_piece(pen, id, pieces[id], scene.outlook)
        if pieces[id].kind == :basket { cast.paint_marmalade(pen, berth_of(pieces[id]), seconds) }
      }
      :front(id) => paint_front(pen, pieces[id])
      :kitten => cast.paint_kitten(pen, scene.walker, winter, sweater, seconds)
    }
  }
}

// A piece counts from its back edge, so that she's painted over any that she's standing on.
fn back_to_front(scene: Scene) -> List<Layer> {
  var layers: List<(Int, Layer)> = [(scene.walker.depth.to_int_clamped(), :kitten)]
  for id, piece in scene.room.pieces {
    behind = if piece.kind == :sill { floor_piece_depth } else { floor_piece_depth / 2 }
    layers.push((piece.place.depth - behind, :piece(id)))
    layers.push((piece.place.depth + 1, :front(id)))
  }

  layers.sorted_by(layer => layer.0).map(layer => layer.1)
}

fn paint_piece(pen: Pen, id: PieceId, piece: Piece, outlook: Outlook) {
  foot = foot_of(piece.place)
  pen.save()
  pen.translate(foot.x, foot.y)
  match piece.kind {
    :radiator => furniture.paint_radiator(pen, piece.setting, outlook.seconds)
    :cushion => furniture.paint_cushion(pen, id)
    :sweater => furniture.paint_old_sweater(pen)
    :basket => furniture.paint_basket(pen)
    :sill => {
      pen.translate(0, -sill_height)
      paint_window(pen, piece.setting, outlook)
      paint_draft(pen, piece.setting, outlook.seconds)
    }
  }

  pen.restore()
}

// The part of a piece that's in front of whoever is in it.
fn paint_front(pen: Pen, piece: Piece) {
  foot = foot_of(piece.place)
  pen.save()
  pen.translate(foot.x, foot.y)
  if piece.kind == :basket { furniture.paint_basket_front(pen) }
  if piece.kind == :sweater { furniture.paint_old_sweater_front(pen) }
  pen.restore()
}
