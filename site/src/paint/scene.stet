// The whole picture of the room.
import browser
import ../rules/room { Piece, PieceId }
import ./backdrop { paint_backdrop, paint_climate }
import ./brush { Pen }
import ./furniture
import ./stage { foot_of, sill_height }
import ./windows { Outlook, paint_draft, paint_window }

pub data Scene { pieces: Map<PieceId, Piece>, outlook: Outlook }

pub fn paint_scene(pen: Pen, scene: Scene) {
  paint_backdrop(pen)
  for _, piece in scene.pieces { paint_climate(pen, piece) }
  for id in scene.pieces.keys()
      .sorted_by(id => (scene.pieces[id].place.depth, Int(scene.pieces[id].kind.level))) {
    paint_piece(pen, id, scene.pieces[id], scene.outlook)
    paint_front(pen, scene.pieces[id])
  }
}

fn paint_piece(pen: Pen, id: PieceId, piece: Piece, outlook: Outlook) {
  foot = foot_of(piece.place)
  pen.save()
  pen.translate(foot.x, foot.y)
  match piece.kind {
    :radiator => furniture.paint_radiator(pen, piece.setting, outlook.seconds)
    :cushion => furniture.paint_cushion(pen, id)
    :sweater => furniture.paint_old_sweater(pen)
    :basket => furniture.paint_basket(pen)
    :sill => {
      pen.translate(0, -sill_height)
      paint_window(pen, piece.setting, outlook)
      paint_draft(pen, piece.setting, outlook.seconds)
    }
  }

  pen.restore()
}

// The part of a piece that's in front of whoever is in it.
fn paint_front(pen: Pen, piece: Piece) {
  foot = foot_of(piece.place)
  pen.save()
  pen.translate(foot.x, foot.y)
  if piece.kind == :basket { furniture.paint_basket_front(pen) }
  if piece.kind == :sweater { furniture.paint_old_sweater_front(pen) }
  pen.restore()
}
