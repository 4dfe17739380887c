// The buttons that add things to the room, and those that adjust the piece that's picked.
import icons { Icon }
import ../dialogs
import ../rules/climate { air_at }
import ../rules/pigment { degrees }
import ../arranging
import ../home
import ../kitten
import ../rules/pieces { Kind, Piece, Setting }
import ../rules/piece_names { longest_piece_name, piece_name_from }
import ../rules/room { PieceId }
import ../rules/tags { label_of }

table setting_label(kind: Kind, setting: Setting) -> Str {
  :sill | :off  => "Sealed"
  :sill | :low  => "Drafty"
  :sill | :high => "Ajar"
  _     | :off  => "Off"
  _     | :low  => "Low"
  _     | :high => "High"
}

pub view Toolbar() {
  <section class="panel" aria-label="Furniture">
    <div class="row">
      for kind in Kind.all {
        <button
          class="small"
          aria-label="Add {kind.label}"
          disabled={home.room.count(kind) >= kind.most}
          on.click={arranging.add(kind)}
        >
          <Icon name={icons.plus}/>{kind.label}
        </button>
      }
      <button class="small end" on.click={dialogs.open(:knitting(kitten.winter.papers.number))}>
        <Icon name={icons.shirt}/>
        if home.sweater is none { "Knit her a sweater" } else { "Change her sweater" }
      </button>
    </div>
    <div class="row picked" tabindex="-1">
      if arranging.selected is some(id) and home.room.pieces.get(id) is some(piece) {
        <Adjustments id={id} piece={piece}/>
      } else {
        <p class="muted">
          "Drag anything in the room to move it. Pick it to turn it up, open it or take it away."
        </p>
      }
    </div>
  </section>
}

view Adjustments(id: PieceId, piece: Piece) {
  <strong id="picked">{label_of(home.room, id) else ""}</strong>
  if piece.kind is :radiator | :sill {
    <div class="segmented" role="group" aria-labelledby="picked">
      for setting in Setting.all {
        <button
          class="small"
          aria-pressed={piece.setting == setting}
          on.click={home.adjust_piece(id, setting)}
        >
          {setting_label(piece.kind, setting)}
        </button>
      }
    </div>
  }
  <span id="air" class="muted">
    "The air here is {degrees(air_at(piece.place, home.room.pieces.values(), kitten.winter.weather()))}."
  </span>
  <PieceName key={id} id={id}/>
  <button class="small ghost" on.click={arranging.remove(id)}>
    <Icon name={icons.trash_2}/>"Take away"
  </button>
}

view PieceName(id: PieceId) {
  // The field keeps what's being typed, or the space between two words would be dropped too.
  var typed = ""

  live name = home.room.names.get(id)

  fn rename(text: Str) {
    @typed = text
    home.rename_piece(id, piece_name_from(text))
  }

  <label class="name end">
    "Its name"
    <input
      maxlength={longest_piece_name}
      autocomplete="off"
      value={if piece_name_from(@typed) == @name { @typed } else { @name else "" }}
      on.input={rename(value)}
    />
  </label>
}
