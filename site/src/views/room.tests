import test_tabs { BoundingBox, BrowserTab, css, role }
import ../helpers { name_piece, open_page, store_room, text_of }
import ../rules/pieces { Kind, Place }
import ../rules/piece_names { Name, piece_name_from }
import ../rules/room { Room }
import ../canvases { point_in_room }

with test_tabs

fn are_tags_in_picture(tab: BrowserTab) -> Bool {
  room = tab.bounding_box(css("#room"))
  tab.bounding_boxes(css(".tag")).all(
    tag => room.x - 0.5 <= tag.x <= room.x + room.width - tag.width + 0.5
      and room.y <= tag.y <= room.y + room.height - tag.height
  )
}

test "the widest names stay in the picture at each side of a phone, in every tab" {
  set_time_limit(120s)
  (tab, widest) = (open_page(frame_rate: 1), "W".repeat(20))
  tab.resize(390, 800)
  for (piece, x, y) in [
    ("Windowsill", 955.0, 100.0),
    ("Radiator", 5.0, 300.0),
    ("Cushion", 955.0, 535.0),
    ("Marmalade's basket", 5.0, 535.0),
  ] {
    tab.hover(role(:button, piece))
    tab.pointer_down()
    point_in_room(tab, x, y)
    tab.pointer_up()
    tab.type("Its name", widest)
  }

  other = open_page(frame_rate: 1)
  expect other.texts(css(".tag")) == List.filled(4, widest)
  for _ in 0..2 {
    expect tab.texts(css(".tag")) == List.filled(4, widest) and are_tags_in_picture(tab)
    expect not tab.overflows_horizontally(css("html, .tag, .rating, .picked"))
    tab.reload()
  }
}

test "a tag is on its own piece, goes with it as it's dragged, and doesn't get in the way" {
  set_time_limit(120s)
  tab = open_page(frame_rate: 1)
  expect text_of(tab, ".tag") == ""
  name_piece(tab, "Cushion", "Velvet")
  tab.click(role(:button, "Radiator"))
  (was, handle) = (tab.bounding_box(css(".tag")), tab.bounding_box(role(:button, "Velvet")))
  tab.point_at(role(:button, "Velvet"), handle.width / 2.0, was.y + was.height / 2.0 - handle.y)
  tab.pointer_down()
  point_in_room(tab, 850.0, 440.0)
  (tag, cushion) = (tab.bounding_box(css(".tag")), tab.bounding_box(role(:button, "Velvet")))
  expect text_of(tab, "#picked") == "Velvet" and tag.x > was.x + 100.0
  expect (tag.x + tag.width / 2.0).is_near(cushion.x + cushion.width / 2.0, 1.0)
  expect cushion.y < tag.y and tag.y + tag.height < cushion.y + cushion.height
}

const floor_names: List<(Text, Text)> = [
  ("Marmalade's basket", "The ginger corner"),
  ("Cushion 1", "Big yellow cushion"),
  ("Cushion 2", "Grandma's velvet"),
  ("Cushion 3", "The one by the door"),
  ("Old sweater 1", "My Christmas jumper"),
  ("Old sweater 2", "Dad's gardening top"),
]

// The first room on a phone, with pieces added until it has all twelve.
fn open_crowded_room() -> BrowserTab {
  tab = open_page(frame_rate: 1)
  tab.resize(390, 800)
  for kind in ["Radiator", "Windowsill", "Cushion", "Old sweater"] {
    for _ in 0..2 { tab.click("Add {kind}") }
  }

  expect tab.count(css(".handle")) == 12
  tab
}

fn do_tags_overlap(tab: BrowserTab) -> Bool {
  tags = tab.bounding_boxes(css(".tag"))
  tags.any(tag => tags.count(other => other.overlaps(tag)) > 1)
}

test "on a phone, six long names take a line each, and are whole in the bars and when picked" {
  set_time_limit(120s)
  tab = open_crowded_room()
  for (piece, name) in floor_names {
    name_piece(tab, piece, name)
    expect text_of(tab, "#picked") == name and tab.texts(css(".rating .bed")).has(name)
    expect not tab.overflows_horizontally(css("#picked, .rating .bed"))
  }

  expect tab.bounding_boxes(css(".tag")).all(tag => tag.height < 16.0) and not do_tags_overlap(tab)
}

// Twelve pieces, each pushed as near to the back left corner as it goes, with the basket behind.
fn packed_room(name: Name?) -> Room {
  var room = Room()
  for kind in Kind.all.reversed() {
    while room.add(Piece { kind, place: Place { x: 0, depth: 0 } }) is some(id) {
      room.rename(id, name)
    }
  }

  room
}

test "at any width and with any name, a tag is one line on its own piece, and clear of the rest" {
  set_time_limit(180s)
  tab = open_page(frame_rate: 1)
  for typed in ["", "W".repeat(20), "a b c d e f g h i j", "🐈🧶".repeat(5), "שמיכה של סבתא רחל"] {
    room = packed_room(piece_name_from(typed))
    store_room(tab, room)
    for width in [240, 320, 390, 561, 901, 1600] {
      tab.resize(width, 800)
      handles = tab.bounding_boxes(css(".handle:has(+ .tag)"))
      expect handles.size >= 11 and not do_tags_overlap(tab)
      for i, tag in tab.bounding_boxes(css(".tag")) {
        expect tag.height < 18.0 and tag.height < 0.55 * handles[i].height
        expect handles[i].x - 0.1 <= tag.x <= handles[i].x + handles[i].width - tag.width + 0.1
      }
    }
  }
}

test "on a phone, the tag of an empty bed stays off the cat in front of it" {
  set_time_limit(120s)
  tab = open_crowded_room()
  basket = tab.bounding_box(role(:button, "Marmalade's basket"))
  his_back = BoundingBox {
    x: basket.x + 0.2 * basket.width,
    y: basket.y + 0.1 * basket.height,
    width: 0.4 * basket.width,
    height: 0.4 * basket.height,
  }

  expect tab.bounding_box(role(:button, "Old sweater 1")).overlaps(his_back)
  expect not tab.bounding_boxes(css(".tag")).any(tag => tag.overlaps(his_back))
}

test "a tag that's cut short keeps its number" {
  set_time_limit(120s)
  tab = open_page(frame_rate: 1)
  store_room(tab, packed_room(none))
  for width in [240, 320] {
    tab.resize(width, 800)
    expect tab.overflows_horizontally(css(".tag .words"))
    expect not tab.overflows_horizontally(css(".tag, .tag .number"))
    expect tab.texts(css(".tag .number")).join("") == "12123123123"
  }
}
