// The names that the cat lover gives to pieces.
import unicode

pub const longest_piece_name = 20

pub type Name = Text where 1 <= it.char_count() <= longest_piece_name

// The name that's meant by what was typed. A blank means none, and one that's too long is cut
// short.
pub fn piece_name_from(typed: Str) -> Name? {
  Name.of(unicode.trim(unicode.trim(typed).first_chars(longest_piece_name)))
}

test piece_name_from {
  "  Velvet "             => "Velvet"
  "\u{a0}Big red\u{3000}" => "Big red"
  "   "                   => none
  ""                      => none
}

expect piece_name_from(" {"é".repeat(20)} ") == "é".repeat(20)
expect piece_name_from("W".repeat(21)) == "W".repeat(20)
