import ../rules/pigment { Temperature }

test "a dark patch is drawn where it is, tinges its four neighbors, and changes nothing else" {
  dark = Site { part: :trunk, ring: 20, spoke: 0 }.patch()
  warmth = List<Temperature>.filled_by(patch_count, patch => if patch == dark { 280 } else { 380 })
  var coat = Coat()
  for _ in 0..40 { coat.grow(warmth) }

  // Its hairs are 90% dark. A lock is two parts its own patch to one part of each neighbor.
  for (days, own, beside) in [(0, 0, 0), (20, 15, 7), (40, 30, 15)] {
    for patch, tuft in fur(coat, days) {
      shade = match patch - dark {
        0 => own
        1 | 55 | 56 | -56 => beside
        else => 0
      }

      expect tuft.color == fur_color(shade)
    }
  }
}
