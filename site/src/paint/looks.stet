// The ways to color a cat's patches.
import ../rules/calendar { Day }
import ../rules/coat { Coat }
import ../rules/skin { patch_count, site_of }
import ./cat { Tuft }
import ./colors { fur_color }

// Her coat as it was once this many days had passed. Hairs are longer than a patch is wide, so each
// lock has some of its neighbors' in it.
pub fn fur(coat: Coat, days: Day) -> List<Tuft> {
  shades = List.filled_by(patch_count, patch => coat.shade(patch, days))
  List.filled_by(patch_count, patch => {
    nearby = site_of(patch).neighbors().sum(neighbor => shades[neighbor])
    Tuft { color: fur_color((2 * shades[patch] + nearby) / 6) }
  })
}
