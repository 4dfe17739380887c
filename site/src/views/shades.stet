// The shade of every region in a portrait.
import fields { Fields }
import extra/data_table
import ../paint/colors { fur_color }
import ../rules/pigment { Shade }
import ../rules/portrait { Portrait }
import ../rules/skin { Region }
import ../rules/winter { Winter }
import ./swatch { Swatch }

data Row { region: Text, shade: Shade, change: Int }
Row is Fields

pub fn signed(points: Int) -> Text {
  if points > 0 { "+{points}" } else { "{points}" }
}

pub view Shades(portrait: Portrait, winter: Winter) {
  live rows = Region.all.map(region => Row {
    region: region.label,
    shade: portrait.shade(winter, region),
    change: portrait.change(winter, region),
  })

  live columns = [
    data_table.column("region", "Region"),
    data_table.column("shade", "Darkness", numeric: true),
    data_table.column("change", "Change", numeric: true),
  ]
  live table = data_table.table(@rows, row => row.region, @columns, is_paged: false)

  <data_table.Table table={@table} label="Shades" cards={false}>
    view cell(row, field) {
      match field {
        "shade" => {
          "{row.shade}%" <span class="sample"><Swatch color={fur_color(row.shade)}/></span>
        }
        "change" => "{signed(row.change)}"
        else => "{row.region}"
      }
    }
  </data_table.Table>
}
