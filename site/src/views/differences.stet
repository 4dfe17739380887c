// How one portrait differs from another, as a sentence, a picture and a table.
import fields { Fields }
import extra/data_table
import ../paint/colors { difference_color }
import ../paint/looks
import ../paint/portraits { both_sides }
import ../rules/comparison { Shading, by_patch, by_region, verdict }
import ../rules/pigment { Shade }
import ./likeness { Likeness }
import ./shades { signed }
import ./swatch { Swatch }

const key_steps = [-50, -20, -5, 0, 5, 20, 50]

pub view Verdict(first: Shading, second: Shading) {
  <p class="verdict" role="status">{verdict(by_region(first, second))}</p>
}

// Her eyes are shut, so that their blue isn't taken for a tint.
pub view DifferencePicture(first: Shading, second: Shading) {
  live tufts = looks.differences(by_patch(first, second))

  <Likeness tufts={@tufts} angles={both_sides} subject="The differences" eyes={:shut}/>
  <div class="key" role="group" aria-label="Key, in points of shade">
    <div class="steps">
      for step in key_steps {
        <div><span class="tint"><Swatch color={difference_color(step)}/></span>{signed(step)}</div>
      }
    </div>
    <div class="ways">
      <span>"Blue: paler"</span><span>"Plain: equal"</span><span>"Orange: darker"</span>
    </div>
  </div>
}

data Row { region: Text, first: Shade, second: Shade, difference: Int }
Row is Fields

pub view DifferenceTable(first: Shading, second: Shading) {
  live rows = by_region(first, second).map(row => Row {
    region: row.region.label,
    first: row.first,
    second: row.second,
    difference: row.difference,
  })

  live columns = [
    data_table.column("region", "Region"),
    data_table.column("first", "First", numeric: true),
    data_table.column("second", "Second", numeric: true),
    data_table.column("difference", "Difference", numeric: true),
  ]
  live table = data_table.table(@rows, row => row.region, @columns, is_paged: false)

  <data_table.Table table={@table} label="Differences" cards={false}>
    view cell(row, field) {
      match field {
        "first" => "{row.first}%"
        "second" => "{row.second}%"
        "difference" => "{signed(row.difference)}"
        else => "{row.region}"
      }
    }
  </data_table.Table>
}
