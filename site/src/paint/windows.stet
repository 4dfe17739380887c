// A window, with the day's weather behind it. It's painted round the middle of its sill.
import browser
import ../rules/calendar { Day, Month }
import ../rules/pieces { Setting }
import ../rules/scatter { wobble }
import ../rules/weather { Sky, Weather }
import ./brush { Pen, line, oval, shape, slab }
import ./colors { Color, rgb }
import ./stage { sill_height, wall_foot, window_top }

const half_width = 76.0
const glass_height = wall_foot - sill_height - window_top - 14.0
const top = -glass_height - 14.0

pub data Outlook { weather: Weather, day: Day, sky_color: Color, seconds: F64 }

pub table color_of(sky: Sky) -> Color {
  :sunny  => rgb(140, 200, 238)
  :cloudy => rgb(176, 192, 204)
  :rainy  => rgb(138, 156, 174)
  :snowy  => rgb(160, 176, 202)
}

pub fn paint_window(pen: Pen, setting: Setting, outlook: Outlook) {
  slab(
    pen,
    -half_width - 9.0,
    top - 9.0,
    2.0 * half_width + 18.0,
    glass_height + 14.0,
    "#efe4d0",
    corner: 5.0,
  )
  pen.save()
  pen.begin_path()
  pen.rect(-half_width, top, 2.0 * half_width, glass_height)
  pen.clip()
  paint_garden(pen, outlook)
  paint_weather(pen, outlook)
  pen.restore()

  // The lower sash is raised by as much air as it lets in.
  gap = match setting {
    :off => 0.0
    :low => 7.0
    :high => 24.0
  }

  line(
    pen,
    "M 0 {top} V {-16.0 - gap} M -75 {top / 2.0 - 8.0 - gap} h 150 M -75 {-16.0 - gap} h 150",
    "#efe4d0",
    5.0,
  )
  shape(pen, "M -88 -14 H 88 L 100 18 H -100 Z", "#e2d3b8")
  slab(pen, -100.0, 17.0, 200.0, 9.0, "#c5b293", corner: 3.0)
  slab(pen, -94.0, 26.0, 188.0, 5.0, "#10201f40")
}

fn paint_garden(pen: Pen, outlook: Outlook) {
  sky = pen.create_linear_gradient(0, top, 0, 0)
  sky.add_color_stop(0, outlook.sky_color.css())
  sky.add_color_stop(1, outlook.sky_color.toward(rgb(255, 248, 235), 0.7).css())
  pen.fill_style = sky
  pen.fill_rect(-half_width, top, 2.0 * half_width, glass_height)
  if outlook.weather.sky == :sunny {
    oval(pen, -42.0, top + 30.0, 24.0, 24.0, "#fff6c850")
    oval(pen, -42.0, top + 30.0, 14.0, 14.0, "#fff3b8")
  }

  is_frosty = outlook.weather.outside <= 10
  shape(
    pen,
    "M -80 -48 Q -30 -70 10 -50 T 80 -56 V 0 H -80 Z",
    if is_frosty { "#f4f7fb" } else { "#93a873" },
  )
  line(
    pen,
    "M 46 -30 Q 42 -80 48 -124 M 44 -70 Q 28 -84 12 -104 M 45 -88 Q 58 -98 68 -116 M 30 -85 L 28 -116",
    "#5d4a3e",
    3.5,
  )
  paint_leaves(pen, outlook.day)

  // The robin is company for whoever is on the sill, but it keeps out of the rain.
  if outlook.weather.sky != :rainy {
    shape(pen, "M 9 -112 q 4 -8 9 -2 l 11 5 l -8 1 q -4 7 -11 2 l -5 -5 z", "#6b5140")
    oval(pen, 12.5, -108.0, 3.2, 3.6, "#e2622f")
  }
}

// The leaves fall through the autumn, and there are buds in March.
fn paint_leaves(pen: Pen, day: Day) {
  buds = day - Month.march.start
  for leaf in 0..max(55 - day, buds) {
    color = if buds > 0 { "#f7c9d4" } else if leaf % 3 == 0 { "#c9552b" } else { "#e39b35" }
    oval(pen, 44.0 + 32.0 * wobble(leaf, 11), -108.0 + 25.0 * wobble(leaf, 12), 4.5, 3.2, color)
  }
}

fn paint_weather(pen: Pen, outlook: Outlook) {
  sky = outlook.weather.sky
  if sky is not :rainy | :snowy { return }
  for drop in 0..30 {
    speed = (if sky == :rainy { 170.0 } else { 24.0 }) * (1.0 + 0.3 * wobble(drop, 13))
    y = top + (outlook.seconds * speed + 200.0 * wobble(drop, 14)).floor_mod(glass_height)
    x = half_width * wobble(drop, 15)
    if sky == :rainy {
      line(pen, "M {x} {y} l -2 9", "#eef5ffb0", 1.0)
    } else {
      oval(pen, x + 4.0 * (outlook.seconds + F64(drop)).sin(), y, 1.9, 1.9, "#ffffff")
    }
  }
}

// Wisps of cold air, which spill over the sill and sink.
pub fn paint_draft(pen: Pen, setting: Setting, seconds: F64) {
  wisps = match setting {
    :off => 0
    :low => 4
    :high => 9
  }

  for wisp in 0..wisps {
    age = (seconds * 0.35 + F64(wisp) * 0.38).floor_mod(1.0)
    x = (F64(wisp * 4 % 9) - 4.5) * 19.0 * (0.8 + 0.7 * age)
    color = rgb(215, 238, 255).faded(2.4 * age * (1.0 - age))
    line(pen, "M {x} {10.0 + 130.0 * age} q {x * 0.1} 16 {x * 0.04} 26 t {x * 0.16} 20", color, 1.8)
  }
}
