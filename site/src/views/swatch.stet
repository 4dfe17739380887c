import ../paint/colors { Color }

// A block of color, which fills whatever it's put in.
pub view Swatch(color: Color) {
  <span class="swatch" style.background-color="rgb({color.red} {color.green} {color.blue})"></span>
}
