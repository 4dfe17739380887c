// What the colors in the close-up mean.
import ../paint/colors { coolest_shown, fur_color, warmest_shown, warmth_color }
import ../rules/pigment { Temperature, darkest_from, degrees, palest_from, pigment }
import ./swatch { Swatch }

const steps = 24

pub table Lens | label: Str {
  coat         | "Her coat"
  warmth       | "Her warmth"
  regions      | "Regions"
}

pub view Legend(lens: Lens) {
  match lens {
    :coat => {
      <Scale lens={lens} from={darkest_from} to={palest_from}/>
      <small>"Each hair keeps the shade of the warmth that it grew in."</small>
    }
    :warmth => {
      <Scale lens={lens} from={coolest_shown} to={warmest_shown}/>
      <small>"This is her skin during today's nap."</small>
    }
    :regions => {
      <div class="scale">"Every patch of skin is in exactly one region,"</div>
      <small>"and stays there however she lies."</small>
    }
  }
}

view Scale(lens: Lens, from: Temperature, to: Temperature) {
  <div class="scale">
    {degrees(from)}
    <span class="colors">
      for step in 0..=steps {
        temperature = from + (to - from) * step / steps
        <Swatch
          color={
            if lens == :coat { fur_color(pigment(temperature)) } else { warmth_color(temperature) }
          }
        />
      }
    </span>
    {degrees(to)}
  </div>
}
