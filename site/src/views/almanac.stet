// The date and the weather, and the buttons that make time pass.
import icons { Icon }
import ./adoption { RaiseAnotherButton }
import ../clock
import ../kitten
import ../rules/calendar { date_of }
import ../rules/pigment { degrees }
import ../rules/weather { Sky }

table icon_of(sky: Sky) -> icons.Drawing {
  :sunny  => icons.sun
  :cloudy => icons.cloud
  :rainy  => icons.cloud_rain
  :snowy  => icons.snowflake
}

pub view Almanac() {
  live weather = kitten.winter.weather()

  <div class="almanac">
    <div class="today">
      <strong class="date">{date_of(kitten.winter.day())}</strong>
      <span class="weather muted">
        <Icon name={icon_of(@weather.sky)}/>"{@weather.sky.label}, {degrees(@weather.outside)}"
      </span>
    </div>
    if kitten.winter.is_over() {
      <p class="spring">"Spring is here, and her album is full."</p>
      <RaiseAnotherButton is_primary/>
    } else {
      <Controls/>
    }
  </div>
}

view Controls() {
  live is_paused = clock.pace == :paused

  <button
    class="primary play"
    on.click={clock.set_pace(if @is_paused { :playing } else { :paused })}
  >
    <Icon name={if @is_paused { icons.play } else { icons.pause }}/>
    if not @is_paused {
      "Pause"
    } else if kitten.winter.day() == 0 {
      "Start the winter"
    } else {
      "Go on"
    }
  </button>
  <button aria-pressed={clock.pace == :hurrying} on.click={clock.set_pace(:hurrying)}>
    <Icon name={icons.fast_forward}/>"Hurry this month"
  </button>
}
