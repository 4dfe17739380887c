// The passing of the days.
import widgets/toasts
import ./dialogs
import ./game
import ./rules/calendar { Month, month_of }

const day_length = 3s
const hurried_day_length = 200ms

// Hurrying lasts until the end of the month, and then shows that month's portrait.
pub type Pace = paused | playing | hurrying

pub var pace = Pace.paused

pub fn set_pace(new_pace: Pace) {
  @pace = if game.winter.is_over() { :paused } else { new_pace }
}

task pass_days {
  run while @pace != :paused and dialogs.current is none
  restart on @pace

  loop {
    await sleep(if @pace == :hurrying { hurried_day_length } else { day_length })
    end_day()
  }
}

fn end_day() {
  month = month_of(game.winter.day()) else return set_pace(:paused)
  game.pass_day()
  if game.winter.day() != month.end { return }
  if @pace == :hurrying or game.winter.is_over() {
    @pace = :paused
    dialogs.open(:portrait(:end_of(month)))
  } else {
    announce(month)
  }
}

action announce(month: Month) {
  restart if running

  is_wanted = await toasts.show_with_button("The {month.label} portrait is in her album.", "Look")
  if is_wanted and month.end <= game.winter.day() { dialogs.open(:portrait(:end_of(month))) }
}
