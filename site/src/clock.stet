// The passing of the days.
import widgets/toasts
import ./dialogs
import ./game
import ./home
import ./kitten
import ./rules/calendar { month_of }
import ./rules/portrait { Sitting }
import ./rules/room { Room }

const day_length = 3s
const hurried_day_length = 200ms

// Hurrying lasts until the end of the month, and then shows that month's portrait.
pub type Pace = paused | playing | hurrying

pub var pace = Pace.paused

pub fn set_pace(new_pace: Pace) {
  @pace = if kitten.winter.is_over() { :paused } else { new_pace }
}

task pass_days {
  run while @pace != :paused and dialogs.shown.is_empty()
  restart on @pace

  loop {
    await sleep(if @pace == :hurrying { hurried_day_length } else { day_length })
    end_day()
  }
}

var last_room = Room()

task watch_names {
  restart on home.room

  pause_if_renamed()
}

// So that half a name isn't written in her diary for good, whichever tab it's typed in.
fn pause_if_renamed() {
  if home.room.has_renamed(@last_room) { @pace = :paused }
  @last_room = home.room
}

fn end_day() {
  // This tab may have missed a name, as a frozen one does.
  home.read_again()
  pause_if_renamed()
  if @pace == :paused { return }

  month = month_of(kitten.winter.day()) else return set_pace(:paused)
  kitten.pass_day()
  if kitten.winter.day() != month.end { return }
  sitting = Sitting { number: kitten.winter.papers.number, portrait: :end_of(month) }
  if @pace == :hurrying or kitten.winter.is_over() {
    @pace = :paused
    dialogs.open(:portrait(sitting))
  } else {
    announce(sitting)
  }
}

action announce(sitting: Sitting) {
  restart if running

  is_wanted = await toasts.show_with_button(
    "The {sitting.portrait.title()} portrait is in her album.",
    "Look",
  )
  if is_wanted
      and game.cat(sitting.number) is some(cat)
      and sitting.portrait.day() <= cat.winter.day() {
    dialogs.open(:portrait(sitting))
  }
}
