// Naming the kitten, and starting again with another.
import icons { Icon }
import widgets/dialog
import widgets/toasts
import ../clock
import ../game

pub view NameField() {
  <label class="name">
    "Her name"
    <input maxlength="20" autocomplete="off" value={game.typed_name} on.input={game.rename(value)}/>
  </label>
}

fn ask_to_start_over() {
  clock.set_pace(:paused)
  detail = "{game.name}'s coat and album will be gone, so save any portraits that you want first. The room stays as it is."
  asked_about = game.winter.id()
  is_sure = await dialog.confirm(
    "Raise another kitten?",
    detail: detail,
    accept: "Start over",
    is_destructive: true,
  )
  if is_sure and not game.start_over(asked_about) {
    toasts.show("Another tab has already started over, so this kitten stays.")
  }
}

pub view StartOver(is_primary: Bool = false) {
  <button
    class.primary={is_primary}
    disabled={game.winter.day() == 0}
    on.click={await ask_to_start_over()}
  >
    <Icon name={icons.rotate_ccw}/>"Raise another kitten"
  </button>
}
