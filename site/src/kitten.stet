// The present kitten's winter. It's kept in the browser, and is the same in every tab.
//
// A tab may miss another's save, as a frozen one does. A slot that then finds it, in `read_again`
// or in `change`, runs its `on.outside_change` before it returns, and that may replace `winter`. So
// these two slots are only read again by `switch_to_any_newcomer` and `switch_to_any_saved_winter`.
import storage
import widgets/toasts
import ./clock
import ./dialogs
import ./family
import ./home
import ./naming
import ./rules/newcomer { Newcomer, Register }
import ./rules/papers { Number, Papers, first_number }
import ./rules/record { Record }
import ./rules/winter { Home, Winter, continues }
import ./shelf

live saved_winter =
  storage.slot<Record?>(shelf.kitten_key, none, on.outside_change: hear_of_winter())

live saved_newcomer =
  storage.slot<Newcomer?>(shelf.newcomer_key, none, on.outside_change: switch_to_saved())

pub var winter = restored()

// It's none if she's the first kitten, or took the place of one who couldn't be read.
pub live as_she_came = if @saved_newcomer.value?.id() == @winter.id() {
  @saved_newcomer.value
} else {
  none
}

// The kitten who's shown is the one who's saved, unless saving has failed, or she has only just
// arrived in place of one who can't be read.
tested claim @saved_winter.has_failed
  or is_saved(@winter, @saved_winter.value, @saved_newcomer.value)
  or (@saved_winter.is_unreadable and @winter.day() == 0)

fn is_saved(shown: Winter, saved: Record?, newcomer: Newcomer?) -> Bool {
  Register { newcomer, latest: shown.papers.number }.present(saved)?.is_of(shown) else false
}

fn register() -> Register {
  Register { newcomer: @saved_newcomer.value, latest: shelf.latest_number() }
}

pub fn newborn(number: Number) -> Winter {
  Winter(u16.wrap(Random.below(65_536)), papers: Papers { number })
}

fn restored() -> Winter {
  known = register()
  if known.present(@saved_winter.value) is some(record) {
    return record.winter(latest: known.latest)
  }

  // A kitten who can't be read had a number too, even if that was never noted.
  newborn(shelf.unused_number(if @saved_winter.is_unreadable { first_number } else { none }))
}

task keep_first_kitten {
  run while @saved_winter.value is none and not @saved_winter.is_unreadable

  _ = save_or_catch_up()
}

// The slot copies that text to another key when it's first saved over.
task warn_of_unreadable_save {
  run while @saved_winter.is_unreadable

  warn()
}

fn warn() {
  toasts.show(
    "The saved kitten couldn't be read, so this is a new one.",
    kind: :warning,
    duration: 0s,
  )
}

// Returns whether `winter` is now another kitten's.
pub fn switch_to_any_newcomer() -> Bool {
  shown = @winter.id()
  @saved_newcomer.read_again()
  @winter.id() != shown
}

fn switch_to_any_saved_winter() { @saved_winter.read_again() }

fn hear_of_winter() {
  // A window that hadn't heard of this kitten has saved another over her, so she's put back.
  if @as_she_came is not none
      and @saved_winter.value is some(record)
      and register().has_replaced(record) {
    _ = save_or_catch_up()
  } else {
    switch_to_saved()
  }
}

fn switch_to_saved() {
  // Only one tab at a time lets the days pass, so that she has just one history.
  clock.set_pace(:paused)

  // A tab that has heard of one of these may still have missed the other.
  switch_to_any_saved_winter()
  _ = switch_to_any_newcomer()
  (id, day) = (@winter.id(), @winter.day())
  @winter = restored()

  // If this tab missed a new kitten, it missed her name and her lack of a sweater too.
  naming.read_again()
  home.read_again()
  family.read_again()

  // A dialog may be showing a kitten or a day that's gone.
  if @winter.id() != id or @winter.day() < day { dialogs.close_views_of(id.number) }
}

// A save is `overtaken` if another tab has saved other days or another kitten, which this tab then
// shows. After `storage_full`, the page goes on with a winter that isn't saved.
pub type Saving = saved | overtaken | storage_full

pub fn save_or_catch_up() -> Saving { save(@winter) }

fn save(later: Winter) -> Saving {
  (record, number) = (Record.of(later), later.papers.number)
  _ = switch_to_any_newcomer()
  switch_to_any_saved_winter()

  // A slot keeps its last value when its text is damaged, and she may have joined the family since.
  if @saved_winter.is_unreadable and number < shelf.latest_number() {
    warn()
    @saved_winter.set(none)
    switch_to_saved()
  }

  known = register()
  if not @saved_winter.change(it => known.save(record, edit it)) { return :overtaken }
  if @saved_winter.has_failed { return :storage_full }
  shelf.note_number(number)
  :saved
}

// She doesn't grow up while nobody is looking, so each day needs a look of its own.
fn a_day_later(earlier: Winter, lived_in: Home) -> Winter? {
  claim (result is not none) == Window.is_visible returned true
  claim if result is some(later) {
    later.day() == earlier.day() + 1 and continues(later, earlier)
  }

  if not Window.is_visible() { return none }
  var later = copy earlier
  later.pass_day(lived_in)
  later
}

pub fn pass_day() {
  later = a_day_later(@winter, home.current) else return
  if save(later) != :overtaken { @winter = later }
}
