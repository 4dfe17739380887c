// The kitten who's being raised, and the home that she's raised in. All of it is kept in the
// browser, and is the same in every tab.
import storage
import widgets/toasts
import ./clock
import ./dialogs
import ./family
import ./rules/cats { Cat, Refusal }
import ./rules/knitting { Knitting }
import ./rules/papers { CatId, Number, Papers, title_of }
import ./rules/record { Record }
import ./rules/room { Name, Piece, PieceId, Place, Room, Setting }
import ./rules/sweater { Pattern, Sweater }
import ./rules/winter { Home, Winter, continues }
import ./shelf

live saved_name = storage.slot<Text>("name", "Mochi")
live saved_home = storage.slot("home", Home { room: Room.furnished() })
live saved_knitting = storage.slot<Knitting?>("knitting", none)

live saved_winter =
  storage.slot<Record?>(shelf.kitten_key, none, on.outside_change: follow_other_tab())

pub live typed_name = @saved_name.value
pub live name = if @typed_name.is_blank() { "The kitten" } else { @typed_name.trim() }
pub live home = @saved_home.value
pub live knitting = @saved_knitting.value else Knitting(@home.sweater else Pattern.heart.sweater())
pub var winter = restored()
pub live today = @winter.today(@home)
pub live bed_phrase = @today.nap.bed.phrase(@today.nap.bed.name_in(@home.room))

// The present kitten is first.
pub live readable_numbers = [@winter.papers.number] + family.readable_numbers

// The present kitten, or one of the family who can be read.
pub fn cat(number: Number) -> Cat? {
  if number == @winter.papers.number {
    Cat { name: @name, winter: @winter }
  } else {
    family.cat(number)
  }
}

pub fn title(number: Number) -> Text {
  if number == @winter.papers.number { title_of(number, @name) } else { family.title(number) }
}

// The kitten who's shown is the one who's saved, unless saving has failed, or she has only just
// arrived in place of one who can't be read.
tested claim @saved_winter.has_failed
  or is_saved(@winter, @saved_winter.value)
  or (@saved_winter.is_unreadable and @winter.day() == 0)

fn is_saved(shown: Winter, record: Record?) -> Bool { record?.is_of(shown) else false }

fn newborn(number: Number) -> Winter {
  Winter(u16.wrap(Random.below(65_536)), papers: Papers { number })
}

fn restored() -> Winter {
  if @saved_winter.value is some(record) {
    return record.winter(latest: shelf.latest_number() else 1)
  }

  // A kitten who can't be read had a number too, even if that was never noted.
  newborn(shelf.unused_number(if @saved_winter.is_unreadable { 1 } else { none }))
}

task keep_first_kitten {
  run while @saved_winter.value is none and not @saved_winter.is_unreadable

  _ = save(@winter)
}

// The slot copies that text to another key when it's first saved over.
task warn_of_unreadable_save {
  run while @saved_winter.is_unreadable

  warn()
}

fn warn() {
  toasts.show(
    "The saved kitten couldn't be read, so this is a new one.",
    kind: :warning,
    duration: 0s,
  )
}

// Only one tab at a time lets the days pass, so that she has just one history.
fn follow_other_tab() {
  clock.set_pace(:paused)
  (id, day) = (@winter.id(), @winter.day())
  @winter = restored()

  // If this tab missed a new kitten, it missed her name and her lack of a sweater too.
  @saved_name.read_again()
  @saved_home.read_again()
  family.read_again()

  // A dialog may be showing a kitten or a day that's gone.
  if @winter.id() != id or @winter.day() < day { dialogs.close_views_of(id.number) }
}

// This tab may have missed another's save, as a frozen one does. Then `change` runs
// `follow_other_tab` first, so `winter` is only assigned afterward, if the save was accepted.
fn save(later: Winter) -> Bool {
  (record, number) = (Record.of(later), later.papers.number)
  latest = shelf.latest_number() else 1

  // A slot keeps its last value when its text is damaged, and she may have joined the family since.
  @saved_winter.read_again()
  if @saved_winter.is_unreadable and number < latest {
    warn()
    @saved_winter.set(none)
    follow_other_tab()
  }

  is_accepted = @saved_winter.change(it => record.save_over(edit it, latest))
  if is_accepted and not @saved_winter.has_failed { shelf.note_arrival(number) }
  is_accepted
}

// She doesn't grow up while nobody is looking, so each day needs a look of its own.
fn a_day_later(earlier: Winter, lived_in: Home) -> Winter? {
  claim (result is not none) == Window.is_visible returned true
  claim if result is some(later) {
    later.day() == earlier.day() + 1 and continues(later, earlier)
  }

  if not Window.is_visible() { return none }
  var later = copy earlier
  later.pass_day(lived_in)
  later
}

pub fn pass_day() {
  later = a_day_later(@winter, @home) else return
  if save(later) { @winter = later }
}

// Moves the kitten into the family, or says why she stays. The room stays as it is, but the
// newcomer arrives without a sweater.
pub fn raise_another(leaving: CatId, newcomer_name: Str, littermate: Number?) -> Refusal? {
  // This catches up with another tab, or else saves any days that couldn't be saved before.
  if save(copy @winter) and @saved_winter.has_failed { return :storage_full }
  @saved_name.read_again()
  family.read_again()
  number = shelf.unused_number(leaving.number)
  newcomer = match littermate {
    some(chosen) => cat(chosen)?.new_littermate(number) else return :littermate_gone
    none => newborn(number)
  }

  if shelf.hand_over(leaving, @name, Record.of(newcomer)) is some(refusal) { return refusal }

  // The page takes her up as any other tab does.
  @saved_winter.read_again()
  shelf.note_arrival(number)
  rename(newcomer_name)
  dress(none)
  none
}

pub fn rename(typed: Str) { @saved_name.set(typed) }

pub fn add_piece(piece: Piece) -> PieceId? { @saved_home.change(it => it.room.add(piece)) }
pub fn move_piece(id: PieceId, place: Place) { @saved_home.change(it => it.room.move(id, place)) }

pub fn adjust_piece(id: PieceId, setting: Setting) {
  @saved_home.change(it => it.room.adjust(id, setting))
}

pub fn rename_piece(id: PieceId, given: Name?) {
  @saved_home.change(it => it.room.rename(id, given))
}

pub fn remove_piece(id: PieceId) { @saved_home.change(it => it.room.remove(id)) }

pub fn knit(chart: Sweater) {
  shown = copy @knitting
  @saved_knitting.change(it => {
    var newest = it else shown
    newest.lay_out(chart)
    it = newest
  })
}

pub fn dress(sweater: Sweater?) {
  // Until the knitting is first saved, the sweater that she has on is the only copy of its chart.
  if @saved_knitting.value is none { knit(@knitting.chart) }
  @saved_home.change(it => it.sweater = copy sweater)
}
