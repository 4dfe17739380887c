// The kitten who's being raised, and the home that she's raised in. All of it is kept in the
// browser, and is the same in every tab.
import storage
import widgets/toasts
import ./clock
import ./dialogs
import ./family
import ./rules/cats { Cat, Refusal, cat_name_from }
import ./rules/knitting { Knitting }
import ./rules/newcomer { Newcomer, Register, SavedHome, SavedName }
import ./rules/papers { CatId, Number, Papers, first_number, title_of }
import ./rules/record { Record }
import ./rules/pieces { Piece, Place, Setting }
import ./rules/piece_names { Name }
import ./rules/room { PieceId, Room }
import ./rules/sweater { Pattern, Stitch, Sweater }
import ./rules/winter { Home, Winter, continues }
import ./shelf

live saved_name = storage.slot(
  "name",
  SavedName { name: "Mochi" },
  from_text: SavedName.read,
  to_text: SavedName.text,
)

live saved_home = storage.slot("home", SavedHome { room: Room.furnished() })
live saved_knitting = storage.slot<Knitting?>("knitting", none)

live saved_winter =
  storage.slot<Record?>(shelf.kitten_key, none, on.outside_change: hear_of_winter())

live saved_newcomer =
  storage.slot<Newcomer?>(shelf.newcomer_key, none, on.outside_change: follow_other_tab())

// How the present kitten came, unless she's the first or took the place of one who couldn't be
// read.
live newcomer = if @saved_newcomer.value?.id() == @winter.id() {
  @saved_newcomer.value
} else {
  none
}

// The last one that this tab said yes to.
var own_newcomer: Newcomer? = none

pub live typed_name = @saved_name.value.after(@newcomer)
pub live name = cat_name_from(@typed_name)
pub live home = @saved_home.value.after(@newcomer)

pub live knitting =
  @saved_knitting.value else Knitting(@saved_home.value.sweater else Pattern.heart.sweater())

pub var winter = restored()
pub live today = @winter.today(@home)
pub live bed_phrase = @today.nap.bed.phrase(@today.nap.bed.name_in(@home.room))

// The present kitten is first.
pub live readable_numbers = [@winter.papers.number] + family.readable_numbers

// The present kitten, or one of the family who can be read.
pub fn cat(number: Number) -> Cat? {
  if number == @winter.papers.number {
    Cat { name: @name, winter: @winter }
  } else {
    family.cat(number)
  }
}

pub fn title(number: Number) -> Text {
  if number == @winter.papers.number { title_of(number, @name) } else { family.title(number) }
}

// The kitten who's shown is the one who's saved, unless saving has failed, or she has only just
// arrived in place of one who can't be read.
tested claim @saved_winter.has_failed
  or is_saved(@winter, saved_record(@winter.papers.number))
  or (@saved_winter.is_unreadable and @winter.day() == 0)

fn is_saved(shown: Winter, record: Record?) -> Bool { record?.is_of(shown) else false }

fn register(latest: Number) -> Register { Register { newcomer: @saved_newcomer.value, latest } }

fn saved_record(latest: Number) -> Record? { register(latest).present(@saved_winter.value) }

fn newborn(number: Number) -> Winter {
  Winter(u16.wrap(Random.below(65_536)), papers: Papers { number })
}

fn restored() -> Winter {
  latest = shelf.latest_number()
  if saved_record(latest) is some(record) { return record.winter(latest: latest) }

  // A kitten who can't be read had a number too, even if that was never noted.
  newborn(shelf.unused_number(if @saved_winter.is_unreadable { first_number } else { none }))
}

task keep_first_kitten {
  run while @saved_winter.value is none and not @saved_winter.is_unreadable

  _ = save(@winter)
}

// The slot copies that text to another key when it's first saved over.
task warn_of_unreadable_save {
  run while @saved_winter.is_unreadable

  warn()
}

fn warn() {
  toasts.show(
    "The saved kitten couldn't be read, so this is a new one.",
    kind: :warning,
    duration: 0s,
  )
}

fn hear_of_winter() {
  // A window that hadn't heard of this kitten has saved another over her, so she's put back.
  if @newcomer is not none
      and @saved_winter.value is some(record)
      and register(shelf.latest_number()).has_replaced(record) {
    _ = save(@winter)
  } else {
    follow_other_tab()
  }
}

// Only one tab at a time lets the days pass, so that she has just one history.
fn follow_other_tab() {
  clock.set_pace(:paused)
  @saved_winter.read_again()
  @saved_newcomer.read_again()
  (id, day) = (@winter.id(), @winter.day())
  @winter = restored()

  // If this tab missed a new kitten, it missed her name and her lack of a sweater too.
  @saved_name.read_again()
  @saved_home.read_again()
  family.read_again()

  // A dialog may be showing a kitten or a day that's gone.
  if @winter.id() != id or @winter.day() < day { dialogs.close_views_of(id.number) }
}

// If two windows say yes before either hears of the other, the later yes holds.
task warn_of_lost_yes {
  run while @own_newcomer is some(own) and @newcomer?.number() == own.number() and @newcomer != own

  lost = @own_newcomer else return
  toasts.show(
    "Another tab raised a kitten at the same moment, so {cat_name_from(lost.name)} hasn't come.",
    kind: :warning,
    duration: 0s,
  )
}

// This tab may have missed another's save, as a frozen one does. Then `change` runs
// `follow_other_tab` first, so `winter` is only assigned afterward, if the save was accepted.
fn save(later: Winter) -> Bool {
  (record, number) = (Record.of(later), later.papers.number)
  latest = shelf.latest_number()
  @saved_newcomer.read_again()

  // A slot keeps its last value when its text is damaged, and she may have joined the family since.
  @saved_winter.read_again()
  if @saved_winter.is_unreadable and number < latest {
    warn()
    @saved_winter.set(none)
    follow_other_tab()
  }

  known = register(latest)
  is_accepted = @saved_winter.change(it => known.save(record, edit it))
  if is_accepted and not @saved_winter.has_failed { shelf.note_number(number) }
  is_accepted
}

// She doesn't grow up while nobody is looking, so each day needs a look of its own.
fn a_day_later(earlier: Winter, lived_in: Home) -> Winter? {
  claim (result is not none) == Window.is_visible returned true
  claim if result is some(later) {
    later.day() == earlier.day() + 1 and continues(later, earlier)
  }

  if not Window.is_visible() { return none }
  var later = copy earlier
  later.pass_day(lived_in)
  later
}

pub fn pass_day() {
  later = a_day_later(@winter, @home) else return
  if save(later) { @winter = later }
}

// Moves the kitten into the family, or says why she stays. The room stays as it is, but the
// newcomer arrives without a sweater.
pub fn raise_another(leaving: CatId, newcomer_name: Str, littermate: Number?) -> Refusal? {
  // This catches up with another tab, or else saves any days that couldn't be saved before.
  if save(copy @winter) and @saved_winter.has_failed { return :storage_full }
  @saved_name.read_again()
  family.read_again()
  number = shelf.unused_number(leaving.number)
  winter_ahead = match littermate {
    some(chosen) => cat(chosen)?.new_littermate(number) else return :littermate_gone
    none => newborn(number)
  }

  coming = Newcomer { name: newcomer_name, record: Record.of(winter_ahead) }
  if shelf.hand_over(leaving, @name, coming) is some(refusal) { return refusal }
  @own_newcomer = coming

  // The page takes her up as any other tab does.
  @saved_newcomer.read_again()
  clear_away_last_kitten()
  none
}

// The move is whole without this. It frees the storage, and shows her to earlier versions too.
fn clear_away_last_kitten() {
  _ = save(@winter)
  @saved_name.set(SavedName { name: @typed_name })
  dress(none)
}

// What was meant for one kitten isn't done to another who has come unheard.
fn has_missed_newcomer() -> Bool {
  shown = @winter.id()
  @saved_newcomer.read_again()
  @winter.id() != shown
}

pub fn rename(typed: Str) {
  if has_missed_newcomer() { return }
  @saved_name.set(SavedName { name: typed, since: @newcomer?.number() })
}

pub fn read_home_again() { @saved_home.read_again() }

pub fn add_piece(piece: Piece) -> PieceId? { @saved_home.change(it => it.room.add(piece)) }
pub fn move_piece(id: PieceId, place: Place) { @saved_home.change(it => it.room.move(id, place)) }

pub fn adjust_piece(id: PieceId, setting: Setting) {
  @saved_home.change(it => it.room.adjust(id, setting))
}

pub fn rename_piece(id: PieceId, given: Name?) {
  @saved_home.change(it => it.room.rename(id, given))
}

pub fn remove_piece(id: PieceId) { @saved_home.change(it => it.room.remove(id)) }

pub fn knit(chart: Sweater) { change_chart(it => it = copy chart) }

pub fn knit_stitches(stitches: [Stitch], is_open: Bool) {
  change_chart(it => for stitch in stitches { it.is_open[stitch] = is_open })
}

// It starts from the newest chart, which this tab may have missed.
fn change_chart(change: pure fn(edit Sweater)) {
  shown = copy @knitting
  @saved_knitting.change(it => {
    var newest = it else shown
    var chart = copy newest.chart
    change(edit chart)
    newest.lay_out(chart)
    it = newest
  })
}

pub fn dress(sweater: Sweater?) {
  if has_missed_newcomer() { return }

  // Until the knitting is first saved, the sweater that she has on is the only copy of its chart.
  if @saved_knitting.value is none {
    change_chart(_ => {})
  }

  since = @newcomer?.number()
  @saved_home.change(it => it = SavedHome { ..it, sweater, since })
}
