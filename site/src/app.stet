import widgets/dialog
import widgets/toasts
import ./arranging
import ./views/adoption { QuestionDialog }
import ./views/album { Album }
import ./views/members { Family }
import ./views/portrait { PortraitDialog }
import ./dialogs
import ./views/knitting { KnittingDialog }
import ./views/toolbar { Toolbar }
import ./views/almanac { Almanac }
import ./views/reasons { Reasons }
import ./views/close_up { CloseUp }
import ./views/room { RoomPicture }
import ./views/comparing { ComparisonDialog }
import ./views/visit { Visit }
import ./clock
import ./family
import ./game
import ./home
import ./kitten
import ./naming
import ./needles
import ./raising
import ./rules/record { Record }
import ./rules/winter { Winter }
import ./shelf

// Only the clock makes a day pass, and `a_day_later` claims that someone is looking each time.
claim never uses Winter.pass_day except [kitten.a_day_later]
claim never uses kitten.a_day_later except [kitten.pass_day]
claim never uses kitten.pass_day except [clock.end_day]

// Any other winter is either one that's saved, or a new kitten's that the cat lover asked for.
claim never uses Winter.resumed except [kitten.restored, family.load]
claim never uses Winter.new except [kitten.restored, raising.raise_newcomer]
claim never uses raising.raise_newcomer except [adoption.QuestionDialog]
claim never uses shelf.hand_over except [raising.raise_newcomer]

// Another kitten is only raised after a yes, which is the form being sent by "Raise her". The page
// can't press that itself, either by `click_match` or by Navigation, which package.stet rules out.
claim before raising.raise_newcomer(_, _, _) { adoption.button_that_sent returned "raise-her" }
claim before Window.click_match(_, _) { false }

// A cat only leaves after a yes. `hand_over` claims that it removes nothing but its own spare copy.
claim before family.find_new_home(_) { dialog.confirm returned true }
claim never uses shelf.remove except [family.find_new_home, shelf.hand_over]

// So nothing else writes a cat in the family. Those outside shelf.stet save slots, which have other
// keys.
claim never uses shelf.store except [shelf.hand_over]

claim never uses Storage.set except [
  kitten.save,
  naming.rename,
  naming.save_for_earlier_versions,
  home.add_piece,
  home.move_piece,
  home.adjust_piece,
  home.rename_piece,
  home.remove_piece,
  home.dress,
  needles.change_chart,
  needles.save_if_unsaved,
  shelf.store,
  shelf.remove,
  shelf.replace_kitten,
  shelf.note_number,
]

// Nothing else makes a record to save. `is_saved` only compares one, and returns a Bool.
claim never uses Record.of except [kitten.save, raising.raise_newcomer, kitten.is_saved]

view Page() {
  <main on.keydown.escape={arranging.put_back()}>
    <header class="masthead">
      <hgroup>
        <h1>"The Cat and the Radiator"</h1>
        <p>
          "Her fur grows dark wherever her skin is cool. Arrange the room, and see what the winter makes of her."
        </p>
      </hgroup>
      <Almanac/>
    </header>
    <div class="home">
      <RoomPicture/>
      <Toolbar/>
      <Reasons/>
    </div>
    <CloseUp name={naming.name} winter={kitten.winter} warmth={game.today.warmth}/>
    <Album/>
    <Family/>
    for depth, shown in dialogs.shown key depth {
      match shown {
        :knitting(_) => <KnittingDialog/>
        :question(question) => <QuestionDialog question={question}/>
        :visit(number) => <Visit key={number} number={number}/>
        :portrait(sitting) => <PortraitDialog sitting={sitting}/>
        :comparison(first, second) => <ComparisonDialog first={first} second={second}/>
      }
    }
    <dialog.ConfirmDialog/>
    <toasts.ToastList/>
  </main>
}
