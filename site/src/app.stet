import widgets/dialog
import widgets/toasts
import ./arranging
import ./views/album { Album }
import ./views/portrait { PortraitDialog }
import ./dialogs
import ./views/knitting { Knitting }
import ./views/toolbar { Toolbar }
import ./views/almanac { Almanac }
import ./views/reasons { Reasons }
import ./views/close_up { CloseUp }
import ./views/room { RoomPicture }

view Page() {
  <main on.keydown.escape={arranging.put_back()}>
    <header class="masthead">
      <hgroup>
        <h1>"The Cat and the Radiator"</h1>
        <p>
          "Her fur grows dark wherever her skin is cool. Arrange the room, and see what the winter makes of her."
        </p>
      </hgroup>
      <Almanac/>
    </header>
    <div class="home">
      <RoomPicture/>
      <Toolbar/>
      <Reasons/>
    </div>
    <CloseUp/>
    <Album/>
    if dialogs.current == :knitting { <Knitting/> }
    if dialogs.current is some(:portrait(portrait)) { <PortraitDialog portrait={portrait}/> }
    <dialog.ConfirmDialog/>
    <toasts.ToastList/>
  </main>
}
