# The Cat and the Radiator

A Siamese cat makes dark pigment only where her skin is cool. On this page you raise a pale kitten
from October to March, and her favorite sleeping places slowly develop on her coat.

    stet run --watch    # serves it at http://127.0.0.1:8080, and needs Node 22.15 or later

It's written in Stet, whose pages are experimental. It has been tried only in Chromium.

## How to use it

- **Arrange the room.** Add radiators, windowsills, cushions and old sweaters, and drag them about or
  move them with the arrow keys. Pick one to turn it up, open it or take it away.
- **Name her beds.** A picked piece has a field, "Its name", for up to 20 characters. Spaces at the ends are
  dropped, and a blank means no name. A piece wears a tag if it has a name, or else a number among several
  of its kind. The bars go by the same words, and today's heading and a hair's story add a name in brackets.
  A portrait's last remarks count her days in each named bed. Pieces may share a name, and count together
  if it's spelled just the same. As in her own name, most emoji count as two characters. A tag takes one line,
  and is no wider than its piece. What doesn't fit is cut short with "…" there alone, and never its number. An
  empty bed's tag moves up to make way for a cat in front of it, if there's no other bed behind.
- **Rename a bed** at any time. A new name doesn't reach back to days that have passed, so a hair's story and
  a portrait's remarks have the name that the bed had on the day, and a month may have a remark for each name.
  Giving, changing or clearing a piece's name pauses the winter, in every tab, until you go on or hurry again.
- **Start the winter,** or hurry to the end of the month. Each day she takes one long nap, and the bars
  under the room show what she thought of each bed. You can't put her anywhere. Of beds that tie, she takes
  the first of bare floor, windowsill, radiator, cushion, old sweater and basket, and within a kind the
  leftmost, and then the farthest back.
- **Look closely.** Turn her, pose her, or see the warmth of her skin. Click any patch to read every
  hair that it has grown, and where she was that day. In the close-up, the arrow keys go from patch to
  patch, and with Shift they turn her.
- **Knit her a sweater** with holes in it, and the pattern grows into her fur. Each finger draws its own
  stroke. The chart is kept as you left it, and "Your own" brings back the last one that you drew.
- **Open the album** for each month's portrait, which can be saved as a picture.
- **Raise another kitten,** and the present one moves into "The family", even if her winter is
  unfinished. The newcomer has a new winter, or is a littermate, with the weather and moods of a cat that
  you choose. Either way she arrives pale on October 1, in the room as it stands, without a sweater.
- **Visit the family.** Pick a cat to open her album, turn her last day's coat and read her hairs. Her
  winter never goes on. The family holds eight, and then one has to be found a new home, which removes her.
  One whose save can't be read takes a place too.
- **Compare** any portrait with a second, of any cat. A third picture is tinted where the second is darker
  or paler, a table has each region's second shade minus its first, and a sentence names the region that
  differs most. Of those that tie, that's the earliest in the table's usual order.

She always lies facing the middle of the room, so the half that a bed is in decides which flank she
turns to the wall, and to Marmalade, the old ginger cat. On her back, it's the other flank. Try leaving
her only his basket, or only a radiator, whose slats put rings on her tail.

Cats are numbered from 1 as they arrive, and no number is used twice. A kitten who was saved before there
were numbers is No. 1. A piece that's added has no name. Names stay with the room for the next kitten.
A kitten can join the family once she has lived a day, and any view of her then closes, in every tab.

A nap flattens its bed for three days. She knows that bed by its kind and place: it's the nearest of its kind to
where she slept, leaving out any that stands where another stood that day. So a bed that's moved stays
flattened, as does one that's put in its stead, and two that trade places trade their hollows.

The cats are kept in your browser, where nine whole winters take about 3.8 of its 5 million characters. If
it can't store a kitten in the family, she stays the present one. A save that can't be read gets a warning,
and its text is kept, though the page doesn't offer it back. If it's the present kitten's, the text goes
to `winter.unread`, and a kitten with a new number takes her place.

Days pass in one tab at a time, and not while that tab is hidden or has a dialog open. The temperatures
are chosen to make a good coat, and aren't veterinary data.

## The rules that it keeps

Her skin is 5,416 patches in 15 regions. Each patch wears four hairs, and every tenth day it sheds the
oldest and grows a new one. Her diary has a page for each day's nap.

"Proved" is about the function that carries out a rule, unless it says "of the whole page". That the page
gives those functions the right room, cat and day, and does nothing more with their answers, is only
tested. So are its controls, all that it draws, and what it keeps under each key of the browser's storage.

**A hair's shade is fixed when it grows, and stays until that hair is shed.**
- Proved: a day adds one hair to each patch whose turn it is, with that patch's warmth in that day's
  nap. It changes no hair that has grown and no earlier page of the diary. On any day a patch wears the
  four newest hairs that had grown by then, so each one that grows is worn for forty days. A patch's
  shade is the average of those four, and a region's is the average of its patches. Cooler skin never
  grows a paler hair, and she arrives with no pigment.
- Only tested: that the pictures show the coat. In a picture, each lock is a blend of a patch's hairs
  and its neighbors', and is lit softly.

**Nothing on the page rewrites her winter.**
- Proved, of the whole page: only the clock passes a day, and only while the page is visible. A winter is
  only made by loading or by raising another kitten.
- Proved: any winter comes back from its saved text with the same number, weather, hairs and diary, and a
  save with a hair too many or too few isn't read. A day is saved only over the same kitten's earlier days,
  or those of a kitten whom her arrival replaced, as far as that tab can see them.
- Only tested: that the page opens the saved kitten, saves each day and never puts back an old copy. Also
  loading what an earlier version saved, two tabs, and that days stop while a dialog is open.

**Another kitten is only raised after a yes.**
- Proved, of the whole page: she's only raised once the question has been answered by the button with the id
  `raise-her`, so Escape and Cancel can't do it. The page can't press a button by itself.
- Only tested: that this is the button that says "Raise her", the line that asks the browser which button
  was pressed, and that the kitten who leaves is the one that the question named.

**Every cat is the present kitten or in the family, exactly once, until you say yes to a new home for
that very cat.** Raising another takes two writes. The first stores a copy of her, which doesn't count
while she's the present kitten. The second is the newcomer's arrival, which puts her in her place.
- Proved: she's only replaced once her copy is stored, and the copy is only removed if replacing her fails.
  The family is every stored cat but the present kitten, newest first, so a move that stops halfway loses
  and doubles nobody. A move is allowed just when she's still the saved kitten, and the family has fewer
  than eight. A new number is above all the used ones that were found.
- Proved, of the whole page: nothing else removes a cat, except after a yes in a dialog.
- Only tested: that her copy has her name and all her days, that the question names the cat who's removed,
  and finding the stored cats and the used numbers. Also reloads, two tabs, a storage that refuses at each
  write, and that nine whole winters fit.

**Raising another kitten happens whole or not at all, whatever another window is doing.** An arrival holds the
newcomer's number, name and weather, under a key that only a yes writes. Of two yeses at the same moment the
later holds, and the window of the other says so.
- Proved: once her arrival is saved, she's there with that name and winter and no sweater, whatever day, name
  or room is saved by a window that hasn't heard of her. An arrival hides nothing that's then saved for her,
  and no later kitten's days.
- Only tested: that each save says which arrival its window knew of, that a day of the last kitten's doesn't
  cost the newcomer hers, and the message. slow/two_windows.mjs tries a day's end against a yes in two real
  windows.

**Nothing changes a cat in the family.**
- Proved: a cat is only stored as she joins, and she comes back from her text with the same name and winter.
- Proved, of the whole page: the only other writes are those that remove a cat, and those that save the
  present kitten, her arrival, her name, her room, her knitting and the latest number.
- Only tested: that no write, even a joining cat's, lands on another cat, and that a visit shows her album
  as it was.

**A littermate shares a winter.**
- Proved: she starts with no days, under the number that she's given, and has the other cat's weather and mood
  on every day. Take two with the same naps and hairs so far and the same sweater, in rooms with the same
  pieces, places and settings, whatever order those came in. They take the same nap in the same warmth, and a
  day later still have the same naps and hairs. "The same naps" includes where the other beds of that kind
  stood.
- Only tested: that she's the littermate of the cat who was chosen.

**A comparison shows just what its two portraits show.**
- Proved: its shades are those of the two portraits. It has all fifteen regions in order, and each
  region's and patch's difference is the second minus the first. The sentence gives the largest difference,
  its region and its way, takes the earliest of a tie, and says that none differs just when that's so.
  Swapping turns every sign and names the same region. From one month to the next, each difference is the
  later portrait's "Change".
- Only tested: the pictures and their tints. The third picture has each patch's own difference, with no
  blending, so it's speckled where the two napped differently from day to day.

**A chart that you drew is kept until you draw another.**
- Proved: choosing a ready-made pattern leaves "Your own" as it was, and any other chart becomes it.
- Only tested: that it outlasts a reload, taking the sweater off and raising another kitten.

**No stitch changes unless you touched it, or chose a pattern.**
- Only tested: with a mouse, the keys, three fingers at once, and in a tab that has missed another's knitting.

**A portrait tells the truth about its month.**
- Proved: each day belongs to one portrait. "Where she slept" lists each kind of bed that she used just
  once, the most used first, with counts that match the diary and add up to the month's days. The caption
  names a bed that she used at least as often as any other. No later day changes a portrait's shades,
  counts, caption or remarks.
- Proved: for any run of days, each bed's name in the diary is listed once, with its number of days. The
  most used is first, and of a tie, the one that she used first.
- Only tested: what the remarks say, and that they and the table of regions go by the portrait's own month.

**She chooses her bed and pose by comfort and company.**
- Proved: of all the beds in the room and the poses that suit them, she takes one with the most comfort and
  company together, settles a tie by kind and then place, and never panics. She never takes a bed that isn't
  there, or snuggles when Marmalade's basket is gone. The bare floor is a bed only where a cushion would
  overlap nothing. It's always offered if a cushion would fit somewhere on a fine grid (the room is 96 steps
  wide). No bed offers more company than Marmalade's, and without him only a window offers any.
- Only tested: the rest of the scores, and which poses suit which bed. Comfort goes by warmth, softness
  and how lately she has slept there, and company by Marmalade and the birds at the window.

**Every patch belongs to exactly one region, and keeps its history in every pose.**
- Proved: exactly one region holds each patch, a region's list has just its own patches, once each, and
  no two places on her body share a patch. A history is kept under its patch's number, and nothing but a
  passing day adds to it.
- Only tested: that each pose keeps a patch beside its neighbors, and that a click or the keys find the
  right one.

**Warmth spreads through her.** It's worked out in eight rounds. In each, every patch in turn comes to a
balance between her blood, its four neighbors and whatever touches it, such as the air or a cushion.
- Proved: each round does just that. No patch ends up outside the range of her blood and the things that
  touch her. If those get colder and press just as firmly, no patch gets warmer. Unless something hotter
  than her blood touches her, a touch as mild as wool still leaves its patch cooler than her blood.
- Only tested: what touches each patch, which patches are neighbors, how much blood reaches each, that
  eight rounds are enough, and that turning up a radiator never chills her in the same nap. So are the
  marks that all this leaves, such as her dark points, Marmalade's pale side and a sweater's pattern.

**The furniture goes where it's put.**
- Proved: no piece is outside the room or overlaps another, and there are never too many of a kind.
  Adding, moving, adjusting or removing a piece does just that, and leaves the others' places, settings and
  names alone. A piece goes exactly where it's sent if it fits there, and otherwise at least as near as any
  free place on that fine grid. A move never leaves it farther from its goal than it began.
- Checked on every load: a saved room that breaks these rules gives way to the first room, with no warning.
- Only tested: what counts as inside or overlapping, which the proofs take from the code.

**A name never changes where or how she sleeps, or the shade of any hair.**
- Proved: take two kittens with the same weather, moods, naps and hairs so far, whose homes differ only in
  their names. They take the same nap in the same warmth, and a day later still have the same naps and hairs.

**Naming a piece doesn't move it, adjust it or change any other.**
- Proved: naming gives that piece that name, and leaves every piece and every other name as it was. Moving
  or adjusting a piece changes no name, a name goes when its piece does, and a piece that's added has none.
  A piece has a tag just when it's named or is one of several of its kind, and a named one's tag is its name.
  A day writes in her diary the name that her bed has then.
- Only tested: that typing in the field does nothing but name the piece and pause the winter, that no other
  change to a piece pauses it, dropping the spaces, the numbers on the tags, their size and place, where names
  show, and that they outlast a reload and another kitten, in every tab.

**Where these rules stop.**
- A browser has no lock on its storage, so if two tabs save the same thing within about a tenth of a second,
  the later one may win. That can't undo a yes, but a day, a name or a sweater that another window gives the
  leaving kitten in that time doesn't go with her, and a change to the room may be lost.
- If the system halts a window in the middle of a save, that save may land much later. Over a newcomer who has
  grown since, it puts back the name that she came with, or takes off her sweater. It takes her days only if
  no other window is open to put them back, or if it was a second yes, which replaces her.
- If two windows say yes at once, and the storage has room for one's arrival but not for the other's, the one
  that's refused may remove the copy of the kitten who left.
- If the storage refuses a change, the page says so, and the change is lost when the tab closes unless a
  later save takes it along. Unsaved days are also lost if another tab saves first.
- A tab that's still running an earlier version can lose what it doesn't know of. One from before there were
  arrivals doesn't see a newcomer's later names, a name that it gives her doesn't count, and a change that it
  makes to the room takes her sweater off. One from before there were names drops those in a kitten's diary
  when it moves her into the family. In one from before there was a family, "Start over" destroys the present
  kitten.
- A saved room or chart that can't be read gives way to the first room or chart, with no warning.
- After a graphics reset, the album, the family, the close-up and the room's cats are blank. A reload mends it.
- Adding a piece can renumber the others of its kind.
- Names that look alike count apart if they differ at all, as by a second space between two words.
- One stray tap on a ready-made pattern replaces "Your own", and there's no undo.
- The keys can't move a piece past another on the same wall.
- Delete on a piece, and paging back to Arrival, drop the keyboard's focus.
- Forced colors hide the hairs' shades, the scale and the bars.
- When she's on the bed behind Marmalade, its tag can cover part of his face.
- The proofs of the whole page rest on Stet's experimental model of pages. Most of the others are about calls
  that return, and don't rule out a panic.

To run the proofs and the tests:

    stet prove --thorough
    stet test --thorough --scripts    # the page's tests need Chromium
    stet build && slow/two_windows.mjs site/tmp/site    # too slow for the gate

## The code

| In site/src | |
|-|-|
| rules/ | The skin, the coat, the room, her choice and her warmth, with their claims. Start at winter.stet |
| rules/proofs/ | The inductions behind the claims on her warmth |
| body/ | Her skeleton and poses in three dimensions, which both the warmth and the pictures go by |
| paint/ | Everything that's drawn on a canvas |
| views/ | The page's markup and styles |
| The top | The state: the kitten, the family, the clock, dragging and the dialogs. shelf.stet stores the family. The claims on the whole page are in app.stet |

The page uses Stet's look, icons, dialogs, toasts, tabs and data table. It leaves out extra/sortable,
since furniture is placed freely and has no order, and extra/zoomable and extra/gestures, since a drag
on the close-up turns her and nothing is panned or zoomed. It leaves out widgets/shortcuts, since its few
keys belong to the control that has the focus, and widgets/tooltips, since a hair's story has to stay in
view on a touch screen too. It leaves out widgets/combobox and widgets/menus, since a plain select is enough
to choose among nine cats or seven months.
