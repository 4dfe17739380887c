# The Cat and the Radiator

A Siamese cat makes dark pigment only where her skin is cool. On this page you raise a pale kitten
from October to March, and her favorite sleeping places slowly develop on her coat.

    stet run --watch    # serves it at http://127.0.0.1:8080, and needs Node 22.15 or later

It's written in Stet, whose pages are experimental. It has been tried only in Chromium.

## Open questions

The spec and its tickets don't settle these.

- **Should a new name reach back to days that have passed?** It doesn't. The ticket asks that a new name
  show at once, and it does wherever the page speaks of the room as it stands. But nothing may rewrite her
  winter, a portrait that's been taken or a cat in the family. So a hair's story and a portrait's remarks
  have the name that the bed had on the day, and none for a day before it was named. A bed that's renamed
  in the middle of a month gets a remark for each name.

## How to use it

- **Arrange the room.** Add radiators, windowsills, cushions and old sweaters, and drag them about or
  move them with the arrow keys. Pick one to turn it up, open it or take it away.
- **Name her beds.** A picked piece has a field, "Its name", for up to 20 characters. Spaces at the ends are
  dropped, and a blank means no name. A piece wears a tag if it has a name, or else a number among several
  of its kind. The bars go by the same words, and today's heading and a hair's story add a name in brackets.
  A portrait's last remarks count her days in each named bed. Pieces may share a name, and count together
  if it's spelled just the same. As in her own name, most emoji count as two characters. Where long names
  overlap in a crowded room, the picked piece's tag is in front.
- **Start the winter,** or hurry to the end of the month. Each day she takes one long nap, and the bars
  under the room show what she thought of each bed. You can't put her anywhere.
- **Look closely.** Turn her, pose her, or see the warmth of her skin. Click any patch to read every
  hair that it has grown, and where she was that day. In the close-up, the arrow keys go from patch to
  patch, and with Shift they turn her.
- **Knit her a sweater** with holes in it, and the pattern grows into her fur. The chart is kept as
  you left it, and "Your own" brings back the last one that you drew.
- **Open the album** for each month's portrait, which can be saved as a picture.
- **Raise another kitten,** and the present one moves into "The family", even if her winter is
  unfinished. The newcomer has a new winter, or is a littermate, with the weather and moods of a cat that
  you choose. Either way she arrives pale on October 1, in the room as it stands, without a sweater.
- **Visit the family.** Pick a cat to open her album, turn her last day's coat and read her hairs. Her
  winter never goes on. The family holds eight, and then one has to be found a new home, which removes her.
  One whose save can't be read takes a place too.
- **Compare** any portrait with a second, of any cat. A third picture is tinted where the second is darker
  or paler, a table has each region's second shade minus its first, and a sentence names the region that
  differs most. Of those that tie, that's the earliest in the table's usual order.

She always lies facing the middle of the room, so the half that a bed is in decides which flank she
turns to the wall, and to Marmalade, the old ginger cat. On her back, it's the other flank. Try leaving
her only his basket, or only a radiator, whose slats put rings on her tail.

Cats are numbered from 1 as they arrive, and no number is used twice. A kitten who was saved before there
were numbers is No. 1. A piece that's added may count as one of its kind that was just taken away, and so
be flattened for up to three days, but it never has a name. Names stay with the room for the next kitten.
A kitten can join the family once she has lived a day, and any view of her then closes, in every tab.

The cats are kept in your browser, where nine whole winters take about 3.8 of its 5 million characters. If
it can't store a kitten in the family, she stays the present one. A save that can't be read gets a warning,
and its text is kept, though the page doesn't offer it back. If it's the present kitten's, the text goes
to `winter.unread`, and a kitten with a new number takes her place.

Days pass in one tab at a time, and not while that tab is hidden or has a dialog open. Each change to
a piece's name starts the day afresh, so that half a name isn't written in her diary, though a hurried day is
too short for that to help. The temperatures are chosen to make a good coat, and aren't veterinary data.

## The rules that it keeps

Her skin is 5,416 patches in 15 regions. Each patch wears four hairs, and every tenth day it sheds the
oldest and grows a new one.

**A hair's shade is fixed when it grows, and stays until that hair is shed.**
- Proved: a day adds one hair to each patch whose turn it is, with that patch's warmth in that day's
  nap. It changes no hair that has grown and no earlier page of the diary. On any day a patch wears the
  four newest hairs that had grown by then, so each one that grows is worn for forty days. A patch's
  shade is the average of those four, and a region's is the average of its patches. Cooler skin never
  grows a paler hair, and she arrives with no pigment.
- Only tested: that the pictures show the coat. In a picture, each lock is a blend of a patch's hairs
  and its neighbors', and is lit softly.

**Nothing on the page rewrites her winter.**
- Proved, for every handler and task: only the clock passes a day, each day only after a look that finds
  the page visible, and only the question's dialog raises another kitten. The only other way to make a
  winter is to load a saved one, as the page does when it opens or follows another tab. That gives a new
  kitten if there's none that can be read.
- Proved, for every handler and task: another kitten is only raised after a yes. That is, the same handler
  has found that a form was sent by the button with the id `raise-her`, so Escape and Cancel can't do it.
  Nor can the page press a button by itself. Only tested: that this is the button that says "Raise her", and
  the line that asks the browser which button it was.
- Proved: any winter comes back from its saved text with the same number, seed, hairs and diary, and any
  record that can be read is a whole winter.
- Proved, of the function that saves a day: it's saved only over the same kitten's earlier days, and never
  over her littermate's. That the page saves through it is only tested.
- Where that stops: no claim can be proved about an assignment to a var. Only game.stet can assign to
  `winter` or change its slot, and the proofs wouldn't notice if it put back an old copy or left out a
  save. So tests and development builds check, after each event, that the kitten who's shown is the one
  who's saved, unless saving failed or she has just arrived in place of a damaged save. A release doesn't
  check that. A browser has no lock on its storage, so if two tabs save within a few milliseconds, the
  later one wins. Days that couldn't be saved are lost if the tab is closed, or another tab saves first.
- Only tested: the browser's storage, loading what an earlier version saved, two tabs, and that days stop
  while a dialog is open.

**Every cat is the present kitten or in the family, exactly once, until you say yes to a new home for
that very cat.** Raising another takes two writes. The first stores a copy of her under `family/` and her
number, which doesn't count while she's the present kitten. The second puts the newcomer in her place.
- Proved: the second write is only tried once the first has succeeded, and her copy is only removed if the
  second fails. Given the numbers that are stored, the family is each of them but the present kitten's,
  newest first. So the first write and its removal lose and double nobody, and the second just adds the
  newcomer. A move is allowed just when the saved kitten is the one who was asked about, and the family has
  fewer than eight. A new number is above every one that it's told has been used.
- Proved, for every handler and task: nothing else removes a cat, except after a yes in a dialog.
- Only tested: that the question names the cat who's removed, finding the stored and used numbers, reloads,
  two tabs, a storage that refuses at each write, and that nine whole winters fit.
- Where that stops: the newcomer's name and her lack of a sweater are saved after the move. If the storage
  refuses just those, the page says so, and after a reload she has the last kitten's. A tab that's still
  running the version from before there was a family knows nothing of it, and its "Start over" still
  destroys the present kitten.

**Nothing changes a cat in the family.**
- Proved: a cat is only stored by that move, under the number of the kitten who's saved at the time, and
  she comes back from her text with the same name and winter. Apart from that, only the functions that save
  the present kitten, her name, her room, her knitting and the latest number write to the storage, or remove
  a cat as above.
- Only tested: that those use other keys, and that a visit shows her album as it was.

**A littermate shares a winter.**
- Proved: she starts with no days, under the number that she's given, and has the other cat's weather and
  mood on every day. With the same diary, room and sweater, the two take the same nap in the same warmth.
- Only tested: that she's the littermate of the cat who was chosen, and that a whole winter comes out alike.

**A comparison shows just what its two portraits show.**
- Proved: its shades are those of each portrait's own day. It has all fifteen regions in order, and each
  region's and patch's difference is the second minus the first. The sentence gives the largest difference,
  its region and its way, takes the earliest of a tie, and says that none differs just when that's so.
  Swapping turns every sign and names the same region. From one month to the next, each difference is the
  later portrait's "Change".
- Only tested: that the page gives it the two portraits that were chosen, and the pictures and their tints.
  The third picture has each patch's own difference, with no blending, so it's speckled where the two
  napped differently from day to day.

**A chart that you drew is kept until you draw another.**
- Proved: choosing a ready-made pattern leaves "Your own" as it was, and any other chart becomes it.
- Only tested: that it outlasts a reload, taking the sweater off and raising another kitten.

**A portrait tells the truth about its month.**
- Proved: each day belongs to one portrait. "Where she slept" lists each kind of bed that she used just
  once, the most used first, with counts that match the diary and add up to the month's days. The caption
  names a bed that she used at least as often as any other. No later day changes a portrait's shades,
  counts, caption or remarks.
- Proved: the list behind the remarks on named beds has each name in those days' diary just once, with its
  number of days. The most used is first, and of a tie, the one that she used first.
- Only tested: what the remarks say, and that the table of regions goes by the portrait's own day.

**She chooses her bed and pose by comfort and company.**
- Proved: of all the beds in the room and the poses that suit them, she takes one with the most comfort
  and company together, and choosing never panics. She never takes a bed that isn't there, or snuggles
  when Marmalade's basket is gone. The bare floor is a bed only where a cushion would fit, and is one
  whenever that's so somewhere on a grid of ten units. No bed offers more company than his, and without
  him only a window offers any.
- Only tested: the rest of the scores, and which poses suit which bed. Comfort goes by warmth, softness
  and how lately she has slept there, and company by Marmalade and the birds at the window.

**Every patch belongs to exactly one region, and keeps its history in every pose.**
- Proved: exactly one region holds each patch, a region's list has just its own patches, once each, and
  no two places on her body share a patch. A history is kept under its patch's number, and nothing but a
  passing day adds to it.
- Only tested: that each pose keeps a patch beside its neighbors, and that a click or the keys find the
  right one.

**Warmth spreads through her.**
- Proved: in each round, each patch in turn comes to the balance of her blood, its touch and its four
  neighbors. No patch is ever colder than both her blood and the coldest thing that touches her, or
  warmer than both her blood and the warmest. If touches get colder and stay just as firm, no patch gets
  warmer. Unless something hotter than her blood touches her, each patch is cooled by at least its own
  touch's share of that balance, so even a sweater leaves it below her blood.
- Only tested: what touches each patch, which patches are neighbors, how much blood reaches each, that
  the eight rounds bring her near to rest, and that turning up a radiator never chills her in the same nap.
  So are the marks that all this leaves, such as her dark points, Marmalade's pale side and a sweater's
  pattern.

**The furniture goes where it's put.**
- Proved: no piece is outside the room or takes up another's space, and there are never too many of a
  kind. A saved room is checked for these as it's loaded, and one that breaks them gives way to the
  furnished room. Adding, moving, adjusting or removing a piece does just that, and touches no other.
  A piece goes exactly where it's sent if it fits there, and otherwise at least as near as any free place
  on a grid of ten units. A move never leaves it farther from its goal than it began.
- Only tested: the edges of what counts as inside or overlapping, and dragging and the keys.

**A name never changes where or how she sleeps, or the shade of any hair.**
- Proved: take two kittens with the same weather, moods, naps and hairs so far, whose homes differ only in
  their names. They take the same nap in the same warmth, and a day later still have the same naps and hairs.

**Naming a piece doesn't move it, adjust it or change any other.**
- Proved: naming gives that piece that name, and leaves every piece and every other name as it was. Moving
  or adjusting a piece changes no name, a name goes when its piece does, and a piece that's added has none.
  A piece has a tag just when it's named or is one of several of its kind, and a named one's tag is its name.
  A day writes in her diary the name that her bed has then.
- Only tested: dropping the spaces, the numbers on the tags, where names show, and that they outlast a
  reload and another kitten, in every tab.
- Where that stops: a tab that's still running the version from before there were names drops the room's
  when it saves the room, and those in the present kitten's diary when it saves her.

The proofs about the page rest on Stet's experimental model of pages. Most of the others are about calls
that return, and don't rule out a panic. The page's controls and all that it draws are only tested.

    stet prove --thorough
    stet test --thorough --scripts    # the page's tests need Chromium

## The code

| In site/src | |
|-|-|
| rules/ | The skin, the coat, the room, her choice and her warmth, with their claims. Start at winter.stet |
| rules/proofs/ | The inductions behind the claims on her warmth |
| body/ | Her skeleton and poses in three dimensions, which both the warmth and the pictures go by |
| paint/ | Everything that's drawn on a canvas |
| views/ | The page's markup and styles |
| The top | The state: the kitten, the family, the clock, dragging and the dialogs. shelf.stet stores the family. The claims on the whole page are in app.stet |

The page uses Stet's look, icons, dialogs, toasts, tabs and data table. It leaves out extra/sortable,
since furniture is placed freely and has no order, and extra/zoomable and extra/gestures, since a drag
on the close-up turns her and nothing is panned or zoomed. It leaves out widgets/shortcuts, since its few
keys belong to the control that has the focus, and widgets/tooltips, since a hair's story has to stay in
view on a touch screen too. It leaves out widgets/combobox and widgets/menus, since a plain select is enough
to choose among nine cats or seven months.
