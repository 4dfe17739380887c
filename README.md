# The Cat and the Radiator

A Siamese cat makes dark pigment only where her skin is cool. On this page you raise a pale kitten from October
to March. You arrange the room, she chooses where to sleep, and her favorite places slowly develop on her coat.

The page is written in Stet, a language whose compiler proves claims about the code.

## Raise your first kitten

Run this in the project's folder, with Node 22.15 or later, and open http://127.0.0.1:8080.

    stet run --watch

1. Pick the cushion and press "Take away". Do the same with the radiator and the windowsill. That leaves the
   basket of Marmalade, the old ginger cat.
2. Press "Start the winter". Each day she takes one long nap, and the bars under the room show what she thought
   of each bed. You can't put her anywhere yourself.
3. Press "Hurry this month", which runs on to its end in a few seconds. Her October portrait opens, and says that
   her left flank is the paler, since that's the side that Marmalade kept warm.

Each kitten has her own weather and moods, so the numbers vary. This command lives through that October in one
known winter, with no browser, and prints the portrait's remarks.

    stet eval site/src/rules/portrait.stet \
      'Portrait.end_of(:october).remarks(lived(31, seed: 52295, room: room_with([piece_at(:basket, 340, depth: 240)])))'

They are "Her left flank is the paler, at 7% dark against 20% on her right." and "Marmalade kept her left side
warm on 26 days."

There's more to try from there.

- **Arrange the room.** Add radiators, windowsills, cushions and old sweaters, and drag them about or move them
  with the arrow keys. Pick one to turn it up, open it or name it. If she has only a radiator, its slats put
  rings on her tail.
- **Look closely.** Turn her, pose her, or see the warmth of her skin. Click any patch to read every hair that it
  has grown, and where she was that day. The arrow keys go from patch to patch, and with Shift they turn her.
- **Knit her a sweater** with holes in it, and the pattern grows into her fur.
- **Open the album** for each month's portrait, which you can save as a picture or compare with another.
- **Raise another kitten,** and the present one moves into "The family", where you can visit her.

## What is proved, and what is only tested

The rules about the kitten herself are below. The finer ones come after them, and each says how it's checked.

A proof covers every input of the function that carries out a rule, and no more, unless it's said to be "of the
whole page". It's only tested that the page gives those functions the right room, cat and day, and does nothing
more with their answers. So are its controls, all that it draws, and what it keeps under each key of the
browser's storage. These commands run the proofs and the tests.

    stet prove --thorough
    stet test --thorough --scripts    # The page's tests need Chromium.
    stet build && slow/two_windows.mjs site/tmp/site    # This takes about eight minutes.

**A hair's shade is fixed when it grows, and stays until that hair is shed.** Her skin is 5,416 patches in 15
regions. Each patch wears four hairs, and every tenth day it sheds the oldest and grows a new one. Her diary has
a page for each day's nap.
- It's proved that a day adds one hair to each patch whose turn it is, with that patch's warmth in that day's
  nap, and changes no hair that has grown and no earlier page of the diary. On any day a patch wears the four
  newest hairs that had grown by then, so each is worn for forty days. A patch's shade is the average of those
  four, and a region's is the average of its patches. Cooler skin never grows a paler hair, and she arrives with
  no pigment.
- It's only tested that the pictures show the coat. In a picture, each lock is a blend of a patch's hairs and its
  neighbors', and is lit softly.

**She chooses her bed and pose by comfort and company.** Comfort goes by warmth, softness and how lately she has
slept there. Company is Marmalade, or the birds at the window.
- It's proved that, of all the beds in the room and the poses that suit them, she takes one with the most comfort
  and company together, and that choosing never panics. Of beds that tie, she takes the first of bare floor,
  windowsill, radiator, cushion, old sweater and basket, and within a kind the leftmost, and then the farthest
  back. She never takes a bed that isn't there, or snuggles when Marmalade's basket is gone. The bare floor is a
  bed only where a cushion would overlap nothing, and it's always offered if a cushion would fit somewhere on a
  fine grid, on which the room is 96 steps wide. No bed offers more company than Marmalade's, and without him
  only a window offers any.
- The rest of the scores are only tested, and so is which poses suit which bed.

**Every patch belongs to exactly one region, and keeps its history in every pose.**
- It's proved that exactly one region holds each patch, that a region's list has just its own patches, once each,
  and that no two places on her body share a patch. A history is kept under its patch's number, and nothing but
  a passing day adds to it.
- It's only tested that each pose keeps a patch beside its neighbors, and that a click or the keys find the right
  one.

**Warmth spreads through her.** It's worked out in eight rounds. In each, every patch in turn comes to a balance
between her blood, its four neighbors and whatever touches it, such as the air or a cushion.
- It's proved that each round does just that, and that no patch ends up outside the range of her blood and the
  things that touch her. If those get colder and press just as firmly, no patch gets warmer. Unless something
  hotter than her blood touches her, a touch as mild as wool still leaves its patch cooler than her blood.
- Only tests check what touches each patch, which patches are neighbors, how much blood reaches each, that eight
  rounds are enough, and that turning up a radiator never chills her in the same nap. The same goes for the marks
  that all this leaves, such as her dark points, Marmalade's pale side and a sweater's pattern.

**A portrait tells the truth about its month.**
- It's proved that each day belongs to one portrait. "Where she slept" lists each kind of bed that she used just
  once, the most used first, with counts that match the diary and add up to the month's days. The caption names
  a bed that she used at least as often as any other. No later day changes a portrait's shades, counts, caption
  or remarks.
- What the remarks say is only tested, as is that they and the table of regions go by the portrait's own month.

## The finer rules

### The room

**The furniture goes where it's put.**
- It's proved that no piece is outside the room or overlaps another, and that there are never too many of a kind.
  Adding, moving, adjusting or removing a piece does just that, and leaves the others' places, settings and names
  alone. A piece goes exactly where it's sent if it fits there, and otherwise at least as near as any free place
  on the fine grid. A move never leaves it farther from its goal than it began.
- A saved room is checked against these rules on every load, and one that breaks them can't be read.
- What counts as inside or overlapping is only tested, since the proofs take that from the code.

**She always lies facing the middle of the room.** So the half that a bed is in decides which flank she turns to
the wall, and to Marmalade. On her back, it's the other flank. This is only tested.

**A nap flattens its bed for three days.** She knows that bed by its kind and place. It's the nearest of its kind
to where she slept, leaving out any that stands where another stood that day. So a bed that's moved stays
flattened, as does one that's put in its stead, and two that trade places trade their hollows. This is only tested.

### The names of her beds

**Any piece can have a name, and can be renamed at any time.** A picked piece has a field, "Its name", for up to
20 characters. As in her own name, most emoji count as two. Spaces at the ends are dropped, and a blank means no
name. Giving, changing or clearing a name pauses the winter, in every tab, until you go on or hurry again.
- It's proved that naming gives that piece that name, and leaves every piece and every other name as it was.
  Moving or adjusting a piece changes no name, a name goes when its piece does, and a piece that's added has none.
- It's only tested that typing in the field does nothing but name the piece and pause the winter, that no other
  change to a piece pauses it, and that the spaces are dropped. So is that names outlast a reload and stay with
  the room for the next kitten, in every tab.

**A name never changes where or how she sleeps, or the shade of any hair.** This is proved, as a case of the rule
on littermates below.

**A piece wears a tag if it has a name, or else a number among several of its kind.** The bars go by the same
words, and today's heading and a hair's story add a name in brackets. A tag takes one line, and is no wider than
its piece. Words that don't fit are cut short with "…" there alone, and a number never is. An empty bed's tag
moves up to make way for a cat in front of it, if there's no other bed behind.
- It's proved which pieces have a tag, and that a named one's tag is its name.
- The numbers on the tags, their size and place, and where names show are only tested.

**A new name doesn't reach back to days that have passed.** A hair's story and a portrait's remarks have the name
that the bed had on the day. A portrait's last remarks count her days in each named bed, so a month may have a
remark for each name that one bed had. Pieces may share a name, and count together if it's spelled just the same.
- It's proved that a day writes in her diary the name that her bed has then. For any run of days, each name in
  the diary is listed once, with its number of days. The most used is first, and of a tie, the one that she used
  first.

### Knitting

**A chart that you drew is kept until you draw another.** The chart is kept as you left it, and "Your own" brings
back the last one that you drew.
- It's proved that choosing a ready-made pattern leaves "Your own" as it was, and that any other chart becomes it.
- It's only tested that it outlasts a reload, taking the sweater off and raising another kitten.

**No stitch changes unless you touched it, or chose a pattern.** Each finger draws its own stroke. This is only
tested, with a mouse, the keys, three fingers at once, and a tab that has missed another's knitting.

### Days and saves

**Nothing on the page rewrites her winter.** Days pass in one tab at a time, and not while that tab is hidden or
has a dialog open.
- It's proved of the whole page that only the clock passes a day, and only while the page is visible. A winter is
  only made by loading or by raising another kitten.
- It's proved that any winter comes back from its saved text with the same number, weather, hairs and diary, and
  that a save with a hair too many or too few isn't read. A day is saved only over the same kitten's earlier days,
  or those of a kitten whom she replaced, as far as that tab can see them.
- It's only tested that the page opens the saved kitten, saves each day and never puts back an old copy. So are
  loading what an earlier version saved, two tabs, and that days stop while a dialog is open.

**The cats are kept in your browser,** where nine whole winters take about 3.8 of its 5 million characters. A cat
whose save can't be read gets a warning, and its text is kept. If she's the present kitten, the text goes to
`winter.unread`, and a kitten with a new number takes her place. This is only tested.

### Another kitten, and the family

The present kitten can join the family once she has lived a day, even if her winter is unfinished. Any view of
her then closes, in every tab. The newcomer has a new winter, or is a littermate of a cat that you choose. Either
way she arrives on October 1, in the room as it stands. Cats are numbered from 1 as they arrive, and no number is
used twice. A kitten who was saved before there were numbers is No. 1.

The family holds eight, and a cat whose save can't be read takes a place too. After that, one has to be found a
new home, which removes her.

**Another kitten is only raised after a yes.**
- It's proved of the whole page that she's only raised once the question has been answered by the button with the
  id `raise-her`, so Escape and Cancel can't do it. The page can't press a button by itself.
- It's only tested that this is the button that says "Raise her", that the browser is rightly asked which button
  was pressed, and that the kitten who leaves is the one that the question named.

**Every cat is the present kitten or in the family, exactly once, until you say yes to a new home for that very
cat.** Raising another takes two writes. The first stores a copy of her, which doesn't count while she's the
present kitten. The second saves the yes, which puts the newcomer in her place. If the browser can't store her in
the family, she stays the present kitten.
- It's proved that she's only replaced once her copy is stored, and that the copy is only removed if replacing her
  fails. The family is every stored cat but the present kitten, newest first, so a move that stops halfway loses
  and doubles nobody. A move is allowed just when she's still the saved kitten and the family has a place for her.
  A new number is above all the used ones that were found.
- It's proved of the whole page that nothing else removes a cat, except after a yes in a dialog.
- It's only tested that her copy has her name and all her days, that the question names the cat who's removed, and
  that the stored cats and the used numbers are found. So are reloads, two tabs, a storage that refuses at each
  write, and that nine whole winters fit.

**Raising another kitten happens whole or not at all, whatever another window is doing.** The saved yes holds the
newcomer's number, name and weather, under the key `arrival`, which nothing else writes. Of two yeses at the same
moment the later holds, and the window of the other says so.
- It's proved that once the yes is saved, she's there with that name and winter and no sweater, whatever day, name
  or room is saved by a window that hasn't heard of her. The yes hides nothing that's then saved for her, and no
  later kitten's days.
- It's only tested that each save says which newcomer its window knew of, that a day of the last kitten's doesn't
  cost the newcomer hers, and that the other window says so. slow/two_windows.mjs tries a day's end against a yes
  in two real windows.

**Nothing changes a cat in the family.** On a visit you can open her album, turn her last day's coat and read her
hairs, but her winter never goes on.
- It's proved that a cat is only stored as she joins, and comes back from her text with the same name and winter.
- It's proved of the whole page that the only other writes are those that remove a cat, and those that save the
  present kitten, the yes, her name, her room, her knitting and the latest number.
- It's only tested that no write, even a joining cat's, lands on another cat, and that a visit shows her album as
  it was.

**A littermate shares a winter.**
- It's proved that she starts with no days, under the number that she's given, and has the other cat's weather and
  mood on every day. Take two with the same naps and hairs so far and the same sweater, in rooms with the same
  pieces, places and settings, whatever those are called and whatever order they came in. They take the same nap
  in the same warmth, and a day later still have the same naps and hairs. "The same naps" includes where the other
  beds of that kind stood.
- It's only tested that she's the littermate of the cat who was chosen.

### Comparing

**A comparison shows just what its two portraits show.** You can compare any portrait with a second, of any cat. A
third picture is tinted where the second is darker or paler, a table has each region's difference, and a sentence
names the region that differs most.
- It's proved that the shades are those of the two portraits. The table has all fifteen regions in order, and each
  region's and patch's difference is the second minus the first. The sentence gives the largest difference, its
  region and its way, and says that none differs just when that's so. Of regions that tie, it takes the earliest
  in the table's usual order. Swapping turns every sign and names the same region. From one month to the next,
  each difference is the later portrait's "Change".
- The pictures and their tints are only tested. The third picture has each patch's own difference, with no
  blending, so it's speckled where the two napped differently from day to day.

## Limits

The page as a whole has these limits.
- Stet's pages are experimental, and the proofs of the whole page rest on its model of them. Most of the other
  proofs are about calls that return, and don't rule out a panic.
- The page has been tried only in Chromium.
- The temperatures are chosen to make a good coat, and aren't veterinary data.

These are in what you see and press.
- After a graphics reset, the album, the family, the close-up and the room's cats are blank. A reload mends it.
- Adding a piece can renumber the others of its kind.
- The keys can't move a piece past another on the same wall.
- Delete on a piece, and paging back to Arrival, drop the keyboard's focus.
- Forced colors hide the hairs' shades, the scale and the bars.
- When she's on the bed behind Marmalade, its tag can cover part of his face.
- Two names can look alike and still count apart, as when one has a second space between its words.
- One stray tap on the chart of a ready-made pattern replaces "Your own", and there's no undo.

These are in what's saved.
- The page doesn't offer back the text of a cat who can't be read.
- A saved room or chart that can't be read gets no warning. The room gives way to the first room.
- If the storage refuses a change, the page says so, and the change is lost when the tab closes unless a later
  save takes it along. Unsaved days are also lost if another tab saves first.
- A browser has no lock on its storage, so if two tabs save the same thing within about a tenth of a second, the
  later one may win. That can't undo a yes, but a day, a name or a sweater that another window gives the leaving
  kitten in that time doesn't go with her, and a change to the room may be lost.
- If the system halts a window in the middle of a save, that save may land much later. Over a newcomer who has
  grown since, it puts back the name that she came with, or takes off her sweater. It takes her days only if no
  other window is open to put them back, or if it was a second yes, which replaces her.
- If two windows say yes at once, and the storage has room for one's yes but not for the other's, the one that's
  refused may remove the copy of the kitten who left.
- A tab that's still running an earlier version can lose what it doesn't know of. One from before a yes was saved
  doesn't see a newcomer's later names, a name that it gives her doesn't count, and a change that it makes to the
  room takes her sweater off. One from before there were names drops those in a kitten's diary when it moves her
  into the family. In one from before there was a family, "Start over" destroys the present kitten.

## The code

The code is in site/src. Start at rules/winter.stet, which is one kitten's winter.

| In site/src | What it has | Its keys in the storage |
|-|-|-|
| rules/ | The skin, the coat, the room, her choice and her warmth, with their claims | |
| rules/proofs/ | The inductions behind the claims on her warmth | |
| body/ | Her skeleton and poses in three dimensions, which both the warmth and the pictures go by | |
| paint/ | Everything that's drawn on a canvas | |
| views/ | The page's markup and styles | |
| app.stet | The page itself, and the claims on the whole of it | |
| kitten.stet | The present kitten's winter, and following other tabs | `winter`, `arrival` |
| naming.stet | Her name | `name` |
| home.stet | The room and her sweater | `home` |
| needles.stet | The knitting chart | `knitting` |
| raising.stet | A yes to another kitten | |
| shelf.stet | Storing the family, and the writes of a yes | `family/N`, `latest_number`, `arrival` |
| family.stet | The family, as it was last read | |
| game.stet | Today's nap, and any cat by her number | |
| clock.stet, arranging.stet, dialogs.stet | The passing of days, dragging, and which dialogs are open | |

A file's tests are beside it, under the same name, and earlier_versions.tests has those of older saves. Their
helpers are in rules/samples.tests for rooms and kittens, canvases.tests for pictures, and helpers.tests for steps
on the page.

The page uses Stet's look, icons, dialogs, toasts, tabs and data table. It leaves out extra/sortable, since
furniture is placed freely and has no order, and extra/zoomable and extra/gestures, since a drag on the close-up
turns her and nothing is panned or zoomed. It leaves out widgets/shortcuts, since its few keys belong to the
control that has the focus, and widgets/tooltips, since a hair's story has to stay in view on a touch screen too.
It leaves out widgets/combobox and widgets/menus, since a plain select is enough to choose among nine cats or
seven months.
