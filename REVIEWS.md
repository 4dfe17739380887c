# Reviews

## 2027-01-09, of 648248c

I drove the built page in Chromium, with real clicks, keys and touches, and real second windows.

These held: a whole winter in named beds, with the remarks against "Where she slept"; names with markup,
emoji, Hebrew, odd spaces and an input method; nine whole winters with the longest names (3.85 million
characters, loaded in under a second); a full storage, and then room made in it; a kitten's save cut short,
twice; a frozen tab, and one reached by Back; a cat leaving under three open dialogs; twelve pieces on a
phone; and held keys and double clicks on the buttons that remove a piece or a cat, or raise one.

### Bugs

**1. A yes to another kitten can be undone by a second window, which leaves the old kitten with the
newcomer's name.**
- Input: open the page in two windows, with No. 1, Mochi, at 95 days and in a sweater. In the first, press
  "Raise another kitten" and type "Tofu". In the second, press "Go on". Three seconds later, as the
  second's day ends, press "Raise her" in the first.
- Right: No. 2 Tofu is on October 1 and Mochi is in the family, or else nothing changes and the page says
  why. README.md says that every cat is the present kitten or in the family, and that a day is never saved
  over another kitten.
- Seen: No. 2 is gone and the family is empty. No. 1 is still the present kitten, on January 5, but she's
  now called Tofu and has lost her sweater. There's no message, and a reload changes nothing. No hair is lost.
- It happened on 7 of the 11 presses that came from 2.95 to 3.03 seconds after "Go on", and on none of 9
  outside that. So about 70 ms of each day is open to it, where README.md allowed "a few milliseconds". It
  happens with a new winter and with a littermate.

**2. Littermates in the same room sleep differently, if a piece was taken away and put back.**
- Input: hurry No. 1 to January 1 in the first room, and raise her littermate. Take the windowsill away,
  add one, and press the right arrow on it 11 times. Every piece now has the place and setting that it had.
  Hurry to January 1, and compare the months.
- Right: the same naps, and "No region differs." README.md called it proved that littermates with the same
  diary, room and sweater take the same nap, and they're there to show what a change to the room did.
- Seen: they took different beds on 2, 2 and 5 of the 92 days, in three winters out of three. With seed
  52295, October gives No. 1 11 days in the basket and 2 on the radiator, but No. 2 14 and none. Their
  November portraits differ by 3 points on the left hind leg.

### For the owner to decide

I saw each of these. README.md already names all but the last three, at least in part.

- **Half-typed names stay in the album for good.** With only the cushion, hurry October and type "Velvet"
  at three letters a second. The portrait has a remark each for V, Ve, Vel, Velv and Velve, such as "Vel
  was her bed on 1 day." At the usual pace it didn't happen.
- **A tab that was left open from an earlier version loses things.** One from before names raises another
  kitten without a warning, and the cat who joins the family has no bed's name left in her diary. One from
  before the family replaces the kitten by "Start over", and the page doesn't offer her back.
- **What a full storage refused isn't saved when room is made.** With the storage full, name a piece, and
  then find a cat a new home. Later days are saved, but a reload loses the name. Days that were refused are
  lost too, if no day passes before the reload. A notice that saving failed does stay up. And if just the
  newcomer's name and room are refused, a reload gives her the last kitten's name and sweater.
- **A damaged room or chart gets no warning.** With the end cut off the saved room, the page opens in the
  first room, without her beds' names, and says nothing. A damaged kitten does get a warning.
- **On a phone, long names hide the cats.** With twelve pieces and names of two lines, the tags cover the
  floor, and neither the kitten nor Marmalade can be seen in the basket. Numbers alone read well.
- **Adding a piece can renumber the others.** In the first room add a cushion, take the windowsill away, and
  add another cushion. The new one is "Cushion 1", and the old 1 and 2 become 2 and 3.
- **Names that look the same can count apart.** Give one piece "Big Red", and another the same with two
  spaces. The portrait says both "Big Red was her bed on 12 days." and "Big Red was her bed on 10 days."
- **Delete on a piece drops the keyboard's focus** out of the room, to the page's body. "Take away" keeps
  it in the toolbar.

### What's called proved

In a copy, I planted eight slips at once, and all 178 claims were still proved. I didn't run the tests on it.
- A cat is stored under another cat's key, and under a wrong name.
- A yes gives up whichever kitten is present, and not the one who was asked about.
- Naming a piece also turns it up.
- Each day is lived in the first room, whatever has been arranged.
- With five cats stored, a saved kitten is passed over for a new one.
- Old sweaters may overlap anything.
- The remarks on named beds leave out the month's first day.

README.md now says that these are outside the proofs. Two other slips were refused, as they should be:
raising a kitten without "Raise her", and clearing the storage through the browser's own API.

## 2027-01-09, a second look, of 54672f0

The code is the same as above, so those two bugs stand, and I didn't try them again. I drove the built page
in Chromium, and looked mostly at the knitting, the pictures and the browser around them.

These held:
- The fish, the rings on her tail and Marmalade's pale side all grow into her portrait. Her left and right
  are correct in all six poses from three sides. Of 281 clicks on those, 277 picked the region that was drawn
  there. The other four were on a hind leg or the flank beside it, and picked the region next to it.
- With three radiators side by side, turning one up chilled no patch, and opening a window warmed none.
- A drag by mouse or finger while a portrait opens, and a stroke that ends outside the chart.
- Comparing by keyboard, sorting and swapping, quick Escapes from three dialogs, and saving portraits under
  odd names. Nothing scrolls sideways at 320 pixels.
- Kittens saved by real builds of 79134ea, 9aaa9f4 and bcdde93 open with the same portrait and chart, and
  can join the family.
- Storage that's blocked, a first visit in two windows at once, and hurrying in both.
- 1,300 random clicks and keys across two windows, which raised nine kittens. Nothing panicked, and no saved
  day or cat was changed or lost.

### Bugs

Both are small, and neither loses a hair or a cat.

**3. A second finger on the knitting chart makes holes where no finger went, and they're saved.**
- Input: on a touch screen 390 pixels wide, press "Knit her a sweater" and "No holes". Rest a thumb on the
  bottom left stitch, where it wobbles by a pixel. With a finger, draw along the top row from column 3 to 11.
- Right: at most ten holes, the nine that were drawn and the one under the thumb. The room already ignores a
  second finger during a drag.
- Seen: 44 of the 99 stitches are holes, in a wedge from the thumb to the top row. That becomes "Your own",
  outlasts a reload and can't be undone, so it would spoil a chart that was being drawn. More simply, touch
  row 2, column 2 and then also row 8, column 10, and move the first finger 3 pixels. A line of holes joins them.

**4. When the browser resets its graphics, the album and the family go blank until a reload.**
- Input: open the page with portraits in the album and cats in the family, in a Chromium that draws canvases
  on the GPU (I used SwiftShader). Restart its GPU process, as a driver's reset would. I sent
  `Browser.crashGpuProcess` from DevTools, and each canvas got `contextlost` and then `contextrestored`.
- Right: the pictures come back, as the room's does.
- Seen, in both of two tries: all four portraits in the album and both cats in the family are empty cards
  with only their words. They're still empty four days later. The close-up is empty too, but is back once
  days pass. A reload brings everything back.

### For the owner to decide

- **One stray tap replaces a drawing.** Draw a chart, choose "Fish", and tap one stitch. "Your own" is now
  that fish, and the drawing is gone, with no question or undo. README.md does give this rule.
- **High contrast hides the shades.** With forced colors, every hair but the picked one is an empty outline,
  so a patch's history looks all pale. The close-up's scale and the bars are blank, and her bed isn't marked.
- **Paging through portraits by keyboard drops the focus.** Press Enter on "Earlier portrait" until Arrival,
  and the focus falls to the page's body. Escape still closes the dialog.
