# Reviews

## 2027-01-09, of 648248c

I drove the built page in Chromium, with real clicks, keys and touches, and real second windows.

These held: a whole winter in named beds, with the remarks against "Where she slept"; names with markup,
emoji, Hebrew, odd spaces and an input method; nine whole winters with the longest names (3.85 million
characters, loaded in under a second); a full storage, and then room made in it; a kitten's save cut short,
twice; a frozen tab, and one reached by Back; a cat leaving under three open dialogs; twelve pieces on a
phone; and held keys and double clicks on the buttons that remove a piece or a cat, or raise one.

### Bugs

**1. A yes to another kitten can be undone by a second window, which leaves the old kitten with the
newcomer's name.**
- Input: open the page in two windows, with No. 1, Mochi, at 95 days and in a sweater. In the first, press
  "Raise another kitten" and type "Tofu". In the second, press "Go on". Three seconds later, as the
  second's day ends, press "Raise her" in the first.
- Right: No. 2 Tofu is on October 1 and Mochi is in the family, or else nothing changes and the page says
  why. README.md says that every cat is the present kitten or in the family, and that a day is never saved
  over another kitten.
- Seen: No. 2 is gone and the family is empty. No. 1 is still the present kitten, on January 5, but she's
  now called Tofu and has lost her sweater. There's no message, and a reload changes nothing. No hair is lost.
- It happened on 7 of the 11 presses that came from 2.95 to 3.03 seconds after "Go on", and on none of 9
  outside that. So about 70 ms of each day is open to it, where README.md allowed "a few milliseconds". It
  happens with a new winter and with a littermate.

**2. Littermates in the same room sleep differently, if a piece was taken away and put back.**
- Input: hurry No. 1 to January 1 in the first room, and raise her littermate. Take the windowsill away,
  add one, and press the right arrow on it 11 times. Every piece now has the place and setting that it had.
  Hurry to January 1, and compare the months.
- Right: the same naps, and "No region differs." README.md called it proved that littermates with the same
  diary, room and sweater take the same nap, and they're there to show what a change to the room did.
- Seen: they took different beds on 2, 2 and 5 of the 92 days, in three winters out of three. With seed
  52295, October gives No. 1 11 days in the basket and 2 on the radiator, but No. 2 14 and none. Their
  November portraits differ by 3 points on the left hind leg.

### For the owner to decide

I saw each of these. README.md already names all but the last three, at least in part.

- **Half-typed names stay in the album for good.** With only the cushion, hurry October and type "Velvet"
  at three letters a second. The portrait has a remark each for V, Ve, Vel, Velv and Velve, such as "Vel
  was her bed on 1 day." At the usual pace it didn't happen.
- **A tab that was left open from an earlier version loses things.** One from before names raises another
  kitten without a warning, and the cat who joins the family has no bed's name left in her diary. One from
  before the family replaces the kitten by "Start over", and the page doesn't offer her back.
- **What a full storage refused isn't saved when room is made.** With the storage full, name a piece, and
  then find a cat a new home. Later days are saved, but a reload loses the name. Days that were refused are
  lost too, if no day passes before the reload. A notice that saving failed does stay up. And if just the
  newcomer's name and room are refused, a reload gives her the last kitten's name and sweater.
- **A damaged room or chart gets no warning.** With the end cut off the saved room, the page opens in the
  first room, without her beds' names, and says nothing. A damaged kitten does get a warning.
- **On a phone, long names hide the cats.** With twelve pieces and names of two lines, the tags cover the
  floor, and neither the kitten nor Marmalade can be seen in the basket. Numbers alone read well.
- **Adding a piece can renumber the others.** In the first room add a cushion, take the windowsill away, and
  add another cushion. The new one is "Cushion 1", and the old 1 and 2 become 2 and 3.
- **Names that look the same can count apart.** Give one piece "Big Red", and another the same with two
  spaces. The portrait says both "Big Red was her bed on 12 days." and "Big Red was her bed on 10 days."
- **Delete on a piece drops the keyboard's focus** out of the room, to the page's body. "Take away" keeps
  it in the toolbar.

### What's called proved

In a copy, I planted eight slips at once, and all 178 claims were still proved. I didn't run the tests on it.
- A cat is stored under another cat's key, and under a wrong name.
- A yes gives up whichever kitten is present, and not the one who was asked about.
- Naming a piece also turns it up.
- Each day is lived in the first room, whatever has been arranged.
- With five cats stored, a saved kitten is passed over for a new one.
- Old sweaters may overlap anything.
- The remarks on named beds leave out the month's first day.

README.md now says that these are outside the proofs. Two other slips were refused, as they should be:
raising a kitten without "Raise her", and clearing the storage through the browser's own API.
