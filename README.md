# The Cat and the Radiator

A Siamese cat makes dark pigment only where her skin is cool. On this page you raise a pale kitten
from October to March, and her favorite sleeping places slowly develop on her coat.

    stet run --watch    # serves it at http://127.0.0.1:8080, and needs Node 22.15 or later

It's written in Stet, whose pages are experimental. It has been tried only in Chromium.

## How to use it

- **Arrange the room.** Add radiators, windowsills, cushions and old sweaters, and drag them about or
  move them with the arrow keys. Pick one to turn it up, open it or take it away.
- **Start the winter,** or hurry to the end of the month. Each day she takes one long nap, and the bars
  under the room show what she thought of each bed. You can't put her anywhere.
- **Look closely.** Turn her, pose her, or see the warmth of her skin. Click any patch to read every
  hair that it has grown, and where she was that day.
- **Knit her a sweater** with holes in it, and the pattern grows into her fur.
- **Open the album** for each month's portrait, which can be saved as a picture.

She always lies facing the middle of the room, so the half that a bed is in decides which flank she
turns to the wall, and to Marmalade, the old ginger cat. Try leaving her only his basket, or only a
radiator, whose slats put rings on her tail.

The kitten is kept in your browser. Days pass in one tab at a time, and not while the page is hidden or
a dialog is open. The temperatures are chosen to make a good coat, and aren't veterinary data.

## The rules that it keeps

Her skin is 5,416 patches in 15 regions. Each patch wears four hairs, and every tenth day it sheds the
oldest and grows a new one.

**A hair's shade is fixed when it grows, and stays until that hair is shed.**
- Proved: a day adds one hair to each patch whose turn it is, with that patch's warmth in that day's
  nap. It changes no hair that has grown and no earlier page of the diary. A patch sheds only its oldest
  hair, and the coat of an earlier day, which is what a portrait shows, never changes. Cooler skin never
  grows a paler hair, and she arrives with no pigment.
- Only tested: that a reload brings back every hair, and that the pictures show the coat. In a picture,
  each lock is a blend of a patch's hairs and its neighbors', and is lit softly.

**She chooses her bed and pose by comfort and company.**
- Proved: of all the beds in the room and the poses that suit them, she takes one with the most comfort
  and company together. She never takes a bed that isn't there, or snuggles when Marmalade's basket is
  gone.
- Only tested: the scores themselves. Comfort goes by warmth, softness and how lately she has slept
  there, and company by Marmalade and the birds at the window.

**Every patch belongs to exactly one region, and keeps its history in every pose.**
- Proved: exactly one region holds each patch, and no two places on her body share a patch. A history is
  kept under its patch's number, and nothing but a passing day adds to it.
- Only tested: that each pose keeps a patch beside its neighbors, and that a click finds the right one.

**Warmth spreads through her.**
- Proved: no patch is ever colder than the coldest thing that touches her, or warmer than both her blood
  and the warmest such thing.
- Only tested: what touches each patch, that warmth spreads between patches, and the marks that this
  leaves, such as her dark points, Marmalade's pale side and a sweater's pattern.

It's also proved that no piece of furniture is outside the room or takes up another's space, and that
each count under "Where she slept" matches the diary. The page's controls, the rest of a portrait's
words and the drawing are only tested.

    stet prove --thorough
    stet test --thorough --scripts    # the page's tests need Chromium

## The code

| In site/src | |
|-|-|
| rules/ | The skin, the coat, the room, her choice and her warmth, with their claims. Start at winter.stet |
| body/ | Her skeleton and poses in three dimensions, which both the warmth and the pictures go by |
| paint/ | Everything that's drawn on a canvas |
| views/ | The page's markup and styles |
| The top | The state: the kitten, the clock, dragging and the dialogs |

The page uses Stet's look, icons, dialogs, toasts, tabs and data table. It leaves out extra/sortable,
since furniture is placed freely and has no order, and extra/zoomable and extra/gestures, since a drag
on the close-up turns her and nothing is panned or zoomed. It leaves out widgets/shortcuts, since its few
keys belong to the control that has the focus, and widgets/tooltips, since a hair's story has to stay in
view on a touch screen too.
