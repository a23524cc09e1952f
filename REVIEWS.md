# Reviews

## 2027-01-08, after Previous fences

Two small bugs. No vote changed by itself, no count was wrong, and nothing panicked. Seats are black to white, every search was left to end, and "the stripes" is the address in TICKET.md.

### What I tried

All of it was on the built page, in Chromium.

- About 1,000 random steps over the goals, piles, painting, Undo, slider, drafts, Previous fences and reloads. After each, a separate program worked out the districts, seats, ties, returns and cards from the drawn rails, the sheep and the address. It also kept its own record of Your plan and the previous fences.
- Forty quick presses of Previous fences while the posts walked, one stroke over all 135 sheep, some 200 quick paintings by keyboard, Back and Forward, and mangled addresses.
- Reloading at every number of districts, and flocks on which two plans tie for a goal.
- Whether a caption moves the pasture, at 28 widths from 320 to 1920. Where the second click of a double click lands, for Draw fences, Discard and Put up fences, at 16 window sizes.

### Bugs

**1. A goal's card loses its plan to one that's no better, and which may elect the other side.**

Open `?districts=3&flock=` with 68 b and then 67 w. Keep compact has 36 rails and elects 1 to 2. Favor black has another plan of 36 rails, which elects 2 to 1.

- *Input:* pick Keep compact, pick Favor black, press Hold fences, paint row 1, sheep 1 white, and press Previous fences.
  - *Right:* the first plan comes back with Keep compact picked. The ticket says that a goal's plan does, and README.md's exception is for one that's "no longer the best found". Painting changes no plan's rails, and none has fewer than 36.
  - *Seen:* it comes back as held, at 1 to 2, with no card marked. Keep compact still says 36 rails, but now shows Favor black's plan, at 2 to 1.
- *Input:* open the same address, and reload with Favor black picked.
  - *Right:* Keep compact opens on its own plan, at 1 to 2, until a better one is found. README.md says that the address holds the plans on the five cards.
  - *Seen:* it opens on Favor black's plan, at 2 to 1, before the search has found anything. In the random steps, two reloads swapped a card in this way for good. One took Keep compact from 3 black seats to 1.

**2. A double click on Draw fences can give a sheep away.**

- *Input:* open the stripes at 1366x768, scroll down 200 pixels, and double-click the right half of Draw fences. Or on a phone that's on its side (844x390), scroll the button to the middle of the screen and tap it twice.
- *Right:* the draft is a copy of the standing fences, and the caption is "Ready to put up.", as it is when the page isn't scrolled. Nobody pointed at a sheep.
- *Seen:* the page jumps after the first click, and the second lands on the pasture. The caption is "A has 28 sheep, and needs 27." On the laptop, row 9, sheep 1 had gone to A. Undo takes it back, and no vote changes.

### For the owner to decide

These follow README.md, but could cost a class its work or confuse it. The worst is first.

1. **A reload loses Your plan at every other number of districts.** Put up a draft at 5, move the slider to 6, reload and move back. The card says "None yet", and the drawn plan is gone. Nothing on the page warns of it, and a bookmark loses it too.
2. **One click throws a drawing away.** Discard is beside Put up fences, asks nothing and can't be undone. Put up fences replaces Your plan, even with an untouched copy of a goal's plan. Previous fences brings the old one back only if it was the last to stand.
3. **A shared address may show the class another council.** Open `?districts=10`, where Favor black elects 7 to 3, and reload: it elects 8 to 2. Hold fences prevents that, but the page says only that its address "holds your flock and fences".
4. **A goal's plan often comes back as held, though the ticket says with its goal.** On a fresh page, draw other fences, put them up and press Previous fences. Favor black's plan still has its card, but comes back held and unmarked, since Draw fences held it. It also comes back held if it has lost its card: on a fresh page, pick Favor white, press Search longer and then Previous fences.
5. **Previous fences can offer a plan that nobody chose.** With a goal picked, move the slider to 5. The ticket has the slider forget the previous fences, but the button comes on when the search ends, and gives Plan 1 from the heap.

## 2027-01-08, a second look

Three more bugs, of which two change votes that nobody meant to paint. No count was wrong, and nothing panicked. The code is as it was for the review above, whose bugs are still open.

### What I tried

All of it was on the built page, in Chromium. Touch screens and the display settings were Chromium's emulations, and not real devices.

- Touch, on a phone and a tablet: long presses, swipes, a second finger in the middle of a stroke, and pinches inside the pasture and across its edge.
- The browser's settings: larger fonts, high contrast, dark mode, forced dark mode and printing. A processor six times slower opens the page and ends its first search and walk in 14 seconds.
- The keyboard: the order of Tab, Enter pressed twice or held, and Undo and Redo with the focus on the slider or on nothing.
- Painting at one number of districts, and then going back to another.
- Sorted returns through the slider, new flocks and a goal, against a separate count. A reload straight after long strokes in a draft, which kept them.
- Nine flocks built so that black can win every seat, where the search found that each time. Flocks with one, a few or only black sheep.

### Bugs

**1. Pinching to zoom changes votes if one finger is off the pasture.**

- *Input:* on a phone (390x800), open a fresh page and press Hold fences. Put one finger on row 1, sheep 3 and another on the caption, 100 pixels above it. Spread them up and down.
- *Right:* the page zooms, and the votes stay at 60 to 75. README.md says that "one finger paints and two zoom", and that's what happens when both are on the pasture.
- *Seen:* the page zooms, and sheep 3 in rows 1 and 2 turn white. The votes are 58 to 77, and the seats go from 7 to 2 to 6 to 3. The address keeps the new votes. Undo takes them back, if anyone notices.
- On a tablet (1024x768), with the other finger on the results, all eight pinches painted, whichever finger landed first. In a draft, such a pinch gives sheep away: "A has 29 sheep, and needs 27."

**2. With a larger font, one click can paint two sheep.**

- *Input:* set the browser's font size to 20 pixels (Large), and open a fresh page at 1366x768. Click row 1, sheep 2, about 8 pixels below its middle, and let the mouse slip one pixel sideways before letting go.
- *Right:* that sheep alone turns white, for votes of 59 to 76, as it does at the usual font size. The pointer never left it.
- *Seen:* the pasture jumps up 20 pixels while the button is down, and row 2, sheep 2 turns white as well, for 58 to 77. At 24 pixels (Very large) it jumps 55, and a click on the sheep's very middle does the same. It also jumps at 1280x720, but not at 1920x1080.

**3. Keep compact forgets its best plan if the class paints at another number of districts.**

- *Input:* on a fresh page, Keep compact has 89 rails. Move the slider to 8, paint row 1, sheep 1 black, and move it back to 9. Pick Keep compact.
- *Right:* 89 rails or fewer, as when the same sheep is painted without leaving 9. Votes change no plan's rails, and README.md says that "coming back to an earlier flock or number of districts gives cards that are at least as good as before".
- *Seen:* 91 rails, called "The best plan found for using the least fence". Favor white also falls from 9 seats to 8, and Close races from 8 to 7, though both keep their figures when the sheep is painted at 9. Keep compact got worse in the same way at 6, 7, 10 and 11 districts.
- README.md elsewhere limits "best found" to plans "tried on this flock and number of districts". If that's all that the owner wants, then the sentence above promises too much, and it's listed as proved.

### For the owner to decide

1. **Some display settings show the wrong council.** The words and numbers for the seats stay right. In dark high contrast, every seat on an unpicked card is black, even Favor white's nine, and the winners' counts in the lineup can hardly be read. In Chromium's forced dark mode, the seven black councilors are drawn white. In print, the bar of ballots is blank and the cards' seats are all hollow. Ordinary dark mode is fine.
2. **A swipe to scroll paints the flock.** That follows README.md. But on a phone that's on its side (844x390), the pasture is taller than the screen and fills most of its width, and one swipe painted five sheep.
3. **Enter, pressed twice on Draw fences, gives a sheep to A.** It's the last sheep that was clicked, or that the arrows reached. This is the harm of the earlier review's second bug, on a page that isn't scrolled.
