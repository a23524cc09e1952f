# Reviews

## 2027-01-08, after Previous fences

Two small bugs. No vote changed by itself, no count was wrong, and nothing panicked. Seats are black to white, every search was left to end, and "the stripes" is the address in TICKET.md.

### What I tried

All of it was on the built page, in Chromium.

- About 1,000 random steps over the goals, piles, painting, Undo, slider, drafts, Previous fences and reloads. After each, a separate program worked out the districts, seats, ties, returns and cards from the drawn rails, the sheep and the address. It also kept its own record of Your plan and the previous fences.
- Forty quick presses of Previous fences while the posts walked, one stroke over all 135 sheep, some 200 quick paintings by keyboard, Back and Forward, and mangled addresses.
- Reloading at every number of districts, and flocks on which two plans tie for a goal.
- Whether a caption moves the pasture, at 28 widths from 320 to 1920. Where the second click of a double click lands, for Draw fences, Discard and Put up fences, at 16 window sizes.

### Bugs

**1. A goal's card loses its plan to one that's no better, and which may elect the other side.**

Open `?districts=3&flock=` with 68 b and then 67 w. Keep compact has 36 rails and elects 1 to 2. Favor black has another plan of 36 rails, which elects 2 to 1.

- *Input:* pick Keep compact, pick Favor black, press Hold fences, paint row 1, sheep 1 white, and press Previous fences.
  - *Right:* the first plan comes back with Keep compact picked. The ticket says that a goal's plan does, and README.md's exception is for one that's "no longer the best found". Painting changes no plan's rails, and none has fewer than 36.
  - *Seen:* it comes back as held, at 1 to 2, with no card marked. Keep compact still says 36 rails, but now shows Favor black's plan, at 2 to 1.
- *Input:* open the same address, and reload with Favor black picked.
  - *Right:* Keep compact opens on its own plan, at 1 to 2, until a better one is found. README.md says that the address holds the plans on the five cards.
  - *Seen:* it opens on Favor black's plan, at 2 to 1, before the search has found anything. In the random steps, two reloads swapped a card in this way for good. One took Keep compact from 3 black seats to 1.

**2. A double click on Draw fences can give a sheep away.**

- *Input:* open the stripes at 1366x768, scroll down 200 pixels, and double-click the right half of Draw fences. Or on a phone that's on its side (844x390), scroll the button to the middle of the screen and tap it twice.
- *Right:* the draft is a copy of the standing fences, and the caption is "Ready to put up.", as it is when the page isn't scrolled. Nobody pointed at a sheep.
- *Seen:* the page jumps after the first click, and the second lands on the pasture. The caption is "A has 28 sheep, and needs 27." On the laptop, row 9, sheep 1 had gone to A. Undo takes it back, and no vote changes.

### For the owner to decide

These follow README.md, but could cost a class its work or confuse it. The worst is first.

1. **A reload loses Your plan at every other number of districts.** Put up a draft at 5, move the slider to 6, reload and move back. The card says "None yet", and the drawn plan is gone. Nothing on the page warns of it, and a bookmark loses it too.
2. **One click throws a drawing away.** Discard is beside Put up fences, asks nothing and can't be undone. Put up fences replaces Your plan, even with an untouched copy of a goal's plan. Previous fences brings the old one back only if it was the last to stand.
3. **A shared address may show the class another council.** Open `?districts=10`, where Favor black elects 7 to 3, and reload: it elects 8 to 2. Hold fences prevents that, but the page says only that its address "holds your flock and fences".
4. **A goal's plan often comes back as held, though the ticket says with its goal.** On a fresh page, draw other fences, put them up and press Previous fences. Favor black's plan still has its card, but comes back held and unmarked, since Draw fences held it. It also comes back held if it has lost its card: on a fresh page, pick Favor white, press Search longer and then Previous fences.
5. **Previous fences can offer a plan that nobody chose.** With a goal picked, move the slider to 5. The ticket has the slider forget the previous fences, but the button comes on when the search ends, and gives Plan 1 from the heap.
