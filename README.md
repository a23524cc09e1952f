# Fences Decide the Election

A page for a civics class. There are 135 sheep, each voting for its own color, and every fenced district elects one councilor. On the opening flock, the same 60 black ballots win seven seats out of nine, or none, depending on where the fences go.

It's written in Stet, whose pages are experimental. It has only been tried in Chromium.

    stet run --watch                  # serves the page, and needs Node 22.15 or later
    stet prove --thorough             # proves the claims
    stet test --thorough --scripts    # runs the tests, some of them in Chromium, and needs Python 3

## Using it

- **Pick a goal:** favor black, favor white, keep districts compact or make races close. The posts walk to the best plan found for it. *Search longer* tries more plans.
- **Paint the flock** by clicking or dragging, or with the arrow keys and Space. The search then starts again. On a touch screen, one finger paints and two zoom. *Hold fences* keeps them still, to see how one plan treats other votes.
- **Change the number of districts** with the slider. With a goal picked, the fences follow it. With none, the fences that last stood at that number come back as held, wherever they came from, and count the votes as they are now. A number that hasn't been shown since the page opened gets Plan 1 from the heap. Undo and Redo don't cover the slider.
- **Draw fences** holds the standing fences, and opens a copy in chalk. This *draft* may be uneven, in pieces or unfinished. Pick a district by its button, or by typing its letter in the pasture, and give it sheep as you would paint them. The caption gives the first problem, and *Put up fences* works once there's none. *Clear* takes every letter away, and *Discard* closes the draft. Meanwhile the dimmed results count the standing fences, Undo and Redo cover only the draft, and the other controls are off.
- **Your plan** keeps the last draft that was put up at each number of districts, and a click puts it up again. It's judged for all four goals, so a pupil who beats the search takes that goal's card.
- **Previous fences** puts up the fences that stood before the present ones, with their letters, and a second press flips back. A goal's plan comes back with its goal picked, a plan from the heap with its number, Your plan with its card marked, and any other as held. Whatever leaves the same rails standing leaves the previous fences alone. The button is off in a draft, and while there are none. The slider and a reload forget them, and Undo and Redo don't cover the button.
- **Read the lineup** to see whose votes were needed, surplus or losing. Point at a line to find its district.
- **Compare with the heap** of 200 plans that were drawn without looking at the votes. Click a pile to put up one of its plans.
- **Share the address.** It holds the flock, the standing fences, the goal, the plans on the five cards and any open draft, which overrides the goal. The search goes on from the goals' cards, so fences that follow a goal may move to a better plan. Fences with no goal open as held, even if they came from the heap. It holds the fences and Your plan for the present number of districts alone, and doesn't hold Undo, the previous fences, or what was found for earlier flocks. What a running search finds gets there when it ends, and meanwhile the tab's own storage keeps it for a reload. A `draft` or `own` with the wrong length or letters is ignored, and so is an `own` that breaks the rules for districts.

## Choices that the brief left open

- There are 3 to 11 districts. Sheep are neighbors if their six-sided patches share a side.
- Every district has to elect someone, so a tie goes the way of its *bellwether*, the first sheep in its top row. That favors neither color, though the search makes use of it.
- The class has to see the ties. The bellwether of each tied district wears a bell, in the pasture and the lineup, and the keyboard's description says so. A sentence under the council's seats counts the ties. Like the seats, it waits for the posts to stop walking, and it never moves the pasture.
- A winner needs an outright majority of a district's votes, and any more are surplus. So in a 7 to 5 win all seven are needed, whichever side has the bellwether. In a tie, all the winner's votes are needed.
- Compact means the fewest fence rails, and a close race is one within two votes. Between plans that score the same, each goal prefers less fence.
- "Best found" covers every plan tried on this flock and number of districts, even if the class has been to others in between, and any that came in the address. Tries are counted from when the page opened, and a plan that's tried twice counts twice.
- Through painting, the slider and a reload, a card keeps its plan until another does better for its goal, counted on the present votes. That's so back on an earlier flock too, where a plan that's only as good doesn't return.
- Your plan counts as standing whenever the same rails stand with no goal picked, even if they came from a goal's card or the heap, and have other letters there.
- A goal's plan comes back with its goal only while it still leads for that goal. If painting, a search or a draft has given the card to another plan, it comes back as held, since it's no longer the best found.
- A search that's already running never moves fences that Previous fences puts up. If a goal's plan comes back during one, its goal is picked, and when the search ends the plan is either the best found or held. While a goal is picked, painting, the slider, Search longer or picking a goal has the fences follow it again.
- Fences that are waiting for a search come back as what they were before it. So once the first search on a fresh page, or after the slider, has moved the fences to a goal's plan, the previous ones are Plan 1 from the heap.
- The previous fences are judged again whenever the votes change, so they never beat a card. That counts as a try only if they take one.
- A finger paints nothing once another is down anywhere on the page, whichever landed first, and has to lift before it paints again. A stroke that had begun keeps what it had painted. That goes for a draft too.
- A press is a click until the mouse has moved more than 4 pixels, or a finger 10, and marks only the sheep that was pressed. At any font size, the caption keeps room for its longest words, and the pasture stays still under the brush.
- A stroke or a Clear that changes nothing in the draft is no step for Undo. Every draft opens with A picked, even after a reload.
- The search goes on behind a draft, so the goals' cards may still improve. It never sees the draft.
- Each sheep in the lineup stands wholly within its stretch. So in a long line, a surplus or losing stretch that's too narrow for its sheep borrows room from the other. The needed stretch is always to scale.
- The page keeps its usual colors in dark mode, high contrast and print. Chromium's forced dark mode darkens it anyway on a device that prefers light, but the sheep, the seats, the bar of ballots and the lineup keep theirs.
- The heap comes from merging two districts and splitting them again at random, many times. That leans toward compact shapes, so it isn't an even sample of all possible plans.

## The rules that it keeps

The proofs are about the *lesson*, which is the value that holds the flock, the fences, the cards and the heap. A *fence move* is searching, holding the fences, changing the number of districts, putting up a draft, or picking a goal, a pile, Your plan or Previous fences.

These gaps apply to every rule below:

- The drawing, the words on the page, the walking posts, Undo and the address are only tested. The page tests hold the election again from the drawn sheep and rails, and compare the page's figures with that.
- It's only tested that each control asks the lesson for the right thing, and that none starts a new lesson or brings back an earlier one.
- The proofs say nothing of a call that panics or never ends. That the search ends, and how well it does, are only tested. So is that the page fits 1366x768 and 1920x1080 windows.

**Every sheep belongs to exactly one connected district, and sizes differ by at most one.**

- Checked each time that a plan is made. It's proved that a plan passes just when it keeps the rule, and that there's no way to make one that doesn't.
- Proved: the standing and previous fences, the cards' plans and the heap's all have the number of districts that was asked for.
- Only tested: that sheep count as neighbors just when their patches share a side (for every pair).

**Changing fences never changes a vote.**

- Proved: no fence move changes a sheep's color. Each district's tally counts just its own sheep, and the tallies add up to the flock's votes under any plan.
- Checked by the compiler: only the brush, the pasture's keys, the buttons for whole flocks, Undo, Redo and reading the address can change a vote. Any other control that tries won't compile. That relies on leaders.stet writing the flock only in `Leaders.new`.
- Only tested: that the painting controls paint just the sheep that they should.

**A pinch changes no vote and no draft, and a click changes only the sheep that was pressed.**

- Only tested, with Chromium's emulated touch: a second finger on the pasture, the caption, the results, a button or the margin, landing and lifting in each order. That a pinch still zooms was tried by hand.
- Only tested, at fonts of 12 to 32 pixels: that no caption moves the pasture, and that a drag keeps to its row when the page is scrolled to its end. So is that a click which slips marks one sheep.

**Black and white are never drawn in each other's color.**

- Only tested, by reading pixels in Chromium's emulations of forced dark mode, dark and light high contrast and print: the sheep, the bench, the bar of ballots, the cards' seats, the lineup's key and the contrast of its counts. It's also tested that a PDF has all its colors with backgrounds turned off.
- Checked only by eye: the pages of that PDF, the toolbar and the returns in high contrast, and the cards' sketches and the words in forced dark mode on a device that prefers light.
- Not checked: paper, a real high contrast theme, or an extension that recolors pages.

**With no goal picked, moving the slider away and back gives the same fences.**

- Proved: with no goal, a move to a number puts up the fences that last stood there, as held, or Plan 1 from the heap if there are none. Neither painting nor a fence move changes the fences that are kept for other numbers.
- Only tested: that the slider stays on while fences are held.

**A plan is described only as the best found for its goal.**

- Proved: the standing fences count as the best found only while they're the plan on that goal's card, for the present flock.
- Proved: picking a goal puts up its card's plan, at once or when the running search ends. That the fences go on following the goal after painting, the slider or Search longer is only tested.
- Proved: a card's figures are those of its own fences on the present flock. No plan in the heap or on another card beats it at what its goal counts, which is seats, close races or rails. Nor do the standing or previous fences.
- Proved: every plan that the search finds is judged for all four goals, and searching never makes a card worse.
- Proved: coming back to a flock at a number of districts where it has been before gives cards that are at least as good as they were there.
- Only tested: that less fence settles a draw, what counts as a close race or a rail, and the number of tries. One test reads the whole page for words such as "best", "possible" and "optimal", and allows only "best found" and "a better one may exist". It would miss a boast in other words.
- Nothing says that a better plan doesn't exist, and a longer search often finds one.

**A goal's card keeps its plan until another does better for that goal.**

- Proved: after painting or any fence move, each card has the plan that it last had at that number of districts, or one that does better on the present votes. That holds whatever was painted at other numbers in between.
- Proved: a lesson that's reopened from its cards' plans gives each card its own, or one that does better.
- Only tested: that a reload hands those plans back, even in the middle of a search. If the browser allows the page no storage, it hands back those from before that search.

**A draft changes no result until it's put up. It can be put up exactly when it keeps the rules for districts, and then stands as drawn.**

- Proved: a draft goes up just when every sheep has a district, each district is in one piece and sizes differ by at most one. Then every sheep stands in the district that it was given, under the same letter. A draft that's refused changes nothing.
- Proved: a new draft is a copy of the standing fences, and giving a sheep away changes no other.
- Only tested: that the results ignore an open draft, and that the fences stay held and the other controls off meanwhile. So are the buttons' counts and which sheep a stroke crosses. The caption's first problem and the ticks are compared with a slow count, on generated drafts.

**Nothing done to a draft, Undo included, changes a vote.**

- Checked by the compiler: Draw fences, the districts' buttons, Clear, Discard and Put up fences can't change a vote.
- Checked on every call: the brush, the pasture's keys, Undo and Redo, which serve for painting too. They panic if they try to paint while a draft is open.
- Only tested: that those go to the draft, that a stroke which outlasts its draft paints nothing, and that painting's Undo and Redo are as they were afterward.

**Only putting up a draft changes Your plan's fences, and they never beat a card's best found, whatever is painted.**

- Proved: a draft that's put up becomes Your plan at its number of districts, and at no other. Painting and the other fence moves never change Your plan.
- Checked by the compiler: only Put up fences and reading the address can set it.
- Proved: on the present flock, Your plan beats no card at what its goal counts, whether or not it's standing. Picking it puts it up with no goal.
- Only tested: its card's figures, and when the card is marked.

**Previous fences puts up exactly the rails that stood before, and two presses give back the rails that it started with. It changes neither the flock nor Your plan.**

- Proved: there are no previous fences at first, or just after the number of districts changes. When any other fence move changes a rail, the fences that came down become the previous ones. Painting, and a move that changes no rail, leave them alone.
- Proved: a press puts up that plan, with its letters, and a second press straight after it gives back the first. A press leaves the votes, the cards and Your plan as they were.
- Only tested: that a search which is running between the two presses doesn't move the fences.
- Proved: a goal's plan comes back with that goal just if it still has the goal's card, and otherwise as held. A plan from the heap comes back with its number, and held fences as held.
- That last proof leaves out fences that a draft replaced. A goal's plan then comes back as held, since Draw fences held it. That a plan from the heap keeps its number then was only tried by hand.
- Only tested: telling whether two plans have the same rails, which is compared with the drawn rails on generated sessions. So are when the button is off, and what the fences that the page or the slider opens on come back as.

**Every district elects one councilor.**

- Proved: the seats add up to the number of districts. A race goes to the color with more votes, and a tie to the bellwether, who is the first sheep in the district's top row.
- Proved: each race's needed, surplus and losing votes add up to its ballots, and the losing ones are just the loser's. The surplus is as many votes as could change sides and leave the winner ahead without the bell.
- Only tested: each color's totals of seats and wasted votes, and the verdict on the council.

**The pasture, the lineup, the council and the returns agree on the ties.**

- Proved: the sheep that get a bell are the bellwethers of the districts with as many black votes as white, and no others. There are as many of them as the council has ties, and each has its district's winning color.
- Only tested: that all four, and the keyboard's description, show those ties, and that a tie doesn't move the pasture. That the bell is easy to see was checked by eye.

**The lineup has each sheep once, and the heap has each sampled plan once.**

- Proved: each district has one line, with its own race and its own sheep, black before white. Each sampled plan is in the pile for the seats that black wins under it, and in no other.
- Only tested: the order of the lines, that each sheep stands wholly within its own stretch (for every race that a plan can have), and going round a pile's plans.

## The code

- site/src/rules has the plans, the drafts, the count and the search, with their claims. Start at plan.stet and lesson.stet.
- site/src/drawing works out where patches, rails, walking posts and the lineup's sheep go.
- site/src/classroom.stet has the page's state, site/src/drafting.stet has an open draft's, and site/src/views draws them. site/src/app.stet lists the controls that may change a vote or Your plan.
- test has scripts that drive the built page in Chromium, for the fonts and display settings that a page test can't set.

It uses Stet's look, icons, extra/data_table, extra/undo and widgets/shortcuts. It leaves widgets/tabs, since no goal is selected while fences are held or come from the heap. It leaves widgets/list_keys, since a district is picked by one letter and the arrows move over the pasture. It leaves extra/zoomable, since dragging has to paint, and widgets/tooltips, since the explanations should be in view on a projector or a touch screen.
