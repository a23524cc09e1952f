# Fences Decide the Election

This is a page for a civics class. It shows how the same ballots can elect very different councils. A pasture has 135 sheep, each voting for its own color, and every fenced district elects one councilor. The class paints the flock, and the page searches for fences that suit a goal.

It's written in Stet, whose pages are experimental, and has only been tried in Chromium.

    stet run --watch                  # serves the page, and needs Node 22.15 or later
    stet prove --thorough             # proves the claims
    stet test --thorough --scripts    # runs the tests, and needs Chromium and Python 3

## A short lesson

Let each search end before the next step. Votes and seats are given black to white.

1. Open the page. The votes are 60 to 75, but Favor black is picked, and the seats are **7 to 2**.
2. Pick Favor white. No vote changes, and the seats are **0 to 9**.
3. Pick Keep compact, which uses less fence, for **4 to 5**.
4. Click the heap's pile for 6 seats, for **6 to 3**. Only 2 of the heap's 200 plans give black so many, and none gives it 7.
5. Press Previous fences, and the compact plan is back, at **4 to 5**.

## The rules

### Districts and the count

- There are 3 to 11 districts. Every sheep belongs to exactly one, each is in one piece, and their sizes differ by at most one. Sheep are neighbors if their six-sided patches share a side.
- Changing fences never changes a vote.
- A district goes to the color with more votes. A tie goes the way of its *bellwether*, the first sheep in its top row. That favors neither color, though the search makes use of it.
- A tied district's bellwether wears a bell in the pasture and the lineup, and the keyboard's description says so. A sentence under the seats counts the ties. Like the seats, it waits for the posts to stop walking.
- The *lineup* shows whose votes were needed, surplus or losing, and pointing at a line picks out its district. A winner needs an outright majority, and any more are surplus, so all seven are needed in a 7 to 5 win. In a tie, all the winner's votes are needed.
- Each sheep in the lineup stands wholly within its stretch. The needed stretch is to scale, and the other two lend each other room.

### Painting

- Click or drag to paint, or use the arrow keys and Space. The search then starts again. Undo and Redo cover painting, but not the slider or Previous fences.
- A press marks only the sheep that was pressed, until the mouse has moved more than 4 pixels, or a finger 10.
- One finger paints, and two zoom. A finger paints nothing once another is down anywhere on the page, and has to lift before it paints again. What it had painted stays.

### Goals and their cards

- The four goals are to favor black, to favor white, to use the fewest rails and to have the most races within two votes. Between plans that score the same, each prefers less fence.
- A goal's *card* has the best plan found for it, and the page never calls a plan more than that. "Best found" covers every plan tried on this flock and number of districts, on any visit to them, and any that came in the address.
- Through painting, the slider and a reload, a card keeps its plan until another does better on the present votes. Even back on an earlier flock, a plan that's only as good doesn't return.
- Picking a goal puts up its card's plan. The fences then follow the goal after painting, the slider or *Search longer*, until *Hold fences* keeps them still.
- Tries are counted from when the page opened, and a plan that's tried twice counts twice.

### The heap and the slider

- The *heap* has 200 plans that were drawn without looking at the votes, and a click on a pile puts up the next of its plans. They come from merging two districts and splitting them again at random, which leans toward compact shapes.
- With no goal picked, the slider puts up the fences that last stood at that number of districts, as held, and they count the present votes. A number that hasn't been shown gets Plan 1 from the heap.

### Drafts and Your plan

- *Draw fences* holds the standing fences, and opens a copy in chalk with district A picked. This *draft* may be uneven, in pieces or unfinished. Pick a district by its button or its letter, and give it sheep as you would paint them.
- The caption gives the draft's first problem, and *Put up fences* works once there's none. *Clear* takes every letter away, and *Discard* closes the draft.
- While a draft is open, the dimmed results count the standing fences, and the other controls are off. The search goes on, but never sees the draft. Undo and Redo cover only the draft, and skip whatever changed nothing.
- *Your plan* keeps the last draft that was put up at each number of districts, and a click puts it up again. It's judged for all four goals, so a pupil who beats the search takes a card. It's marked whenever the same rails stand with no goal picked, under any letters.

### Previous fences

- The button puts up the fences that stood before the present ones, with their letters, and a second press flips back. A move that changes no rail leaves them alone. The slider and a reload forget them, and the button is off while there are none.
- A plan from the heap comes back with its number. A goal's plan comes back with its goal only if it still has the card, and wasn't held when it came down, as it is under a draft. Any other comes back as held.
- Fences that were waiting for a search come back as what they were before it. So after the first search on a fresh page, or after the slider with a goal picked, the previous ones are Plan 1 from the heap.
- A search that's already running never moves fences that the button puts up. When it ends, a goal's plan is either the best found or held.
- The previous fences are judged again when the votes change, which counts as a try only if they take a card.

### The address

- The address holds the flock, the standing fences, the goal, the plans on the five cards and any open draft, which overrides the goal. Fences with no goal open as held. It doesn't hold Undo, or anything for other flocks or numbers of districts.
- What a search finds reaches the address when the search ends. Meanwhile the tab's own storage keeps it for a reload, if the browser allows that.
- A `draft` or `own` with the wrong length or letters is ignored, and so is an `own` that breaks the rules for districts. Without `fences`, `found` is ignored.

### Display

- At any font size, no caption or tie moves the pasture, and it stays still under the brush.
- The page keeps its colors in dark mode, high contrast and print. Chromium's forced dark mode darkens it anyway on a device that prefers light, but the sheep, the seats, the bar of ballots and the lineup keep theirs.

## Known limits

- A double click on Draw fences on a scrolled page, or a second Enter on it, can give a sheep to A. Undo takes it back.
- With a font of 24 pixels at 1366x768, the cards' figures spill over their edge.
- Discard can't be undone.
- A reload loses Your plan at other numbers of districts.
- One finger's swipe paints, even if it was meant to scroll.
- A shared address may elect another council unless its fences are held, since the search goes on from it.

## What's proved, and what's only tested

The proofs are about the *lesson*, the value that holds the flock, the fences, the cards and the heap. They say nothing of a call that panics or never ends.

| Subject | Proved | Only tested |
|-|-|-|
| Districts | Each plan is checked as it's made, and passes just when it keeps the rules. All the plans on show have the number of districts that was asked for. | Neighbors are the sheep whose patches share a side. |
| Votes | Only painting changes a vote. Each tally counts its own sheep, and the tallies add up to the flock's votes. | The brush and the keys paint just the sheep that they should. |
| The count | Each district elects one councilor, by its votes or its bellwether. A race's needed, surplus and losing votes follow the rule. Just the bellwethers of tied districts get a bell. | Each color's totals and the verdict are right, and every part of the page shows the same ties. |
| Best found | Fences count as the best found only while they're on that goal's card, and a card's figures are those of its own plan. No plan on another card or in the heap beats it, and nor does Your plan or the standing or previous fences. Every plan that the search finds is judged for all four goals. | The search ends, and does well. Less fence settles a draw, and rails, close races and tries are counted rightly. The page has none of a list of boasting words. |
| Cards | A card keeps its plan until another does better, and a reopened lesson gives each card its own or a better one. Coming back to a flock and number of districts gives cards that are no worse. | A reload hands the plans back, even during a search. |
| Goals and the slider | Picking a goal puts up its card's plan, at once or when the search ends. With no goal, the slider brings back the fences that last stood there. | The fences go on following a goal after painting, the slider or Search longer. |
| Drafts | A draft starts as a copy, and giving a sheep away changes no other. It goes up just when it keeps the rules, and then stands as drawn and becomes Your plan. Nothing else changes Your plan. | The results ignore an open draft, the other controls are off, and the caption and the ticks agree with a slow count. Your plan's card has the right figures and mark. |
| Previous fences | They're the fences that came down when a rail last changed, and two presses flip back. They come back with their goal, their number or as held, by the rule. | The same rails are recognized under other letters, and a running search doesn't move what came back. The fences that a draft replaced, or that the page or the slider opens on, come back as they should. |
| The lineup and the heap | Each sheep is in its district's line once, and each sampled plan is once in the pile for its result. | The lines are in order, each sheep stands within its stretch, and a pile goes round its plans. |

The compiler checks that only the brush, the pasture's keys, the buttons for whole flocks, Undo, Redo and reading the address can change a vote. That relies on leaders.stet writing the flock only in `Leaders.new`. It also checks that only Put up fences and reading the address can set Your plan. The brush, the keys, Undo and Redo serve a draft too, so it's checked on every call that they paint nothing while one is open.

All the rest is only tested: the drawing, the words, the walking posts, Undo, the address, and that each control asks the lesson for the right thing and never starts a new one. The page tests hold the election again from the drawn sheep and rails, and compare the page's figures with that. They also run the lesson above, and see that the page fits 1366x768 and 1920x1080.

Touch, fonts of 12 to 32 pixels, the display settings and print are tested in Chromium's emulations. That a pinch still zooms was tried by hand. The bell's visibility, a PDF's pages, the toolbar and the returns in high contrast, and the sketches and words in forced dark mode were checked only by eye. Nothing was tried on paper, with a real high contrast theme or with an extension that recolors pages.

## The code

- site/src/rules has the plans, the drafts, the count and the search, with their claims. Start at plan.stet and lesson.stet.
- site/src/drawing works out where patches, rails, walking posts and the lineup's sheep go.
- In site/src, classroom.stet has the page's state, drafting.stet a draft's and stroke.stet the brush's. address.stet and tab_storage.stet keep the class's work, and app.stet lists the controls that may change a vote or Your plan.
- site/src/views draws the page. Its tests share the helpers in page_driving.tests and page_reading.tests.
- test has scripts that drive the built page in Chromium, for the fonts and display settings that a page test can't set.

It uses Stet's look, icons, extra/data_table, extra/undo and widgets/shortcuts. It leaves widgets/tabs, since no goal is selected while fences are held or come from the heap. It leaves widgets/list_keys, since a district is picked by one letter and the arrows move over the pasture. It leaves extra/zoomable, since dragging has to paint, and widgets/tooltips, since the explanations should be in view on a projector or a touch screen.
