# Fences Decide the Election

A page for a civics class. There are 135 sheep, each voting for its own color, and every fenced district elects one councilor. On the opening flock, the same 60 black ballots win seven seats out of nine, or none, depending on where the fences go.

It's written in Stet, whose pages are experimental. It has only been tried in Chromium.

    stet run --watch                  # serves the page, and needs Node 22.15 or later
    stet prove --thorough             # proves the claims
    stet test --thorough --scripts    # runs the tests, some of them in Chromium

## Using it

- **Pick a goal:** favor black, favor white, keep districts compact or make races close. The posts walk to the best plan found for it. *Search longer* tries more plans.
- **Paint the flock** by clicking or dragging, or with the arrow keys and Space. The search then starts again. *Hold fences* keeps them still, to see how one plan treats other votes.
- **Read the lineup** to see whose votes were needed, surplus or losing. Point at a line to find its district.
- **Compare with the heap** of 200 plans that were drawn without looking at the votes. Click a pile to put up one of its plans.
- **Share the address.** It holds the flock, the number of districts and the goal. It doesn't hold the fences, which are searched for afresh and may differ.

## Choices that the brief left open

- There are 3 to 11 districts. Sheep are neighbors if their six-sided patches share a side.
- Every district has to elect someone, so a tie goes the way of its *bellwether*, the first sheep in its top row. That favors neither color, though the search makes use of it.
- A winner needs just over half of a district's votes, and any more are surplus.
- Compact means the fewest fence rails, and a close race is one within two votes. Between plans that score the same, each goal prefers less fence.
- "Best found" counts the plans tried since the flock or the number of districts last changed. A plan that's tried twice counts twice.
- The heap comes from merging two districts and splitting them again at random, many times. That leans toward compact shapes, so it isn't an even sample of all possible plans.

## The rules that it keeps

**Every sheep belongs to exactly one connected district, and sizes differ by at most one.** This is checked each time that a plan is made. It's proved that no plan can be made without the check, and that any plan that passes keeps the rule. It's only tested that the check lets good plans through, that the right sheep count as neighbors, and that the rails are drawn where the plan says.

**Changing fences never changes a vote.** It's proved that searching, picking a goal or a sampled plan, holding the fences and changing the number of districts all leave every sheep's color alone. It's also proved that each district's tally counts just its own sheep, and that the tallies add up to the flock's votes under any plan. That each control does the right one of those things is only tested.

**A plan is described only as the best found for its goal.** It's proved that the standing fences are marked as the best found only while they lead for that goal on the present flock, that searching never makes a leader worse, and that no plan in the heap, nor another goal's leader, beats it. How each goal ranks plans, and the words on the page, are only tested. Nothing says that a better plan doesn't exist, and a longer search often finds one.

**Every district elects one councilor.** It's proved that the seats add up to the number of districts, that a winner never has fewer votes than the loser, and that each race's needed, surplus and losing votes add up to its ballots.

The rest is only tested: the search's skill, the heap's piles, the lineup, the walking posts, painting by pointer and keyboard, Undo and the address. The page tests hold the election again from the drawn sheep and rails, and compare the page's figures with that.

## The code

- site/src/rules has the plans, the count and the search, with all the claims. Start at plan.stet and lesson.stet.
- site/src/drawing works out where patches, rails and walking posts go.
- site/src/classroom.stet has the page's state, and site/src/views draws it.

It uses Stet's look, icons, extra/data_table, extra/undo and widgets/shortcuts. It leaves widgets/tabs, since no goal is selected while fences are held or come from the heap. It leaves extra/zoomable, since dragging has to paint, and widgets/tooltips, since the explanations should be in view on a projector or a touch screen.
