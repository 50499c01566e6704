# Reviews

## 2027-01-08, at 4da222b

One small bug, which needs two open tabs. No proved rule was seen to fail.

### What was tried

All of it was on the built site, in Chromium.

- 36 random visits of 70 steps, by mouse, on both sizes of square. They had 533 presses of Turn it, among drags, typed sizes, furniture, reshaping, switches, harder tries, Undo, Redo and reloads. After each step, a separate model checked the sketch, turned furniture, each drawn copy, the hatching, the verdict and the counts that should be kept. It found nothing.
- Odd sizes, guesses and names, Ctrl+Z in fields and dialogs, double clicks in the catalog, a turn while melting, a place with no floor, saves cut short, and a phone's width.
- Comb, ring and sieve bedrooms on a floor of 394 by 394 ft. The first count took up to 10 s, and Try harder about a minute.
- Twelve of the largest floors, through quick cuts, turns, Undo and Redo. A turn took up to 5 s, and no save was refused.
- Two tabs, with one changing the project while the other searched, typed a size or added furniture.

### Bug: a turn in one tab lowers a count that another tab has just reached

**Input.** On a first visit, add nine places, from 120 by 120 m down to 120 by 112 m, and skip their guesses. Wait for all the counts, and open a second tab. In the second, show the Soccer field (622) and press Try harder. About half a second later, press Turn it in the first.

**Right answer.** The soccer field keeps the highest count that either tab has shown. SPEC.md says that the page keeps the best packing it has tried. README.md says that a turn lowers no count, that a harder try keeps what it has gained, and that open tabs share their best packing.

**What it did.** The second tab showed 623, and then fell to 622 as the turn arrived. Both tabs stayed on 622, and so did a reload. Undo in the first tab brought back 623. In another run it fell from 624 to 623.

It takes a gain that comes while the first tab is busy turning, which was about 1.5 s here. It happened in 3 of 4 runs, with pauses of 0.3 to 1.5 s. With just the three example places, it happened in 5 of 10 runs, with pauses of 0.4 to 0.85 s. With Cut away in place of the turn, no count ended up lower in four runs.

### For the owner to decide

README.md names each of these gaps, so they aren't counted as bugs. The first two start with the School gym at 46, after Try harder.

1. **Should a saved packing come back when the bedroom is the other way up?** Remove the gym, turn the bedroom, and add the gym again: 45. Without the turn it's 46. It's also 45 if you demolish part of the gym, turn, and build that part back, or if you switch to feet, turn, and switch back. The ticket says that it's still the same room.
2. **Should a bedroom that's turned and cut while it's in pieces keep its copies?** Add a stray, turn, cut away the square under the plant, and cut away the stray: 45. Without the turn it's 46. An earlier ticket said that a smaller bedroom must never fit fewer times.
3. **May a slow change in one tab erase an edit in another?** README.md allows it for saves "at the same moment", but that moment lasts for seconds. With the twelve places above, press Turn it in one tab, and Toys in the other half a second later. The toys appear and then go, with no message, and Undo is disabled in that tab.
4. **Is a rollback to before one-foot squares ever likely?** With work on one-foot squares, the build from d3271e0 shows the example, with no warning. After one edit there, today's build shows the example too. The work is still in the browser's storage, but the page has no way to get it back.

The limit on packings of earlier outlines was tried too, and the owner has already settled it. With twelve of the largest floors, four Undos and four Redos moved counts by up to 5.

One harmless thing: a turn stops a harder try, but undoing that turn starts it again.
