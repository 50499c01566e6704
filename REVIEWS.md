# Reviews

## 2027-01-08, at 4da222b

One small bug, which needs two open tabs. No proved rule was seen to fail.

### What was tried

All of it was on the built site, in Chromium.

- 36 random visits of 70 steps, by mouse, on both sizes of square. They had 533 presses of Turn it, among drags, typed sizes, furniture, reshaping, switches, harder tries, Undo, Redo and reloads. After each step, a separate model checked the sketch, turned furniture, each drawn copy, the hatching, the verdict and the counts that should be kept. It found nothing.
- Odd sizes, guesses and names, Ctrl+Z in fields and dialogs, double clicks in the catalog, a turn while melting, a place with no floor, saves cut short, and a phone's width.
- Comb, ring and sieve bedrooms on a floor of 394 by 394 ft. The first count took up to 10 s, and Try harder about a minute.
- Twelve of the largest floors, through quick cuts, turns, Undo and Redo. A turn took up to 5 s, and no save was refused.
- Two tabs, with one changing the project while the other searched, typed a size or added furniture.

### Bug: a turn in one tab lowers a count that another tab has just reached

**Input.** On a first visit, add nine places, from 120 by 120 m down to 120 by 112 m, and skip their guesses. Wait for all the counts, and open a second tab. In the second, show the Soccer field (622) and press Try harder. About half a second later, press Turn it in the first.

**Right answer.** The soccer field keeps the highest count that either tab has shown. SPEC.md says that the page keeps the best packing it has tried. README.md says that a turn lowers no count, that a harder try keeps what it has gained, and that open tabs share their best packing.

**What it did.** The second tab showed 623, and then fell to 622 as the turn arrived. Both tabs stayed on 622, and so did a reload. Undo in the first tab brought back 623. In another run it fell from 624 to 623.

It takes a gain that comes while the first tab is busy turning, which was about 1.5 s here. It happened in 3 of 4 runs, with pauses of 0.3 to 1.5 s. With just the three example places, it happened in 5 of 10 runs, with pauses of 0.4 to 0.85 s. With Cut away in place of the turn, no count ended up lower in four runs.

### For the owner to decide

README.md names each of these gaps, so they aren't counted as bugs. The first two start with the School gym at 46, after Try harder.

1. **Should a saved packing come back when the bedroom is the other way up?** Remove the gym, turn the bedroom, and add the gym again: 45. Without the turn it's 46. It's also 45 if you demolish part of the gym, turn, and build that part back, or if you switch to feet, turn, and switch back. The ticket says that it's still the same room.
2. **Should a bedroom that's turned and cut while it's in pieces keep its copies?** Add a stray, turn, cut away the square under the plant, and cut away the stray: 45. Without the turn it's 46. An earlier ticket said that a smaller bedroom must never fit fewer times.
3. **May a slow change in one tab erase an edit in another?** README.md allows it for saves "at the same moment", but that moment lasts for seconds. With the twelve places above, press Turn it in one tab, and Toys in the other half a second later. The toys appear and then go, with no message, and Undo is disabled in that tab.
4. **Is a rollback to before one-foot squares ever likely?** With work on one-foot squares, the build from d3271e0 shows the example, with no warning. After one edit there, today's build shows the example too. The work is still in the browser's storage, but the page has no way to get it back.

The limit on packings of earlier outlines was tried too, and the owner has already settled it. With twelve of the largest floors, four Undos and four Redos moved counts by up to 5.

One harmless thing: a turn stops a harder try, but undoing that turn starts it again.

## 2027-01-08, a second review, at c5c8e93

Two small bugs, both from pressing twice, and Undo mends both. No proved rule was seen to fail. The bug and the four questions above weren't tried again, and the code hasn't changed since.

### What was tried

All of it was on the built site, in Chromium, and looked where the review above didn't. Phones and touch were emulated.

- Touch, two fingers, canceled touches, a visit by keys alone, and drags that end off the paper or meet Escape or the right button.
- Double clicks and double taps on the dialogs' buttons, Remove and the Reshape paper, at widths from 360 to 1,400 px. Try harder, pressed without a pause for 18 s.
- A killed browser: on a first visit, again while reopening, reopened in two tabs, and on a slow processor. The saved work always came back.
- Storage that's refused or full. The page warns, and goes on working. A tab that's frozen, or brought back by Back, catches up with another's edits.
- An upgrade from the build at 4e66016. The places, furniture, guess, units and best packings were all kept.
- Twelve places with long names and thin floors, each sort of the table, forced colors, and dark mode at 320 px. Sizes of hundreds of digits, and near the limits of integers.
- The baseball field in feet, melted, zoomed and given twelve walled spaces: no step took over 1.2 s. Twelve floors of about 120 m with a bedroom of 8 squares, turned and reloaded while packing: no save was refused.

### Bug 1: a double tap on a dialog's button draws on the paper behind it

**Input.** On a first visit, on a phone of 390 by 844 px, press Type its size, enter 3 and 4, and tap Draw it twice, 0.15 s apart.

**Right answer.** The bedroom is 3 by 4 m with 48 squares, and the gym says "Exactly 45 bedrooms fit", as after one tap. README.md says that a typed size replaces the floor with a rectangle, and the person never aimed at the paper. Remove already ignores a second click.

**What it did.** The bedroom got an extra square on its left wall, so it's 3.5 by 4 m with 49 squares. The gym said "At least 42", and the soccer field had 553 in place of 595. There was no message. Undo takes the square away, but it's saved, and after a reload there's no Undo.

Cancel does it too, though it should change nothing. What's hit depends on the window:

- **1,400 by 900, by mouse.** Add a place 20 by 10, guess 15, and choose Reshape and Demolish. Press Type its size, and double-click Cancel. The place loses a square, from 200 to 199.75 m², and "You guessed 15. Spot on!" goes.
- **960 by 1,000 by mouse, or 820 by 1,180 by touch.** On a first visit, a double press of Draw it or Cancel in that dialog leaves a stray: "Your bedroom is in pieces".
- **360 by 740, by touch.** So does a double tap on Cancel in Add a place.

### Bug 2: a double click on one square of the Reshape paper can add two

**Input.** On a first visit, at 1,400 by 900 px, open Reshape on the School gym. With Extend, double-click the middle of the square just outside its bottom wall, 31st from the left, without moving the mouse.

**Right answer.** The gym gains that square, and is 549.25 m² and 19.5 m down, as after one click. A double click just outside its right wall does add only one.

**What it did.** It gained the square below that one too, and was 549.5 m² and 20 m down.

### Seen, and not counted as bugs

None of these seems to need a decision from the owner. README.md names the first two.

- A crash just after choosing one-foot squares keeps the squares, but the figures come back in meters.
- In a full bedroom of 2 by 2 m, going to feet and back leaves the books waiting, in place of the plant. In the example and three other small bedrooms, no furniture moved.
- After a crash, older work shows for about 0.3 s, or 2.4 s on a processor that's six times slower. An edit made then is dropped when the saved work comes back.
- With twelve places, at 1,100 px wide, the bedroom's paper moves 6 px while it says "Packing…", which is a third of a square.
