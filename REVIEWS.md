# Reviews

## 8 January 2027, at a0e5788
There are four bugs. None loses a sheet, lets anyone see or change what isn't theirs, or gives a wrong figure.

### What I tried
- **The page, in scenes:** "Accept all" with corrections, new sheets and a second manager, on a slow, lossy or dead network, and across a restart. Also correcting or withdrawing a sheet that changes meanwhile, reloading the form, Thai digits, odd addresses, Thai, a 320-pixel phone and random clicks.
- **The built server:** a visitor and two workers on the managers' calls, the limits of dates, counts and labels, and inviting someone of a higher rank. Also 30 races of two "Accept all"s with a return and a withdrawal, eight callers on one tray, a kill and restart, a second server on the same folder, a journal with its end cut off, and data saved by the first release (33d37bd).
- **Size:** with 40,000 sheets, 200 flocks, 30 incubators and about 300 repairs, the results, the pairs and the table each took under 1 s.

### Bugs, worst first
The scenes use the hatchery of src/helpers.tests, on 1 March 2027. Malee is the manager, and Nok is a worker.

**1. "Accept all" accepts a corrected or new sheet with no warning, if it arrived during the manager's own Accept or Return.**
- Input: T1 to T4 are waiting, with 80 hatched each, and Malee has Review open. She presses Accept on T2, and the request takes a second (`:late_request(1s)`). In that second, Nok corrects T1 to 5 hatched. She then presses "Accept all" and confirms.
- Right answer: nothing is accepted, and she's told that the queue has changed. NOTES.md says so, and that what a manager accepts is what they saw. T1's own Accept button is stopped in this very case.
- What it did: it said "3 sheets are accepted.", and T1 was accepted with 5 hatched. Its card had been redrawn, but nothing pointed that out, and she had checked it at 80.
- The same happens to a new sheet that's handed in during her Accept or Return. It needn't be a close race either. Take her tab offline, have Nok correct T1, and wait up to a minute. Press Accept on T2, and reconnect. "Accept all" then takes T1 at the first press.

**2. A flock that's named for poor fertility can be left off the card, behind a link that doesn't lead to it.**
- Input: East, North, South and West each have one accepted tray of 1,000 eggs, of 21 February, in a machine of its own. They have 260, 270, 280 and 900 infertile eggs. Open Results, and follow "And 1 more".
- Right answer: the manager is told that West is the fourth, and why. NOTES.md says that poor hatches are said to follow each flock under 75% fertile, and at 10%, West is by far the worst.
- What it did: "Yes, 4 flocks are behind" lists East (74.0%), North (73.0%) and South (72.0%). The link opens Compare, where all six pairs say "No incubator in common", and nothing mentions fertility. West's only sign is the gray "10.0% fertile" in the grid, beside a green square.
- With all four in M1, and 260, 270, 280 and 290 infertile, and 590, 585, 580 and 575 hatched, the link leads to six pairs that are "About level".

**3. After a reload during "Hand in", the form offers the incubator and date of the sheet before last.**
- Input: Nok hands in A1, for M1 and 27 February. A minute later she hands in A2, for M2 and 28 February. Its reply is slow (`:late_reply(10s)`), and she reloads.
- Right answer: the form starts with M2 and 28 February. NOTES.md says that it starts with those of the sheet that was handed in, and that this lasts through a reload.
- What it did: A2 was saved, and the page said so, but the form started with M1 and 27 February. If she doesn't notice, M2's next tray counts for M1.

**4. A label with a blank Braille character (U+2800) counts as another tray.** This is minor, since it has to be pasted in.
- Input: for one incubator and date, hand in "A1", then "A1" followed by U+2800, and then U+2800 alone.
- Right answer: the last two are refused. NOTES.md says that invisible characters and space make no difference, and that a label that shows nothing is refused.
- What it did: it took all three. Review showed "Tray A1", "Tray A1" and "Tray", and once accepted, each counted in Results.

### For the owner to decide
I saw each of these, and they may be as intended. A tray has 1,000 fertile eggs.
- **Should a manager always be told of a correction before accepting it?** Besides bug 1, there are two ways round the warning. One is to open another sheet from the queue, and go Back after the correction has been made. The other is to accept or return another sheet more than ten minutes after the correction was drawn, which NOTES.md doesn't allow for. The new counts are on the page both times.
- **Should "Accept all" take a sheet that has just moved up into the queue?** With 32 waiting, the manager returns one, and the 31st appears at the foot of the page. "Accept all" takes it with no warning. This bears on the open question in NOTES.md.
- **Should a flock be blamed for a machine that fails in the middle of a month?** In M1, North hatches 800 on 2 February, and South 500 on the 25th. M1 is repaired on the 26th. South is named, "30.0 points behind North", and M1 isn't. README.md doesn't give this limit.
- **Should hatches be matched more closely than by calendar month?** North hatches 800 in M1 on 1 February, and 720 in M2 on the 28th, and M2 is named, though the flock may just have aged. Yet 800 on 31 January against 300 on 1 February is "Too early to tell". README.md gives this limit.
- **Does the hatchery set Muscovy eggs?** M2 is repaired on 10 January. On 10 February, North hatches 500 in it, and 800 in M1. Muscovy eggs would have been set before the repair, but "M2 (after its repair on Jan 10, 2027)" is named. README.md gives this limit.
- **Should a disaster be flagged when no comparison can show it?** M2 is repaired on 1 February, and on the 20th it hatches 100 against M1's 800. The card says "Too early to tell", as README.md warns. And if two flocks each hatch 100 in both machines, both cards say "No, they're all about level".
- **Should a manager be able to undo a Return?** A sheet that's returned by mistake can't be accepted until its worker hands it in again. If they've left, it has to be typed in afresh, under someone else's name.
