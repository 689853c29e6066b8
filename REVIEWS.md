# Reviews

## 8 January 2027, at a0e5788
There are four bugs. None loses a sheet, lets anyone see or change what isn't theirs, or gives a wrong figure.

### What I tried
- **The page, in scenes:** "Accept all" with corrections, new sheets and a second manager, on a slow, lossy or dead network, and across a restart. Also correcting or withdrawing a sheet that changes meanwhile, reloading the form, Thai digits, odd addresses, Thai, a 320-pixel phone and random clicks.
- **The built server:** a visitor and two workers on the managers' calls, the limits of dates, counts and labels, and inviting someone of a higher rank. Also 30 races of two "Accept all"s with a return and a withdrawal, eight callers on one tray, a kill and restart, a second server on the same folder, a journal with its end cut off, and data saved by the first release (33d37bd).
- **Size:** with 40,000 sheets, 200 flocks, 30 incubators and about 300 repairs, the results, the pairs and the table each took under 1 s.

### Bugs, worst first
The scenes use the hatchery of src/helpers.tests, on 1 March 2027. Malee is the manager, and Nok is a worker.

**1. "Accept all" accepts a corrected or new sheet with no warning, if it arrived during the manager's own Accept or Return.**
- Input: T1 to T4 are waiting, with 80 hatched each, and Malee has Review open. She presses Accept on T2, and the request takes a second (`:late_request(1s)`). In that second, Nok corrects T1 to 5 hatched. She then presses "Accept all" and confirms.
- Right answer: nothing is accepted, and she's told that the queue has changed. NOTES.md says so, and that what a manager accepts is what they saw. T1's own Accept button is stopped in this very case.
- What it did: it said "3 sheets are accepted.", and T1 was accepted with 5 hatched. Its card had been redrawn, but nothing pointed that out, and she had checked it at 80.
- The same happens to a new sheet that's handed in during her Accept or Return. It needn't be a close race either. Take her tab offline, have Nok correct T1, and wait up to a minute. Press Accept on T2, and reconnect. "Accept all" then takes T1 at the first press.

**2. A flock that's named for poor fertility can be left off the card, behind a link that doesn't lead to it.**
- Input: East, North, South and West each have one accepted tray of 1,000 eggs, of 21 February, in a machine of its own. They have 260, 270, 280 and 900 infertile eggs. Open Results, and follow "And 1 more".
- Right answer: the manager is told that West is the fourth, and why. NOTES.md says that poor hatches are said to follow each flock under 75% fertile, and at 10%, West is by far the worst.
- What it did: "Yes, 4 flocks are behind" lists East (74.0%), North (73.0%) and South (72.0%). The link opens Compare, where all six pairs say "No incubator in common", and nothing mentions fertility. West's only sign is the gray "10.0% fertile" in the grid, beside a green square.
- With all four in M1, and 260, 270, 280 and 290 infertile, and 590, 585, 580 and 575 hatched, the link leads to six pairs that are "About level".

**3. After a reload during "Hand in", the form offers the incubator and date of the sheet before last.**
- Input: Nok hands in A1, for M1 and 27 February. A minute later she hands in A2, for M2 and 28 February. Its reply is slow (`:late_reply(10s)`), and she reloads.
- Right answer: the form starts with M2 and 28 February. NOTES.md says that it starts with those of the sheet that was handed in, and that this lasts through a reload.
- What it did: A2 was saved, and the page said so, but the form started with M1 and 27 February. If she doesn't notice, M2's next tray counts for M1.

**4. A label with a blank Braille character (U+2800) counts as another tray.** This is minor, since it has to be pasted in.
- Input: for one incubator and date, hand in "A1", then "A1" followed by U+2800, and then U+2800 alone.
- Right answer: the last two are refused. NOTES.md says that invisible characters and space make no difference, and that a label that shows nothing is refused.
- What it did: it took all three. Review showed "Tray A1", "Tray A1" and "Tray", and once accepted, each counted in Results.

### For the owner to decide
I saw each of these, and they may be as intended. A tray has 1,000 fertile eggs.
- **Should a manager always be told of a correction before accepting it?** Besides bug 1, there are two ways round the warning. One is to open another sheet from the queue, and go Back after the correction has been made. The other is to accept or return another sheet more than ten minutes after the correction was drawn, which NOTES.md doesn't allow for. The new counts are on the page both times.
- **Should "Accept all" take a sheet that has just moved up into the queue?** With 32 waiting, the manager returns one, and the 31st appears at the foot of the page. "Accept all" takes it with no warning. This bears on the open question in NOTES.md.
- **Should a flock be blamed for a machine that fails in the middle of a month?** In M1, North hatches 800 on 2 February, and South 500 on the 25th. M1 is repaired on the 26th. South is named, "30.0 points behind North", and M1 isn't. README.md doesn't give this limit.
- **Should hatches be matched more closely than by calendar month?** North hatches 800 in M1 on 1 February, and 720 in M2 on the 28th, and M2 is named, though the flock may just have aged. Yet 800 on 31 January against 300 on 1 February is "Too early to tell". README.md gives this limit.
- **Does the hatchery set Muscovy eggs?** M2 is repaired on 10 January. On 10 February, North hatches 500 in it, and 800 in M1. Muscovy eggs would have been set before the repair, but "M2 (after its repair on Jan 10, 2027)" is named. README.md gives this limit.
- **Should a disaster be flagged when no comparison can show it?** M2 is repaired on 1 February, and on the 20th it hatches 100 against M1's 800. The card says "Too early to tell", as README.md warns. And if two flocks each hatch 100 in both machines, both cards say "No, they're all about level".
- **Should a manager be able to undo a Return?** A sheet that's returned by mistake can't be accepted until its worker hands it in again. If they've left, it has to be typed in afresh, under someone else's name.

## 8 January 2027, again, at b59669e
This looked where the review above didn't. The code hasn't changed since, so that review's four bugs still stand. There are four more, of which the last two are minor. None loses a sheet, or lets anyone see or change what isn't theirs.

### What I tried
- **Accounts and mail:** inviting taken, odd and repeated addresses, and links that had expired, been replaced or lost their reply. Also a demotion, a disabling, a reset and a session's end under an open screen, a colleague signing in there, a mail relay that was down until after a restart, and restarts with other admin and mail settings.
- **Forms:** drafts through reloads, links, two tabs and a change of language, odd numbers, a flock or a machine that's retired meanwhile, and Return's dialog while its sheet changes. Also Setup and repairs with lost and repeated requests, a full or failing disk, and a power cut.
- **The results that are only tested:** 120 random hatcheries on the built server, in all four periods, against a model that I wrote from NOTES.md. It checked "Did the repair work?", the cards' counts and widest gaps, shared and left-out groups, spells' dates, and the marks in "Hatch by hatch". All 22,215 checks agreed.
- **The screens:** sorting, searching, filtering and paging, Thai names, far time zones, dark mode, and printing a grid of 20 flocks by 14 incubators. Also the built server in Chromium, over plain HTTP, as on a local network.
- **Not tried:** `stet deploy docker`, and so out/backup, since this toolchain lacks the tool for them. `stet release --verify` passed, but couldn't verify, for the same reason.

### Bugs, worst first
The scenes use the hatchery of src/helpers.tests, on 1 March 2027. Nok is a worker.

**1. After a keystroke that's rubbed out, an empty form keeps yesterday's date and incubator.**
- Input: at 16:00, Nok hands in A1 for M2. She types "A" in Tray label, and presses Backspace. The tablet sleeps for 16 hours (`tab.hide()`, `wait(16h)`, `tab.show()`), and she then fills in a flock, a label and the counts for the morning's first tray.
- Right answer: the form offers 2 March and no incubator, as it does without that keystroke. NOTES.md says that the carry-over lasts two hours, and that an open form follows the clock. It excepts a half-filled sheet, but this one holds nothing that she entered, and looks just like a new one.
- What it did: it offered M2 and 1 March, with no notice, and saved the tray under them. It then carried both over to the next sheet. So unless she notices, the morning's trays count for the wrong day, and perhaps the wrong machine.
- Choosing a flock and going back to "Choose…" also stops the date at midnight.

**2. A Thai tone mark that's typed after ำ makes another tray, or another flock.**
- Input: for one incubator and date, hand in "น้ำ1" (U+0E19 U+0E49 U+0E33, then 1) and "นำ้1" (U+0E19 U+0E33 U+0E49, then 1), and accept both. The second is the same three keys, with the last two swapped, which is a common slip on a Thai keyboard.
- Right answer: the second is refused. NOTES.md says that how a Thai syllable was typed, such as the order of its marks, makes no difference, and that no tray is counted twice.
- What it did: it took both, and Results had 2 trays.
- Setup likewise took both "หนองน้ำใส" and "หนองนำ้ใส" as flocks. With 800 of 1,000 hatched in M1 under one, and 500 in M2 under the other, Compare said "No flock in common", and M2 wasn't named.

**3. Thai names are out of alphabetical order in the grid and in the table of sheets.** This is minor.
- Input: give the flocks ไก่แจ้, เชียงใหม่, แม่กลอง, ราชบุรี and อยุธยา an accepted tray each. In Thai, open Results, and sort Sheets by flock.
- Right answer: that order, which is a dictionary's, and is the one that Setup shows. A name that starts with เ, แ or ไ goes by the consonant after it.
- What it did: both had ราชบุรี, อยุธยา, เชียงใหม่, แม่กลอง, ไก่แจ้. So the name that should be first came last.

**4. A search of the sheets misses a name that's typed with เเ for แ.** This is minor.
- Input: the flock แม่กลอง has three sheets. Search the table of sheets for "เเม่กลอง", which starts with เ twice.
- Right answer: those three. The two spellings look alike, and NOTES.md says that they're the same name.
- What it did: it found none. "แม่กลอง" found all three.

### For the owner to decide
I saw each of these, and they may be as intended.
- **Should two people be able to have the same name?** A manager invites a second "nok", at another address. Review then says "Counted by nok" on both people's sheets, with nothing to tell them apart. Every admin who's added by ADMIN_EMAIL is called "Admin", and nobody's name can be changed once they've joined, even to mend a slip.
- **Should a figure that's just short of a limit be shown as on it?** North hatches 2,000 of 2,500 in M1, and 1,876 of 2,500 in M2. Compare says "5.0 points" and "About level", though the app says that a gap of 5 points is behind. A flock with 626 infertile eggs in 2,500 is named because "Only 75.0% of its eggs were fertile", and a square of 84.95% reads "85.0%" in the color for "75% to under 85%". The verdicts are right for the exact figures.
- **Should sheets be found by their hatch date?** A search for "2027-02-20" or "Feb" finds none, though the table shows that date, and there's no filter for it. A tray is known by its incubator, date and label, so finding an old one means paging.
