# Notes

## Rules that always hold
Who may see and do what:

- A visitor sees only the sign-in screens. Nobody joins without an invitation, and the open invitations of someone who is disabled or demoted are withdrawn.
- A **worker** hands in sheets, and sees their own sheets and the lists of flocks and incubators. They learn nothing of a colleague's sheets, beyond the refusal of a tray that's taken, and nothing of repairs. Nor do they see the results, since a square of the grid can be one colleague's tray.
- A **manager** also sees every sheet and the results, keeps the lists of flocks and incubators, records and cancels repairs, and invites or disables workers. Only a manager accepts or returns a sheet, which may be their own.
- An **admin** is a manager who also gives out roles.

Sheets:

- Removed, broken and hatched eggs never add up to more than the eggs set.
- A sheet always names a flock and an incubator that are on the lists.
- No tray is counted twice.
- Nobody hands in a sheet in someone else's name.
- Only the person who handed a sheet in can change or withdraw it, and only while it isn't accepted. Not even a manager can change or delete someone else's.
- What a manager accepts, one at a time or together, is what they saw, and accepting changes nothing that's written on it. While Review stays open, they never accept a colleague's new correction without first being warned.
- A sheet that has ever been accepted is never deleted. Withdrawing it keeps it as Withdrawn, and then nobody can correct, accept, return or withdraw it again.
- A sheet's history is never rewritten. Each change adds exactly one step, which has the name of whoever made it and the time, and matches the sheet's new status and counts.
- A New sheet form with nothing entered offers the last sheet's incubator and date for two hours, and otherwise today and no incubator.

Repairs:

- A repair is never deleted or rewritten, only cancelled, once. Until then it's *in force*. It has the name of whoever recorded or cancelled it, and the time.
- A repair is of a listed incubator, which has at most one in force for each date.
- Repairs change no sheet and no figure in the grid. With none in force, nothing is set aside, and each incubator is compared as a whole.
- What a machine did with eggs set before its latest repair never gets it named.

Results:

- Only accepted sheets count. Each counts once, and only in a period that has its hatch date.
- Infertile eggs never count against an incubator.
- Each spell of an incubator is compared as a machine of its own, and never with another spell of the same one.
- Two incubators are compared only on the groups that they've shared, so other eggs never change a comparison, and they get none if they share no group. A *group* is one flock's accepted trays that hatched in one calendar month of one year, inside the chosen period.
- A weak or ageing flock never makes a good incubator look bad: one that does at least as well as another in every shared group is never rated below it.
- Every flock or machine that a card on Results counts can be seen on it, with its reasons.

## Other rules
Trays and names:

- A tray holds 1 to 10,000 eggs. Its hatch date is from 2000 up to today, in Thailand. A worker may hand in any number of sheets.
- A tray is known by its incubator, its hatch date and its label. A second sheet for it is refused, unless the first has been returned or withdrawn. So a worker can find out which trays are taken, and leave no trace. They can also take the tray of a colleague's returned sheet, which then can't be handed in again until the newer one is returned or withdrawn.
- Two labels or names are the same if they differ only in case, in the amount of space between or around words, in invisible characters (README.md gives one exception), in the script of their digits (๑ and 1), or in how a Thai syllable was typed (เเ and แ, the order of its marks, or a tone mark before or after ำ). "A1" and "A 1" are different. One that shows nothing is refused. If an older release saved the same one twice, both stay, and neither can be edited without changing it.
- No two flocks have the same name, and nor do two incubators. They're retired and never deleted. A retired one stays in the results and on its sheets, but can't be chosen for another.

Handing in, reviewing and withdrawing:

- **The carry-over.** The New sheet form's two hours run from the press of "Hand in", across midnight too, and an open form follows the clock to within a minute. Only a sheet that was saved is carried over, once the page knows that, even if that's after a reload. What's carried over belongs to that worker in that browser, lasts through a reload, and ends when they sign out. The form never fills in the flock, and a half-filled sheet keeps all that it holds, even overnight. A form whose fields are all as they were offered has nothing entered, whatever was typed and taken back.
- **Returning** a sheet takes a reason. An accepted sheet can be returned too, and leaves the results until it's accepted again. Saving a returned sheet hands it in again, even unchanged, and it can't be accepted before that. So does a correction that was on its way when the sheet was returned, and the queue then shows the manager their reason.
- **"Accept all"** is offered when Review's queue has two or more sheets. The queue has the first 30 that are waiting, from the earliest hatch on. It asks once, with their number, and says how many more are waiting behind them. It then accepts every sheet that it asked about, and no other, or else none, and one message says how many. Each is an accepted sheet like any other.
- **Review's warnings** stop a press once. A correction stops the next Accept or Return of its sheet, even if it was made while the sheet was returned or beyond the first 30. "Accept all" is stopped, and says that the queue has changed, if one of its sheets has been corrected, if a sheet has arrived or moved up into the queue, or if one has left it other than by the manager's own decision on that screen. A stopped "Accept all" counts as the warning for every sheet in the queue, and a stopped Accept or Return for that sheet's correction alone. Neither time nor a decision on another sheet takes a warning away.
- **Withdrawing** a sheet that was never accepted deletes it with its history, and the question beforehand says whether it will be deleted or kept. One that's kept is out of the results, the queue and the counts of waiting and returned sheets, but its worker and the managers can still open it, and find it in the table.
- A sheet whose history has 50 steps can't be handed in again. It can still be accepted, returned, or withdrawn to make way for a new one.

Repairs:

- A repair's date is from 2000 up to today, in Thailand. Its note has up to 200 characters, and has to show something. A retired incubator can have repairs too. Cancelling one ends its effect and frees its date.
- An incubator's list of repairs has the cancelled ones too. The latest date comes first, and on one date, the last to be recorded.
- A tray that hatched 1 to 27 days after any repair of its machine is *set aside*, and enters no comparison, of machines or flocks. Repairs cut the machine's other trays into *spells*, whatever the period. A hatch on a repair's own day belongs to the spell before.
- A spell is labelled by the repairs at its ends, with dates written as they are elsewhere in the app: "M2 (before its repair on Jan 10, 2027)", "M2 (between its repairs on Jan 10, 2027 and Feb 25, 2027)" or "M2 (after its repair on Feb 25, 2027)". The address of a pair means the latest spells unless it names others, and isn't found once a repair that it names is cancelled.

Comparing:

- Results cover the last 90 days of hatches, unless the manager chooses 30, 365 or all. The days end with today, in Thailand.
- A group is shared only if both incubators had fertile eggs in it. It weighs the same on both sides: the smaller of its two counts of fertile eggs. These are the *matched eggs*. The count of shared flocks has each flock once.
- One side is *clearly behind* if the gap is at least 5 points, on at least 50 matched eggs, and is more than chance would explain, which is √(6 ÷ matched eggs) however many machines or flocks there are. The two are *about level* if the gap is under 5 points on at least 200 matched eggs. Anything else is *too early to tell*. Rates are worked out in millionths, and a gap that then comes within 0.0002 points of a limit counts as being exactly on it.
- Flocks are compared in the same way, by spell and month, but on all the eggs set, since infertility is the flock's. Their count of shared incubators has each machine once.
- Compare pairs every two incubators that have a tray in the period by their latest spells, even empty ones. Only those pairs count towards "all about level" and the number of level pairs. It also lists any other two spells that share a group.
- A pair with no shared group is "Kept apart by a repair" if the two incubators would have had one without repairs. Failing that, it's "Never in the same month" if both had fertile eggs from one flock in the period, in any spell or set aside. Otherwise they have "No flock in common".
- A pair's screen lists its shared groups by name, and then oldest first. It names as left out, in the same order, the groups of which only one side had fertile eggs. It does that for a pair that's "Kept apart by a repair" or "Never in the same month" too.

The Results screen:

- Poor hatches are said to follow each flock that's clearly behind another, and each incubator whose latest spell is clearly behind some spell of another. They also follow a flock that's under 75% fertile, on at least 50 eggs, counting those that are set aside.
- A card lists three, and "And 1 more" shows the rest in place. Those that are behind the most others come first, and then those with the widest gap. Flocks that are named only for fertility follow, from the least fertile up. Ties go by name.
- For a period over 30 days, each card also warns of every machine or flock that the last 30 days would name and this period doesn't, and then says "Maybe, in the last 30 days" where it would have said that all are level. A warning gives the 30-day reason. A gap links to its pair for 30 days, and poor fertility to Results for 30 days.
- "Did the repair work?" lists each incubator that has a tray in the period outside its latest spell, including one that's set aside. For its latest spell, and the last earlier one with a tray in the period, it gives the first of these that applies:
  1. For a latest spell, the date of its first fair hatch, which is 28 days after the repair, until that day comes.
  2. The widest gap by which it's clearly behind, linked to that pair.
  3. "Keeping up with 2 of 3", which is how many of its comparisons with any spell of another machine are level or a clear lead, if any are.
  4. "Too early to tell".
- The grid counts every accepted tray, and can show breakage in place of hatch rates. It has no total for an incubator, since that would compare machines on different flocks. Its headings give each machine's latest repair, however old.
- "Hatch by hatch" marks the hatches that are set aside, the repairs in the period, and an earlier repair that sets one of its hatches aside.
