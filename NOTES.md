# Notes

## Open questions
None.

## Rules that always hold
Who may see and do what:

- A visitor sees only the sign-in screens. Nobody joins without an invitation.
- A **worker** hands in sheets, and sees their own sheets and the lists of flocks and incubators. They learn nothing of a colleague's sheets, beyond the refusal of a tray that's taken, and nothing of repairs.
- A **manager** also sees every sheet and the results, accepts or returns sheets, keeps the lists of flocks and incubators, records and cancels repairs, and invites or disables workers.
- An **admin** is a manager who also gives out roles.
- When someone is disabled or demoted, the invitations that they sent and that are still open are withdrawn.

Sheets:

- Removed, broken and hatched eggs never add up to more than the eggs set.
- Nobody hands in a sheet in someone else's name.
- Only the person who handed a sheet in can change or withdraw it, and only while it isn't accepted. Not even a manager can change someone else's counts.
- Only a manager accepts or returns a sheet. What they accept, one at a time or together, is what they saw.
- While Review stays open, a manager never accepts a colleague's new correction without first being warned.
- Accepting a sheet changes nothing that's written on it, and adds exactly one step to its history.
- A sheet that has ever been accepted is never deleted. Withdrawing it keeps it as Withdrawn, and then nobody can correct, accept, return or withdraw it again.
- No tray is counted twice.
- A New sheet form with nothing entered offers the last sheet's incubator and date for two hours, and otherwise today and no incubator.
- A sheet always names a flock and an incubator that are on the lists.
- A sheet's history is never rewritten. Each change adds one step, which has the name of whoever made it and the time, and matches the sheet's new status and counts.

Repairs:

- A repair is never deleted or rewritten, only cancelled, once. Until then it's *in force*. It has the name of whoever recorded or cancelled it, and the time.
- A repair is of a listed incubator, which has at most one in force for each date.
- Repairs change no sheet and no figure in the grid. With none in force, nothing is set aside, and each incubator is compared as a whole.
- What a machine did with eggs set before its latest repair never gets it named.

Results:

- Only accepted sheets count. Each counts once, and only in a period that has its hatch date.
- Infertile eggs never count against an incubator.
- Each spell of an incubator is compared as a machine of its own, and never with another spell of the same one.
- Two incubators are compared only on the groups that they've shared, and get no comparison if there's none. A *group* is one flock's accepted trays that hatched in one calendar month of one year, inside the chosen period.
- Eggs outside the shared groups never change a comparison.
- Every flock or machine that a card on Results counts can be seen on it, with its reasons.
- A weak or ageing flock never makes a good incubator look bad: one that does at least as well as another in every shared group is never rated below it.

## Other rules
- A tray is known by its incubator, its hatch date and its label. A second sheet for it is refused, unless the first has been returned or withdrawn. That refusal does tell a worker that someone has handed the tray in.
- Two labels or names are the same if they differ only in case, in the amount of space between or around words, in invisible characters (README.md gives one exception), in the script of their digits (๑ and 1), or in how a Thai syllable was typed (เเ and แ, the order of its marks, or a tone mark before or after ำ). "A1" and "A 1" are different. One that shows nothing is refused. If an older release saved the same one twice, both stay, and neither can be edited without changing it.
- A tray holds 1 to 10,000 eggs. Its hatch date is from 2000 up to today, in Thailand.
- A new sheet's incubator and date are carried over across midnight too, and an open form follows the clock to within a minute. A form whose fields are all as they were offered has nothing entered, whatever was typed and taken back. It never fills in the flock, or overwrites what the worker has entered.
- What's carried over belongs to that worker in that browser. It lasts through a reload, and ends when they sign out. A sheet is carried over once the page knows that it's saved, even if that's after a reload, and its two hours run from the press of "Hand in". One that's refused or lost carries nothing over.
- Returning a sheet takes a reason. Saving a returned sheet hands it in again, even unchanged, and it can't be accepted before that.
- Review's queue has the first 30 waiting sheets, from the earliest hatch on. With two or more, it offers "Accept all", which asks once, with their number, and says how many more are waiting behind them. One message then says how many were accepted. Each is an accepted sheet like any other.
- "Accept all" accepts every sheet that it asked about, and no other, or else none. It's stopped once, and says that the queue has changed, if one of its sheets has been corrected, if a sheet has arrived or moved up into the queue, or if one has left it other than by the manager's own decision on that screen.
- On Review, a correction stops the next Accept or Return of its sheet, even if it was made while the sheet was returned or beyond the first 30. Neither time nor a decision on another sheet takes a warning away. A stopped "Accept all" counts as the warning for every sheet in the queue, and a stopped Accept or Return for that sheet's correction alone.
- A withdrawn sheet's worker and the managers can still open it, and find it in the table. It's out of the results, the queue and the counts of waiting and returned sheets. One that was never accepted is deleted with its history. The question before withdrawing says which will happen.
- A sheet whose history has 50 steps can't be handed in again. It can still be accepted, returned, or withdrawn to make way for a new one.
- No two flocks have the same name, and nor do two incubators. They're retired and never deleted. A retired one stays in the results and on its sheets, but can't be chosen for another.
- A repair's date is from 2000 up to today, in Thailand. Its note has up to 200 characters, and has to show something. A retired incubator can have repairs too. Cancelling one ends its effect and frees its date.
- Setup leads managers to each incubator's repairs, cancelled ones too. The latest date comes first, and on one date, the last to be recorded.
- A tray that hatched 1 to 27 days after any repair of its machine is *set aside*, and enters no comparison, of machines or flocks. Repairs cut the machine's other trays into *spells*, whatever the period. A hatch on a repair's own day belongs to the spell before.
- A spell is labelled by the repairs at its ends, with dates written as they are elsewhere in the app: "M2 (before its repair on Jan 10, 2027)", "M2 (between its repairs on Jan 10, 2027 and Feb 25, 2027)" or "M2 (after its repair on Feb 25, 2027)". The address of a pair means the latest spells unless it names others, and isn't found once a repair that it names is cancelled.
- Results cover the last 90 days of hatches, unless the manager chooses 30, 365 or all. The days end with today, in Thailand.
- A group is shared only if both incubators had fertile eggs in it. It weighs the same on both sides: the smaller of its two counts of fertile eggs. These are the *matched eggs*. The count of shared flocks has each flock once.
- Compare pairs every two incubators that have a tray in the period by their latest spells, even empty ones. Only those pairs count towards "all about level" and the number of level pairs. It also lists any other two spells that share a group.
- A pair with no shared group is "Kept apart by a repair" if the two incubators would have had one without repairs. Failing that, it's "Never in the same month" if both had fertile eggs from one flock in the period, in any spell or set aside. Otherwise they have "No flock in common".
- A pair's screen lists its shared groups by name, and then oldest first. It names as left out, in the same order, the groups of which only one side had fertile eggs. It does that for a pair that's "Kept apart by a repair" or "Never in the same month" too.
- One side is *clearly behind* if the gap is at least 5 points, on at least 50 matched eggs, and is more than chance would explain, which is √(6 ÷ matched eggs) however many machines or flocks there are. The two are *about level* if the gap is under 5 points on at least 200 matched eggs. Anything else is *too early to tell*.
- Flocks are compared in the same way, by spell and month, but on all the eggs set, since infertility is the flock's. Their count of shared incubators has each machine once.
- Poor hatches are said to follow each flock that's clearly behind another, and each incubator whose latest spell is clearly behind some spell of another. They also follow a flock that's under 75% fertile, on at least 50 eggs, counting those that are set aside.
- A card lists three, and "And 1 more" shows the rest in place. Those that are behind the most others come first, and then those with the widest gap. Flocks that are named only for fertility follow, from the least fertile up. Ties go by name.
- For a period over 30 days, each card also warns of every machine or flock that the last 30 days would name and this period doesn't, and then says "Maybe, in the last 30 days" where it would have said that all are level. A warning gives the 30-day reason. A gap links to its pair for 30 days, and poor fertility to Results for 30 days.
- "Did the repair work?" lists each incubator that has a tray in the period outside its latest spell, including one that's set aside. For its latest spell, and the last earlier one with a tray in the period, it gives the first of these that applies:
  1. For a latest spell, the date of its first fair hatch, which is 28 days after the repair, until that day comes.
  2. The widest gap by which it's clearly behind, linked to that pair.
  3. "Keeping up with 2 of 3", which is how many of its comparisons with any spell of another machine are level or a clear lead, if any are.
  4. "Too early to tell".
- The grid counts every accepted tray, and its headings give each machine's latest repair, however old. "Hatch by hatch" marks the hatches that are set aside, the repairs in the period, and an earlier repair that sets one of its hatches aside.
- The grid has no total for an incubator, since that would compare machines on different flocks.

The brief is silent on these, and the owner has decided them:

- A worker can find out which trays are taken, by handing one in and withdrawing it, which leaves no trace. They can also take the tray of a colleague's returned sheet, which then can't be handed in again until the newer one is returned or withdrawn.
- A half-filled sheet keeps its date, even if it's left overnight.
- A manager can't delete a sheet, and a worker may hand in any number.
- A correction isn't refused if the sheet was returned while it was on its way. It hands the sheet in again, and the queue shows the manager their reason.
- Broken eggs count against an incubator, so a hatch rate is ducklings ÷ (eggs set − infertile eggs). An egg that breaks before it's checked is taken as fertile. The grid can show breakage by itself.
- Accepting isn't final. A manager can return an accepted sheet, and it leaves the results until it's accepted again.
- A manager may accept a sheet of their own.
- "Accept all" doesn't reach past the queue's 30.
- Hatches are matched by calendar month, and eggs take 28 days.
- A Return can't be undone, two people may share a name, and sheets aren't searched by date.
- Cleaning and routine servicing aren't repairs, and aren't recorded. The repairs screen says that it's only for work that should change how the machine hatches.
- Workers don't see the results, since a square of the grid can be one colleague's tray.
- Poor means a gap of five percentage points, or fertility under 75%.
- Rates are worked out in millionths, and a gap that then comes within 0.0002 points of a limit counts as being exactly on it.
