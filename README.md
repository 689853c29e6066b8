# Flock or Incubator

This web app shows a duck hatchery whether its poor hatches follow the eggs or the machine. Workers hand in a sheet of counts for each tray, and a manager accepts or returns it. The app compares the incubators only on the flocks that they've shared in the same month, so a weak flock doesn't make a good machine look bad. It's in English and Thai.

- A **flock** is a group of ducks that supplies the hatchery with eggs.
- A **tray** is a batch of one flock's eggs that go into one incubator together. Its **sheet** says how many were set, removed as infertile, broken and hatched.
- A **hatch rate** is the share of the fertile eggs that gave a duckling, which is ducklings ÷ (eggs set − infertile eggs). So infertile eggs don't count against an incubator, but broken ones do. An egg that breaks before it's checked is taken as fertile.

NOTES.md has the rules in full.

## From the build to a first verdict
With Stet installed, run these in the project's folder. They start a server that only this machine can reach, and that saves its data in the folder data/.

    stet build
    ADMIN_EMAIL=admin@example.com ADMIN_PASSWORD=try-the-hatchery SMTP=log tmp/main

1. Open http://127.0.0.1:8080, and sign in with that address and password.
2. Under **Setup**, add a flock called North, and two incubators called M1 and M2.
3. Under **Sheets**, choose **New sheet**, and hand in these two. Leave the hatch date as today.

   | Flock | Incubator | Tray label | Eggs set | Infertile removed | Eggs broken | Ducklings hatched |
   |-|-|-|-|-|-|-|
   | North | M1 | A1 | 1000 | 100 | 10 | 720 |
   | North | M2 | A2 | 1000 | 100 | 10 | 540 |

4. Under **Review**, press **Accept all**, and confirm with **Accept**. A sheet only counts once it's accepted.
5. Open **Results**. Each tray had 900 fertile eggs, so the grid shows 80.0% for M1 and 60.0% for M2.

The card "Is it the machine?" says "Yes, 1 incubator is behind", and names M2 as "20.0 points behind M1". The card "Is it the eggs?" says "Too early to tell", since there's no second flock to compare North with. Results covers the last 90 days at first, and also warns of any new fault that only the last 30 show.

For real use, start again with an empty data folder, and an address and a password of your own. Invite the workers from **People**, in the menu under your name. `SMTP=log` prints each invitation's link in place of mailing it. Any admin can demote or disable the others.

When an incubator is repaired, choose **Repairs** beside it under Setup, and the app will judge it afresh. That's only for work that should change how it hatches, so don't record cleaning or routine servicing.

## What a comparison can't tell you
Machines are matched by *groups*, each of which is one flock's trays that hatched in one calendar month. So a hatch on 31 January doesn't match one on 1 February. And a flock still ages within a month, so a machine that always gets the end of the month can look a little worse than it is.

To be called behind, a machine or a flock needs a gap of more than √(6 ÷ matched eggs), which is 10 points on 600 eggs. Chance can still name one now and then, and more often when there are many. In a simulation of 20 identical machines that hatch 75%, one was named in 5 of 1,000 quarters. That takes each egg to hatch or fail by itself, and real trays vary more.

A repair cuts a machine's trays into *spells*, and sets aside those that were inside it at the time. That has limits:
- **Each repair sets aside four weeks' hatches,** from every comparison of machines or flocks. So a fault can't be found in those weeks, and a machine that's repaired often is seldom compared.
- **Eggs are taken to hatch in 28 days, but Muscovy eggs take 35.** A Muscovy tray that hatches 28 to 34 days after a repair was set before it, and still counts for the repaired machine.

A warning from the last 30 days is a second look at the same trays, so it gives chance a second try.

The verdicts have three more limits:
- **A machine that fails in mid-month can get a flock blamed.** Flocks are matched by machine and month, so the one that hatched after the failure looks worse than the one before it.
- **A poor hatch that no comparison shows isn't flagged,** unless it's from poor fertility. So equally bad machines are "about level".
- **Verdicts and colors go by exact figures,** so a rounded one can seem to be on a limit. A gap of 4.96 points reads "5.0 points", and is "About level".

## Other limits
- **Review warns only of changes since it was opened.** Reopening it, even by Back, starts afresh, and so does a successful "Accept all". For a sheet that was out of the queue until it had been corrected, "since" goes by the device's clock.
- **A Return can't be undone.** The sheet can't be accepted until its worker hands it in again. If they've left, someone else has to hand the tray in afresh, under their own name.
- **Two people can have the same name,** and Review then has nothing to tell their sheets apart. Nobody's name can be changed once they've joined, and every admin who's added by ADMIN_EMAIL is called "Admin".
- **Sheets can't be searched or filtered by date,** so finding an old tray can mean paging through the table.
- **A blank Braille character (U+2800) counts as a visible one.** A label or a name that has one pasted in is taken for another, and one with nothing else isn't refused.
- **Thai names that start with a vowel such as เ, แ or ไ are out of dictionary order** in the grid, in the table of sheets and among a card's ties. Setup has them right.
- **A search of the sheets doesn't take เเ for แ,** so "เเม่กลอง" misses แม่กลอง.

## What's proved, and what's tested
Something that's *proved* has been shown to hold for any sheets that could be saved. Something that's *tested* has been tried on many examples. These things are proved of the server:

- Workers can change only their own unaccepted sheets, and only a manager can accept or return one. Each change is added to the sheet's history, and a sheet that was ever accepted is never deleted.
- An acceptance is refused if the sheet has changed since the version that it asks for. That the screen asks for the version which the manager saw is only tested.
- The results come from just the period's accepted sheets, each counted once.
- Infertile eggs never count against an incubator, and two machines with no flock in common get no comparison.
- A machine is never called behind another unless it did worse with a flock that both had in the same month. Nor is it named under "Is it the machine?" for eggs that were set before its latest repair, taking eggs to hatch in 28 days.
- Its answers about sheets, repairs and results tell a worker nothing of repairs or of a colleague's sheets, except that a tray is already taken.

Two more rules aren't proved, but are checked whenever a sheet is saved. Its removed, broken and hatched eggs can't exceed the eggs set, and it can't take a tray that another sheet holds.

Everything that the screens show or send is only tested. So are signing in, invitations, the "Did the repair work?" table and some of the figures on the cards.

### In detail, for a programmer
`stet prove` shows what's listed here. Each proof ends at the server's reply, and says nothing about a call that panics. The proofs trust Stet's store, and that signing in finds the right person and role.

**Every change that the server can make** (src/state.stet)
- Nobody hands in a sheet in someone else's name, and people change or withdraw only their own unaccepted sheets.
- Only a manager accepts or returns a sheet, or changes the lists of flocks and incubators. Only a waiting sheet is accepted, and accepting it leaves what's written on it alone.
- A sheet names a listed flock and incubator.
- A sheet that has ever been accepted is never deleted, and one that's kept as Withdrawn never changes again.
- Until a sheet is deleted, each change adds one step to its history and leaves the rest alone. That step has the caller's name and the time, and matches the sheet's new status and counts. Steps that an older release saved aren't checked again.
- Once a history has 50 steps, the sheet can gain only an acceptance, a return and a withdrawal.
- A repair is never deleted or rewritten, only cancelled, once. Only a manager records or cancels one, and it has their name and the time. It's of a listed incubator.

**Repairs** (src/repairs.stet and spells.stet)
- Recording or cancelling one changes no sheet. One that's recorded is saved as it was typed, and a manager can cancel any that's in force.
- The results go by just the repairs in force. Each tray is set aside, or put in a spell, as NOTES.md says.
- Whether a machine is named doesn't depend on how it did with eggs that were set before its latest repair. Eggs are taken to be set 28 days before they hatch.
- With no repair in force, no tray is set aside, and each machine is compared as a whole.

**Accepting, returning and changing a sheet** (src/review.stet and sheets.stet)

The rule is that what a manager accepts is what they saw. The server's half of that is proved: it accepts only the version of a sheet that the page asks it to. A *version* is the sheet's id, which the store is trusted never to reuse, and the number of steps in its history.
- Review and a sheet's own screen are sent its saved counts, status and version, the names of its flock and incubator, and whether withdrawing would keep it.
- Accepting, returning or withdrawing a sheet is refused if it has changed since that version. Otherwise it works for anyone who's allowed to do it.
- "Accept all" works exactly when a manager sends it, and each sheet on its list is waiting, unchanged and listed once. Each is then accepted, keeps what's written on it, and gains one step with the manager's name and the time. The reply says how many there were. No other sheet changes, and if it's refused, none does.
- Withdrawing a sheet keeps it as Withdrawn if it has ever been accepted, and otherwise deletes it.
- A new sheet or a correction, unless it's refused, is saved as it was typed.
- Only `hand_in`, `correct`, `withdraw`, `accept`, `accept_all` and `send_back` can build a sheet to save. An export that's added later could still pass them a version that nobody saw, or delete a never-accepted sheet of its caller's without asking for a version.

The page's half is only tested, against a model (src/review_warnings.tests). Review redraws a sheet when it changes, but doesn't ask for the new version until it has warned the manager.

**The results** (src/fairness.stet and blame.stet have the definitions). In a comparison, each spell counts as a machine, and trays that are set aside are left out.
- They come from just the period's accepted sheets, each counted once.
- Each square has its own trays' number, eggs, hatch rate, breakage and fertility, whatever the repairs, and each total is the sum of its squares.
- Adding infertile eggs to a tray, or taking them away, changes none of the rates that two incubators are compared by.
- Every two incubators with a tray in the period are paired by their latest spells. Their other spells are paired just when they share a group. Two spells of one machine never are.
- A pair gets a comparison exactly when both have had fertile eggs in one group. Failing that, it's "Kept apart by a repair" exactly when the two incubators would have had one without repairs. Failing that too, it's "Never in the same month" exactly when both have had fertile eggs from one flock.
- A machine is never rated below another, called behind it, or named for that under "Is it the machine?", unless it did worse in a group that both had.
- Eggs outside a pair's shared groups never change its matched eggs, its rates or its verdict.
- A pair's matched eggs, weighted rates and verdict are those in NOTES.md, with rates rounded down to millionths. A gap that's exactly on a limit should stay on it after rounding, but that's only tested.
- The machines that are named are exactly those whose latest spell is clearly behind a spell of another. They're all called level only if every pair of latest spells is.
- Flocks are paired, compared and named by the same rules, but by spell and month, and on all the eggs set. Those of poor fertility are named too.
- A period over 30 days warns of exactly those that the last 30 days would name and it doesn't.
- Each list of those that are named goes from the worst down, as NOTES.md says, by the figures that it gives for them. Most of those figures, and the order of ties, are only tested.

**A worker learns nothing of repairs, or of a colleague's sheets** (src/privacy.stet)
- Each query and mutation about sheets, repairs or results gives a worker the same answer or refusal, whatever repairs there are, and whatever sheets other people have. The one exception is asking for a tray that a colleague holds. Which trays count as held is only tested.
- That covers the exports that the file lists, and not how long a reply takes.
- A query that's added later can open a sheet only for its worker or a manager. It could still give away the repairs, or a sheet's owner, incubator, date, label and status. src/access.tests looks for such leaks in every export.

**Not proved, but checked on every call, and tested**
- Removed, broken and hatched eggs never exceed the eggs set.
- No sheet takes a tray that another holds, and no name is added to a list twice. Which spellings count as the same (src/spelling.stet) is only tested.
- No incubator has two repairs in force on one date.
- Only a manager sets someone else's name.

**The rest is only tested,** by `stet test --scripts`, which needs Node 22.15 and Python 3. That includes:
- Sheets: which new or corrected ones are refused, which are in Review's queue, what the table of sheets has, and the history that a sheet's screen is sent.
- The incubator and date that the New sheet form offers, against a model (src/sheet_form_offers.tests).
- Repairs: which are refused, an incubator's list of them, the grid's headings, the starting date in a spell's label, and all of "Did the repair work?".
- A square's hatches day by day, and their marks.
- A pair's number of shared flocks, its figures for each group, and the groups that it leaves out.
- A card's "Behind in 1 of its 2 comparisons", its count of level pairs, its choice of the widest gap, and its fertility figure. Also that it can show all that it counts.
- The names in each list, the order of the other lists, and that no pair, machine or flock comes twice.
- Accounts, invitations and roles.

The Thai hasn't been read by a native speaker, or seen in a Thai font.

## How large it can get
With 10,000 sheets, 60 flocks, 20 incubators and up to 200 repairs, the results, the pairs and the table of sheets each take about 0.1 s, whether the sheets span one year or 25. The number of pairs grows as the square of the flocks in a period. With 20 incubators, Results takes up to 0.5 s for 300 flocks, and about 1 s for 1,000. Compare sends every pair, so its Flocks tab is 11 MB before compression for 300, and is refused from about 900. Choose a shorter period then.

"Accept all" takes under 0.01 s for a full queue of 30, with 10,000 sheets waiting.

## Reading the code
The server is in src/, and the page is in site/src/. Both use share/, which has the counts and rates in eggs.stet, and the hatchery's time zone and periods in calendar.stet.

On the server:
- state.stet has the saved data and its rules, sheet.stet has a sheet, and repair.stet a repair. access.stet says who may see and do what.
- sheets.stet, review.stet, register.stet and repairs.stet change that data. typed.stet has the checks of input that they share.
- study.stet, grid.stet, spells.stet, groups.stet, comparison.stet, findings.stet and recoveries.stet work out the results. results.stet and matchups.stet send them to the page.
- fairness.stet, blame.stet and privacy.stet are only for proofs, and never run. The first defines a fair comparison, and the second says who deserves to be named.

On the page:
- app.stet imports every screen. What two screens share has a file of its own, such as tray_fields.stet or decision_buttons.stet.
- sheet_form.stet is the New sheet screen, and offers.stet works out the incubator and date that it offers.
- noticed.stet keeps track of what a manager has been told on Review.
- Each file has its own English words, and site/catalogs/th.json has the Thai. `stet build` lists what's untranslated, apart from the table of refusals in src/access.stet.

The tests of both are the .tests files in src/. They share the hatcheries in helpers.tests, and the steps on a screen in presses.tests. The scripts in test/ run the built server.

The tables and the grid are Stet's data_table, and the dialogs, menus, tabs and toasts are its widgets. The combobox is left out, since a phone's own picker suits a worker's short lists better, and so are tooltips, since every figure is printed where a finger can't hover. Stet has no charts here, so those are drawn by hand.

## Putting it online
Stet's pages are experimental. `stet deploy docker`, out/backup and the check that `--verify` makes haven't been tried with this app, since the toolchain that it was written with lacks the tool for them.

For a hosting service, run `stet release --verify --target x86_64-linux-gnu` and then `stet deploy docker`, which adds a Dockerfile and out/backup. Ship everything in out/, and give it these settings. `stet doc DEPLOY BACKUPS` has the rest.
- HOST=0.0.0.0 serves other machines, and PORT is 8080 by default. HOSTS lists the names that people call it by, separated by commas, such as notes.example.com or a router's nas.lan or nas.fritz.box. The server refuses any other, apart from an address or a local name such as localhost.
- STET_BEHIND_PROXY=https says that a proxy in front of it handles TLS. With no proxy, as on a local network, set it to `none`. Passwords and cookies then travel unencrypted.
- DATA is the folder that it saves in, which has to be on a disk that lasts. After the first start, set DATA_THERE=1, so that it won't start empty if that disk is missing. Back it up with `out/backup --from FOLDER --to NEW_FOLDER`, and never with cp.
- ADMIN_EMAIL and ADMIN_PASSWORD add an admin. Use an address that's yours, since its mail can reset the password. If no admin can sign in, a new address adds another.
- SMTP is the mail relay's HOST:PORT, and SMTP_LOGIN is user:password@HOST if it needs a login. MAIL_FROM is the sender's address, and SITE_URL is where a mail's links lead.
