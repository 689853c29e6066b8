# Flock or Incubator

A web app that shows a duck hatchery whether its poor hatches follow the eggs or the machine. Workers hand in a sheet for each tray, and a manager accepts or returns it. The accepted sheets make a grid of flocks against incubators, and machines are compared only on the flocks that they've shared. It's in English and Thai. NOTES.md has its rules and open questions.

    stet build
    ADMIN_EMAIL=you@example.com ADMIN_PASSWORD=… SMTP=log tmp/main

Sign in at http://127.0.0.1:8080, add flocks and incubators under Setup, and invite workers from People, in the menu under your name. `SMTP=log` prints each invitation's link in place of mailing it. Any admin can demote or disable the others.

## What's proved, and what's tested
`stet prove` shows these of every change that the server can make:
- Nobody hands in a sheet in someone else's name, and people change or withdraw only their own unaccepted sheets.
- Only a manager accepts or returns a sheet, or changes the lists of flocks and incubators. Only a waiting sheet is accepted, and accepting it leaves what's written on it alone.
- A sheet names a listed flock and incubator. Its history only grows, until it's withdrawn.

It shows these of the arithmetic, for any trays:
- A square of the grid's hatch rate is its own trays' ducklings, out of their fertile eggs. More infertile eggs, or fewer, change none of the rates that two incubators are compared by.
- Given two machines' rates for each flock, there's a comparison exactly when they share a flock, and the other flocks make no difference to it. A machine that does at least as well on each shared flock is never rated lower, or called behind.

It also shows that a query can open a sheet only for its worker or a manager. That doesn't hide that a sheet exists, or its owner, incubator, date, label and status, which are indexed. That workers aren't sent those is only tested.

Two rules are checked on every call, and tested: removed, broken and hatched eggs never exceed the eggs set, and no tray is counted twice.

The rest is only tested, by `stet test --scripts`, which needs Node 22.15 and Python 3. That includes picking a period's accepted sheets, lining up two machines' rates, the weighted figures, the verdicts and findings, refusing a decision from a screen that's out of date, and what the page shows. The Thai hasn't been read by a native speaker, or seen in a Thai font.

## Reading the code
- share/eggs.stet has the counts and the rates, and src/sheet.stet has a sheet.
- src/state.stet has the saved data and its rules, and src/access.stet says who may see and do what.
- src/grid.stet, comparison.stet and findings.stet work out the results.
- site/src/ has the screens. Each file has its own English words, and site/catalogs/th.json has the Thai. `stet build` lists what's untranslated, apart from the table of refusals in src/access.stet.

The tables and the grid are Stet's data_table, and the dialogs, menus, tabs and toasts are its widgets. The combobox is left out, since a phone's own picker suits a worker's short lists better, and so are tooltips, since every figure is printed where a finger can't hover. Stet has no charts here, so those are drawn by hand.

## Putting it online
Stet's pages are experimental.

For a hosting service, run `stet release --verify --target x86_64-linux-gnu` and then `stet deploy docker`, which adds a Dockerfile and out/backup. Ship everything in out/, and give it these settings. `stet doc DEPLOY BACKUPS` has the rest.
- HOST=0.0.0.0 serves other machines, and PORT is 8080 by default. HOSTS lists the names that people call it by, separated by commas, such as notes.example.com or a router's nas.lan or nas.fritz.box. The server refuses any other, apart from an address or a local name such as localhost.
- STET_BEHIND_PROXY=https says that a proxy in front of it handles TLS. With no proxy, as on a local network, set it to `none`. Passwords and cookies then travel unencrypted.
- DATA is the folder that it saves in, which has to be on a disk that lasts. After the first start, set DATA_THERE=1, so that it won't start empty if that disk is missing. Back it up with `out/backup --from FOLDER --to NEW_FOLDER`, and never with cp.
- ADMIN_EMAIL and ADMIN_PASSWORD add an admin. Use an address that's yours, since its mail can reset the password. If no admin can sign in, a new address adds another.
- SMTP is the mail relay's HOST:PORT, and SMTP_LOGIN is user:password@HOST if it needs a login. MAIL_FROM is the sender's address, and SITE_URL is where a mail's links lead.
