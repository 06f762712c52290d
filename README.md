# Unfamiliar Faces at the Kiosk

Mystery customer checks for mobile money kiosks in Kenya. Coordinators list the kiosks whose owners have agreed, and write errands with short checklists. A tester asks for an assignment on their phone, gets the longest-unchecked kiosk that they've never had, and reports what happened. Whatever they fail goes to a different tester, and becomes a confirmed problem only if it fails again. NOTES.md has the rules.

    ADMIN_EMAIL=you@example.com ADMIN_PASSWORD=a-long-password stet run --watch

Open http://127.0.0.1:8081, sign in with those, and follow the three steps on the overview. Invitations are printed in the terminal until you set up mail. It needs Node 22.15 or later. Any admin can demote or disable the others.

To check a change, run `stet prove --thorough` and `stet test --thorough --scripts`. If it changes a saved type, run `stet accept` too.

Start reading at src/state.stet, which has the tables and their rules. src/rotation.stet picks assignments, src/second_tries.stet weighs reports, and src/access.stet says who may see what. The screens are in site/src/.

## What's proved, and what's only tested
Proved for every change that the server can make, and checked again as each is saved:
- No tester gets the same kiosk twice. A tester is an account, so coordinators must give each person only one.
- A kiosk has only one open assignment, and so does a tester. A kiosk that's out of the rotation has none.
- A problem is confirmed only when two different testers' reports fail the same item, on the same errand at the same kiosk.
- Only a tester gets an assignment. Only they report on it, before its deadline, and the report never changes.
- Only a coordinator or an admin changes a kiosk, an errand or a tester's counties, and no kiosk is deleted.

Proved of particular functions:
- Of the kiosks that a tester may get, the one that's picked is the most urgent, and one is picked whenever there is one. Working out which they may get, when each was last checked and whether it needs a second try is only tested. So is saving the one that was picked.
- What the server sends for a tester's assignment and past visits doesn't depend on another tester's report, or on any problem. That no other call gives those away is only tested.

Checked on every change, but not proved: no failed item is overlooked.

Only tested:
- A second try repeats the same errand, and a second failure does confirm the problem. A plain model checks these on generated steps too.
- A coordinator never becomes a tester, and a kiosk is only added with its owner's agreement ticked.
- The choice of errand, assignments running out, resolving, pasting kiosks, accounts, and everything on the page.
- Races, lost replies, stale screens, crashes and restarts.

## Stet's parts
The page uses the starter's look, data_table, dialog, toasts, tabs, menus, MultiSelect, relative_time, avatar and icons. It leaves out extra/sortable, since a checklist has at most eight questions and their order decides nothing. It has no tooltips, since testers are on phones, and a kiosk's county is a plain select rather than a combobox, since there are only 47.

## Putting it online
Stet's pages are experimental, and `stet doc KNOWN.pages` lists their known bugs.

For a hosting service, run `stet release --verify --target x86_64-linux-gnu` and then `stet deploy docker`, which adds a Dockerfile and out/backup. Ship everything in out/, and give it these settings. `stet doc DEPLOY BACKUPS` has the rest.
- HOST=0.0.0.0 serves other machines, and PORT is 8080 by default. HOSTS lists the names that people call it by, separated by commas, such as notes.example.com or a router's nas.lan or nas.fritz.box. The server refuses any other, apart from an address or a local name such as localhost.
- STET_BEHIND_PROXY=https says that a proxy in front of it handles TLS. With no proxy, as on a local network, set it to `none`. Passwords and cookies then travel unencrypted.
- DATA is the folder that it saves in, which has to be on a disk that lasts. After the first start, set DATA_THERE=1, so that it won't start empty if that disk is missing. Back it up with `out/backup --from FOLDER --to NEW_FOLDER`, and never with cp.
- ADMIN_EMAIL and ADMIN_PASSWORD add an admin. Use an address that's yours, since its mail can reset the password. If no admin can sign in, a new address adds another.
- SMTP is the mail relay's HOST:PORT, and SMTP_LOGIN is user:password@HOST if it needs a login. MAIL_FROM is the sender's address, and SITE_URL is where a mail's links lead.
