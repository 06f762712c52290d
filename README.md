# Unfamiliar Faces at the Kiosk

Mystery customer checks for mobile money kiosks in Kenya. Coordinators list the kiosks whose owners have agreed, and write errands with short checklists. A tester asks for an assignment on their phone, gets the longest-unchecked kiosk that they've never had, and reports what happened. Whatever they fail goes to a different tester, and becomes a confirmed problem only if it fails again. Once a coordinator has resolved it, and the days that they allowed for the fix are up, a new face repeats the errand to see that the fix held. A second try or a follow-up gives up after two visits that settle nothing, a kiosk that's found shut rests for a day, and a tester can hand back three assignments a day. A coordinator can give an assignment one more day, even just after it has run out. NOTES.md has the rules.

Second tries and follow-ups get their errand as it's worded when they're handed out, and a follow-up waits while its errand is retired. **There's one limit.** A second try whose own question was reworded or removed, or whose errand is retired, keeps all the old wording, so that no failure is dropped. Its tester can therefore be asked about an old tariff, and an honest agent can fail that, so read a problem's question before you act on it.

    ADMIN_EMAIL=you@example.com ADMIN_PASSWORD=a-long-password stet run --watch

Open http://127.0.0.1:8081, sign in with those, and follow the three steps on the overview. Invitations are printed in the terminal until you set up mail. It needs Node 22.15 or later. Any admin can demote or disable the others, which withdraws the unaccepted invitations that they could no longer send.

If you used an earlier build, it may have listed one kiosk twice, under numbers such as 012345 and 12345. Both stay, and count as two kiosks, so **take one of them out of the rotation**. Searching the table of kiosks for the shorter number finds both. A tester who only had the one that you take out can still be sent to the other, so keep the one with more visits.

**Invitations that an earlier build sent stay,** even if their sender is disabled or demoted, since it didn't record who that was. Look through those marked "Invited" on People, and withdraw any that you don't trust. One that's sent again gets a sender.

Problems that an earlier build resolved stay resolved, and get no follow-up. Its assignments keep their deadlines, and can be given the extra day. **Take a backup before you upgrade,** since this build converts the saved kiosks, and an earlier one then refuses the data.

To check a change, run `stet prove --thorough` and `stet test --thorough --scripts`. If it changes a saved type, run `stet accept` too.

Start reading at src/state.stet, which has the tables and their rules, and the files src/*_rules.stet, which say what those mean. src/rotation.stet picks assignments, src/waits.stet holds kiosks and testers back after a hand-back, src/extra_days.stet gives one more day, src/weighing.stet weighs reports, src/follow_ups.stet decides whether a fix held, and src/access.stet says who may see what. The screens are in site/src/.

## What's proved, and what's only tested
These limits apply to all that's proved:
- **A tester is an account, and a kiosk is an entry in the list.** So coordinators must give each person only one account, and list each kiosk only once. An admin counts as a coordinator.
- **An item is one question on one errand, in its exact wording.** Rewording it, even by a space, makes a new item with no history.
- **The app knows when a report was sent, and not when the visit was made.** A late report, as in an extra day, can describe a visit from before another tester's failure, or from before a fix. Its failure still raises or confirms a problem like any other. Closing a problem, and deciding a follow-up, go by when the assignment was handed out.
- **Times are by the server's clock.** Setting it back gives an assignment longer.
- **The proofs are about the changes that this build saves.** Data from another build is only checked at the start, against the few rules in `State.invariants`. They take Stet's store and accounts on trust, and don't rule out a call that panics, which saves nothing.

### Proved for every change, and checked again as each is saved
Kiosks and errands:
- Only a coordinator changes a kiosk, an errand, a tester's counties or someone else's name. No kiosk, errand or problem is deleted.
- Changing a kiosk's owner takes it out of the rotation.
- A kiosk is never given an agent number that another has. Which numbers count as the same, such as 012345 and 12345, is only tested.

Assignments:
- No tester gets the same kiosk twice.
- A kiosk has only one open assignment, and so does a tester. A kiosk that's out of the rotation has none.
- Only a tester gets an assignment, and only they hand it back. Only a coordinator calls it off.
- An assignment can't run out before three days are up, or four with the extra day.
- A kiosk that's handed back as closed or not found rests for 24 hours, and nobody is given it.
- No tester gets an assignment while they have three hand-backs in the last 24 hours.
- While an item at a kiosk awaits a second try, a new assignment there has such an item's errand. Otherwise, if a follow-up is due there on an errand that's in use, it has such an errand.
- A new assignment's errand is in use, and is as it's worded then. The one exception is a second try whose question is no longer on its errand, or whose errand is retired. That repeats the failed visit word for word.

The extra day:
- Only a coordinator gives one, and no assignment gets more than one.
- It moves the deadline by exactly 24 hours, and nothing else moves it.
- It's never given once those hours are over, or after a report, a hand-back or a call-off.
- An assignment that ran out and is given the day carries on as the same one, with the same errand and wording. The rules above about open assignments, rests and hand-backs hold for it too. It never carries on for someone who is disabled or has been promoted.

Reports:
- Only an assignment's tester reports on it, before its deadline, answering the checklist that was handed out.
- No report is accepted once 96 hours have passed since its assignment was handed out, or 72 without the extra day.
- A report never changes, and a visit counts as a check exactly when it has one.

Problems:
- No failed item is overlooked. Once its report is saved, it's awaiting a second try or confirmed.
- A problem is confirmed only when two different testers fail the same item at the same kiosk.
- Exactly three things end the wait for a second try. Another tester's failure confirms the problem, their pass closes it as "not repeated", and two unsettled tries close it as "not settled". A try is unsettled if its tester couldn't tell on that item, or couldn't do the errand.
- Only reports that are sent during that wait count. Only a visit that was handed out after the failure was reported helps to close it as "not repeated" or "not settled". For a failure that an earlier build saved, which came first goes by the clock.
- Further failures are added to a confirmed problem until it's resolved. After that, it takes new reports from two testers to confirm the item again. Both testers may have been sent before the fix.
- A problem never goes back a stage. Only a coordinator resolves one, in their own name, once it's confirmed.

Follow-ups:
- Resolving a problem starts a follow-up that's due within 30 days. Nobody moves or drops it, or changes the remedy.
- A visit counts for a follow-up exactly when it has that errand at that kiosk, and was handed out after the fix, once the follow-up was due.
- Only visits that count can end a follow-up. A pass makes it "Fix held", a failure "Failed follow-up", and two unsettled tries "Fix not checked". A report that lacks its question is an unsettled try too. The result never changes.

### Proved for every change, with no second check
- A new assignment is for the most urgent kiosk that its tester may get: one that's in the rotation, free, not resting, new to them and in their counties. Second tries go first, then kiosks with a follow-up due on an errand that's in use, and then the rest. In each group, kiosks with no report go first, and then the one whose latest report is oldest. A tie goes to the lowest id. That this is the kiosk that was added first is only tested.
- Nobody makes more than three hand-backs in 24 hours, so long as the server's clock isn't set back. A tester who already had three and an assignment, under an earlier build, can still hand that one back.

### Proved of particular calls
- A tester who asks for an assignment gets one if there's a kiosk that they may get and an errand in use. That's unless they already have one, or have made three hand-backs in the last 24 hours.
- A coordinator can give the extra day exactly when the assignment hasn't had it, that day isn't over, and the assignment is open or has run out with nothing in its way. NOTES.md lists what can be in the way. That a refusal gives the right reason is only tested.
- The server works out exactly when a kiosk's rest, or a tester's wait, ends. How that's shown is only tested.
- A follow-up is due exactly 24 hours after the fix for each day that the coordinator allowed. That 0 to 30 days are accepted, and nothing else, is only tested.
- A saved report has the answers that were sent, in order. That its note is kept, and that a complete report is accepted, are only tested.
- A kiosk is only added or pasted with its owner's agreement ticked. That a coordinator is asked again before putting one back is only tested.
- A coordinator who has accepted their invitation is never changed into a tester. Only an admin makes a coordinator or an admin, apart from the one that ADMIN_EMAIL adds. Both are checked again on every change. That an account in use can't be invited afresh is checked on every invitation, and not proved.
- A tester learns nothing of what others reported, or of any problem, remedy or follow-up, by reading their assignment, their wait or their past visits. Nor do they from the refusal of a report or a hand-back. This has three gaps:
  - That no other call gives those away is only tested.
  - It isn't proved that they learn nothing of who else was sent to a kiosk, or when.
  - Which kiosk and errand they're given does depend on those secrets, since that's how second tries and follow-ups work. A tester who knows that an errand has been edited or retired could guess from a second try's old wording.

### Only tested
- That disabling or demoting someone withdraws their invitations, and how many it says went. That none outlasts its sender's right to send it is also checked whenever a coordinator changes anything.
- Which errand an ordinary visit gets, and that one which can't be done gives way to the others.
- That of several second tries at a kiosk, the oldest failure's is sent, with the old wording if any of that report's failures needs it, and of several follow-ups, the one that fell due first.
- "Came back", and the earlier remedies that are shown with it.
- That an assignment does run out, and is called off when its tester is disabled or promoted.
- That a filled-in report comes back with its assignment, and shows nowhere else.
- That a hand-back is accepted, and that an earlier build's data opens.
- That a line break in a kiosk's details becomes one space. That none is saved is also checked on every change.
- Reading a pasted list, signing in, the coordinators' lists and figures, including whose owner to ring, and everything on the page.
- Races, lost replies, stale screens, crashes and restarts. Each race is tried in only a few orders, and about ten at most.

A plain model in src/plain_model.tests also checks assignments and problems on generated runs. Those mix second tries and follow-ups with reworded and retired errands, county limits, hand-backs, rests, kiosks that are taken out or sold, call-offs, extra days, disabled testers, assignments that run out, and restarts.

## Stet's parts
The page uses the starter's look, drafts, data_table, dialog, toasts, tabs, menus, MultiSelect, relative_time, avatar and icons. The list of unsaved drafts is hidden, since it would show one kiosk's answers beside another's form. A report that's never sent stays in the phone's storage for up to six months. The page leaves out extra/sortable, since a checklist has at most eight questions and their order decides nothing. It has no tooltips, since testers are on phones, and a kiosk's county is a plain select rather than a combobox, since there are only 47.

## Putting it online
Stet's pages are experimental, and `stet doc KNOWN.pages` lists their known bugs.

For a hosting service, run `stet release --verify --target x86_64-linux-gnu` and then `stet deploy docker`, which adds a Dockerfile and out/backup. Ship everything in out/, and give it these settings. `stet doc DEPLOY BACKUPS` has the rest.
- HOST=0.0.0.0 serves other machines, and PORT is 8080 by default. HOSTS lists the names that people call it by, separated by commas, such as notes.example.com or a router's nas.lan or nas.fritz.box. The server refuses any other, apart from an address or a local name such as localhost.
- STET_BEHIND_PROXY=https says that a proxy in front of it handles TLS. With no proxy, as on a local network, set it to `none`. Passwords and cookies then travel unencrypted.
- DATA is the folder that it saves in, which has to be on a disk that lasts. After the first start, set DATA_THERE=1, so that it won't start empty if that disk is missing. Back it up with `out/backup --from FOLDER --to NEW_FOLDER`, and never with cp.
- ADMIN_EMAIL and ADMIN_PASSWORD add an admin. Use an address that's yours, since its mail can reset the password. If no admin can sign in, a new address adds another.
- SMTP is the mail relay's HOST:PORT, and SMTP_LOGIN is user:password@HOST if it needs a login. MAIL_FROM is the sender's address, and SITE_URL is where a mail's links lead.
