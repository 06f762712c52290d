# Unfamiliar Faces at the Kiosk

This web app helps a mobile money operator in Kenya check the service at its kiosks, whose owners have agreed to unannounced test visits. It sends testers as ordinary customers, and never sends the same one to a kiosk twice, so the agent there doesn't learn their faces.

A **coordinator** lists the kiosks and writes **errands**, such as asking about a fee, each with a short checklist. A **tester** asks for an assignment on their phone, visits the kiosk that they're given, and reports what happened.

Nobody is blamed on one person's word. When a tester fails an item, a different tester is sent for a **second try**, and it becomes a confirmed **problem** only if they fail it too. After a coordinator has resolved it, another new face makes a **follow-up** visit to see that the fix held. NOTES.md has the rules.

## From starting it to a confirmed problem
You need Stet, and Node 22.15 or later. Start the app from this folder, where it saves everything in data/:

    ADMIN_EMAIL=you@example.com ADMIN_PASSWORD=a-long-password stet run

1. Open http://127.0.0.1:8080, and sign in as `you@example.com` with `a-long-password`. You're an admin, which is a coordinator who also gives out roles.
2. On **Kiosks**, press **Paste a list** and paste the row below. Tick that every owner has agreed, and press **Add them**.

       Baraka Shop, 204518, Kisumu, By the clock tower, Otieno Ouma

3. On **Errands**, press **Write an errand**. Enter `Fee` as its title, `Ask what it costs to withdraw KSh 2,500.` as what the tester does, and `Was the right fee quoted?` as its question. Press **Save**.
4. On **People**, press **Invite someone**, enter `Amina` and `amina@example.com`, and press **Invite**. Do the same for `Brian` and `brian@example.com`. Until you set up mail, each invitation's link is printed in the terminal, on a line that begins with `mail:`.
5. Open Amina's link, enter `a-long-password`, and press **Set password**. Press **Sign in with it**, and sign in as her.
6. Press **Get an assignment**, which gives her Baraka Shop. Answer **No**, enter `I was told KSh 50.` as what happened, and press **Send report**.
7. Repeat steps 5 and 6 as Brian. He gets the same kiosk and errand, and isn't told that it's a second try.
8. Sign out, sign in as yourself, and open **Problems**. "Was the right fee quoted?" is under **Confirmed (1)**, with "Amina said no" and "Brian said no".

## Limits that you can meet
- **A second try can ask about an old tariff.** If its own question was reworded or removed, or its errand is retired, it keeps all the old wording, so that no failure is dropped. An honest agent can fail that, so read a problem's question before you act on it.
- **"Came back" can mislead.** Two testers who were both sent before a fix can confirm that its problem came back, if one reports in an extra day. Rewording the question, even by a space, hides the mark and the earlier remedies.
- **A tester can block their own extra day.** If their time runs out and they take another assignment, the day is refused while they hold it. Their screen doesn't warn them.
- **A second press can give the day to the wrong tester.** After "Give one more day" on the overview, the next tester's button can move under the pointer. The day can't be taken back.
- **A county that's typed but not picked isn't saved.** "Choose counties" closes with no message, so pick the county from the list before you press Save.
- **"Resolve" closes if its problem moves to another page,** as when a newer one is confirmed. What you had typed is then only quoted in a notice.
- **Only the log says that the mail relay refused an invitation.** The person is listed as "Invited" like any other.
- **A server's clock that's briefly ahead leaves its mistakes behind.** Assignments that ran out by it stay run out, and a kiosk that was found shut meanwhile rests for that much longer.

## Upgrading from an earlier build
**Take a backup first,** as under "Putting it online". This build converts kiosks that were saved before their details were kept on one line, and a build from that time then refuses the data. Their line breaks become spaces, which is no change of owner.

Then check two things:
- **A kiosk may be listed twice,** under numbers such as 012345 and 12345. Both stay, and count as two kiosks, so take one out of the rotation. Searching the table of kiosks for the shorter number finds both. A tester who only had the one that you take out can still be sent to the other, so keep the one with more visits. Either can be edited or put back, but a change to its number has to make it a different one.
- **An invitation from before senders were recorded stays,** even if its sender is disabled or demoted. Look through those marked "Invited" on People, and withdraw any that you don't trust. One that's sent again gets a sender.

The rest needs nothing from you:
- Assignments keep their deadlines, and can be given the extra day.
- Earlier hand-backs count toward a kiosk's rest and a tester's wait, but an assignment that was already open goes ahead.
- A problem that was resolved before there were follow-ups stays resolved, and gets none. If its item is confirmed again, the new problem is still marked "Came back".
- Unsettled tries from before the app counted them don't count. Nor does a visit from before the failure that an earlier build took for one, unless the problem is already closed.

## What's proved, and what's only tested
Stet's prover shows that a rule holds for every input, while a test only tries some. Below, a "change" is anything that the server saves. These limits apply to all that's proved:
- **A tester is an account, and a kiosk is an entry in the list.** So coordinators must give each person only one account, and list each kiosk only once. An admin counts as a coordinator.
- **An item is one question on one errand, in its exact wording.** Rewording it, even by a space, makes a new item with no history.
- **The app knows when a report was sent, and not when the visit was made.** A late report, as in an extra day, can describe a visit from before another tester's failure, or from before a fix. Its failure still raises or confirms a problem like any other. Closing a problem, and deciding a follow-up, go by when the assignment was handed out.
- **Times are by the server's clock.** Setting it back gives an assignment longer.
- **The proofs are about the changes that this build saves.** Data from another build is only checked at the start, against the few rules in `State.invariants`. They take Stet's store and accounts on trust, and don't rule out a call that panics, which saves nothing.

### Proved for every change, and checked again as each is saved
#### Kiosks and errands
- Only a coordinator changes a kiosk, an errand, a tester's counties or someone else's name. No kiosk, errand or problem is deleted.
- Changing a kiosk's owner takes it out of the rotation.
- A kiosk is never given an agent number that another has. Which numbers count as the same, such as 012345 and 12345, is only tested.

#### Assignments
- No tester gets the same kiosk twice.
- A kiosk has only one open assignment, and so does a tester. A kiosk that's out of the rotation has none.
- Only a tester gets an assignment, and only they hand it back. Only a coordinator calls it off.
- An assignment can't run out before three days are up, or four with the extra day.
- A kiosk that's handed back as closed or not found rests for 24 hours, and nobody is given it.
- No tester gets an assignment while they have three hand-backs in the last 24 hours.
- While an item at a kiosk awaits a second try, a new assignment there has such an item's errand. Otherwise, if a follow-up is due there on an errand that's in use, it has such an errand.
- A new assignment's errand is in use, and is as it's worded then. The one exception is a second try whose question is no longer on its errand, or whose errand is retired. That repeats the failed visit word for word.

#### The extra day
- Only a coordinator gives one, and no assignment gets more than one.
- It moves the deadline by exactly 24 hours, and nothing else moves it.
- It's never given once those hours are over, or after a report, a hand-back or a call-off.
- An assignment that ran out and is given the day carries on as the same one, with the same errand and wording. The rules above about open assignments, rests and hand-backs hold for it too. It never carries on for someone who is disabled or has been promoted.

#### Reports
- Only an assignment's tester reports on it, before its deadline, answering the checklist that was handed out.
- No report is accepted once 96 hours have passed since its assignment was handed out, or 72 without the extra day.
- A report never changes, and a visit counts as a check exactly when it has one.

#### Problems
- No failed item is overlooked. Once its report is saved, it's awaiting a second try or confirmed.
- A problem is confirmed only when two different testers fail the same item at the same kiosk.
- Exactly three things end the wait for a second try. Another tester's failure confirms the problem, their pass closes it as "not repeated", and two unsettled tries close it as "not settled". A try is unsettled if its tester couldn't tell on that item, or couldn't do the errand.
- Only reports that are sent during that wait count. Only a visit that was handed out after the failure was reported helps to close it as "not repeated" or "not settled". For a failure that an earlier build saved, which came first goes by the clock.
- Further failures are added to a confirmed problem until it's resolved. After that, it takes new reports from two testers to confirm the item again. Both testers may have been sent before the fix.
- A problem never goes back a stage. Only a coordinator resolves one, in their own name, once it's confirmed.

#### Follow-ups
- Resolving a problem starts a follow-up that's due within 30 days. Nobody moves or drops it, or changes the remedy.
- A visit counts for a follow-up exactly when it has that errand at that kiosk, and was handed out after the fix, once the follow-up was due.
- Only visits that count can end a follow-up. A pass makes it "Fix held", a failure "Failed follow-up", and two unsettled tries "Fix not checked". A report that lacks its question is an unsettled try too. The result never changes.

### Proved for every change, with no second check
- A new assignment is for the most urgent kiosk that its tester may get: one that's in the rotation, free, not resting, new to them and in their counties. Second tries go first, then kiosks with a follow-up due on an errand that's in use, and then the rest. In each group, kiosks with no report go first, and then the one whose latest report is oldest. A tie goes to the lowest id. That this is the kiosk that was added first is only tested.
- Nobody makes more than three hand-backs in 24 hours, so long as the server's clock isn't set back. A tester who already had three and an assignment, under an earlier build, can still hand that one back.

### Proved of particular calls
- A tester who asks for an assignment gets one if there's a kiosk that they may get and an errand in use. That's unless they already have one, or have made three hand-backs in the last 24 hours.
- A coordinator can give the extra day exactly when the assignment hasn't had it, that day isn't over, and the assignment is open or has run out with nothing in its way. NOTES.md lists what can be in the way. That a refusal gives the right reason is only tested.
- The server works out exactly when a kiosk's rest, or a tester's wait, ends. How that's shown is only tested.
- A follow-up is due exactly 24 hours after the fix for each day that the coordinator allowed. That 0 to 30 days are accepted, and nothing else, is only tested.
- A saved report has the answers that were sent, in order. That its note is kept, and that a complete report is accepted, are only tested.
- A kiosk is only added or pasted with its owner's agreement ticked. That a coordinator is asked again before putting one back is only tested.
- A coordinator who has accepted their invitation is never changed into a tester. Only an admin makes a coordinator or an admin, apart from the one that ADMIN_EMAIL adds. Both are checked again on every change. That an account in use can't be invited afresh is checked on every invitation, and not proved.
- A tester learns nothing of what others reported, or of any problem, remedy or follow-up, by reading their assignment, their wait or their past visits. Nor do they from the refusal of a report or a hand-back. This has three gaps:
  - That no other call gives those away is only tested.
  - It isn't proved that they learn nothing of who else was sent to a kiosk, or when.
  - Which kiosk and errand they're given does depend on those secrets, since that's how second tries and follow-ups work. A tester who knows that an errand has been edited or retired could guess from a second try's old wording.

### Only tested
Tests cover each of these, and no proof does:
- Disabling or demoting someone withdraws the invitations that they could no longer send, and counts them rightly. That none outlasts its sender's right to send it is also checked whenever a coordinator changes anything.
- An ordinary visit gets the errand that its kiosk has gone longest without, and one that can't be done there gives way to the others.
- Of several second tries at a kiosk, the oldest failure's is sent, with the old wording if any of that report's failures needs it. Of several follow-ups, the one that fell due first is sent.
- A problem that's confirmed again after a fix is marked "Came back", and shows the earlier remedies.
- An assignment does run out, and is called off when its tester is disabled or promoted.
- A filled-in report comes back with its assignment, and shows nowhere else.
- A hand-back is accepted.
- An earlier build's data opens.
- A line break in a kiosk's details becomes one space. That none is saved is also checked on every change.

Reading a pasted list, signing in and everything on the page are only tested too, as are the coordinators' lists and figures, including whose owner to ring. The tests also try races, lost replies, stale screens, crashes and restarts. Each race is tried in only a few orders, and about ten at most.

A plain model in src/plain_model.tests also checks assignments and problems on generated runs. Those mix second tries and follow-ups with reworded and retired errands, county limits, hand-backs, rests, kiosks that are taken out or sold, call-offs, extra days, disabled testers, assignments that run out, and restarts.

## Changing it
Start reading at src/state.stet, which has the tables and their rules, by subject. The files src/*_rules.stet say what those rules mean, and the screens are in site/src/.
- src/rotation.stet picks assignments, and src/waits.stet holds kiosks and testers back after a hand-back.
- src/extra_days.stet gives one more day.
- src/weighing.stet weighs each report. It asks src/second_tries.stet whether a failure is confirmed, and src/follow_ups.stet whether a fix held.
- src/access.stet says who may see what.

`stet run --watch` rebuilds the app as you edit it, and serves it at http://127.0.0.1:8081. The links that it prints still have the port 8080, so change that to 8081 before you open one.

To check a change, run `stet prove --thorough` and `stet test --thorough --scripts`. If it changes a saved type, run `stet accept` too.

### Stet's parts
The page uses the starter's look, drafts, data_table, dialog, toasts, tabs, menus, MultiSelect, relative_time, avatar and icons. The list of unsaved drafts is hidden, since it would show one kiosk's answers beside another's form. The page leaves out extra/sortable, since a checklist has at most eight questions and their order decides nothing. It has no tooltips, since testers are on phones, and a kiosk's county is a plain select rather than a combobox, since there are only 47.

## Putting it online
**The Docker and backup steps below are untried,** since the copy of Stet that this was built with can't make a Dockerfile or out/backup. Try them, and a restore, before you rely on them. That copy also lacks Stet's guides to deploying and backups, and its list of the known bugs in its web pages, which are experimental.

For a hosting service, run `stet release --verify --target x86_64-linux-gnu` and then `stet deploy docker`, which adds a Dockerfile and out/backup. Ship everything in out/, and give it these settings:
- HOST=0.0.0.0 serves other machines, and PORT is 8080 by default. HOSTS lists the names that people call it by, separated by commas, such as notes.example.com or a router's nas.lan or nas.fritz.box. The server refuses any other, apart from an address or a local name such as localhost.
- STET_BEHIND_PROXY=https says that a proxy in front of it handles TLS. With no proxy, as on a local network, set it to `none`. Passwords and cookies then travel unencrypted.
- DATA is the folder that it saves in, which has to be on a disk that lasts. After the first start, set DATA_THERE=1, so that it won't start empty if that disk is missing. Back it up with `out/backup --from FOLDER --to NEW_FOLDER`, and never with cp.
- ADMIN_EMAIL and ADMIN_PASSWORD add an admin. Use an address that's yours, since its mail can reset the password. If no admin can sign in, a new address adds another.
- SMTP is the mail relay's HOST:PORT, and SMTP_LOGIN is user:password@HOST if it needs a login. MAIL_FROM is the sender's address, and SITE_URL is where a mail's links lead.
