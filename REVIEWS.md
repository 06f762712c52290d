# Reviews

## 2027-01-08, at 57f30b6
**No bug found.** Seven things that could hurt a user are listed below, for the owner to decide.

### What was tried
- **The built server.** A stranger and a tester were refused each of twelve coordinators' calls. So were requests that were held open while their sender was disabled, promoted or demoted. Sixteen testers and two coordinators' clients worked at once through four kills. None of 4,798 accepted reports or 101 extra days was lost or doubled, and the errands' tallies and the pages of problems added up. It won't start on data that's cut short, or that another server is using.
- **Input.** Pasted lists with stray quotation marks, odd line ends and 100 KB of rubbish; blank-looking and overlong notes; odd numbers of days; one address in two spellings; and an ADMIN_EMAIL that's already a tester's.
- **The page,** in scenes and in Chromium. Lost replies, no signal, reloads, double clicks, and someone else's change under an open dialog or editor.
- **Size.** With 150,000 kiosks, the overview and the table of kiosks each open in under a second, on the same machine.

### For the owner to decide
Each was seen, and the worst is first. T1 gets kiosk A on Monday and runs out on Thursday, unless it says otherwise.

1. **Should a filled-in report survive until its extra day?** T1 fills in the form with no signal, presses "Send report", and leaves the page open. The signal comes back an hour after the deadline, and a coordinator gives the day. The form comes back empty. The answers are gone, and the note is only quoted in a notice, which a reload removes. This is the case that the ticket was written for. If T1 had closed the tab before the deadline, everything would have been put back.
2. **Should a pass in the extra day close a failure that came after the visit?** After T1 runs out, T2 gets A and fails Q1. T1 is given the day, and reports a pass from Monday. T2's failure is closed as "Not repeated", and T3 gets B. Nobody went to A after the failure, so it had no real second try. The ticket dates a failure by its report, but says nothing of a pass.
3. **Should two visits from before a fix confirm that a problem came back?** A has a confirmed problem. T1 runs out there, T2 gets A, and then it's resolved with 7 days. T2 reports a failure, and so does T1 in the extra day. A new problem is confirmed, and the overview names A under "Came back", though both were sent before the fix. This follows from dating a failure by its report, but before the extra day only one of the two could have been sent that early.
4. **Should a kiosk or a tester be held for the day after a run-out?** This is the open question in NOTES.md. The day is refused if T2 has since been given A, and calling T2 off uses up their face there. It's also refused if T1 has pressed "Get an assignment", which is the button under "Your time to visit A ran out". Nothing on that screen says that a day can be asked for, or that pressing it gets in the way.
5. **Should rewording a question hide "Came back"?** Q1 is resolved at A as "Retrained". A coordinator adds a space to the end of Q1, and two testers then fail it. It's confirmed with no "Came back" and no earlier remedy, though the two questions look the same. That rewording makes a new item was settled before there was a "Came back".
6. **Should "Give one more day" ask first?** In "Out now", the row that's given the day moves down, and the next tester's button takes its place. A double click is safe. But a second click or tap 0.6 seconds later gives that tester the day too, and it can't be taken back.
7. **Is it all right that old wording can give away a second try?** T1 fails Fee at A, and Fee is retired. T2 is then given Fee at A while T1 gets Float, so testers who compare can tell that A failed. README.md and NOTES.md both say so.

These gaps are as README.md and NOTES.md describe them, and the owner has already settled them. One person with two accounts can confirm a problem. So can one failure under each of two owners. A kiosk that an earlier build listed twice gets the same tester twice.

## 2027-01-08, at e7243d0
This looked where the review above didn't. **It found one small bug,** and six more things for the owner to decide. The seven above are still open.

### The bug
**Editing pasted directions that have two lines runs the lines together.**
- **Input.** Paste a spreadsheet row whose directions are one cell of two lines, `Stall 4` and `2nd floor`. It's accepted, and the kiosk's page reads "Stall 4 2nd floor". Press Edit, type `, by the lift` at the end of "How to find it", and save.
- **Right answer.** "Stall 4 2nd floor, by the lift", since the coordinator only added words.
- **What it did.** It saved "Stall 42nd floor, by the lift", and gave the tester those directions. The box already has the lines run together when it opens, with no warning, and so does an owner's name of two lines. A field that isn't touched is kept as it was. Seen in Chromium.

### What was tried
- **Mail,** through a relay that refused, deferred or hung on some addresses, with a kill while mail was waiting. Good addresses weren't held up, and the waiting mail arrived. Odd addresses, and links that were used, replaced or withdrawn. Accepting an invitation as it's withdrawn or sent again, and two admins demoting each other at once.
- **An upgrade.** Six random runs of 1,600 steps began on the first finished build, 6d6468c, and went on under this one. Each kiosk handed out, each repeated errand and each problem's last stage agreed with a separate model. The old build then refused the new data, and left it unharmed.
- **The disk.** A full or failing one followed by a power cut, a deadline that passes while it's full, data behind a link, and missing data with DATA_THERE.
- **Chromium.** A shared phone with Back after signing out, a session that ends over a filled-in report, and one kiosk's answers reaching the next one's form. Two coordinators editing one checklist, HTML in names and notes, odd addresses, sorting and searching, and requests from another site. At 6 KB/s the report form shows about ten seconds before it takes taps, but nothing wrong is saved.
- **Size.** With 1,000 testers, 3,000 kiosks and 14,000 reports, each of the coordinators' five main screens opens in about half a second.
- **Not tried:** `stet deploy docker` and out/backup, which this copy of Stet can't make.

### For the owner to decide
Each was seen, and the worst is first.

1. **Should a question that's out of date keep being asked?** Fee asks "Was the fee KSh 28?" and "Was the poster up?". The poster is confirmed missing at A, and resolved. The tariff becomes KSh 29, and the coordinator rewords the question. The follow-up and then a second try both ask about KSh 28, so an honest agent gets a confirmed problem. Resolving that starts another follow-up about KSh 28, and two testers later A is under "Came back". This went round four times and used eight faces, and retiring the errand didn't stop it. Each step follows NOTES.md, but a coordinator can't clear the problem without starting another round.
2. **Should disabling someone end the invitations that they sent?** An admin invites their own second address as an admin, and is then disabled. The link still works, and makes them an admin again. The invitation can be withdrawn on People, but nothing says who sent it.
3. **Should a county that's typed but not picked be saved?** In "Choose counties", type Mombasa in full and press Save. The dialog closes with no message and no county saved, so the tester still goes anywhere.
4. **Should "Resolve" stay open when the list moves?** With 20 confirmed problems, open "Resolve" on the oldest and type the remedy. A tester confirms a 21st, which pushes that one to page 2. The dialog vanishes, and the remedy is only quoted in a notice.
5. **Should a coordinator hear that an invitation couldn't be sent?** If the relay refuses the address, inviting still succeeds, and the person is listed as "Invited" like any other.
6. **Should what was saved under a wrong clock be put right?** The server's clock is ten days ahead for two minutes. The open assignment runs out for good. A kiosk that's handed back as closed meanwhile rests for eleven days, and one that's reported on was last checked in the future. README.md only warns of a clock that's set back.

At 150,000 kiosks, with testers in a county that has a quarter of them, the overview's data is 28 MB before compression, though it names only a few kiosks. If 99 testers then ask at once, the last waits 24 seconds. Both were tried on the same machine as the server.
