# Reviews

## 2027-01-08, at 57f30b6
**No bug found.** Seven things that could hurt a user are listed below, for the owner to decide.

### What was tried
- **The built server.** A stranger and a tester were refused each of twelve coordinators' calls. So were requests that were held open while their sender was disabled, promoted or demoted. Sixteen testers and two coordinators' clients worked at once through four kills. None of 4,798 accepted reports or 101 extra days was lost or doubled, and the errands' tallies and the pages of problems added up. It won't start on data that's cut short, or that another server is using.
- **Input.** Pasted lists with stray quotation marks, odd line ends and 100 KB of rubbish; blank-looking and overlong notes; odd numbers of days; one address in two spellings; and an ADMIN_EMAIL that's already a tester's.
- **The page,** in scenes and in Chromium. Lost replies, no signal, reloads, double clicks, and someone else's change under an open dialog or editor.
- **Size.** With 150,000 kiosks, the overview and the table of kiosks each open in under a second, on the same machine.

### For the owner to decide
Each was seen, and the worst is first. T1 gets kiosk A on Monday and runs out on Thursday, unless it says otherwise.

1. **Should a filled-in report survive until its extra day?** T1 fills in the form with no signal, presses "Send report", and leaves the page open. The signal comes back an hour after the deadline, and a coordinator gives the day. The form comes back empty. The answers are gone, and the note is only quoted in a notice, which a reload removes. This is the case that the ticket was written for. If T1 had closed the tab before the deadline, everything would have been put back.
2. **Should a pass in the extra day close a failure that came after the visit?** After T1 runs out, T2 gets A and fails Q1. T1 is given the day, and reports a pass from Monday. T2's failure is closed as "Not repeated", and T3 gets B. Nobody went to A after the failure, so it had no real second try. The ticket dates a failure by its report, but says nothing of a pass.
3. **Should two visits from before a fix confirm that a problem came back?** A has a confirmed problem. T1 runs out there, T2 gets A, and then it's resolved with 7 days. T2 reports a failure, and so does T1 in the extra day. A new problem is confirmed, and the overview names A under "Came back", though both were sent before the fix. This follows from dating a failure by its report, but before the extra day only one of the two could have been sent that early.
4. **Should a kiosk or a tester be held for the day after a run-out?** This is the open question in NOTES.md. The day is refused if T2 has since been given A, and calling T2 off uses up their face there. It's also refused if T1 has pressed "Get an assignment", which is the button under "Your time to visit A ran out". Nothing on that screen says that a day can be asked for, or that pressing it gets in the way.
5. **Should rewording a question hide "Came back"?** Q1 is resolved at A as "Retrained". A coordinator adds a space to the end of Q1, and two testers then fail it. It's confirmed with no "Came back" and no earlier remedy, though the two questions look the same. That rewording makes a new item was settled before there was a "Came back".
6. **Should "Give one more day" ask first?** In "Out now", the row that's given the day moves down, and the next tester's button takes its place. A double click is safe. But a second click or tap 0.6 seconds later gives that tester the day too, and it can't be taken back.
7. **Is it all right that old wording can give away a second try?** T1 fails Fee at A, and Fee is retired. T2 is then given Fee at A while T1 gets Float, so testers who compare can tell that A failed. README.md and NOTES.md both say so.

These gaps are as README.md and NOTES.md describe them, and the owner has already settled them. One person with two accounts can confirm a problem. So can one failure under each of two owners. A kiosk that an earlier build listed twice gets the same tester twice.
