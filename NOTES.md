# Notes

## Open questions
None.

## Rules that always hold
Who may do what:
- A **tester** asks for an assignment, and reports on it or hands it back. They see their own assignments and reports, and nothing else.
- A **coordinator** keeps the kiosks and the errands, reads every report, calls off assignments or gives them an extra day, resolves problems, and invites testers. They never get an assignment.
- An **admin** is a coordinator who also gives out roles.
- Anyone else sees only the sign-in form. Nobody joins without an invitation.
- No invitation is accepted after its last sender is disabled, or loses the right to send it. Disabling someone withdraws every unaccepted invitation that they were the last to send, and demoting them withdraws those that they could no longer send. One that an earlier build sent has no known sender, and stays.
- A face is an account. Coordinators are trusted to give each person one.

Assignments:
- No tester gets the same kiosk twice. They may have shown their face, so an assignment that's handed back, called off or left to run out still counts. One that's given an extra day is the same assignment.
- A kiosk has only one open assignment, and so does a tester.
- No new assignment has a retired errand or old wording, apart from a second try whose own question has been reworded or removed, or whose errand is retired. That has all the wording of the visit that failed, so that no failure is dropped.
- A tester gets a second try if one is waiting at a kiosk that they've never had. Otherwise they get one with a follow-up due, and otherwise any other. Within each of those groups, they get the longest-unchecked kiosk that they've never had.
- A kiosk that's handed back as closed or not found rests for 24 hours from then. Nobody is given it, even for a second try or a follow-up, and nothing ends the rest early.
- Nobody makes more than three hand-backs in 24 hours. A tester who has made three, for any reasons, gets no assignment until the oldest is 24 hours old. Handing back is never refused for this.
- Nobody is sent to a kiosk whose present owner hasn't agreed, or that has been taken out of the rotation.

The extra day:
- Only a coordinator gives one, and no assignment gets more than one. It moves the deadline to exactly 24 hours after the original, whenever it's given.
- It's for an assignment that's open, or whose deadline passed less than 24 hours ago. It's never for one that was reported on, handed back or called off.
- No report is accepted once 96 hours have passed since its assignment was handed out, or 72 without the extra day.
- One that ran out doesn't carry on while its kiosk has another open assignment, is resting or is out of the rotation. Nor does it while its tester has another, has to wait after three hand-backs, is disabled or has been promoted. The day is then refused, with the reason.

Reports and problems:
- No tester sees another's report, or is told that their visit is a second try or a follow-up, or anything of a problem or its remedy.
- Only the tester who holds an assignment reports on it, once, before its deadline. A report never changes.
- No failed item is overlooked. It goes to a different tester on the same errand, unless it's already a confirmed problem.
- A problem is confirmed only when two different testers fail the same checklist item on the same errand at the same kiosk. A failure that was reported before a fix never helps to confirm a new one. A failure is dated by its report, even if its tester was sent before the fix, or reports in the extra day.
- A failure stops awaiting a second try in only three ways, and no tester is told of any. Another tester's failure confirms it, their pass closes it as "not repeated", and two unsettled tries close it as "not settled". A coordinator can't drop it.
- Only a visit that was handed out after a failure was reported helps to close it as "not repeated" or "not settled". One from before, as in an extra day, is no second try of it, though failing the item still confirms it.
- A problem is never deleted, and never goes back a stage.
- Someone who has been a coordinator has seen reports, so they never become a tester.

Follow-ups:
- Resolving a problem starts its follow-up. The coordinator allows a whole number of days from 0 to 30, and it's due that many times 24 hours later. Nobody can move or drop it. While its errand is retired it waits, and its kiosk keeps its ordinary place.
- A visit counts for each follow-up at its kiosk that was already due when it was handed out, if it has that errand. A second try counts too, even on a retired errand. One that was handed out earlier doesn't, however late it's reported, and even if its extra day is given once the follow-up is due.
- A follow-up ends in only three ways, and each is final. On a visit that counts, a pass makes it "Fix held" and a failure "Failed follow-up". Two unsettled tries make it "Fix not checked".
- Every report is also weighed for problems, whether or not it counts for a follow-up. So a failure after a fix starts a new problem, or joins a live one.

## Other rules
- An assignment runs out after three days, or four with the extra day. It's called off if its kiosk is taken out, or its tester is disabled or promoted.
- One that ran out can carry on once whatever was in its way has gone, as when the other assignment has ended or the kiosk has been put back. It keeps its errand even if a second try or a follow-up is now waiting there, and a change to its tester's counties doesn't stop it.
- What a tester has filled in stays on that phone through a run-out, a reload or a sign-out, until they send it, press "Discard" or leave it unopened for six months. It only shows on that account's form for that kiosk, as when the assignment carries on, and is only sent when they press "Send report".
- "Give one more day" asks for no confirmation. It's offered until the day has been given or would be over, even if something is in the way, so that pressing it says what. "Given an extra day" is only on the kiosk's page.
- A tester goes anywhere, unless a coordinator limits them to some counties. They then get the most urgent kiosk in those.
- A kiosk that every tester has had waits, with any second try or follow-up, until a new tester is invited. Coordinators are told.
- A resting kiosk that's in the rotation shows as "Resting", even if a second try or a follow-up is due. It isn't in "Next in line", but coordinators are still told if it has no new face left.
- The overview names each kiosk in the rotation that has been handed back as closed or not found twice or more since its last report, or ever if it has none.
- A tester who has to wait is shown when that ends, in place of the button, by their phone's time zone. If they ask anyway, the refusal gives it in Kenyan time. Neither shows seconds.
- Hand-backs that were made before there were rests and waits count toward both, but an assignment that was already open goes ahead.
- Only a report counts as a check. Kiosks that have never been checked go first, in the order that they were added.
- A kiosk gets the errand that it has gone longest without. One that's handed back because it couldn't be done there has had its turn. A tie goes to the errand that has been handed out least.
- An assignment keeps the wording that it was handed out with.
- An item is known by its errand and its wording. Rewording it, even by a space, makes a new item. Its count of failures starts again, and a kiosk can have a confirmed problem under each wording.
- If the second tester fails a different item, that gets a second try of its own, from a third tester.
- A second try is unsettled if its tester couldn't tell on that item, or handed it back because the errand couldn't be done there. Each item counts its own. Other hand-backs, call-offs and run-outs don't count, and nor do tries that were made before the app counted them. If an earlier build counted a visit from before the failure, that no longer counts, unless the problem is already closed.
- A problem that's not settled is final, and shows the failure and both tries. At any other stage, an unsettled try is only listed among the kiosk's visits.
- Once a problem is closed, a later failure of its item starts over. So two failures with a pass between them confirm nothing.
- An answer is yes, no or "couldn't tell", which neither fails an item nor clears it. A report needs at least one yes or no, and a note if it has a no.
- A confirmed problem stays until a coordinator resolves it and says what was done. Further failures are added to it, and a pass doesn't clear it.
- The form for resolving has 7 days filled in. Until a follow-up is due, its kiosk keeps its ordinary place and errand. Then a kiosk that would be "In line" reads "Follow-up due". The follow-up waits while the kiosk is out of the rotation, and passes to a new owner.
- At one kiosk, a second try's errand goes before a follow-up's. Of several second tries, the one whose failure was reported first is sent, with the old wording if any of that report's failures needs it. Of several follow-ups that are due, the one that fell due first is sent.
- A follow-up goes out even if its question has been reworded or removed. Its unsettled tries are the same two kinds as a second try's, counted afresh, and also a report that lacks its question, whose tester is shown as not asked. A hand-back because the errand couldn't be done counts whether or not it had the question. They're shown with the problem only if they make it "Fix not checked".
- "Awaiting follow-up" has its own tab, with the last to be resolved first. The three results are under "Resolved".
- A problem that was resolved before there were follow-ups stays "Resolved", and gets none.
- A confirmed problem is marked "Came back" if its item was resolved at that kiosk before, whatever became of that follow-up, and even under an earlier build. It shows the earlier remedies, oldest first, and keeps the mark once it's resolved. Until then the overview names its kiosk, even one that's out of the rotation.
- A kiosk's problems pass to its new owner, so one failure under each owner confirms a problem.
- Until an invitation is accepted, an admin can send it again with another role. Even a coordinator's can be sent again as a tester's.
- Whoever disables or demotes someone is told how many invitations went, if any did. Enabling or promoting them brings none back.
- Promoting an invitee doesn't change who sent their invitation. If its sender is then demoted, it goes by the new role.
- Any change to a kiosk's owner, even to the spelling, takes it out of the rotation until a coordinator puts it back and says that they agree.
- A kiosk can't be given another's agent number, even one that's out of the rotation. Numbers that differ only in leading zeros are the same, and each is shown as it was entered.
- A pair that was saved with the same number stays. Either can be edited, taken out or put back, but a change to its number has to make it a different one.
- A line break in a kiosk's name, directions or owner becomes one space, along with any spaces or blank lines around it. That goes for kiosks that an earlier build saved too, and is no change of owner.
- A pasted county is known by its letters alone. Its name may be followed by "County", and Nairobi may be "Nairobi City".
- A pasted list is added whole or not at all.
- A pasted cell that has a line break and four or more of the list's commas or tabs is refused, since it looks like rows that have run together.
- Kiosks and errands are taken out or retired, and never deleted.
