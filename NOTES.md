# Notes

## Open questions
None.

## Rules that always hold
Who may do what:
- A **tester** asks for an assignment, and reports on it or hands it back. They see their own assignments and reports, and nothing else. They're never told that a visit is a second try or a follow-up, or anything of a problem or its remedy.
- A **coordinator** keeps the kiosks and the errands, reads every report, calls off assignments or gives them an extra day, resolves problems, and invites testers. They never get an assignment, and having seen reports, they never become a tester.
- An **admin** is a coordinator who also gives out roles. Any admin can demote or disable the others.
- Anyone else sees only the sign-in form. Nobody joins without an invitation.
- No invitation is accepted after its last sender is disabled, or loses the right to send it. It's withdrawn then, and enabling or promoting them doesn't bring it back. That leaves out one from before senders were recorded.
- A face is an account. Coordinators are trusted to give each person one.

Assignments:
- No tester gets the same kiosk twice. They may have shown their face, so an assignment that's handed back, called off or left to run out still counts. One that's given an extra day is the same assignment.
- A kiosk has only one open assignment, and so does a tester.
- Nobody is sent to a kiosk whose present owner hasn't agreed, or that has been taken out of the rotation. An assignment is called off if its kiosk is taken out, or its tester is disabled or promoted.
- Of the kiosks that a tester may get, those with a second try waiting go first, then those with a follow-up due, and then the rest. Within each group, the longest-unchecked goes first.
- An assignment has an errand that's in use, as it's worded when it's handed out, and keeps that wording. The one exception is a second try whose own question has been reworded or removed, or whose errand is retired. That has all the wording of the visit that failed, so that no failure is dropped.
- A kiosk that's handed back as closed or not found rests for 24 hours from then. Nobody is given it, even for a second try or a follow-up, and nothing ends the rest early.
- Nobody makes more than three hand-backs in 24 hours. A tester who has made three, for any reasons, gets no assignment until the oldest is 24 hours old. Handing back is never refused for this.

Deadlines:
- An assignment runs out 72 hours after it was handed out, or 96 with the extra day, whenever that was given. No report is accepted after that.
- Only a coordinator gives the extra day, and no assignment gets more than one. It's for one that's open, or whose deadline passed less than 24 hours ago. It's never for one that was reported on, handed back or called off.
- One that ran out doesn't carry on while its kiosk has another open assignment, is resting or is out of the rotation. Nor does it while its tester has another, has to wait after three hand-backs, is disabled or has been promoted. The day is then refused, with the reason, and can be given once that has gone. A second try or a follow-up that's now waiting there isn't in the way, and nor is a change to the tester's counties.

Reports and problems:
- Only the tester who holds an assignment reports on it, once. A report never changes.
- No failed item is overlooked, whatever the visit was for. It goes to a different tester on the same errand, unless it's already a confirmed problem.
- A problem is confirmed only when two different testers fail the same checklist item on the same errand at the same kiosk. A failure that was reported before a fix never helps to confirm a new one. A failure is dated by its report, even if its tester was sent before the fix, or reports in the extra day.
- A failure stops awaiting a second try in only three ways, and a coordinator can't drop it. Another tester's failure confirms it, their pass closes it as "not repeated", and two unsettled tries close it as "not settled". Only a visit that was handed out after the failure was reported counts toward those last two.
- A try is unsettled if its tester couldn't tell on that item, or handed it back because the errand couldn't be done there. Other hand-backs, call-offs and run-outs aren't tries. Each item counts its own, and a follow-up counts afresh. A follow-up goes out even if its question has been reworded or removed, so for it a report or such a hand-back that lacks the question is unsettled too.
- A problem is never deleted, and never goes back a stage.

Follow-ups:
- Resolving a problem starts its follow-up. The coordinator allows a whole number of days from 0 to 30, and it's due that many times 24 hours later. Nobody can move or drop it. Until it's due, and while its errand is retired, it waits and gives its kiosk no earlier place.
- A visit counts for each follow-up at its kiosk that was already due when it was handed out, if it has that errand. A second try counts too, even on a retired errand. One that was handed out earlier doesn't, however late it's reported, and even if its extra day is given once the follow-up is due.
- A follow-up ends in only three ways, and each is final. On a visit that counts, a pass makes it "Fix held" and a failure "Failed follow-up". Two unsettled tries make it "Fix not checked".

## Other rules
README.md gives more, under what's proved and tested, and has those about an earlier build's data.

Assignments:
- A tester goes anywhere, unless a coordinator limits them to some counties.
- A kiosk that every tester has had waits, with any second try or follow-up, until a new tester is invited. Coordinators are told.
- An errand that's handed back because it couldn't be done at a kiosk has had its turn there. Of those that a kiosk has gone equally long without, it gets the one that has been handed out least.
- A resting kiosk that's in the rotation shows as "Resting", even if a second try or a follow-up is due. It isn't in "Next in line", but coordinators are still told if it has no new face left.
- The overview names each kiosk in the rotation that has been handed back as closed or not found twice or more since its last report, or ever if it has none.
- A tester who has to wait is shown when that ends, in place of the button, by their phone's time zone. If they ask anyway, the refusal gives it in Kenyan time. Neither shows seconds.
- "Give one more day" asks for no confirmation. It's offered until the day has been given or would be over, even if something is in the way, so that pressing it says what. "Given an extra day" is only on the kiosk's page.

Reports:
- An answer is yes, no or "couldn't tell", which neither fails an item nor clears it. A report needs at least one yes or no, and a note if it has a no.
- What a tester has filled in stays on that phone through a run-out, a reload or a sign-out, until they send it, press "Discard" or leave it unopened for six months. It only shows on that account's form for that kiosk, as when the assignment carries on, and is only sent when they press "Send report".

Problems and follow-ups:
- Rewording a question starts its count of failures again, and a kiosk can have a confirmed problem under each wording.
- Once a problem is closed, a later failure of its item starts over. So two failures with a pass between them confirm nothing.
- A pass doesn't clear a confirmed problem. It stays until a coordinator says what was done, in a form that has 7 days filled in for the fix.
- Unsettled tries are shown with a problem only if they make it "Not settled" or "Fix not checked". Otherwise they're only among the kiosk's visits. A tester whose report lacked the question is shown as not asked.
- Once a follow-up is due, a kiosk that would be "In line" reads "Follow-up due". The follow-up waits while the kiosk is out of the rotation.
- "Awaiting follow-up" has its own tab, with the last to be resolved first. The three results are under "Resolved".
- A confirmed problem is marked "Came back" if its item was resolved at that kiosk before, whatever became of that follow-up. It shows the earlier remedies oldest first, and keeps the mark once it's resolved. Until then the overview names its kiosk, even one that's out of the rotation.

Kiosks:
- Even a change to the spelling of a kiosk's owner takes it out of the rotation, until a coordinator puts it back and says that they agree. Its problems and follow-ups pass to the new owner, so one failure under each owner confirms a problem.
- A kiosk that's out of the rotation still holds its agent number. Numbers that differ only in leading zeros are the same, and each is shown as it was entered.
- A line break in a kiosk's name, directions or owner becomes one space, along with any spaces or blank lines around it.
- A pasted list is added whole or not at all.
- A pasted county is known by its letters alone. Its name may be followed by "County", and Nairobi may be "Nairobi City".
- A pasted cell that has a line break and four or more of the list's commas or tabs is refused, since it looks like rows that have run together.

Invitations:
- Until an invitation is accepted, an admin can send it again with another role. Even a coordinator's can be sent again as a tester's.
- Promoting an invitee doesn't change who sent their invitation. If its sender is then demoted, it goes by the new role.
- Whoever disables or demotes someone is told how many invitations went, if any did.
