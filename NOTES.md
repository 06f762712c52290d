# Notes

## Open questions
The brief leaves these open. Each says what the app does today.

1. **Does a second try go ahead of the longest-unchecked kiosk?** Yes. Otherwise a failure would wait a whole rotation, and the two testers would see different things.
2. **What if the second tester fails a different item?** That item gets a second try of its own, from a third tester.
3. **Has a tester "had" a kiosk that they never reported on?** Yes. They may have shown their face, so an assignment that's handed back, called off or left to run out still counts.
4. **May a tester in Kisumu be sent to Mombasa?** Yes, unless a coordinator limits that tester to some counties. They then get the longest-unchecked kiosk in those.
5. **What if every tester has been to a kiosk?** It waits, with any second try, until a new tester is invited. Coordinators are told.

## Rules that always hold
Who may do what:
- A **tester** asks for an assignment, and reports on it or hands it back. They see their own assignments and reports, and nothing else.
- A **coordinator** keeps the kiosks and the errands, reads every report, calls off assignments, resolves problems, and invites testers. They never get an assignment.
- An **admin** is a coordinator who also gives out roles.
- Anyone else sees only the sign-in form. Nobody joins without an invitation.

Assignments:
- No tester gets the same kiosk twice.
- A kiosk has only one open assignment, and so does a tester.
- A tester gets a second try if one is waiting at a kiosk that they've never had. Otherwise they get the longest-unchecked kiosk that they've never had.
- Nobody is sent to a kiosk whose owner hasn't agreed, or that has been taken out of the rotation.

Reports and problems:
- No tester sees another's report, or is told that their visit is a second try.
- Only the tester who holds an assignment reports on it, once, before its deadline. A report never changes.
- No failed item is overlooked. It goes to a different tester on the same errand, unless it's already a confirmed problem.
- A problem is confirmed only when two different testers fail the same checklist item on the same errand at the same kiosk.
- Someone who has been a coordinator has seen reports, so they never become a tester.
