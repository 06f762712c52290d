// Limits that the server keeps and the page explains.

// A tester has to carry the checklist in their head.
pub const max_checklist_items = 8

// After this, the kiosk goes to someone else.
pub const days_to_report = 3

// A kiosk that's found shut rests for this long. So does a tester, from the first of their last
// three hand-backs.
pub const hours_of_rest = 24
pub const max_hand_backs = 3

// How far back an errand's failures are counted.
pub const days_in_tally = 30

// How long a coordinator may allow for a fix, before a tester is sent to see that it held.
pub const max_days_to_fix = 30
pub const usual_days_to_fix = 7
