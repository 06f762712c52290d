// When a follow-up is due, and what a visit does to it.
import server/private_rows
import ./filing { Filing }
import ./rows/problem { FollowUp, max_unsettled_tries, Problem, ProblemKey, Problems, Resolution }
import ./rows/report { Report }
import ./rows/visit { Visits }

// Returns none unless the problem awaits its follow-up. This runs in a tester's call, to choose
// their assignment, so it gives out nothing else.
pub fn due_time(problems: Problems, key: ProblemKey) -> Moment? {
  stored = try problems.get(key)
  stored.read(private_rows.read_as(stored.owner))?.awaited_follow_up()?.due
}

// Whether a visit to the problem's kiosk was on its errand, and was handed out once the follow-up
// was due. If it lacked the question, it's an unsettled try.
pub fn counts_for(visits: Visits, filing: Filing, known: Problem) -> Bool {
  known.awaited_follow_up() is some(planned)
    and known.errand_id == filing.errand_id
    and not planned.already_sent.has(filing.tester_id)
    and visits.get((filing.kiosk_id, filing.tester_id)) is some(given)
    and planned.due <= given.handed_out_at()
}

// Returns a problem as it stands after a visit that counts for its follow-up.
pub fn followed_up(known: Problem, tester_id: Str, sent: Report) -> Problem {
  claim is_next_step(tester_id, sent, known, result)

  resolution = known.resolution else panic("only a fix is followed up")
  var follow_up = resolution.follow_up else panic("the visit counts for one")
  follow_up.tried_by.push(tester_id)
  if sent.says(known.question, :no) {
    follow_up.outcome = :failed
  } else if sent.says(known.question, :yes) {
    follow_up.outcome = :held
  } else if follow_up.tried_by.size >= max_unsettled_tries {
    follow_up.outcome = :not_checked
  }

  changed_at = if follow_up.outcome is :awaited { known.changed_at } else { sent.sent_at }
  Problem { ..known, resolution: Resolution { ..resolution, follow_up }, changed_at }
}

// The proofs of the rules about follow-ups rest on this.
pub spec fn is_next_step(tester_id: Str, sent: Report, was: Problem, now: Problem) -> Bool {
  now.errand_id == was.errand_id
    and now.question == was.question
    and now.finding == was.finding
    and was.resolution is some(fix)
    and fix.follow_up is some(planned)
    and now.resolution?.follow_up is some(next)
    and identical(now, Problem {
      ..was,
      resolution: Resolution { ..fix, follow_up: next },
      changed_at: now.changed_at,
    })
    and identical(next, FollowUp { ..planned, tried_by: next.tried_by, outcome: next.outcome })
    and next.tried_by == planned.tried_by + [tester_id]
    and if sent.says(was.question, :no) {
      next.outcome is :failed
    } else if sent.says(was.question, :yes) {
      next.outcome is :held
    } else if planned.tried_by.is_empty() {
      next.outcome == planned.outcome
    } else {
      next.outcome is :not_checked
    }
}
