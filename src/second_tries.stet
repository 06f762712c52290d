// What another tester's visit does to a problem that awaits a second try, or has been confirmed.
import ./filing { Filing }
import ./rows/problem { Finding, max_unsettled_tries, Problem }
import ./rows/visit { VisitKey, Visits }

// Returns a live problem as it stands after another tester's report on its errand.
pub fn answered(visits: Visits, filing: Filing, known: Problem) -> Problem {
  claim is_next_step(visits, filing, known, result)

  Filing { kiosk_id, tester_id, sent, .. } = filing
  has_failed = sent.says(known.question, :no)
  has_passed = sent.says(known.question, :yes)
  var next = copy known
  match known.finding {
    :suspected if has_failed => next.finding = :confirmed(tester_id)
    :suspected if not was_handed_out_after_failure(visits, (kiosk_id, tester_id), known) => {}
    :suspected if has_passed => next.finding = :not_repeated(tester_id)
    :suspected if sent.says(known.question, :unsure) => {
      next.unsettled_testers.push(tester_id)
      if unsettled_tries(visits, kiosk_id, next).size >= max_unsettled_tries {
        next.finding = :not_settled
      }
    }
    :confirmed(_) if has_failed => next.later_testers.push(tester_id)
    else => {}
  }

  if next.finding != known.finding { next.changed_at = sent.sent_at }
  next
}

// The testers whose unsettled tries count toward a problem that awaits a second try, or that they
// left not settled. Its list may begin with a visit from before the failure, which an earlier build
// took for a try.
pub fn unsettled_tries(visits: Visits, kiosk_id: Str, known: Problem) -> List<Text> {
  require known.finding is :suspected | :not_settled

  // Whichever build closed it, the last two did.
  listed = known.unsettled_testers
  if known.finding is :not_settled { return listed[listed.size - max_unsettled_tries..] }
  listed.filter(id => was_handed_out_after_failure(visits, (kiosk_id, id), known))
}

// A failure is dated by its report. If an earlier build saved it, only the times can say.
fn was_handed_out_after_failure(visits: Visits, key: VisitKey, known: Problem) -> Bool {
  if known.already_sent is some(earlier) { return not earlier.has(key.1) }
  visits.get(key) is some(given) and known.changed_at <= given.handed_out_at()
}

// The proofs of the rules about second tries rest on this.
pub spec fn is_next_step(visits: Visits, filing: Filing, was: Problem, now: Problem) -> Bool {
  Filing { kiosk_id, tester_id, sent, .. } = filing
  is_try = was_handed_out_after_failure(visits, (kiosk_id, tester_id), was)
  has_failed = sent.says(was.question, :no)
  has_passed = is_try and sent.says(was.question, :yes)
  is_unsettled = is_try and sent.says(was.question, :unsure) and not has_failed and not has_passed
  was_tried =
    was.unsettled_testers.any(id => was_handed_out_after_failure(visits, (kiosk_id, id), was))
  finding: Finding = match was.finding {
    :suspected if has_failed => :confirmed(tester_id)
    :suspected if has_passed => :not_repeated(tester_id)
    :suspected if is_unsettled and was_tried => :not_settled
    else => was.finding
  }

  now.errand_id == was.errand_id
    and now.question == was.question
    and now.resolution == was.resolution
    and now.already_sent == was.already_sent
    and (now.finding != was.finding or now.changed_at == was.changed_at)
    and now.finding == finding
    and if was.finding is :confirmed(_) and has_failed {
      now.later_testers == was.later_testers + [tester_id]
    } else {
      now.later_testers == was.later_testers
    }
    and if was.finding is :suspected and is_unsettled {
      now.unsettled_testers == was.unsettled_testers + [tester_id]
    } else {
      now.unsettled_testers == was.unsettled_testers
    }
}
