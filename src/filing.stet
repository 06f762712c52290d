// What a visit found, in the form that weighing.stet takes.
import ./ending
import ./rows/report { Answer, Report }
import ./rows/visit { Visit, VisitKey }
import ./state { State }
import ./unfinished_visits

// A report, with the visit that it's about.
pub data Filing {
  kiosk_id: Text,
  tester_id: Text,
  errand_id: Text,
  already_sent: List<Text>,  // the others who had been given the kiosk, and may yet report
  sent: Report,
}

// The visit has to have ended, or its own tester would be among those who may yet report.
pub fn Filing.of_report(db: State, key: VisitKey, assigned: Visit, sent: Report) -> Filing {
  (kiosk_id, tester_id) = key
  already_sent = unfinished_visits.yet_to_report(db, kiosk_id)
  Filing { kiosk_id, tester_id, errand_id: assigned.errand_id, already_sent, sent }
}

// An errand that couldn't be done is weighed as if its tester couldn't tell on any item.
pub fn Filing.of_impossible_errand(
  db: State,
  key: VisitKey,
  assigned: Visit,
  now: Moment,
) -> Filing {
  answers =
    assigned.script.checklist.map(item => Answer { question: item.question, verdict: :unsure })
  Filing.of_report(db, key, assigned, Report { answers, note: "", sent_at: now })
}
