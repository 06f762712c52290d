// A tester reports on their assignment.
import calls
import server/backend { Tx }
import server/private_rows { Private }
import ./access
import ./ending
import ./filing { Filing }
import ./follow_up_rules
import ./problem_rules { has_evidence }
import ./report_rules
import ./rows/errand { Script }
import ./rows/problem { ProblemKey }
import ./rows/report { Answer, Note, Report, Verdict }
import ./state { State }
import ./weighing

// `verdicts` are in the checklist's order.
export mutation send(
  edit db: State,
  edit tx: Tx,
  kiosk_id: Text,
  verdicts: List<Verdict>,
  note: Note,
) {
  assigned = access.visit_to_finish(db, tx, kiosk_id)
  filled = fill_in(assigned.script, verdicts, note, tx.now)
  key = (kiosk_id, tx.user_id)
  db.reports.insert(key, Private(tx.user_id, filled))
  ending.end_visit(edit db, key, :reported, tx.now)
  filed = Filing.of_report(db, key, assigned, filled)
  weighing.weigh(edit db.problems, db.visits, filed)

  // A new problem has its evidence, and an older one keeps it.
  prove every at: ProblemKey {
    if (old db).problems.row(at) is none and db.problems.row(at) is some(raised) {
      has_evidence(db, at, raised)
    }
  }

  prove every at: ProblemKey {
    if (old db).problems.row(at) is some(was) and db.problems.row(at) is some(now) {
      has_evidence(db, at, now) or not has_evidence(db, at, was)
    }
  }

  prove problem_rules.each_has_evidence(old db, db)

  // This visit counts for each follow-up that it should.
  prove every at: ProblemKey {
    if at.0 == key.0 { follow_up_rules.has_counted(old db, db, key, at) }
  }
}

fn fill_in(script: Script, verdicts: [Verdict], note: Note, sent_at: Moment) -> Report {
  claim if succeeds {
    result.answers.map(it => it.verdict) == verdicts
      and result.answers.map(it => it.question) == script.checklist.map(it => Text(it.question))
      and result.sent_at == sent_at
  }

  if verdicts.size != script.checklist.size { fail calls.invalid("Answer every question.") }

  // Such a report would send the kiosk to the back of the line with nothing checked.
  if verdicts.all(verdict => verdict is :unsure) {
    fail calls.invalid("If you couldn't check anything, hand the assignment back instead.")
  }

  if verdicts.has(:no) and note.is_blank() {
    fail calls.invalid("You answered no, so say what happened.", field: "note")
  }

  answers = List.filled_by(verdicts.size, i => Answer {
    question: script.checklist[i].question,
    verdict: verdicts[i],
  })

  Report { answers, note, sent_at }
}

// The rules go by the saved report, so it has to have the verdicts that were sent. Nothing calls
// this. With the claim on `send` itself, the rules' proofs would know less about its edits.
pub fn send_saves_the_verdicts(
  edit db: State,
  edit tx: Tx,
  kiosk_id: Text,
  verdicts: List<Verdict>,
  note: Note,
) {
  claim if succeeds {
    report_rules.has_verdicts(db, (kiosk_id, (old tx).user_id), verdicts)
  }

  send(edit db, edit tx, kiosk_id, verdicts, note)
}
