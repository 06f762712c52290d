// A tester reports on their assignment.
import calls
import server/backend { Tx }
import server/private_rows { Private }
import ./access
import ./ending
import ./rows/errand { Script }
import ./rows/report { Answer, Note, Report, Verdict }
import ./second_tries { Filing }
import ./state { State }

// `verdicts` are in the checklist's order.
export mutation send(
  edit db: State,
  edit tx: Tx,
  kiosk_id: Text,
  verdicts: List<Verdict>,
  note: Note,
) {
  assigned = access.visit_to_finish(db, tx, kiosk_id)
  filled = fill_in(assigned.script, verdicts, note, tx.now)
  key = (kiosk_id, tx.user_id)
  db.reports.insert(key, Private(tx.user_id, filled))
  ending.end_visit(edit db, key, :reported, tx.now)
  second_tries.weigh(edit db.problems, Filing {
    kiosk_id,
    tester_id: tx.user_id,
    errand_id: assigned.errand_id,
    sent: filled,
  })
}

fn fill_in(script: Script, verdicts: [Verdict], note: Note, sent_at: Moment) -> Report {
  if verdicts.size != script.checklist.size { fail calls.invalid("Answer every question.") }

  // Such a report would send the kiosk to the back of the line with nothing checked.
  if verdicts.all(verdict => verdict is :unsure) {
    fail calls.invalid("If you couldn't check anything, hand the assignment back instead.")
  }

  if verdicts.has(:no) and note.is_blank() {
    fail calls.invalid("You answered no, so say what happened.", field: "note")
  }

  answers = List.filled_by(verdicts.size, i => Answer {
    question: script.checklist[i].question,
    verdict: verdicts[i],
  })

  Report { answers, note, sent_at }
}
