// What a report does to its kiosk's problems.
import server/private_rows { Private, Reader }
import ./rows/problem { coordinators, Problem, ProblemKey, Problems }
import ./rows/report { Report }

// A report, with the visit that it's about.
pub data Filing { kiosk_id: Text, tester_id: Text, errand_id: Text, sent: Report }

// This runs in a tester's call, and reads what others have found. So it returns nothing, and can't
// fail.
pub fn weigh(edit problems: Problems, filing: Filing) fails nothing {
  claim follows_from(filing, old problems, problems, private_rows.read_as(coordinators))

  reader = private_rows.read_as(coordinators)
  answer_live_problems(edit problems, reader, filing)
  raise_new_problems(edit problems, reader, filing)
}

fn answer_live_problems(edit problems: Problems, reader: Reader, filing: Filing) {
  claim follows_from(filing, old problems, problems, reader)

  Filing { kiosk_id, tester_id, errand_id, sent } = filing
  for key in problems.all().under(kiosk_id).keys() {
    invariant follows_from(filing, old problems, problems, reader)

    stored = problems.get(key) else continue
    known = stored.read(reader) else continue
    if known.is_live() and known.errand_id == errand_id and key.1 != tester_id {
      problems.put(key, Private(reader.owner, answered(known, tester_id, sent)))
    }
  }
}

// Returns a live problem as it stands after another tester's report on its errand.
fn answered(known: Problem, tester_id: Str, sent: Report) -> Problem {
  has_failed = sent.says(known.question, :no)
  has_passed = sent.says(known.question, :yes)
  var next = copy known
  match known.finding {
    :suspected if has_failed => next.finding = :confirmed(tester_id)
    :suspected if has_passed => next.finding = :not_repeated(tester_id)
    :confirmed(_) if has_failed => next.later_testers.push(tester_id)
    else => {}
  }

  if next.finding != known.finding { next.changed_at = sent.sent_at }
  next
}

fn raise_new_problems(edit problems: Problems, reader: Reader, filing: Filing) {
  claim follows_from(filing, old problems, problems, reader)

  Filing { kiosk_id, tester_id, errand_id, sent } = filing
  live = live_questions(problems, reader, kiosk_id, errand_id)
  for place, answer in sent.answers {
    invariant follows_from(filing, old problems, problems, reader)

    if answer.verdict is :no and not live.has(answer.question) {
      raised = Problem {
        errand_id,
        question: answer.question,
        finding: :suspected,
        later_testers: [],
        changed_at: sent.sent_at,
      }

      problems.insert((kiosk_id, tester_id, place), Private(reader.owner, raised))
    }
  }
}

fn live_questions(problems: Problems, reader: Reader, kiosk_id: Str, errand_id: Str) -> List<Text> {
  problems.all().under(kiosk_id).values().filter_map(stored => {
    known = try stored.read(reader)
    if known.is_live() and known.errand_id == errand_id { some(copy known.question) } else { none }
  })
}

// Every problem that has been raised or confirmed since `before` is one that this report fails. The
// proof that each problem has its evidence rests on this.
spec fn follows_from(filing: Filing, before: Problems, after: Problems, reader: Reader) -> Bool {
  every key: ProblemKey {
    if not identical(before.row(key), after.row(key)) {
      after.row(key) is some(new_row)
        and new_row.read(reader) is some(now)
        and key.0 == filing.kiosk_id
        and now.errand_id == filing.errand_id
        and match before.row(key) {
          none => may_raise(filing, key, now)
          some(old_row) => old_row.read(reader) is some(was) and may_edit(filing, key, was, now)
        }
    }
  }
}

spec fn may_raise(filing: Filing, key: ProblemKey, now: Problem) -> Bool {
  key.1 == filing.tester_id
    and now.finding is not :confirmed(_)
    and filing.sent.says(now.question, :no)
}

spec fn may_edit(filing: Filing, key: ProblemKey, was: Problem, now: Problem) -> Bool {
  was.errand_id == now.errand_id
    and was.question == now.question
    and if now.finding is :confirmed(second) and now.finding != was.finding {
      second == filing.tester_id and second != key.1 and filing.sent.says(now.question, :no)
    }
}
