// What a report does to its kiosk's problems.
import server/private_rows { Private, Reader }
import ./rows/problem { coordinators, Problem, ProblemKey, Problems }
import ./rows/report { Answer, Report }
import ./rows/visit { VisitKey }

// This runs in a tester's call, and reads what others have found. So it returns nothing, and can't
// fail.
pub fn weigh(edit problems: Problems, key: VisitKey, errand_id: Str, sent: Report) fails nothing {
  reader = private_rows.read_as(coordinators)
  answer_live_problems(edit problems, reader, key, errand_id, sent)
  raise_new_problems(edit problems, reader, key, errand_id, sent)
}

fn answer_live_problems(
  edit problems: Problems,
  reader: Reader,
  key: VisitKey,
  errand_id: Str,
  sent: Report,
) {
  claim follows_from_report(old problems, problems, reader, key, errand_id, sent)

  (kiosk_id, tester_id) = key
  for problem_key in problems.all().under(kiosk_id).keys() {
    invariant follows_from_report(old problems, problems, reader, key, errand_id, sent)

    stored = problems.get(problem_key) else continue
    known = stored.read(reader) else continue
    if known.is_live() and known.errand_id == errand_id and problem_key.1 != tester_id {
      problems.put(problem_key, Private(reader.owner, answered(known, tester_id, sent)))
    }
  }
}

// Returns a live problem as it stands after another tester's report on its errand.
fn answered(known: Problem, tester_id: Str, sent: Report) -> Problem {
  has_failed = sent.says(known.question, :no)
  has_passed = sent.says(known.question, :yes)
  var next = copy known
  match known.finding {
    :suspected if has_failed => next.finding = :confirmed(tester_id)
    :suspected if has_passed => next.finding = :not_repeated(tester_id)
    :confirmed(_) if has_failed => next.later_testers.push(tester_id)
    else => {}
  }

  if next.finding != known.finding { next.changed_at = sent.sent_at }
  next
}

fn raise_new_problems(
  edit problems: Problems,
  reader: Reader,
  key: VisitKey,
  errand_id: Str,
  sent: Report,
) {
  claim follows_from_report(old problems, problems, reader, key, errand_id, sent)

  (kiosk_id, tester_id) = key
  live = live_questions(problems, reader, kiosk_id, errand_id)
  for place, answer in sent.answers {
    invariant follows_from_report(old problems, problems, reader, key, errand_id, sent)

    if answer.verdict is :no and not live.has(answer.question) {
      raised = Problem {
        errand_id,
        question: answer.question,
        finding: :suspected,
        later_testers: [],
        changed_at: sent.sent_at,
      }

      problems.insert((kiosk_id, tester_id, place), Private(reader.owner, raised))
    }
  }
}

fn live_questions(problems: Problems, reader: Reader, kiosk_id: Str, errand_id: Str) -> List<Text> {
  problems.all().under(kiosk_id).values().filter_map(stored => {
    known = try stored.read(reader)
    if known.is_live() and known.errand_id == errand_id { some(copy known.question) } else { none }
  })
}

// Every problem that has been raised or confirmed since `before` is one that this report fails. The
// proof that each problem has its evidence rests on this.
spec fn follows_from_report(
  before: Problems,
  after: Problems,
  reader: Reader,
  key: VisitKey,
  errand_id: Str,
  sent: Report,
) -> Bool {
  every at: ProblemKey {
    if not identical(before.row(at), after.row(at)) {
      after.row(at) is some(stored)
        and stored.read(reader) is some(now)
        and at.0 == key.0
        and now.errand_id == errand_id
        and match before.row(at) {
          none => at.1 == key.1 and now.finding is :suspected and sent.says(now.question, :no)
          some(row) => row.read(reader) is some(was)
            and was.errand_id == errand_id
            and was.question == now.question
            and if now.finding is :confirmed(second) and now.finding != was.finding {
              second == key.1 and second != at.1 and sent.says(now.question, :no)
            }
        }
    }
  }
}
