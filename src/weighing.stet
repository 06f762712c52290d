// What a report does to its kiosk's problems. It takes the known ones a step further, by
// second_tries.stet or follow_ups.stet, and raises one for each other failure.
import server/private_rows { Private, Reader }
import ./filing { Filing }
import ./follow_ups
import ./rows/problem { coordinators, Problem, ProblemKey, Problems }
import ./rows/report { Answer }
import ./rows/visit { Visits }
import ./second_tries

// This runs in a tester's call, and reads what others have found. So it returns nothing, and can't
// fail.
pub fn weigh(edit problems: Problems, visits: Visits, filing: Filing) fails nothing {
  claim follows_from(visits, filing, old problems, problems, private_rows.read_as(coordinators))
  claim covers(filing, filing.sent.answers, problems, private_rows.read_as(coordinators))
  claim has_no_new_twins(old problems, problems, private_rows.read_as(coordinators))

  reader = private_rows.read_as(coordinators)
  answer_known_problems(edit problems, visits, reader, filing)
  raise_new_problems(edit problems, reader, filing)
}

fn answer_known_problems(edit problems: Problems, visits: Visits, reader: Reader, filing: Filing) {
  claim every key: ProblemKey {
    is_answered(visits, filing, key, (old problems).row(key), problems.row(key), reader)
  }

  Filing { kiosk_id, tester_id, errand_id, sent, .. } = filing
  keys = problems.all().under(kiosk_id).keys()
  for done, key in keys {
    invariant every other: ProblemKey {
      if keys[..done].has(other) {
        is_answered(visits, filing, other, (old problems).row(other), problems.row(other), reader)
      } else {
        identical(problems.row(other), (old problems).row(other))
      }
    }

    stored = problems.get(key) else continue
    known = stored.read(reader) else continue
    if known.is_live() and known.errand_id == errand_id and key.1 != tester_id {
      problems.put(key, Private(reader.owner, second_tries.answered(visits, filing, known)))
    } else if known.stage() is :follow_up and follow_ups.counts_for(visits, filing, known) {
      problems.put(key, Private(reader.owner, follow_ups.followed_up(known, tester_id, sent)))
    }
  }
}

fn raise_new_problems(edit problems: Problems, reader: Reader, filing: Filing) {
  claim has_only_raised(filing, old problems, problems, reader)
  claim covers(filing, filing.sent.answers, problems, reader)
  claim has_no_new_twins(old problems, problems, reader)

  Filing { kiosk_id, tester_id, errand_id, sent, .. } = filing
  var live = live_questions(problems, reader, kiosk_id, errand_id)
  for place, answer in sent.answers {
    invariant has_only_raised(filing, old problems, problems, reader)
    invariant covers(filing, sent.answers[..place], problems, reader)
    invariant has_no_new_twins(old problems, problems, reader)
    invariant every question in live { has_live(problems, reader, kiosk_id, errand_id, question) }
    invariant lists_all_live(live, problems, reader, kiosk_id, errand_id)

    if answer.verdict is :no and not live.has(answer.question) {
      raised = Problem {
        errand_id,
        question: answer.question,
        finding: :suspected,
        later_testers: [],
        changed_at: sent.sent_at,
        already_sent: filing.already_sent,
      }

      problems.insert((kiosk_id, tester_id, place), Private(reader.owner, raised))
      live.push(answer.question)
    }
  }
}

fn live_questions(problems: Problems, reader: Reader, kiosk_id: Str, errand_id: Str) -> List<Text> {
  claim every question in result { has_live(problems, reader, kiosk_id, errand_id, question) }
  claim lists_all_live(result, problems, reader, kiosk_id, errand_id)

  problems.all().under(kiosk_id).values().filter_map(stored => {
    known = try stored.read(reader)
    if known.is_live() and known.errand_id == errand_id { some(copy known.question) } else { none }
  })
}

// ## What becomes of each row
// The proofs of the rules about problems rest on these.

spec fn follows_from(
  visits: Visits,
  filing: Filing,
  before: Problems,
  after: Problems,
  reader: Reader,
) -> Bool {
  every key: ProblemKey {
    is_answered(visits, filing, key, before.row(key), after.row(key), reader)
      or is_raised(filing, key, before.row(key), after.row(key), reader)
  }
}

spec fn has_only_raised(filing: Filing, before: Problems, after: Problems, reader: Reader) -> Bool {
  every key: ProblemKey {
    identical(before.row(key), after.row(key))
      or is_raised(filing, key, before.row(key), after.row(key), reader)
  }
}

// Each of these answers that fails its item has a live problem.
spec fn covers(filing: Filing, answers: [Answer], problems: Problems, reader: Reader) -> Bool {
  every answer in answers {
    if answer.verdict is :no {
      has_live(problems, reader, filing.kiosk_id, filing.errand_id, answer.question)
    }
  }
}

spec fn has_live(
  problems: Problems,
  reader: Reader,
  kiosk_id: Str,
  errand_id: Str,
  question: Str,
) -> Bool {
  any key: ProblemKey {
    key.0 == kiosk_id
      and problems.row(key) is some(stored)
      and stored.read(reader) is some(known)
      and known.is_live()
      and known.errand_id == errand_id
      and known.question == question
  }
}

spec fn lists_all_live(
  questions: [Text],
  problems: Problems,
  reader: Reader,
  kiosk_id: Str,
  errand_id: Str,
) -> Bool {
  every key: ProblemKey {
    if key.0 == kiosk_id
        and problems.row(key) is some(stored)
        and stored.read(reader) is some(known)
        and known.is_live()
        and known.errand_id == errand_id {
      questions.has(known.question)
    }
  }
}

// No new problem has the item of another that's live at its kiosk.
spec fn has_no_new_twins(before: Problems, after: Problems, reader: Reader) -> Bool {
  every key: ProblemKey, other: ProblemKey {
    if before.row(key) is none
        and other != key
        and other.0 == key.0
        and after.row(key) is some(new_row)
        and new_row.read(reader) is some(raised)
        and after.row(other) is some(stored)
        and stored.read(reader) is some(known)
        and known.is_live() {
      known.errand_id != raised.errand_id or known.question != raised.question
    }
  }
}

type Row = Private<Problem>

spec fn is_raised(
  filing: Filing,
  key: ProblemKey,
  before: Row?,
  after: Row?,
  reader: Reader,
) -> Bool {
  before is none
    and after is some(stored)
    and stored.read(reader) is some(now)
    and key.0 == filing.kiosk_id
    and key.1 == filing.tester_id
    and now.errand_id == filing.errand_id
    and now.finding is :suspected
    and now.later_testers.is_empty()
    and now.unsettled_testers.is_empty()
    and now.resolution is none
    and now.already_sent == filing.already_sent
    and filing.sent.says(now.question, :no)
}

spec fn is_answered(
  visits: Visits,
  filing: Filing,
  key: ProblemKey,
  before: Row?,
  after: Row?,
  reader: Reader,
) -> Bool {
  if before is some(old_row)
      and old_row.read(reader) is some(was)
      and key.0 == filing.kiosk_id
      and key.1 != filing.tester_id
      and was.errand_id == filing.errand_id
      and was.is_live() {
    after is some(new_row)
      and new_row.read(reader) is some(now)
      and second_tries.is_next_step(visits, filing, was, now)
  } else if before is some(old_row)
      and old_row.read(reader) is some(was)
      and key.0 == filing.kiosk_id
      and was.stage() is :follow_up
      and follow_ups.counts_for(visits, filing, was) {
    after is some(new_row)
      and new_row.read(reader) is some(now)
      and follow_ups.is_next_step(filing.tester_id, filing.sent, was, now)
  } else {
    identical(before, after)
  }
}
