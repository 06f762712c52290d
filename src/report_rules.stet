// What the rules about reports in state.stet mean. Each compares the State before a change with the
// one after it.
import server/private_rows
import server/saved_state { Tx }
import ./rows/report { Verdict }
import ./rows/visit { VisitKey }
import ./state { State }

pub fn none_is_changed(before: State, after: State) -> Bool {
  after.reports.all_old_rows(before.reports, _ => false)
}

pub fn each_is_by_its_tester(before: State, after: State, tx: Tx) -> Bool {
  after.reports.all_changes(before.reports, (key, _, new_report) => {
    key.1 == tx.user_id
      and new_report?.owner == tx.user_id
      and before.visits.get(key) is some(assigned)
      and assigned.status is :open
      and tx.now < assigned.due
  })
}

// This goes by when the assignment was handed out, which another rule keeps from changing.
pub fn none_is_overdue(before: State, after: State, tx: Tx) -> Bool {
  after.reports.all_changes(before.reports, (key, _, _) => {
    assigned = before.visits.get(key) else return false
    tx.now < assigned.handed_out_at() + if assigned.has_extra_day { 96h } else { 72h }
  })
}

// Problems know an item by its question, so an answer under other words would count for nothing.
pub fn each_answers_its_checklist(before: State, after: State) -> Bool {
  after.reports.all_changes(before.reports, (key, _, new_report) => {
    stored = new_report else return true
    sent = stored.read(private_rows.read_as(key.1)) else return false
    checklist = after.visits.get(key)?.script.checklist else return false
    sent.answers.map(it => it.question) == checklist.map(it => Text(it.question))
  })
}

pub spec fn has_verdicts(db: State, key: VisitKey, verdicts: [Verdict]) -> Bool {
  db.reports.row(key) is some(stored)
    and stored.read(private_rows.read_as(key.1)) is some(sent)
    and sent.answers.map(it => it.verdict) == verdicts
}

// The line of kiosks goes by the visits, and never opens a report. This ties the two together.
pub fn each_matches_its_visit(before: State, after: State) -> Bool {
  after.reports.all_changes(before.reports, (key, _, _) => still_matches(before, after, key))
    and after.visits.all_changes(before.visits, (key, _, _) => still_matches(before, after, key))
}

// The same for all the rows at once, which is how a proof knows it of those that a start finds.
pub fn all_match_their_visits(db: State) -> Bool {
  claim if result { db.is_valid() }

  for key in db.reports.all().keys() {
    if not matches_its_visit(db, key) { return false }
  }

  for key in db.visits.all().keys() {
    if not matches_its_visit(db, key) { return false }
  }

  true
}

// A proof starts from any rows at all, so this has to excuse a pair that never matched.
fn still_matches(before: State, after: State, key: VisitKey) -> Bool {
  matches_its_visit(after, key) or not matches_its_visit(before, key)
}

pub fn matches_its_visit(db: State, key: VisitKey) -> Bool {
  if db.visits.get(key) is some(saved) and saved.status is :reported {
    db.reports.get(key) is some(stored)
      and stored.read(private_rows.read_as(key.1))?.sent_at == saved.changed_at
  } else {
    not db.reports.has(key)
  }
}
