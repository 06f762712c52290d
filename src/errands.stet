// The errands that coordinators write.
import calls { Edit }
import unicode
import server/backend { Now, Staff, Tx, User }
import ../share/limits { days_in_tally }
import ./access
import ./rows/errand { Errand, Script }
import ./state { State }

// `answered` leaves out the testers who couldn't tell.
pub data Tally { failed: Int = 0, answered: Int = 0 }

// `tallies` has one for each item of the checklist.
pub data ListedErrand { key id: Text, script: Script, is_in_use: Bool, tallies: List<Tally> }

export query list(staff: Staff, db: State, now: Now) -> List<ListedErrand> {
  recent = tallies_since(db, staff, now - 24h * days_in_tally)
  access.errands(db, staff).map(((id, saved)) => ListedErrand {
    id,
    script: saved.script,
    is_in_use: saved.is_in_use,
    tallies: saved.script.checklist.map(item => recent.get((id, item.question)) else Tally {}),
  })
}

// By errand id and question.
fn tallies_since(db: State, staff: Staff, since: Moment) -> Map<(Text, Text), Tally> {
  var tallies = Map<(Text, Text), Tally>()
  for (key, visit) in access.visits_ended_since(db, staff, since) {
    sent = access.report_of(db, User.of_staff(staff), key) else continue
    for answer in sent.answers {
      edit tally = tallies.get_or_insert((visit.errand_id, answer.question), Tally {})
      if answer.verdict is not :unsure { tally.answered += 1 }
      if answer.verdict is :no { tally.failed += 1 }
    }
  }

  tallies
}

export query script_of(staff: Staff, db: State, id: Text) -> Script {
  access.errand_with_id(db, staff, id).script
}

export mutation add(_: Staff, edit db: State, edit tx: Tx, script: Script) -> Text {
  check_items_differ(script)
  id = tx.new_id()
  db.errands.insert(id, Errand { script, is_in_use: true })
  id
}

export mutation update(staff: Staff, edit db: State, id: Text, change: Edit<Script>) -> Script {
  saved = access.errand_with_id(db, staff, id)
  script = change.over(saved.script)
  check_items_differ(script)
  db.errands.put(id, Errand { ..saved, script })
  script
}

export mutation set_in_use(staff: Staff, edit db: State, id: Text, is_in_use: Bool) {
  saved = access.errand_with_id(db, staff, id)
  db.errands.put(id, Errand { ..saved, is_in_use })
}

fn check_items_differ(script: Script) {
  for at, item in script.checklist {
    wording = unicode.name_key(item.question)
    if script.checklist[..at].any(
      other => other.id == item.id or unicode.name_key(other.question) == wording
    ) {
      fail calls.invalid("That's already on the checklist.", field: "checklist[{at}].question")
    }
  }
}
