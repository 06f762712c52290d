// The errands that coordinators write.
import calls { Edit }
import unicode
import server/backend { Staff, Tx }
import ./access
import ./rows/errand { Errand, Script }
import ./state { State }

pub data ListedErrand { key id: Text, script: Script, is_in_use: Bool }

export query list(staff: Staff, db: State) -> List<ListedErrand> {
  access.errands(db, staff)
    .map(((id, saved)) => ListedErrand { id, script: saved.script, is_in_use: saved.is_in_use })
}

export query script_of(staff: Staff, db: State, id: Text) -> Script {
  access.errand_with_id(db, staff, id).script
}

export mutation add(_: Staff, edit db: State, edit tx: Tx, script: Script) -> Text {
  check_items_differ(script)
  id = tx.new_id()
  db.errands.insert(id, Errand { script, is_in_use: true })
  id
}

export mutation update(staff: Staff, edit db: State, id: Text, change: Edit<Script>) -> Script {
  saved = access.errand_with_id(db, staff, id)
  script = change.over(saved.script)
  check_items_differ(script)
  db.errands.put(id, Errand { ..saved, script })
  script
}

export mutation set_in_use(staff: Staff, edit db: State, id: Text, is_in_use: Bool) {
  saved = access.errand_with_id(db, staff, id)
  db.errands.put(id, Errand { ..saved, is_in_use })
}

fn check_items_differ(script: Script) {
  for at, item in script.checklist {
    wording = unicode.name_key(item.question)
    if script.checklist[..at].any(
      other => other.id == item.id or unicode.name_key(other.question) == wording
    ) {
      fail calls.invalid("That's already on the checklist.", field: "checklist[{at}].question")
    }
  }
}
