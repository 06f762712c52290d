// What the rules about kiosks in state.stet mean.
import ./rows/kiosk { AgentNumber, padded }
import ./state { State }

pub fn none_is_deleted(before: State, after: State) -> Bool {
  after.kiosks.all_changes(before.kiosks, (_, _, new_kiosk) => new_kiosk is not none)
}

pub fn each_new_owner_takes_it_out(before: State, after: State) -> Bool {
  after.kiosks.all_changes(before.kiosks, (_, old_kiosk, new_kiosk) => {
    was = old_kiosk else return true
    now = new_kiosk else return true
    now.details.owner == was.details.owner or not now.is_in_rotation
  })
}

// No kiosk but this one has the number.
pub spec fn is_free_for(db: State, id: Str, number: AgentNumber) -> Bool {
  every other: Text {
    if other != id and db.kiosks.row(other) is some(saved) {
      padded(saved.details.agent_number) != padded(number)
    }
  }
}

// This leaves a kiosk's number alone while it stays as it was, since an earlier build saved pairs
// that differ only in their zeros.
pub fn each_new_number_is_free(before: State, after: State) -> Bool {
  after.kiosks.all_changes(before.kiosks, (id, old_kiosk, new_kiosk) => {
    number = new_kiosk?.details.agent_number else return true
    old_kiosk?.details.agent_number == number or is_only_holder(after, id, number)
  })
}

fn is_only_holder(db: State, id: Str, number: AgentNumber) -> Bool {
  claim result == is_free_for(db, id, number)

  db.kiosks.all_with_key(it => it.padded_number, padded(number)).keys().all(holder => holder == id)
}

pub fn none_has_a_line_break(before: State, after: State) -> Bool {
  after.kiosks.all_changes(before.kiosks, (_, _, new_kiosk) => {
    details = new_kiosk?.details else return true
    not (has_line_break(details.name)
      or has_line_break(details.directions)
      or has_line_break(details.owner))
  })
}

fn has_line_break(text: Str) -> Bool { text.has('\n') or text.has('\r') }
