// The coordinators' list of kiosks. A kiosk is never deleted, since the app has to remember who has
// been there.
import calls { Edit, Seen }
import server/backend { Now, Staff, Tx }
import ./access
import ./coverage { ListedKiosk }
import ./ending
import ./kiosk_rules
import ./pasted_kiosks { PastedRows }
import ./rows/kiosk { AgentNumber, Kiosk, KioskDetails, padded }
import ./state { database, State }

// This and `one` read the accounts too, so they can't take `db`.
export query list(staff: Staff, now: Now) -> List<ListedKiosk> {
  db = database.state()
  testers = coverage.roster(db)
  access.kiosks(db, staff)
    .map(((id, saved)) => coverage.of_kiosk(db, staff, testers, id, saved, now))
}

export query one(staff: Staff, now: Now, id: Text) -> ListedKiosk {
  db = database.state()
  coverage.of_kiosk(db, staff, coverage.roster(db), id, access.kiosk_with_id(db, staff, id), now)
}

export mutation add(
  _: Staff,
  edit db: State,
  edit tx: Tx,
  details: KioskDetails,
  owner_agreed: Bool,
) -> Text {
  claim owner_agreed or fails

  check_agreed(owner_agreed)
  id = tx.new_id()
  check_number_is_free(db, id, details)
  db.kiosks.insert(id, Kiosk { details: details.on_one_line(), is_in_rotation: true })
  id
}

// Returns how many were added.
export mutation add_many(
  _: Staff,
  edit db: State,
  edit tx: Tx,
  rows: PastedRows,
  owner_agreed: Bool,
) -> Int {
  claim owner_agreed or fails

  check_agreed(owner_agreed)
  pasted = pasted_kiosks.read(rows).map(details => details.on_one_line())
  for details in pasted {
    invariant every id: Text {
      identical(db.kiosks.row(id), (old db).kiosks.row(id))
        or ((old db).kiosks.row(id) is none
          and db.kiosks.row(id) is some(added)
          and added.is_in_rotation
          and kiosk_rules.is_free_for(db, id, added.details.agent_number))
    }

    new_id = tx.new_id()
    if other_with_number(db, new_id, details.agent_number) is some(other) {
      fail calls.invalid(
        "{details.name} has the same number as {other.name}, so none were added.",
        field: "rows",
      )
    }

    db.kiosks.insert(new_id, Kiosk { details, is_in_rotation: true })
  }

  pasted.size
}

// A new owner hasn't agreed to anything, so naming one takes the kiosk out until it's put back.
export mutation update(
  staff: Staff,
  edit db: State,
  edit tx: Tx,
  id: Text,
  change: Edit<KioskDetails>,
) -> KioskDetails {
  saved = access.kiosk_with_id(db, staff, id)
  details = change.over(saved.details).on_one_line()

  // A pair that was saved with the same number can still be edited in other ways.
  if details.agent_number != saved.details.agent_number { check_number_is_free(db, id, details) }
  if details.owner == saved.details.owner {
    db.kiosks.put(id, Kiosk { ..saved, details })
  } else {
    stop_visits(edit db, id, details, tx.now)
  }

  details
}

// For a kiosk that has shut, or whose owner no longer agrees to visits.
export mutation take_out(staff: Staff, edit db: State, edit tx: Tx, id: Text) {
  saved = access.kiosk_with_id(db, staff, id)
  stop_visits(edit db, id, saved.details, tx.now)
}

// The coordinator vouches for the owner whom they saw named, so this refuses if that has changed.
export mutation put_back(staff: Staff, edit db: State, id: Text, seen: Seen<KioskDetails>) {
  saved = access.kiosk_with_id(db, staff, id)
  seen.check_unchanged(saved.details)
  db.kiosks.put(id, Kiosk { ..saved, is_in_rotation: true })
}

fn stop_visits(edit db: State, id: Str, details: KioskDetails, now: Moment) {
  ending.call_off_at_kiosk(edit db, id, now)
  db.kiosks.put(id, Kiosk { details, is_in_rotation: false })
}

fn check_agreed(owner_agreed: Bool) {
  if not owner_agreed {
    fail calls.invalid(
      "A kiosk can only be added once its owner has agreed.",
      field: "owner_agreed",
    )
  }
}

fn check_number_is_free(db: State, id: Str, details: KioskDetails) {
  if other_with_number(db, id, details.agent_number) is some(other) {
    fail calls.invalid("{other.name} already has that number.", field: "agent_number")
  }
}

fn other_with_number(db: State, id: Str, number: AgentNumber) -> KioskDetails? {
  claim (result is none) == kiosk_rules.is_free_for(db, id, number)

  holders = db.kiosks.all_with_key(it => it.padded_number, padded(number)).keys()
  db.kiosk_details(try holders.first_where(holder => holder != id))
}
