// A tester asks for an assignment, and may hand it back.
import calls
import zone
import server/backend { Now, Tx, User }
import ../share/counties { County }
import ../share/limits { days_to_report, hours_of_rest, max_hand_backs }
import ./access
import ./ending
import ./filing { Filing }
import ./role_rules
import ./rotation
import ./rotation_rules
import ./rows/errand { Script }
import ./rows/visit { Reason, Status, Visit }
import ./state { State }
import ./wait_rules
import ./waits
import ./weighing

// All that a tester is told about a kiosk.
pub data Assignment {
  key kiosk_id: Text,
  kiosk: Text,
  agent_number: Text,
  county: County,
  directions: Text,
  script: Script,
  due: Moment,
}

export query current(user: User, db: State) -> Assignment? {
  (kiosk_id, saved) = try access.own_open_visit(db, user)
  details = db.kiosk_details(kiosk_id)
  Assignment {
    kiosk_id,
    kiosk: details.name,
    agent_number: details.agent_number,
    county: details.county,
    directions: details.directions,
    script: saved.script,
    due: saved.due,
  }
}

// When a tester who has handed back too many may ask again. It's none if they needn't wait.
export query wait_ends(user: User, db: State, now: Now) -> Moment? {
  waits.tester_waits_until(db, user.id, now)
}

// The server doesn't know a phone's time zone. Kenya has only this one, all year round.
const kenyan_time = zone.Offset { seconds: 3 * 3_600, name: "EAT" }

export mutation request(edit db: State, edit tx: Tx) {
  // `State.rules` says which kiosk they get, and would be content if nobody got any.
  claim if role_rules.is_by_a_tester(old tx)
      and rotation_rules.has_work_for(old db, (old tx).user_id, (old tx).now) {
    succeeds
  }

  claim if succeeds { rotation_rules.has_assignment(db, (old tx).user_id) }
  claim if wait_rules.all_keep_to_three(old db, (old tx).now) {
    wait_rules.all_keep_to_three(db, (old tx).now)
  }

  access.check_is_tester(tx)
  if db.visits.count_by(it => it.open_for_tester, tx.user_id) > 0 {
    fail calls.invalid("You already have an assignment. Report on it or hand it back first.")
  }

  if waits.tester_waits_until(db, tx.user_id, tx.now) is some(end) {
    when = kenyan_time.format("%H:%M on %A", end)
    fail calls.invalid(
      "You've handed back {max_hand_backs} assignments in {hours_of_rest} hours. "
        + "Come back at {when}, Kenyan time."
    )
  }

  kiosk_id = rotation.next_kiosk(db, tx.user_id, tx.now)
    else fail calls.invalid("No kiosk that's new to you is free right now. Try again later.")
  (errand_id, script) = rotation.next_errand(db, kiosk_id, tx.now) else fail calls.invalid(
    "There's no errand to run yet. Try again once a coordinator has written one."
  )
  due = tx.now + 24h * days_to_report
  spec key = (kiosk_id, tx.user_id)
  db.visits.insert((kiosk_id, tx.user_id), Visit {
    errand_id,
    script,
    due,
    status: :open,
    changed_at: tx.now,
  })

  proof wait_rules.assigning_keeps_to_three(old db, db, key, tx.now)
}

export mutation hand_back(edit db: State, edit tx: Tx, kiosk_id: Text, reason: Reason) {
  assigned = access.visit_to_finish(db, tx, kiosk_id)
  key = (kiosk_id, tx.user_id)
  ending.end_visit(edit db, key, :handed_back(reason), tx.now)
  if reason is :impossible {
    filed = Filing.of_impossible_errand(db, key, assigned, tx.now)
    weighing.weigh(edit db.problems, db.visits, filed)
  }
}
