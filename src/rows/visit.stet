// An assignment and what became of it, as it's saved.
import server/store
import /share/limits { days_to_report }
import ./errand { Script }

// A kiosk's id and then a tester's. A table has one row for each key, so there's nowhere to save a
// second visit by the same tester.
pub type VisitKey = (Text, Text)

// Why a tester handed an assignment back.
pub table Reason | label: Str {
  closed         | "The kiosk was closed"
  not_found      | "I couldn't find it"
  recognised     | "They know me there"
  impossible     | "The errand couldn't be done there"
  too_far        | "I can't get there in time"
}

pub type Status = open | reported | handed_back(Reason) | ran_out | called_off

pub data Visit {
  errand_id: Text,
  script: Script,  // as it was when it was handed out
  due: Moment,
  status: Status,
  changed_at: Moment,           // when it got that status
  has_extra_day: Bool = false,  // If so, `due` includes it.
}

pub const extra_day = 24h

// `changed_at` can't tell this, once a visit has run out and carried on.
pub fn Visit.handed_out_at(self) -> Moment {
  @due - (24h * days_to_report + if @has_extra_day { extra_day } else { 0h })
}

pub data VisitIndexes {
  tester: store.Index<Text>,
  errand: store.Index<Text>,
  open_at_kiosk: store.Index<Text>,
  open_for_tester: store.Index<Text>,
  checked: store.Index<(Text, Moment)>,     // a kiosk's id, and when it was reported on
  found_shut: store.Index<(Text, Moment)>,  // the same, for a hand-back as closed or not found
  ended: store.Index<Moment>,
  deadline: store.Due,
}

pub VisitIndexes is store.Indexes<VisitKey, Visit> {
  fn add_keys(edit self, key: VisitKey, visit: Visit) {
    (kiosk_id, tester_id) = key
    @tester.add(tester_id)
    @errand.add(visit.errand_id)
    if visit.status is :reported { @checked.add((kiosk_id, visit.changed_at)) }
    if visit.status is :handed_back(:closed | :not_found) {
      @found_shut.add((kiosk_id, visit.changed_at))
    }

    if visit.status is :open {
      @open_at_kiosk.add(kiosk_id)
      @open_for_tester.add(tester_id)
      @deadline.add(visit.due)
    } else {
      @ended.add(visit.changed_at)
    }
  }
}

pub type Visits = store.Table<VisitKey, Visit, store.InMemory, VisitIndexes>
