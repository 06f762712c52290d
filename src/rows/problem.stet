// A checklist item that has failed at a kiosk, as it's saved.
import server/private_rows { Private }
import server/store
import /share/limits { max_days_to_fix }

// The kiosk's id, the id of the tester who failed it first, and its place in their checklist.
pub type ProblemKey = (Text, Text, Int)

// The owner of every problem's row. No account has this id.
pub const coordinators: Text = "coordinators"

// After this many, a second try or a follow-up stops using up testers.
pub const max_unsettled_tries = 2

// What the second try found.
pub type Finding =
  | suspected
  | not_repeated(second_tester: Text)
  | confirmed(second_tester: Text)
  | not_settled

pub type Remedy = Text
  where not it.is_blank() and it.char_count() <= 500, "Say what was done, in up to 500 characters."

pub type DaysToFix = Int where 0 <= it <= max_days_to_fix, "Enter a whole number from 0 to 30."

pub table Outcome | label: Str {
  awaited         | "Awaiting follow-up"
  held            | "Fix held"
  failed          | "Failed follow-up"
  not_checked     | "Fix not checked"
}

// A new face's visit, to see that a fix held.
pub data FollowUp {
  resolved_at: Moment,
  due: Moment,
  // Whoever had the kiosk when it was resolved, or had run out there and so might carry on. The
  // times alone can't show that they were sent too early, since two changes may have the same time,
  // and the clock may be set back.
  already_sent: List<Text>,
  // The testers whose visits have counted, in order. Only the last can have passed or failed it.
  tried_by: List<Text> = [],
  outcome: Outcome = :awaited,
}

pub data Resolution {
  coordinator_id: Text,
  remedy: Remedy,
  follow_up: FollowUp? = none,  // none if it was resolved before there were follow-ups
}

pub data Problem {
  errand_id: Text,
  question: Text,
  finding: Finding,
  later_testers: List<Text>,  // who failed it after it was confirmed
  resolution: Resolution? = none,
  changed_at: Moment,  // when it reached its stage
  // On a second try, they couldn't tell, or found that the errand couldn't be done.
  unsettled_testers: List<Text> = [],
  // Whoever had run out at the kiosk when it first failed, and so might carry on. As for a
  // follow-up, the times alone can't show who came first. It's none if an earlier build raised it.
  already_sent: List<Text>? = none,
}

pub table Stage | label: Str {
  confirmed     | "Confirmed"
  suspected     | "Awaiting second try"
  follow_up     | "Awaiting follow-up"
  not_settled   | "Not settled"
  not_repeated  | "Not repeated"
  resolved      | "Resolved"
}

pub fn Problem.stage(self) -> Stage {
  match @finding {
    :suspected => :suspected
    :not_settled => :not_settled
    :not_repeated(_) => :not_repeated
    :confirmed(_) if @resolution is none => :confirmed
    :confirmed(_) => if @awaited_follow_up() is none { :resolved } else { :follow_up }
  }
}

// A problem that was resolved with no follow-up hasn't changed since.
pub fn Problem.resolved_at(self) -> Moment {
  require @resolution is not none

  @resolution?.follow_up?.resolved_at else @changed_at
}

pub fn Problem.awaited_follow_up(self) -> FollowUp? {
  planned = try @resolution?.follow_up
  if planned.outcome is :awaited { planned } else { none }
}

// While a problem is live, another failure of its item adds to it, and doesn't raise a new one.
pub fn Problem.is_live(self) -> Bool { @stage() is :suspected | :confirmed }

pub data ProblemIndexes {
  suspected_at_kiosk: store.Index<Text>,
  waiting_at_kiosk: store.Index<Text>,  // for a second try or a follow-up
  stage: store.Index<(Text, Moment)>,
}

pub ProblemIndexes is store.Indexes<ProblemKey, Private<Problem>> {
  fn add_keys(edit self, key: ProblemKey, stored: Private<Problem>) {
    saved = stored.read_for_index(@stage)
    @stage.add((saved.stage().name, saved.changed_at))
    if saved.finding is :suspected { @suspected_at_kiosk.add(key.0) }
    if saved.finding is :suspected or saved.awaited_follow_up() is not none {
      @waiting_at_kiosk.add(key.0)
    }
  }
}

pub type Problems = store.Table<ProblemKey, Private<Problem>, store.InMemory, ProblemIndexes>
