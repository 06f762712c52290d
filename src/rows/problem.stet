// A checklist item that has failed at a kiosk, as it's saved.
import server/private_rows { Private }
import server/store

// The kiosk's id, the id of the tester who failed it first, and its place in their checklist.
pub type ProblemKey = (Text, Text, Int)

// The owner of every problem's row. No account has this id.
pub const coordinators: Text = "coordinators"

// What the second try found.
pub type Finding = suspected | not_repeated(second_tester: Text) | confirmed(second_tester: Text)

pub data Problem {
  errand_id: Text,
  question: Text,
  finding: Finding,
  later_testers: List<Text>,  // who failed it after it was confirmed
}

// While a problem is live, another failure of its item adds to it, and doesn't raise a new one.
pub fn Problem.is_live(self) -> Bool { @finding is not :not_repeated(_) }

pub data ProblemIndexes { suspected_at_kiosk: store.Index<Text> }

pub ProblemIndexes is store.Indexes<ProblemKey, Private<Problem>> {
  fn add_keys(edit self, key: ProblemKey, stored: Private<Problem>) {
    if stored.read_for_index(@suspected_at_kiosk).finding is :suspected {
      @suspected_at_kiosk.add(key.0)
    }
  }
}

pub type Problems = store.Table<ProblemKey, Private<Problem>, store.InMemory, ProblemIndexes>
