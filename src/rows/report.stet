// A tester's report, as it's saved.

// Only a no fails an item. A tester who couldn't tell neither fails it nor clears it.
pub table Verdict | label: Str {
  yes             | "Yes"
  no              | "No"
  unsure          | "Couldn't tell"
}

pub type Note = Text where it.char_count() <= 1_000, "Keep it to 1,000 characters."

pub data Answer { question: Text, verdict: Verdict }

pub data Report { answers: List<Answer>, note: Note, sent_at: Moment }

pub fn Report.says(self, question: Str, verdict: Verdict) -> Bool {
  @answers.has(Answer { question, verdict })
}
