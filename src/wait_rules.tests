// These tests break each rule about waiting on purpose, and try the fair change beside it.
import ./rows/visit { Reason }
import ./rule_samples { broken_by, broken_from, sample_state, visit_that_is }

fn handed_back(reason: Reason, ago: Duration) -> Visit {
  Visit { ..visit_that_is(:handed_back(reason)), changed_at: Moment.epoch() - ago }
}

fn broken_by_sending_daudi(before: State) -> Text? {
  broken_from(before, "daudi", db => db.visits.insert(("neema", "daudi"), visit_that_is(:open)))
}

test "a hand-back is saved with the time that it was made" {
  misdated = handed_back(:closed, each(1ms, -1ms))
  expect broken_by("brian", db => db.visits.put(("baraka", "brian"), misdated))
    == "a hand-back is saved with the time that it was made"
}

test "nobody is given a resting kiosk" {
  for reason in Reason.all {
    // The first is from before the clock was set back.
    for ago in [-1h, 0s, 24h - 1ms, 24h] {
      var before = sample_state()
      before.visits.insert(("neema", "amina"), handed_back(reason, ago))
      broken = broken_by_sending_daudi(before)
      expect if reason is :closed | :not_found and ago < 24h {
        broken == "nobody is given a resting kiosk"
      } else {
        broken is none
      }
    }
  }
}

test "a tester who has made three hand-backs in 24 hours gets no assignment" {
  var before = sample_state()
  for kiosk_id in ["a", "b"] {
    before.visits.insert((kiosk_id, "daudi"), handed_back(:closed, 1h))
  }

  before.visits.insert(("c", "daudi"), handed_back(:too_far, 24h))
  before.visits.insert(("d", "daudi"), visit_that_is(each(:ran_out, :called_off)))
  before.visits.insert(("e", "amina"), handed_back(:too_far, 1h))
  expect broken_by_sending_daudi(before) is none

  for reason in Reason.all {
    before.visits.put(("e", "daudi"), handed_back(reason, 24h - 1ms))
    expect broken_by_sending_daudi(before)
      == "a tester who has made three hand-backs in 24 hours gets no assignment"
  }
}

// An earlier build let a tester have three behind them, and an assignment too.
test "no rule refuses a hand-back for the number before it" {
  var before = sample_state()
  for id in ["a", "b", "c"] {
    before.visits.insert((id, "brian"), handed_back(:too_far, 1h))
  }

  fourth = handed_back(:too_far, 0s)
  expect broken_from(before, "brian", db => db.visits.put(("baraka", "brian"), fourth)) is none
}
