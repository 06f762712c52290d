// Runs of steps on which the server has to agree with plain_model.tests.
import server/scenarios
import ./main { play }
import ./model_driver { compare, Days, FieldStep, OfficeStep, Round }
import ./plain_model { Who, Wording }

type Rounds = List<Round> where 10 <= it.size <= 30
type FewRounds = List<Round> where it.size <= 5

// Every round that's written by hand is made by this.
fn rounds_of(steps: [(Who, FieldStep, OfficeStep?)]) -> List<Round> {
  steps.map(((who, in_the_field, in_the_office)) => Round { who, in_the_field, in_the_office })
}

const failing_both: FieldStep = :report(:no, false)

// ## Generated runs

test "assignments and problems agree with a plain model" (rounds: Rounds) with scenarios {
  set_time_limit(5m)
  play(() => _ = compare(rounds))
}

// ## Generated runs with an opening
// Few generated runs get as far as these cases while there are new faces left. So each test leads
// up to its case by hand, and generates the rest.

// Both items are confirmed at Baraka, and resolved.
test "follow-ups agree with the model" (days: Days, rounds: Rounds) with scenarios {
  set_time_limit(5m)
  opening = rounds_of([(:amina, failing_both, none), (:brian, failing_both, :resolve_all(days))])
  play(() => _ = compare(opening + rounds))
}

// The errand is edited or retired while both of its items wait for a second try or a follow-up.
test "second tries and follow-ups of a changed errand agree with the model" (
  wording: Wording,
  is_retired: Bool,
  is_fixed: Bool,
  afterwards: FewRounds,
) with scenarios {
  set_time_limit(5m)
  var opening = rounds_of([(:amina, failing_both, :reword(:fee, :swapped))])
  if is_fixed {
    opening += rounds_of([(:brian, failing_both, :resolve_all(0))])
  }

  opening += rounds_of([(:amina, :ask, :reword(:fee, wording))])
  if is_retired {
    opening += rounds_of([(:amina, :ask, :retire_or_bring_back(:fee))])
  }

  play(() => _ = compare(opening + afterwards))
}

// Three assignments run out, and a few things happen before each tester is offered the extra day.
test "extra days agree with the model" (meanwhile: FewRounds, afterwards: FewRounds)
    with scenarios {
  set_time_limit(5m)
  opening = rounds_of([
    (:amina, :ask, :reword(:fee, :swapped)),
    (:brian, :ask, :restart),
    (:chebet, :ask, :wait_37_hours),
    (:chebet, :ask, :wait_37_hours),
  ])
  giving = rounds_of([
    (:esther, :overcharged, :give_extra_days(:amina)),
    (:amina, :overcharged, :give_extra_days(:brian)),
    (:brian, :ask, :give_extra_days(:chebet)),
  ])

  play(() => _ = compare(opening + meanwhile + giving + afterwards))
}

// Amina runs out, Brian fails both items there, and Chebet may try them before Amina carries on.
test "a visit that carries on after a failure agrees with the model" (
  between: FieldStep?,
  late: FieldStep,
  next: FieldStep,
  afterwards: FewRounds,
) with scenarios {
  set_time_limit(5m)
  var opening = rounds_of([
    (:amina, :ask, :retire_or_bring_back(:deposit)),
    (:amina, :ask, :wait_37_hours),
    (:amina, :ask, :wait_37_hours),
    (:brian, failing_both, :limit(:chebet, :capital)),
  ])
  if between is some(step) { opening += rounds_of([(:chebet, step, :restart)]) }
  opening += rounds_of([
    (:brian, :ask, :give_extra_days(:amina)),
    (:amina, late, :limit(:daudi, :capital)),
    (:daudi, next, :restart),
  ])

  play(() => _ = compare(opening + afterwards))
}

// ## Runs that are all written by hand

test "a second try outlasts everything that can get in its way" with scenarios {
  rounds = rounds_of([
    (:amina, :overcharged, :reword(:fee, :swapped)),
    (:brian, :ask, :retire_or_bring_back(:fee)),
    (:brian, :ask, :wait_37_hours),
    (:brian, :ask, :wait_37_hours),
    (:chebet, :ask, each(:call_off(:baraka), :disable_and_enable(:chebet))),
    (:daudi, :ask, each(:take_out_or_put_back(:baraka), :sell(:baraka))),
    (:esther, :hand_back(:closed), :limit(:esther, :coast)),
    (:amina, :ask, :take_out_or_put_back(:baraka)),
    (:esther, :hand_back(:closed), :restart),
    (:esther, :ask, :limit(:esther, :capital)),
    (:esther, :overcharged, :resolve_all(0)),
  ])

  play(() => {
    model = compare(rounds)
    [issue] = model.issues else panic("not just one")
    expect issue.stage is :follow_up and issue.witnesses == ["amina", "esther"]
  })
}

// Chebet is sent before the follow-up is due, and finishes after it.
test "an early visit leaves a follow-up for the next testers, whatever it finds" with scenarios {
  (early, next): (FieldStep, FieldStep) = (
    each(:report(:yes, true), :overcharged, :hand_back(:impossible)),
    each(:report(:yes, true), :overcharged, :report(:unsure, true)),
  )
  rounds = rounds_of([
    (:amina, :overcharged, :take_out_or_put_back(:neema)),
    (:brian, :overcharged, :resolve_all(1)),
    (:amina, :ask, :limit(:chebet, :capital)),
    (:amina, :ask, :retire_or_bring_back(:deposit)),
    (:chebet, :ask, :wait_37_hours),
    (:chebet, early, :reword(:fee, :swapped)),
    (:daudi, next, :resolve_all(0)),
    (:esther, next, :restart),
  ])

  play(() => {
    model = compare(rounds)
    expect model.issues[0].stage is :resolved and model.issues[0].fix?.deciders.first() == "daudi"
  })
}
