fn totals_of(scenario: Scenario, seed: Int, faulty_ticks: Ticks) -> Totals {
  var totals = Totals {}
  run(Plan { scenario, seed, faulty_ticks }, edit totals, _ => {})
  totals
}

test "with no faults, a handover takes one grant and one acknowledgment" {
  expect totals_of(:calm, 1, 0) == Totals { handovers: 1, sent: 2, longest_recovery: 5 }
  expect totals_of(:calm, 1, 95) == Totals { handovers: 11, sent: 22, longest_recovery: 10 }
}

test "the handover that a blackout held up finishes when it ends" {
  expect totals_of(:blackout, 1, 100)
    == Totals { handovers: 1, sent: 27, lost: 25, longest_recovery: 5 }
}

test "every run satisfies the referee, and recovers" (scenario: Scenario, seed: Int, ticks: u8) {
  totals = totals_of(scenario, seed, ticks)
  expect totals.handovers >= 1 and totals.longest_recovery <= 13
}

test "a storm brings a restarted controller a grant that it has used and given away" {
  var totals = Totals {}, restarted_after = 0, cases = 0
  run(Plan { scenario: :storm, seed: 1, faulty_ticks: 2000 }, edit totals, seen => {
    if seen.entry is :at(:lower, :started(saved)) and not saved.holds() {
      restarted_after = saved.number
    }

    if seen.entry is :at(:lower, :received(:grant(number))) and number < restarted_after {
      cases += 1
    }
  })

  expect cases > 0 and totals.old_grants >= cases
}

test "a breach is reported with its seed and tick" {
  var observer = Observer { seed: 7 }, totals = Totals {}
  expect observer.read(
    [:tick, :tick, :at(:lower, :moved(1))],
    edit totals,
    _ => {},
  ) fails RuleBroken { seed: 7, tick: 2, breach: :moved_without_authority }
}
