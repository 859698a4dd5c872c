import ./faults { Scenario }
import ./runs { script_of }
import ./simulation { Observation, Totals }

fn cues_of(plan: Plan) -> List<Cue> {
  var cues = List<Cue>()
  record(plan, cue => cues.push(cue))
  cues
}

data Outcome { seen: List<Observation> = [], totals: Totals = Totals {}, unmet: List<Int> = [] }

fn outcome_of_run(plan: Plan) -> Outcome {
  var seen = List<Observation>(), totals = Totals {}
  simulation.run(plan, edit totals, observation => seen.push(observation))
  Outcome { seen, totals }
}

fn outcome_of_play(ticks: Int, cues: [Cue]) -> Outcome {
  var seen = List<Observation>(), totals = Totals {}
  unmet =
    simulation.play(script_of(ticks, cues), edit totals, observation => seen.push(observation))
  Outcome { seen, totals, unmet }
}

test "playing a recording repeats its run" (scenario: Scenario, seed: Int, faulty_ticks: u8) {
  plan = Plan { scenario, seed, faulty_ticks }
  expect outcome_of_play(faulty_ticks, cues_of(plan)) == outcome_of_run(plan)
}

test "playing a long recording repeats its run" {
  plan = Plan { scenario: each(Scenario.all), seed: 1, faulty_ticks: 5000 }
  expect outcome_of_play(5000, cues_of(plan)) == outcome_of_run(plan)
}

test "a recording has no line that its run could do without" {
  plan = Plan {
    scenario: each(Scenario.storm, :echoes, :crashes, :jams),
    seed: 4,
    faulty_ticks: 200,
  }

  cues = cues_of(plan)
  whole = outcome_of_run(plan).seen
  for at in 0..cues.size {
    expect outcome_of_play(200, copy cues[..at] + cues[at + 1..]).seen != whole
  }
}

// Where a cue's fault comes among the events of its tick.
fn stage_of(cue: Cue) -> Int {
  match cue.fault {
    :start => Int(cue.side)
    :message(_, _) | :blockage(:cut, _) => 2
    :press => panic("a seed has no presses")
    :blockage(:jam, _) => 3 + 2 * Int(cue.side)
    :crash(_) => 4 + 2 * Int(cue.side)
  }
}

test "a recording is in the order that things happened" {
  cues = cues_of(Plan { scenario: :storm, seed: 1, faulty_ticks: 5000 })
  expect cues.map(cue => (cue.tick, stage_of(cue))).is_sorted()
  expect cues.any(cue => cue.fault is :message(_, :arrive(none, none)))
}

test "a pass is needed only for a later fault of the same message at the same side" {
  passes = Cue { tick: 7, side: :lower, fault: :message(:grant(1), pass) }
  loses = Cue { ..passes, fault: :message(:grant(1), :lose) }
  others = [
    passes,
    Cue { ..loses, side: :upper },
    Cue { ..loses, fault: :message(:ack(1), :lose) },
    Cue { ..loses, fault: :message(:grant(3), :lose) },
    Cue { ..loses, fault: :crash(:before_save) },
  ]
  expect not is_needed(passes, others)
  expect is_needed(passes, [passes, loses]) and is_needed(loses, [])
}
