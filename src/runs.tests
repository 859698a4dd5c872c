// Helpers for tests that run whole ticks.
import ./fault_source { FaultSource }
import ./faults { Faults, Scenario }
import ./journal { Journal }
import ./lock { Lock }
import ./script { Cue, Script, parse }
import ./tick { run_tick }

// Runs a fresh lock for this many ticks, and shows it to `watch` after each.
pub fn watch_ticks(edit faults: any FaultSource, ticks: Int, watch: fn(Lock)) -> (Lock, Journal) {
  var lock = Lock.new(), journal = Journal()
  for now in 1..=ticks {
    run_tick(edit faults, edit lock, now, edit journal)
    watch(lock)
  }

  (lock, journal)
}

pub fn after_ticks(edit faults: any FaultSource, ticks: Int) -> (Lock, Journal) {
  watch_ticks(edit faults, ticks, _ => {})
}

pub fn history(scenario: Scenario, seed: Int, ticks: Int) -> (Lock, Journal) {
  var faults = Faults.new(scenario, seed)
  after_ticks(edit faults, ticks)
}

// Writes the cues out and reads them back, so the first is on line 2.
pub fn script_of(ticks: Int, cues: [Cue]) -> Script {
  parse("ticks {ticks}\n" + cues.map(cue => cue.line()).join("\n"))
}
