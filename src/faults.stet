// Chooses faults from a seed.
import random
import ./controller { Message }
import ./fault_source { Fate, FaultSource }
import ./station { CrashPoint, Station }

// Each column is a chance, in percent. The first three are for a packet that's about to arrive,
// `crash` is for each tick or message that a controller takes, `restart` is for each tick that it's
// down, and `jam` is for each tick of a gate.
pub table Scenario | lose: Int | delay: Int | repeat: Int | crash: Int | restart: Int | jam: Int {
  calm             | 0         | 0          | 0           | 0          | 100          | 0
  lossy            | 50        | 0          | 0           | 0          | 100          | 0
  slow             | 0         | 60         | 0           | 0          | 100          | 0
  echoes           | 0         | 0          | 70          | 0          | 100          | 0
  crashes          | 0         | 0          | 0           | 10         | 30           | 0
  jams             | 0         | 0          | 0           | 0          | 100          | 70
  blackout         | 100       | 0          | 0           | 0          | 100          | 0
  storm            | 20        | 25         | 50          | 5          | 30           | 20
}

const longest_delay = 40  // In ticks. It's several turns, so that a copy can arrive long outdated.

// A seed draws from just these. Another would change the run that each seed gives.
const crash_points: List<CrashPoint> = [:before_save, :before_send, :before_drive]

pub type Faults { pub readonly scenario: Scenario, rng: random.Rng }
  claim every method { @scenario == old @scenario }

pub fn Faults.new(scenario: Scenario, seed: Int) -> Faults {
  Faults { scenario, rng: random.new(seed) }
}

pub Faults is FaultSource {
  spec fn is_calm(self) -> Bool { @scenario == :calm }

  fn starts(edit self, _now: Int, _station: Station) -> Bool { @happens(@scenario.restart) }

  fn fate(edit self, now: Int, _station: Station, _message: Message) -> Fate {
    if @happens(@scenario.lose) { return :lose }
    if @happens(@scenario.delay) { return :delay(@later_than(now)) }
    again_at = if @happens(@scenario.repeat) { @later_than(now) } else { none }
    :arrive(again_at, @crash_point())
  }

  fn presses(edit self, _now: Int, _station: Station) -> Size { 0 }

  fn jams(edit self, _now: Int, _station: Station) -> Bool { @happens(@scenario.jam) }

  fn crash(edit self, _now: Int, _station: Station) -> CrashPoint? { @crash_point() }
}

fn Faults.happens(edit self, percent: Int) -> Bool {
  // Every run ends in calm, which leaves nothing to chance, so it's spared the draw.
  if @scenario == :calm { percent == 100 } else { @rng.below(100) < percent }
}

fn Faults.later_than(edit self, now: Int) -> Int { now + @rng.between(1, longest_delay) }

fn Faults.crash_point(edit self) -> CrashPoint? {
  if @happens(@scenario.crash) { @rng.choice(crash_points) } else { none }
}
