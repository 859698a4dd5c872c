// Chooses faults from a seed. It acts only through Lock's methods, so it can't evade their claims.
import random
import ./journal { Journal }
import ./lock { Lock }
import ./sides { Side }
import ./station { CrashPoint }

// Each column is a chance, in percent. The first three are for a packet that's about to arrive,
// `crash` is for each tick or message that a controller takes, and `jam` is for each tick of a
// gate.
pub table Scenario | lose: Int | delay: Int | repeat: Int | crash: Int | jam: Int {
  calm             | 0         | 0          | 0           | 0          | 0
  lossy            | 50        | 0          | 0           | 0          | 0
  slow             | 0         | 60         | 0           | 0          | 0
  echoes           | 0         | 0          | 70          | 0          | 0
  crashes          | 0         | 0          | 0           | 10         | 0
  jams             | 0         | 0          | 0           | 0          | 70
  blackout         | 100       | 0          | 0           | 0          | 0
  storm            | 20        | 25         | 50          | 5          | 20
}

const restart_percent = 30  // The chance that a crashed controller comes back, in each tick.
const longest_delay = 40  // In ticks. It's several turns, so that a copy can arrive long outdated.

pub type Faults { scenario: Scenario, rng: random.Rng }

pub fn Faults.new(scenario: Scenario, seed: Int) -> Faults {
  Faults { scenario, rng: random.new(seed) }
}

// Runs tick number `now`, counting from 1.
pub fn Faults.run_tick(edit self, edit lock: Lock, now: Int, edit journal: Journal) {
  journal.push(:tick)
  for side in Side.all {
    if now == 1 or @happens(restart_percent) { lock.start(side, edit journal) }
  }

  @run_network(edit lock, now, edit journal)
  for side in Side.all {
    if not @happens(@scenario.jam) { lock.move_gate(side, edit journal) }
    lock.tick(side, @crash_point(), edit journal)
  }
}

// Decides the fate of each packet that's due. Replies and copies wait for a later tick.
fn Faults.run_network(edit self, edit lock: Lock, now: Int, edit journal: Journal) {
  count = lock.in_flight.size
  var at = 0  // The packets before this one stay in flight.
  for _ in 0..count {
    if lock.in_flight[at].due > now {
      at += 1
    } else if @happens(@scenario.lose) {
      lock.lose(at, edit journal)
    } else if @happens(@scenario.delay) {
      lock.delay(at, @later_than(now), edit journal)
      at += 1
    } else {
      if @happens(@scenario.repeat) { lock.duplicate(at, @later_than(now), edit journal) }
      lock.deliver(at, @crash_point(), edit journal)
    }
  }
}

fn Faults.happens(edit self, percent: Int) -> Bool { @rng.below(100) < percent }

fn Faults.later_than(edit self, now: Int) -> Int { now + @rng.between(1, longest_delay) }

fn Faults.crash_point(edit self) -> CrashPoint? {
  if @happens(@scenario.crash) { @rng.choice(CrashPoint.all) } else { none }
}
