// Chooses faults from a seed. It acts only through Lock's methods, so it can't evade their claims.
import random
import ./controller { next_number }
import ./journal { Journal, ticks_in }
import ./lock { Lock, is_handed_over }
import ./proofs/progress {
  are_running, has_delivered, is_opening, is_opening_at, ticks_to_acceptance,
}
import ./proofs/repeats { keeps_offering, leaves_offers }
import ./proofs/replay { is_journaled }
import ./sides { Side }
import ./station { CrashPoint }

// Each column is a chance, in percent. The first three are for a packet that's about to arrive,
// `crash` is for each tick or message that a controller takes, `restart` is for each tick that it's
// down, and `jam` is for each tick of a gate.
pub table Scenario | lose: Int | delay: Int | repeat: Int | crash: Int | restart: Int | jam: Int {
  calm             | 0         | 0          | 0           | 0          | 100          | 0
  lossy            | 50        | 0          | 0           | 0          | 100          | 0
  slow             | 0         | 60         | 0           | 0          | 100          | 0
  echoes           | 0         | 0          | 70          | 0          | 100          | 0
  crashes          | 0         | 0          | 0           | 10         | 30           | 0
  jams             | 0         | 0          | 0           | 0          | 100          | 70
  blackout         | 100       | 0          | 0           | 0          | 100          | 0
  storm            | 20        | 25         | 50          | 5          | 30           | 20
}

const longest_delay = 40  // In ticks. It's several turns, so that a copy can arrive long outdated.
pub const latest_tick = Int.max_value() - longest_delay  // After it, a delay could overflow.

pub type Faults { pub readonly scenario: Scenario, rng: random.Rng }

pub fn Faults.new(scenario: Scenario, seed: Int) -> Faults {
  Faults { scenario, rng: random.new(seed) }
}

// Runs tick number `now`, counting from 1.
pub fn Faults.run_tick(edit self, edit lock: Lock, now: Int, edit journal: Journal) {
  require 1 <= now <= latest_tick
  claim never panics except [next_number]
  claim @scenario == old @scenario
  claim is_journaled(old lock, lock, old journal, journal)
  claim ticks_in(journal) == ticks_in(old journal) + 1

  // In every scenario, a running controller sends its grant again within 4 ticks.
  claim keeps_offering(old lock, lock, :upper) and keeps_offering(old lock, lock, :lower)

  // A calm tick brings the next grant's acceptance closer, or sees it accepted.
  claim if @scenario == :calm {
    if lock.handovers() == (old lock).handovers() {
      ticks_to_acceptance(lock) < ticks_to_acceptance(old lock)
    } else {
      lock.handovers() == (old lock).handovers() + 1 and is_opening(lock)
    }
  }

  // After that, each one opens the new holder's gate further, until the handover has finished.
  claim if @scenario == :calm and is_opening(old lock) {
    lock.handovers() == (old lock).handovers()
      and lock.widest_gap() == (old lock).widest_gap() + 1
      and (is_opening(lock) or is_handed_over(lock))
  }

  journal.push(:tick)
  prove is_journaled(old lock, lock, old journal, journal)
  @restart(edit lock, :upper, now, edit journal)
  @restart(edit lock, :lower, now, edit journal)

  // In calm, both controllers are now running, and starting them has lost no ground.
  prove if @scenario == :calm {
    are_running(lock) and ticks_to_acceptance(lock) == ticks_to_acceptance(old lock)
  }

  prove leaves_offers(old lock, lock)
  @run_network(edit lock, now, edit journal)
  prove leaves_offers(old lock, lock)
  prove if @scenario == :calm { are_running(lock) }

  // If a gate was opening, the acknowledgment of its grant has now arrived.
  prove if @scenario == :calm and is_opening(old lock) {
    is_opening(lock)
      and lock.widest_gap() == (old lock).widest_gap()
      and (lock.stations.upper.saved.standing == :waiting
        or lock.stations.lower.saved.standing == :waiting)
  }

  // Nothing so far has put off a repeat, and each side's work sends its grant or brings that
  // closer.
  spec at_work = lock
  @work(edit lock, :upper, edit journal)
  prove keeps_offering(old lock, lock, :upper)
  @work(edit lock, :lower, edit journal)
  prove keeps_offering(at_work, lock, :lower)
  prove keeps_offering(old lock, lock, :lower)
}

fn Faults.restart(edit self, edit lock: Lock, side: Side, now: Int, edit journal: Journal) {
  claim is_journaled(old lock, lock, old journal, journal)
  claim ticks_in(journal) == ticks_in(old journal)

  if now == 1 or @happens(@scenario.restart) { lock.start(side, edit journal) }
}

fn Faults.work(edit self, edit lock: Lock, side: Side, edit journal: Journal) {
  claim is_journaled(old lock, lock, old journal, journal)
  claim ticks_in(journal) == ticks_in(old journal)

  // It leaves the other side and the packets in flight alone.
  claim lock.stations.at(side.other()) == (old lock).stations.at(side.other())
  claim lock.handovers() == (old lock).handovers()
  claim every packet in (old lock).in_flight { lock.in_flight.has(packet) }

  // No fault short of a crash keeps the controller from its tick.
  claim keeps_offering(old lock, lock, side)

  // In calm, a gate that's opening moves a step.
  claim if old @scenario == :calm and is_opening_at(old lock, side) {
    lock.stations.at(side).gate.gap == (old lock).stations.at(side).gate.gap + 1
  }

  if not @happens(@scenario.jam) { lock.move_gate(side, edit journal) }
  lock.tick(side, @crash_point(), edit journal)
}

// Decides the fate of each packet that's due. Replies and copies wait for a later tick.
fn Faults.run_network(edit self, edit lock: Lock, now: Int, edit journal: Journal) {
  spec packets = (old lock).in_flight
  spec is_calm = old @scenario == :calm and are_running(old lock)
  require now <= latest_tick
  claim never panics
  claim @scenario == old @scenario
  claim is_journaled(old lock, lock, old journal, journal)
  claim ticks_in(journal) == ticks_in(old journal)
  claim if is_calm { has_delivered(old lock, lock, packets, now, lock.in_flight) }
  claim leaves_offers(old lock, lock)

  count = lock.in_flight.size
  var at = 0  // The packets before this one stay in flight.
  for done in 0..count {
    spec end = at + count - done  // Replies and copies start here.

    invariant @scenario == old @scenario
    invariant is_journaled(old lock, lock, old journal, journal)
    invariant ticks_in(journal) == ticks_in(old journal)
    invariant leaves_offers(old lock, lock)
    invariant 0 <= at and end <= lock.in_flight.size
    invariant if is_calm {
      lock.in_flight[at..end] == packets[done..]
        and has_delivered(old lock, lock, packets[..done], now, lock.in_flight[end..])
    }

    if lock.in_flight[at].due > now {
      at += 1
    } else if @happens(@scenario.lose) {
      lock.lose(at, edit journal)
    } else if @happens(@scenario.delay) {
      lock.delay(at, @later_than(now), edit journal)
      at += 1
    } else {
      if @happens(@scenario.repeat) { lock.duplicate(at, @later_than(now), edit journal) }
      lock.deliver(at, @crash_point(), edit journal)
    }
  }
}

fn Faults.happens(edit self, percent: Int) -> Bool {
  // Every run ends in calm, which leaves nothing to chance, so it's spared the draw.
  if @scenario == :calm { percent == 100 } else { @rng.below(100) < percent }
}

fn Faults.later_than(edit self, now: Int) -> Int { now + @rng.between(1, longest_delay) }

fn Faults.crash_point(edit self) -> CrashPoint? {
  if @happens(@scenario.crash) { @rng.choice(CrashPoint.all) } else { none }
}
