// How the lock runs when nothing fails, and why a handover then has to finish.
import ./controller { next_number }
import ./fault_source { latest_tick }
import ./faults { Faults }
import ./gate { travel }
import ./journal { Journal, ticks_in }
import ./lock { Lock, is_handed_over }
import ./proofs/progress { is_opening, ticks_to_acceptance }
import ./proofs/replay { is_journaled }
import ./tick { run_tick }

// Runs the calm scenario from the tick after `last_tick` until one more handover has finished, and
// returns how many ticks that took. Packets that are held back stay so until they're due.
pub fn recover(edit lock: Lock, last_tick: Int, edit journal: Journal) -> Int {
  require 0 <= last_tick <= latest_tick - 13

  // Whatever state the faults left, the next grant is accepted and acknowledged, and the new
  // holder's gate is fully open, within 13 ticks.
  claim terminates
  claim never panics except [next_number]
  claim result <= 13 and ticks_in(journal) == ticks_in(old journal) + result
  claim lock.handovers() == (old lock).handovers() + 1
  claim is_handed_over(lock)

  claim is_journaled(old lock, lock, old journal, journal)

  before = lock.handovers()
  var calm = Faults.new(:calm, 0), ticks = 0  // No seed makes a difference to it.
  while lock.handovers() == before {
    invariant if lock.handovers() == before {
      ticks + ticks_to_acceptance(lock) <= 11
    } else {
      ticks <= 11 and is_opening(lock)
    }

    decreases 11 - ticks

    ticks += 1
    run_tick(edit calm, edit lock, last_tick + ticks, edit journal)
  }

  while lock.widest_gap() < travel {
    invariant lock.handovers() == before + 1 and ticks <= 10 + lock.widest_gap()
    invariant is_opening(lock) or is_handed_over(lock)
    decreases travel - lock.widest_gap()

    ticks += 1
    run_tick(edit calm, edit lock, last_tick + ticks, edit journal)
  }

  ticks
}
