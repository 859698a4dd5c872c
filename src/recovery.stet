// How the lock runs when nothing fails, and why a handover then has to finish.
import ./controller { next_number }
import ./fault_source { latest_tick }
import ./faults { Faults }
import ./gate { travel }
import ./journal { Journal, ticks_in }
import ./lock { Lock, is_handed_over }
import ./proofs/progress { is_opening, ticks_to_acceptance }
import ./proofs/replay { is_journaled }
import ./tick { run_tick }

// The two limits below are promises, in calm ticks. They mustn't be worked out from the constants
// of the controller or the gate, or a slip there would change the promise too.

// At worst a holder's gate takes 3 ticks to open, stands open for 4 and takes 3 to shut, and then
// its grant takes 1 to arrive.
const acceptance_limit = 11

// The new holder's gate is fully open 2 ticks after that.
pub const recovery_limit = 13

// Runs the calm scenario from the tick after `last_tick` until one more handover has finished, and
// returns how many ticks that took. Packets that are held back stay so until they're due.
pub fn recover(edit lock: Lock, last_tick: Int, edit journal: Journal) -> Int {
  require 0 <= last_tick <= latest_tick - recovery_limit

  // Whatever state the faults left, the next grant is accepted and acknowledged, and the new
  // holder's gate is fully open, within the limit.
  claim terminates
  claim never panics except [next_number]
  claim result <= recovery_limit and ticks_in(journal) == ticks_in(old journal) + result
  claim lock.handovers() == (old lock).handovers() + 1
  claim is_handed_over(lock)

  claim is_journaled(old lock, lock, old journal, journal)

  before = lock.handovers()
  var calm = Faults.new(:calm, 0), ticks = 0  // No seed makes a difference to it.
  while lock.handovers() == before {
    invariant if lock.handovers() == before {
      ticks + ticks_to_acceptance(lock) <= acceptance_limit
    } else {
      ticks <= acceptance_limit and is_opening(lock)
    }

    decreases acceptance_limit - ticks

    ticks += 1
    run_tick(edit calm, edit lock, last_tick + ticks, edit journal)
  }

  while lock.widest_gap() < travel {
    // The gate's first step came in the tick that accepted its grant.
    invariant ticks <= acceptance_limit + (lock.widest_gap() - 1)
    invariant is_opening(lock) or is_handed_over(lock)
    decreases travel - lock.widest_gap()

    ticks += 1
    run_tick(edit calm, edit lock, last_tick + ticks, edit journal)
  }

  ticks
}
