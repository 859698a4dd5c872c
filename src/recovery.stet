// How the lock runs when nothing fails, and why a handover then has to finish.
part proofs/recovery

import ./controller { Controller, Message, next_number, open_ticks }
import ./gate { travel }
import ./journal { Entry, Journal }
import ./lock { Lock, Packet, is_turn_of }
import ./sides { Side }
import ./station { Station }

// Runs with no faults until one more handover has finished, and returns how many ticks that took.
pub fn recover(edit lock: Lock, edit journal: Journal) -> Int {
  // Whatever state the faults left, the next grant is accepted and acknowledged, and the new
  // holder's gate is fully open, within 13 ticks.
  claim terminates
  claim never panics except [next_number]
  claim result <= 13 and ticks_in(journal) == ticks_in(old journal) + result
  claim lock.handovers() == (old lock).handovers() + 1
  claim is_handed_to(lock, :upper) or is_handed_to(lock, :lower)

  before = lock.handovers()
  var ticks = 0
  while lock.handovers() == before {
    invariant ticks_in(journal) == ticks_in(old journal) + ticks
    invariant lock.handovers() == before or lock.handovers() == before + 1
    invariant if lock.handovers() == before {
      ticks + ticks_to_acceptance(lock) <= 11
    } else {
      ticks <= 11 and is_opening(lock)
    }

    decreases 11 - ticks

    calm_tick(edit lock, edit journal)
    ticks += 1
  }

  while widest_gap(lock) < travel {
    invariant ticks_in(journal) == ticks_in(old journal) + ticks
    invariant lock.handovers() == before + 1 and ticks <= 10 + widest_gap(lock)
    invariant is_opening(lock) or is_handed_to(lock, :upper) or is_handed_to(lock, :lower)
    decreases travel - widest_gap(lock)

    calm_tick(edit lock, edit journal)
    ticks += 1
  }

  ticks
}

spec fn ticks_in(journal: [Entry]) -> Int { journal.count(entry => entry == :tick) }

spec fn is_handed_to(lock: Lock, side: Side) -> Bool {
  lock.stations.at(side).saved.standing == :holding
    and lock.stations.at(side).gate.gap == travel
    and lock.stations.at(side.other()).saved.standing == :waiting
}

fn widest_gap(lock: Lock) -> Int {
  max(lock.stations.upper.gate.gap, lock.stations.lower.gate.gap)
}

// One tick in which both controllers run, every packet arrives, and no gate sticks.
fn calm_tick(edit lock: Lock, edit journal: Journal) {
  claim ticks_in(journal) == ticks_in(old journal) + 1
  claim if lock.handovers() == (old lock).handovers() {
    ticks_to_acceptance(lock) < ticks_to_acceptance(old lock)
  } else {
    lock.handovers() == (old lock).handovers() + 1 and is_opening(lock)
  }

  claim if is_opening(old lock) {
    lock.handovers() == (old lock).handovers()
      and widest_gap(lock) == widest_gap(old lock) + 1
      and (is_opening(lock) or is_handed_to(lock, :upper) or is_handed_to(lock, :lower))
  }

  journal.push(:tick)
  lock.start(:upper, edit journal)
  lock.start(:lower, edit journal)
  deliver_all(edit lock, edit journal)
  work(edit lock, :upper, edit journal)
  work(edit lock, :lower, edit journal)
}

fn work(edit lock: Lock, side: Side, edit journal: Journal) {
  lock.move_gate(side, edit journal)
  lock.tick(side, none, edit journal)
}

// Delivers what's in flight, oldest first, even if it was held back. Replies wait for the next
// tick.
fn deliver_all(edit lock: Lock, edit journal: Journal) {
  proved require lock.stations.upper.is_running() and lock.stations.lower.is_running()
  claim ticks_in(journal) == ticks_in(old journal)
  claim has_delivered(old lock, lock, (old lock).in_flight, :upper)
  claim has_delivered(old lock, lock, (old lock).in_flight, :lower)

  count = lock.in_flight.size
  for done in 0..count {
    invariant ticks_in(journal) == ticks_in(old journal)
    invariant lock.in_flight.size >= count - done
    invariant lock.in_flight[..count - done] == (old lock).in_flight[done..]
    invariant has_delivered(old lock, lock, (old lock).in_flight[..done], :upper)
    invariant has_delivered(old lock, lock, (old lock).in_flight[..done], :lower)

    lock.deliver(0, none, edit journal)
  }
}
