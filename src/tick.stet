// The order of events in a tick, whatever chooses its faults. It acts only through Lock's methods,
// so it can't evade their claims.
import ./controller { next_number }
import ./fault_source { FaultSource, latest_tick }
import ./gate { travel }
import ./journal { Journal, ticks_in }
import ./lock { Lock, is_handed_over, is_turn_of }
import ./proofs/presses {
  adds_no_press, begins_holds, hold_of, holds_open, keeps_hold, leaves_holds, only_moves_holder,
  presses_in,
}
import ./proofs/progress {
  are_running, has_delivered, is_opening, is_set_to_open, ticks_to_acceptance,
}
import ./proofs/repeats { keeps_offering, leaves_offers, offers_add_up }
import ./proofs/replay { is_journaled }
import ./sides { Side }

// Runs tick number `now`, counting from 1.
pub fn run_tick(edit faults: any FaultSource, edit lock: Lock, now: Int, edit journal: Journal) {
  require 1 <= now <= latest_tick
  claim never panics except [next_number]
  claim faults.is_calm() == (old faults).is_calm()
  claim is_journaled(old lock, lock, old journal, journal)
  claim ticks_in(journal) == ticks_in(old journal) + 1

  // In every scenario, a running controller sends its grant again within 4 ticks.
  claim keeps_offering(old lock, lock, :upper) and keeps_offering(old lock, lock, :lower)

  // A press begins a full hold. Short of a crash, that only runs down by a step in each tick that
  // finds the gate fully open, and the gate stays ordered open until it has run out.
  claim holds_open(old lock, lock, old journal, journal, :upper)
  claim holds_open(old lock, lock, old journal, journal, :lower)

  // A calm tick brings the next grant's acceptance closer, or sees it accepted.
  claim if faults.is_calm() {
    if lock.handovers() == (old lock).handovers() {
      ticks_to_acceptance(lock) < ticks_to_acceptance(old lock)
    } else {
      lock.handovers() == (old lock).handovers() + 1 and is_opening(lock)
    }
  }

  // After that, each one opens the new holder's gate further, until the handover has finished.
  claim if faults.is_calm() and is_opening(old lock) {
    lock.handovers() == (old lock).handovers()
      and lock.widest_gap() == (old lock).widest_gap() + 1
      and (is_opening(lock) or is_handed_over(lock))
  }

  journal.push(:tick)
  prove is_journaled(old lock, lock, old journal, journal)
  restart(edit faults, edit lock, :upper, now, edit journal)
  restart(edit faults, edit lock, :lower, now, edit journal)

  // In calm, both controllers are now running, and starting them has lost no ground.
  prove if faults.is_calm() {
    are_running(lock) and ticks_to_acceptance(lock) == ticks_to_acceptance(old lock)
  }

  prove leaves_offers(old lock, lock)
  spec started = lock
  lock.release(now)

  // A release needs no entry in the journal, and can only bring a handover closer.
  prove is_journaled(started, lock, journal, journal)
  prove is_journaled(old lock, lock, old journal, journal)
  prove leaves_offers(old lock, lock) and leaves_holds(old lock, lock)
  prove if faults.is_calm() { ticks_to_acceptance(lock) <= ticks_to_acceptance(old lock) }
  prove if is_opening(old lock) { is_opening(lock) }
  run_network(edit faults, edit lock, now, edit journal)
  prove adds_no_press(old journal, journal) and leaves_holds(old lock, lock)
  run_presses(edit faults, edit lock, :upper, now, edit journal)
  run_presses(edit faults, edit lock, :lower, now, edit journal)

  // A side that was pressed has a full hold, and no hold has yet run down.
  prove every side: Side {
    if presses_in(journal, side) > presses_in(old journal, side) {
      hold_of(lock.stations.at(side)) == 5
    }
  }

  prove leaves_holds(old lock, lock)
  prove if faults.is_calm() { are_running(lock) }

  // If no grant was accepted, then none was about to be, and no ground has been lost.
  prove if faults.is_calm() and lock.handovers() == (old lock).handovers() {
    ticks_to_acceptance(lock) <= ticks_to_acceptance(old lock) and ticks_to_acceptance(old lock) > 1
  }

  // If one was accepted, its gate is about to move.
  prove if faults.is_calm() and lock.handovers() != (old lock).handovers() {
    lock.handovers() == (old lock).handovers() + 1
      and lock.widest_gap() == 0
      and (is_set_to_open(lock, :upper) or is_set_to_open(lock, :lower))
  }

  // If a gate was opening, the acknowledgment of its grant has now arrived.
  prove if faults.is_calm() and is_opening(old lock) {
    is_opening(lock)
      and lock.widest_gap() == (old lock).widest_gap()
      and (lock.stations.upper.saved.standing == :waiting
        or lock.stations.lower.saved.standing == :waiting)
  }

  // Nothing so far has put off a repeat, and each side's work sends its grant or brings that
  // closer.
  spec at_work = lock
  spec pressed = journal
  work(edit faults, edit lock, :upper, now, edit journal)
  work(edit faults, edit lock, :lower, now, edit journal)
  prove adds_no_press(pressed, journal)
  prove keeps_hold(hold_of(at_work.stations.upper), lock.stations.upper)
  prove keeps_hold(hold_of(at_work.stations.lower), lock.stations.lower)

  // The prover needs this for the lower side alone, which has more steps before its own.
  proof offers_add_up(old lock, at_work, lock, :lower)
}

fn restart(
  edit faults: any FaultSource,
  edit lock: Lock,
  side: Side,
  now: Int,
  edit journal: Journal,
) {
  claim is_journaled(old lock, lock, old journal, journal)
  claim ticks_in(journal) == ticks_in(old journal)
  claim adds_no_press(old journal, journal) and leaves_holds(old lock, lock)

  if now == 1 or faults.starts(now, lock.stations.at(side)) { lock.start(side, edit journal) }
}

fn run_presses(
  edit faults: any FaultSource,
  edit lock: Lock,
  side: Side,
  now: Int,
  edit journal: Journal,
) {
  claim never panics
  claim faults.is_calm() == (old faults).is_calm()
  claim is_journaled(old lock, lock, old journal, journal)
  claim ticks_in(journal) == ticks_in(old journal)
  claim if faults.is_calm() { identical(lock, old lock) }

  // No press saves or sends anything, or reaches a side that has no authority.
  claim only_moves_holder(old lock, lock)
  claim begins_holds(old lock, lock, old journal, journal)

  for done in 0..faults.presses(now, lock.stations.at(side)) {
    invariant is_journaled(old lock, lock, old journal, journal)
    invariant ticks_in(journal) == ticks_in(old journal)
    invariant if done == 0 { identical(lock, old lock) }
    invariant only_moves_holder(old lock, lock)
    invariant begins_holds(old lock, lock, old journal, journal)

    lock.press(side, edit journal)
  }
}

fn work(
  edit faults: any FaultSource,
  edit lock: Lock,
  side: Side,
  now: Int,
  edit journal: Journal,
) {
  claim is_journaled(old lock, lock, old journal, journal)
  claim ticks_in(journal) == ticks_in(old journal)

  // It leaves the other side and the packets in flight alone.
  claim lock.stations.at(side.other()) == (old lock).stations.at(side.other())
  claim lock.handovers() == (old lock).handovers()
  claim every packet in (old lock).network.ready { lock.network.ready.has(packet) }
  claim lock.network.held.items() == (old lock).network.held.items()

  // Its record only changes when a holder issues the next grant.
  spec own = (old lock).stations.at(side).saved
  claim lock.stations.at(side).saved == own
    or (own.holds() and lock.stations.at(side).saved.number == own.number + 1)

  // No fault short of a crash keeps the controller from its tick.
  claim keeps_offering(old lock, lock, side)

  // Nor does one cut a hold short.
  claim keeps_hold(hold_of((old lock).stations.at(side)), lock.stations.at(side))
  claim adds_no_press(old journal, journal)

  // A controller that's down stays down.
  claim if lock.stations.at(side).is_running() { (old lock).stations.at(side).is_running() }

  // In calm, the side whose turn it is brings its grant's acceptance closer, unless the grant is
  // already on its way. The other side doesn't put that off.
  spec other = (old lock).stations.at(side.other()).saved
  claim is_turn_of(lock.stations.at(side).saved, other) == is_turn_of(own, other)
  claim if (old faults).is_calm() and are_running(old lock) {
    step = if is_turn_of(own, other) { 1 } else { 0 }
    are_running(lock) and ticks_to_acceptance(lock) <= max(ticks_to_acceptance(old lock) - step, 1)
  }

  // In calm, a gate that's set to open moves a step, and the other side doesn't get in its way.
  claim if (old faults).is_calm() and is_set_to_open(old lock, side) {
    station = lock.stations.at(side)
    station.gate.gap == (old lock).stations.at(side).gate.gap + 1
      and station.saved == own
      and (station.gate.gap == travel or is_set_to_open(lock, side))
  }

  claim if is_set_to_open(old lock, side.other()) { is_set_to_open(lock, side.other()) }

  if not faults.jams(now, lock.stations.at(side)) { lock.move_gate(side, edit journal) }
  lock.tick(side, faults.crash(now, lock.stations.at(side)), edit journal)
}

// Decides the fate of each ready packet, from the last. Replies and copies wait for a later tick.
fn run_network(edit faults: any FaultSource, edit lock: Lock, now: Int, edit journal: Journal) {
  spec packets = (old lock).network.ready
  spec is_calm = (old faults).is_calm() and are_running(old lock)
  require now <= latest_tick
  claim never panics
  claim faults.is_calm() == (old faults).is_calm()
  claim is_journaled(old lock, lock, old journal, journal)
  claim ticks_in(journal) == ticks_in(old journal)
  claim if is_calm { has_delivered(old lock, lock, packets, lock.network.ready) }
  claim leaves_offers(old lock, lock)
  claim adds_no_press(old journal, journal) and leaves_holds(old lock, lock)

  for at in reverse 0..lock.network.ready.size {
    invariant faults.is_calm() == (old faults).is_calm()
    invariant is_journaled(old lock, lock, old journal, journal)
    invariant ticks_in(journal) == ticks_in(old journal)
    invariant leaves_offers(old lock, lock)
    invariant adds_no_press(old journal, journal) and leaves_holds(old lock, lock)
    invariant at <= lock.network.ready.size
    invariant if is_calm {
      lock.network.ready[..at] == packets[..at]
        and has_delivered(old lock, lock, packets[at..], lock.network.ready[at..])
    }

    packet = lock.network.ready[at]
    match faults.fate(now, lock.stations.at(packet.to), packet.message) {
      :lose => lock.lose(at, edit journal)
      :delay(until) => lock.delay(at, until, edit journal)
      :arrive(again_at, crash) => {
        if again_at is some(until) { lock.duplicate(at, until, edit journal) }
        prove leaves_holds(old lock, lock)
        spec arrived = lock
        lock.deliver(at, crash, edit journal)
        prove if lock.stations.upper.is_running() { arrived.stations.upper.is_running() }
        prove if lock.stations.lower.is_running() { arrived.stations.lower.is_running() }
        prove leaves_holds(old lock, lock)
      }
    }
  }
}
