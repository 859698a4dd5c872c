// The order of events in a tick, whatever chooses its faults. It acts only through Lock's methods,
// so it can't evade their claims.
import ./controller { next_number }
import ./fault_source { Fate, FaultSource, latest_tick, pass }
import ./gate { travel }
import ./journal { Journal, ticks_in }
import ./lock { Lock, is_handed_over, is_turn_of }
import ./proofs/presses {
  adds_no_press, are_both_holds_intact, begins_holds, hold_of, honors_presses, only_moves_holder,
  spends_a_step_at_most, starts_nobody,
}
import ./proofs/progress {
  are_running, deliveries_add_up, has_delivered, has_taken_arrivals, is_opening, is_set_to_open,
  loses_no_ground, ticks_to_acceptance,
}
import ./proofs/repeats { keeps_offering, leaves_offers }
import ./proofs/replay { is_journaled }
import ./sides { Side }

// Runs tick number `now`, counting from 1.
pub fn run_tick(edit faults: any FaultSource, edit lock: Lock, now: Int, edit journal: Journal) {
  require 1 <= now <= latest_tick
  claim never panics except [next_number]
  claim faults.is_calm() == (old faults).is_calm()
  claim is_journaled(old lock, lock, old journal, journal)
  claim ticks_in(journal) == ticks_in(old journal) + 1

  // In every scenario, a running controller sends its grant again within 4 ticks.
  claim keeps_offering(old lock, lock, :upper) and keeps_offering(old lock, lock, :lower)

  // A press begins a full hold. Short of a crash, that only runs down by a step in each tick that
  // finds the gate fully open, and the gate stays ordered open until it has run out.
  claim honors_presses(old lock, lock, old journal, journal, :upper)
  claim honors_presses(old lock, lock, old journal, journal, :lower)

  // A calm tick brings the next grant's acceptance closer, or sees it accepted.
  claim if faults.is_calm() {
    if lock.handovers() == (old lock).handovers() {
      ticks_to_acceptance(lock) < ticks_to_acceptance(old lock)
    } else {
      lock.handovers() == (old lock).handovers() + 1 and is_opening(lock)
    }
  }

  // After that, each one opens the new holder's gate further, until the handover has finished.
  claim if faults.is_calm() and is_opening(old lock) {
    lock.handovers() == (old lock).handovers()
      and lock.widest_gap() == (old lock).widest_gap() + 1
      and (is_opening(lock) or is_handed_over(lock))
  }

  begin_tick(edit faults, edit lock, now, edit journal)    // Controllers start.
  run_network(edit faults, edit lock, now, edit journal)   // Messages arrive.
  run_presses(edit faults, edit lock, now, edit journal)   // The keeper presses open.
  run_stations(edit faults, edit lock, now, edit journal)  // Gates move, and controllers step.
}

// Marks the tick in the journal, and starts the controllers that come up in it.
fn begin_tick(edit faults: any FaultSource, edit lock: Lock, now: Int, edit journal: Journal) {
  claim is_journaled(old lock, lock, old journal, journal)
  claim ticks_in(journal) == ticks_in(old journal) + 1
  claim leaves_offers(old lock, lock)
  claim adds_no_press(old journal, journal) and are_both_holds_intact(old lock, lock)
  claim if (old faults).is_calm() { are_running(lock) and loses_no_ground(old lock, lock) }

  journal.push(:tick)
  prove is_journaled(old lock, lock, old journal, journal)
  if now == 1 or faults.starts(now, lock.stations.upper) { lock.start(:upper, edit journal) }
  if now == 1 or faults.starts(now, lock.stations.lower) { lock.start(:lower, edit journal) }
}

// Decides the fate of each packet that's due. Replies and copies wait for a later tick.
fn run_network(edit faults: any FaultSource, edit lock: Lock, now: Int, edit journal: Journal) {
  spec is_calm = (old faults).is_calm() and are_running(old lock)
  require now <= latest_tick
  claim never panics
  claim faults.is_calm() == (old faults).is_calm()
  claim is_journaled(old lock, lock, old journal, journal)
  claim ticks_in(journal) == ticks_in(old journal)
  claim leaves_offers(old lock, lock)
  claim adds_no_press(old journal, journal) and are_both_holds_intact(old lock, lock)
  claim starts_nobody(old lock, lock)
  claim if is_calm { are_running(lock) and has_taken_arrivals(old lock, lock) }

  arrivals = lock.release(now)
  prove loses_no_ground(old lock, lock)
  spec released = lock
  spec packets = lock.network.ready
  for at in arrivals {
    spec left = _rest.left

    invariant ticks_in(journal) == ticks_in(old journal)
    invariant leaves_offers(old lock, lock)
    invariant adds_no_press(old journal, journal) and are_both_holds_intact(old lock, lock)
    invariant starts_nobody(old lock, lock)
    invariant left <= packets.size and packets[..left].is_prefix_of(lock.network.ready)
    invariant if is_calm {
      has_delivered(released, lock, packets[left..], lock.network.ready[left..])
    }

    packet = lock.network.ready[at]
    fate = faults.fate(now, lock.stations.at(packet.to), packet.message)
    spec so_far = lock
    meet_fate(edit lock, at, fate, edit journal)
    proof if is_calm { deliveries_add_up(released, so_far, lock, at) }
  }

  // In calm, every packet that was due has now been delivered.
  prove if is_calm { has_delivered(released, lock, packets, lock.network.ready) }
}

fn meet_fate(edit lock: Lock, at: Int, fate: Fate, edit journal: Journal) {
  require 0 <= at < lock.network.ready.size
  claim is_journaled(old lock, lock, old journal, journal)
  claim ticks_in(journal) == ticks_in(old journal)
  claim adds_no_press(old journal, journal) and are_both_holds_intact(old lock, lock)
  claim starts_nobody(old lock, lock)

  // The packets that are still to come stay where they are.
  claim at <= lock.network.ready.size and lock.network.ready[..at] == (old lock).network.ready[..at]

  // In calm, this packet is delivered, and no earlier reply is lost.
  spec ready = (old lock).network.ready
  claim if fate == pass and are_running(old lock) {
    has_delivered(old lock, lock, [ready[at]], lock.network.ready[at..])
      and every reply in ready[at + 1..] { lock.network.ready[at..].has(reply) }
  }

  match fate {
    :lose => lock.lose(at, edit journal)
    :delay(until) => lock.delay(at, until, edit journal)
    :arrive(again_at, crash) => {
      if again_at is some(until) { lock.duplicate(at, until, edit journal) }
      lock.deliver(at, crash, edit journal)
    }
  }
}

fn run_presses(edit faults: any FaultSource, edit lock: Lock, now: Int, edit journal: Journal) {
  claim faults.is_calm() == (old faults).is_calm()
  claim is_journaled(old lock, lock, old journal, journal)
  claim ticks_in(journal) == ticks_in(old journal)
  claim if faults.is_calm() { identical(lock, old lock) }
  claim only_moves_holder(old lock, lock)
  claim begins_holds(old lock, lock, old journal, journal)

  press_at(edit faults, edit lock, :upper, now, edit journal)
  press_at(edit faults, edit lock, :lower, now, edit journal)
}

fn press_at(
  edit faults: any FaultSource,
  edit lock: Lock,
  side: Side,
  now: Int,
  edit journal: Journal,
) {
  claim never panics
  claim faults.is_calm() == (old faults).is_calm()
  claim is_journaled(old lock, lock, old journal, journal)
  claim ticks_in(journal) == ticks_in(old journal)
  claim if faults.is_calm() { identical(lock, old lock) }

  // No press saves or sends anything, or reaches a side that has no authority.
  claim only_moves_holder(old lock, lock)
  claim begins_holds(old lock, lock, old journal, journal)

  for done in 0..faults.presses(now, lock.stations.at(side)) {
    invariant is_journaled(old lock, lock, old journal, journal)
    invariant ticks_in(journal) == ticks_in(old journal)
    invariant if done == 0 { identical(lock, old lock) }
    invariant only_moves_holder(old lock, lock)
    invariant begins_holds(old lock, lock, old journal, journal)

    lock.press(side, edit journal)
  }
}

// Gives each side its gate's move and its controller's step, the upper side first.
fn run_stations(edit faults: any FaultSource, edit lock: Lock, now: Int, edit journal: Journal) {
  claim is_journaled(old lock, lock, old journal, journal)
  claim ticks_in(journal) == ticks_in(old journal)
  claim faults.is_calm() == (old faults).is_calm()
  claim adds_no_press(old journal, journal) and starts_nobody(old lock, lock)
  claim keeps_offering(old lock, lock, :upper) and keeps_offering(old lock, lock, :lower)
  claim spends_a_step_at_most(hold_of((old lock).stations.upper), lock.stations.upper)
  claim spends_a_step_at_most(hold_of((old lock).stations.lower), lock.stations.lower)

  work(edit faults, edit lock, :upper, now, edit journal)
  work(edit faults, edit lock, :lower, now, edit journal)
}

fn work(
  edit faults: any FaultSource,
  edit lock: Lock,
  side: Side,
  now: Int,
  edit journal: Journal,
) {
  claim is_journaled(old lock, lock, old journal, journal)
  claim ticks_in(journal) == ticks_in(old journal)

  // It leaves the other side and the packets in flight alone.
  claim lock.stations.at(side.other()) == (old lock).stations.at(side.other())
  claim lock.handovers() == (old lock).handovers()
  claim every packet in (old lock).network.ready { lock.network.ready.has(packet) }
  claim lock.network.held.items() == (old lock).network.held.items()

  // Its record only changes when a holder issues the next grant.
  spec own = (old lock).stations.at(side).saved
  claim lock.stations.at(side).saved == own
    or (own.holds() and lock.stations.at(side).saved.number == own.number + 1)

  // No fault short of a crash keeps the controller from its tick.
  claim keeps_offering(old lock, lock, side)

  // Nor does one cut a hold short.
  claim spends_a_step_at_most(hold_of((old lock).stations.at(side)), lock.stations.at(side))
  claim adds_no_press(old journal, journal)

  // A controller that's down stays down.
  claim if lock.stations.at(side).is_running() { (old lock).stations.at(side).is_running() }

  // In calm, the side whose turn it is brings its grant's acceptance closer, unless the grant is
  // already on its way. The other side doesn't put that off.
  spec other = (old lock).stations.at(side.other()).saved
  claim is_turn_of(lock.stations.at(side).saved, other) == is_turn_of(own, other)
  claim if (old faults).is_calm() and are_running(old lock) {
    step = if is_turn_of(own, other) { 1 } else { 0 }
    are_running(lock) and ticks_to_acceptance(lock) <= max(ticks_to_acceptance(old lock) - step, 1)
  }

  // In calm, a gate that's set to open moves a step, and the other side doesn't get in its way.
  claim if (old faults).is_calm() and is_set_to_open(old lock, side) {
    station = lock.stations.at(side)
    station.gate.gap == (old lock).stations.at(side).gate.gap + 1
      and station.saved == own
      and (station.gate.gap == travel or is_set_to_open(lock, side))
  }

  claim if is_set_to_open(old lock, side.other()) { is_set_to_open(lock, side.other()) }

  if not faults.jams(now, lock.stations.at(side)) { lock.move_gate(side, edit journal) }
  lock.tick(side, faults.crash(now, lock.stations.at(side)), edit journal)
}
