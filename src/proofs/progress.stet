// The terms by which a calm tick is proved to bring a handover closer.
import ../controller { Controller, Message, open_ticks }
import ../gate { travel }
import ../lock { Lock, is_turn_of }
import ../network { Packet, carries }
import ../sides { Side }
import ../station { Station }

// The proof only counts on packets that aren't held back. One that is may never come.
spec fn is_coming(lock: Lock, to: Side, message: Message) -> Bool {
  carries(lock.network.ready, to, message)
}

// The most calm ticks that can pass before the next grant is accepted.
pub spec fn ticks_to_acceptance(lock: Lock) -> Int {
  side: Side = if is_turn_of(lock.stations.upper.saved, lock.stations.lower.saved) {
    :upper
  } else {
    :lower
  }

  station = lock.stations.at(side)
  controller = station.controller else Controller.start(station.saved)
  match controller.phase {
    :opening => max(travel - station.gate.gap, 1) + open_ticks + travel + 1
    :open(left) => left + travel + 1
    :closing => max(station.gate.gap, 1) + 1
    :offering(_) if is_coming(lock, side.other(), :grant(station.saved.number)) => 1
    :offering(left) => left + 1
    :waiting => 1  // It's never the turn of a side that's waiting.
  }
}

// A gate is partway open under a new grant, whose acknowledgment has arrived or is on its way.
pub spec fn is_opening(lock: Lock) -> Bool {
  is_opening_at(lock, :upper) or is_opening_at(lock, :lower)
}

pub spec fn is_opening_at(lock: Lock, side: Side) -> Bool {
  is_set_to_open(lock, side) and lock.stations.at(side).gate.gap > 0
}

// The same, though the gate may not have moved yet.
pub spec fn is_set_to_open(lock: Lock, side: Side) -> Bool {
  station = lock.stations.at(side)
  has_opening_controller(station)
    and station.gate.gap < travel
    and (lock.stations.at(side.other()).saved.standing == :waiting
      or is_coming(lock, side.other(), :ack(station.saved.number)))
}

spec fn has_opening_controller(station: Station) -> Bool {
  station.controller is some(controller) and controller.phase == :opening
}

// The next handover is no further off than it was, and a gate that was opening still is.
pub spec fn loses_no_ground(before: Lock, after: Lock) -> Bool {
  after.handovers() == before.handovers()
    and after.widest_gap() == before.widest_gap()
    and ticks_to_acceptance(after) <= ticks_to_acceptance(before)
    and (is_opening(after) or not is_opening(before))
}

// What a calm tick's arrivals do for the handover.
pub spec fn has_taken_arrivals(before: Lock, after: Lock) -> Bool {
  has_taken_grant(before, after) and has_taken_ack(before, after)
}

// If no grant was accepted, then none was about to be. If one was, its gate is about to move.
spec fn has_taken_grant(before: Lock, after: Lock) -> Bool {
  if after.handovers() == before.handovers() {
    ticks_to_acceptance(after) <= ticks_to_acceptance(before) and ticks_to_acceptance(before) > 1
  } else {
    after.handovers() == before.handovers() + 1
      and after.widest_gap() == 0
      and (is_set_to_open(after, :upper) or is_set_to_open(after, :lower))
  }
}

// If a gate was opening, the acknowledgment of its grant has now arrived.
spec fn has_taken_ack(before: Lock, after: Lock) -> Bool {
  if not is_opening(before) { return true }
  is_opening(after)
    and after.widest_gap() == before.widest_gap()
    and (after.stations.upper.saved.standing == :waiting
      or after.stations.lower.saved.standing == :waiting)
}

// What delivering `packets` does, whichever side's turn it was.
pub spec fn has_delivered(before: Lock, after: Lock, packets: [Packet], replies: [Packet]) -> Bool {
  opaque

  claim if result and are_running(before) { are_running(after) }

  has_delivered_in_turn(:upper, before, after, packets, replies)
    and has_delivered_in_turn(:lower, before, after, packets, replies)
}

spec fn has_delivered_in_turn(
  side: Side,
  before: Lock,
  after: Lock,
  packets: [Packet],
  replies: [Packet],
) -> Bool {
  own = before.stations.at(side)
  other = before.stations.at(side.other())
  own_after = after.stations.at(side)
  other_after = after.stations.at(side.other())
  number = own.saved.number
  if not is_turn_of(own.saved, other.saved) { return true }
  if own_after != own or not other_after.is_running() or other_after.gate.gap != 0 { return false }

  if own.saved.standing == :offering and carries(packets, side.other(), :grant(number)) {
    // The grant is accepted, and its acknowledgment is among the replies.
    return has_opening_controller(other_after)
      and other_after.saved.number == number
      and carries(replies, side, :ack(number))
  }

  is_acknowledged =
    other.saved.standing == :waiting or carries(packets, side.other(), :ack(other.saved.number))
  if not is_acknowledged { return other_after == other }
  other_after.saved.number == other.saved.number and other_after.saved.standing == :waiting
}

pub spec fn are_running(lock: Lock) -> Bool {
  lock.stations.upper.is_running() and lock.stations.lower.is_running()
}

// The packet at `at` joins those above it, which were delivered first.
pub proof fn deliveries_add_up(a: Lock, b: Lock, c: Lock, at: Int) {
  spec packets = a.network.ready

  require 0 <= at < packets.size and at < b.network.ready.size and at <= c.network.ready.size
  require are_running(a) and has_delivered(a, b, packets[at + 1..], b.network.ready[at + 1..])
  require has_delivered(b, c, [packets[at]], c.network.ready[at..])
  require every reply in b.network.ready[at + 1..] { c.network.ready[at..].has(reply) }

  claim has_delivered(a, c, packets[at..], c.network.ready[at..])
}
