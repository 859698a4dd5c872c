// The terms by which a calm tick is proved to bring a handover closer.
import ../controller { Controller, Message, open_ticks }
import ../gate { travel }
import ../lock { Lock, is_turn_of }
import ../network { Packet, carries }
import ../sides { Side }
import ../station { Station }

// The proof only counts on packets that aren't held back. One that is may never come.
spec fn is_coming(lock: Lock, to: Side, message: Message) -> Bool {
  carries(lock.network.ready, to, message)
}

// The most calm ticks that can pass before the next grant is accepted.
pub spec fn ticks_to_acceptance(lock: Lock) -> Int {
  side: Side = if is_turn_of(lock.stations.upper.saved, lock.stations.lower.saved) {
    :upper
  } else {
    :lower
  }

  station = lock.stations.at(side)
  controller = station.controller else Controller.start(station.saved)
  match controller.phase {
    :opening => max(travel - station.gate.gap, 1) + open_ticks + travel + 1
    :open(left) => left + travel + 1
    :closing => max(station.gate.gap, 1) + 1
    :offering(_) if is_coming(lock, side.other(), :grant(station.saved.number)) => 1
    :offering(left) => left + 1
    :waiting => 1  // It's never the turn of a side that's waiting.
  }
}

// A gate is partway open under a new grant, whose acknowledgment has arrived or is on its way.
pub spec fn is_opening(lock: Lock) -> Bool {
  is_opening_at(lock, :upper) or is_opening_at(lock, :lower)
}

pub spec fn is_opening_at(lock: Lock, side: Side) -> Bool {
  is_set_to_open(lock, side) and lock.stations.at(side).gate.gap > 0
}

// The same, though the gate may not have moved yet.
pub spec fn is_set_to_open(lock: Lock, side: Side) -> Bool {
  station = lock.stations.at(side)
  has_opening_controller(station)
    and station.gate.gap < travel
    and (lock.stations.at(side.other()).saved.standing == :waiting
      or is_coming(lock, side.other(), :ack(station.saved.number)))
}

spec fn has_opening_controller(station: Station) -> Bool {
  station.controller is some(controller) and controller.phase == :opening
}

// What delivering `packets` does, whichever side's turn it was.
pub spec fn has_delivered(before: Lock, after: Lock, packets: [Packet], replies: [Packet]) -> Bool {
  has_delivered_in_turn(:upper, before, after, packets, replies)
    and has_delivered_in_turn(:lower, before, after, packets, replies)
}

spec fn has_delivered_in_turn(
  side: Side,
  before: Lock,
  after: Lock,
  packets: [Packet],
  replies: [Packet],
) -> Bool {
  own = before.stations.at(side)
  other = before.stations.at(side.other())
  own_after = after.stations.at(side)
  other_after = after.stations.at(side.other())
  number = own.saved.number
  if not is_turn_of(own.saved, other.saved) { return true }
  if own_after != own or not other_after.is_running() or other_after.gate.gap != 0 { return false }

  if own.saved.standing == :offering and carries(packets, side.other(), :grant(number)) {
    // The grant is accepted, and its acknowledgment is among the replies.
    return has_opening_controller(other_after)
      and other_after.saved.number == number
      and carries(replies, side, :ack(number))
  }

  is_acknowledged =
    other.saved.standing == :waiting or carries(packets, side.other(), :ack(other.saved.number))
  other_after.saved.number == other.saved.number
    and other_after.saved.standing == if is_acknowledged { :waiting } else { :offering }
}

pub spec fn are_running(lock: Lock) -> Bool {
  lock.stations.upper.is_running() and lock.stations.lower.is_running()
}
