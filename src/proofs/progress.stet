// The terms by which a calm tick is proved to bring a handover closer.
import ../controller { Controller, Message, open_ticks }
import ../gate { travel }
import ../lock { Lock, Packet, is_turn_of }
import ../sides { Side }
import ../station { Station }

// Whether one of the packets brings this message, and is due by tick `now`.
spec fn carries(packets: [Packet], to: Side, message: Message, now: Int) -> Bool {
  any packet in packets {
    packet.to == to and packet.message == message and packet.due <= now
  }
}

// The proof only counts on packets that aren't held back. One that is may never come.
spec fn is_coming(packets: [Packet], to: Side, message: Message) -> Bool {
  carries(packets, to, message, 0)
}

// The most calm ticks that can pass before the next grant is accepted.
pub spec fn ticks_to_acceptance(lock: Lock) -> Int {
  side: Side = if is_turn_of(lock.stations.upper.saved, lock.stations.lower.saved) {
    :upper
  } else {
    :lower
  }

  station = lock.stations.at(side)
  controller = station.controller else Controller.start(station.saved)
  match controller.phase {
    :opening => max(travel - station.gate.gap, 1) + open_ticks + travel + 1
    :open(left) => left + travel + 1
    :closing => max(station.gate.gap, 1) + 1
    :offering(_) if is_coming(lock.in_flight, side.other(), :grant(station.saved.number)) => 1
    :offering(left) => left + 1
    :waiting => 1  // It's never the turn of a side that's waiting.
  }
}

// A gate is partway open under a new grant, whose acknowledgment has arrived or is on its way.
pub spec fn is_opening(lock: Lock) -> Bool {
  is_opening_at(lock, :upper) or is_opening_at(lock, :lower)
}

pub spec fn is_opening_at(lock: Lock, side: Side) -> Bool {
  is_set_to_open(lock, side) and lock.stations.at(side).gate.gap > 0
}

// The same, though the gate may not have moved yet.
pub spec fn is_set_to_open(lock: Lock, side: Side) -> Bool {
  station = lock.stations.at(side)
  has_opening_controller(station)
    and station.gate.gap < travel
    and (lock.stations.at(side.other()).saved.standing == :waiting
      or is_coming(lock.in_flight, side.other(), :ack(station.saved.number)))
}

spec fn has_opening_controller(station: Station) -> Bool {
  station.controller is some(controller) and controller.phase == :opening
}

// What delivering those `packets` that are due does, whichever side's turn it was.
pub spec fn has_delivered(
  before: Lock,
  after: Lock,
  packets: [Packet],
  now: Int,
  replies: [Packet],
) -> Bool {
  has_delivered_in_turn(:upper, before, after, packets, now, replies)
    and has_delivered_in_turn(:lower, before, after, packets, now, replies)
}

spec fn has_delivered_in_turn(
  side: Side,
  before: Lock,
  after: Lock,
  packets: [Packet],
  now: Int,
  replies: [Packet],
) -> Bool {
  own = before.stations.at(side)
  other = before.stations.at(side.other())
  own_after = after.stations.at(side)
  other_after = after.stations.at(side.other())
  number = own.saved.number
  if not is_turn_of(own.saved, other.saved) { return true }
  if own_after != own or not other_after.is_running() or other_after.gate.gap != 0 { return false }

  if own.saved.standing == :offering and carries(packets, side.other(), :grant(number), now) {
    // The grant is accepted, and its acknowledgment is among the replies.
    return has_opening_controller(other_after)
      and other_after.saved.number == number
      and is_coming(replies, side, :ack(number))
  }

  is_acknowledged = other.saved.standing == :waiting
    or carries(packets, side.other(), :ack(other.saved.number), now)
  other_after.saved.number == other.saved.number
    and other_after.saved.standing == if is_acknowledged { :waiting } else { :offering }
}

pub spec fn are_running(lock: Lock) -> Bool {
  lock.stations.upper.is_running() and lock.stations.lower.is_running()
}
