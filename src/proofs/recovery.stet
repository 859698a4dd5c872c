// The terms that the proof of recovery uses.
part of recovery

spec fn carries(packets: [Packet], to: Side, message: Message) -> Bool {
  any packet in packets { packet.to == to and packet.message == message }
}

// The most calm ticks that can pass before the next grant is accepted.
spec fn ticks_to_acceptance(lock: Lock) -> Int {
  side: Side = if is_turn_of(lock.stations.upper.saved, lock.stations.lower.saved) {
    :upper
  } else {
    :lower
  }

  station = lock.stations.at(side)
  controller = station.controller else Controller.start(station.saved)
  match controller.phase {
    :opening => max(travel - station.gate.gap, 1) + open_ticks + travel + 1
    :open(left) => left + travel + 1
    :closing => max(station.gate.gap, 1) + 1
    :offering(_) if carries(lock.in_flight, side.other(), :grant(station.saved.number)) => 1
    :offering(left) => left + 1
    :waiting => 1  // It's never the turn of a side that's waiting.
  }
}

// A gate is partway open under a new grant, whose acknowledgment has arrived or is on its way.
spec fn is_opening(lock: Lock) -> Bool {
  is_opening_at(lock, :upper) or is_opening_at(lock, :lower)
}

spec fn is_opening_at(lock: Lock, side: Side) -> Bool {
  station = lock.stations.at(side)
  has_opening_controller(station)
    and 0 < station.gate.gap < travel
    and (lock.stations.at(side.other()).saved.standing == :waiting
      or carries(lock.in_flight, side.other(), :ack(station.saved.number)))
}

spec fn has_opening_controller(station: Station) -> Bool {
  station.controller is some(controller) and controller.phase == :opening
}

// What delivering `packets` does, if it was the turn of `side`.
spec fn has_delivered(before: Lock, after: Lock, packets: [Packet], side: Side) -> Bool {
  own = before.stations.at(side)
  other = before.stations.at(side.other())
  own_after = after.stations.at(side)
  other_after = after.stations.at(side.other())
  number = own.saved.number
  if not is_turn_of(own.saved, other.saved) { return true }
  if own_after != own or not other_after.is_running() or other_after.gate.gap != 0 { return false }

  if own.saved.standing == :offering and carries(packets, side.other(), :grant(number)) {
    // The grant is accepted, and its acknowledgment is among the replies.
    return has_opening_controller(other_after)
      and other_after.saved.number == number
      and carries(replies(before, after, packets), side, :ack(number))
  }

  is_acknowledged =
    other.saved.standing == :waiting or carries(packets, side.other(), :ack(other.saved.number))
  other_after.saved.number == other.saved.number
    and other_after.saved.standing == if is_acknowledged { :waiting } else { :offering }
}

spec fn replies(before: Lock, after: Lock, delivered: [Packet]) -> [Packet] {
  after.in_flight[(before.in_flight.size - delivered.size).clamp(0, after.in_flight.size)..]
}
