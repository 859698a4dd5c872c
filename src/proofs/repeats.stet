// What it means for a grant to be repeated, whatever the faults.
import ../lock { Lock }
import ../network { carries }
import ../sides { Side }
import ../station { Station }

// The most ticks between two sends of a grant. It's the rule's own number, and mustn't be read from
// the controller's `repeat_ticks`.
pub const repeat_limit = 4

// It's 0 unless the station's controller is running and offering.
pub spec fn ticks_to_repeat(station: Station) -> Int {
  if station.controller is some(running) and running.phase is :offering(left) { left } else { 0 }
}

// If the side had an offer on its disk, and is running with it still there, then its grant is on
// the network and not held back, or else the next repeat has come closer.
pub spec fn keeps_offering(before: Lock, after: Lock, side: Side) -> Bool {
  opaque
  was = before.stations.at(side)
  now = after.stations.at(side)
  if was.saved.standing != :offering or now.saved != was.saved or not now.is_running() {
    return true
  }

  carries(after.network.ready, side.other(), :grant(was.saved.number))
    or 1 <= ticks_to_repeat(now) < ticks_to_repeat(was) <= repeat_limit
}

// An offer's countdown is where it was, or where a start puts it, unless the offer has ended for
// good or its controller is down.
pub spec fn leaves_offers(before: Lock, after: Lock) -> Bool {
  opaque
  leaves_offer(before.stations.upper, after.stations.upper)
    and leaves_offer(before.stations.lower, after.stations.lower)
}

spec fn leaves_offer(was: Station, now: Station) -> Bool {
  was.saved.standing != :offering
    or now.saved.number > was.saved.number
    or (now.saved.number == was.saved.number and now.saved.standing == :waiting)
    or (now.saved == was.saved and ticks_to_repeat(now) <= max(ticks_to_repeat(was), 1))
}

// If nothing before its step has put off a side's repeat, then the whole tick keeps the rule.
pub proof fn offers_add_up(a: Lock, b: Lock, c: Lock, side: Side) {
  spec middle = b.stations.at(side).saved
  spec end = c.stations.at(side).saved

  about leaves_offers(a, b), keeps_offering(b, c, side)

  require leaves_offers(a, b) and keeps_offering(b, c, side)
  require end == middle or end.number > middle.number

  claim keeps_offering(a, c, side)
}
