// What a press may change, and what it means for a gate to be held open.
import ../lock { Lock }
import ../station { Station }

// The network and both disks are as they were, and so is all of a side that has no authority.
pub spec fn only_moves_holder(before: Lock, after: Lock) -> Bool {
  after.in_flight == before.in_flight
    and is_same_unless_holding(before.stations.upper, after.stations.upper)
    and is_same_unless_holding(before.stations.lower, after.stations.lower)
}

spec fn is_same_unless_holding(was: Station, now: Station) -> Bool {
  now.saved == was.saved and (was.saved.standing == :holding or now == was)
}
