// What a press may change, and what it means for a gate to be held open.
import ../gate { travel }
import ../journal { Entry }
import ../lock { Lock }
import ../sides { Side }
import ../station { Station }

// The network and both disks are as they were, and so is all of a side that has no authority.
pub spec fn only_moves_holder(before: Lock, after: Lock) -> Bool {
  identical(after.network, before.network)
    and is_same_unless_holding(before.stations.upper, after.stations.upper)
    and is_same_unless_holding(before.stations.lower, after.stations.lower)
}

spec fn is_same_unless_holding(was: Station, now: Station) -> Bool {
  now.saved == was.saved and (was.saved.standing == :holding or now == was)
}

pub spec fn presses_in(journal: [Entry], side: Side) -> Int {
  opaque
  journal.count(entry => entry == :at(side, :pressed))
}

// The step from which a press's 4 ticks count, and then one for each. It mustn't be worked out from
// the controller's `open_ticks`, or a slip there would change the rule too.
const full_hold = 5

// A station's hold is how many of its controller's steps must still find the gate fully open, up to
// the one that orders it closed.
pub spec fn hold_of(station: Station) -> Int {
  opaque

  claim 0 <= result <= full_hold
  claim if result > 0 { station.gate.order == :open }

  running = station.controller else return 0
  if station.gate.order != :open { return 0 }
  match running.phase {
    :opening => full_hold
    :open(left) if station.gate.gap == travel => left
    else => 0
  }
}

// The rule for a whole tick. A press in it begins a full hold.
pub spec fn honors_presses(
  before: Lock,
  after: Lock,
  earlier: [Entry],
  journal: [Entry],
  side: Side,
) -> Bool {
  opaque
  is_pressed = presses_in(journal, side) > presses_in(earlier, side)
  hold = if is_pressed { full_hold } else { hold_of(before.stations.at(side)) }
  spends_a_step_at_most(hold, after.stations.at(side))
}

// Whether a tick has left all of a hold, less one step if the gate is fully open, or else the
// controller has crashed.
pub spec fn spends_a_step_at_most(hold: Int, after: Station) -> Bool {
  step = if after.gate.gap == travel { 1 } else { 0 }
  not after.is_running() or hold_of(after) >= hold - step
}

// Whether none of the hold has been spent, or else the controller has crashed.
pub spec fn is_hold_intact(was: Station, now: Station) -> Bool {
  not now.is_running() or hold_of(now) >= hold_of(was)
}

pub spec fn are_both_holds_intact(before: Lock, after: Lock) -> Bool {
  opaque
  is_hold_intact(before.stations.upper, after.stations.upper)
    and is_hold_intact(before.stations.lower, after.stations.lower)
}

// A controller that was down still is.
pub spec fn starts_nobody(before: Lock, after: Lock) -> Bool {
  (before.stations.upper.is_running() or not after.stations.upper.is_running())
    and (before.stations.lower.is_running() or not after.stations.lower.is_running())
}

pub spec fn adds_no_press(earlier: [Entry], journal: [Entry]) -> Bool {
  presses_in(journal, :upper) == presses_in(earlier, :upper)
    and presses_in(journal, :lower) == presses_in(earlier, :lower)
}

// Whether a side with a new press has a full hold, and any other is as it was.
pub spec fn begins_holds(before: Lock, after: Lock, earlier: [Entry], journal: [Entry]) -> Bool {
  opaque
  every side: Side {
    if presses_in(journal, side) > presses_in(earlier, side) {
      hold_of(after.stations.at(side)) == full_hold
    } else {
      after.stations.at(side) == before.stations.at(side)
    }
  }
}

// A tick keeps the rule if it leaves the holds alone until its presses, and then runs them down.
pub proof fn holds_add_up(
  a: Lock,
  b: Lock,
  c: Lock,
  d: Lock,
  first: [Entry],
  second: [Entry],
  third: [Entry],
  fourth: [Entry],
  side: Side,
) {
  about honors_presses(a, d, first, fourth, side), begins_holds(b, c, second, third)

  require adds_no_press(first, second) and are_both_holds_intact(a, b)
  require begins_holds(b, c, second, third)
  require adds_no_press(third, fourth) and starts_nobody(c, d)
  require spends_a_step_at_most(hold_of(c.stations.at(side)), d.stations.at(side))

  claim honors_presses(a, d, first, fourth, side)
}
