// The whole canal lock: two stations, and the network between them. Each method is one thing that
// can happen, and a caller may choose them in any order, so the claims on Lock cover every run.
import ./controller { Record }
import ./gate { Gate, travel }
import ./journal { Journal }
import ./network { Arrivals, Network, has_sent }
import ./proofs/presses { adds_no_press, are_both_holds_intact }
import ./proofs/repeats { repeat_limit, ticks_to_repeat }
import ./proofs/replay { is_journaled }
import ./sides { BySide, Side }
import ./station { CrashPoint, Station }

pub type Lock { pub readonly stations: BySide<Station>, pub readonly network: Network }
  // The two gates are never open together, not even by a crack.
  claim @stations.upper.gate.gap == 0 or @stations.lower.gate.gap == 0

  // At most one side has authority.
  claim @stations.upper.saved.standing != :holding or @stations.lower.saved.standing != :holding

  // Authority that was given away only comes back under a higher number, and no number goes down.
  claim every method {
    only_advances(old @stations.upper.saved, @stations.upper.saved)
      and only_advances(old @stations.lower.saved, @stations.lower.saved)
  }

  // Authority is never lost: one side has it, or it's on its way there.
  claim is_turn_of(@stations.upper.saved, @stations.lower.saved)
    or is_turn_of(@stations.lower.saved, @stations.upper.saved)

  // No message is ahead of its sender's disk. That's why an old copy can't pass for a new one.
  claim every packet in @network.packets() {
    packet.message.number() <= @stations.at(packet.to.other()).saved.number
  }

  // While a grant that could still be accepted is on its way, both gates are shut and will stay so.
  claim every packet in @network.packets() {
    if packet.message is :grant(number) and number > @stations.at(packet.to).saved.number {
      @stations.upper.gate == Gate { gap: 0, order: :close }
        and @stations.lower.gate == Gate { gap: 0, order: :close }
    }
  }

  claim @stations.upper.side == :upper and @stations.lower.side == :lower

spec fn only_advances(before: Record, after: Record) -> Bool {
  if before.standing != :holding and after.standing == :holding {
    after.number > before.number
  } else {
    after.number >= before.number
  }
}

// Whether `own` is the side that accepted the latest grant. It still holds, or has issued the next
// grant, which `other` hasn't yet accepted.
pub spec fn is_turn_of(own: Record, other: Record) -> Bool {
  other.standing != :holding and match own.standing {
    :holding => own.number == other.number
    :offering => own.number == other.number + 1
    :waiting => false
  }
}

// Whether the holder's gate is fully open, and the other side has heard that its grant arrived.
pub spec fn is_handed_over(lock: Lock) -> Bool {
  is_handed_to(lock, :upper) or is_handed_to(lock, :lower)
}

spec fn is_handed_to(lock: Lock, side: Side) -> Bool {
  lock.stations.at(side).saved.standing == :holding
    and lock.stations.at(side).gate.gap == travel
    and lock.stations.at(side.other()).saved.standing == :waiting
}

// Both gates are shut, the upper side has authority, and neither controller has started.
pub fn Lock.new() -> Lock {
  upper = Station.new(:upper, Record { standing: :holding, number: 0 })
  lower = Station.new(:lower, Record { standing: :waiting, number: 0 })
  Lock { stations: BySide { upper, lower }, network: Network.new() }
}

// How many grants have been accepted. They're numbered from 1.
pub fn Lock.handovers(self) -> Int {
  // It's the holder's number, and a grant that's still on its way doesn't count.
  claim every side: Side {
    own = @stations.at(side).saved
    if is_turn_of(own, @stations.at(side.other()).saved) {
      result == if own.standing == :holding { own.number } else { own.number - 1 }
    }
  }

  min(@stations.upper.saved.number, @stations.lower.saved.number)
}

pub fn Lock.widest_gap(self) -> Int { max(@stations.upper.gate.gap, @stations.lower.gate.gap) }

pub fn Lock.start(edit self, side: Side, edit journal: Journal) {
  claim is_journaled(old self, self, old journal, journal)
  claim adds_no_press(old journal, journal)

  @stations.at(side).start(edit journal)
}

pub fn Lock.press(edit self, side: Side, edit journal: Journal) {
  claim is_journaled(old self, self, old journal, journal)

  @stations.at(side).press(edit journal)
}

pub fn Lock.move_gate(edit self, side: Side, edit journal: Journal) {
  claim is_journaled(old self, self, old journal, journal)

  @stations.at(side).move_gate(edit journal)
}

pub fn Lock.tick(edit self, side: Side, crash: CrashPoint?, edit journal: Journal) {
  claim is_journaled(old self, self, old journal, journal)
  claim adds_no_press(old journal, journal)

  // While its disk has an offer, each tick of a running controller puts the grant on the network or
  // brings that closer. That goes for one that has just restarted, too.
  spec before = (old self).stations.at(side)
  claim if before.saved.standing == :offering and before.is_running() and crash is none {
    @stations.at(side).saved == before.saved
      and (has_sent(old @network, @network, side.other(), :grant(before.saved.number))
        or 1 <= ticks_to_repeat(@stations.at(side)) < ticks_to_repeat(before) <= repeat_limit)
  }

  sent = @stations.at(side).tick(crash, edit journal)
  if sent is some(message) { @network.send(side.other(), message, journal) }
}

pub fn Lock.release(edit self, now: Int) -> ignorable Arrivals { @network.release(now) }

// `at` is a position in `network.ready`, here and below.
pub fn Lock.deliver(edit self, at: Int, crash: CrashPoint?, edit journal: Journal) {
  require 0 <= at < @network.ready.size
  claim is_journaled(old self, self, old journal, journal)
  claim adds_no_press(old journal, journal) and are_both_holds_intact(old self, self)
  claim @network.ready.size >= old @network.ready.size - 1

  packet = @network.remove(at)
  sent = @stations.at(packet.to).receive(packet.message, crash, edit journal)
  if sent is some(message) { @network.send(packet.to.other(), message, journal) }
}

pub fn Lock.lose(edit self, at: Int, edit journal: Journal) {
  require 0 <= at < @network.ready.size
  claim is_journaled(old self, self, old journal, journal)
  claim adds_no_press(old journal, journal)

  @network.lose(at, edit journal)
}

pub fn Lock.delay(edit self, at: Int, until: Int, edit journal: Journal) {
  require 0 <= at < @network.ready.size
  claim is_journaled(old self, self, old journal, journal)
  claim adds_no_press(old journal, journal)

  @network.delay(at, until, edit journal)
}

// Adds a copy of a packet, and holds the copy back.
pub fn Lock.duplicate(edit self, at: Int, until: Int, edit journal: Journal) {
  require 0 <= at < @network.ready.size
  claim is_journaled(old self, self, old journal, journal)
  claim adds_no_press(old journal, journal)

  @network.duplicate(at, until, edit journal)
}
