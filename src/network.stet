// The packets that are on their way, and the order in which they arrive. Any number may be held
// back, so nothing here looks at one of those until it's the next to come due.
//
// A tick's packets arrive in the order in which they were sent or copied:
// 1. `send` and `duplicate` give each new packet a Stamp, which a delay doesn't change.
// 2. `release` sorts the ready packets by their stamps, with the oldest last, and returns Arrivals,
//    which goes through their positions backward.
// 3. A packet that leaves has its gap filled from the end, where replies are added too. So the
//    packets that are still to come never move, and a reply waits for the next release.
import ./controller { Message }
import ./journal { Entry, Journal }
import ./sides { Side }

// When a packet was sent or copied: the tick, and the journal's length once it had the entry for
// that. Each packet has an entry of its own, and the journal is only cleared between ticks, so a
// later packet has a higher stamp.
//
// A counter would be simpler, but it could overflow, and a tick is proved to panic only when the
// grant numbers run out. The tick and the journal's length already fit, so they add no limit.
pub data Stamp { tick: Int, entries: Size }

pub Stamp is Ordered

pub const never_held = 0  // It's before the first tick, so any release finds such a packet due.

// `due` is the tick that it was last held back until.
pub data Packet { to: Side, message: Message, stamp: Stamp, due: Int = never_held }

// The positions in `ready` of a tick's packets, from the oldest to the newest.
pub type Arrivals { pub readonly left: Size }

pub Arrivals is Iterator {
  fn next(edit self) -> Size? {
    if @left == 0 { return none }
    @left -= 1
    @left
  }
}

pub type Network {
  pub readonly ready: List<Packet> = [],  // They aren't held back. Only `release` orders them.
  pub readonly held: Heap<Packet> = Heap(),
  pub readonly tick: Int = 0,  // The tick of the last release.
}
  claim is_heap(@held.items(), is_due_sooner)

fn is_due_sooner(packet: Packet, other: Packet) -> Bool { packet.due < other.due }

pub spec fn Network.packets(self) -> [Packet] { @ready + @held.items() }

pub spec fn Network.copies(self, to: Side, message: Message) -> Int {
  opaque

  claim result >= 0

  @packets().count(packet => packet.to == to and packet.message == message)
}

// Whether this message has `count` more copies on their way, and every other has as many as it had.
spec fn adds_copies(
  before: Network,
  after: Network,
  to: Side,
  message: Message,
  count: Int,
) -> Bool {
  every side: Side {
    every named: Message {
      added = if side == to and named == message { count } else { 0 }
      after.copies(side, named) == before.copies(side, named) + added
    }
  }
}

spec fn keeps_copies(before: Network, after: Network) -> Bool {
  every to: Side {
    every message: Message { after.copies(to, message) == before.copies(to, message) }
  }
}

// Whether one of the packets brings this message.
pub spec fn carries(packets: [Packet], to: Side, message: Message) -> Bool {
  any packet in packets { packet.to == to and packet.message == message }
}

// Whether the only change is one more ready packet, which brings this message.
pub spec fn has_sent(before: Network, after: Network, to: Side, message: Message) -> Bool {
  sent = after.ready.last() else return false
  after.ready == before.ready + [Packet { to, message, stamp: sent.stamp }]
    and after.held.items() == before.held.items()
}

pub fn Network.new() -> Network { Network {} }

// The stamp for a new packet, whose entry has to be in the journal already.
fn Network.stamp(self, journal: [Entry]) -> Stamp { Stamp { tick: @tick, entries: journal.size } }

// Adds a message that its station has just journaled as sent.
pub fn Network.send(edit self, to: Side, message: Message, journal: [Entry]) {
  claim adds_copies(old self, self, to, message, 1)

  @ready.push(Packet { to, message, stamp: @stamp(journal) })
}

// Makes ready each packet that's due by tick `now`, and returns the order in which they all arrive.
pub fn Network.release(edit self, now: Int) -> ignorable Arrivals {
  claim terminates
  claim never panics

  // No packet is lost or invented, and none is released early or late.
  claim is_permutation(@packets(), (old self).packets())
  claim keeps_copies(old self, self)
  claim every packet in old @ready { @ready.has(packet) }
  claim every packet in @ready { packet.due <= now or (old @ready).has(packet) }
  claim every packet in @held.items() { packet.due > now }

  claim every at in 1..@ready.size { @ready[at - 1].stamp >= @ready[at].stamp }
  claim result.left == @ready.size

  @tick = now
  while @held.peek() is some(packet) and packet.due <= now {
    decreases @held.size

    @ready.push(packet)
    @held.pop(is_due_sooner)
  }

  if @ready.size > 1 {
    @ready.sort_with((packet, other) => packet.stamp > other.stamp)
  }

  Arrivals { left: @ready.size }
}

// `at` is a position in `ready`, here and below.
pub fn Network.remove(edit self, at: Int) -> Packet {
  require 0 <= at < @ready.size
  claim result == (old @ready)[at] and @ready.size == old @ready.size - 1
  claim @ready[..at] == (old @ready)[..at]
  claim adds_copies(old self, self, result.to, result.message, -1)

  @ready.swap_remove(at)
}

pub fn Network.lose(edit self, at: Int, edit journal: Journal) {
  require 0 <= at < @ready.size

  packet = @remove(at)
  journal.push(:at(packet.to, :lost(packet.message)))
}

pub fn Network.delay(edit self, at: Int, until: Int, edit journal: Journal) {
  require 0 <= at < @ready.size
  claim keeps_copies(old self, self)

  packet = @remove(at)
  journal.push(:at(packet.to, :delayed(packet.message, until)))
  @held.push(Packet { ..packet, due: until }, is_due_sooner)
}

// Adds a copy of a packet, and holds the copy back.
pub fn Network.duplicate(edit self, at: Int, until: Int, edit journal: Journal) {
  require 0 <= at < @ready.size
  claim adds_copies(old self, self, @ready[at].to, @ready[at].message, 1)

  packet = @ready[at]
  journal.push(:at(packet.to, :copied(packet.message, until)))
  @held.push(Packet { ..packet, stamp: @stamp(journal), due: until }, is_due_sooner)
}
