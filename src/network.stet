// The packets that are on their way. Any number may be held back, so nothing here looks at one of
// those until it's the next to come due.
import ./controller { Message }
import ./sides { Side }

// When a packet was sent or copied: the tick, and how long the journal had grown within it.
pub data Stamp { tick: Int, entries: Size }

pub Stamp is Ordered

// `due` is the tick that it was last held back until.
pub data Packet { to: Side, message: Message, stamp: Stamp, due: Int = 0 }

pub type Network {
  pub readonly ready: List<Packet> = [],  // They aren't held back. Only `release` orders them.
  pub readonly held: Heap<Packet> = Heap(),
  pub readonly tick: Int = 0,  // The tick of the last release.
}
  claim is_heap(@held.items(), is_due_sooner)

fn is_due_sooner(packet: Packet, other: Packet) -> Bool { packet.due < other.due }

pub spec fn Network.packets(self) -> [Packet] { @ready + @held.items() }

// Whether one of the packets brings this message.
pub spec fn carries(packets: [Packet], to: Side, message: Message) -> Bool {
  any packet in packets { packet.to == to and packet.message == message }
}

// Whether the only change is one more ready packet, which brings this message.
pub spec fn has_sent(before: Network, after: Network, to: Side, message: Message) -> Bool {
  sent = after.ready.last() else return false
  after.ready == before.ready + [Packet { to, message, stamp: sent.stamp }]
    and after.held.items() == before.held.items()
}

pub fn Network.new() -> Network { Network {} }

pub fn Network.send(edit self, to: Side, message: Message, entries: Size) {
  @ready.push(Packet { to, message, stamp: Stamp { tick: @tick, entries } })
}

// Makes ready each packet that's due by tick `now`. It leaves the oldest last, so that a caller who
// works backward can remove each one without moving those that are still to come.
pub fn Network.release(edit self, now: Int) {
  @tick = now
  while @held.peek() is some(packet) and packet.due <= now {
    @ready.push(packet)
    @held.pop(is_due_sooner)
  }

  if @ready.size > 1 {
    @ready.sort_with((packet, other) => packet.stamp > other.stamp)
  }
}

// `at` is a position in `ready`, here and below. The last packet there fills the gap.
pub fn Network.remove(edit self, at: Int) -> Packet {
  require 0 <= at < @ready.size

  @ready.swap_remove(at)
}

pub fn Network.delay(edit self, at: Int, until: Int) {
  require 0 <= at < @ready.size

  packet = @remove(at)
  @held.push(Packet { ..packet, due: until }, is_due_sooner)
}

// Adds a copy of a packet, and holds the copy back.
pub fn Network.duplicate(edit self, at: Int, until: Int, entries: Size) {
  require 0 <= at < @ready.size

  @held.push(
    Packet { ..@ready[at], stamp: Stamp { tick: @tick, entries }, due: until },
    is_due_sooner,
  )
}
