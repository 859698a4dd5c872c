// What it means for the journal to show all that happens to the lock.
import ../controller { Message, Record }
import ../gate { Gate }
import ../journal { Entry, Event }
import ../lock { Lock }
import ../sides { BySide, Side }
import ../station { Station }

// What a reader of the journal can tell of one side.
pub data Sketch { saved: Record, gate: Gate, is_running: Bool }

pub type Picture = BySide<Sketch>

// Whether the entries that were added to the journal account for the change in the lock.
pub spec fn is_journaled(before: Lock, after: Lock, earlier: [Entry], journal: [Entry]) -> Bool {
  opaque
  earlier.is_prefix_of(journal)
    and shows_the_stations(before, after, earlier, journal)
    and shows_the_messages(before, after, earlier, journal)
    and delivers_only_sent(before, after, earlier, journal)
}

// A reader whose picture of the stations was right before is right after.
spec fn shows_the_stations(before: Lock, after: Lock, earlier: [Entry], journal: [Entry]) -> Bool {
  every start: Picture {
    if replayed(start, earlier) == picture_of(before) {
      replayed(start, journal) == picture_of(after)
    }
  }
}

// No message enters or leaves the network without an entry, and no entry invents one.
spec fn shows_the_messages(before: Lock, after: Lock, earlier: [Entry], journal: [Entry]) -> Bool {
  every to: Side {
    every message: Message {
      unexplained(after, journal, to, message) == unexplained(before, earlier, to, message)
    }
  }
}

// A message that wasn't on its way, and that nobody has sent since, hasn't arrived and still isn't
// on its way.
spec fn delivers_only_sent(before: Lock, after: Lock, earlier: [Entry], journal: [Entry]) -> Bool {
  every to: Side {
    every message: Message {
      new_sends = sends(journal, to, message) - sends(earlier, to, message)
      new_sends >= 0
        and if before.network.copies(to, message) + new_sends == 0 {
          after.network.copies(to, message) == 0
            and arrivals(journal, to, message) == arrivals(earlier, to, message)
        }
    }
  }
}

spec fn sends(journal: [Entry], to: Side, message: Message) -> Int {
  journal.count(entry => entry == :at(to.other(), :sent(message)))
}

spec fn arrivals(journal: [Entry], to: Side, message: Message) -> Int {
  journal.count(entry => entry == :at(to, :received(message)) or entry == :at(to, :missed(message)))
}

// Whether the added entries show a station's change and nothing at the other side.
pub spec fn shows_change(
  before: Station,
  after: Station,
  earlier: [Entry],
  journal: [Entry],
) -> Bool {
  earlier.is_prefix_of(journal) and every start: Picture {
    known = replayed(start, earlier)
    if known.at(before.side) == sketch_of(before) {
      replayed(start, journal).at(before.side) == sketch_of(after)
        and replayed(start, journal).at(before.side.other()) == known.at(before.side.other())
    }
  }
}

// Whether the added entries show a side taking and sending just these messages.
pub spec fn shows_exchange(
  side: Side,
  taken: Message?,
  sent: Message?,
  earlier: [Entry],
  journal: [Entry],
) -> Bool {
  every to: Side {
    every message: Message {
      copies_shown(journal, to, message) - copies_shown(earlier, to, message)
          == if to == side and taken == message {
            -1
          } else if to != side and sent == message {
            1
          } else {
            0
          }
        and sends(journal, to, message) - sends(earlier, to, message)
          == (if to != side and sent == message { 1 } else { 0 })
        and arrivals(journal, to, message) - arrivals(earlier, to, message)
          == (if to == side and taken == message { 1 } else { 0 })
    }
  }
}

pub spec fn picture_of(lock: Lock) -> Picture {
  BySide { upper: sketch_of(lock.stations.upper), lower: sketch_of(lock.stations.lower) }
}

spec fn sketch_of(station: Station) -> Sketch {
  Sketch { saved: station.saved, gate: station.gate, is_running: station.controller is not none }
}

// The picture that a reader who began with `start` has after reading the entries.
pub spec fn replayed(start: Picture, entries: [Entry]) -> Picture {
  last = entries.last() else return start
  after_entry(replayed(start, entries[..entries.size - 1]), last)
}

pub spec fn after_entry(picture: Picture, entry: Entry) -> Picture {
  match entry {
    :tick => picture
    :at(:upper, event) => BySide { ..picture, upper: after_event(picture.upper, event) }
    :at(:lower, event) => BySide { ..picture, lower: after_event(picture.lower, event) }
  }
}

spec fn after_event(sketch: Sketch, event: Event) -> Sketch {
  match event {
    :started(_) => Sketch { ..sketch, is_running: true }
    :crashed => Sketch { ..sketch, is_running: false }
    :saved(saved) => Sketch { ..sketch, saved }
    :ordered(order) => Sketch { ..sketch, gate: Gate { ..sketch.gate, order } }
    :moved(gap) => Sketch { ..sketch, gate: Gate { ..sketch.gate, gap } }
    :received(_) | :missed(_) | :pressed | :sent(_) => sketch
    :lost(_) | :delayed(_, _) | :copied(_, _) => sketch
  }
}

// The copies of a message that are on their way to a side, less those that the journal shows.
spec fn unexplained(lock: Lock, journal: [Entry], to: Side, message: Message) -> Int {
  lock.network.copies(to, message) - copies_shown(journal, to, message)
}

spec fn copies_shown(journal: [Entry], to: Side, message: Message) -> Int {
  journal.sum(entry => copies_added(entry, to, message))
}

spec fn copies_added(entry: Entry, to: Side, message: Message) -> Int {
  match entry {
    :at(side, :sent(named)) if side != to and named == message => 1
    :at(side, :copied(named, _)) if side == to and named == message => 1
    :at(side, :received(named) | :missed(named) | :lost(named))
      if side == to and named == message => -1
    else => 0
  }
}

pub proof fn steps_add_up(
  a: Lock,
  b: Lock,
  c: Lock,
  first: [Entry],
  second: [Entry],
  third: [Entry],
) {
  about is_journaled(a, b, first, second), is_journaled(b, c, second, third)
  claim if is_journaled(a, b, first, second) and is_journaled(b, c, second, third) {
    is_journaled(a, c, first, third)
  }
}
