// What happens in a run, in order.
import ./controller { Message, Order, Record }
import ./gate { Gap }
import ./sides { Side }

// Something that happens at one side, or to a message on its way there.
pub type Event =
  | started(Record)
  | crashed
  | received(Message)
  | missed(Message)  // It arrived while the controller was down.
  | pressed          // The keeper's press is carried out.
  | saved(Record)
  | sent(Message)
  | ordered(Order)
  | moved(Gap)
  | lost(Message)
  | delayed(Message, until: Int)
  | copied(Message, until: Int)  // The copy is held back.

pub type Entry = tick | at(Side, Event)  // :tick marks the start of each tick.

pub type Journal = List<Entry>

pub spec fn ticks_in(journal: [Entry]) -> Int { journal.count(entry => entry == :tick) }
