// What happens in a run, in order.
import ./controller { Message, Order, Record }
import ./gate { Gap }

pub type Side = upper | lower

pub fn Side.other(self) -> Side {
  match self {
    :upper => :lower
    :lower => :upper
  }
}

// Something that happens at one side, or to a message on its way there.
pub type Event =
  | started(Record)
  | crashed
  | received(Message)
  | missed(Message)  // It arrived while the controller was down.
  | saved(Record)
  | sent(Message)
  | ordered(Order)
  | moved(Gap)

pub type Entry = at(Side, Event)

pub type Journal = List<Entry>
