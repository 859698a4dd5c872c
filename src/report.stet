// Puts a run into words.
import ./controller { Message, Record }
import ./gate { travel }
import ./journal { Event }
import ./simulation { Observation, Totals }

// Returns none for the start of a tick, unless it's the first one without faults.
pub fn trace_line(faulty_ticks: Int, seen: Observation) -> Text? {
  tick = "{seen.tick}".pad_start(5)
  match seen.entry {
    :tick => if seen.tick - 1 == faulty_ticks { "{tick}  --- the faults stop ---" } else { none }
    :at(side, event) => {
      remark = if seen.is_old_grant { ", an old copy" } else { "" }
      "{tick}  {side.name}  {describe(event)}{remark}"
    }
  }
}

fn describe(event: Event) -> Text {
  match event {
    :started(record) => "starts from its record: {record_text(record)}"
    :crashed => "CRASHES"
    :received(message) => "receives {message_text(message)}"
    :missed(message) => "is down, and misses {message_text(message)}"
    :pressed => "the keeper presses open"
    :saved(record) => "saves its record: {record_text(record)}"
    :sent(message) => "sends {message_text(message)}"
    :ordered(order) => "orders its gate to {order.name}"
    :moved(0) => "gate is shut"
    :moved(gap) if gap == travel => "gate is fully open"
    :moved(gap) => "gate is {gap}/{travel} open"
    :lost(message) => "(incoming {message_text(message)} is lost)"
    :delayed(message, until) => "(incoming {message_text(message)} is delayed until tick {until})"
    :copied(message, until) => "(incoming {message_text(message)} will come again at tick {until})"
  }
}

fn record_text(record: Record) -> Text { "{record.standing.name} {record.number}" }

pub fn message_text(message: Message) -> Text {
  match message {
    :grant(number) => "grant {number}"
    :ack(number) => "ack {number}"
  }
}

// For runs in which the referee found no breach.
pub fn summary(totals: Totals) -> Text {
  """
    handovers   {totals.handovers}
    messages    {totals.sent} sent, {totals.lost} lost, {totals.delayed} delayed, {totals.copied} repeated
    crashes     {totals.crashes}
    old grants  {totals.old_grants} refused
    recovery    within {totals.longest_recovery} ticks of the faults stopping
    The two gates were never open together.
    """
}
