// Builds what a command should print, so that a test spells out only the lines that it's about.
// It mustn't use src/report.stet, whose words it checks.
import ../sides { Side }

pub data Summary {
  handovers: Int,
  sent: Int,
  lost: Int = 0,
  delayed: Int = 0,
  repeated: Int = 0,
  crashes: Int = 0,
  old_grants: Int = 0,
  recovery: Int,
}

pub fn Summary.text(self) -> Text {
  """
    handovers   {@handovers}
    messages    {@sent} sent, {@lost} lost, {@delayed} delayed, {@repeated} repeated
    crashes     {@crashes}
    old grants  {@old_grants} refused
    recovery    within {@recovery} ticks of the faults stopping
    The two gates were never open together.

    """
}

// Each item of `events` is a line, or one of the stretches below.
pub fn printout(events: [Text], summary: Summary) -> Text {
  events.join("\n") + "\n\n" + summary.text()
}

// Ticks 1 and 2, with no faults.
pub const opening: Text = """
      1  upper  starts from its record: holding 0
      1  lower  starts from its record: waiting 0
      1  upper  orders its gate to close
      2  upper  saves its record: offering 1
      2  upper  sends grant 1
  """

// A whole handover with no faults, from the tick after the order to close `side`'s open gate.
pub fn hands_over(tick: Int, side: Side, grant: Int) -> Text {
  shuts_and_offers(tick, side, grant) + "\n" + takes_over(tick + 3, side.other(), grant)
}

fn shuts_and_offers(tick: Int, side: Side, grant: Int) -> Text {
  [
    line(tick, side, "gate is 2/3 open"),
    line(tick + 1, side, "gate is 1/3 open"),
    line(tick + 2, side, "gate is shut"),
    line(tick + 2, side, "saves its record: offering {grant}"),
    line(tick + 2, side, "sends grant {grant}"),
  ].join("\n")
}

// From a grant's arrival at `side` until its gate is fully open.
pub fn takes_over(tick: Int, side: Side, grant: Int) -> Text {
  accepts(tick, side, grant) + "\n" + finishes_opening(tick + 1, side, grant)
}

pub fn accepts(tick: Int, side: Side, grant: Int) -> Text {
  [
    line(tick, side, "receives grant {grant}"),
    line(tick, side, "saves its record: holding {grant}"),
    line(tick, side, "sends ack {grant}"),
    line(tick, side, "orders its gate to open"),
    line(tick, side, "gate is 1/3 open"),
  ].join("\n")
}

pub fn finishes_opening(tick: Int, side: Side, grant: Int) -> Text {
  [
    line(tick, side.other(), "receives ack {grant}"),
    line(tick, side.other(), "saves its record: waiting {grant}"),
    line(tick, side, "gate is 2/3 open"),
    line(tick + 1, side, "gate is fully open"),
  ].join("\n")
}

fn line(tick: Int, side: Side, event: Str) -> Text {
  "{tick}".pad_start(5) + "  {side.name}  {event}"
}
