import ./controller { Message }
import ./network { never_held }
import ./steps { Step, crash_between_steps, fetch, in_flight, watch_steps }

// Runs one side until it has issued its grant.
fn Lock.finish_turn(edit self, side: Side, edit journal: Journal) {
  @start(side, edit journal)
  while @stations.at(side).saved.holds() {
    @move_gate(side, edit journal)
    @tick(side, none, edit journal)
  }
}

// Each packet's side, message and due tick.
fn Lock.traffic(self) -> List<(Side, Message, Int)> {
  in_flight(self).map(packet => (packet.to, packet.message, packet.due))
}

test "an old grant doesn't restore authority, even after a restart" {
  var lock = Lock.new(), journal = Journal()
  lock.finish_turn(:upper, edit journal)
  lock.start(:lower, edit journal)
  lock.duplicate(0, 99, edit journal)
  lock.deliver(0, none, edit journal)
  lock.lose(fetch(edit lock, 1), edit journal)  // The acknowledgment.

  // The lower side gives authority back, and the upper gate starts to open.
  lock.finish_turn(:lower, edit journal)
  lock.deliver(fetch(edit lock, 1), none, edit journal)
  lock.move_gate(:upper, edit journal)

  crash_between_steps(edit lock, :lower, edit journal)
  lock.start(:lower, edit journal)
  expect lock.traffic()[0] == (:lower, :grant(1), 99)
  lock.deliver(fetch(edit lock, 0), none, edit journal)
  lock.move_gate(:lower, edit journal)
  expect lock.stations.lower.saved == Record { standing: :offering, number: 2 }
  expect (lock.stations.upper.gate.gap, lock.stations.lower.gate.gap, lock.handovers()) == (1, 0, 2)
}

test "a grant that was saved but never sent goes out after the restart" {
  var lock = Lock.new(), journal = Journal()
  lock.start(:upper, edit journal)
  lock.tick(:upper, none, edit journal)
  lock.tick(:upper, :before_send, edit journal)
  expect in_flight(lock).is_empty() and not lock.stations.upper.saved.holds()

  lock.start(:upper, edit journal)
  lock.tick(:upper, none, edit journal)
  expect lock.traffic() == [(:lower, :grant(1), never_held)]
}

test "one gate is shut after every step of any history" (steps: List<Step>) {
  _ = watch_steps(steps, lock => {
    expect lock.stations.upper.gate.gap == 0 or lock.stations.lower.gate.gap == 0
  })
}
