const waiting = Record { standing: :waiting, number: 0 }
const holding = Record { standing: :holding, number: 1 }

fn started(saved: Record, edit journal: Journal) -> Station {
  var station = Station.new(:lower, saved)
  station.start(edit journal)
  station
}

test "a crash keeps just the actions that came before it" {
  (point, saved, reply) = each(
    (CrashPoint.before_save, waiting, false),
    (CrashPoint.before_send, holding, false),
    (CrashPoint.before_drive, holding, true),
  )
  var journal = Journal()
  var station = started(waiting, edit journal)
  expect (station.receive(:grant(1), point, edit journal) is not none) == reply
  expect station.saved == saved and station.gate == Gate {} and not station.is_running()
}

test "a crash after all the actions keeps them all" {
  var journal = Journal()
  var station = started(waiting, edit journal)
  expect station.receive(:grant(1), :after_all, edit journal) == Message.ack(1)
  expect station.saved == holding and station.gate.order == :open and not station.is_running()
  expect journal.last_items(2) == [:at(:lower, :ordered(:open)), :at(:lower, :crashed)]
}

test "a step that crashes before its save only takes the controller down" {
  var journal = Journal()
  var station = started(each(holding, waiting), edit journal)
  for _ in 0..each(0..=6) { _ = station.tick(none, edit journal) }

  before = station
  journal.clear()
  expect station.tick(:before_save, edit journal) is none
  expect station.saved == before.saved and station.gate == before.gate and not station.is_running()
  expect journal == [:at(:lower, :crashed)]
}

test "a controller that's down misses messages and ticks" {
  var journal = Journal()
  var station = Station.new(:lower, waiting)
  expect station.receive(:grant(1), none, edit journal) is none
  expect station.tick(none, edit journal) is none
  expect station.saved == waiting and journal == [:at(:lower, :missed(:grant(1)))]
}

test "the gate opens on its last order while the controller is down" {
  var journal = Journal()
  var station = started(waiting, edit journal)
  _ = station.receive(:grant(1), none, edit journal)
  _ = station.tick(:before_save, edit journal)
  for _ in 0..5 { station.move_gate(edit journal) }
  expect station.gate.sensor() == :open
}

test "an order to open that's still pending at a crash can't outlive the authority" {
  var journal = Journal()
  var station = started(waiting, edit journal)
  _ = station.receive(:grant(1), none, edit journal)
  _ = station.tick(:before_save, edit journal)
  station.start(edit journal)
  expect station.tick(none, edit journal) is none
  expect station.tick(none, edit journal) == Message.grant(2)
  station.move_gate(edit journal)
  expect station.gate.gap == 0
}

test "each press is journaled with its order, even if that was the last order too" {
  var journal = Journal()
  var station = started(holding, edit journal)
  for _ in 0..2 {
    journal.clear()
    expect station.takes_press()
    station.press(edit journal)
    expect journal == [:at(:lower, :pressed), :at(:lower, :ordered(:open))]
    expect station.saved == holding and station.gate == Gate { gap: 0, order: :open }
  }
}

test "a press leaves no mark on a controller that's down or has no authority" {
  var journal = Journal()
  before = if each(true, false) {
    Station.new(:lower, holding)
  } else {
    started(waiting, edit journal)
  }

  var station = copy before
  journal.clear()
  station.press(edit journal)
  expect not before.takes_press() and station == before and journal.is_empty()
}
