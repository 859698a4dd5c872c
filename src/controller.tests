fn record(standing: Standing, number: Int) -> Record { Record { standing, number } }

fn ticks(edit controller: Controller, count: Int, gate: Sensor) -> List<Actions> {
  var all = List<Actions>()
  for _ in 0..count { all.push(controller.tick(gate)) }
  all
}

const nothing = Actions {}

test "a whole turn: accept, open, close, confirm, grant, and hear back" {
  var controller = Controller.start(record(:waiting, 0))
  expect controller.receive(:grant(1))
    == Actions { save: record(:holding, 1), send: :ack(1), drive: :open }
  expect ticks(edit controller, 9, :ajar).all(actions => actions == nothing)
  expect ticks(edit controller, 5, :open)
    == [nothing, nothing, nothing, nothing, Actions { drive: :close }]
  expect ticks(edit controller, 9, each(Sensor.open, Sensor.ajar))
    .all(actions => actions == nothing)
  expect controller.tick(:shut) == Actions { save: record(:offering, 2), send: :grant(2) }
  expect controller.receive(:ack(2)) == Actions { save: record(:waiting, 2) }
  expect ticks(edit controller, 9, :shut).all(actions => actions == nothing)
}

test "a restarted holder orders its gate closed before it trusts the sensor" {
  var controller = Controller.start(record(:holding, 4))
  expect controller.tick(:shut) == Actions { drive: :close }
  expect controller.tick(:shut) == Actions { save: record(:offering, 5), send: :grant(5) }
}

test "a restarted giver repeats its grant, whatever older acknowledgments come" {
  var controller = Controller.start(record(:offering, 5))
  expect controller.receive(:ack(3)) == nothing
  grant = Actions { send: :grant(5) }
  expect ticks(edit controller, 5, :shut) == [grant, nothing, nothing, nothing, grant]
}

test "an old grant is acknowledged, and changes nothing" {
  saved = record(each(Standing.all), 5)
  number = each(0..=5)
  var controller = Controller.start(saved)
  expect controller.receive(:grant(number)) == Actions { send: :ack(number) }
  expect controller.record() == saved
}

test "a newer grant stands in for a lost acknowledgment" {
  var controller = Controller.start(record(:offering, 5))
  expect controller.receive(:grant(6)).save == record(:holding, 6)
}

test "a press begins a holder's turn again, however far it had got" {
  var controller = Controller.start(record(:waiting, 0))
  _ = controller.receive(:grant(1))
  _ = ticks(edit controller, each(0..=6), :open)
  expect controller.press() == Actions { drive: :open }
  expect ticks(edit controller, each(0, 9), each(Sensor.shut, Sensor.ajar))
    .all(actions => actions == nothing)
  expect ticks(edit controller, 5, :open)
    == [nothing, nothing, nothing, nothing, Actions { drive: :close }]
  expect controller.tick(:shut) == Actions { save: record(:offering, 2), send: :grant(2) }
}

test "a press does nothing without authority" {
  saved = record(each(Standing.offering, Standing.waiting), 5)
  var controller = Controller.start(saved)
  expect controller.press() == nothing
  expect controller == Controller.start(saved)
}
