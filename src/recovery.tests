import ./controller { Record }
import ./steps { Step, take_step }

test "with no faults, the sides take turns" {
  var lock = Lock.new(), journal = Journal()
  expect recover(edit lock, edit journal) == 5
  expect lock.stations.lower.gate.gap == 3
  expect recover(edit lock, edit journal) == 10
  expect lock.stations.upper.gate.gap == 3
  expect lock.stations.lower.saved == Record { standing: :waiting, number: 2 }
}

test "the slowest recovery starts from a grant that has only just been accepted" {
  var lock = Lock.new(), journal = Journal()
  lock.start(:upper, edit journal)
  lock.start(:lower, edit journal)
  for _ in 0..2 { lock.tick(:upper, none, edit journal) }
  lock.deliver(0, none, edit journal)
  expect recover(edit lock, edit journal) == 13
}

test "after any history, a handover finishes" (steps: List<Step>) {
  var lock = Lock.new(), journal = Journal()
  for step in steps { take_step(edit lock, step, edit journal) }

  number = lock.handovers() + 1
  journal.clear()
  ticks = recover(edit lock, edit journal)
  expect ticks <= 13 and ticks == journal.count(entry => entry == :tick)

  side: Side = if number % 2 == 1 { :lower } else { :upper }
  expect lock.stations.at(side).saved == Record { standing: :holding, number }
  expect lock.stations.at(side).gate.sensor() == :open
  expect lock.stations.at(side.other()).saved == Record { standing: :waiting, number }
}
