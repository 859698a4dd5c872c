import ./controller { Record }
import ./sides { Side }
import ./steps { Step, after_steps, in_flight }

test "with no faults, the sides take turns" {
  var lock = Lock.new(), journal = Journal()
  expect recover(edit lock, 0, edit journal) == 5
  expect lock.stations.lower.gate.gap == 3
  expect recover(edit lock, 0, edit journal) == 10
  expect lock.stations.upper.gate.gap == 3
  expect lock.stations.lower.saved == Record { standing: :waiting, number: 2 }
}

test "the slowest recovery starts from a grant that has only just been accepted" {
  var lock = Lock.new(), journal = Journal()
  lock.start(:upper, edit journal)
  lock.start(:lower, edit journal)
  for _ in 0..2 { lock.tick(:upper, none, edit journal) }
  lock.deliver(0, none, edit journal)
  expect recover(edit lock, 0, edit journal) == 13
}

test "after any history, a handover finishes" (steps: List<Step>) {
  var (lock, journal) = after_steps(steps)

  number = lock.handovers() + 1
  journal.clear()
  ticks = recover(edit lock, 0, edit journal)
  expect ticks <= 13 and ticks == journal.count(entry => entry == :tick)

  side: Side = if number % 2 == 1 { :lower } else { :upper }
  expect lock.stations.at(side).saved == Record { standing: :holding, number }
  expect lock.stations.at(side).gate.sensor() == :open
  expect lock.stations.at(side.other()).saved == Record { standing: :waiting, number }
}

test "a handover finishes even if every packet in flight is held back for good" {
  var lock = Lock.new(), journal = Journal()
  lock.start(:upper, edit journal)
  for _ in 0..2 { lock.tick(:upper, none, edit journal) }

  var on_time = copy lock
  lock.delay(0, Int.max_value(), edit journal)
  on_time.delay(0, 3, edit journal)
  expect recover(edit on_time, 2, edit journal) == 3
  expect recover(edit lock, 2, edit journal) == 7
  expect in_flight(lock).map(packet => packet.due) == [Int.max_value()]
}

// A tick with no faults, written without Faults.
fn plain_tick(edit lock: Lock, now: Int, edit journal: Journal) {
  journal.push(:tick)
  for side in Side.all { lock.start(side, edit journal) }
  arrivals = in_flight(lock).filter(packet => packet.due <= now or lock.network.ready.has(packet))
  lock.release(now)
  for packet in arrivals {
    at = lock.network.ready.find(packet) else panic("a packet only leaves when it's delivered")
    lock.deliver(at, none, edit journal)
  }

  for side in Side.all {
    lock.move_gate(side, edit journal)
    lock.tick(side, none, edit journal)
  }
}

test "recovery runs as plain ticks do" (steps: List<Step>, now: u8) {
  var (lock, journal) = after_steps(steps)

  var plain_lock = copy lock, plain_journal = copy journal
  ticks = recover(edit lock, now, edit journal)
  for tick in 1..=ticks {
    plain_tick(edit plain_lock, Int(now) + tick, edit plain_journal)
  }

  expect journal == plain_journal and lock.stations == plain_lock.stations
  expect in_flight(lock) == in_flight(plain_lock)
}
