import ./faults { Faults }
import ./runs { after_ticks, history }
import ./steps { in_flight }
import ./tick { run_tick }

// Sends a grant to the lower side, with the entry that its station would write.
fn Network.send_grant(edit self, number: Int, edit journal: Journal) {
  journal.push(:at(:upper, :sent(:grant(number))))
  @send(:lower, :grant(number), journal)
}

// A network in its first tick, on which grants 1 to `count` have been sent.
fn with_grants(count: Int, edit journal: Journal) -> Network {
  var network = Network.new()
  network.release(1)
  for number in 1..=count { network.send_grant(number, edit journal) }
  network
}

// Removes a tick's packets, and returns their numbers in the order that they arrived.
fn Network.drain(edit self, now: Int) -> List<Int> {
  var numbers = List<Int>()
  for at in @release(now) { numbers.push(@remove(at).message.number()) }
  numbers
}

test "packets arrive in the order that they were sent, and one that's sent meanwhile waits" {
  var journal = Journal(), numbers = List<Int>()
  var network = with_grants(3, edit journal)
  for at in network.release(2) {
    number = network.remove(at).message.number()
    numbers.push(number)
    network.send_grant(number + 10, edit journal)
  }

  expect numbers == [1, 2, 3]
  expect network.drain(3) == [11, 12, 13]
}

test "a delayed packet keeps its place, though the journal is cleared between ticks" {
  var journal = Journal()
  var network = with_grants(3, edit journal)
  for at in network.release(2) { network.delay(at, 4, edit journal) }

  journal.clear()
  expect network.drain(3) == []
  network.send_grant(4, edit journal)
  expect network.drain(4) == [1, 2, 3, 4]
}

test "a copy's stamp is above that of the packet sent before it, and below the next one's" {
  var journal = Journal()
  var network = with_grants(1, edit journal)
  network.duplicate(0, 2, edit journal)
  network.send_grant(2, edit journal)
  expect network.ready[0].stamp < network.held.unordered()[0].stamp < network.ready[1].stamp
  expect network.drain(2) == [1, 1, 2]
}

// In these two, grant 1 is the only packet after tick 2.
test "a delayed packet is overtaken" {
  var (lock, journal) = history(:calm, 1, 2)
  lock.delay(0, 50, edit journal)
  for _ in 0..4 { lock.tick(:upper, none, edit journal) }
  expect in_flight(lock).map(packet => packet.due) == [50, never_held]
}

test "a packet that's held back is left alone until it's due" {
  var faults = Faults.new(:calm, 1)
  var (lock, journal) = after_ticks(edit faults, 2)
  lock.delay(0, 5, edit journal)
  for now in 3..=5 {
    run_tick(edit faults, edit lock, now, edit journal)
    expect lock.handovers() == if now == 5 { 1 } else { 0 }
  }
}
