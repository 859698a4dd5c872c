import ./journal { Event }
import ./recovery { recover }

fn history(scenario: Scenario, seed: Int, ticks: Int) -> (Lock, Journal) {
  var faults = Faults.new(scenario, seed), lock = Lock.new(), journal = Journal()
  for now in 1..=ticks { faults.run_tick(edit lock, now, edit journal) }
  (lock, journal)
}

fn fault_name(event: Event) -> Text? {
  match event {
    :lost(_) => "lost"
    :delayed(_, _) => "delayed"
    :copied(_, _) => "copied"
    :crashed => "crashed"
    else => none
  }
}

fn faults_in(scenario: Scenario) -> Text {
  var names = Set<Text>()
  for entry in history(scenario, 1, 500).1 {
    if entry is :at(_, event) and fault_name(event) is some(name) { names.add(name) }
  }

  names.keys().sorted().join(" ")
}

test "each scenario has its own faults, and no others" {
  expect Scenario.all.map(faults_in)
    == ["", "lost", "delayed", "copied", "crashed", "", "lost", "copied crashed delayed lost"]
  expect history(:jams, 1, 500).0.handovers() < history(:calm, 1, 500).0.handovers()
}

test "a seed repeats its run" (scenario: Scenario, seed: Int) {
  expect history(scenario, seed, 60).1 == history(scenario, seed, 60).1
}

test "another seed gives another run" {
  expect history(:storm, 1, 60).1 != history(:storm, 2, 60).1
}

test "the calm scenario runs just as recovery does" {
  var lock = Lock.new(), journal = Journal(), ticks = 0
  for _ in 0..3 { ticks += recover(edit lock, edit journal) }
  expect history(:calm, 1, ticks).1 == journal
}

test "in a blackout, both gates stay shut while the grant is repeated" {
  (lock, journal) = history(:blackout, 1, 100)
  expect not journal.any(entry => entry is :at(_, :moved(_)))
  expect journal.count(entry => entry == :at(:upper, :sent(:grant(1)))) == 25
  expect lock.handovers() == 0
}

test "a packet that's held back is left alone until it's due" {
  var faults = Faults.new(:calm, 1), lock = Lock.new(), journal = Journal()
  for now in 1..=2 { faults.run_tick(edit lock, now, edit journal) }
  lock.delay(0, 5, edit journal)
  for now in 3..=5 {
    faults.run_tick(edit lock, now, edit journal)
    expect lock.handovers() == if now == 5 { 1 } else { 0 }
  }
}
