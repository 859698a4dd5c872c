import ./controller { Sensor }
import ./gate { Gate }
import ./journal { Entry, Event, Journal }
import ./lock { Lock }
import ./recovery { recover }
import ./runs { history, watch_ticks }

fn fault_name(event: Event) -> Text? {
  match event {
    :lost(_) => "lost"
    :delayed(_, _) => "delayed"
    :copied(_, _) => "copied"
    :crashed => "crashed"
    :pressed => "pressed"
    else => none
  }
}

fn faults_in(scenario: Scenario) -> Text {
  var names = Set<Text>()
  for entry in history(scenario, 1, 500).1 {
    if entry is :at(_, event) and fault_name(event) is some(name) { names.add(name) }
  }

  names.keys().sorted().join(" ")
}

test "each scenario has its own faults, and no others" {
  expect Scenario.all.map(faults_in)
    == ["", "lost", "delayed", "copied", "crashed", "", "lost", "copied crashed delayed lost"]
  expect history(:jams, 1, 500).0.handovers() < history(:calm, 1, 500).0.handovers()
}

const long_run = 20_000  // In ticks. It's enough to measure a chance to within 2 points.

fn count_events(journal: [Entry], is_counted: fn(Event) -> Bool) -> Int {
  journal.count(entry => entry is :at(_, event) and is_counted(event))
}

// A fault that never or always happens has to do just that.
fn is_about(percent: Int, hits: Int, chances: Int) -> Bool {
  slack = if percent == 0 or percent == 100 { 0 } else { 2 }
  (percent - slack) * chances <= 100 * hits <= (percent + slack) * chances
}

// The chances in these tests are README.md's, and mustn't be read from Scenario.
test "each scenario loses, delays and repeats its share of the messages" {
  (scenario, lose, delay, repeat) = each(
    (Scenario.calm, 0, 0, 0),
    (Scenario.lossy, 50, 0, 0),
    (Scenario.slow, 0, 60, 0),
    (Scenario.echoes, 0, 0, 70),
    (Scenario.crashes, 0, 0, 0),
    (Scenario.jams, 0, 0, 0),
    (Scenario.blackout, 100, 0, 0),
    (Scenario.storm, 20, 25, 50),
  )
  (_, journal) = history(scenario, 1, long_run)
  lost = count_events(journal, event => event is :lost(_))
  delayed = count_events(journal, event => event is :delayed(_, _))
  arrived = count_events(journal, event => event is :received(_) | :missed(_))
  expect lost + delayed + arrived > 1000
  expect is_about(lose, lost, lost + delayed + arrived)
  expect is_about(delay, delayed, delayed + arrived)
  expect is_about(repeat, count_events(journal, event => event is :copied(_, _)), arrived)
}

test "controllers crash in their share of the steps, and restart in 30% of the ticks" {
  (scenario, crash) = each((Scenario.crashes, 10), (Scenario.storm, 5))
  (_, journal) = history(scenario, 1, long_run)
  var down = 2, steps = 0, ticks_down = 0
  for entry in journal {
    match entry {
      :tick => {
        steps += 2 - down  // It's a shade too many, since a message may crash one first.
        ticks_down += down
      }
      :at(_, :started(_)) => {
        down -= 1
        steps += 1
      }
      :at(_, :received(_)) => steps += 1
      :at(_, :crashed) => down += 1
      else => {}
    }
  }

  expect is_about(crash, count_events(journal, event => event == :crashed), steps)
  expect is_about(30, count_events(journal, event => event is :started(_)), ticks_down)
}

test "a crash can come before the save, before the send, or before the order" {
  (_, journal) = history(:crashes, 1, long_run)
  var last_steps = Set<Text>(), number = 0
  for at, entry in journal {
    if entry is :at(:lower, :saved(record)) { number = record.number }
    if entry is :at(:lower, :received(:grant(granted))) and granted > number {
      match journal[at + 1..] {
        [:at(:lower, :crashed), ..] => _ = last_steps.add("received")
        [:at(:lower, :saved(_)), :at(:lower, :crashed), ..] => _ = last_steps.add("saved")
        [_, :at(:lower, :sent(_)), :at(:lower, :crashed), ..] => _ = last_steps.add("sent")
        else => {}
      }
    }
  }

  expect last_steps.keys().sorted() == ["received", "saved", "sent"]
}

test "a gate that has somewhere to go sticks in its share of the ticks" {
  scenario = each(Scenario.all)
  jam = match scenario {
    :jams => 70
    :storm => 20
    :calm | :lossy | :slow | :echoes | :crashes | :blackout => 0
  }

  var faults = Faults.new(scenario, 1), before = [Gate {}, Gate {}], driven = 0, stuck = 0
  _ = watch_ticks(edit faults, long_run, lock => {
    after = [lock.stations.upper.gate, lock.stations.lower.gate]
    for at, gate in before {
      if gate.sensor() != (if gate.order == :open { Sensor.open } else { Sensor.shut }) {
        driven += 1
        if after[at].gap == gate.gap { stuck += 1 }
      }
    }

    before = after
  })

  expect is_about(jam, stuck, driven)
}

test "a delay or a copy is held back for 1 to 40 ticks" {
  var now = 0, waits = Set<Int>()
  for entry in history(each(Scenario.slow, Scenario.echoes), 1, long_run).1 {
    match entry {
      :tick => now += 1
      :at(_, :delayed(_, until) | :copied(_, until)) => _ = waits.add(until - now)
      else => {}
    }
  }

  expect waits.keys().sorted() == List.filled_by(40, at => at + 1)
}

test "slow messages arrive out of order" {
  numbers = history(:slow, 1, 500).1.filter_map(entry => {
    if entry is :at(:lower, :received(:grant(number))) { number } else { none }
  })

  expect not numbers.is_sorted()
}

test "a seed repeats its run" (scenario: Scenario, seed: Int) {
  expect history(scenario, seed, 60).1 == history(scenario, seed, 60).1
}

test "another seed gives another run" {
  expect history(:storm, 1, 60).1 != history(:storm, 2, 60).1
}

test "the calm scenario runs just as recovery does" {
  var lock = Lock.new(), journal = Journal(), ticks = 0
  for _ in 0..3 { ticks += recover(edit lock, ticks, edit journal) }
  expect history(:calm, 1, ticks).1 == journal
}

test "in a blackout, both gates stay shut while the grant is repeated" {
  (lock, journal) = history(:blackout, 1, 100)
  expect not journal.any(entry => entry is :at(_, :moved(_)))
  expect journal.count(entry => entry == :at(:upper, :sent(:grant(1)))) == 25
  expect lock.handovers() == 0
}
