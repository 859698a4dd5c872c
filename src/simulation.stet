// One run: a spell of faults, and then calm until a handover has finished.
import ./fault_source { FaultSource }
import ./faults { Faults, Scenario }
import ./journal { Entry, Journal }
import ./lock { Lock }
import ./player { Player }
import ./proofs/replay { Picture, picture_of, replayed }
import ./recovery { recover, recovery_limit }
import ./referee { Breach, Referee }
import ./script { Script }
import ./tick { run_tick }

pub type Ticks = Int where it >= 0, "can't be negative"

pub data Plan { scenario: Scenario, seed: Int, faulty_ticks: Ticks }

// What happened, in one run or in several.
pub data Totals {
  handovers: Int = 0,
  sent: Int = 0,
  lost: Int = 0,
  delayed: Int = 0,
  copied: Int = 0,
  crashes: Int = 0,
  old_grants: Int = 0,
  longest_recovery: Int = 0,  // In ticks.
}

pub data Observation { tick: Int, entry: Entry, is_old_grant: Bool }

pub data RuleBroken { seed: Int?, tick: Int, breach: Breach }  // A script has no seed.

// Adds the run to `totals`, and passes each entry of its journal to `show`. It can't reach the
// clock or any other source of chance, so its plan alone decides the run.
pub fn run<E>(plan: Plan, edit totals: Totals, show: fn(Observation) fails E) fails E | RuleBroken
    uses nothing {
  claim keeps_longest_recovery(old totals, totals)

  // The faults are the plan's, they last just as long as it says, and a recovery always follows.
  claim before run_tick(_, _, _, _) { Faults.new(plan.scenario, plan.seed) returned _ }
  claim before recover(_, last_tick, _) {
    last_tick == plan.faulty_ticks and run_tick.calls.size == plan.faulty_ticks
  }

  claim if succeeds { recover returned _ }

  // A breach ends the run, and is reported under the seed that repeats it.
  claim if succeeds { Referee.check never failed _ }
  claim if fails RuleBroken(broken) { broken.seed == plan.seed }

  var faults = Faults.new(plan.scenario, plan.seed)
  run_under(edit faults, plan.faulty_ticks, plan.seed, edit totals, show)
}

// The same, for a script's faults. Returns the numbers of its unmet lines, in rising order.
pub fn play<E>(take script: Script, edit totals: Totals, show: fn(Observation) fails E) -> List<Int>
    fails E | RuleBroken uses nothing {
  claim keeps_longest_recovery(old totals, totals)

  // The faults last just as long as the script says, and a recovery always follows.
  claim before recover(_, last_tick, _) {
    last_tick == old script.ticks and run_tick.calls.size == old script.ticks
  }

  claim if succeeds { recover returned _ and Referee.check never failed _ }

  var player = Player.new(take script.lines)
  run_under(edit player, script.ticks, none, edit totals, show)
  player.unmet_lines()
}

// A run never hides an earlier run's longer recovery, and never adds one that's over the limit.
spec fn keeps_longest_recovery(before: Totals, after: Totals) -> Bool {
  before.longest_recovery <= after.longest_recovery <= max(before.longest_recovery, recovery_limit)
}

// `seed` is only for reporting a breach.
fn run_under<E>(
  edit faults: any FaultSource,
  faulty_ticks: Ticks,
  seed: Int?,
  edit totals: Totals,
  show: fn(Observation) fails E,
) fails E | RuleBroken {
  claim keeps_longest_recovery(old totals, totals)
  claim if fails RuleBroken(broken) { broken.seed == seed }

  var lock = Lock.new(), journal = Journal()
  var observer = Observer { seed }
  for done in 0..faulty_ticks {
    // What the referee has judged is the real lock, after every tick.
    invariant journal.is_empty() and observer.referee.sees(picture_of(lock))

    spec before = picture_of(lock)
    run_tick(edit faults, edit lock, done + 1, edit journal)
    prove replayed(before, journal) == picture_of(lock)
    observer.read(journal, edit totals, show)
    journal.clear()
  }

  recovery_ticks = recover(edit lock, faulty_ticks, edit journal)
  observer.read(journal, edit totals, show)

  // It has followed the recovery to its end, too.
  prove observer.referee.sees(picture_of(lock))

  totals.handovers += lock.handovers()
  totals.longest_recovery = max(totals.longest_recovery, recovery_ticks)
}

type Observer { seed: Int?, tick: Int = 0, referee: Referee = Referee.new() }

fn Observer.read<E>(edit self, entries: [Entry], edit totals: Totals, show: fn(Observation) fails E)
    fails E | RuleBroken {
  claim @seed == old @seed
  claim if fails RuleBroken(broken) { broken.seed == @seed }
  claim every start: Picture {
    if succeeds and (old self).referee.sees(start) { @referee.sees(replayed(start, entries)) }
  }

  // The referee judges every entry, in order, and not just those that change its view.
  claim before Referee.check(_, entry) { entries.get(Referee.check.calls.size) == entry }
  claim if succeeds {
    Referee.check.calls.size == entries.size and Referee.check never failed _
  }

  for done, entry in entries {
    // The referee's view follows the replay, entry by entry.
    invariant every start: Picture {
      if (old self).referee.sees(start) { @referee.sees(replayed(start, entries[..done])) }
    }

    if entry == :tick { @tick += 1 }
    is_old_grant = @referee.is_old_grant(entry)
    show(Observation { tick: @tick, entry, is_old_grant })
    totals.count(entry)
    if is_old_grant { totals.old_grants += 1 }
    @referee.check(entry) catch breach { fail RuleBroken { seed: @seed, tick: @tick, breach } }
  }
}

fn Totals.count(edit self, entry: Entry) {
  :at(_, event) = entry else return
  match event {
    :sent(_) => @sent += 1
    :lost(_) | :missed(_) => @lost += 1
    :delayed(_, _) => @delayed += 1
    :copied(_, _) => @copied += 1
    :crashed => @crashes += 1
    :started(_) | :received(_) | :pressed | :saved(_) | :ordered(_) | :moved(_) => {}
  }
}
