import ./controller { Message }
import ./model { drawn_cues }
import ./runs { history, script_of }
import ./sides { Side }

fn totals_of(scenario: Scenario, seed: Int, faulty_ticks: Ticks) -> Totals {
  var totals = Totals {}
  run(Plan { scenario, seed, faulty_ticks }, edit totals, _ => {})
  totals
}

test "with no faults, a handover takes one grant and one acknowledgment" {
  expect totals_of(:calm, 1, 0) == Totals { handovers: 1, sent: 2, longest_recovery: 5 }
  expect totals_of(:calm, 1, 95) == Totals { handovers: 11, sent: 22, longest_recovery: 10 }
}

test "the handover that a blackout held up finishes when it ends" {
  expect totals_of(:blackout, 1, 100)
    == Totals { handovers: 1, sent: 27, lost: 25, longest_recovery: 5 }
}

test "every run satisfies the referee, and recovers" (scenario: Scenario, seed: Int, ticks: u8) {
  totals = totals_of(scenario, seed, ticks)
  expect totals.handovers >= 1 and totals.longest_recovery <= 13
}

test "a storm brings a restarted controller a grant that it has used and given away" {
  var totals = Totals {}, restarted_after = 0, cases = 0
  run(Plan { scenario: :storm, seed: 1, faulty_ticks: 2000 }, edit totals, seen => {
    if seen.entry is :at(:lower, :started(saved)) and not saved.holds() {
      restarted_after = saved.number
    }

    if seen.entry is :at(:lower, :received(:grant(number))) and number < restarted_after {
      cases += 1
    }
  })

  expect cases > 0 and totals.old_grants >= cases
}

test "a run shows the whole journal of its plan" (scenario: Scenario, seed: Int, faulty_ticks: u8) {
  var (lock, journal) = history(scenario, seed, faulty_ticks)
  _ = recover(edit lock, faulty_ticks, edit journal)

  var totals = Totals {}, shown = Journal()
  run(Plan { scenario, seed, faulty_ticks }, edit totals, seen => shown.push(seen.entry))
  expect shown == journal
}

data Awaited { to: Side, message: Message, due: Int }

// Follows each message through a run, as a reader of the trace would. It has to turn up in just the
// tick that was named for it, or if none was, in the one after it was sent. Within that tick, it
// has to come in the order of `awaited`, which is the order of sending and copying.
fn follow(edit awaited: List<Awaited>, seen: Observation) {
  expect awaited.all(packet => packet.due >= seen.tick)
  :at(side, event) = seen.entry else return
  if event is :received(message) | :missed(message) | :lost(message) | :delayed(message, _) {
    at = awaited.find_where(packet => packet.due == seen.tick) else panic("no message is due")
    expect awaited[at] == Awaited { to: side, message, due: seen.tick }
    if event is :delayed(_, until) { awaited[at].due = until } else { _ = awaited.remove(at) }
  }

  if event is :sent(message) {
    awaited.push(Awaited { to: side.other(), message, due: seen.tick + 1 })
  }

  if event is :copied(message, due) { awaited.push(Awaited { to: side, message, due }) }
}

fn follow_run(plan: Plan) {
  var totals = Totals {}, awaited = List<Awaited>()
  run(plan, edit totals, seen => follow(edit awaited, seen))
}

test "every message turns up when it's due" (scenario: Scenario, seed: Int, faulty_ticks: u8) {
  follow_run(Plan { scenario, seed, faulty_ticks })
}

test "every message of a long run turns up when it's due" {
  follow_run(Plan { scenario: each(Scenario.all), seed: 1, faulty_ticks: 2000 })
}

test "a script's messages turn up when they're due, and in order" (seed: Int, ticks: u8) {
  drawn = script_of(ticks, drawn_cues(seed, ticks))
  var totals = Totals {}, awaited = List<Awaited>()
  _ = play(drawn, edit totals, seen => follow(edit awaited, seen))
}

test "a breach is reported with its seed and tick" {
  var observer = Observer { seed: 7 }, totals = Totals {}
  expect observer.read(
    [:tick, :tick, :at(:lower, :moved(1))],
    edit totals,
    _ => {},
  ) fails RuleBroken { seed: 7, tick: 2, breach: :moved_without_authority }
}

test "a grant that's sent too early is reported, though it moves no gate" {
  var observer = Observer { seed: 7 }, totals = Totals {}
  expect observer.read(
    [:tick, :at(:upper, :sent(:grant(1)))],
    edit totals,
    _ => {},
  ) fails RuleBroken { seed: 7, tick: 1, breach: :granted_too_early }
}
