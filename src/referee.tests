import ./controller { Record, Standing }
import ./journal { Event, Journal }
import ./recovery { recover }
import ./sides { Side }
import ./steps { Step, after_steps }

fn check_all(entries: [Entry]) {
  var referee = Referee.new()
  for entry in entries { referee.check(entry) }
}

fn saves(side: Side, standing: Standing, number: Int) -> Entry {
  :at(side, :saved(Record { standing, number }))
}

const lets_go = saves(:upper, :offering, 1)
const accepts = saves(:lower, :holding, 1)
const grants: Entry = :at(:upper, :sent(:grant(1)))

test "it catches each kind of breach" {
  expect check_all([
    :at(:upper, :moved(1)),
    lets_go,
    accepts,
    :at(:lower, :moved(1)),
  ]) fails :both_open
  expect check_all([accepts]) fails :both_hold
  expect check_all([:at(:lower, :ordered(:open))]) fails :moved_without_authority
  expect check_all([:at(:lower, :moved(1))]) fails :moved_without_authority
  expect check_all([grants]) fails :granted_too_early
  expect check_all([:at(:upper, :moved(1)), lets_go, grants]) fails :granted_too_early
  expect check_all([:at(:upper, :ordered(:open)), lets_go, grants]) fails :granted_too_early
  expect check_all([
    lets_go,
    accepts,
    saves(:lower, :offering, 2),
    accepts,
  ]) fails :old_grant_accepted
}

// The latest of a side's events that `is_wanted` accepts.
fn latest(history: [Entry], side: Side, is_wanted: fn(Event) -> Bool) -> Event? {
  :at(_, event) = try history.last_where(entry => {
    entry is :at(at, candidate) and at == side and is_wanted(candidate)
  }) else return none

  event
}

fn has_authority(history: [Entry], side: Side) -> Bool {
  match latest(history, side, event => event is :saved(_)) {
    some(:saved(record)) => record.standing == :holding
    else => side == :upper
  }
}

fn is_ajar(history: [Entry], side: Side) -> Bool {
  latest(history, side, event => event is :moved(_)) is some(:moved(gap)) and gap != 0
}

// A slow, plain referee, which looks back over the whole history for each entry.
fn plain_breach(history: [Entry], side: Side, event: Event) -> Breach? {
  match event {
    :saved(Record { standing: :holding, number }) => {
      is_used = number == 0
        or history.any(
          entry => entry is :at(at, :saved(past)) and at == side and past.number >= number
        )
      if is_used { return :old_grant_accepted }
      if has_authority(history, side.other()) { return :both_hold }
    }
    :sent(:grant(_)) => {
      will_open = latest(history, side, past => past is :ordered(_)) == Event.ordered(:open)
      if has_authority(history, side) or is_ajar(history, side) or will_open {
        return :granted_too_early
      }
    }
    :moved(gap) if gap != 0 and is_ajar(history, side.other()) => return :both_open
    :moved(_) | :ordered(_) if not has_authority(history, side) => return :moved_without_authority
    else => {}
  }

  none
}

const small_events: List<Event> = [
  :saved(Record { standing: :holding, number: 0 }),
  :saved(Record { standing: :holding, number: 1 }),
  :saved(Record { standing: :holding, number: 2 }),
  :saved(Record { standing: :offering, number: 2 }),
  :saved(Record { standing: :waiting, number: 0 }),
  :sent(:grant(1)),
  :sent(:ack(1)),
  :ordered(:open),
  :ordered(:close),
  :moved(0),
  :moved(1),
  :moved(3),
  :crashed,
]

// Tries every way to go on from `history` for `depth` more entries, and notes the breaches.
fn compare_from(referee: Referee, history: [Entry], depth: Int, edit found: Set<Breach>) {
  if depth == 0 { return }
  for side in Side.all {
    for event in small_events {
      entry: Entry = :at(side, event)
      var next = copy referee, verdict: Breach? = none
      next.check(entry) catch breach { verdict = breach }
      expect verdict == plain_breach(history, side, event)
      match verdict {
        some(breach) => _ = found.add(breach)
        none => compare_from(next, copy history + [entry], depth - 1, edit found)
      }
    }
  }
}

test "it agrees with a plain referee on every short history, lawful or not" {
  var found = Set<Breach>()
  compare_from(Referee.new(), [], 4, edit found)
  expect found == Set.of(Breach.all)
}

test "each breach has its own words" {
  expect Breach.all.map(breach => "{breach.message}") == [
    "both gates are open",
    "both controllers hold authority",
    "a gate was moved without authority",
    "a grant was sent before its sender had shut its gate and let go",
    "an old grant restored authority",
  ]
}

test "a grant is old once its receiver has saved its number" {
  arrival: Entry = :at(:lower, :received(:grant(1)))
  var referee = Referee.new()
  referee.check(lets_go)
  expect not referee.is_old_grant(arrival)
  referee.check(accepts)
  expect referee.is_old_grant(arrival)
}

test "it finds no breach in any history of the real lock" (steps: List<Step>) {
  var (lock, journal) = after_steps(steps)
  _ = recover(edit lock, 0, edit journal)
  check_all(journal)
}
