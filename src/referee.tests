import ./controller { Record, Standing }
import ./journal { Journal }
import ./lock { Lock }
import ./recovery { recover }
import ./sides { Side }
import ./steps { Step, take_step }

fn check_all(entries: [Entry]) {
  var referee = Referee.new()
  for entry in entries { referee.check(entry) }
}

fn saves(side: Side, standing: Standing, number: Int) -> Entry {
  :at(side, :saved(Record { standing, number }))
}

const lets_go = saves(:upper, :offering, 1)
const accepts = saves(:lower, :holding, 1)
const grants: Entry = :at(:upper, :sent(:grant(1)))

test "it catches each kind of breach" {
  expect check_all([
    :at(:upper, :moved(1)),
    lets_go,
    accepts,
    :at(:lower, :moved(1)),
  ]) fails :both_open
  expect check_all([accepts]) fails :both_hold
  expect check_all([:at(:lower, :ordered(:open))]) fails :moved_without_authority
  expect check_all([:at(:lower, :moved(1))]) fails :moved_without_authority
  expect check_all([grants]) fails :granted_too_early
  expect check_all([:at(:upper, :moved(1)), lets_go, grants]) fails :granted_too_early
  expect check_all([:at(:upper, :ordered(:open)), lets_go, grants]) fails :granted_too_early
  expect check_all([
    lets_go,
    accepts,
    saves(:lower, :offering, 2),
    accepts,
  ]) fails :old_grant_accepted
}

test "a grant is old once its receiver has saved its number" {
  arrival: Entry = :at(:lower, :received(:grant(1)))
  var referee = Referee.new()
  referee.check(lets_go)
  expect not referee.is_old_grant(arrival)
  referee.check(accepts)
  expect referee.is_old_grant(arrival)
}

test "it finds no breach in any history of the real lock" (steps: List<Step>) {
  var lock = Lock.new(), journal = Journal()
  for step in steps { take_step(edit lock, step, edit journal) }
  _ = recover(edit lock, 0, edit journal)
  check_all(journal)
}
