import ./journal { Entry, Event, Journal }
import ./lock { Lock }
import ./script { Script, parse }

// Returns the journal of the faulty ticks, and the unmet lines.
fn played(script: Script) -> (Journal, List<Int>) {
  var player = Player.new(script.lines), lock = Lock.new(), journal = Journal()
  for now in 1..=script.ticks { player.run_tick(edit lock, now, edit journal) }
  (journal, player.unmet_lines())
}

fn unmet(text: Str) -> List<Int> { played(parse(text)).1 }

// With no faults, grant 1 is due at the lower side in tick 3, and its ack at the upper in tick 4.
test unmet {
  "ticks 5\n3 lower grant 1 pass\n4 upper ack 1 lose"    => []
  "ticks 5\n3 upper grant 1 lose\n3 lower ack 1 lose"    => [2, 3]
  "ticks 5\n4 lower grant 1 lose\n3 lower grant 2 lose"  => [2, 3]
  "ticks 5\n3 lower grant 1 lose\n3 lower grant 1 lose"  => [3]
  "ticks 5\n1 upper start\n1 lower crash\n1 lower start" => [2, 4]
  "ticks 5\n3 lower start\n2 lower crash\n3 lower start" => [4]
  "ticks 5\n3 lower crash\n3 lower start"                => [3]
  "ticks 5\n3 lower crash\n3 lower grant 1 crash"        => [2]
  "ticks 5\n2 lower crash\n3 lower grant 1 crash"        => [3]
  "ticks 5\n2 lower crash\n3 lower grant 1 copy 9"       => []
  "ticks 5\n1-5 upper jam\n1-5 upper jam\n5 lower cut"   => []
}

fn last_tick_at_lower(text: Str) -> List<Event> {
  (journal, _) = played(parse(text))
  start = journal.find_last_where(entry => entry == :tick) else panic("it has a tick")
  journal[start..].filter_map(entry => if entry is :at(:lower, event) { event } else { none })
}

test "a crash that finds the controller down still has its copy made, and uses up its line" {
  text = """
    ticks 7
    3 lower grant 1 delay 7
    4 lower crash
    7 lower grant 1 copy 9 crash
    """
  expect last_tick_at_lower(text) == [:copied(:grant(1), 9), :missed(:grant(1)), :missed(:grant(1))]
  expect unmet(text) == [4]
}

test "a cut loses just the arrivals that no line takes" {
  text = "ticks 7\n3 lower grant 1 delay 7\n7 lower cut\n7 lower grant 1 delay 8"
  expect last_tick_at_lower(text) == [:delayed(:grant(1), 8), :lost(:grant(1))]
}

test "a step's crash follows its gate's move, even if the step does nothing" {
  point = each("", "before-save", "before-send", "before-drive")
  expect last_tick_at_lower("ticks 4\n4 lower crash {point}") == [:moved(2), :crashed]
}
