import ./journal { Event, Journal }
import ./model { Model, drawn_cues }
import ./runs { after_ticks, script_of }
import ./script { Script, parse }
import ./simulation { Totals }

// Returns the journal of the faulty ticks, and the unmet lines.
fn played(script: Script) -> (Journal, List<Int>) {
  var player = Player.new(script.lines)
  (_, journal) = after_ticks(edit player, script.ticks)
  (journal, player.unmet_lines())
}

fn unmet(text: Str) -> List<Int> { played(parse(text)).1 }

// With no faults, grant 1 is due at the lower side in tick 3, and its ack at the upper in tick 4.
test unmet {
  "ticks 5\n3 lower grant 1 pass\n4 upper ack 1 lose"    => []
  "ticks 5\n3 upper grant 1 lose\n3 lower ack 1 lose"    => [2, 3]
  "ticks 5\n4 lower grant 1 lose\n3 lower grant 2 lose"  => [2, 3]
  "ticks 5\n3 lower grant 1 lose\n3 lower grant 1 lose"  => [3]
  "ticks 5\n1 upper start\n1 lower crash\n1 lower start" => [2, 4]
  "ticks 5\n3 lower start\n2 lower crash\n3 lower start" => [4]
  "ticks 5\n3 lower crash\n3 lower start"                => [3]
  "ticks 5\n3 lower crash\n3 lower grant 1 crash"        => [2]
  "ticks 5\n2 lower crash\n3 lower grant 1 crash"        => [3]
  "ticks 5\n2 lower crash\n3 lower grant 1 copy 9"       => []
  "ticks 5\n1-5 upper jam\n1-5 upper jam\n5 lower cut"   => []
}

fn last_tick_at_lower(text: Str) -> List<Event> {
  (journal, _) = played(parse(text))
  start = journal.find_last_where(entry => entry == :tick) else panic("it has a tick")
  journal[start..].filter_map(entry => if entry is :at(:lower, event) { event } else { none })
}

test "a crash that finds the controller down still has its copy made, and uses up its line" {
  text = """
    ticks 7
    3 lower grant 1 delay 7
    4 lower crash
    7 lower grant 1 copy 9 crash
    """
  expect last_tick_at_lower(text) == [:copied(:grant(1), 9), :missed(:grant(1)), :missed(:grant(1))]
  expect unmet(text) == [4]
}

test "a cut loses just the arrivals that no line takes" {
  text = "ticks 7\n3 lower grant 1 delay 7\n7 lower cut\n7 lower grant 1 delay 8"
  expect last_tick_at_lower(text) == [:delayed(:grant(1), 8), :lost(:grant(1))]
}

test "a step's crash follows its gate's move, even if the step does nothing" {
  point = each("", "before-save", "before-send", "before-drive")
  expect last_tick_at_lower("ticks 4\n4 lower crash {point}") == [:moved(2), :crashed]
}

// With no faults, the upper side lets go in its step of tick 2, and holds again from tick 13. The
// lower side holds from tick 3 until its step of tick 12.
test "a press is carried out just while its side holds, and otherwise changes nothing" {
  tick = each(1..=14)
  side = each(Side.all)
  holder: Side = if 3 <= tick <= 12 { :lower } else { :upper }
  (journal, unmet_lines) = played(parse("ticks 30\n{tick} {side.name} open"))
  if side == holder {
    expect unmet_lines == [] and journal.has(:at(side, :pressed))
  } else {
    expect unmet_lines == [2] and journal == played(parse("ticks 30")).0
  }
}

test "neither side takes a press while a grant is on its way, or is saved and not yet sent" {
  expect unmet("ticks 5\n3 lower cut\n4 upper open\n4 lower open") == [3, 4]
  expect unmet("ticks 3\n2 upper crash before-send\n3 upper start\n3 upper open") == [4]
}

test "a press comes after a message's crash, and before a step's" {
  point = each("", "before-save", "before-send", "before-drive")
  expect unmet("ticks 3\n3 lower open\n3 lower grant 1 crash {point}") == [2]
  expect last_tick_at_lower("ticks 11\n11 lower crash {point}\n11 lower open")
    == [:pressed, :ordered(:open), :moved(3), :crashed]
}

test "a press at the lower side comes before the upper side's step" {
  (journal, _) = played(parse("ticks 6\n4 upper cut\n6 lower open"))
  expect journal.last_items(3)
    == [:at(:lower, :pressed), :at(:lower, :ordered(:open)), :at(:upper, :sent(:grant(1)))]
}

fn compare_with_model(seed: Int, ticks: Int) {
  cues = drawn_cues(seed, ticks)
  var model = Model {}, unmet_lines = List<Int>()
  for now in 1..=ticks { model.tick(cues, now) }
  for at, cue in cues {
    if not model.met.has(at) and cue.fault is not :blockage(_, _) { unmet_lines.push(at + 2) }
  }

  expect played(script_of(ticks, cues)) == (model.journal, unmet_lines)
}

test "a script plays as the plain player plays it" (seed: Int, ticks: u8) {
  compare_with_model(seed, ticks)
}

test "a long script plays as the plain player plays it" { compare_with_model(each(1..=5), 600) }

test "no script breaks a rule, invents a message or slows recovery" (seed: Int, ticks: u8) {
  var totals = Totals {}, sent = Set<(Side, Message)>()
  _ = simulation.play(script_of(ticks, drawn_cues(seed, ticks)), edit totals, seen => {
    :at(side, event) = seen.entry else return
    if event is :sent(message) { sent.add((side.other(), message)) }
    if event is :received(message) | :missed(message) { expect sent.has((side, message)) }
  })

  expect totals.handovers >= 1 and totals.longest_recovery <= 13
}

// Checks from the events alone that each press holds its gate open, for just as long as it should.
// Returns how many of those holds it saw through to their order to close.
fn check_holds(seed: Int, ticks: Int, side: Side) -> Int {
  var totals = Totals {}, pressed_at: Int? = none, open_since: Int? = none, holds = 0
  _ = simulation.play(script_of(ticks, drawn_cues(seed, ticks)), edit totals, seen => {
    :at(at, event) = seen.entry else return
    if at != side { return }
    match event {
      :pressed => pressed_at = seen.tick
      :crashed => pressed_at = none
      :moved(gap) => open_since = if gap == 3 { seen.tick } else { none }
      :ordered(:close) => if pressed_at.take() is some(press) {
        expect open_since is some(opened) and seen.tick == max(press, opened) + 4
        holds += 1
      }
      else => {}
    }
  })

  holds
}

test "after a press, the gate stands fully open for 4 ticks, barring a crash" (
  seed: Int,
  ticks: u8,
  side: Side,
) {
  _ = check_holds(seed, ticks, side)
}

test "a long script's presses hold their gates open" {
  expect check_holds(each(1, 2), 600, each(Side.all)) > 0
}
