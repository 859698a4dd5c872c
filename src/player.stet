// Chooses faults from a script, and keeps track of the lines that acted.
import ./controller { Message }
import ./script { Fault, Line }
import ./sides { BySide, Side }
import ./spans { Span, Spans }
import ./station { CrashPoint, Station }
import ./tick { Fate, FaultSource, pass }

type Mark =
  | waiting
  | acted
  | fell_short  // It took its message, but its crash found the controller down.

pub type Player {
  lines: List<Line>,  // In order of their ticks, and within a tick as they were written.
  marks: List<Mark>,  // One for each line.
  jammed: BySide<Spans>,
  cut: BySide<Spans>,
}

pub fn Player.new(take lines: List<Line>) -> Player {
  lines.sort_by_int(line => line.cue.tick)
  jammed = BySide { upper: jams_at(lines, :upper), lower: jams_at(lines, :lower) }
  cut = BySide { upper: cuts_at(lines, :upper), lower: cuts_at(lines, :lower) }
  Player { marks: List.filled(lines.size, Mark.waiting), lines, jammed, cut }
}

fn jams_at(lines: [Line], side: Side) -> Spans {
  Spans.of(lines.filter_map(line => match line.cue.fault {
    :jam(last) if line.cue.side == side => Span { first: line.cue.tick, last }
    else => none
  }))
}

fn cuts_at(lines: [Line], side: Side) -> Spans {
  Spans.of(lines.filter_map(line => match line.cue.fault {
    :cut(last) if line.cue.side == side => Span { first: line.cue.tick, last }
    else => none
  }))
}

pub Player is FaultSource {
  fn starts(edit self, now: Int, station: Station) -> Bool {
    if station.is_running() { return false }
    at = @next_line(now, station.side, fault => fault == :start) else return false
    @marks[at] = :acted
    true
  }

  fn fate(edit self, now: Int, station: Station, message: Message) -> Fate {
    found = @next_line(now, station.side, fault => fault is :message(named, _) and named == message)
    if found is some(at) and @lines[at].cue.fault is :message(_, fate) {
      is_too_late = fate is :arrive(_, some(_)) and not station.is_running()
      @marks[at] = if is_too_late { :fell_short } else { :acted }
      return fate
    }

    if @cut.at(station.side).has(now) { :lose } else { pass }
  }

  fn jams(edit self, now: Int, station: Station) -> Bool { @jammed.at(station.side).has(now) }

  fn crash(edit self, now: Int, station: Station) -> CrashPoint? {
    if not station.is_running() { return none }
    at = try @next_line(now, station.side, fault => fault is :crash(_))
    :crash(point) = @lines[at].cue.fault else panic("the line that was found is a crash")
    @marks[at] = :acted
    point
  }
}

// Finds the first line that's still waiting for this tick and side, and has a wanted fault.
fn Player.next_line(self, now: Int, side: Side, is_wanted: fn(Fault) -> Bool) -> Int? {
  for at in @lines.partition_point(line => line.cue.tick < now)..@lines.size {
    cue = @lines[at].cue
    if cue.tick > now { break }
    if cue.side == side and @marks[at] == :waiting and is_wanted(cue.fault) { return at }
  }

  none
}

// The numbers of the lines that haven't acted in full, in rising order.
pub fn Player.unmet_lines(self) -> List<Int> {
  var numbers = List<Int>()
  for at, line in @lines {
    if @marks[at] != :acted and line.cue.fault is not (:jam(_) | :cut(_)) {
      numbers.push(line.number)
    }
  }

  numbers.sort()
  numbers
}
