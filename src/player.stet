// Chooses faults from a script, and keeps track of the lines that acted.
import ./controller { Message }
import ./fault_source { Fate, FaultSource, pass }
import ./script { Blockage, Cue, Line }
import ./sides { BySide, Side }
import ./spans { Span, Spans }
import ./station { CrashPoint, Station }

type Mark =
  | waiting
  | acted
  | fell_short  // It took its message, but its crash found the controller down.

// The kinds of event that a line can wait for. A blockage waits for nothing.
type Trigger = nothing | start | grant | ack | press | step

// What a line waits for, whatever it then does. Only a grant or an ack has a number.
data Occasion { tick: Int, side: Side, trigger: Trigger, number: Int = 0 }

// Any order would do that goes by ticks first, and keeps the lines for one occasion together.
fn Occasion.key(self) -> (Int, Int, Int, Int) { (@tick, Int(@side), Int(@trigger), @number) }

fn arrival_of(message: Message, tick: Int, side: Side) -> Occasion {
  match message {
    :grant(number) => Occasion { tick, side, trigger: :grant, number }
    :ack(number) => Occasion { tick, side, trigger: :ack, number }
  }
}

fn occasion_of(cue: Cue) -> Occasion {
  Cue { tick, side, fault } = cue
  match fault {
    :blockage(_, _) => Occasion { tick, side, trigger: :nothing }
    :start => Occasion { tick, side, trigger: :start }
    :message(message, _) => arrival_of(message, tick, side)
    :press => Occasion { tick, side, trigger: :press }
    :crash(_) => Occasion { tick, side, trigger: :step }
  }
}

// The positions of one tick's lines are `start..end`.
data TickLines { tick: Int, start: Size, end: Size }

pub type Player {
  lines: List<Line>,  // In order of their occasions, and within one as they were written.
  marks: List<Mark>,  // One for each line.
  jammed: BySide<Spans>,
  cut: BySide<Spans>,
  current: TickLines,  // For the last tick that was asked about, so each is only looked up once.
}
  claim @marks.size == @lines.size
  claim are_in_order(@lines)
  claim @current.fits(@lines)

  // The lines for one occasion are used from first to last.
  claim every j in 0..@lines.size {
    every i in 0..j {
      if occasion_of(@lines[i].cue) == occasion_of(@lines[j].cue) and @marks[i] == :waiting {
        @marks[j] == :waiting
      }
    }
  }

  claim every side: Side {
    every tick: Int {
      @jammed.at(side).covers(tick) == is_blocked(@lines, :jam, side, tick)
        and @cut.at(side).covers(tick) == is_blocked(@lines, :cut, side, tick)
    }
  }

spec fn are_in_order(lines: [Line]) -> Bool {
  every j in 0..lines.size {
    every i in 0..j {
      occasion_of(lines[i].cue).key() <= occasion_of(lines[j].cue).key()
    }
  }
}

spec fn TickLines.fits(self, lines: [Line]) -> Bool {
  @start <= @end <= lines.size
    and every at in 0..lines.size { (lines[at].cue.tick == @tick) == (@start <= at < @end) }
}

spec fn is_blocked(lines: [Line], kind: Blockage, side: Side, tick: Int) -> Bool {
  any line in lines {
    line.cue.side == side
      and line.cue.fault is :blockage(named, last)
      and named == kind
      and line.cue.tick <= tick <= last
  }
}

// Whether the line at `at` is for this tick and side, and hasn't been used.
spec fn Player.is_waiting(self, at: Int, now: Int, side: Side) -> Bool {
  0 <= at < @lines.size
    and @lines[at].cue.tick == now
    and @lines[at].cue.side == side
    and @marks[at] == :waiting
}

spec fn Player.waits_for(self, at: Int, occasion: Occasion) -> Bool {
  @is_waiting(at, occasion.tick, occasion.side) and occasion_of(@lines[at].cue) == occasion
}

// Whether one line that was waiting with this fault has got this mark, and no other has changed.
spec fn has_used(before: Player, after: Player, cue: Cue, mark: Mark) -> Bool {
  any at in 0..before.lines.size {
    before.is_waiting(at, cue.tick, cue.side)
      and before.lines[at].cue.fault == cue.fault
      and after.marks == before.marks[..at] + [mark] + before.marks[at + 1..]
  }
}

spec fn acted_count(marks: [Mark]) -> Int { marks.count(mark => mark == :acted) }

pub fn Player.new(take lines: List<Line>) -> Player {
  claim is_permutation(result.lines, old lines) and result.marks.all(mark => mark == :waiting)

  lines.sort_with((line, other) => occasion_of(line.cue).key() < occasion_of(other.cue).key())
  jammed = BySide {
    upper: blocked_ticks(lines, :jam, :upper),
    lower: blocked_ticks(lines, :jam, :lower),
  }

  cut = BySide {
    upper: blocked_ticks(lines, :cut, :upper),
    lower: blocked_ticks(lines, :cut, :lower),
  }

  current = lines_for(lines, 1)
  Player { marks: List.filled(lines.size, Mark.waiting), lines, jammed, cut, current }
}

fn blocked_ticks(lines: [Line], kind: Blockage, side: Side) -> Spans {
  claim every tick: Int { result.covers(tick) == is_blocked(lines, kind, side, tick) }

  Spans.of(lines.filter_map(line => match line.cue.fault {
    :blockage(named, last) if named == kind and line.cue.side == side => Span {
      first: line.cue.tick,
      last,
    }
    else => none
  }))
}

// Each start, press, crash or fate that it chooses uses up one line that asks for just that, unless
// it's a cut's loss or a plain arrival. No line is marked in any other way.
pub Player is FaultSource {
  fn starts(edit self, now: Int, station: Station) -> Bool {
    claim @lines == old @lines
    claim if result {
      not station.is_running()
        and has_used(old self, self, Cue { tick: now, side: station.side, fault: :start }, :acted)
    } else {
      @marks == old @marks
    }

    if station.is_running() { return false }
    at = @next_line(Occasion { tick: now, side: station.side, trigger: :start }) else return false
    @marks[at] = :acted
    true
  }

  fn fate(edit self, now: Int, station: Station, message: Message) -> Fate {
    spec cue = Cue { tick: now, side: station.side, fault: :message(message, result) }
    claim @lines == old @lines
    claim if @marks == old @marks {
      result == if is_blocked(@lines, :cut, station.side, now) { :lose } else { pass }
    } else if result is :arrive(_, some(_)) and not station.is_running() {
      has_used(old self, self, cue, :fell_short)
    } else {
      has_used(old self, self, cue, :acted)
    }

    found = @next_line(arrival_of(message, now, station.side))
    if found is some(at) and @lines[at].cue.fate() is some(fate) {
      is_too_late = fate is :arrive(_, some(_)) and not station.is_running()
      @marks[at] = if is_too_late { :fell_short } else { :acted }
      return fate
    }

    if @cut.at(station.side).has(now) { :lose } else { pass }
  }

  // It takes them all in one pass, since a tick may have any number.
  fn presses(edit self, now: Int, station: Station) -> Size {
    spec is_taken = station.controller is not none and station.saved.standing == :holding
    claim @lines == old @lines

    // A running holder uses all of its presses for this tick, and any other controller uses none.
    claim every at in 0..@lines.size {
      is_due = (old self).is_waiting(at, now, station.side) and @lines[at].cue.fault == :press
      @marks[at] == if is_taken and is_due { :acted } else { (old @marks)[at] }
    }

    claim result == acted_count(@marks) - acted_count(old @marks)

    if not station.takes_press() { return 0 }

    @turn_to(now)
    var count = 0
    for at in @current.start..@current.end {
      cue = @lines[at].cue
      if cue.side == station.side and cue.fault == :press and @marks[at] == :waiting {
        @marks[at] = :acted
        count += 1
      }
    }

    count
  }

  fn jams(edit self, now: Int, station: Station) -> Bool {
    claim @lines == old @lines and @marks == old @marks
    claim result == is_blocked(@lines, :jam, station.side, now)

    @jammed.at(station.side).has(now)
  }

  fn crash(edit self, now: Int, station: Station) -> CrashPoint? {
    claim @lines == old @lines
    claim if result is some(point) {
      station.is_running()
        and has_used(
          old self,
          self,
          Cue { tick: now, side: station.side, fault: :crash(point) },
          :acted,
        )
    } else {
      @marks == old @marks
    }

    if not station.is_running() { return none }
    at = try @next_line(Occasion { tick: now, side: station.side, trigger: :step })
    @marks[at] = :acted
    @lines[at].cue.step_crash()
  }
}

// Finds the first line that's still waiting for this occasion. It only bisects, since a tick may
// have any number of lines and arrivals.
fn Player.next_line(edit self, occasion: Occasion) -> Int? {
  claim @lines == old @lines and @marks == old @marks
  claim if result is some(at) { @waits_for(at, occasion) }
  claim every at in 0..(result else @lines.size) { not @waits_for(at, occasion) }

  @turn_to(occasion.tick)
  TickLines { start, end, .. } = @current
  if start == end { return none }

  key = occasion.key()
  first = start + @lines[start..end].partition_point(line => occasion_of(line.cue).key() < key)
  past = first + @lines[first..end].partition_point(line => occasion_of(line.cue) == occasion)
  at = first + @marks[first..past].partition_point(mark => mark != :waiting)
  if at < past { at } else { none }
}

fn Player.turn_to(edit self, now: Int) {
  if @current.tick != now { @current = lines_for(@lines, now) }
}

fn lines_for(lines: [Line], tick: Int) -> TickLines {
  claim if are_in_order(lines) { result.fits(lines) }
  claim result.tick == tick

  start = lines.partition_point(line => line.cue.tick < tick)
  var end = start
  while end < lines.size and lines[end].cue.tick == tick { end += 1 }
  TickLines { tick, start, end }
}

// The numbers of the lines that haven't acted in full, in rising order.
pub fn Player.unmet_lines(self) -> List<Int> {
  claim result.is_sorted()
  claim every number: Int {
    result.has(number) == any at in 0..@lines.size {
      @lines[at].number == number
        and @marks[at] != :acted
        and @lines[at].cue.fault is not :blockage(_, _)
    }
  }

  var numbers = List<Int>()
  for at, line in @lines {
    if @marks[at] != :acted and line.cue.fault is not :blockage(_, _) { numbers.push(line.number) }
  }

  numbers.sort()
  numbers
}
