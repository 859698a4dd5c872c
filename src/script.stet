// A script of faults, and how it's read and written.
import unicode
import ./controller { Message }
import ./fault_source { Fate, pass }
import ./report { message_text }
import ./sides { Side }
import ./simulation { Ticks }
import ./station { CrashPoint }

// A jam blocks a gate, and a cut blocks the messages to a side. Unlike other faults, a blockage may
// last for a range of ticks, and needn't find anything to block.
pub type Blockage = jam | cut

pub type Fault =
  | blockage(Blockage, last_tick: Int)
  | crash(CrashPoint)
  | start
  | press
  | message(Message, Fate)

// What one line asks for. A blockage lasts from `tick` to its own last tick.
pub data Cue { tick: Int, side: Side, fault: Fault }

// What becomes of the message that the cue names, if it names one.
pub fn Cue.fate(self) -> Fate? {
  if @fault is :message(_, fate) { fate } else { none }
}

// Where the cue cuts its controller's own step short, if it does.
pub fn Cue.step_crash(self) -> CrashPoint? {
  if @fault is :crash(point) { point } else { none }
}

pub data Line { number: Int, cue: Cue }

pub data Script { ticks: Ticks, lines: List<Line> }  // The lines are in the order written.

pub table Problem | message: LogLine {
  no_ticks        | "expected `ticks N` first"
  bad_tick        | "expected a tick from 1 to the script's last"
  backward_range  | "the range runs backward"
  stray_range     | "only jam and cut take a range of ticks"
  bad_side        | "expected upper or lower"
  bad_fault       | "expected jam, cut, crash [POINT], start, open, or grant or ack with a number"
  bad_fate        | "expected pass, lose, delay T, copy T, crash [POINT] or copy T crash [POINT]"
  bad_point       | "expected before-save, before-send, before-drive or nothing after crash"
  not_later       | "expected a later tick after delay or copy"
}

pub type Malformed = empty | bad_line(number: Int, Problem)

const byte_order_mark = "\u{feff}"  // Some editors begin a file with it.
const line_breaks = ascii_set("\r\n")

// Takes bytes, since a comment needn't be UTF-8.
pub fn parse(text: [u8]) -> Script {
  var ticks: Int? = none, lines = List<Line>(), number = 0
  var rest = text.strip_prefix(byte_order_mark) else text
  while not rest.is_empty() {
    (line, after) = cut_line(rest)
    rest = after
    number += 1
    code = line.cut('#').0.utf8_lossy()
    words = unicode.words(code)
    if words.is_empty() { continue }
    {
      match ticks {
        none => ticks = parse_ticks(words)
        some(last) => lines.push(Line { number, cue: parse_cue(words, last) })
      }
    } catch problem {
      fail Malformed.bad_line(number, problem)
    }
  }

  Script { ticks: ticks else fail Malformed.empty, lines }
}

// Returns the first line, and what follows its ending, which is LF, CR or CR LF.
fn cut_line(text: [u8]) -> ([u8], [u8]) {
  end = text.find_in(line_breaks) else return (text, [])
  ending_size = if text[end..].starts_with("\r\n") { 2 } else { 1 }
  (text[..end], text[end + ending_size..])
}

fn parse_ticks(words: [Str]) -> Int {
  ["ticks", count] = words else fail Problem.no_ticks
  count.parse_digits(10) else fail Problem.no_ticks
}

fn parse_cue(words: [Str], ticks: Int) -> Cue {
  (from, to) = words[0].cut('-')
  tick = parse_tick(from, ticks)
  last_tick = parse_tick(to else from, ticks)
  if last_tick < tick { fail Problem.backward_range }

  side = Side.from_name(words.get(1) else fail Problem.bad_side) else fail Problem.bad_side
  fault: Fault = match words[2..] {
    ["jam"] => :blockage(:jam, last_tick)
    ["cut"] => :blockage(:cut, last_tick)
    ["start"] => :start
    ["open"] => :press
    ["crash", ..] => :crash(parse_point(words[3..]))
    ["grant", number, ..] => :message(:grant(parse_number(number)), parse_fate(words[4..], tick))
    ["ack", number, ..] => :message(:ack(parse_number(number)), parse_fate(words[4..], tick))
    else => fail Problem.bad_fault
  }

  if to is not none and fault is not :blockage(_, _) { fail Problem.stray_range }
  Cue { tick, side, fault }
}

fn parse_tick(word: Str, ticks: Int) -> Int {
  if word.parse_digits(10) is some(tick) and 1 <= tick <= ticks { return tick }
  fail Problem.bad_tick
}

fn parse_number(word: Str) -> Int { word.parse_digits(10) else fail Problem.bad_fault }

fn parse_fate(words: [Str], now: Int) -> Fate {
  match words {
    ["pass"] => pass
    ["lose"] => :lose
    ["delay", until] => :delay(parse_later(until, now))
    ["copy", until] => :arrive(parse_later(until, now), none)
    ["crash", ..] => :arrive(none, parse_point(words[1..]))
    ["copy", until, "crash", ..] => :arrive(parse_later(until, now), parse_point(words[3..]))
    else => fail Problem.bad_fate
  }
}

fn parse_later(word: Str, now: Int) -> Int {
  if word.parse_digits(10) is some(tick) and tick > now { return tick }
  fail Problem.not_later
}

// Takes the words that follow `crash`.
fn parse_point(words: [Str]) -> CrashPoint {
  match words {
    ["before-save"] => :before_save
    ["before-send"] => :before_send
    ["before-drive"] => :before_drive
    [] => :after_all
    else => fail Problem.bad_point
  }
}

// The line that `parse` reads as this cue.
pub fn Cue.line(self) -> Text {
  ticks = match @fault {
    :blockage(_, last_tick) if last_tick != @tick => "{@tick}-{last_tick}"
    else => "{@tick}"
  }

  "{ticks} {@side.name} {fault_text(@fault)}"
}

fn fault_text(fault: Fault) -> Text {
  match fault {
    :blockage(kind, _) => kind.name
    :crash(point) => crash_text(point)
    :start => "start"
    :press => "open"
    :message(message, fate) => "{message_text(message)} {fate_text(fate)}"
  }
}

fn fate_text(fate: Fate) -> Text {
  match fate {
    :lose => "lose"
    :delay(until) => "delay {until}"
    :arrive(none, none) => "pass"
    :arrive(none, some(point)) => crash_text(point)
    :arrive(some(until), none) => "copy {until}"
    :arrive(some(until), some(point)) => "copy {until} {crash_text(point)}"
  }
}

table crash_text(point: CrashPoint) -> Str {
  :before_save  => "crash before-save"
  :before_send  => "crash before-send"
  :before_drive => "crash before-drive"
  :after_all    => "crash"
}
