// Writes down the faults that a seed chooses, as the cues of a script.
import ./controller { Message }
import ./fault_source { Fate, FaultSource, pass }
import ./faults { Faults }
import ./journal { Journal }
import ./lock { Lock }
import ./script { Cue, Fault }
import ./simulation { Plan }
import ./station { CrashPoint, Station }
import ./tick { run_tick }

// Passes `write` each fault or restart that had an effect in the plan's run, in the order that they
// happened, along with each `pass` that a later one needs.
pub fn record<E>(plan: Plan, write: fn(Cue) fails E) fails E uses nothing {
  var recorder = Recorder { faults: Faults.new(plan.scenario, plan.seed) }
  var lock = Lock.new(), journal = Journal()
  for done in 0..plan.faulty_ticks {
    run_tick(edit recorder, edit lock, done + 1, edit journal)
    for at, cue in recorder.cues {
      if is_needed(cue, recorder.cues[at + 1..]) { write(cue) }
    }

    recorder.cues.clear()
    journal.clear()
  }
}

// A pass is only needed to keep its arrival from taking the line of a later one in the same tick.
fn is_needed(cue: Cue, later: [Cue]) -> Bool {
  :message(message, :arrive(none, none)) = cue.fault else return true
  later.any(other => {
    other.side == cue.side
      and other.fault is :message(named, fate)
      and named == message
      and fate != pass
  })
}

// It answers just as `faults` does. `cues` has this tick's arrivals, and its other answers that
// made a difference.
type Recorder { faults: Faults, cues: List<Cue> = [] }

Recorder is FaultSource {
  fn starts(edit self, now: Int, station: Station) -> Bool {
    is_started = @faults.starts(now, station)
    if is_started and not station.is_running() { @note(now, station, :start) }
    is_started
  }

  fn fate(edit self, now: Int, station: Station, message: Message) -> Fate {
    chosen = @faults.fate(now, station, message)
    felt: Fate = match chosen {
      :arrive(again_at, _) if not station.is_running() => :arrive(again_at, none)
      else => chosen
    }

    @note(now, station, :message(message, felt))
    chosen
  }

  fn presses(edit self, _now: Int, _station: Station) -> Size { 0 }  // A seed has none.

  fn jams(edit self, now: Int, station: Station) -> Bool {
    is_jammed = @faults.jams(now, station)
    if is_jammed and not station.gate.is_at_rest() { @note(now, station, :blockage(:jam, now)) }
    is_jammed
  }

  fn crash(edit self, now: Int, station: Station) -> CrashPoint? {
    chosen = @faults.crash(now, station)
    if chosen is some(point) and station.is_running() { @note(now, station, :crash(point)) }
    chosen
  }
}

fn Recorder.note(edit self, now: Int, station: Station, fault: Fault) {
  @cues.push(Cue { tick: now, side: station.side, fault })
}
