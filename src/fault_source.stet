// The questions that a tick puts to whatever chooses its faults, such as a seed or a script.
import ./controller { Message }
import ./station { CrashPoint, Station }

// No tick is run after `latest_tick`, so a source can add `tick_headroom` to one without overflow.
const tick_headroom = 40
pub const latest_tick = Int.max_value() - tick_headroom

// What becomes of a message that's due.
pub type Fate =
  | lose
  | delay(until: Int)
  | arrive(again_at: Int?, crash: CrashPoint?)  // A copy is due at `again_at`.

pub const pass: Fate = :arrive(none, none)

// Chooses a run's faults. It's asked about each thing just before that happens in tick `now`, and
// is shown the station where it would.
pub trait FaultSource {
  // Whether it's sure to start each controller, and to choose no fault.
  spec is_calm(self) -> Bool { false }

  starts(edit self, now: Int, station: Station) -> Bool
    claim @is_calm() == (old self).is_calm()
    claim if @is_calm() { result }

  fate(edit self, now: Int, station: Station, message: Message) -> Fate
    require now <= latest_tick
    claim @is_calm() == (old self).is_calm()
    claim if @is_calm() { result == pass }

  // How many times the keeper presses open.
  presses(edit self, now: Int, station: Station) -> Size
    claim @is_calm() == (old self).is_calm()
    claim if @is_calm() { result == 0 }

  jams(edit self, now: Int, station: Station) -> Bool
    claim @is_calm() == (old self).is_calm()
    claim if @is_calm() { not result }

  // Where the controller's own step is cut short, if it is.
  crash(edit self, now: Int, station: Station) -> CrashPoint?
    claim @is_calm() == (old self).is_calm()
    claim if @is_calm() { result is none }
}
