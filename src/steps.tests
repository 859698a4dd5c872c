// Lets a test generate any history of a lock.
import ./journal { Journal }
import ./lock { Lock }
import ./sides { Side }
import ./station { CrashPoint }

// A u8 picks one of the packets that are in flight.
pub type Step =
  | start(Side)
  | crash(Side)
  | press(Side)
  | move_gate(Side)
  | tick(Side, CrashPoint?)
  | deliver(u8, CrashPoint?)
  | lose(u8)
  | delay(u8, until: u8)
  | duplicate(u8, until: u8)
  | work(Side)  // Several steps with no fault, so that short histories get through handovers.

pub fn take_step(edit lock: Lock, step: Step, edit journal: Journal) {
  packets = lock.in_flight.size
  match step {
    :start(side) => lock.start(side, edit journal)
    :crash(side) => lock.crash(side, edit journal)
    :press(side) => lock.press(side, edit journal)
    :move_gate(side) => lock.move_gate(side, edit journal)
    :tick(side, crash) => lock.tick(side, crash, edit journal)
    :deliver(pick, crash) if packets > 0 => lock.deliver(Int(pick) % packets, crash, edit journal)
    :lose(pick) if packets > 0 => lock.lose(Int(pick) % packets, edit journal)
    :delay(pick, until) if packets > 0 => lock.delay(Int(pick) % packets, until, edit journal)
    :duplicate(pick, until) if packets > 0 => {
      lock.duplicate(Int(pick) % packets, until, edit journal)
    }
    :deliver(_, _) | :lose(_) | :delay(_, _) | :duplicate(_, _) => {}
    :work(side) => {
      lock.start(side, edit journal)
      if packets > 0 { lock.deliver(packets - 1, none, edit journal) }
      for _ in 0..4 {
        lock.move_gate(side, edit journal)
        lock.tick(side, none, edit journal)
      }
    }
  }
}
