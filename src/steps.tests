// Lets a test generate any history of a lock.
import ./journal { Journal }
import ./lock { Lock }
import ./network { Packet }
import ./sides { Side }
import ./station { CrashPoint }

// A u8 picks one of the packets that are in flight.
pub type Step =
  | start(Side)
  | crash(Side)
  | press(Side)
  | move_gate(Side)
  | tick(Side, CrashPoint?)
  | deliver(u8, CrashPoint?)
  | lose(u8)
  | delay(u8, until: u8)
  | duplicate(u8, until: u8)
  | work(Side)  // Several steps with no fault, so that short histories get through handovers.

// All the packets on the network, held back or not, in the order that they were sent or copied.
pub fn in_flight(lock: Lock) -> List<Packet> {
  (lock.network.ready + lock.network.held.unordered()).sorted_by(packet => packet.stamp)
}

// Makes a packet of `in_flight` ready, and returns the position that Lock's methods know it by.
pub fn fetch(edit lock: Lock, pick: Int) -> Int {
  packets = in_flight(lock)
  packet = packets[pick % packets.size]
  if not lock.network.ready.has(packet) { lock.release(max(packet.due, lock.network.tick)) }
  lock.network.ready.find(packet) else panic("a packet is ready once it's due")
}

// Takes a controller down and does nothing else, by a step that crashes before its first action.
pub fn crash_between_steps(edit lock: Lock, side: Side, edit journal: Journal) {
  lock.tick(side, :before_save, edit journal)
}

// Takes a fresh lock through the steps, and shows it to `watch` after each.
pub fn watch_steps(steps: [Step], watch: fn(Lock)) -> (Lock, Journal) {
  var lock = Lock.new(), journal = Journal()
  for step in steps {
    take_step(edit lock, step, edit journal)
    watch(lock)
  }

  (lock, journal)
}

pub fn after_steps(steps: [Step]) -> (Lock, Journal) {
  watch_steps(steps, _ => {})
}

fn take_step(edit lock: Lock, step: Step, edit journal: Journal) {
  packets = in_flight(lock).size
  match step {
    :start(side) => lock.start(side, edit journal)
    :crash(side) => crash_between_steps(edit lock, side, edit journal)
    :press(side) => lock.press(side, edit journal)
    :move_gate(side) => lock.move_gate(side, edit journal)
    :tick(side, crash) => lock.tick(side, crash, edit journal)
    :deliver(pick, crash) if packets > 0 =>
      lock.deliver(fetch(edit lock, pick), crash, edit journal)
    :lose(pick) if packets > 0 => lock.lose(fetch(edit lock, pick), edit journal)
    :delay(pick, until) if packets > 0 => lock.delay(fetch(edit lock, pick), until, edit journal)
    :duplicate(pick, until) if packets > 0 => {
      lock.duplicate(fetch(edit lock, pick), until, edit journal)
    }
    :deliver(_, _) | :lose(_) | :delay(_, _) | :duplicate(_, _) => {}
    :work(side) => {
      lock.start(side, edit journal)
      if packets > 0 {
        lock.deliver(fetch(edit lock, packets - 1), none, edit journal)
      }

      for _ in 0..4 {
        lock.move_gate(side, edit journal)
        lock.tick(side, none, edit journal)
      }
    }
  }
}
