// A slow, plain player, written from the rules for scripts. It reads the whole script at each step,
// and shares nothing with the real one but the lock.
import random
import ./fault_source { Fate }
import ./journal { Journal }
import ./lock { Lock }
import ./network { Packet }
import ./script { Cue, Fault }
import ./sides { Side }
import ./station { CrashPoint }
import ./steps { crash_between_steps, in_flight }

pub data Model {
  lock: Lock = Lock.new(),
  journal: Journal = [],
  taken: Set<Int> = Set(),  // The positions of the cues that have taken a message.
  met: Set<Int> = Set(),
}

pub fn Model.tick(edit self, cues: [Cue], now: Int) {
  @journal.push(:tick)
  if now == 1 {
    for side in Side.all { @lock.start(side, edit @journal) }
  }

  for side in Side.all {
    for at, cue in cues {
      if cue == (Cue { tick: now, side, fault: :start }) and not @is_running(side) {
        @lock.start(side, edit @journal)
        @met.add(at)
      }
    }
  }

  @lock.release(now)
  for packet in @due(now) { @arrive(cues, now, packet) }
  for at, cue in cues {
    holds = @lock.stations.at(cue.side).saved.standing == :holding
    if cue.tick == now and cue.fault == :press and @is_running(cue.side) and holds {
      @lock.press(cue.side, edit @journal)
      @met.add(at)
    }
  }

  for side in Side.all { @work(cues, now, side) }
}

fn Model.is_running(self, side: Side) -> Bool { @lock.stations.at(side).is_running() }

fn Model.due(self, now: Int) -> List<Packet> {
  in_flight(@lock).filter(packet => packet.due <= now)
}

fn Model.arrive(edit self, cues: [Cue], now: Int, packet: Packet) {
  place = @lock.network.ready.find(packet) else panic("a packet is ready once it's due")
  for at, cue in cues {
    :message(message, fate) = cue.fault else continue
    if (cue.tick, cue.side, message) != (now, packet.to, packet.message) { continue }
    if not @taken.add(at) { continue }
    if fate is not :arrive(_, some(_)) or @is_running(packet.to) { @met.add(at) }
    match fate {
      :lose => @lock.lose(place, edit @journal)
      :delay(until) => @lock.delay(place, until, edit @journal)
      :arrive(again_at, crash) => {
        if again_at is some(until) { @lock.duplicate(place, until, edit @journal) }
        @lock.deliver(place, if crash == :after_all { none } else { crash }, edit @journal)
        if crash == :after_all { crash_between_steps(edit @lock, packet.to, edit @journal) }
      }
    }

    return
  }

  if cues.any(
    cue => cue.side == packet.to and cue.fault is :blockage(:cut, last) and cue.tick <= now <= last
  ) {
    @lock.lose(place, edit @journal)
  } else {
    @lock.deliver(place, none, edit @journal)
  }
}

fn Model.work(edit self, cues: [Cue], now: Int, side: Side) {
  if not cues.any(
    cue => cue.side == side and cue.fault is :blockage(:jam, last) and cue.tick <= now <= last
  ) {
    @lock.move_gate(side, edit @journal)
  }

  for at, cue in cues {
    if cue.tick == now and cue.side == side and cue.fault is :crash(point) and @is_running(side) {
      @lock.tick(side, if point == :after_all { none } else { point }, edit @journal)
      crash_between_steps(edit @lock, side, edit @journal)
      @met.add(at)
    }
  }

  @lock.tick(side, none, edit @journal)  // It does nothing after a crash.
}

// Draws a script, in no order. It's drawn as it's played, since a line that's drawn blindly seldom
// names a message that's due.
pub fn drawn_cues(seed: Int, ticks: Int) -> List<Cue> {
  var rng = random.new(seed), model = Model {}, cues = List<Cue>()
  press_percent = [0, 3, 20][seed.floor_mod(3)]  // Frequent presses leave few handovers.
  for now in 1..=ticks {
    for side in Side.all {
      var faults = List<Fault>()
      for _ in 0..2 {
        last = min(now + rng.below(5), ticks)
        if rng.below(30) == 0 { faults.push(:blockage(:jam, last)) }
        if rng.below(30) == 0 { faults.push(:blockage(:cut, last)) }
        if rng.below(15) == 0 { faults.push(:crash(drawn_point(edit rng))) }
        if rng.below(4) == 0 { faults.push(:start) }
        if rng.below(100) < press_percent { faults.push(:press) }

        // Some are for a message that's due at the other side, or are one too many.
        for packet in model.due(now) {
          if rng.below(3) == 0 {
            faults.push(:message(packet.message, drawn_fate(edit rng, now)))
          }
        }
      }

      for fault in faults {
        cues.insert(rng.below(cues.size + 1), Cue { tick: now, side, fault })
      }
    }

    model.tick(cues, now)
  }

  cues
}

fn drawn_point(edit rng: random.Rng) -> CrashPoint {
  CrashPoint.all[rng.below(CrashPoint.all.size)]
}

fn drawn_fate(edit rng: random.Rng, now: Int) -> Fate {
  until = (now + rng.between(1, 12)).round_up(4)  // Rounded, so that copies come due together.
  match rng.below(7) {
    0 => :lose
    1 => :delay(until)
    2 => :arrive(none, none)
    3 => :arrive(none, drawn_point(edit rng))
    4 => :arrive(until, drawn_point(edit rng))
    else => :arrive(until, none)
  }
}
