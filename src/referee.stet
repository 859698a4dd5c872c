// Checks a run against the rules, from its journal alone. It shares no logic with the controllers,
// so that a mistake there isn't repeated here.
import ./controller { Order }
import ./journal { Entry }
import ./proofs/replay { Picture, Sketch, after_entry }
import ./sides { BySide }

pub table Breach          | message: LogLine {
  both_open               | "both gates are open"
  both_hold               | "both controllers hold authority"
  moved_without_authority | "a gate was moved without authority"
  granted_too_early       | "a grant was sent before its sender had shut its gate and let go"
  old_grant_accepted      | "an old grant restored authority"
}

// What the journal has shown of one side.
data Seen { holds: Bool, highest_saved: Int = 0, gap: Int = 0, order: Order = :close }

pub type Referee { sides: BySide<Seen> }
  // It never lets a state pass in which both gates are open, or both sides hold authority.
  claim @sides.upper.gap <= 0 or @sides.lower.gap <= 0
  claim not (@sides.upper.holds and @sides.lower.holds)

// Whether what it has seen agrees with this picture of the lock.
pub spec fn Referee.sees(self, picture: Picture) -> Bool {
  agrees(@sides.upper, picture.upper) and agrees(@sides.lower, picture.lower)
}

spec fn agrees(seen: Seen, sketch: Sketch) -> Bool {
  seen.holds == (sketch.saved.standing == :holding)
    and seen.highest_saved >= sketch.saved.number
    and seen.gap == sketch.gate.gap
    and seen.order == sketch.gate.order
}

pub fn Referee.new() -> Referee {
  Referee { sides: BySide { upper: Seen { holds: true }, lower: Seen { holds: false } } }
}

// Takes the journal's next entry, and fails if it breaks a rule.
pub fn Referee.check(edit self, entry: Entry) {
  // It overlooks no save, order or move.
  claim every picture: Picture {
    if succeeds and (old self).sees(picture) { @sees(after_entry(picture, entry)) }
  }

  :at(side, event) = entry else return
  other = @sides.at(side.other())
  edit own = @sides.at(side)
  match event {
    :saved(record) => {
      holds = record.standing == :holding
      if holds and record.number <= own.highest_saved { fail Breach.old_grant_accepted }
      if holds and other.holds { fail Breach.both_hold }
      own.holds = holds
      own.highest_saved = max(own.highest_saved, record.number)
    }
    :sent(:grant(_)) => if own.holds or own.gap > 0 or own.order == :open {
      fail Breach.granted_too_early
    }
    :ordered(order) => {
      if not own.holds { fail Breach.moved_without_authority }
      own.order = order
    }
    :moved(gap) => {
      if gap > 0 and other.gap > 0 { fail Breach.both_open }
      if not own.holds { fail Breach.moved_without_authority }
      own.gap = gap
    }
    :sent(:ack(_)) | :received(_) | :missed(_) | :started(_) | :crashed | :pressed => {}
    :lost(_) | :delayed(_, _) | :copied(_, _) => {}
  }
}

// Whether this entry is the arrival of a grant that its receiver has no right to accept.
pub fn Referee.is_old_grant(self, entry: Entry) -> Bool {
  entry is :at(side, :received(:grant(number))) and number <= @sides.at(side).highest_saved
}
