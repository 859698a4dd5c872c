// Checks a run against the rules, from its journal alone. It shares no logic with the controllers,
// so that a mistake there isn't repeated here.
import ./controller { Order }
import ./journal { Entry }
import ./sides { BySide }

pub table Breach          | message: LogLine {
  both_open               | "both gates are open"
  both_hold               | "both controllers hold authority"
  moved_without_authority | "a gate was moved without authority"
  granted_too_early       | "a grant was sent before its sender had shut its gate and let go"
  old_grant_accepted      | "an old grant restored authority"
}

// What the journal has shown of one side.
data Seen { holds: Bool, highest_saved: Int = 0, gap: Int = 0, order: Order = :close }

pub type Referee { sides: BySide<Seen> }

pub fn Referee.new() -> Referee {
  Referee { sides: BySide { upper: Seen { holds: true }, lower: Seen { holds: false } } }
}

// Takes the journal's next entry, and fails if it breaks a rule.
pub fn Referee.check(edit self, entry: Entry) {
  :at(side, event) = entry else return
  other = @sides.at(side.other())
  edit own = @sides.at(side)
  match event {
    :saved(record) => {
      holds = record.standing == :holding
      if holds and record.number <= own.highest_saved { fail Breach.old_grant_accepted }
      if holds and other.holds { fail Breach.both_hold }
      own.holds = holds
      own.highest_saved = max(own.highest_saved, record.number)
    }
    :sent(:grant(_)) => if own.holds or own.gap > 0 or own.order == :open {
      fail Breach.granted_too_early
    }
    :ordered(order) => {
      if not own.holds { fail Breach.moved_without_authority }
      own.order = order
    }
    :moved(gap) => {
      if gap > 0 and other.gap > 0 { fail Breach.both_open }
      if not own.holds { fail Breach.moved_without_authority }
      own.gap = gap
    }
    :sent(:ack(_)) | :received(_) | :missed(_) | :started(_) | :crashed => {}
    :lost(_) | :delayed(_, _) | :copied(_, _) => {}
  }
}

// Whether this entry is the arrival of a grant that its receiver has no right to accept.
pub fn Referee.is_old_grant(self, entry: Entry) -> Bool {
  entry is :at(side, :received(:grant(number))) and number <= @sides.at(side).highest_saved
}
