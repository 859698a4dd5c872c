// A simulated gate, with its motor and sensor.
import ./controller { Order, Sensor }

pub const travel = 3  // The steps from shut to fully open.

pub type Gap = Int where 0 <= it <= travel

// The motor follows its last order, whether or not the controller is running.
pub data Gate { gap: Gap = 0, order: Order = :close }

pub fn Gate.sensor(self) -> Sensor {
  claim (result == :shut) == (@gap == 0)
  claim (result == :open) == (@gap == travel)

  if @gap == 0 { :shut } else if @gap == travel { :open } else { :ajar }
}

// Whether it's already where it was ordered.
pub fn Gate.is_at_rest(self) -> Bool {
  @gap == if @order == :open { travel } else { 0 }
}

// Moves one step, unless it's at rest. Returns whether it moved.
pub fn Gate.move(edit self) -> Bool {
  claim result == not (old self).is_at_rest()

  match @order {
    :open if @gap < travel => @gap += 1
    :close if @gap > 0 => @gap -= 1
    else => return false
  }

  true
}
