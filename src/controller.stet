// The rules that both controllers follow. They reach no disk, network or gate themselves: each
// takes one input, and returns the actions to carry out.

pub const open_ticks = 4    // How long a holder leaves its gate fully open.
pub const repeat_ticks = 4  // How often a grant is sent until it's acknowledged.

pub type Message = grant(Int) | ack(Int)

pub fn Message.number(self) -> Int {
  match self {
    :grant(number) | :ack(number) => number
  }
}

pub type Standing =
  | holding   // It has authority.
  | offering  // It has given authority away, and hasn't heard that the grant arrived.
  | waiting   // It has no authority, and no grant to send.

// All that survives a crash. `number` is that of the latest grant that was accepted or issued.
pub data Record { standing: Standing, number: Int }

pub fn Record.holds(self) -> Bool { @standing == :holding }

// Issuing a grant raises the saved number past the one that was accepted, so no copy of that one
// can be new again.
pub fn Record.is_new(self, grant: Int) -> Bool { grant > @number }

pub type Sensor = shut | ajar | open
pub type Order = open | close

// These must be carried out in the order of the fields, and the save must be durable before the
// rest. A crash may come between any two.
pub data Actions { save: Record? = none, send: Message? = none, drive: Order? = none }

pub type OpenTicks = Int where 1 <= it <= open_ticks
pub type RepeatTicks = Int where 1 <= it <= repeat_ticks

// What a controller is doing. A crash loses it.
pub type Phase =
  | opening
  | open(OpenTicks)        // It orders the gate closed in this many ticks.
  | closing                // It has ordered the gate closed, and waits for the sensor.
  | offering(RepeatTicks)  // It sends the grant again in this many ticks.
  | waiting

pub type Controller { pub readonly number: Int, pub readonly phase: Phase }

// Starts a controller from its saved record alone.
pub fn Controller.start(saved: Record) -> Controller {
  claim result.record() == saved

  phase: Phase = match saved.standing {
    // Not :closing, which trusts the sensor. A gate that reads shut may be about to move, on an
    // order from before the crash.
    :holding => :open(1)
    :offering => :offering(1)
    :waiting => :waiting
  }

  Controller { number: saved.number, phase }
}

// The record that's on its disk once its actions have been carried out.
pub fn Controller.record(self) -> Record {
  standing: Standing = match @phase {
    :opening | :open(_) | :closing => :holding
    :offering(_) => :offering
    :waiting => :waiting
  }

  Record { standing, number: @number }
}

// Lets one tick of time pass. `gate` is what its own gate's sensor reads now.
pub fn Controller.tick(edit self, gate: Sensor) -> Actions {
  // Every change to the record is saved, and time alone never brings authority.
  claim @record() == (result.save else (old self).record())
  claim if @record().holds() { (old self).record().holds() }

  // Only a holder moves its gate, and it lets go only when the sensor confirms that it's shut.
  claim if result.drive is not none { @record().holds() }
  claim if (old self).record().holds() and not @record().holds() { gate == :shut }

  // It keeps offering, and each tick either sends the grant or brings that closer.
  claim if old @phase is :offering(left) {
    @record() == (old self).record()
      and (result.send == Message.grant(@number) or @phase == :offering(left - 1))
  }

  match @phase {
    :opening => if gate == :open { @phase = :open(open_ticks) }
    :open(left) if left > 1 => @phase = :open(left - 1)
    :open(_) => {
      @phase = :closing
      return Actions { drive: :close }
    }
    :closing => if gate == :shut {
      @number = next_number(@number)
      @phase = :offering(repeat_ticks)
      return Actions { save: @record(), send: :grant(@number) }
    }
    :offering(left) if left > 1 => @phase = :offering(left - 1)
    :offering(_) => {
      @phase = :offering(repeat_ticks)
      return Actions { send: :grant(@number) }
    }
    :waiting => {}
  }

  Actions {}
}

// Takes a message from the other controller.
pub fn Controller.receive(edit self, message: Message) -> Actions {
  claim @record() == (result.save else (old self).record())
  claim if result.drive is not none { @record().holds() }

  // A grant is accepted just when its number is above the saved one, and is always acknowledged.
  claim if message is :grant(number) {
    result.send == Message.ack(number)
      and if number > old @number {
        @record() == Record { standing: :holding, number }
      } else {
        self == old self and result.drive is none
      }
  }

  // An acknowledgment ends the offer that has its number, and does nothing else.
  claim if message is :ack(number) {
    if (old self).record() == (Record { standing: :offering, number }) {
      @record() == Record { standing: :waiting, number }
    } else {
      self == old self
    }
  }

  match message {
    :grant(number) if @record().is_new(number) => {
      @number = number
      @phase = :opening
      Actions { save: @record(), send: :ack(number), drive: :open }
    }
    :grant(number) => Actions { send: :ack(number) }
    :ack(number) if @phase is :offering(_) and number == @number => {
      @phase = :waiting
      Actions { save: @record() }
    }
    :ack(_) => Actions {}
  }
}

// Takes a press of the keeper's button. A holder begins its turn again, and any other ignores it.
pub fn Controller.press(edit self) -> Actions {
  // It saves nothing and sends nothing, and only a holder moves its gate.
  claim @record() == (old self).record()
  claim result == if @record().holds() { Actions { drive: :open } } else { Actions {} }

  if not @record().holds() { return Actions {} }
  @phase = :opening
  Actions { drive: :open }
}

// A number must never be used twice, so this stops sooner than wrap around.
pub fn next_number(number: Int) -> Int {
  number.checked_add(1) else panic("the grant numbers are used up")
}
