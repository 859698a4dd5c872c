// One end of the lock: a controller, and the simulated disk and gate that it acts on.
import ./controller { Actions, Controller, Message, Record }
import ./gate { Gate }
import ./journal { Entry, Journal }
import ./proofs/presses { adds_no_press, hold_of, is_hold_intact, spends_a_step_at_most }
import ./proofs/replay { shows_change, shows_exchange }
import ./sides { Side }

// Where a crash comes among a controller's actions. It only ever crashes in `tick` or `receive`.
pub type CrashPoint = before_save | before_send | before_drive | after_all

pub type Station {
  pub readonly side: Side,
  pub readonly saved: Record,
  pub readonly gate: Gate = Gate {},
  pub readonly controller: Controller? = none,  // none while it's down
}
  // Without authority on the disk, the gate is shut and will stay shut.
  claim if @saved.standing != :holding { @gate.gap == 0 and @gate.order == :close }

  // A running controller is right about its disk, and about its gate's last order.
  claim if @controller is some(running) {
    running.record() == @saved
      and (running.phase != :closing or @gate.order == :close)
      and (running.phase != :opening or @gate.order == :open)
  }

// A station whose gate is shut, and whose controller hasn't started yet.
pub fn Station.new(side: Side, saved: Record) -> Station { Station { side, saved } }

pub fn Station.is_running(self) -> Bool { @controller is not none }

// Starts the controller from the disk, if it's down.
pub fn Station.start(edit self, edit journal: Journal) {
  // It starts with only what it saved, and the journal shows what that was.
  claim if not (old self).is_running() {
    @controller == Controller.start(old @saved)
      and journal == old journal + [:at(@side, :started(old @saved))]
  }

  if @is_running() { return }
  @controller = Controller.start(@saved)
  journal.push(:at(@side, :started(@saved)))
}

pub fn Station.move_gate(edit self, edit journal: Journal) {
  if @gate.move() { journal.push(:at(@side, :moved(@gate.gap))) }
}

// Gives the controller a tick, and returns the message that it sent, if any.
pub fn Station.tick(edit self, crash: CrashPoint?, edit journal: Journal) -> Message? {
  // A grant is only sent once it's saved as given away, with the gate shut for good.
  claim if result is some(message) {
    message == :grant(@saved.number)
      and @saved.standing == :offering
      and @gate == Gate { gap: 0, order: :close }
  }

  claim shows_change(old self, self, old journal, journal)
  claim shows_exchange(@side, none, result, old journal, journal)
  claim adds_no_press(old journal, journal) and spends_a_step_at_most(hold_of(old self), self)

  var running = try @controller
  actions = running.tick(@gate.sensor())
  @controller = if crash is none { running } else { none }
  carry_out(actions, crash, @side, edit @saved, edit @gate, edit journal)
}

// Gives the controller a message, and returns the one that it sent back, if any.
pub fn Station.receive(
  edit self,
  message: Message,
  crash: CrashPoint?,
  edit journal: Journal,
) -> Message? {
  // A grant is only acknowledged once it, or a later one, is on the disk.
  claim if result is some(reply) { reply is :ack(number) and number <= @saved.number }

  claim shows_change(old self, self, old journal, journal)
  claim shows_exchange(@side, message, result, old journal, journal)
  claim adds_no_press(old journal, journal) and is_hold_intact(old self, self)

  var running = @controller else {
    journal.push(:at(@side, :missed(message)))
    return none
  }

  journal.push(:at(@side, :received(message)))
  actions = running.receive(message)
  @controller = if crash is none { running } else { none }
  carry_out(actions, crash, @side, edit @saved, edit @gate, edit journal)
}

// Whether a press of the keeper's button would be carried out now.
pub fn Station.takes_press(self) -> Bool { @is_running() and @saved.holds() }

// Gives the controller a press. One that it doesn't act on leaves no entry.
pub fn Station.press(edit self, edit journal: Journal) {
  // A running holder orders its gate open, and the journal shows that. Otherwise nothing changes.
  claim @saved == old @saved
  claim if old @controller is not none and @saved.standing == :holding {
    @gate == Gate { gap: old @gate.gap, order: :open }
      and journal == old journal + [:at(@side, :pressed), :at(@side, :ordered(:open))]
  } else {
    self == old self and journal == old journal
  }

  claim shows_change(old self, self, old journal, journal)
  claim shows_exchange(@side, none, none, old journal, journal)

  var running = @controller else return
  actions = running.press()
  if actions.drive is none { return }

  journal.push(:at(@side, :pressed))
  @controller = running
  _ = carry_out(actions, none, @side, edit @saved, edit @gate, edit journal)
}

// Carries out the actions that come before the crash, and returns the message to send.
fn carry_out(
  actions: Actions,
  crash: CrashPoint?,
  side: Side,
  edit saved: Record,
  edit gate: Gate,
  edit journal: Journal,
) -> Message? {
  // Each action that's done gets one entry, in order, even if it changes nothing.
  claim journal == old journal + entries_for(side, completed(actions, crash), crash is not none)

  done = completed(actions, crash)
  if done.save is some(record) {
    saved = record
    journal.push(:at(side, :saved(record)))
  }

  if done.send is some(message) { journal.push(:at(side, :sent(message))) }
  if done.drive is some(order) {
    gate.order = order
    journal.push(:at(side, :ordered(order)))
  }

  if crash is not none { journal.push(:at(side, :crashed)) }
  done.send
}

spec fn entries_for(side: Side, done: Actions, has_crashed: Bool) -> [Entry] {
  var entries: [Entry] = []
  if done.save is some(record) { entries += [:at(side, :saved(record))] }
  if done.send is some(message) { entries += [:at(side, :sent(message))] }
  if done.drive is some(order) { entries += [:at(side, :ordered(order))] }
  if has_crashed { entries += [:at(side, :crashed)] }
  entries
}

fn completed(actions: Actions, crash: CrashPoint?) -> Actions {
  point = crash else return actions
  match point {
    :before_save => Actions {}
    :before_send => Actions { save: actions.save }
    :before_drive => Actions { save: actions.save, send: actions.send }
    :after_all => actions
  }
}
