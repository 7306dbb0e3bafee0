// Decides what happens in one trial. It's told what the two programs do and what time it is, and
// answers by adding events to its record. The caller acts on those events and on nothing else, so
// the record can't differ from what was done.
import ./fault { Fault, Mishap }
import ./protocol
import ./record { Event, Exit, Fate, Message, Side, StopReason }

pub data Timing {
  // The longest silence to sit through, and the longest that a message is held back.
  patience: Duration,
  // The longest that the client may go on talking.
  limit: Duration,
}

// Something that a program did.
pub type Input = line(List<u8>) | log(List<u8>) | exited(Exit)

// All times are measured from the start of the trial.
type Phase =
  | talking
  | stopping_client
  | finishing(until: Duration)  // The client has gone, and the server may still report charges.
  | stopping_server
  | over

data Held { message: Message, until: Duration }

pub type Relay {
  timing: Timing,
  fault: Fault?,
  pub readonly events: List<Event> = [],
  phase: Phase = :talking,
  held: Held? = none,
  last_activity: Duration = 0s,
  client_messages: Int = 0,
  server_messages: Int = 0,
  server_has_exited: Bool = false,
}

// With no fault, the conversation is left alone.
pub fn Relay.new(timing: Timing, fault: Fault?) -> Relay { Relay { timing, fault } }

pub fn Relay.is_over(self) -> Bool { @phase is :over }

pub fn Relay.hear(edit self, from: Side, take input: Input, now: Duration) {
  match take input {
    :line(line) => @hear_line(from, line, now)
    :log(line) => @events.push(:log(from, line))
    :exited(exit) => if from is :client { @end_client(exit, now) } else { @end_server(exit) }
  }
}

// Returns when `tick` next has something to do, or none if only an exit is awaited.
pub fn Relay.deadline(self) -> Duration? {
  match @phase {
    :talking => min(@held?.until else (@last_activity + @timing.patience), @timing.limit)
    :finishing(until) => until
    :stopping_client | :stopping_server | :over => none
  }
}

pub fn Relay.tick(edit self, now: Duration) {
  deadline = @deadline() else return
  if now < deadline { return }
  match @phase {
    :talking if now >= @timing.limit => @stop(:client, :out_of_time)
    :talking if @held is not none => @release(now)
    :talking => @stop(:client, :silent)
    :finishing(_) => @stop(:server, :out_of_time)
    :stopping_client | :stopping_server | :over => {}
  }
}

fn Relay.hear_line(edit self, from: Side, line: [u8], now: Duration) {
  @last_activity = now
  match protocol.parse_line(from, line) {
    :message(text) => @pass_on(from, text, now)
    :screen(outcome, words) => @events.push(:screen(outcome, words))
    :charge(words) => @events.push(:charge(words))
    :unreadable => @events.push(:unreadable(from, copy line))
  }
}

fn Relay.pass_on(edit self, from: Side, take text: List<u8>, now: Duration) {
  edit count = if from is :client { @client_messages } else { @server_messages }
  count += 1
  message = Message { from, number: count, text }
  fate = fate_of(@fault?.mishap_for(message), @is_listening(from.peer()))
  @events.push(:message(message, fate))
  if fate is :held {
    @held = Held { message, until: now + @timing.patience }
  } else if @fault is some(:message(:delay, sender, _)) and sender == from {
    @release(now)
  }
}

table fate_of(mishap: Mishap?, is_heard: Bool) -> Fate {
  _                           | false => :unheard
  none                        | true  => :delivered
  some(:lose)                 | true  => :lost
  some(:double)               | true  => :doubled
  some(:delay) or some(:hold) | true  => :held
}

// Lets go of the message that's being held back, if there is one.
fn Relay.release(edit self, now: Duration) {
  Held { message, .. } = @held.take() else return
  fate: Fate = if @is_listening(message.from.peer()) { :released } else { :unheard }
  @events.push(:message(message, fate))
  @last_activity = now
}

fn Relay.is_listening(self, side: Side) -> Bool {
  match side {
    :client => @phase is :talking
    :server => not @server_has_exited
  }
}

fn Relay.stop(edit self, side: Side, reason: StopReason) {
  @events.push(:stopped(side, reason))
  @phase = if side is :client { :stopping_client } else { :stopping_server }
}

fn Relay.end_client(edit self, exit: Exit, now: Duration) {
  if @phase is not :stopping_client { @events.push(:exited(:client, exit)) }
  @phase = if @server_has_exited { :over } else { :finishing(now + @timing.patience) }
  @release(now)
  if not @server_has_exited { @events.push(:server_input_closed) }
}

fn Relay.end_server(edit self, exit: Exit) {
  if @phase is not :stopping_server { @events.push(:exited(:server, exit)) }
  @server_has_exited = true
  if @phase is :finishing(_) | :stopping_server { @phase = :over }
}
