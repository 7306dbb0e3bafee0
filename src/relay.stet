// Decides what happens in one trial. It's told what the two programs do and what time it is, and
// answers by adding events to its record. The caller acts on those events and on nothing else, so
// the record can't differ from what was done.
import ./protocol
import ./record { Event, Exit, Fate, Message, Side, StopReason }

pub data Timing {
  // The longest silence to sit through.
  patience: Duration,
  // The longest that the client may go on talking.
  limit: Duration,
}

// Something that a program did.
pub type Input = line(List<u8>) | log(List<u8>) | exited(Exit)

// All times are measured from the start of the trial.
type Phase =
  | talking
  | stopping_client
  | finishing(until: Duration)  // The client has gone, and the server may still report charges.
  | stopping_server
  | over

pub type Relay {
  timing: Timing,
  pub readonly events: List<Event> = [],
  phase: Phase = :talking,
  last_activity: Duration = 0s,
  client_messages: Int = 0,
  server_messages: Int = 0,
  server_has_exited: Bool = false,
}

pub fn Relay.new(timing: Timing) -> Relay { Relay { timing } }

pub fn Relay.is_over(self) -> Bool { @phase is :over }

pub fn Relay.hear(edit self, from: Side, take input: Input, now: Duration) {
  match take input {
    :line(line) => @hear_line(from, line, now)
    :log(line) => @events.push(:log(from, line))
    :exited(exit) => if from is :client { @end_client(exit, now) } else { @end_server(exit) }
  }
}

// Returns when `tick` next has something to do, or none if only an exit is awaited.
pub fn Relay.deadline(self) -> Duration? {
  match @phase {
    :talking => min(@last_activity + @timing.patience, @timing.limit)
    :finishing(until) => until
    :stopping_client | :stopping_server | :over => none
  }
}

pub fn Relay.tick(edit self, now: Duration) {
  deadline = @deadline() else return
  if now < deadline { return }
  match @phase {
    :talking => @stop(:client, if now >= @timing.limit { :out_of_time } else { :silent })
    :finishing(_) => @stop(:server, :out_of_time)
    :stopping_client | :stopping_server | :over => {}
  }
}

fn Relay.hear_line(edit self, from: Side, line: [u8], now: Duration) {
  @last_activity = now
  match protocol.parse_line(from, line) {
    :message(text) => @pass_on(from, text)
    :screen(outcome, words) => @events.push(:screen(outcome, words))
    :charge(words) => @events.push(:charge(words))
    :unreadable => @events.push(:unreadable(from, copy line))
  }
}

fn Relay.pass_on(edit self, from: Side, take text: List<u8>) {
  edit count = if from is :client { @client_messages } else { @server_messages }
  count += 1
  message = Message { from, number: count, text }
  fate: Fate = if @is_listening(from.peer()) { :delivered } else { :unheard }
  @events.push(:message(message, fate))
}

fn Relay.is_listening(self, side: Side) -> Bool {
  match side {
    :client => @phase is :talking
    :server => not @server_has_exited
  }
}

fn Relay.stop(edit self, side: Side, reason: StopReason) {
  @events.push(:stopped(side, reason))
  @phase = if side is :client { :stopping_client } else { :stopping_server }
}

fn Relay.end_client(edit self, exit: Exit, now: Duration) {
  if @phase is not :stopping_client { @events.push(:exited(:client, exit)) }
  if @server_has_exited {
    @phase = :over
    return
  }

  @events.push(:server_input_closed)
  @phase = :finishing(now + @timing.patience)
}

fn Relay.end_server(edit self, exit: Exit) {
  if @phase is not :stopping_server { @events.push(:exited(:server, exit)) }
  @server_has_exited = true
  if @phase is :finishing(_) | :stopping_server { @phase = :over }
}
