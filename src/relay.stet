// Decides what happens in one trial. It's told what the two programs do and what time it is, and
// answers by adding events to its record. The claims here are about that record. trial.stet carries
// the events out, and it's only tested that the pipes and the kills do what they say.
//
// The claims on `pub` methods are promises, and those on private ones are steps toward them.
import ./fault { Fault, find_mishap }
import ./protocol
import ./record { Event, Exit, Fate, Message, Side, StopReason }
import ./record_rules {
  has_gone_before, has_mishap, is_as_named, is_being_killed, is_kill, is_record_of,
  is_step_of_any_kill, was_killed_before,
}

pub data Timing {
  // The longest silence to sit through, and the longest that a message is delayed.
  patience: Duration,
  // The longest that the client may go on talking.
  limit: Duration,
}

// How long a client may act on the server's messages before it's killed. Without this, it would
// never have read them, and a kill after a reply would be the same as a kill before it.
const reaction_time = 100ms

// README.md promises this, and the claims hold the relay to it. They don't use `reaction_time`,
// since a change to that would then change the promise too, and still be proved.
const promised_kill_delay = 100ms

pub const sigkill = 9

// Something that a program did.
pub type Input = line(List<u8>) | log(List<u8>) | cut_short(List<u8>) | exited(Exit)

// All times are measured from the start of the trial.
type Phase =
  | talking
  | about_to_kill(at: Duration)
  | killing  // The client is started again once it has gone.
  | stopping_client
  | finishing(until: Duration)  // The client has gone, and the server may still report charges.
  | stopping_server
  | over

data Held { message: Message, since: Duration, is_delayed: Bool }

// A delay ends on time, but a hold outlasts any talk. Only a silence shows that the client won't
// finish without the message.
fn Held.waiting_since(self, last_activity: Duration) -> Duration {
  if @is_delayed { @since } else { last_activity }
}

// Something that may free a message that's held back.
type Occasion = overtaken(sender: Side) | time_passed | client_gone

pub type Relay {
  timing: Timing,
  faults: List<Fault>,
  pub readonly events: List<Event> = [],
  phase: Phase = :talking,
  // In the order that they were sent.
  held: List<Held> = [],
  // What the server did while the client was being killed.
  postponed: List<Input> = [],
  // When a program last printed a line, or was started.
  last_activity: Duration = 0s,
  last_release: Duration = 0s,
  client_messages: Int = 0,
  server_messages: Int = 0,
  screens: Int = 0,
  server_has_exited: Bool = false,
}
  // PROMISES. README.md relies on these.
  // Nothing in the record is ever changed or removed.
  claim every method { @events.starts_with(old @events) }

  // A message that a fault names doesn't slip through, and any other is left alone. But either may
  // die with a client that's already being killed.
  claim every at, event in @events {
    is_as_named(event, @faults)
      or (event is :message(Message { from: :client, .. }, :died_with_client)
        and is_being_killed(@faults, @events, at))
  }

  // A message is only unheard if the other side has gone.
  claim every at, event in @events {
    if event is :message(message, :unheard) { has_gone_before(message.from.peer(), @events, at) }
  }

  // The client is killed at most once for each kill that's named, and started again at most once.
  claim @events.count(event => event is :client_killed) <= @faults.count(fault => is_kill(fault))
  claim @events.count(event => event is :client_restarted) <= @faults.count(fault => is_kill(fault))

  // Neither happens until a kill's step has come, since the client was last started.
  claim every at, event in @events {
    if event is :client_killed | :client_restarted { is_being_killed(@faults, @events, at) }
  }

  // Once a kill's step has come, the client is killed, unless it has gone or the trial is
  // abandoned.
  claim every at in 0..@events.size {
    if is_step_of_any_kill(@faults, @events, at) {
      @phase is :about_to_kill(_) | :killing
        or (any later in at + 1..@events.size { @events[later] is :client_restarted | :abandoned })
        or has_gone_before(:client, @events, at)
    }
  }

  // The client is only started again once it has been killed, or has just exited by itself.
  claim every at, event in @events {
    if event is :client_restarted {
      was_killed_before(@events, at) or @events.get(at - 1) is some(:exited(:client, _))
    }
  }

  // The server's lines only wait during a kill, so a trial that's over has them all in its record.
  claim @postponed.is_empty() or @phase is :about_to_kill(_) | :killing

  // PROOF STEPS. The rest tie the private fields to the record, so that the promises can be proved.
  // They may change whenever those fields do.

  // A message is only held back as a fault says.
  claim every held in @held {
    has_mishap(@faults, if held.is_delayed { :delay } else { :hold }, held.message)
  }

  // The counts say which kills' steps have come, and each of those is used at most once.
  claim @screens == @events.count(event => event is :screen(_, _))
  claim @events.count(event => event is :client_killed)
      + (if @phase is :about_to_kill(_) { 1 } else { 0 })
    <= kills_reached(@faults, @client_messages, @server_messages, @screens)
  claim @events.count(event => event is :client_restarted)
      + (if @phase is :about_to_kill(_) | :killing { 1 } else { 0 })
    <= kills_reached(@faults, @client_messages, @server_messages, @screens)

  // The record shows how each phase was reached.
  claim if @phase is :about_to_kill(_) | :killing {
    is_being_killed(@faults, @events, @events.size)
  }
  claim if @phase is :killing { was_killed_before(@events, @events.size) }
  claim @phase is :talking | :about_to_kill(_) | :killing
    or has_gone_before(:client, @events, @events.size)
  claim if @server_has_exited or @phase is :stopping_server | :over {
    has_gone_before(:server, @events, @events.size)
  }

// The charges that are in the record, or are waiting to go there.
spec fn Relay.charges_heard(self) -> Int {
  @events.count(event => event is :charge(_)) + @postponed.sum(input => charges_in(:server, input))
}

// Whether this line's event is the first one since `before`, and a message took the next number.
spec fn Relay.has_recorded(self, from: Side, line: [u8], before: Relay) -> Bool {
  event = @events.get(before.events.size) else return false
  is_record_of(event, from, protocol.parse_line(from, line), before.messages_from(from) + 1)
    and Side.all.all(
      side => @messages_from(side)
        == before.messages_from(side) + if side == from and event is :message(_, _) { 1 } else { 0 }
    )
}

// Whether the phase and the counts of charges and messages are as they were `before`.
spec fn Relay.has_same_progress(self, before: Relay) -> Bool {
  @charges_heard() == before.charges_heard()
    and @phase == before.phase
    and Side.all.all(side => @messages_from(side) == before.messages_from(side))
}

// Whether any kill that has been set up since `before` is due when it's promised.
spec fn Relay.is_new_kill_prompt(self, before: Relay, now: Duration) -> Bool {
  @phase == before.phase or @phase is not :about_to_kill(time) or time == now + promised_kill_delay
}

spec fn Relay.is_lively(self, now: Duration) -> Bool {
  @phase is :talking and now < @last_activity + @timing.patience and now < @timing.limit
}

spec fn Relay.messages_from(self, side: Side) -> Int {
  if side is :client { @client_messages } else { @server_messages }
}

spec fn charges_in(from: Side, input: Input) -> Int {
  if input is :line(line) and protocol.parse_line(from, line) is :charge(_) { 1 } else { 0 }
}

// How many of the trial's kills are at a step that has come.
spec fn kills_reached(
  faults: [Fault],
  client_messages: Int,
  server_messages: Int,
  screens: Int,
) -> Int {
  faults.count(
    fault => is_kill(fault) and is_reached(fault, client_messages, server_messages, screens)
  )
}

// Whether these counts have got as far as the fault's step, which can't then come again.
spec fn is_reached(fault: Fault, client_messages: Int, server_messages: Int, screens: Int) -> Bool {
  match fault {
    :message(_, :client, number) => client_messages >= number
    :message(_, :server, number) => server_messages >= number
    :kill_after_screen(number) => screens >= number
  }
}

// With no faults, the conversation is left alone.
pub fn Relay.new(timing: Timing, faults: [Fault]) -> Relay { Relay { timing, faults } }

pub fn Relay.is_over(self) -> Bool { @phase is :over }

pub fn Relay.hear(edit self, from: Side, take input: Input, now: Duration) {
  // Each charge that the server reports is recorded once, and none is made up.
  claim @charges_heard() == (old self).charges_heard() + charges_in(from, input)

  // A line is the next thing in the record, unless it has to wait for a kill.
  claim if input is :line(line) and (from is :client or not (old self).is_client_dying()) {
    @has_recorded(from, line, old self)
  }

  // So is the client's exit, unless it's the rig's SIGKILL that could have caused it.
  claim if from is :client and input is :exited(exit) and exit != :signal(sigkill) {
    @events.get(old @events.size) is some(:exited(:client, recorded)) and recorded == exit
  }

  // A kill never waits past a line of the client's, and isn't put off by anything else. The
  // client's exit ends one kill, and what the server sent meanwhile may then begin another.
  claim if from is :client and input is :line(_) { @phase is not :about_to_kill(_) }
  claim if @phase is :about_to_kill(time) {
    if old @phase is :about_to_kill(due) and not (from is :client and input is :exited(_)) {
      time == due
    } else {
      time == now + promised_kill_delay
    }
  }

  if from is :client { @hear_client(input, now) } else { @hear_server(input, now) }
}

// Returns when `tick` next has something to do, or none if only an exit is awaited.
pub fn Relay.deadline(self) -> Duration? {
  match @phase {
    :talking => min(@waiting_since() + @timing.patience, @timing.limit)
    :about_to_kill(time) | :finishing(time) => time
    :killing | :stopping_client | :stopping_server | :over => none
  }
}

// The client isn't cut off until it has had time to act on each message that was held back.
fn Relay.waiting_since(self) -> Duration {
  earliest = @held.map(held => held.waiting_since(@last_activity)).min()
  earliest else max(@last_activity, @last_release)
}

pub fn Relay.tick(edit self, now: Duration) {
  claim @charges_heard() == (old self).charges_heard()

  // A kill that's due is made.
  claim if old @phase is :about_to_kill(due) and now >= due {
    @events == old @events + [:client_killed]
  }

  // The rig doesn't break into a conversation that's still going on, except to end a delay.
  claim if (old self).is_lively(now) and @faults.all(fault => fault is not :message(:delay, _, _)) {
    @events == old @events
  }

  deadline = @deadline() else return
  if now < deadline { return }
  match @phase {
    :talking if now >= @timing.limit => @stop(:client, :out_of_time)
    :talking if not @held.is_empty() => @release(:time_passed, now)
    :talking => @stop(:client, :silent)
    :about_to_kill(_) => @kill_client()
    :finishing(_) => @stop(:server, :out_of_time)
    :killing | :stopping_client | :stopping_server | :over => {}
  }
}

// What the programs had already printed is still recorded, since it may hold an offense.
pub fn Relay.abandon(edit self, now: Duration) {
  claim @charges_heard() == (old self).charges_heard()

  postponed = replace(edit @postponed, [])
  @events.push(:abandoned)
  @phase = :over
  @release(:client_gone, now)
  @catch_up(postponed, now)
}

fn Relay.hear_client(edit self, take input: Input, now: Duration) {
  claim @charges_heard() == (old self).charges_heard()

  match take input {
    :line(line) => {
      @hear_line(:client, line, now)

      // Either this line is the step, or it shows that the client has acted on what it was given.
      if @phase is :about_to_kill(_) { @kill_client() }
    }
    :log(line) => @events.push(:log(:client, line))
    :cut_short(start) => @events.push(:cut_short(:client, start))
    :exited(exit) => {
      // A quick client can finish before its SIGKILL arrives.
      was_killed = @phase is :killing | :stopping_client and exit == :signal(sigkill)
      if not was_killed { @events.push(:exited(:client, exit)) }
      if @is_client_dying() { @restart_client(now) } else { @finish(now) }
    }
  }
}

fn Relay.hear_server(edit self, take input: Input, now: Duration) {
  claim @charges_heard() == (old self).charges_heard() + charges_in(:server, input)
  claim @is_new_kill_prompt(old self, now)

  // Otherwise, which of its messages are lost would depend on how long the kill takes.
  if @is_client_dying() {
    @postponed.push(input)
    return
  }

  match take input {
    :line(line) => @hear_line(:server, line, now)
    :log(line) => @events.push(:log(:server, line))
    :cut_short(start) => @events.push(:cut_short(:server, start))
    :exited(exit) => @end_server(exit)
  }
}

fn Relay.hear_line(edit self, from: Side, line: [u8], now: Duration) {
  proved require from is :client or not @is_client_dying()
  claim @has_recorded(from, line, old self)

  @last_activity = now
  match protocol.parse_line(from, line) {
    :message(text) => @pass_on(from, text, now)
    :screen(outcome, words) => {
      @events.push(:screen(outcome, words))
      @screens += 1
      if @faults.has(:kill_after_screen(@screens)) and @phase is :talking {
        @phase = :about_to_kill(now)
      }
    }
    :charge(words) => @events.push(:charge(words))
    :unreadable => @events.push(:unreadable(from, copy line))
  }
}

fn Relay.pass_on(edit self, from: Side, take text: List<u8>, now: Duration) {
  proved require from is :client or not @is_client_dying()
  claim @charges_heard() == (old self).charges_heard()
  claim @events.get(old @events.size) is some(:message(sent, _))
    and sent.from == from
    and sent.number == @messages_from(from)
    and sent.text == old text
  claim @messages_from(from) == (old self).messages_from(from) + 1
  claim @messages_from(from.peer()) == (old self).messages_from(from.peer())
  claim @is_new_kill_prompt(old self, now)

  edit count = if from is :client { @client_messages } else { @server_messages }
  count += 1
  message = Message { from, number: count, text }
  if @is_client_dying() {
    @events.push(:message(message, :died_with_client))
    return
  }

  mishap = find_mishap(@faults, message)
  fate: Fate = if @is_listening(from.peer()) { mishap?.fate else :delivered } else { :unheard }
  prove is_as_named(:message(message, fate), @faults)  // This shortens the proof's search.
  @events.push(:message(message, fate))
  if mishap?.kills == true and fate is not :unheard and @phase is :talking {
    @phase = :about_to_kill(now + reaction_time)
  }

  match fate {
    :held => @held.push(Held { message, since: now, is_delayed: mishap == :delay })
    // If this message is unheard, a delayed one has nothing left to wait for either.
    :delivered | :doubled | :unheard => @release(:overtaken(from), now)
    :lost | :died_with_client | :released => {}
  }
}

// Lets go of each held message that this occasion frees, in the order that they were sent.
fn Relay.release(edit self, occasion: Occasion, now: Duration) {
  proved require @phase is not :killing
  claim @has_same_progress(old self)

  while @held.find_where(held => @is_freed(held, occasion, now)) is some(at) {
    invariant @has_same_progress(old self) and @events.starts_with(old @events)

    @release_one(at, now)
  }
}

fn Relay.release_one(edit self, at: Int, now: Duration) {
  proved require @phase is not :killing

  Held { message, .. } = @held.remove(at)
  fate: Fate = if @is_listening(message.from.peer()) { :released } else { :unheard }
  @events.push(:message(message, fate))
  @last_release = now
}

fn Relay.is_freed(self, held: Held, occasion: Occasion, now: Duration) -> Bool {
  match occasion {
    :overtaken(sender) => held.is_delayed and held.message.from == sender
    :time_passed => now >= held.waiting_since(@last_activity) + @timing.patience
    :client_gone => true
  }
}

fn Relay.is_listening(self, side: Side) -> Bool {
  match side {
    :client => @phase is :talking | :about_to_kill(_)
    :server => not @server_has_exited and @phase is not :over
  }
}

fn Relay.stop(edit self, side: Side, reason: StopReason) {
  proved require if side is :client { @phase is :talking } else { @phase is :finishing(_) }

  @events.push(:stopped(side, reason))
  @phase = if side is :client { :stopping_client } else { :stopping_server }
}

fn Relay.is_client_dying(self) -> Bool { @phase is :about_to_kill(_) | :killing }

fn Relay.kill_client(edit self) {
  proved require @phase is :about_to_kill(_)

  @events.push(:client_killed)
  @phase = :killing
}

fn Relay.restart_client(edit self, now: Duration) {
  proved require @is_client_dying()
  proved require @phase is :killing or @events.last() is some(:exited(:client, _))
  claim @charges_heard() == (old self).charges_heard()
  claim if @phase is :about_to_kill(time) { time == now + promised_kill_delay }

  postponed = replace(edit @postponed, [])
  @events.push(:client_restarted)
  @phase = :talking
  @last_activity = now
  @catch_up(postponed, now)
}

fn Relay.catch_up(edit self, postponed: [Input], now: Duration) {
  claim @charges_heard()
    == (old self).charges_heard() + postponed.sum(input => charges_in(:server, input))
  claim @is_new_kill_prompt(old self, now)

  for at, input in postponed {
    invariant @charges_heard()
      == (old self).charges_heard() + postponed[..at].sum(done => charges_in(:server, done))

    @hear_server(input, now)
  }
}

// The client has gone for good, so the server gets any message that was held, and then its last
// chance to report a charge.
fn Relay.finish(edit self, now: Duration) {
  proved require not @is_client_dying() and has_gone_before(:client, @events, @events.size)
  claim @charges_heard() == (old self).charges_heard()
  claim @phase is :finishing(_) | :over

  @phase = if @server_has_exited { :over } else { :finishing(now + @timing.patience) }
  @release(:client_gone, now)
  if not @server_has_exited { @events.push(:server_input_closed) }
}

fn Relay.end_server(edit self, exit: Exit) {
  if @phase is not :stopping_server { @events.push(:exited(:server, exit)) }
  @server_has_exited = true
  if @phase is :finishing(_) | :stopping_server { @phase = :over }
}
