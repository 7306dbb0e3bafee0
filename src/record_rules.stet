// The terms of the relay's claims, which say what a trial's record may hold. None of this is built.
import ./fault { Fault, Mishap, is_kill_step }
import ./protocol { Line }
import ./record { Event, Message, Side }

pub spec fn is_allowed(event: Event, fault: Fault?) -> Bool {
  match event {
    :message(message, :lost) => names(fault, :lose, message)
    :message(message, :doubled) => names(fault, :double, message)
    :message(message, :held | :released) =>
      names(fault, :delay, message) or names(fault, :hold, message)
    :message(_, :died_with_client) | :client_killed | :client_restarted => is_kill(fault)
    else => true
  }
}

spec fn names(fault: Fault?, mishap: Mishap, message: Message) -> Bool {
  fault == :message(mishap, message.from, message.number)
}

pub spec fn is_kill(fault: Fault?) -> Bool {
  fault is some(:message(:kill_before | :kill_after, _, _) | :kill_after_screen(_))
}

pub spec fn is_as_named(event: Event, fault: Fault?) -> Bool {
  :message(message, fate) = event else return true
  some(:message(mishap, from, number)) = fault else return true
  if message.from != from or message.number != number or fate is :unheard { return true }
  match mishap {
    :lose => fate is :lost
    :double => fate is :doubled
    :delay | :hold => fate is :held | :released
    :kill_before => fate is :died_with_client
    :kill_after => fate is :delivered
  }
}

// Whether the event at this position is the step at which the trial kills the client.
pub spec fn is_step(fault: Fault?, events: [Event], at: Int) -> Bool {
  fault is some(planned) and is_kill_step(planned, events, at)
}

pub spec fn has_step_before(fault: Fault?, events: [Event], end: Int) -> Bool {
  any at in 0..end { is_step(fault, events, at) }
}

// Whether, before this position, the side has exited or been stopped, and not been started again.
pub spec fn has_gone_before(side: Side, events: [Event], end: Int) -> Bool {
  any at in 0..end {
    events.get(at) is some(event)
      and is_end_of(side, event)
      and (side is :server
        or every later in at + 1..end { events.get(later) is not some(:client_restarted) })
  }
}

spec fn is_end_of(side: Side, event: Event) -> Bool {
  match event {
    :exited(ended, _) | :stopped(ended, _) => ended == side
    :abandoned => true
    else => false
  }
}

// Whether the event says what the line did. If that's a message, it has to have this number.
pub spec fn is_record_of(event: Event, from: Side, line: Line, number: Int) -> Bool {
  match line {
    :message(text) => event is :message(message, _)
      and message.from == from
      and message.number == number
      and message.text == text
    :screen(outcome, words) => event == :screen(outcome, words)
    :charge(words) => event == :charge(words)
    :unreadable => event is :unreadable(side, _) and side == from
  }
}
