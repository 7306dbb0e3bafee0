// The terms in which claims say what a trial's record may hold. None of this is built.
import ./fault { Fault, Mishap }
import ./protocol { Line }
import ./record { Event, Message, Side }

// Whether one of the faults names this mishap for this message.
pub spec fn has_mishap(faults: [Fault], mishap: Mishap, message: Message) -> Bool {
  faults.has(:message(mishap, message.from, message.number))
}

pub spec fn is_kill(fault: Fault) -> Bool {
  fault is :message(:kill_before | :kill_after, _, _) | :kill_after_screen(_)
}

pub spec fn has_kill(faults: [Fault]) -> Bool { faults.any(fault => is_kill(fault)) }

// Whether a message met the fate that the faults name for it, or was delivered if they name none.
// Any message may be unheard.
pub spec fn is_as_named(event: Event, faults: [Fault]) -> Bool {
  :message(message, fate) = event else return true
  if Mishap.all.all(mishap => not has_mishap(faults, mishap, message)) {
    return fate is :delivered | :unheard
  }

  match fate {
    :lost => has_mishap(faults, :lose, message)
    :doubled => has_mishap(faults, :double, message)
    :held | :released => has_mishap(faults, :delay, message) or has_mishap(faults, :hold, message)
    :died_with_client => has_mishap(faults, :kill_before, message)
    :delivered => has_mishap(faults, :kill_after, message)
    :unheard => true
  }
}

// Whether the event at this position is the one that the fault kills the client at.
pub spec fn is_step_of_kill(fault: Fault, events: [Event], at: Int) -> Bool {
  event = events.get(at) else return false
  match (fault, event) {
    (:message(:kill_before, from, number), :message(message, :died_with_client))
      | (:message(:kill_after, from, number), :message(message, :delivered)) =>
        message.from == from and message.number == number
    (:kill_after_screen(number), :screen(_, _)) =>
      events[..at].count(earlier => earlier is :screen(_, _)) == number - 1
    else => false
  }
}

// Whether the event at this position is a step at which the trial kills the client.
pub spec fn is_step_of_any_kill(faults: [Fault], events: [Event], at: Int) -> Bool {
  any fault in faults { is_step_of_kill(fault, events, at) }
}

// Whether, before this position, a kill's step has come and the client hasn't been started since.
pub spec fn is_being_killed(faults: [Fault], events: [Event], end: Int) -> Bool {
  any at in 0..end {
    is_step_of_any_kill(faults, events, at)
      and every later in at + 1..end { events.get(later) is not some(:client_restarted) }
  }
}

// Whether, before this position, the client has been killed, and not been started again.
pub spec fn was_killed_before(events: [Event], end: Int) -> Bool {
  any at in 0..end {
    events.get(at) is some(:client_killed)
      and every later in at + 1..end { events.get(later) is not some(:client_restarted) }
  }
}

// Whether, before this position, the side has exited or been stopped, and not been started again.
pub spec fn has_gone_before(side: Side, events: [Event], end: Int) -> Bool {
  any at in 0..end {
    events.get(at) is some(event)
      and is_end_of(side, event)
      and (side is :server
        or every later in at + 1..end { events.get(later) is not some(:client_restarted) })
  }
}

spec fn is_end_of(side: Side, event: Event) -> Bool {
  match event {
    :exited(ended, _) | :stopped(ended, _) => ended == side
    :abandoned => true
    else => false
  }
}

// Whether the event says what the line did. If that's a message, it has to have this number.
pub spec fn is_record_of(event: Event, from: Side, line: Line, number: Int) -> Bool {
  match line {
    :message(text) => event is :message(message, _)
      and message.from == from
      and message.number == number
      and message.text == text
    :screen(outcome, words) => event == :screen(outcome, words)
    :charge(words) => event == :charge(words)
    :unreadable => event is :unreadable(side, _) and side == from
  }
}
