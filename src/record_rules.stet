// The terms of the relay's claims, which say what a trial's record may hold. None of this is built.
import ./fault { Fault, Mishap, is_step }
import ./protocol { Line }
import ./record { Event, Message, Side }

pub spec fn is_allowed(event: Event, faults: [Fault]) -> Bool {
  match event {
    :message(message, :lost) => names(faults, :lose, message)
    :message(message, :doubled) => names(faults, :double, message)
    :message(message, :held | :released) =>
      names(faults, :delay, message) or names(faults, :hold, message)
    :message(_, :died_with_client) | :client_killed | :client_restarted => has_kill(faults)
    else => true
  }
}

pub spec fn names(faults: [Fault], mishap: Mishap, message: Message) -> Bool {
  faults.has(:message(mishap, message.from, message.number))
}

pub spec fn is_kill(fault: Fault) -> Bool {
  fault is :message(:kill_before | :kill_after, _, _) | :kill_after_screen(_)
}

pub spec fn has_kill(faults: [Fault]) -> Bool { faults.any(fault => is_kill(fault)) }

pub spec fn is_as_named(event: Event, faults: [Fault]) -> Bool {
  :message(message, fate) = event else return true
  if Mishap.all.all(mishap => not names(faults, mishap, message)) {
    return fate is :delivered | :unheard
  }

  match fate {
    :lost => names(faults, :lose, message)
    :doubled => names(faults, :double, message)
    :held | :released => names(faults, :delay, message) or names(faults, :hold, message)
    :died_with_client => names(faults, :kill_before, message)
    :delivered => names(faults, :kill_after, message)
    :unheard => true
  }
}

// Whether, before this position, the client has been killed, and not been started again.
pub spec fn was_killed_before(events: [Event], end: Int) -> Bool {
  any at in 0..end {
    events.get(at) is some(:client_killed)
      and every later in at + 1..end { events.get(later) is not some(:client_restarted) }
  }
}

// Whether, before this position, the side has exited or been stopped, and not been started again.
pub spec fn has_gone_before(side: Side, events: [Event], end: Int) -> Bool {
  any at in 0..end {
    events.get(at) is some(event)
      and is_end_of(side, event)
      and (side is :server
        or every later in at + 1..end { events.get(later) is not some(:client_restarted) })
  }
}

spec fn is_end_of(side: Side, event: Event) -> Bool {
  match event {
    :exited(ended, _) | :stopped(ended, _) => ended == side
    :abandoned => true
    else => false
  }
}

// Whether the event says what the line did. If that's a message, it has to have this number.
pub spec fn is_record_of(event: Event, from: Side, line: Line, number: Int) -> Bool {
  match line {
    :message(text) => event is :message(message, _)
      and message.from == from
      and message.number == number
      and message.text == text
    :screen(outcome, words) => event == :screen(outcome, words)
    :charge(words) => event == :charge(words)
    :unreadable => event is :unreadable(side, _) and side == from
  }
}
