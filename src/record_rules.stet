// The terms of the relay's claims, which say what a trial's record may hold. None of this is built.
import ./fault { Fault, Mishap }
import ./record { Event, Message }

pub spec fn is_allowed(event: Event, fault: Fault?) -> Bool {
  match event {
    :message(message, :lost) => names(fault, :lose, message)
    :message(message, :doubled) => names(fault, :double, message)
    :message(message, :held | :released) =>
      names(fault, :delay, message) or names(fault, :hold, message)
    :message(_, :died_with_client) | :client_killed | :client_restarted => is_kill(fault)
    else => true
  }
}

spec fn names(fault: Fault?, mishap: Mishap, message: Message) -> Bool {
  fault == :message(mishap, message.from, message.number)
}

pub spec fn is_kill(fault: Fault?) -> Bool {
  fault is some(:message(:kill_before | :kill_after, _, _) | :kill_after_screen(_))
}

pub spec fn is_as_named(event: Event, fault: Fault?) -> Bool {
  :message(message, fate) = event else return true
  some(:message(mishap, from, number)) = fault else return true
  if message.from != from or message.number != number or fate is :unheard { return true }
  match mishap {
    :lose => fate is :lost
    :double => fate is :doubled
    :delay | :hold => fate is :held | :released
    :kill_before => fate is :died_with_client
    :kill_after => fate is :delivered
  }
}
