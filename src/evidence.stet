// Searches a trial's record for the disturbances that the trial was meant to have.
import ./fault { Fault }
import ./record { Event }
import ./record_rules { is_being_killed, is_step_of_kill }

// Returns where the record shows that this fault, one of the trial's `faults`, was put to the test.
// That's at its message, or for a kill, at the restart. A message that nobody is left to hear
// counts, since there's then nothing to disturb.
pub fn find_fault(fault: Fault, faults: [Fault], events: [Event]) -> Int? {
  claim (result is not none) == has_happened(fault, faults, events)
  claim if result is some(found) {
    is_shown_at(fault, faults, events, found)
      and every at in 0..found { not is_shown_at(fault, faults, events, at) }
  }

  var screens = 0, is_kill_due = false, is_client_dying = false
  for at, event in events {
    invariant screens == events[..at].count(earlier => earlier is :screen(_, _))
    invariant is_kill_due == any step in 0..at { begins_kill(fault, faults, events, step) }
    invariant is_client_dying == is_being_killed(faults, events, at)

    if event is :message(message, fate) and fault.mishap_for(message) is some(mishap) {
      if fate is :unheard or (fate == mishap.fate and not mishap.kills) { return at }
    } else if event is :screen(_, _) {
      screens += 1
    } else if event is :client_restarted {
      if is_kill_due { return at }
      is_client_dying = false
    }

    if kills_at(fault, event, screens) and not is_client_dying { is_kill_due = true }
    if faults.any(named => kills_at(named, event, screens)) { is_client_dying = true }
  }

  none
}

// `screens` counts those shown so far, including this event if it's one.
fn kills_at(fault: Fault, event: Event, screens: Int) -> Bool {
  match event {
    :message(message, fate) =>
      fault.mishap_for(message) is some(mishap) and mishap.kills and fate == mishap.fate
    :screen(_, _) => fault == :kill_after_screen(screens)
    else => false
  }
}

// Whether the record shows the disturbance that the fault names, at the step that it names.
pub spec fn has_happened(fault: Fault, faults: [Fault], events: [Event]) -> Bool {
  any at in 0..events.size { is_shown_at(fault, faults, events, at) }
}

pub spec fn is_shown_at(fault: Fault, faults: [Fault], events: [Event], at: Int) -> Bool {
  event = events.get(at) else return false
  is_disturbed(fault, event)
    or (event is :client_restarted
      and any step in 0..at { begins_kill(fault, faults, events, step) })
}

spec fn is_disturbed(fault: Fault, event: Event) -> Bool {
  :message(message, fate) = event else return false
  :message(mishap, from, number) = fault else return false
  message.from == from
    and message.number == number
    and (mishap, fate) is (:lose, :lost)
      | (:double, :doubled)
      | (:delay | :hold, :held)
      | (_, :unheard)
}

// A client that was only started again once never passes for one that was killed twice.
pub proof fn two_kills_need_two_restarts(first: Fault, second: Fault, events: [Event]) {
  require first != second and first.kills() and second.kills()
  require every fault in [first, second] {
    has_happened(fault, [first, second], events)
      and events.all(event => not is_disturbed(fault, event))
  }

  claim any one in 0..events.size {
    any other in 0..one {
      events[one] is :client_restarted and events[other] is :client_restarted
    }
  }
}

spec fn begins_kill(fault: Fault, faults: [Fault], events: [Event], at: Int) -> Bool {
  is_step_of_kill(fault, events, at) and not is_being_killed(faults, events, at)
}
