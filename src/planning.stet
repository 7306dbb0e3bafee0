// Plans the disturbed trials, which try each fault at each step of an earlier trial's record.
import ./evidence { find_fault, is_shown_at }
import ./fault { Fault, Faults, Mishap, faults_at_message }
import ./record { Event }

// Lists the faults to try at these steps, in their order.
pub fn plan(steps: [Event], earlier_screens: Int = 0) -> List<Fault> {
  // Every message meets every mishap.
  claim every event in steps { is_covered(event, result) }

  // The client is killed after each of its screens.
  claim every number in earlier_screens + 1
      ..=earlier_screens + steps.count(event => event is :screen(_, _)) {
    result.any(fault => fault is :kill_after_screen(planned) and planned == number)
  }

  var faults = List<Fault>(), screens = earlier_screens
  for event in steps {
    if event is :message(message, _) {
      faults.append(faults_at_message(message.from, message.number))
    } else if event is :screen(_, _) {
      screens += 1
      faults.push(:kill_after_screen(screens))
    }
  }

  faults
}

// Given the record of a fault's own trial, lists the trials that add a second at a later step.
pub fn follow_ups(first: Fault, events: [Event]) -> List<Faults> {
  // Each later message meets every mishap, and each later screen has its kill.
  claim every found in 0..events.size {
    if is_shown_at(first, [first], events, found) {
      every at in found + 1..events.size { is_followed_up(first, events, at, result) }
    }
  }

  claim every faults in result { faults is [named, _] and named == first }

  found = find_fault(first, [first], events) else return []
  later_steps = events[found + 1..].filter(event => event is not :message(_, :unheard | :released))
  earlier_screens = events[..found + 1].count(event => event is :screen(_, _))
  seconds = plan(later_steps, earlier_screens)
  trials: List<Faults> = seconds.map(second => [first, second])
  prove every second in seconds { trials.has([first, second]) }

  // Each later step is among those that were planned for.
  prove every at in found + 1..events.size {
    if events[at] is not :message(_, :unheard | :released) { later_steps.has(events[at]) }
  }

  prove every at in found + 1..events.size {
    if events[at] is :screen(_, _) { is_followed_up(first, events, at, trials) }
  } by {
    number = events[..at].count(earlier => earlier is :screen(_, _)) + 1
    prove seconds.has(:kill_after_screen(number))
  }

  trials
}

spec fn is_followed_up(first: Fault, events: [Event], at: Int, trials: [Faults]) -> Bool {
  match events.get(at) {
    some(:message(_, :unheard | :released)) => true
    some(:message(message, _)) => every mishap: Mishap {
      trials.has([first, :message(mishap, message.from, message.number)])
    }
    some(:screen(_, _)) => any faults in trials {
      faults is [_, :kill_after_screen(number)]
        and number == events[..at].count(earlier => earlier is :screen(_, _)) + 1
    }
    else => true
  }
}

spec fn is_covered(event: Event, faults: [Fault]) -> Bool {
  :message(message, _) = event else return true
  every mishap: Mishap { faults.has(:message(mishap, message.from, message.number)) }
}
