// The ways to disturb a conversation, and the plan that tries each of them at each step.
import ./record { Event, Fate, Message, Side }
import ./record_rules { is_being_killed, is_step_of_kill }

// `fate` is what becomes of the message, if the other side is still there.
pub table Mishap | word: Str     | fate: Fate        | kills: Bool {
  lose           | "lose"        | :lost             | false
  double         | "double"      | :doubled          | false
  delay          | "delay"       | :held             | false  // The sender's next message overtakes it.
  hold           | "hold"        | :held             | false  // It arrives once the client has finished.
  kill_before    | "kill-before" | :died_with_client | true
  kill_after     | "kill-after"  | :delivered        | true
}

// One thing that goes wrong in a trial. Screens are numbered from 1, as messages are.
pub type Fault = message(Mishap, from: Side, number: Int) | kill_after_screen(number: Int)

// All that goes wrong in a disturbed trial.
pub type Faults = List<Fault> where 1 <= it.size <= 2

// Returns the name of the trial that has these faults, such as "kill-before:s1+lose:c2".
pub fn trial_name(faults: [Fault]) -> Text { faults.map(fault => fault.label()).join("+") }

fn Fault.label(self) -> Text {
  mishap: Mishap = if self is :message(named, _, _) { named } else { :kill_after }
  "{mishap.word}:{@step_name()}"
}

fn Fault.step_name(self) -> Text {
  match self {
    :message(_, from, number) => "{from.letter}{number}"
    :kill_after_screen(number) => "screen{number}"
  }
}

// Returns none unless the name is that of one fault, or of two at different steps.
pub fn parse_trial_name(name: Str) -> Faults? {
  (label, rest) = name.cut('+')
  first = try parse_label(label)
  second = try parse_label(rest else return [first])
  if first.step_name() == second.step_name() { none } else { [first, second] }
}

fn parse_label(label: Str) -> Fault? {
  digits = label.bytes[try label.bytes.find_where(byte => byte.is_digit())..]
  number = try digits.to_int()
  if number < 1 { return none }
  candidates = faults_at_message(:client, number)
    + faults_at_message(:server, number)
    + [:kill_after_screen(number)]
  candidates.first_where(fault => fault.label() == label)
}

fn faults_at_message(from: Side, number: Int) -> List<Fault> {
  Mishap.all.map(mishap => Fault.message(mishap, from, number))
}

pub fn Fault.kills(self) -> Bool {
  match self {
    :message(mishap, _, _) => mishap.kills
    :kill_after_screen(_) => true
  }
}

// Returns what a trial's faults do to this message, or none if they leave it alone.
pub fn find_mishap(faults: [Fault], message: Message) -> Mishap? {
  for fault in faults {
    if fault.mishap_for(message) is some(mishap) { return mishap }
  }

  none
}

// Returns what the fault does to this message, or none if it's meant for something else.
fn Fault.mishap_for(self, message: Message) -> Mishap? {
  match self {
    :message(mishap, from, number) if from == message.from and number == message.number => mishap
    else => none
  }
}

// Returns where the record shows that this fault, one of the trial's `faults`, was put to the test.
// That's at its message, or for a kill, at the restart. A message that nobody is left to hear
// counts, since there's then nothing to disturb.
pub fn Fault.find_in(self, events: [Event], faults: [Fault]) -> Int? {
  claim (result is not none) == has_happened(self, faults, events)
  claim if result is some(found) {
    is_shown_at(self, faults, events, found)
      and every at in 0..found { not is_shown_at(self, faults, events, at) }
  }

  var screens = 0, is_kill_due = false, is_client_dying = false
  for at, event in events {
    invariant screens == events[..at].count(earlier => earlier is :screen(_, _))
    invariant is_kill_due == any step in 0..at { begins_kill(self, faults, events, step) }
    invariant is_client_dying == is_being_killed(faults, events, at)

    if event is :message(message, fate) and @mishap_for(message) is some(mishap) {
      if fate is :unheard or (fate == mishap.fate and not mishap.kills) { return at }
    } else if event is :screen(_, _) {
      screens += 1
    } else if event is :client_restarted {
      if is_kill_due { return at }
      is_client_dying = false
    }

    if @kills_at(event, screens) and not is_client_dying { is_kill_due = true }
    if faults.any(fault => fault.kills_at(event, screens)) { is_client_dying = true }
  }

  none
}

// `screens` counts those shown so far, including this event if it's one.
fn Fault.kills_at(self, event: Event, screens: Int) -> Bool {
  match event {
    :message(message, fate) =>
      @mishap_for(message) is some(mishap) and mishap.kills and fate == mishap.fate
    :screen(_, _) => self == :kill_after_screen(screens)
    else => false
  }
}

// Whether the record shows the disturbance that the fault names, at the step that it names.
pub spec fn has_happened(fault: Fault, faults: [Fault], events: [Event]) -> Bool {
  any at in 0..events.size { is_shown_at(fault, faults, events, at) }
}

spec fn is_shown_at(fault: Fault, faults: [Fault], events: [Event], at: Int) -> Bool {
  event = events.get(at) else return false
  is_disturbed(fault, event)
    or (event is :client_restarted
      and any step in 0..at { begins_kill(fault, faults, events, step) })
}

spec fn is_disturbed(fault: Fault, event: Event) -> Bool {
  :message(message, fate) = event else return false
  :message(mishap, from, number) = fault else return false
  message.from == from
    and message.number == number
    and (mishap, fate) is (:lose, :lost)
      | (:double, :doubled)
      | (:delay | :hold, :held)
      | (_, :unheard)
}

// A client that was only started again once never passes for one that was killed twice.
pub proof fn two_kills_need_two_restarts(first: Fault, second: Fault, events: [Event]) {
  require first != second and first.kills() and second.kills()
  require every fault in [first, second] {
    has_happened(fault, [first, second], events)
      and events.all(event => not is_disturbed(fault, event))
  }

  claim any one in 0..events.size {
    any other in 0..one {
      events[one] is :client_restarted and events[other] is :client_restarted
    }
  }
}

spec fn begins_kill(fault: Fault, faults: [Fault], events: [Event], at: Int) -> Bool {
  is_step_of_kill(fault, events, at) and not is_being_killed(faults, events, at)
}

// Lists the faults to try at these steps, in their order.
pub fn plan(steps: [Event], earlier_screens: Int = 0) -> List<Fault> {
  // Every message meets every mishap.
  claim every event in steps { is_covered(event, result) }

  // The client is killed after each of its screens.
  claim every number in earlier_screens + 1
      ..=earlier_screens + steps.count(event => event is :screen(_, _)) {
    result.any(fault => fault is :kill_after_screen(planned) and planned == number)
  }

  var faults = List<Fault>(), screens = earlier_screens
  for event in steps {
    if event is :message(message, _) {
      faults.append(faults_at_message(message.from, message.number))
    } else if event is :screen(_, _) {
      screens += 1
      faults.push(:kill_after_screen(screens))
    }
  }

  faults
}

// Given the record of this fault's own trial, lists the trials that add a second at a later step.
pub fn Fault.follow_ups(self, events: [Event]) -> List<Faults> {
  // Each later message meets every mishap, and each later screen has its kill.
  claim every found in 0..events.size {
    if is_shown_at(self, [self], events, found) {
      every at in found + 1..events.size { is_followed_up(self, events, at, result) }
    }
  }

  claim every faults in result { faults is [first, _] and first == self }

  found = @find_in(events, [self]) else return []
  later_steps = events[found + 1..].filter(event => event is not :message(_, :unheard | :released))
  earlier_screens = events[..found + 1].count(event => event is :screen(_, _))
  seconds = plan(later_steps, earlier_screens)
  trials: List<Faults> = seconds.map(second => [self, second])
  prove every second in seconds { trials.has([self, second]) }
  prove every at in found + 1..events.size {
    if events[at] is not :message(_, :unheard | :released) { later_steps.has(events[at]) }
  }

  prove every at in found + 1..events.size {
    if events[at] is :screen(_, _) { is_followed_up(self, events, at, trials) }
  } by {
    number = events[..at].count(earlier => earlier is :screen(_, _)) + 1
    prove seconds.has(:kill_after_screen(number))
  }

  trials
}

spec fn is_followed_up(first: Fault, events: [Event], at: Int, trials: [Faults]) -> Bool {
  match events.get(at) {
    some(:message(_, :unheard | :released)) => true
    some(:message(message, _)) => every mishap: Mishap {
      trials.has([first, :message(mishap, message.from, message.number)])
    }
    some(:screen(_, _)) => any faults in trials {
      faults is [_, :kill_after_screen(number)]
        and number == events[..at].count(earlier => earlier is :screen(_, _)) + 1
    }
    else => true
  }
}

spec fn is_covered(event: Event, faults: [Fault]) -> Bool {
  :message(message, _) = event else return true
  every mishap: Mishap { faults.has(:message(mishap, message.from, message.number)) }
}
