// The ways to disturb a conversation, and the plan that tries each of them at each step.
import ./record { Event, Message, Side }

pub table Mishap | word: Str     | kills: Bool {
  lose           | "lose"        | false
  double         | "double"      | false
  delay          | "delay"       | false  // The sender's next message overtakes it.
  hold           | "hold"        | false  // It arrives once the client has finished.
  kill_before    | "kill-before" | true   // The client dies, and the message with it.
  kill_after     | "kill-after"  | true   // The message is delivered, and then the client dies.
}

// The one thing that goes wrong in a trial. Screens are numbered from 1, as messages are.
pub type Fault = message(Mishap, from: Side, number: Int) | kill_after_screen(number: Int)

// Returns the name of the trial that has this fault, such as "lose:c1".
pub fn Fault.trial_name(self) -> Text {
  match self {
    :message(mishap, from, number) => "{mishap.word}:{from.letter}{number}"
    :kill_after_screen(number) => "kill-after:screen{number}"
  }
}

// Returns what the fault does to this message, or none if it's meant for something else.
pub fn Fault.mishap_for(self, message: Message) -> Mishap? {
  match self {
    :message(mishap, from, number) if from == message.from and number == message.number => mishap
    else => none
  }
}

// Whether the trial put this fault to the test. A message that nobody is left to hear counts, since
// there's then nothing to disturb.
pub fn Fault.came_up(self, events: [Event]) -> Bool {
  events.any(event => match event {
    :message(message, fate) =>
      @mishap_for(message) is some(mishap) and (fate is :unheard or not mishap.kills)
    :client_restarted => true
    else => false
  })
}

// Lists the faults to try, in the order of the clean conversation.
pub fn plan(clean: [Event]) -> List<Fault> {
  // Every message meets every mishap.
  claim every event in clean { is_covered(event, result) }

  // The client is killed after each of its screens.
  claim every number in 1..=clean.count(event => event is :screen(_, _)) {
    result.has(:kill_after_screen(number))
  }

  var faults = List<Fault>(), screens = 0
  for event in clean {
    if event is :message(message, _) {
      faults.append(Mishap.all.map(mishap => Fault.message(mishap, message.from, message.number)))
    } else if event is :screen(_, _) {
      screens += 1
      faults.push(:kill_after_screen(screens))
    }
  }

  faults
}

spec fn is_covered(event: Event, faults: [Fault]) -> Bool {
  :message(message, _) = event else return true
  every mishap: Mishap { faults.has(:message(mishap, message.from, message.number)) }
}
