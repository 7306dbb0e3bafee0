// The ways to disturb a conversation, and the plan that tries each of them on each message.
import ./record { Event, Message, Side }

pub table Mishap | word: Str {
  lose           | "lose"
  double         | "double"
  delay          | "delay"  // The sender's next message overtakes it.
  hold           | "hold"   // It arrives once the client has finished.
}

// The one thing that goes wrong in a trial.
pub type Fault = message(Mishap, from: Side, number: Int)

// Returns the name of the trial that has this fault, such as "lose:c1".
pub fn Fault.trial_name(self) -> Text {
  match self {
    :message(mishap, from, number) => "{mishap.word}:{from.letter}{number}"
  }
}

// Returns what the fault does to this message, or none if it's meant for something else.
pub fn Fault.mishap_for(self, message: Message) -> Mishap? {
  match self {
    :message(mishap, from, number) if from == message.from and number == message.number => mishap
    else => none
  }
}

// Whether the conversation got as far as the step that this fault is meant for.
pub fn Fault.came_up(self, events: [Event]) -> Bool {
  events.any(event => event is :message(message, _) and @mishap_for(message) is not none)
}

// Lists the faults to try, in the order of the clean conversation.
pub fn plan(clean: [Event]) -> List<Fault> {
  var faults = List<Fault>()
  for event in clean {
    if event is :message(message, _) {
      for mishap in Mishap.all { faults.push(:message(mishap, message.from, message.number)) }
    }
  }

  faults
}
