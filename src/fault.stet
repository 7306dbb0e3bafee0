// The ways to disturb a conversation, and what each does to a message.
import ./record { Fate, Message, Side }

// `fate` is what becomes of the message, if the other side is still there.
pub table Mishap | word: Str     | fate: Fate        | kills: Bool {
  lose           | "lose"        | :lost             | false
  double         | "double"      | :doubled          | false
  delay          | "delay"       | :held             | false  // The sender's next message overtakes it.
  hold           | "hold"        | :held             | false  // It arrives once the client has finished.
  kill_before    | "kill-before" | :died_with_client | true
  kill_after     | "kill-after"  | :delivered        | true
}

// One thing that goes wrong in a trial. Screens are numbered from 1, as messages are.
pub type Fault = message(Mishap, from: Side, number: Int) | kill_after_screen(number: Int)

// All that goes wrong in a disturbed trial.
pub type Faults = List<Fault> where 1 <= it.size <= 2

// Lists every way to disturb this message.
pub fn faults_at_message(from: Side, number: Int) -> List<Fault> {
  Mishap.all.map(mishap => Fault.message(mishap, from, number))
}

pub fn Fault.kills(self) -> Bool {
  match self {
    :message(mishap, _, _) => mishap.kills
    :kill_after_screen(_) => true
  }
}

// Returns what a trial's faults do to this message, or none if they leave it alone.
pub fn find_mishap(faults: [Fault], message: Message) -> Mishap? {
  for fault in faults {
    if fault.mishap_for(message) is some(mishap) { return mishap }
  }

  none
}

// Returns what the fault does to this message, or none if it's meant for something else.
pub fn Fault.mishap_for(self, message: Message) -> Mishap? {
  match self {
    :message(mishap, from, number) if from == message.from and number == message.number => mishap
    else => none
  }
}
