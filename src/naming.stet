// The names of disturbed trials, as the report prints them and as --only reads them.
import ./fault { Fault, Faults, Mishap, faults_at_message }

// Returns the name of the trial that has these faults, such as "kill-before:s1+lose:c2".
pub fn trial_name(faults: [Fault]) -> Text { faults.map(fault => label_of(fault)).join("+") }

fn label_of(fault: Fault) -> Text {
  mishap: Mishap = if fault is :message(named, _, _) { named } else { :kill_after }
  "{mishap.word}:{step_name(fault)}"
}

fn step_name(fault: Fault) -> Text {
  match fault {
    :message(_, from, number) => "{from.letter}{number}"
    :kill_after_screen(number) => "screen{number}"
  }
}

// Returns none unless the name is that of one fault, or of two at different steps.
pub fn parse_trial_name(name: Str) -> Faults? {
  (label, rest) = name.cut('+')
  first = try parse_label(label)
  second = try parse_label(rest else return [first])
  if step_name(first) == step_name(second) { none } else { [first, second] }
}

fn parse_label(label: Str) -> Fault? {
  digits = label.bytes[try label.bytes.find_where(byte => byte.is_digit())..]
  number = try digits.to_int()
  if number < 1 { return none }
  candidates = faults_at_message(:client, number)
    + faults_at_message(:server, number)
    + [:kill_after_screen(number)]
  candidates.first_where(fault => label_of(fault) == label)
}
