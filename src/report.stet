// Words a trial's record for the person who reads it.
import printf
import ./record { Event, Exit, Fate, Message, Side, StopReason }

// Returns a line for each event, with the name of each message in the margin.
pub fn transcript(events: [Event]) -> Text {
  var text = ""
  for event in events {
    margin = if event is :message(message, _) { message_name(message) } else { "" }
    text.add("    {margin.pad_end(4)} {describe_event(event)}\n")
  }

  text
}

fn message_name(message: Message) -> Text { "{message.from.letter}{message.number}" }

fn describe_event(event: Event) -> Text {
  match event {
    :message(message, fate) => {
      "{message.from} -> {message.from.peer()}: {printable(message.text)}{fate_mark(fate)}"
    }
    :screen(outcome, words) => "SCREEN {outcome}{detail(words)}"
    :charge(words) => "CHARGE{detail(words)}"
    :unreadable(side, line) => "the {side}'s report makes no sense: {printable(line)}"
    :log(side, line) => "({side} logs: {printable(line)})"
    :server_input_closed => "the server's input is closed"
    :stopped(side, reason) => "the {side} is stopped, {stop_reason(reason)}"
    :exited(side, exit) => "the {side} {describe_exit(exit)}"
  }
}

table fate_mark(fate: Fate) -> Str {
  :delivered => ""
  :lost      => "  [LOST]"
  :doubled   => "  [DOUBLED]"
  :held      => "  [HELD BACK]"
  :released  => "  [ARRIVES LATE]"
  :unheard   => "  [nobody is there to hear it]"
}

table stop_reason(reason: StopReason) -> Str {
  :silent      => "after a long silence"
  :out_of_time => "as its time is up"
}

fn describe_exit(exit: Exit) -> Text {
  match exit {
    :code(0) => "exits"
    :code(code) => "exits with code {code}"
    :signal(number) => "dies of signal {number}"
  }
}

fn detail(words: [u8]) -> Text {
  if words.is_empty() { "" } else { ": {printable(words)}" }
}

// A program's output mustn't be able to steer the terminal.
fn printable(bytes: [u8]) -> Text { printf.replace_control_chars(bytes.utf8_lossy()) }
