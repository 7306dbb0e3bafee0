// Words a trial's record for the person who reads it.
import printf
import ./record { Event, Exit, Fate, Message, Side, StopReason }
import ./verdict { Doubt, Grade, Verdict }

// Returns one line for the trial. If it didn't pass, the reasons and the exchange follow.
pub fn describe_trial(name: Str, events: [Event], judged: Verdict, is_verbose: Bool) -> Text {
  grade = judged.grade()
  var text = "{grade_label(grade)}  {name.pad_end(18)} {summarize(events)}\n"
  if grade is :passed and not is_verbose { return text }
  for reason in list_reasons(judged) { text.add("    ! {reason}\n") }
  "{text}{transcript(events)}\n"
}

pub fn describe_totals(grades: [Grade]) -> Text {
  counts = Grade.all.map(grade => "{grades.count(given => given == grade)} {grade}")
  "{grades.size.with_noun("trial", "trials")}: {counts.join(", ")}\n"
}

// A retry that comes later than the rig waits is never seen, and nor is a charge that it causes.
pub fn describe_cut_offs(count: Int) -> Text {
  "The client was cut off in {count.with_noun("trial", "trials")}. "
    + "If it had more to do, raise --patience or --limit.\n"
}

pub const partial_warning = "This was not a whole rehearsal.\n"

table grade_label(grade: Grade) -> Str {
  :passed       => "pass"
  :failed       => "FAIL"
  :inconclusive => "????"
}

// Names the charges, the last screen, and all that the rig did other than deliver a message.
fn summarize(events: [Event]) -> Text {
  charges = verdict.count_charges(events).with_noun("charge", "charges")
  shown = verdict.last_screen(events)?.name else "nothing"
  var text = "{charges}, shows {shown}"
  for at, event in events {
    if event is :message(message, fate) and fate is not :delivered {
      text.add("; {message_name(message)} {fate_words(fate)}")
    } else if event is :client_restarted {
      if events.get(at - 1) is some(:exited(:client, _)) { text.add("; kill came too late") }
      text.add("; client restarted")
    } else if event is :stopped(:client, _) {
      text.add("; client cut off")
    }
  }

  text
}

fn list_reasons(judged: Verdict) -> List<Text> {
  var reasons = List<Text>()
  if judged.offenses.double_charge { reasons.push("The customer was charged more than once.") }
  if judged.offenses.false_success {
    reasons.push("The customer was told that the payment went through, but wasn't charged.")
  }

  if judged.offenses.false_failure {
    reasons.push("The customer was told that the payment failed, but was charged.")
  }

  for doubt in judged.doubts { reasons.push(explain_doubt(doubt)) }
  reasons
}

table explain_doubt(doubt: Doubt) -> Str {
  :client_cut_off    => "The client was cut off, so what it would have done next wasn't seen."
  :unreadable_report => "A line that begins with @ isn't the client's @screen or the server's @charge."
  :too_much_output   => "The programs printed more than --max-output allows."
  :server_broke      => "The server has to run until its input ends, and then exit with 0."
  :nothing_shown     => "The client printed no @screen line. Do both programs flush each line?"
  :fault_missed      => "The conversation never reached the step that this trial disturbs."
  :no_messages       => "The programs sent each other nothing, so there's nothing to disturb."
  :nothing_heard     => "The client heard none of the server's messages. Does the server flush each line?"
  :not_repeatable    => "This differs from the first clean trial. Is state kept outside $STATE_DIR?"
}

// Returns a line for each event, with the name of each message in the margin.
pub fn transcript(events: [Event]) -> Text {
  var text = ""
  for event in events {
    margin = if event is :message(message, _) { message_name(message) } else { "" }
    text.add("    {margin.pad_end(4)} {describe_event(event)}\n")
  }

  text
}

fn message_name(message: Message) -> Text { "{message.from.letter}{message.number}" }

fn describe_event(event: Event) -> Text {
  match event {
    :message(message, fate) => {
      "{message.from} -> {message.from.peer()}: {printable(message.text)}{fate_mark(fate)}"
    }
    :screen(outcome, words) => "SCREEN {outcome}{detail(words)}"
    :charge(words) => "CHARGE{detail(words)}"
    :unreadable(side, line) => "the {side}'s report makes no sense: {printable(line)}"
    :log(side, line) => "({side} logs: {printable(line)})"
    :cut_short(side, start) => "the {side}'s line is cut short: {printable(start)}"
    :client_killed => "the client is KILLED"
    :client_restarted => "the client is started again"
    :abandoned => "the trial is abandoned"
    :server_input_closed => "the server's input is closed"
    :stopped(side, reason) => "the {side} is stopped, {stop_reason(reason)}"
    :exited(side, exit) => "the {side} {describe_exit(exit)}"
  }
}

fn fate_mark(fate: Fate) -> Text {
  if fate is :delivered { "" } else { "  [{fate_words(fate).upper_ascii()}]" }
}

table fate_words(fate: Fate) -> Str {
  :delivered        => "delivered"
  :lost             => "lost"
  :doubled          => "doubled"
  :held             => "held back"
  :released         => "arrives late"
  :unheard          => "unheard"
  :died_with_client => "dies with the client"
}

table stop_reason(reason: StopReason) -> Str {
  :silent      => "after a long silence"
  :out_of_time => "as its time is up"
}

fn describe_exit(exit: Exit) -> Text {
  match exit {
    :code(0) => "exits"
    :code(code) => "exits with code {code}"
    :signal(number) => "dies of signal {number}"
  }
}

fn detail(words: [u8]) -> Text {
  if words.is_empty() { "" } else { ": {printable(words)}" }
}

// A program's output mustn't be able to steer the terminal.
fn printable(bytes: [u8]) -> Text { printf.replace_control_chars(bytes.utf8_lossy()) }
