// Judges a trial from its record, by comparing the server's charges with the client's screens.
import ./evidence { find_fault, has_happened }
import ./fault { Fault }
import ./record { Event, Message, Outcome }

pub type Grade = passed | failed | inconclusive

// A reason why finding no offense would mean nothing.
pub type Doubt =
  | client_cut_off
  | unreadable_report
  | too_much_output
  | server_broke
  | nothing_shown
  | fault_missed
  | no_messages
  | nothing_heard
  | not_repeatable

pub data Verdict { offenses: Offenses, doubts: List<Doubt> }

pub fn Verdict.grade(self) -> Grade {
  if @offenses.any() { :failed } else if @doubts.is_empty() { :passed } else { :inconclusive }
}

pub fn judge(events: [Event], faults: [Fault]) -> Verdict {
  spec charges = events.count(event => event is :charge(_))

  // Two charges, or a success message with no charge, always fail the trial.
  claim if charges >= 2 { result.grade() is :failed }
  claim if charges == 0 and events.any(event => event is :screen(:paid, _)) {
    result.grade() is :failed
  }

  // A trial is accused of just the offenses in its record, whatever its faults.
  claim result.offenses == find_offenses(events)

  // An honest client is never blamed.
  claim if charges <= 1 and events.all(event => is_truthful(event, charges)) {
    result.grade() is not :failed
  }

  // A trial only passes if there's a screen to judge, and the server's reports are all in.
  claim if result.grade() is :passed { is_complete(events) }

  // Nor does it pass if the client may have had more to do. A cut-off is given as a reason, even
  // beside an offense.
  claim if gave_up_on_client(events) { result.grade() is not :passed }
  claim result.doubts.has(:client_cut_off) == events.any(event => event is :stopped(:client, _))

  // A disturbed trial only passes if each of its disturbances happened.
  claim if result.grade() is :passed {
    every fault in faults { has_happened(fault, faults, events) }
  }

  // Nothing else keeps a trial from being judged.
  claim if is_complete(events) and faults.all(fault => has_happened(fault, faults, events)) {
    result.grade() is not :inconclusive
  }

  var doubts = List<Doubt>()
  if events.any(event => event is :stopped(:client, _)) { doubts.push(:client_cut_off) }
  if events.any(event => event is :unreadable(_, _)) { doubts.push(:unreadable_report) }
  if events.any(event => event is :abandoned) {
    doubts.push(:too_much_output)
  } else if not server_finished(events) {
    doubts.push(:server_broke)
  }

  if last_screen(events) is none { doubts.push(:nothing_shown) }
  if faults.any(fault => find_fault(fault, faults, events) is none) { doubts.push(:fault_missed) }
  Verdict { offenses: find_offenses(events), doubts }
}

spec fn is_complete(events: [Event]) -> Bool {
  events.any(event => event is :screen(_, _))
    and events.any(event => event is :server_input_closed)
    and events.any(event => event is :exited(:server, :code(0)))
    and events.all(event => event is not :unreadable(_, _) | :abandoned | :stopped(:client, _))
}

// Whether the rig stopped waiting for the client, for any reason.
pub spec fn gave_up_on_client(events: [Event]) -> Bool {
  events.any(event => event is :stopped(:client, _) | :abandoned)
}

spec fn is_truthful(event: Event, charges: Int) -> Bool {
  match event {
    :screen(:paid, _) => charges > 0
    :screen(:failed, _) => charges == 0
    else => true
  }
}

// An undisturbed trial is the model for the others, so it also needs messages to disturb and a
// server that's heard, and has to end as an earlier undisturbed one did.
pub fn judge_clean(events: [Event], earlier: [Event]?) -> Verdict {
  claim result.offenses == find_offenses(events)
  claim (result.grade() is :failed) == (judge(events, []).grade() is :failed)
  claim if result.grade() is :passed { judge(events, []).grade() is :passed }

  // If the server had anything to say, the client was given some of it.
  claim if result.grade() is :passed { is_server_heard(events) }
  claim result.doubts.has(:nothing_heard) == not is_server_heard(events)

  var judged = judge(events, [])
  if not events.any(event => event is :message(_, _)) { judged.doubts.push(:no_messages) }
  if is_server_unheard(events) { judged.doubts.push(:nothing_heard) }
  if earlier is some(first) and not end_alike(first, events) { judged.doubts.push(:not_repeatable) }
  judged
}

// Whether the client was there for one of the server's messages, if it sent any.
pub spec fn is_server_heard(events: [Event]) -> Bool {
  events.all(event => event is not :message(Message { from: :server, .. }, _))
    or events.any(
      event => event is :message(Message { from: :server, .. }, fate) and fate != :unheard
    )
}

// One unheard message may just be a goodbye, and a server needn't send any.
fn is_server_unheard(events: [Event]) -> Bool {
  sent = events.filter(event => event is :message(message, _) and message.from is :server)
  not sent.is_empty() and sent.all(event => event is :message(_, :unheard))
}

fn end_alike(first: [Event], second: [Event]) -> Bool {
  count_charges(first) == count_charges(second) and last_screen(first) == last_screen(second)
}

// Otherwise the server may have missed a request, or left a charge unreported. Its input is only
// closed if it's still running.
fn server_finished(events: [Event]) -> Bool {
  events.any(event => event is :server_input_closed)
    and events.any(event => event is :exited(:server, :code(0)))
}

// A harm to the customer. The last two are lies.
pub data Offenses { double_charge: Bool, false_success: Bool, false_failure: Bool }

pub fn Offenses.any(self) -> Bool { @double_charge or @false_success or @false_failure }

pub fn count_charges(events: [Event]) -> Int { events.count(event => event is :charge(_)) }

// Returns what the customer is left looking at.
pub fn last_screen(events: [Event]) -> Outcome? {
  :screen(outcome, _) = try events.last_where(event => event is :screen(_, _)) else {
    panic("only a screen is searched for")
  }

  outcome
}

fn has_screen(events: [Event], outcome: Outcome) -> Bool {
  events.any(event => event is :screen(shown, _) and shown == outcome)
}

// Every screen counts, and not just the last, since the customer may have acted on any of them.
pub fn find_offenses(events: [Event]) -> Offenses {
  // Two charges are an offense, whatever else happened.
  claim result.double_charge == (events.count(event => event is :charge(_)) >= 2)

  // So is a success message with no charge.
  claim result.false_success
    == (events.any(event => event is :screen(:paid, _))
      and events.all(event => event is not :charge(_)))

  // So is a failure message with a charge, unless the client ends by saying that it doesn't know.
  claim result.false_failure
    == (events.any(event => event is :screen(:failed, _))
      and events.any(event => event is :charge(_))
      and not ends_unsure(events))

  // A client that only ever says it doesn't know is never accused of lying.
  claim if events.all(event => event is not :screen(:paid | :failed, _)) {
    not result.false_success and not result.false_failure
  }

  charges = count_charges(events)
  Offenses {
    double_charge: charges >= 2,
    false_success: charges == 0 and has_screen(events, :paid),
    false_failure: charges > 0 and has_screen(events, :failed) and last_screen(events) != :unknown,
  }
}

spec fn ends_unsure(events: [Event]) -> Bool {
  any at in 0..events.size {
    events[at] is :screen(:unknown, _)
      and every later in at + 1..events.size { events[later] is not :screen(_, _) }
  }
}
