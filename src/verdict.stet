// Judges a trial from its record, by comparing the server's charges with the client's screens.
import ./record { Event, Outcome }

// A harm to the customer. The last two are lies.
pub data Offenses { double_charge: Bool, false_success: Bool, false_failure: Bool }

pub fn Offenses.any(self) -> Bool { @double_charge or @false_success or @false_failure }

pub fn count_charges(events: [Event]) -> Int { events.count(event => event is :charge(_)) }

// Returns what the customer is left looking at.
pub fn last_screen(events: [Event]) -> Outcome? {
  :screen(outcome, _) = try events.last_where(event => event is :screen(_, _)) else {
    panic("only a screen is searched for")
  }

  outcome
}

fn has_screen(events: [Event], outcome: Outcome) -> Bool {
  events.any(event => event is :screen(shown, _) and shown == outcome)
}

// Every screen counts, and not just the last, since the customer may have acted on any of them.
pub fn find_offenses(events: [Event]) -> Offenses {
  // Two charges are an offense, whatever else happened.
  claim result.double_charge == (events.count(event => event is :charge(_)) >= 2)

  // So is a success message with no charge.
  claim result.false_success
    == (events.any(event => event is :screen(:paid, _))
      and events.all(event => event is not :charge(_)))

  // So is a failure message with a charge, unless the client ends by saying that it doesn't know.
  claim result.false_failure
    == (events.any(event => event is :screen(:failed, _))
      and events.any(event => event is :charge(_))
      and not ends_unsure(events))

  // A client that only ever says it doesn't know is never accused of lying.
  claim if events.all(event => event is not :screen(:paid | :failed, _)) {
    not result.false_success and not result.false_failure
  }

  charges = count_charges(events)
  Offenses {
    double_charge: charges >= 2,
    false_success: charges == 0 and has_screen(events, :paid),
    false_failure: charges > 0 and has_screen(events, :failed) and last_screen(events) != :unknown,
  }
}

spec fn ends_unsure(events: [Event]) -> Bool {
  any at in 0..events.size {
    events[at] is :screen(:unknown, _)
      and every later in at + 1..events.size { events[later] is not :screen(_, _) }
  }
}
