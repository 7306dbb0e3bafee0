import ./fault { Mishap }
import ./record { Fate, Message, message }

// Whether a trial with just this fault put it to the test.
fn came_up(fault: Fault, events: [Event]) -> Bool { find_fault(fault, [fault], events) is not none }

test "a kill has only come up if the client was restarted, or had already gone" {
  kill: Fault = :message(:kill_after, :server, 1)
  expect not came_up(kill, [message(:server, 1)])
  expect came_up(kill, [message(:server, 1), :client_killed, :client_restarted])
  expect came_up(kill, [:message(Message { from: :server, number: 1, text: [] }, :unheard)])
}

test "a fault hasn't come up if its message met any other fate" {
  (mishap, intended) = each(
    (Mishap.lose, Fate.lost),
    (Mishap.double, Fate.doubled),
    (Mishap.delay, Fate.held),
    (Mishap.hold, Fate.held),
    (Mishap.kill_before, Fate.died_with_client),
    (Mishap.kill_after, Fate.delivered),
  )
  fate = each(Fate.all)
  sent = Message { from: :client, number: 1, text: [] }
  events: List<Event> = [:message(sent, fate), :client_killed, :client_restarted]
  expect came_up(Fault.message(mishap, :client, 1), events)
    == (fate == intended or fate is :unheard)
  expect not came_up(Fault.message(mishap, :client, 2), events)
  expect not came_up(Fault.message(mishap, :server, 1), events)
}

test "a restart doesn't count if it comes before the step" {
  screen: Event = :screen(:unknown, [])
  events: List<Event> = [screen, :client_killed, :client_restarted, message(:client, 1), screen]
  expect came_up(Fault.kill_after_screen(1), events)
  expect not came_up(Fault.kill_after_screen(2), events)
  expect not came_up(Fault.message(:kill_after, :client, 1), events)
}

test "a line from a client that's already being killed doesn't count as a second kill" {
  last_message: Event = :message(Message { from: :client, number: 1, text: [] }, :died_with_client)
  (line, second) = each(
    (last_message, Fault.message(:kill_before, :client, 1)),
    (Event.screen(:paid, []), Fault.kill_after_screen(1)),
  )
  first: Fault = :message(:kill_after, :server, 1)
  faults: List<Fault> = each([first, second], [second, first])
  kill: List<Event> = [:client_killed, :client_restarted]

  once = [message(:server, 1), line] + kill
  expect find_fault(first, faults, once) == 3 and find_fault(second, faults, once) is none

  twice = [message(:server, 1)] + kill + [line] + kill
  expect find_fault(first, faults, twice) == 2 and find_fault(second, faults, twice) == 5
}
