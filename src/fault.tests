fn message(from: Side, number: Int) -> Event {
  :message(Message { from, number, text: [] }, :delivered)
}

fn names(clean: [Event]) -> Text { plan(clean).map(fault => trial_name([fault])).join(" ") }

test "every message gets every mishap, and the client is killed after every screen" {
  screen: Event = :screen(:unknown, [])
  expect names([screen, message(:client, 1), :charge([]), message(:server, 1), screen])
    == "kill-after:screen1 "
      + "lose:c1 double:c1 delay:c1 hold:c1 kill-before:c1 kill-after:c1 "
      + "lose:s1 double:s1 delay:s1 hold:s1 kill-before:s1 kill-after:s1 "
      + "kill-after:screen2"
  expect names([]) == ""
}

// Whether a trial with just this fault put it to the test.
fn Fault.came_up(self, events: [Event]) -> Bool { @find_in(events, [self]) is not none }

test "a kill has only come up if the client was restarted, or had already gone" {
  kill: Fault = :message(:kill_after, :server, 1)
  expect not kill.came_up([message(:server, 1)])
  expect kill.came_up([message(:server, 1), :client_killed, :client_restarted])
  expect kill.came_up([:message(Message { from: :server, number: 1, text: [] }, :unheard)])
}

test "a fault hasn't come up if its message met any other fate" {
  (mishap, intended) = each(
    (Mishap.lose, Fate.lost),
    (Mishap.double, Fate.doubled),
    (Mishap.delay, Fate.held),
    (Mishap.hold, Fate.held),
    (Mishap.kill_before, Fate.died_with_client),
    (Mishap.kill_after, Fate.delivered),
  )
  fate = each(Fate.all)
  sent = Message { from: :client, number: 1, text: [] }
  events: List<Event> = [:message(sent, fate), :client_killed, :client_restarted]
  expect Fault.message(mishap, :client, 1).came_up(events) == (fate == intended or fate is :unheard)
  expect not Fault.message(mishap, :client, 2).came_up(events)
  expect not Fault.message(mishap, :server, 1).came_up(events)
}

test "a restart doesn't count if it comes before the step" {
  screen: Event = :screen(:unknown, [])
  events: List<Event> = [screen, :client_killed, :client_restarted, message(:client, 1), screen]
  expect Fault.kill_after_screen(1).came_up(events)
  expect not Fault.kill_after_screen(2).came_up(events)
  expect not Fault.message(:kill_after, :client, 1).came_up(events)
}

test "a line from a client that's already being killed doesn't count as a second kill" {
  last_message: Event = :message(Message { from: :client, number: 1, text: [] }, :died_with_client)
  (line, second) = each(
    (last_message, Fault.message(:kill_before, :client, 1)),
    (Event.screen(:paid, []), Fault.kill_after_screen(1)),
  )
  first: Fault = :message(:kill_after, :server, 1)
  faults: List<Fault> = each([first, second], [second, first])
  kill: List<Event> = [:client_killed, :client_restarted]

  once = [message(:server, 1), line] + kill
  expect first.find_in(once, faults) == 3 and second.find_in(once, faults) is none

  twice = [message(:server, 1)] + kill + [line] + kill
  expect first.find_in(twice, faults) == 2 and second.find_in(twice, faults) == 5
}

test "a trial's name is read back as its faults, unless two are at one step" {
  faults =
    plan([message(:client, 1), message(:client, 10), message(:server, 1), :screen(:paid, [])])
  for first_at, first in faults {
    expect parse_trial_name(trial_name([first])) == [first]
    for second_at, second in faults {
      parsed = parse_trial_name(trial_name([first, second]))

      // The plan has six faults in a row for each message.
      if first_at / 6 == second_at / 6 {
        expect parsed is none
      } else {
        expect parsed == [first, second]
      }
    }
  }
}

fn met(from: Side, number: Int, fate: Fate) -> Event {
  :message(Message { from, number, text: [] }, fate)
}

fn follow_up_names(first: Fault, events: [Event]) -> Text {
  first.follow_ups(events).map(faults => trial_name(faults)).join(" ")
}

test "a follow-up is at a later step, and not at a late arrival or an unheard message" {
  screen: Event = :screen(:unknown, [])
  events: List<Event> = [
    screen,
    message(:client, 1),
    met(:server, 1, :held),
    screen,
    message(:client, 2),
    met(:server, 1, each(Fate.released, Fate.unheard)),
    met(:server, 2, :unheard),
  ]
  expect follow_up_names(:message(:hold, :server, 1), events)
    == "hold:s1+kill-after:screen2 hold:s1+lose:c2 hold:s1+double:c2 hold:s1+delay:c2 "
      + "hold:s1+hold:c2 hold:s1+kill-before:c2 hold:s1+kill-after:c2"
  expect follow_up_names(:message(each(Mishap.all), :server, 2), events) == ""
}

test "a kill is followed up after the restart, and its client's last lines keep their numbers" {
  screen: Event = :screen(:unknown, [])
  events: List<Event> = [
    message(:server, 1),
    screen,
    :client_killed,
    met(:client, 1, :died_with_client),
    :client_restarted,
    screen,
  ]
  expect follow_up_names(:message(:kill_after, :server, 1), events)
    == "kill-after:s1+kill-after:screen2"
}
