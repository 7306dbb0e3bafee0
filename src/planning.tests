import ./naming { trial_name }
import ./record { Fate, message }

fn planned_names(clean: [Event]) -> Text { plan(clean).map(fault => trial_name([fault])).join(" ") }

test "every message gets every mishap, and the client is killed after every screen" {
  screen: Event = :screen(:unknown, [])
  expect planned_names([screen, message(:client, 1), :charge([]), message(:server, 1), screen])
    == "kill-after:screen1 "
      + "lose:c1 double:c1 delay:c1 hold:c1 kill-before:c1 kill-after:c1 "
      + "lose:s1 double:s1 delay:s1 hold:s1 kill-before:s1 kill-after:s1 "
      + "kill-after:screen2"
  expect planned_names([]) == ""
}

fn follow_up_names(first: Fault, events: [Event]) -> Text {
  follow_ups(first, events).map(faults => trial_name(faults)).join(" ")
}

test "a follow-up is at a later step, and not at a late arrival or an unheard message" {
  screen: Event = :screen(:unknown, [])
  events: List<Event> = [
    screen,
    message(:client, 1),
    message(:server, 1, :held),
    screen,
    message(:client, 2),
    message(:server, 1, each(Fate.released, Fate.unheard)),
    message(:server, 2, :unheard),
  ]
  expect follow_up_names(:message(:hold, :server, 1), events)
    == "hold:s1+kill-after:screen2 hold:s1+lose:c2 hold:s1+double:c2 hold:s1+delay:c2 "
      + "hold:s1+hold:c2 hold:s1+kill-before:c2 hold:s1+kill-after:c2"
  expect follow_up_names(:message(each(Mishap.all), :server, 2), events) == ""
}

test "a kill is followed up after the restart, and its client's last lines keep their numbers" {
  screen: Event = :screen(:unknown, [])
  events: List<Event> = [
    message(:server, 1),
    screen,
    :client_killed,
    message(:client, 1, :died_with_client),
    :client_restarted,
    screen,
  ]
  expect follow_up_names(:message(:kill_after, :server, 1), events)
    == "kill-after:s1+kill-after:screen2"
}
