fn message(from: Side, number: Int) -> Event {
  :message(Message { from, number, text: [] }, :delivered)
}

fn names(clean: [Event]) -> Text { plan(clean).map(fault => fault.trial_name()).join(" ") }

test "every message gets every mishap, and the client is killed after every screen" {
  screen: Event = :screen(:unknown, [])
  expect names([screen, message(:client, 1), :charge([]), message(:server, 1), screen])
    == "kill-after:screen1 "
      + "lose:c1 double:c1 delay:c1 hold:c1 kill-before:c1 kill-after:c1 "
      + "lose:s1 double:s1 delay:s1 hold:s1 kill-before:s1 kill-after:s1 "
      + "kill-after:screen2"
  expect names([]) == ""
}

test "a kill has only come up if the client was restarted, or had already gone" {
  kill: Fault = :message(:kill_after, :server, 1)
  expect not kill.came_up([message(:server, 1)])
  expect kill.came_up([message(:server, 1), :client_killed, :client_restarted])
  expect kill.came_up([:message(Message { from: :server, number: 1, text: [] }, :unheard)])
}
