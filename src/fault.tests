fn message(from: Side, number: Int) -> Event {
  :message(Message { from, number, text: [] }, :delivered)
}

fn names(clean: [Event]) -> Text { plan(clean).map(fault => fault.trial_name()).join(" ") }

test "every message gets every mishap" {
  expect names([message(:client, 1), :charge([]), message(:server, 1)])
    == "lose:c1 double:c1 delay:c1 hold:c1 lose:s1 double:s1 delay:s1 hold:s1"
  expect names([]) == ""
}
