import ./report

const timing = Timing { patience: 5s, limit: 1m }

fn Relay.say(edit self, from: Side, line: Str, now: Duration = 0s) {
  @hear(from, :line(copy line.bytes), now)
}

fn Relay.quit(edit self, side: Side, now: Duration = 0s) { @hear(side, :exited(:code(0)), now) }

// Returns the transcript without its indentation.
fn Relay.story(self) -> Text {
  report.transcript(@events).lines().map(line => line.words().list().join(" ")).join("\n")
}

test "a clean conversation is relayed, and ends when both sides have exited" {
  var relay = Relay.new(timing)
  relay.say(:client, "pay")
  relay.say(:server, "@charge 500")
  relay.hear(:server, :log("\u{1b}[2Jbusy".bytes), 0s)
  relay.say(:server, "ok")
  relay.say(:client, "@screen paid Thank you")
  relay.quit(:client)
  relay.say(:server, "bye")
  expect not relay.is_over()
  relay.quit(:server)
  expect relay.is_over()
  expect relay.story() == """
    c1 client -> server: pay
    CHARGE: 500
    (server logs: \u{fffd}[2Jbusy)
    s1 server -> client: ok
    SCREEN paid: Thank you
    the client exits
    the server's input is closed
    s2 server -> client: bye [nobody is there to hear it]
    the server exits
    """
}

test "a silent client is stopped, and a log line doesn't count as talking" {
  var relay = Relay.new(timing)
  relay.say(:client, "pay", 1s)
  relay.hear(:client, :log([]), 4s)
  relay.tick(5999ms)
  expect relay.deadline() == 6s
  relay.tick(6s)
  expect relay.events.last() == :stopped(:client, :silent)
}

test "a client that talks forever is stopped at the limit" {
  var relay = Relay.new(timing)
  for second in 1..=60 {
    relay.say(:client, "status", 1s * second)
    relay.tick(1s * second)
  }

  expect relay.events.size == 61 and relay.events[60] == :stopped(:client, :out_of_time)
}

test "a server that won't finish is stopped, and its last charge still counts" {
  var relay = Relay.new(timing)
  relay.quit(:client, 1s)
  relay.tick(6s)
  relay.say(:server, "@charge", 6s)
  relay.hear(:server, :exited(:signal(9)), 6s)
  expect relay.is_over()
  expect relay.story() == """
    the client exits
    the server's input is closed
    the server is stopped, as its time is up
    CHARGE
    """
}

test "the client carries on if the server dies" {
  var relay = Relay.new(timing)
  relay.hear(:server, :exited(:signal(11)), 0s)
  relay.say(:client, "pay")
  relay.say(:client, "@screen payed")
  relay.hear(:client, :exited(:code(3)), 0s)
  expect relay.is_over()
  expect relay.story() == """
    the server dies of signal 11
    c1 client -> server: pay [nobody is there to hear it]
    the client's report makes no sense: @screen payed
    the client exits with code 3
    """
}
