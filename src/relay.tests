import ./evidence { find_fault }
import ./fault { Mishap }
import ./report

const timing = Timing { patience: 5s, limit: 1m }

fn Relay.say(edit self, from: Side, line: Str, now: Duration = 0s) {
  @hear(from, :line(copy line.bytes), now)
}

fn Relay.quit(edit self, side: Side, now: Duration = 0s) { @hear(side, :exited(:code(0)), now) }

// Returns the transcript without its indentation.
fn Relay.story(self) -> Text {
  report.transcript(@events).lines().map(line => line.words().list().join(" ")).join("\n")
}

test "a clean conversation is relayed, and ends when both sides have exited" {
  var relay = Relay.new(timing, [])
  relay.say(:client, "pay")
  relay.say(:server, "@charge 500")
  relay.hear(:server, :log("\u{1b}[2Jbusy".bytes), 0s)
  relay.say(:server, "ok")
  relay.say(:client, "@screen paid Thank you")
  relay.quit(:client)
  relay.say(:server, "bye")
  expect not relay.is_over()
  relay.quit(:server)
  expect relay.is_over()
  expect relay.story() == """
    c1 client -> server: pay
    CHARGE: 500
    (server logs: \u{fffd}[2Jbusy)
    s1 server -> client: ok
    SCREEN paid: Thank you
    the client exits
    the server's input is closed
    s2 server -> client: bye [UNHEARD]
    the server exits
    """
}

test "a silent client is stopped, and a log line doesn't count as talking" {
  var relay = Relay.new(timing, [])
  relay.say(:client, "pay", 1s)
  relay.hear(:client, :log([]), 4s)
  relay.tick(5999ms)
  expect relay.deadline() == 6s
  relay.tick(6s)
  expect relay.events.last() == :stopped(:client, :silent)
}

test "a client that talks forever is stopped at the limit" {
  var relay = Relay.new(timing, [])
  for second in 1..=60 {
    relay.say(:client, "status", 1s * second)
    relay.tick(1s * second)
  }

  expect relay.events.size == 61 and relay.events[60] == :stopped(:client, :out_of_time)
}

test "a server that won't finish is stopped, and its last charge still counts" {
  var relay = Relay.new(timing, [])
  relay.quit(:client, 1s)
  relay.tick(6s)
  relay.say(:server, "@charge", 6s)
  relay.hear(:server, :exited(:signal(9)), 6s)
  expect relay.is_over()
  expect relay.story() == """
    the client exits
    the server's input is closed
    the server is stopped, as its time is up
    CHARGE
    """
}

test "the client carries on if the server dies" {
  var relay = Relay.new(timing, [])
  relay.hear(:server, :exited(:signal(11)), 0s)
  relay.say(:client, "pay")
  relay.say(:client, "@screen payed")
  relay.hear(:client, :exited(:code(3)), 0s)
  expect relay.is_over()
  expect relay.story() == """
    the server dies of signal 11
    c1 client -> server: pay [UNHEARD]
    the client's report makes no sense: @screen payed
    the client exits with code 3
    """
}

fn relay_with(mishap: Mishap, from: Side, number: Int) -> Relay {
  Relay.new(timing, [:message(mishap, from, number)])
}

test "only the chosen message is lost or doubled, and not its retry" {
  (mishap, mark) = each((Mishap.lose, "[LOST]"), (Mishap.double, "[DOUBLED]"))
  var relay = relay_with(mishap, :client, 1)
  relay.say(:server, "hello")
  relay.say(:client, "pay")
  relay.say(:client, "pay")
  expect relay.story() == """
    s1 server -> client: hello
    c1 client -> server: pay {mark}
    c2 client -> server: pay
    """
}

test "a delayed message arrives behind its sender's next one" {
  var relay = relay_with(:delay, :client, 1)
  relay.say(:client, "pay")
  relay.say(:server, "hello")
  relay.say(:client, "cancel")
  relay.say(:client, "bye")
  expect relay.story() == """
    c1 client -> server: pay [HELD BACK]
    s1 server -> client: hello
    c2 client -> server: cancel
    c1 client -> server: pay [ARRIVES LATE]
    c3 client -> server: bye
    """
}

test "a held request reaches the server after the client has gone" {
  var relay = relay_with(:hold, :client, 1)
  relay.say(:client, "pay")
  relay.say(:client, "pay again")
  relay.quit(:client)
  expect relay.story() == """
    c1 client -> server: pay [HELD BACK]
    c2 client -> server: pay again
    the client exits
    c1 client -> server: pay [ARRIVES LATE]
    the server's input is closed
    """
}

test "a held reply can't reach a client that has gone" {
  var relay = relay_with(each(Mishap.delay, Mishap.hold), :server, 1)
  relay.say(:server, "ok")
  relay.quit(:client)
  expect relay.events[2] is :message(Message { from: :server, number: 1, .. }, :unheard)
}

test "a client that keeps waiting gets the held message, and time to act on it" {
  (mishap, due) = each((Mishap.delay, 6s), (Mishap.hold, 8s))
  var relay = relay_with(mishap, :server, 1)
  relay.say(:server, "ok", 1s)
  relay.say(:client, "@screen unknown", 3s)
  expect relay.deadline() == due
  relay.tick(due)
  expect relay.events.last() is some(:message(_, :released))
  expect relay.deadline() == due + 5s
}

type ShortPause = Duration where 0s <= it < timing.patience

test "a hold lasts for as long as either side keeps talking" (
  from: Side,
  lines: List<(ShortPause, Side)>,
) {
  var relay = relay_with(:hold, from, 1), now = 0s
  relay.say(from, "hello")
  for (pause, side) in lines {
    now += pause
    relay.tick(now)
    relay.say(side, "any news?", now)
  }

  expect relay.events.all(event => event is not :message(_, :released))
}

fn Relay.client_dies(edit self, now: Duration = 0s) { @hear(:client, :exited(:signal(9)), now) }

test "a request may die with the client, but a screen that it showed while dying counts" {
  var relay = relay_with(:kill_before, :client, 1)
  relay.say(:client, "pay")
  relay.say(:client, "bye")
  relay.say(:client, "@screen paid")
  relay.client_dies()
  relay.say(:client, "pay")
  expect relay.story() == """
    c1 client -> server: pay [DIES WITH THE CLIENT]
    the client is KILLED
    c2 client -> server: bye [DIES WITH THE CLIENT]
    SCREEN paid
    the client is started again
    c3 client -> server: pay
    """
}

test "the reply to a killed client goes to the restarted one" {
  var relay = relay_with(:kill_after, :client, 1)
  relay.say(:client, "pay")
  relay.say(:server, "@charge")
  relay.say(:server, "ok")
  relay.client_dies()
  expect relay.story() == """
    c1 client -> server: pay
    the client is KILLED
    the client is started again
    CHARGE
    s1 server -> client: ok
    """
}

test "a client has a moment to act on a reply, which ends at its next line" {
  var relay = relay_with(:kill_after, :server, 1)
  relay.say(:server, "ok", 1s)
  relay.tick(1099ms)
  expect relay.events.size == 1
  if each(true, false) { relay.tick(1100ms) } else { relay.say(:client, "thanks", 1099ms) }
  expect relay.events.last() == :client_killed
}

test "a client that exits just before its kill is still started again" {
  var relay = relay_with(:kill_before, :server, 1)
  relay.say(:server, "ok")
  relay.quit(:client)
  expect relay.story() == """
    s1 server -> client: ok [DIES WITH THE CLIENT]
    the client exits
    the client is started again
    """
}

test "a client that finishes before its kill arrives is recorded as having exited" {
  var relay = relay_with(:kill_after, :client, 1)
  relay.say(:client, "pay")
  relay.quit(:client)
  expect relay.story() == """
    c1 client -> server: pay
    the client is KILLED
    the client exits
    the client is started again
    """
}

test "the client isn't killed at a message that nobody is left to hear" {
  var relay = relay_with(each(Mishap.kill_before, Mishap.kill_after), :client, 1)
  relay.quit(:server)
  relay.say(:client, "pay")
  relay.tick(1s)
  expect relay.story() == """
    the server exits
    c1 client -> server: pay [UNHEARD]
    """
}

test "the client is killed once, after the chosen screen" {
  var relay = Relay.new(timing, [:kill_after_screen(2)])
  relay.say(:client, "@screen unknown")
  relay.say(:client, "@screen paid")
  relay.client_dies(4s)
  expect relay.deadline() == 9s
  relay.say(:client, "@screen unknown")
  relay.say(:client, "@screen paid")
  expect relay.story() == """
    SCREEN unknown
    SCREEN paid
    the client is KILLED
    the client is started again
    SCREEN unknown
    SCREEN paid
    """
}

test "a trial that's abandoned during a kill still records what the server had printed" {
  var relay = relay_with(:kill_after, :client, 1)
  relay.say(:client, "pay")
  for line in ["@charge", "@charge", "ok"] { relay.say(:server, line) }
  relay.abandon(0s)
  expect relay.story() == """
    c1 client -> server: pay
    the client is KILLED
    the trial is abandoned
    CHARGE
    CHARGE
    s1 server -> client: ok [UNHEARD]
    """
}

test "a message that's held back is never heard if the trial is abandoned" {
  from = each(Side.all)
  var relay = relay_with(each(Mishap.delay, Mishap.hold), from, 1)
  relay.say(from, "hello")
  relay.abandon(0s)
  expect relay.events is [:message(_, :held), :abandoned, :message(_, :unheard)]
}

test "each of two faults strikes when its step comes, whichever is named first" {
  faults: List<Fault> = [:message(:lose, :client, 1), :message(:double, :client, 3)]
  var relay = Relay.new(timing, each(faults, faults.reversed()))
  for _ in 0..4 { relay.say(:client, "pay") }
  expect relay.story() == """
    c1 client -> server: pay [LOST]
    c2 client -> server: pay
    c3 client -> server: pay [DOUBLED]
    c4 client -> server: pay
    """
}

test "a reply that waited for one kill can cause another, and each charge is recorded once" {
  var relay =
    Relay.new(timing, [:message(:kill_after, :client, 1), :message(:kill_before, :server, 1)])
  relay.say(:client, "pay")
  for line in ["@charge 1", "ok", "@charge 2", "bye"] { relay.say(:server, line) }
  relay.client_dies(1s)
  relay.say(:server, "@charge 3", 1s)
  expect relay.deadline() == 1100ms
  relay.tick(1100ms)
  relay.client_dies(1100ms)
  expect relay.story() == """
    c1 client -> server: pay
    the client is KILLED
    the client is started again
    CHARGE: 1
    s1 server -> client: ok [DIES WITH THE CLIENT]
    the client is KILLED
    the client is started again
    CHARGE: 2
    s2 server -> client: bye
    CHARGE: 3
    """
}

test "all of the client's starts share one limit" {
  var relay =
    Relay.new(Timing { ..timing, limit: 10s }, [:kill_after_screen(1), :kill_after_screen(2)])
  for now in [4s, 8s] {
    relay.say(:client, "@screen unknown", now)
    relay.client_dies(now)
  }

  expect relay.events.count(event => event is :client_restarted) == 2
  relay.tick(10s)
  expect relay.events.last() == :stopped(:client, :out_of_time)
}

// Has the same side send two messages, a second apart, which meet these mishaps.
fn after_two_messages(from: Side, first: Mishap, second: Mishap) -> Relay {
  var relay = Relay.new(timing, [:message(first, from, 1), :message(second, from, 2)])
  relay.say(from, "one", 0s)
  relay.say(from, "two", 1s)
  relay
}

// Returns the numbers of the messages that have arrived late, in the order that they did.
fn Relay.late_arrivals(self) -> List<Int> {
  @events.filter_map(event => if event is :message(message, :released) {
    some(message.number)
  } else {
    none
  })
}

test "only a message that gets through when it's sent overtakes a delayed one" {
  (from, second) = (each(Side.all), each(Mishap.all))
  expected: List<Int> = if second is :double | :kill_after { [1] } else { [] }
  expect after_two_messages(from, :delay, second).late_arrivals() == expected
  expect after_two_messages(from, :hold, second).late_arrivals() == []
}

test "a message overtakes each of its sender's that's delayed, and none that's on hold" {
  from = each(Side.all)
  (first, second, expected) = each(
    (Mishap.delay, Mishap.delay, "[1, 2]"),
    (Mishap.delay, Mishap.hold, "[1]"),
    (Mishap.hold, Mishap.delay, "[2]"),
    (Mishap.hold, Mishap.hold, "[]"),
  )
  var relay = after_two_messages(from, first, second)
  relay.say(from.peer(), "hello", 2s)
  expect relay.late_arrivals() == []
  relay.say(from, "three", 2s)
  expect "{relay.late_arrivals()}" == expected
}

test "a delay that runs out neither frees the next held message nor makes it wait longer" {
  var relay = after_two_messages(each(Side.all), :delay, each(Mishap.delay, Mishap.hold))
  expect relay.deadline() == 5s
  relay.tick(5s)
  expect relay.late_arrivals() == [1] and relay.deadline() == 6s
  relay.tick(6s)
  expect relay.late_arrivals() == [1, 2] and relay.deadline() == 11s
}

test "messages that are due together go in the order sent" {
  var relay = after_two_messages(:client, :hold, each(Mishap.delay, Mishap.hold))
  expect relay.deadline() == 6s
  if each(true, false) { relay.tick(6s) } else { relay.quit(:client, 2s) }
  expect relay.late_arrivals() == [1, 2]
}

test "a delayed message doesn't wait for an earlier one that's on hold" {
  var relay = after_two_messages(each(Side.all), :hold, :delay)
  relay.say(:client, "@screen unknown", 3s)
  relay.tick(6s)
  expect relay.late_arrivals() == [2] and relay.deadline() == 8s
  relay.tick(8s)
  expect relay.late_arrivals() == [2, 1]
}

test "a kill neither frees nor destroys a held message, even if it comes too late" {
  (first, due) = each((Mishap.delay, 5s), (Mishap.hold, 7s))
  var relay = after_two_messages(each(Side.all), first, :kill_before)
  relay.tick(2s)
  if each(true, false) { relay.client_dies(2s) } else { relay.quit(:client, 2s) }
  expect relay.events.last() == :client_restarted and relay.late_arrivals() == []
  expect relay.deadline() == due
  relay.tick(due)
  expect relay.late_arrivals() == [1]
}

test "a delayed reply that's overtaken at a kill goes to the client that's about to be killed" {
  var relay = after_two_messages(:server, :delay, :kill_after)
  relay.tick(2s)
  relay.client_dies(2s)
  expect relay.events is [_, _, :message(_, :released), :client_killed, :client_restarted]
}

test "a late arrival doesn't break the silence that ends a hold" {
  var relay = after_two_messages(each(Side.all), :hold, :delay)
  relay.say(:client, "@screen unknown", 1.5s)
  relay.tick(6s)
  expect relay.late_arrivals() == [2] and relay.deadline() == 6.5s
}

test "a delay that runs out during a kill ends after the restart" {
  var relay = after_two_messages(each(Side.all), :delay, :kill_before)
  for now in [5s, 6s] { relay.tick(now) }
  relay.client_dies(6s)
  relay.tick(6s)
  expect relay.events is [_, _, :client_killed, :client_restarted, :message(_, :released)]
}

type Step = request | reply | screen | charge | client_exits | server_exits | short_wait | long_wait
type Ordinal = Int where 1 <= it <= 3

// Stands in for the two processes, and keeps its own account of what they printed.
type World {
  relay: Relay,
  now: Duration = 0s,
  server_is_running: Bool = true,
  sent: List<(Side, Text)> = [],
  screens: Int = 0,
  charges: Int = 0,
  client_exits: Int = 0,
}

fn World.count(self, event: Event) -> Int { @relay.events.count(recorded => recorded == event) }

fn World.client_is_running(self) -> Bool { @client_exits <= @count(:client_restarted) }

fn World.send(edit self, from: Side) {
  text = "message {@sent.size}"
  @sent.push((from, text))
  @relay.say(from, text, @now)
}

fn World.step(edit self, step: Step) {
  match step {
    :request | :screen | :client_exits if not @client_is_running() => {}
    :reply | :charge | :server_exits if not @server_is_running => {}
    :request => @send(:client)
    :reply => @send(:server)
    :screen => {
      @screens += 1
      @relay.say(:client, "@screen paid", @now)
    }
    :charge => {
      @charges += 1
      @relay.say(:server, "@charge", @now)
    }
    :client_exits => {
      @client_exits += 1
      @relay.quit(:client, @now)
    }
    :server_exits => {
      @server_is_running = false
      @relay.quit(:server, @now)
    }
    :short_wait => @now += 100ms
    :long_wait => @now += 5s
  }

  @relay.tick(@now)
}

// A fault at an early step. With no mishap, it's a kill at a screen.
data Target { mishap: Mishap?, side: Side, number: Ordinal }

fn Target.fault(self) -> Fault {
  if @mishap is some(kind) { :message(kind, @side, @number) } else { :kill_after_screen(@number) }
}

fn Target.step(self) -> (Side?, Int) { (@mishap.map(_ => @side), @number) }

test "whatever the two programs do, the record accounts for every line" (
  steps: List<Step>,
  first: Target,
  second: Target,
) {
  has_two = each(false, true) and first.step() != second.step()
  targets: List<Target> = if has_two { [first, second] } else { [first] }
  faults = targets.map(target => target.fault())
  var world = World { relay: Relay.new(timing, faults) }
  is_abandoned = each(false, true)
  ending: List<Step> = if is_abandoned {
    []
  } else {
    List.filled(faults.size + 1, Step.client_exits) + [:server_exits]
  }

  for step in steps + ending {
    world.step(step)
    expect world.relay.is_over() == not (world.client_is_running() or world.server_is_running)
  }

  if is_abandoned { world.relay.abandon(world.now) }
  expect world.relay.is_over()
    and world.count(:client_restarted) <= faults.count(fault => fault.kills())

  // Each kill that's found in the record had a restart of its own, unless its message was unheard.
  events = world.relay.events
  found = faults.filter_map(fault => find_fault(fault, faults, events))
  expect found.count(at => events[at] is :client_restarted) == world.count(:client_restarted)

  expect world.count(:charge([])) == world.charges
  expect world.count(:screen(:paid, [])) == world.screens
  for side in Side.all {
    for index, (_, text) in world.sent.filter(((from, _)) => from == side) {
      message = Message { from: side, number: index + 1, text: copy text.bytes }
      fates = Fate.all.flat_map(fate => List.filled(world.count(:message(message, fate)), fate))
      expect fates is [_] | [:held, :released | :unheard] and fates != [:held]

      // A chosen message doesn't slip through, and no other is lost, doubled or held back.
      if targets.first_where(target => target.step() == (side, message.number)) is some(chosen) {
        expect chosen.mishap == :kill_after or not fates.has(:delivered)
      } else {
        expect fates is [:delivered | :unheard]
          or (side is :client and fates == [:died_with_client])
      }
    }
  }
}
