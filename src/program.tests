const half_line: List<u8> = copy "tip 10".bytes

// Returns a client that printed this a second into its trial.
fn client_after(printed: [u8]) -> Program {
  var client = Program.new(:client)
  _ = client.read(:output, printed, 1s)
  client
}

test "a program that exits has finished its last line, and one that's killed hasn't" {
  expect client_after(half_line).end(exec.RunResult { status: :exited(3), complete: true }, 1s)
    == [:line(half_line), :exited(:code(3))]
  expect client_after(half_line).end(exec.RunResult { status: :killed(15) }, 1s)
    == [:cut_short(half_line), :exited(:signal(15))]
}

test "when the helpers' time runs out, only a line that grew during it is cut short" {
  ran_out = exec.RunResult { status: :exited(0), complete: false }
  expect client_after(half_line).end(ran_out, 1499ms) == [:cut_short(half_line), :exited(:code(0))]
  expect client_after(half_line).end(ran_out, 1500ms) == [:line(half_line), :exited(:code(0))]
}

test "a stop that comes after a program's exit only kills it if it still had helpers" {
  stopped = exec.RunResult { status: :canceled, stop_result: :exited(0) }
  expect client_after("").end(stopped, 1s) == [:exited(:code(0))]

  var client = client_after("")
  client.note_stopped_helpers()
  expect client.end(stopped, 1s) == [:exited(:signal(9))]
}

test "a program that isn't seen to end after its stop breaks the trial off" {
  stuck = exec.RunResult { status: :canceled, stop_result: :timed_out }
  outcome = "{client_after("").end(stuck, 11s).size} inputs" catch e { "{e}" }
  expect outcome.contains("lost track of the client")
}
