// Follows one start of the client or the server, and works out what to tell the relay about its
// output and its end.
//
// A program's helpers are the processes that it leaves running. It hasn't ended until they've gone.
import children { Stream }
import error
import exec
import ./lines { LineCutter }
import ./protocol
import ./record { Exit, Side }
import ./relay { Input, sigkill }

// How long a program's helpers may go on after it has exited by itself.
pub const helper_time = 500ms

// All times are measured from the start of the trial.
pub type Program {
  side: Side,
  output: LineCutter,
  log: LineCutter,
  // When its standard output last had anything to read.
  last_output: Duration? = none,
  were_helpers_stopped: Bool = false,
}

pub fn Program.new(side: Side) -> Program {
  Program { side, output: LineCutter.new(), log: LineCutter.new() }
}

// Returns the lines that these bytes finish.
pub fn Program.read(edit self, stream: Stream, bytes: [u8], now: Duration) -> List<Input> {
  var inputs = List<Input>()
  match stream {
    :output => {
      @last_output = now
      for line in take @output.add(bytes) { inputs.push(:line(line)) }
    }
    :error => for line in take @log.add(bytes) { inputs.push(:log(line)) }
  }

  inputs
}

// Notes that the program still had helpers when the rig stopped it, which its result won't show.
pub fn Program.note_stopped_helpers(edit self) { @were_helpers_stopped = true }

// Returns any lines that the program left unfinished, and then its exit. Fails if it couldn't be
// run, or wasn't seen to end.
pub fn Program.end(take self, result: exec.RunResult, now: Duration) -> List<Input> {
  // A stop that takes a program's helpers has killed it, even if its own process had exited.
  exit = if @were_helpers_stopped { Exit.signal(sigkill) } else { exit_of(@side, result) }

  var inputs = List<Input>()
  if @output.unfinished_line() is some(line) {
    // A process that exits has finished its last line, but one that's killed may have had more to
    // say.
    had_more_to_say = exit is :signal(_) or @was_helper_cut_short(result, now)
    is_cut_short = had_more_to_say and not protocol.is_report(@side, line)
    inputs.push(if is_cut_short { :cut_short(line) } else { :line(line) })
  }

  if @log.unfinished_line() is some(line) { inputs.push(:log(line)) }
  inputs.push(:exited(exit))
  inputs
}

// Whether the helpers ran out of time, and the last output came during it and so was theirs.
fn Program.was_helper_cut_short(self, result: exec.RunResult, now: Duration) -> Bool {
  ran_out = result.status is :exited(_) and not result.complete
  ran_out and @last_output is some(time) and now - time < helper_time
}

fn exit_of(side: Side, result: exec.RunResult) -> Exit {
  match (result.status, result.stop_result) {
    (:exited(code), _) | (:canceled, some(:exited(code))) => :code(code)
    (:killed(signal), _) | (:canceled, some(:killed(signal))) => :signal(signal)
    (:failed(cause), _) => fail error.other("can't run the {side.name}: {cause}")
    (:not_runnable, _) => fail error.other("can't run the {side.name}: /bin/sh can't be started")
    (:needs_terminal, _) => fail error.other("the {side.name} tried to use the terminal")
    (status, _) => fail error.other("lost track of the {side.name}: {status}")
  }
}
