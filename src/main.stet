// rehearse --client COMMAND --server COMMAND
//
// Relays lines between a payment client and a pretend server, and checks that the customer is told
// the truth.
import cli
import io
import sockets
import ./fault { Faults }
import ./naming
import ./rehearsal { Scope }
import ./relay { Timing }
import ./scheduling
import ./snapshot { Snapshot }
import ./trial
import ./verdict { Grade, gave_up_on_client }

// Rehearses a payment over a bad signal, to see whether the customer is told the truth.
data Options {
  client: Text,  // the payment client, as a line for the shell
  server: Text,  // the pretend server, as a line for the shell
  client_state: cli.Setting?,  // start each trial's client with a copy of this folder's contents
  faults: cli.AnyText?,  // the most disturbances in one trial, 1 or 2 (1 by default)
  only: List<cli.AnyText>,  // run just this disturbed trial, such as kill-before:s1+lose:c2
  patience: Time = 5s,  // the longest silence to wait through. Set it above the client's timeouts
  limit: Time = 1m,  // how long the client may go on in one trial
  max_output: ByteCount = 1_000_000,  // how much the two programs may print in one trial
  verbose: Bool,  // print the exchanges that pass, too
}

Options is cli.Cli {
  client as "--client COMMAND"
  server as "--server COMMAND"
  client_state as "--client-state FOLDER"
  faults as "--faults COUNT"
  only as "--only NAME"
  patience as "--patience DURATION"
  limit as "--limit DURATION"
  max_output as "--max-output BYTES"
  verbose as "-v --verbose"
}

type Time = Duration where it > 0s, "has to be more than 0s"
type ByteCount = Int where it > 0, "has to be more than 0"

// This isn't left to `cli.read`, whose messages never quote a value.
fn choose_scope(options: Options) -> Scope {
  claim if succeeds { (result is :only(_)) == not options.only.is_empty() }
  claim if succeeds and options.only.is_empty() {
    (result is :with_follow_ups) == (options.faults is some(given) and given.text() == "2")
  }

  count = options.faults?.text() else "1"
  whole: Scope = match count {
    "1" => :single_faults
    "2" => :with_follow_ups
    else => fail cli.invalid("rehearse", "--faults has to be 1 or 2, not {count}")
  }

  if options.only.is_empty() { return whole }
  :only(options.only.map(name => read_trial_name(name.text())))
}

fn read_trial_name(name: Str) -> Faults {
  naming.parse_trial_name(name) else fail cli.invalid(
    "rehearse",
    "--only has to name one disturbance, or two at different steps, not {name}",
  )
}

// The option isn't a `cli.File`, which can't be empty.
fn load_client_state(folder: cli.Setting?) -> Snapshot {
  if folder is some(given) and given.text() != "" {
    Snapshot.load("{given.setting()}")
  } else {
    Snapshot.empty()
  }
}

fn rehearse(options: Options, scope: Scope) -> u8 {
  // The exit code is 0 only if every trial passed, and it's 1 if any failed.
  claim if succeeds {
    any rehearsal.run(_, _, _) returned grades { result == exit_code_for(grades) }
  }

  // It's never 0 if the rig gave up waiting for the client in any trial.
  claim if succeeds and result == 0 {
    every trial.run(_, _) returned events { not gave_up_on_client(events) }
  }

  // Nor is it 0 if the client heard none of the server's messages in a clean trial.
  claim if succeeds and result == 0 { rehearsal.are_clean_trials_heard() }

  // With --faults 2, it's only 0 if every follow-up was run and passed.
  claim if succeeds and result == 0 and scope is :with_follow_ups {
    rehearsal.are_all_followed_up() and every trial.run(_, faults) returned events {
      verdict.judge(events, faults).grade() is :passed
    }
  }

  claim before rehearsal.run(_, given, _) { given == scope }

  // Without --client-state, no trial has anything to copy.
  claim before trial.run(given, _) {
    options.client_state is not none or given.client_state.is_empty()
  }

  setup = trial.Setup {
    client: options.client,
    server: options.server,
    client_state: load_client_state(options.client_state),
    timing: Timing { patience: options.patience, limit: options.limit },
    max_output_bytes: options.max_output,
  }

  if scheduling.outruns_kills(options.client) {
    io.print_error("rehearse: {scheduling.late_kill_warning}")
  }

  exit_code_for(rehearsal.run(setup, scope, options.verbose))
}

fn exit_code_for(grades: [Grade]) -> u8 {
  claim (result == 0) == grades.all(grade => grade is :passed)
  claim (result == 1) == grades.has(:failed)

  if grades.has(:failed) { 1 } else if grades.has(:inconclusive) { 2 } else { 0 }
}

fn main() -> u8 {
  // A rehearsal that breaks off isn't reported as passed, and one that ends sets the exit code.
  claim if rehearse failed _ { result != 0 }
  claim every rehearse(_, _) returned code { result == code }

  // It has the scope that the options ask for.
  claim before rehearse(given, chosen) { choose_scope(given) returned chosen }

  options = cli.read<Options>("rehearse") catch e { return cli.report(e) }
  scope = choose_scope(options) catch e { return cli.report(e) }

  // A signal cancels the trial that's running, which then removes its processes and its files.
  (exit_code, received) = sockets.until_signal([:int, :term, :hup], 15s, () => {
    rehearse(options, scope) catch e { io.report(2, "rehearse: {e}") }
  })

  if received is some(signal) { Signals.exit_with_signal(signal) }
  exit_code
}
