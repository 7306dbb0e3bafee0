// rehearse --client COMMAND --server COMMAND
//
// Relays lines between a payment client and a pretend server, and checks that the customer is told
// the truth.
import cli
import io
import sockets
import ./relay { Timing }
import ./report
import ./trial
import ./verdict

// Rehearses a payment over a bad signal, to see whether the customer is told the truth.
data Options {
  client: Text,         // the payment client, as a line for the shell
  server: Text,         // the pretend server, as a line for the shell
  patience: Time = 5s,  // the longest silence to wait through. Set it above the client's timeouts
  limit: Time = 1m,     // how long the client may go on in one trial
}

Options is cli.Cli {
  client as "--client COMMAND"
  server as "--server COMMAND"
  patience as "--patience DURATION"
  limit as "--limit DURATION"
}

type Time = Duration where it > 0s, "has to be more than 0s"

fn rehearse(options: Options) -> u8 {
  timing = Timing { patience: options.patience, limit: options.limit }
  events = trial.run(trial.Setup { client: options.client, server: options.server, timing }, none)
  io.write_stdout(report.transcript(events))
  if verdict.find_offenses(events).any() { 1 } else { 0 }
}

fn main() -> u8 {
  options = cli.read<Options>("rehearse") catch e { return cli.report(e) }

  // A signal cancels the trial that's running, which then removes its processes and its files.
  (exit_code, received) = sockets.until_signal([:int, :term, :hup], 15s, () => {
    rehearse(options) catch e { io.report(2, "rehearse: {e}") }
  })

  if received is some(signal) { Signals.exit_with_signal(signal) }
  exit_code
}
