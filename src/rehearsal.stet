// Learns the clean conversation, and then runs a trial for each way to disturb it.
import error
import io
import ./fault { Fault }
import ./record { Event }
import ./report
import ./trial { Setup }
import ./verdict { Grade, Verdict }

data Finished { events: List<Event>, verdict: Verdict }

// Prints each trial as it ends, and returns all their grades.
pub fn run(setup: Setup, is_verbose: Bool) -> List<Grade> {
  clean = run_trial(setup, "clean", none, is_verbose)
  var grades: List<Grade> = [clean.verdict.grade()]
  if clean.verdict.doubts.is_empty() {
    if grades == [:passed] and not clean.events.any(event => event is :message(_, _)) {
      fail error.other("the clean conversation has no messages to disturb")
    }

    for planned in fault.plan(clean.events) {
      grades.push(run_trial(setup, planned.trial_name(), planned, is_verbose).verdict.grade())
    }
  }

  io.write_stdout(report.describe_totals(grades))
  grades
}

fn run_trial(setup: Setup, name: Str, planned: Fault?, is_verbose: Bool) -> Finished {
  events = trial.run(setup, planned)
  judged = verdict.judge(events, planned)
  io.write_stdout(report.describe_trial(name, events, judged, is_verbose))
  Finished { events, verdict: judged }
}
