// Learns the clean conversation, and then runs a trial for each way to disturb it.
import io
import ./fault
import ./record { Event }
import ./report
import ./trial { Setup }
import ./verdict { Grade, Verdict }

type Rehearsal { setup: read Setup, is_verbose: Bool, grades: List<Grade> = [], cut_offs: Int = 0 }

// Prints each trial as it ends, and returns all their grades.
pub fn run(setup: Setup, is_verbose: Bool) -> List<Grade> {
  var rehearsal = Rehearsal { setup, is_verbose }
  if rehearsal.learn() is some(clean) {
    for planned in fault.plan(clean) {
      events = trial.run(setup, planned)
      rehearsal.announce(planned.trial_name(), events, verdict.judge(events, planned))
    }
  }

  if rehearsal.cut_offs > 0 {
    io.write_stdout(report.describe_cut_offs(rehearsal.cut_offs))
  }

  io.write_stdout(report.describe_totals(rehearsal.grades))
  rehearsal.grades
}

// Returns the clean conversation, or none if it's no use as a model for the other trials. It's run
// twice, which exposes most programs that keep their state where a trial can't clear it.
fn Rehearsal.learn(edit self) -> List<Event>? {
  first = trial.run(@setup, none)
  first_verdict = verdict.judge_clean(first, none)
  @announce("clean", first, first_verdict)
  if not first_verdict.doubts.is_empty() { return none }

  second = trial.run(@setup, none)
  second_verdict = verdict.judge_clean(second, first)
  @announce("clean-again", second, second_verdict)
  if second_verdict.doubts.is_empty() { first } else { none }
}

fn Rehearsal.announce(edit self, name: Str, events: [Event], judged: Verdict) {
  io.write_stdout(report.describe_trial(name, events, judged, @is_verbose))
  @grades.push(judged.grade())
  if events.any(event => event is :stopped(:client, _)) { @cut_offs += 1 }
}
