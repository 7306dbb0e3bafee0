// Learns the clean conversation, and then runs a trial for each way to disturb it.
import io
import ./fault { Fault }
import ./record { Event }
import ./report
import ./trial { Setup }
import ./verdict { Grade, Verdict }

type Rehearsal { setup: read Setup, is_verbose: Bool, grades: List<Grade> = [], cut_offs: Int = 0 }

// Prints each trial as it ends, and returns all their grades.
pub fn run(setup: Setup, is_verbose: Bool) -> List<Grade> {
  // Each trial is judged against the faults that it was run with, and its grade is counted.
  claim if succeeds {
    every trial.run(_, planned) returned events { is_counted(events, planned, result) }
  }

  // A rehearsal only passes if it has run the whole plan for a clean conversation.
  claim if succeeds and result.all(grade => grade is :passed) {
    any trial.run(_, undisturbed) returned clean {
      undisturbed.is_empty()
        and every planned in fault.plan(clean) { trial.run(faults: [planned]) returned _ }
    }
  }

  var rehearsal = Rehearsal { setup, is_verbose }
  if rehearsal.learn() is some(clean) {
    faults = fault.plan(clean)
    for at, planned in faults {
      invariant every done in faults[..at] { trial.run(faults: [done]) returned _ }
      invariant every trial.run(_, tried) returned record {
        is_counted(record, tried, rehearsal.grades)
      }

      events = trial.run(setup, [planned])
      rehearsal.announce(fault.trial_name([planned]), events, verdict.judge(events, [planned]))
    }
  }

  if rehearsal.cut_offs > 0 {
    io.write_stdout(report.describe_cut_offs(rehearsal.cut_offs))
  }

  io.write_stdout(report.describe_totals(rehearsal.grades))
  rehearsal.grades
}

// Whether the grades show that this trial failed or couldn't be judged, if it did.
spec fn is_counted(events: [Event], planned: [Fault], grades: [Grade]) -> Bool {
  grade = verdict.judge(events, planned).grade()
  grade is :passed or grades.has(grade)
}

// Returns the clean conversation, or none if it's no use as a model for the other trials. It's run
// twice, which exposes most programs that keep their state where a trial can't clear it.
fn Rehearsal.learn(edit self) -> List<Event>? {
  claim if succeeds and result is some(clean) { trial.run(faults: []) returned clean }
  claim if succeeds and result is none { @grades.any(grade => grade is not :passed) }
  claim if succeeds {
    every trial.run(_, planned) returned events { is_counted(events, planned, @grades) }
  }

  first = trial.run(@setup, [])
  first_verdict = verdict.judge_clean(first, none)
  @announce("clean", first, first_verdict)
  if not first_verdict.doubts.is_empty() { return none }

  second = trial.run(@setup, [])
  second_verdict = verdict.judge_clean(second, first)
  @announce("clean-again", second, second_verdict)
  if second_verdict.doubts.is_empty() { first } else { none }
}

fn Rehearsal.announce(edit self, name: Str, events: [Event], judged: Verdict) {
  claim if succeeds { @grades == old @grades + [judged.grade()] }

  io.write_stdout(report.describe_trial(name, events, judged, @is_verbose))
  @grades.push(judged.grade())
  if judged.doubts.has(:client_cut_off) { @cut_offs += 1 }
}
