// Learns the clean conversation, and then runs a trial for each way to disturb it.
import io
import ./fault { Fault, Faults }
import ./naming
import ./planning
import ./record { Event }
import ./report
import ./trial { Setup }
import ./verdict { Grade, Verdict, is_server_heard }

// Which trials come after the two clean ones.
pub type Scope = single_faults | with_follow_ups | only(trials: List<Faults>)

type Rehearsal { setup: read Setup, is_verbose: Bool, grades: List<Grade> = [], cut_offs: Int = 0 }

// Prints each trial as it ends, and returns all their grades.
pub fn run(setup: Setup, scope: Scope, is_verbose: Bool) -> List<Grade> {
  // Each trial is judged against the faults that it was run with, and its grade is counted.
  claim if succeeds { are_all_counted(result) }

  // A rehearsal only passes if the server was heard in its clean trials.
  claim if succeeds and result.all(grade => grade is :passed) { are_clean_trials_heard() }

  // A whole rehearsal only passes if it has run the whole plan for a clean conversation.
  claim if succeeds and result.all(grade => grade is :passed) and scope is not :only(_) {
    any trial.run(_, undisturbed) returned clean {
      undisturbed.is_empty()
        and every planned in planning.plan(clean) { trial.run(faults: [planned]) returned _ }
    }
  }

  // If it's to follow them up, it has also run every follow-up of each of those trials.
  claim if succeeds and result.all(grade => grade is :passed) and scope is :with_follow_ups {
    are_all_followed_up()
  }

  // A partial rehearsal only passes if it has run each named trial, and it disturbs no others.
  claim if succeeds and result.all(grade => grade is :passed) and scope is :only(named) {
    every planned in named { trial.run(faults: planned) returned _ }
  }

  claim before trial.run(_, planned) {
    if scope is :only(named) { planned.is_empty() or named.has(planned) }
  }

  var rehearsal = Rehearsal { setup, is_verbose }
  if rehearsal.learn() is some(clean) {
    match scope {
      :single_faults => rehearsal.run_each(planning.plan(clean).map(planned => [planned]))
      :with_follow_ups => rehearsal.run_and_follow_up(planning.plan(clean))
      :only(named) => rehearsal.run_each(named)
    }
  }

  if rehearsal.cut_offs > 0 {
    io.write_stdout(report.describe_cut_offs(rehearsal.cut_offs))
  }

  if scope is :only(_) { io.write_stdout(report.partial_warning) }
  io.write_stdout(report.describe_totals(rehearsal.grades))
  rehearsal.grades
}

// Whether each trial with one fault has had all the follow-ups that its own record calls for.
pub spec fn are_all_followed_up() -> Bool {
  every trial.run(_, planned) returned events {
    if planned is [first] {
      every faults in planning.follow_ups(first, events) { trial.run(faults: faults) returned _ }
    }
  }
}

pub spec fn are_clean_trials_heard() -> Bool {
  every trial.run(_, faults) returned events { not faults.is_empty() or is_server_heard(events) }
}

spec fn are_all_counted(grades: [Grade]) -> Bool {
  every trial.run(_, planned) returned events { is_counted(events, planned, grades) }
}

// Whether the grades show that this trial failed or couldn't be judged, if it did.
spec fn is_counted(events: [Event], planned: [Fault], grades: [Grade]) -> Bool {
  grade = verdict.judge(events, planned).grade()
  grade is :passed or grades.has(grade)
}

// Returns the clean conversation, or none if it's no use as a model for the other trials. It's run
// twice, which exposes most programs that keep their state where a trial can't clear it.
fn Rehearsal.learn(edit self) -> List<Event>? {
  claim if succeeds and result is some(clean) { trial.run(faults: []) returned clean }
  claim if succeeds and result is none { @grades.any(grade => grade is not :passed) }
  claim if succeeds { are_all_counted(@grades) }
  claim if succeeds and result is not none { are_clean_trials_heard() }

  first = trial.run(@setup, [])
  first_verdict = verdict.judge_clean(first, none)
  @announce("clean", first, first_verdict)
  if not first_verdict.doubts.is_empty() { return none }

  second = trial.run(@setup, [])
  second_verdict = verdict.judge_clean(second, first)
  @announce("clean-again", second, second_verdict)
  if second_verdict.doubts.is_empty() { first } else { none }
}

fn Rehearsal.run_and_follow_up(edit self, planned: [Fault]) {
  claim if succeeds {
    @grades.starts_with(old @grades) and are_all_counted(@grades)
  }

  claim if succeeds {
    every first in planned { trial.run(faults: [first]) returned _ }
  }

  claim if succeeds and @grades.all(grade => grade is :passed) { are_all_followed_up() }
  claim every trial.run(_, tried) returned _ { not tried.is_empty() }

  var follow_ups = List<Faults>()
  for at, first in planned {
    invariant @grades.starts_with(old @grades) and are_all_counted(@grades)
    invariant every done in planned[..at] { trial.run(faults: [done]) returned _ }
    invariant every faults in follow_ups { faults.size == 2 }
    invariant every trial.run(_, tried) returned record {
      tried is [done]
        and (not @grades.all(grade => grade is :passed)
          or every faults in planning.follow_ups(done, record) { follow_ups.has(faults) })
    }

    if @run_one([first]) is some(events) { follow_ups.append(planning.follow_ups(first, events)) }
  }

  @run_each(follow_ups)
}

fn Rehearsal.run_each(edit self, trials: [Faults]) {
  claim if succeeds {
    @grades.starts_with(old @grades) and are_all_counted(@grades)
  }

  claim if succeeds {
    every faults in trials { trial.run(faults: faults) returned _ }
  }

  claim every trial.run(_, tried) returned _ { trials.has(tried) }

  for faults in trials {
    invariant every trial.run(_, tried) returned _ { trials.has(tried) }

    _ = @run_one(faults)
  }
}

// Returns the trial's record if it passed.
fn Rehearsal.run_one(edit self, faults: [Fault]) -> List<Event>? {
  events = trial.run(@setup, faults)
  judged = verdict.judge(events, faults)
  @announce(naming.trial_name(faults), events, judged)
  if judged.grade() is :passed { events } else { none }
}

fn Rehearsal.announce(edit self, name: Str, events: [Event], judged: Verdict) {
  claim if succeeds { @grades == old @grades + [judged.grade()] }

  io.write_stdout(report.describe_trial(name, events, judged, @is_verbose))
  @grades.push(judged.grade())
  if judged.doubts.has(:client_cut_off) { @cut_offs += 1 }
}
