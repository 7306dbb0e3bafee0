// Keeps a client from running on while its kill is on the way.
//
// A client on another processor is well past its line before the rig has even read it. On the rig's
// processor, and at a lower priority, a plain one usually has to give way as soon as it has
// written.
import error
import unix { Process, ProcessControl }

// An idle machine needs no more, and on a busy one, 19 starves an honest client until it's cut off.
const extra_niceness = 5
const max_niceness = 19

// Returns a niceness for a program that should give way to the rig.
pub fn lower_priority() -> i8 {
  match Process.priority() {
    :ok(own) => i8(min(own + extra_niceness, max_niceness))
    :failed(cause) => fail error.other("can't read the rig's priority: {cause}")
  }
}

// Confines the rig, and the programs that `work` starts, to one of the rig's processors. A failure
// leaves it there, since that ends the rehearsal.
pub fn on_one_processor<R, E>(work: fn() -> R fails E) -> R {
  usual = Process.cpus()

  // Rehearsals that run side by side shouldn't all choose the same one.
  run_on([usual[Random.below(usual.size)]])
  done = work()
  run_on(usual)
  done
}

fn run_on(processors: [Int]) {
  if ProcessControl.set_affinity(processors) is :failed(cause) {
    fail error.other("can't choose the rig's processor: {cause}")
  }
}

pub const late_kill_warning =
  "a client behind a pipe or setsid outruns its kills, unless it pauses 20 ms after each line"

// A pipe puts another process between the client's line and the rig, and setsid puts one between
// the rig and the kill. This goes by the text alone, and doesn't parse it as the shell would.
pub fn outruns_kills(client: Str) -> Bool {
  client.contains("setsid") or client.replace("||", "").contains("|")
}
