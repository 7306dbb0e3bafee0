// Runs one trial with real processes. The relay makes the decisions, and this module carries them
// out. program.stet turns what each process does into the relay's input.
import children { Children }
import error
import exec
import io
import system
import tasks
import unix { ProcessControl }
import ./fault { Fault }
import ./program { Program, helper_time }
import ./record { Event, Side }
import ./record_rules { has_kill }
import ./relay { Input, Relay, Timing }
import ./scheduling
import ./scratch
import ./snapshot { Snapshot }

// Like a phone, the rig gives a program no chance to clean up.
const hard_stop = exec.StopOptions { signal: :kill, grace: 0s }

// The two programs are lines for the shell.
pub data Setup {
  client: Text,
  server: Text,
  client_state: Snapshot,
  timing: Timing,
  max_output_bytes: Int,
}

type Trial {
  setup: read Setup,
  // Each program's $STATE_DIR.
  client_folder: Text,
  server_folder: Text,
  // The client's niceness, if it isn't to have the rig's.
  client_priority: i8?,
  relay: Relay,
  processes: Children<Side>,
  // Each program that has been started, until its end is handled.
  programs: Map<Side, Program> = Map(),
  started: MonotonicTime,
  output_bytes: Int = 0,
  // How many of the relay's events have been carried out.
  done: Int = 0,
}

// Returns the trial's record. By then its processes and its files are gone.
pub fn run(setup: Setup, faults: [Fault]) -> List<Event> {
  // The relay is given this trial's faults.
  claim before Relay.new(_, given) { given == faults }

  // A program is only ever stopped by SIGKILL, with no grace.
  claim before Children<Side>.add(stop: stop) { stop.signal is :kill and stop.grace == 0s }

  // What a program leaves running when it exits gets half a second, and then no warning.
  claim before exec.start(_, options) {
    options.group == :tree(500ms) and options.ends_group is :at_once
  }

  // A trial that breaks off waits for its processes to go.
  claim after Trial.play(_) failed _ { Children.stop_all called }

  // A trial without a kill doesn't change where its programs run, or their priority.
  claim if not has_kill(faults) { ProcessControl.set_affinity never called }
  claim before exec.start(_, options) {
    has_kill(faults) or (options.priority is none and options.cpus is none)
  }

  // No program starts until the saved state has been copied, and an empty one isn't copied at all.
  claim before exec.start(_, _) {
    setup.client_state.is_empty() or Snapshot.copy_into(setup.client_state) returned _
  }

  claim if setup.client_state.is_empty() { Snapshot.copy_into never called }

  // The copy is made before the trial's clock is started.
  claim before Snapshot.copy_into(_, _) { Clock.monotonic never called }

  // Nothing is copied or unlocked between one start and the next.
  claim before Snapshot.copy_into(_, _) { exec.start never called }
  claim before exec.start(_, _) { scratch.unlock_folders never called }

  // Once a program has been started, folders are unlocked for removal, however the trial ends.
  claim after exec.start(_, _) returned _ { scratch.unlock_folders called }

  if not faults.any(fault => fault.kills()) { return run_programs(setup, faults, none) }

  // The server shares the processor too. With it elsewhere, up to one kill in four came late.
  scheduling.on_one_processor(() => run_programs(setup, faults, scheduling.lower_priority()))
}

fn run_programs(setup: Setup, faults: [Fault], client_priority: i8?) -> List<Event> {
  scratch.with_folder(folder => {
    server_folder = make_state_folder(folder, :server, Snapshot.empty())
    client_folder = make_state_folder(folder, :client, setup.client_state)
    var trial = Trial {
      setup,
      client_folder,
      server_folder,
      client_priority,
      relay: Relay.new(setup.timing, faults),
      processes: Children<Side>.new(system.no_limit),
      started: Clock.monotonic(),
    }

    // The processes have to be gone before their folder is removed, or they could refill it.
    trial.play() catch e {
      trial.processes.stop_all()
      fail e
    }

    trial.relay.events
  })
}

// Returns an absolute path, since a program may change its working folder.
fn make_state_folder(trial_folder: Path, side: Side, contents: Snapshot) -> Text {
  folder: Path = "{trial_folder}/{side.state_folder}"
  io.make_folders(folder, durable: false)
  if not contents.is_empty() { contents.copy_into(folder) }
  io.real_path(folder)
}

fn Trial.play(edit self) {
  // The rig touches no file while the programs run, so a restarted client finds what it left.
  claim never uses files except [exec.start]

  @start(:server)
  @start(:client)
  while not @relay.is_over() {
    time_left = if @relay.deadline() is some(deadline) { deadline - @elapsed() } else { forever }
    tasks.limit_waits(max(time_left, 0s), () => @processes.wait())
    if tasks.is_canceled() { fail error.other("interrupted") }
    while @processes.next() is some(news) { @handle(news) }
    if @output_bytes > @setup.max_output_bytes { @relay.abandon(@elapsed()) }
    @relay.tick(@elapsed())
    @carry_out_events()
  }
}

fn Trial.elapsed(self) -> Duration { Clock.monotonic() - @started }

fn Trial.start(edit self, side: Side) {
  state = if side is :client { @client_folder } else { @server_folder }
  options = exec.Start {
    input: :pipe,
    output: :pipe,
    error: :pipe,
    // A tree takes all its descendants with it, even those that left its process group. Its exit is
    // only reported once they've all gone.
    group: :tree(helper_time),
    priority: if side is :client { @client_priority } else { none },
    env: [
      exec.Variable { name: "STATE_DIR", value: state },
      exec.Variable { name: "TMPDIR", value: state },
    ],
  }

  line = if side is :client { @setup.client } else { @setup.server }
  started = exec.start(exec.any_program("/bin/sh", ["-c", line]), options)
  if not @processes.add(side, started, stop: hard_stop) {
    panic("a program is only started when it isn't running")
  }

  @programs[side] = Program.new(side)
}

fn Trial.program(self, side: Side) -> edit Program {
  @programs.get(side) else panic("each process has its program")
}

// Kills a program and its helpers, and waits for them to go. Nothing is relayed meanwhile, and the
// program's end is handled later, like any other.
//
// The wait runs out after `hard_stop.after_kill`, as it could for a process that's stuck in a disk
// call. This then returns as if there had been no helpers. If `processes` doesn't see the end
// either, `Program.end` fails, and the rehearsal breaks off.
fn Trial.kill_and_wait(edit self, side: Side) {
  child = @processes.child(side) else return
  @processes.stop(side)

  // This can't be asked once `processes` has collected the exit.
  had_helpers = tasks.limit_waits(hard_stop.after_kill, () => exec.wait_and_kill_leftovers(child))
  if had_helpers == true { @program(side).note_stopped_helpers() }
}

fn Trial.handle(edit self, news: children.Event<Side>) {
  match news {
    :output(side, bytes) => @handle_output(side, :output, bytes)
    :error(side, bytes) => @handle_output(side, :error, bytes)
    :writable(_) => {}
    :exited(side, result) => {
      ended = @programs.swap_remove(side) else panic("each process has its program")
      @tell_relay(side, ended.end(result, @elapsed()))
    }
  }
}

fn Trial.handle_output(edit self, side: Side, stream: children.Stream, bytes: [u8]) {
  @output_bytes += bytes.size
  now = @elapsed()
  lines = @program(side).read(stream, bytes, now)
  @tell_relay(side, lines)
}

fn Trial.tell_relay(edit self, side: Side, take inputs: List<Input>) {
  for input in take inputs { @relay.hear(side, input, @elapsed()) }
}

fn Trial.carry_out_events(edit self) {
  while @done < @relay.events.size {
    event = @relay.events[@done]
    @done += 1
    match event {
      :message(message, fate) => for _ in 0..fate.copies {
        // A program may close its input or exit at any time, and then the line is just never read.
        sent = @processes.send(message.from.peer(), concat([message.text, "\n"]))
        if sent is :full { panic("the queue has no limit") }
      }
      :client_killed => @kill_and_wait(:client)
      :client_restarted => @start(:client)
      :server_input_closed => @processes.close(:server)
      :abandoned => @processes.stop_all()
      :stopped(side, _) => @kill_and_wait(side)
      :screen(_, _) | :charge(_) | :unreadable(_, _) => {}
      :log(_, _) | :cut_short(_, _) | :exited(_, _) => {}
    }
  }
}
