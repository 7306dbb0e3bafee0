// Runs the real main on a simulated machine, where each program plays a fixed script. The scripts
// in test/ use real processes.
//
// The tests here are of the command line. trial.tests, cut_offs.tests and rehearsal.tests share the
// functions at the top, and the programs in stand_ins.tests.
import exec { Script, ScriptStep }
import file_details
import server/scenarios { main_host, run_command, write_file }
import ./record { Side }
import ./stand_ins { killable_client, modest_client, plain_server, silent_server }

with scenarios

pub const programs = "--client client --server server"

// Runs a scene in which `run_command(programs)` rehearses these two stand-ins.
pub fn with_programs(client: [ScriptStep], server: [ScriptStep], scene: fn()) {
  scenarios.run(main, autostart: false, () => {
    Exec.register("/bin/sh", Script { steps: copy client }, ["client"])
    Exec.register("/bin/sh", Script { steps: copy server }, ["server"])
    scene()
  })
}

// Has a program play `steps` in the next trials, in place of its usual script. The simulated
// machine only counts starts, so `trials` has to name each one in turn. A client starts again for
// each kill in its trial's name, and then plays `after_kill`, if that's given.
pub fn script_next_trials(
  side: Side,
  trials: Str,
  steps: [ScriptStep],
  after_kill: [ScriptStep]? = none,
) {
  for name in trials.words() {
    Exec.register_once("/bin/sh", Script { steps: copy steps }, [side.name])
    restarts = if side is :client { name.count("kill-") } else { 0 }
    for _ in 0..restarts {
      Exec.register_once("/bin/sh", Script { steps: copy (after_kill else steps) }, [side.name])
    }
  }
}

// The trials of a conversation that has one request, one reply and then one screen.
const usual_trials = """
  clean clean-again
  lose:c1 double:c1 delay:c1 hold:c1 kill-before:c1 kill-after:c1
  lose:s1 double:s1 delay:s1 hold:s1 kill-before:s1 kill-after:s1
  kill-after:screen1
  """

// Returns those of the usual trials that come before this one.
pub fn trials_before(name: Str) -> Text {
  names = usual_trials.words().list()
  count = names.find(name) else panic("this isn't one of the usual trials")
  names[..count].join(" ")
}

// Returns the names of the trials that have this mark, such as "FAIL".
pub fn trials_marked(mark: Str, report: Str) -> Text {
  rows = report.lines().filter(line => line.starts_with(mark))
  rows.filter_map(row => row.words().get(1)).join(" ")
}

// THE OPTIONS

test "a wrong command line is refused" {
  with_programs([], [], () => {
    expect run_command("--client client").exit_code == 2
    expect run_command("{programs} --patience 0s").stderr.contains("has to be more than 0s")
    expect run_command("--help").stdout.contains("usage")
  })
}

test "a name that isn't a disturbed trial's is quoted and refused, before anything runs" {
  name = each(
    "clean",
    "clean-again",
    "lose:c0",
    "lose:screen1",
    "kill-before:screen1",
    "kill-after:screen0",
    "lose:c01",
    "lose:c-1",
    "lose:c+1",
    "lose:c",
    "lose:c1x",
    "lose:c99999999999999999999",
    "LOSE:c1",
    "kill_after:c1",
    "-v",
    "lose:c1+",
    "+lose:c1",
    "clean+lose:c1",
    "lose:s1+double:s1",
    "lose:c1+lose:c2+lose:c3",
  )
  with_programs(modest_client(), plain_server(), () => {
    ran = run_command("{programs} --only lose:c1 --only {name}")
    expect ran.exit_code == 2 and ran.stdout == "" and ran.stderr.contains(name)
    expect Exec.calls.is_empty()
  })
}

test "--faults 1 is the default, and --faults adds nothing to --only" {
  with_programs(killable_client(), silent_server(), () => {
    expect run_command("{programs} --faults 1") == run_command(programs)
    expect run_command("{programs} --faults 2 --only lose:c1")
      == run_command("{programs} --only lose:c1")
  })
}

test "any other --faults is quoted and refused, before anything runs" {
  count = each("0", "3", "-1", "02", "2.0", "two")
  rest = each("", " --only lose:c1")
  with_programs(killable_client(), silent_server(), () => {
    ran = run_command("{programs} --faults {count}{rest}")
    expect ran.exit_code == 2 and ran.stdout == "" and ran.stderr.contains(count)
    expect Exec.calls.is_empty()
  })
}

// THE SAVED FOLDER

test "--client-state adds nothing to the report, and may be empty" {
  folder = each("saved", "bare", "''")
  scope = each("", " --faults 2", " --only kill-before:c1+lose:c2")
  with_programs(killable_client(), silent_server(), () => {
    write_file("saved/accounts/ann", "4242")
    main_host().edit_disk(disk => { disk.folders["bare"] = true })
    expect run_command("{programs} -v --client-state {folder}{scope}")
      == run_command("{programs} -v{scope}")
  })
}

test "a --client-state that can't be copied is refused by its path, before anything runs" {
  (folder, at_fault) = each(
    ("no-such-phone", "no-such-phone"),
    ("account.txt", "account.txt"),
    ("locked", "locked/accounts/ann"),
    ("shut", "shut/accounts"),
    ("large", "large/photo"),
  )
  with_programs(killable_client(), silent_server(), () => {
    write_file("account.txt", "ann\n")
    write_file("locked/accounts/ann", "4242")
    write_file("shut/accounts/ann", "4242")
    write_file("large/photo", "x".repeat(10_000))
    main_host().run_function(() => {
      file_details.chmod("locked/accounts/ann", 0)
      file_details.chmod("shut/accounts", 0)
    })

    main_host().edit_disk(disk => { disk.free_bytes = 5000 })
    ran = run_command("{programs} --client-state {folder}")
    expect ran.exit_code == 2 and ran.stdout == "" and ran.stderr.contains(at_fault)
    expect Exec.calls.is_empty()
  })
}

// THE WARNING ABOUT LATE KILLS

const late_kill_warning = "rehearse: a client behind a pipe or setsid outruns its kills, "
  + "unless it pauses 20 ms after each line\n"

table ShellPiece | text: Str                 | delays_kills: Bool {
  command        | " app "                   | false
  near_miss      | " set sid "               | false
  or_else        | " a || b "                | false
  tight_or_else  | "a||b"                    | false
  and_then       | " a && b "                | false
  pipe           | " a | tee log "           | true
  tight_pipe     | "a|b"                     | true
  error_pipe     | " a |& b "                | true
  quoted_bar     | " grep \"a|b\" "          | true
  setsid         | " setsid -w a "           | true
  setsid_by_path | ";/usr/bin/setsid --wait" | true
}

test "only a pipe or setsid in the client's line is warned of, once" (pieces: List<ShellPiece>) {
  line = "run {pieces.map(piece => piece.text).join("")}"
  warning = if pieces.any(piece => piece.delays_kills) { late_kill_warning } else { "" }
  with_programs(killable_client(), silent_server(), () => {
    Exec.register("/bin/sh", Script { steps: killable_client() }, [line])
    Exec.register("/bin/sh", Script { steps: silent_server() }, ["setsid server | cat"])
    usual = run_command("{programs} --only kill-after:c1")
    ran = run_command("--client '{line}' --server 'setsid server | cat' --only kill-after:c1")
    expect ran == scenarios.CommandResult { ..usual, stderr: warning }
  })
}
