// These tests run the real main on a simulated machine, where each program plays a fixed script.
// The scripts in test/ use real processes.
import exec { Script, ScriptStep }
import server/scenarios { run_command }

with scenarios

const programs = "--client client --server server"

fn with_programs(client: [ScriptStep], server: [ScriptStep], scene: fn()) {
  scenarios.run(main, autostart: false, () => {
    Exec.register("/bin/sh", Script { steps: copy client }, ["client"])
    Exec.register("/bin/sh", Script { steps: copy server }, ["server"])
    scene()
  })
}

// Charges for the first request, and answers one repeat of it.
const plain_server: List<ScriptStep> = [
  :read_until("pay\n"),
  :stdout("@charge\nok\n"),
  :read_until("pay\n"),
  :stdout("ok\n"),
  :read_to_end,
]

test "lines may come in pieces, and the last needs no line break" {
  client: List<ScriptStep> = [
    :stdout("p"),
    :sleep(1s),
    :stdout("ay\n"),
    :read_until("ok\n"),
    :stdout("@screen paid"),
  ]
  with_programs(client, plain_server, () => {
    expect run_command("{programs} -v").stdout.starts_with("""
      pass  clean              1 charge, shows paid
          c1   client -> server: pay
               CHARGE
          s1   server -> client: ok
               SCREEN paid
               the client exits
               the server's input is closed
               the server exits
      """)
  })
}

test "a client that hopes for the best fails when its request is lost" {
  client: List<ScriptStep> = [:stdout("pay\n"), :sleep(1s), :stdout("@screen paid\n")]
  with_programs(client, plain_server, () => {
    ran = run_command(programs)
    expect ran.exit_code == 1
    expect ran.stdout.contains("""
      FAIL  lose:c1            0 charges, shows paid; c1 lost
          ! The customer was told that the payment went through, but wasn't charged.
          c1   client -> server: pay  [LOST]
               SCREEN paid
               the client exits
               the server's input is closed
               the server exits

      pass  double:c1          1 charge, shows paid; c1 doubled
      pass  delay:c1           1 charge, shows paid; c1 held back; c1 arrives late; s1 unheard
      """)
    expect ran.stdout.ends_with("15 trials: 14 passed, 1 failed, 0 inconclusive\n")
  })
}

test "a client that hangs is stopped, and passes only if it has shown something" {
  client: List<ScriptStep> = [:stdout("pay\n"), :read_until("ok\n"), :stdout("@screen paid\n")]
  shows_unknown = each(false, true)
  first: List<ScriptStep> = if shows_unknown { [:stdout("@screen unknown\n")] } else { [] }
  with_programs(first + client, plain_server, () => {
    ran = run_command(programs)
    expect ran.exit_code == if shows_unknown { 0 } else { 2 }
    expect ran.stdout.contains("; c1 lost; client cut off\n")
    expect ran.stdout.contains("The client was cut off in 2 trials.")
  })
}

test "nothing is disturbed if the clean conversation can't be judged" {
  with_programs([:stdout("pay\n"), :read_to_end], plain_server, () => {
    ran = run_command(programs)
    expect ran.exit_code == 2 and ran.stdout.contains("no @screen line")
    expect ran.stdout.ends_with("1 trial: 0 passed, 0 failed, 1 inconclusive\n")
  })
}

test "a conversation with no messages isn't a rehearsal" {
  with_programs([:stdout("@screen unknown\n")], plain_server, () => {
    ran = run_command(programs)
    expect ran.exit_code == 2 and ran.stdout.contains("nothing to disturb")
    expect ran.stdout.ends_with("1 trial: 0 passed, 0 failed, 1 inconclusive\n")
  })
}

test "a trial is abandoned once the programs have printed too much" {
  client: List<ScriptStep> = [:stdout("@screen unknown\npay\n"), :read_until("ok\n")]
  with_programs(client, plain_server, () => {
    expect run_command("{programs} --max-output 31").stdout.starts_with("pass  clean")
    ran = run_command("{programs} --max-output 30")
    expect ran.exit_code == 2 and ran.stdout.contains("more than --max-output allows")
  })
}

test "a wrong command line is refused" {
  with_programs([], [], () => {
    expect run_command("--client client").exit_code == 2
    expect run_command("{programs} --patience 0s").stderr.contains("has to be more than 0s")
    expect run_command("--help").stdout.contains("usage")
  })
}

// Returns the names of the trials that have this mark, such as "FAIL".
fn trials_marked(mark: Str, report: Str) -> Text {
  rows = report.lines().filter(line => line.starts_with(mark))
  rows.filter_map(row => row.words().get(1)).join(" ")
}

// Has the client follow this script in the next trials, in place of its usual one.
fn script_next_clients(count: Int, steps: [ScriptStep]) {
  for _ in 0..count {
    Exec.register_once("/bin/sh", Script { steps: copy steps }, ["client"])
  }
}

// Never lies, and never has to be cut off.
const modest_client: List<ScriptStep> = [:stdout("pay\n"), :sleep(1s), :stdout("@screen unknown\n")]

test "a trial whose step never comes isn't passed" {
  with_programs(modest_client, plain_server, () => {
    script_next_clients(2, modest_client + [:stdout("@screen unknown\nbye\n")])
    ran = run_command(programs)
    expect ran.exit_code == 2
    expect trials_marked("????", ran.stdout)
      == "kill-after:screen2 lose:c2 double:c2 delay:c2 hold:c2 kill-before:c2 kill-after:c2"
    expect ran.stdout.count("! The conversation never reached the step") == 7
    expect ran.stdout.ends_with("22 trials: 15 passed, 0 failed, 7 inconclusive\n")
  })
}

test "nothing is disturbed if the two clean trials end differently" {
  with_programs(modest_client, plain_server, () => {
    script_next_clients(1, modest_client + [:stdout("@screen paid\n")])
    ran = run_command(programs)
    expect ran.exit_code == 2 and ran.stdout.contains("! This differs from the first clean trial.")
    expect ran.stdout.ends_with("2 trials: 1 passed, 0 failed, 1 inconclusive\n")
  })
}

test "an offense in the clean trials doesn't stop the rehearsal" {
  with_programs(modest_client + [:stdout("@screen failed\n")], plain_server, () => {
    ran = run_command(programs)
    expect ran.exit_code == 1
    expect trials_marked("pass", ran.stdout) == "lose:c1"
    expect ran.stdout.ends_with("16 trials: 1 passed, 15 failed, 0 inconclusive\n")
  })
}

test "two charges fail a trial that's abandoned while the client is about to be killed" {
  flood = "@charge\n@charge\n{"more\n".repeat(20)}"
  server: List<ScriptStep> = [:read_until("pay\n"), :stdout("ok\n"), :sleep(50ms), :stdout(flood)]
  with_programs(modest_client, plain_server, () => {
    for _ in 0..13 {
      Exec.register_once("/bin/sh", Script { steps: plain_server }, ["server"])
    }

    Exec.register_once("/bin/sh", Script { steps: server }, ["server"])
    ran = run_command("{programs} --max-output 100")
    expect ran.exit_code == 1 and trials_marked("FAIL", ran.stdout) == "kill-after:s1"
  })
}
