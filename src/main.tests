// These tests run the real main on a simulated machine, where each program plays a fixed script.
// The scripts in test/ use real processes.
import exec { Script, ScriptStep }
import server/scenarios { CommandResult, run_command }

with scenarios

const programs = "--client client --server server"

fn with_programs(client: [ScriptStep], server: [ScriptStep], scene: fn()) {
  scenarios.run(main, autostart: false, () => {
    Exec.register("/bin/sh", Script { steps: copy client }, ["client"])
    Exec.register("/bin/sh", Script { steps: copy server }, ["server"])
    scene()
  })
}

const plain_server: List<ScriptStep> = [
  :read_until("pay\n"),
  :stdout("@charge\nok\n"),
  :read_to_end,
]

test "lines may come in pieces, and the last needs no line break" {
  client: List<ScriptStep> = [
    :stdout("p"),
    :sleep(1s),
    :stdout("ay\n"),
    :read_until("ok\n"),
    :stdout("@screen paid"),
  ]
  with_programs(client, plain_server, () => {
    expect run_command(programs) == CommandResult {
      stdout: """
            c1   client -> server: pay
                 CHARGE
            s1   server -> client: ok
                 SCREEN paid
                 the client exits
                 the server's input is closed
                 the server exits

        """,
    }
  })
}

test "a wrong command line is refused" {
  with_programs([], [], () => {
    expect run_command("--client client").exit_code == 2
    expect run_command("{programs} --patience 0s").stderr.contains("has to be more than 0s")
    expect run_command("--help").stdout.contains("usage")
  })
}
