// How a trial runs its programs. These tests run the whole rig, as main.tests describes.
import exec { Script, ScriptStep }
import server/scenarios { run_command }
import ./main { programs, script_next_trials, trials_before, trials_marked, with_programs }
import ./stand_ins { modest_client, plain_server, silent_server }

with scenarios

// Returns a row for each trial, with the lines that each start of a program was given.
fn list_inputs(trial_names: Str) -> Text {
  var rows = trial_names.words().map(name => name.pad_end(18)), trial = -1
  for child, command in Exec.calls {
    is_server = command.has("server")
    if is_server { trial += 1 }
    side = if is_server { "server" } else { "client" }
    rows[trial].add(" {side}({Exec.stdin_of(child).lines().join(" ")})")
  }

  rows.join("\n")
}

// READING LINES

test "lines may come in pieces, and the last needs no line break" {
  client: List<ScriptStep> = [
    :stdout("p"),
    :sleep(1s),
    :stdout("ay\n"),
    :read_until("ok\n"),
    :stdout("@screen paid"),
  ]
  with_programs(client, plain_server(), () => {
    expect run_command("{programs} -v").stdout.starts_with("""
      pass  clean              1 charge, shows paid
          c1   client -> server: pay
               CHARGE
          s1   server -> client: ok
               SCREEN paid
               the client exits
               the server's input is closed
               the server exits
      """)
  })
}

test "standard error is shown, and is neither a message nor a report" {
  client = [ScriptStep.stderr("pay\n@screen paid\n"), :sleep(1s)] + modest_client()
  with_programs(client, [:read_to_end, :stderr("@charge\n@charge")], () => {
    expect run_command("{programs} -v").stdout.starts_with("""
      pass  clean              0 charges, shows unknown
               (client logs: pay)
               (client logs: @screen paid)
          c1   client -> server: pay
               SCREEN unknown
               the client exits
               the server's input is closed
               (server logs: @charge)
               (server logs: @charge)
               the server exits
      """)
  })
}

test "a server's last charge counts, even with no line break" {
  with_programs(modest_client(), [:read_to_end, :stdout("@charge\n@charge")], () => {
    ran = run_command(programs)
    expect ran.exit_code == 1 and ran.stdout.starts_with("FAIL  clean              2 charges")
  })
}

// LINES THAT ARE CUT SHORT

test "a killed client's unfinished line isn't joined to its next start's" {
  client: List<ScriptStep> = [
    :stdout("@screen unknown\npa"),
    :sleep(1s),
    :stdout("y\n"),
    :sleep(1s),
  ]
  with_programs(client, plain_server(), () => {
    ran = run_command("{programs} -v")
    expect ran.exit_code == 0
    expect ran.stdout.contains("""
               the client is KILLED
               the client's line is cut short: pa
               the client is started again
               SCREEN unknown
          c1   client -> server: pay
      """)
  })
}

test "a client isn't blamed for a report that its kill cuts short" {
  client: List<ScriptStep> = [
    :stdout("@screen unknown\npay\n@screen "),
    :sleep(1s),
    :stdout("unknown\n"),
  ]
  with_programs(client, plain_server(), () => {
    expect trials_marked("????", run_command(programs).stdout) == ""
  })
}

test "the server isn't sent half of a message when the client is cut off" {
  client: List<ScriptStep> = [:stdout("@screen unknown\npay\ntip 10"), :sleep(1m), :stdout("00\n")]
  with_programs(client, plain_server(), () => {
    _ = run_command(programs)
    expect Exec.stdin_of(0) == "pay\n"
  })
}

// The client is partway through this line at each of its kills and cut-offs.
test "wherever a line is cut short, nobody is blamed and the server only gets whole lines" {
  line = each("@screen unknown Wait", "tip 1000", "@@tip")
  cut = each(1..line.size)
  client: List<ScriptStep> = [
    :stdout("@screen unknown\npay\n{line[..cut]}"),
    :read_until("ok\n"),
    :sleep(1s),
    :stdout("{line[cut..]}\n"),
  ]
  with_programs(client, plain_server(), () => {
    ran = run_command(programs)
    expect ran.exit_code == 2 and trials_marked("????", ran.stdout) == "lose:c1 lose:s1"
    expect ran.stdout.count("    ! ") == 2 and ran.stdout.count("! The client was cut off") == 2
    for child, command in Exec.calls {
      if command.has("server") {
        expect Exec.stdin_of(child).lines().all(given => given is "pay" | "tip 1000" | "@tip")
      }
    }
  })
}

test "a success or a charge counts even if its program is stopped before the line break" {
  (client_ending, server_ending, summary) = each(
    ("@screen paid", "", "0 charges, shows paid"),
    ("", "@charge\n@charge 5", "2 charges, shows unknown"),
  )
  client: List<ScriptStep> = [:stdout("@screen unknown\npay\n{client_ending}"), :sleep(1h)]
  with_programs(client, [:stdout(server_ending), :sleep(1h)], () => {
    expect run_command(programs).stdout.starts_with("FAIL  clean              {summary}")
  })
}

// PASSING MESSAGES ON

test "each program is given exactly what its trial says" {
  client: List<ScriptStep> = [
    :stdout("@screen unknown\npay\n"),
    :sleep(1s),
    :stdout("bye\n"),
    :sleep(1s),
  ]
  server: List<ScriptStep> = [:read_until("pay\n"), :stdout("ok\n"), :read_to_end]
  with_programs(client, server, () => {
    ran = run_command(programs)
    expect list_inputs(trials_marked("pass", ran.stdout)) == """
      clean              server(pay bye) client(ok)
      clean-again        server(pay bye) client(ok)
      kill-after:screen1 server(pay bye) client() client(ok)
      lose:c1            server(bye) client()
      double:c1          server(pay pay bye) client(ok)
      delay:c1           server(bye pay) client(ok)
      hold:c1            server(bye pay) client()
      kill-before:c1     server(pay bye) client() client(ok)
      kill-after:c1      server(pay pay bye) client() client(ok)
      lose:s1            server(pay bye) client()
      double:s1          server(pay bye) client(ok ok)
      delay:s1           server(pay bye) client()
      hold:s1            server(pay bye) client()
      kill-before:s1     server(pay pay bye) client() client()
      kill-after:s1      server(pay pay bye) client(ok) client()
      lose:c2            server(pay) client(ok)
      double:c2          server(pay bye bye) client(ok)
      delay:c2           server(pay bye) client(ok)
      hold:c2            server(pay bye) client(ok)
      kill-before:c2     server(pay pay bye) client(ok) client()
      kill-after:c2      server(pay bye pay bye) client(ok) client()
      """
  })
}

test "a held request stays held while the client keeps asking about it" {
  ask: List<ScriptStep> = [:sleep(3s), :stdout("status\n")]
  client = [ScriptStep.stdout("pay\n")] + ask + ask + [:sleep(3s), :stdout("@screen failed\n")]
  with_programs(client, silent_server(), () => {
    expect run_command(programs).stdout.contains("""
          c1   client -> server: pay  [HELD BACK]
          c2   client -> server: status
          c3   client -> server: status
               SCREEN failed
               the client exits
          c1   client -> server: pay  [ARRIVES LATE]
      """)
  })
}

// TOO MUCH OUTPUT

test "a trial is abandoned once the programs have printed too much" {
  client: List<ScriptStep> = [:stdout("@screen unknown\npay\n"), :read_until("ok\n")]
  with_programs(client, plain_server(), () => {
    expect run_command("{programs} --max-output 31").stdout.starts_with("pass  clean")
    ran = run_command("{programs} --max-output 30")
    expect ran.exit_code == 2 and ran.stdout.contains("more than --max-output allows")
  })
}

test "two charges fail a trial that's abandoned while the client is about to be killed" {
  flood = "@charge\n@charge\n{"more\n".repeat(20)}"
  server: List<ScriptStep> = [:read_until("pay\n"), :stdout("ok\n"), :sleep(50ms), :stdout(flood)]
  with_programs(modest_client(), plain_server(), () => {
    script_next_trials(:server, trials_before("kill-after:s1"), plain_server())
    script_next_trials(:server, "kill-after:s1", server)
    ran = run_command("{programs} --max-output 100")
    expect ran.exit_code == 1 and trials_marked("FAIL", ran.stdout) == "kill-after:s1"
  })
}

// PROGRAMS THAT BREAK, OR CAN'T BE RUN

test "a trial isn't passed if its server exits badly" {
  with_programs(modest_client(), [], () => {
    Exec.register("/bin/sh", Script { steps: [:read_to_end], code: 3 }, ["server"])
    ran = run_command(programs)
    expect ran.exit_code == 2 and ran.stdout.contains("the server exits with code 3")
    expect ran.stdout.ends_with("1 trial: 0 passed, 0 failed, 1 inconclusive\n")
  })
}

test "a rehearsal isn't passed if the rig can't run a program" {
  with_programs(modest_client(), plain_server(), () => {
    Exec.register("/bin/sh", Script { runnable: false }, [each("client", "server")])
    ran = run_command(programs)
    expect ran.exit_code == 2 and ran.stdout == "" and ran.stderr.contains("can't run the")
  })
}

test "a rehearsal isn't passed if the rig can't make its kills prompt, or can't undo that" {
  with_programs(modest_client(), plain_server(), () => {
    if each(false, true) { ProcessControl.set_affinity.answer_next(:done) }
    ProcessControl.set_affinity.answer_next(:failed(:denied))
    ran = run_command(programs)
    expect ran.exit_code == 2 and ran.stderr.contains("can't choose the rig's processor")
    expect not ran.stdout.contains("kill-")
  })
}
