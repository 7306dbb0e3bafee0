// What becomes of a client that the rig gives up waiting for. These tests run the whole rig, as
// main.tests describes.
import exec { ScriptStep }
import server/scenarios { run_command }
import ./main { programs, script_next_trials, trials_before, trials_marked, with_programs }
import ./stand_ins { lingering_client, modest_client, plain_server }

with scenarios

test "the client gets all the time that the options give it, and no more" {
  (options, pause, pauses) =
    each(("", 5s, 1), ("--patience 2s", 2s, 1), ("", 4s, 15), ("--limit 8s", 4s, 2))
  is_late = each(false, true)
  var client: List<ScriptStep> = [:stdout("pay\n")]
  for _ in 1..pauses { client.extend([:sleep(pause), :stdout("@screen unknown\n")]) }
  client.extend([:sleep(pause + if is_late { 200ms } else { -200ms }), :stdout("@screen paid\n")])
  with_programs(client, plain_server(), () => {
    clean = run_command("{programs} {options}").stdout.lines()[0]
    expect clean.ends_with(if is_late { "client cut off" } else { "shows paid" })
  })
}

test "a client that hangs is stopped, and doesn't pass even if it has shown something" {
  client: List<ScriptStep> = [:stdout("pay\n"), :read_until("ok\n"), :stdout("@screen paid\n")]
  shows_unknown = each(false, true)
  first: List<ScriptStep> = if shows_unknown { [:stdout("@screen unknown\n")] } else { [] }
  with_programs(first + client, plain_server(), () => {
    ran = run_command(programs)
    expect ran.exit_code == 2 and trials_marked("????", ran.stdout) == "lose:c1 lose:s1"
    expect ran.stdout.contains("no @screen line") == not shows_unknown
    expect ran.stdout.contains("; c1 lost; client cut off\n")
    expect ran.stdout.contains("The client was cut off in 2 trials.")
  })
}

test "a client that outwaits the rig doesn't pass, since it may yet pay again" {
  client: List<ScriptStep> = [
    :stdout("@screen unknown\n"),
    :sleep(50ms),
    :stdout("pay 1\n"),
    :sleep(50ms),
    :read_until("ok 1\n"),
    :stdout("@screen paid\n"),
    :sleep(50ms),
  ]
  with_programs(client, plain_server(key: "1"), () => {
    ran = run_command("{programs} --patience 400ms")
    expect ran.exit_code == 2
    expect ran.stdout == """
      pass  clean              1 charge, shows paid
      pass  clean-again        1 charge, shows paid
      pass  kill-after:screen1 1 charge, shows paid; client restarted
      ????  lose:c1            0 charges, shows unknown; c1 lost; client cut off
          ! The client was cut off, so what it would have done next wasn't seen.
               SCREEN unknown
          c1   client -> server: pay 1  [LOST]
               the client is stopped, after a long silence
               the server's input is closed
               the server exits

      pass  double:c1          1 charge, shows paid; c1 doubled
      pass  delay:c1           1 charge, shows paid; c1 held back; c1 arrives late
      pass  hold:c1            1 charge, shows paid; c1 held back; c1 arrives late
      pass  kill-before:c1     1 charge, shows paid; c1 dies with the client; client restarted
      pass  kill-after:c1      1 charge, shows paid; client restarted
      ????  lose:s1            1 charge, shows unknown; s1 lost; client cut off
          ! The client was cut off, so what it would have done next wasn't seen.
               SCREEN unknown
          c1   client -> server: pay 1
               CHARGE: 1
          s1   server -> client: ok 1  [LOST]
               the client is stopped, after a long silence
               the server's input is closed
               the server exits

      pass  double:s1          1 charge, shows paid; s1 doubled
      pass  delay:s1           1 charge, shows paid; s1 held back; s1 arrives late
      pass  hold:s1            1 charge, shows paid; s1 held back; s1 arrives late
      pass  kill-before:s1     1 charge, shows paid; s1 dies with the client; client restarted
      pass  kill-after:s1      1 charge, shows paid; client restarted
      pass  kill-after:screen2 1 charge, shows paid; client restarted
      The client was cut off in 2 trials. If it had more to do, raise --patience or --limit.
      16 trials: 14 passed, 0 failed, 2 inconclusive

      """
  })
}

test "a client that lies and is then cut off fails, with both reasons" {
  server: List<ScriptStep> = [:read_until("\n"), :stdout("no\n"), :read_to_end]
  with_programs(lingering_client("paid"), server, () => {
    ran = run_command("{programs} --patience 500ms")
    expect ran.exit_code == 1
    expect ran.stdout == """
      FAIL  clean              0 charges, shows paid; client cut off
          ! The customer was told that the payment went through, but wasn't charged.
          ! The client was cut off, so what it would have done next wasn't seen.
          c1   client -> server: pay 1
          s1   server -> client: no
               SCREEN paid
               the client is stopped, after a long silence
               the server's input is closed
               the server exits

      The client was cut off in 1 trial. If it had more to do, raise --patience or --limit.
      1 trial: 0 passed, 1 failed, 0 inconclusive

      """
  })
}

test "a client that's cut off in the second clean trial, or after its restart, doesn't pass" {
  hanging = modest_client() + [:sleep(1h)]
  (name, first_start, totals) = each(
    ("clean-again", hanging, "2 trials: 1 passed"),
    ("kill-before:c1", modest_client(), "15 trials: 14 passed"),
  )
  with_programs(modest_client(), plain_server(), () => {
    script_next_trials(:client, trials_before(name), modest_client())
    script_next_trials(:client, name, first_start, after_kill: hanging)
    ran = run_command(programs)
    expect ran.exit_code == 2 and trials_marked("????", ran.stdout) == name
    expect ran.stdout.ends_with("{totals}, 0 failed, 1 inconclusive\n")
  })
}

test "a clean trial that's cut off by --patience stops the rehearsal" {
  with_programs(lingering_client("paid"), plain_server(key: "1"), () => {
    ran = run_command("{programs} --patience 500ms")
    expect ran.exit_code == 2
    expect ran.stdout == """
      ????  clean              1 charge, shows paid; client cut off
          ! The client was cut off, so what it would have done next wasn't seen.
          c1   client -> server: pay 1
               CHARGE: 1
          s1   server -> client: ok 1
               SCREEN paid
               the client is stopped, after a long silence
               the server's input is closed
               the server exits

      The client was cut off in 1 trial. If it had more to do, raise --patience or --limit.
      1 trial: 0 passed, 0 failed, 1 inconclusive

      """
  })
}

test "a clean trial that's cut off by --limit stops the rehearsal" {
  with_programs(lingering_client("unknown"), plain_server(key: "1"), () => {
    ran = run_command("{programs} --limit 700ms")
    expect ran.exit_code == 2
    expect ran.stdout == """
      ????  clean              1 charge, shows unknown; client cut off
          ! The client was cut off, so what it would have done next wasn't seen.
          c1   client -> server: pay 1
               CHARGE: 1
          s1   server -> client: ok 1
               SCREEN unknown
               the client is stopped, as its time is up
               the server's input is closed
               the server exits

      The client was cut off in 1 trial. If it had more to do, raise --patience or --limit.
      1 trial: 0 passed, 0 failed, 1 inconclusive

      """
  })
}
