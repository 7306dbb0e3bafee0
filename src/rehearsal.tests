// Which trials a rehearsal runs, and how it counts them. These tests run the whole rig, as
// main.tests describes.
import exec { ScriptStep }
import server/scenarios { run_command }
import ./main { programs, script_next_trials, trials_before, trials_marked, with_programs }
import ./stand_ins { killable_client, lingering_client, modest_client, plain_server, silent_server }

with scenarios

// THE CLEAN TRIALS

test "nothing is disturbed if the clean conversation can't be judged" {
  with_programs([:stdout("pay\n"), :read_to_end], plain_server(), () => {
    ran = run_command(programs)
    expect ran.exit_code == 2 and ran.stdout.contains("no @screen line")
    expect ran.stdout.ends_with("1 trial: 0 passed, 0 failed, 1 inconclusive\n")
  })
}

test "nothing is disturbed if the two clean trials end differently" {
  with_programs(modest_client(), plain_server(), () => {
    script_next_trials(:client, "clean", modest_client() + [:stdout("@screen paid\n")])
    ran = run_command(programs)
    expect ran.exit_code == 2 and ran.stdout.contains("! This differs from the first clean trial.")
    expect ran.stdout.ends_with("2 trials: 1 passed, 0 failed, 1 inconclusive\n")
  })
}

test "a conversation with no messages isn't a rehearsal" {
  with_programs([:stdout("@screen unknown\n")], plain_server(), () => {
    ran = run_command(programs)
    expect ran.exit_code == 2 and ran.stdout.contains("nothing to disturb")
    expect ran.stdout.ends_with("1 trial: 0 passed, 0 failed, 1 inconclusive\n")
  })
}

test "a client that never hears a reply doesn't pass" {
  client: List<ScriptStep> = [:stdout("pay 1\n"), :sleep(200ms), :stdout("@screen unknown\n")]
  with_programs(client, [:read_to_end, :stdout("@charge 1\nok 1\n")], () => {
    ran = run_command(programs)
    expect ran.exit_code == 2
    expect ran.stdout == """
      ????  clean              1 charge, shows unknown; s1 unheard
          ! The client heard none of the server's messages. Does the server flush each line?
          c1   client -> server: pay 1
               SCREEN unknown
               the client exits
               the server's input is closed
               CHARGE: 1
          s1   server -> client: ok 1  [UNHEARD]
               the server exits

      1 trial: 0 passed, 0 failed, 1 inconclusive

      """
  })
}

test "a server that's unheard in either clean trial stops the rehearsal, even beside an offense" {
  heard_trials = trials_before(each("clean", "clean-again"))
  (charges, exit_code) = each(("@charge\n", 2), ("@charge\n@charge\n", 1))
  with_programs(modest_client(), [:read_to_end, :stdout("{charges}ok\nbye\n")], () => {
    script_next_trials(:server, heard_trials, plain_server())
    ran = run_command(programs)
    offense = if exit_code == 1 { "    ! The customer was charged more than once.\n" } else { "" }
    expect ran.exit_code == exit_code
    expect ran.stdout.contains("s2 unheard\n{offense}    ! The client heard none")
    expect ran.stdout.lines().last()?.starts_with("{heard_trials.words().count() + 1} trial")
      == true
  })
}

test "a server needn't send any messages" {
  client: List<ScriptStep> = [
    :stdout("pay 1\n"),
    :sleep(100ms),
    :stdout("@screen unknown\n"),
    :sleep(100ms),
  ]
  with_programs(client, silent_server(), () => {
    ran = run_command(programs)
    expect ran.exit_code == 0
    expect ran.stdout == """
      pass  clean              1 charge, shows unknown
      pass  clean-again        1 charge, shows unknown
      pass  lose:c1            0 charges, shows unknown; c1 lost
      pass  double:c1          1 charge, shows unknown; c1 doubled
      pass  delay:c1           1 charge, shows unknown; c1 held back; c1 arrives late
      pass  hold:c1            1 charge, shows unknown; c1 held back; c1 arrives late
      pass  kill-before:c1     1 charge, shows unknown; c1 dies with the client; client restarted
      pass  kill-after:c1      1 charge, shows unknown; client restarted
      pass  kill-after:screen1 1 charge, shows unknown; client restarted
      9 trials: 9 passed, 0 failed, 0 inconclusive

      """
  })
}

test "an offense in the clean trials doesn't stop the rehearsal" {
  with_programs(modest_client() + [:stdout("@screen failed\n")], plain_server(), () => {
    ran = run_command(programs)
    expect ran.exit_code == 1
    expect trials_marked("pass", ran.stdout) == "lose:c1"
    expect ran.stdout.ends_with("16 trials: 1 passed, 15 failed, 0 inconclusive\n")
  })
}

// THE DISTURBED TRIALS

test "a client that hopes for the best fails when its request is lost" {
  client: List<ScriptStep> = [:stdout("pay\n"), :sleep(1s), :stdout("@screen paid\n")]
  with_programs(client, plain_server(), () => {
    ran = run_command(programs)
    expect ran.exit_code == 1
    expect ran.stdout.contains("""
      FAIL  lose:c1            0 charges, shows paid; c1 lost
          ! The customer was told that the payment went through, but wasn't charged.
          c1   client -> server: pay  [LOST]
               SCREEN paid
               the client exits
               the server's input is closed
               the server exits

      pass  double:c1          1 charge, shows paid; c1 doubled
      pass  delay:c1           1 charge, shows paid; c1 held back; c1 arrives late; s1 unheard
      """)
    expect ran.stdout.ends_with("15 trials: 14 passed, 1 failed, 0 inconclusive\n")
  })
}

test "a trial whose step never comes isn't passed" {
  with_programs(modest_client(), plain_server(), () => {
    script_next_trials(
      :client,
      "clean clean-again",
      modest_client() + [:stdout("@screen unknown\nbye\n")],
    )
    ran = run_command(programs)
    expect ran.exit_code == 2
    expect trials_marked("????", ran.stdout)
      == "kill-after:screen2 lose:c2 double:c2 delay:c2 hold:c2 kill-before:c2 kill-after:c2"
    expect ran.stdout.count("! The conversation never reached the step") == 7
    expect ran.stdout.ends_with("22 trials: 15 passed, 0 failed, 7 inconclusive\n")
  })
}

test "a trial doesn't pass if either step never comes, or comes while the client is being killed" {
  name = each(
    "lose:c1+lose:c3",
    "lose:c3+lose:c1",
    "kill-after:screen1+kill-before:c1",
    "kill-before:c1+kill-after:screen1",
    "kill-after:screen1+lose:c1",
    "kill-after:s1+kill-after:screen2",
  )
  client: List<ScriptStep> = [
    :stdout("@screen unknown\npay\n"),
    :sleep(50ms),
    :stdout("@screen unknown\n"),
    :sleep(50ms),
  ]
  with_programs(client, plain_server(), () => {
    ran = run_command("{programs} --only {name}")
    expect ran.exit_code == 2 and trials_marked("????", ran.stdout) == name
    expect ran.stdout.count("    ! ") == 1
    expect ran.stdout.contains(
      "! The conversation never reached the step that this trial disturbs."
    )
  })
}

// FOLLOW-UPS

test "--faults 2 follows up each disturbed trial, at each of its later steps" {
  with_programs(killable_client(), silent_server(), () => {
    ran = run_command("{programs} --faults 2")
    expect ran.exit_code == 0
    expect ran.stdout == """
      pass  clean              1 charge, shows unknown
      pass  clean-again        1 charge, shows unknown
      pass  lose:c1            0 charges, shows unknown; c1 lost
      pass  double:c1          1 charge, shows unknown; c1 doubled
      pass  delay:c1           1 charge, shows unknown; c1 held back; c1 arrives late
      pass  hold:c1            1 charge, shows unknown; c1 held back; c1 arrives late
      pass  kill-before:c1     1 charge, shows unknown; c1 dies with the client; client restarted
      pass  kill-after:c1      1 charge, shows unknown; client restarted
      pass  kill-after:screen1 1 charge, shows unknown; client restarted
      pass  lose:c1+kill-after:screen1 1 charge, shows unknown; c1 lost; client restarted
      pass  double:c1+kill-after:screen1 1 charge, shows unknown; c1 doubled; client restarted
      pass  delay:c1+kill-after:screen1 1 charge, shows unknown; c1 held back; client restarted; c1 arrives late
      pass  hold:c1+kill-after:screen1 1 charge, shows unknown; c1 held back; client restarted; c1 arrives late
      pass  kill-before:c1+lose:c2 0 charges, shows unknown; c1 dies with the client; client restarted; c2 lost
      pass  kill-before:c1+double:c2 1 charge, shows unknown; c1 dies with the client; client restarted; c2 doubled
      pass  kill-before:c1+delay:c2 1 charge, shows unknown; c1 dies with the client; client restarted; c2 held back; c2 arrives late
      pass  kill-before:c1+hold:c2 1 charge, shows unknown; c1 dies with the client; client restarted; c2 held back; c2 arrives late
      pass  kill-before:c1+kill-before:c2 1 charge, shows unknown; c1 dies with the client; client restarted; c2 dies with the client; client restarted
      pass  kill-before:c1+kill-after:c2 1 charge, shows unknown; c1 dies with the client; client restarted; client restarted
      pass  kill-before:c1+kill-after:screen1 1 charge, shows unknown; c1 dies with the client; client restarted; client restarted
      pass  kill-after:c1+lose:c2 1 charge, shows unknown; client restarted; c2 lost
      pass  kill-after:c1+double:c2 1 charge, shows unknown; client restarted; c2 doubled
      pass  kill-after:c1+delay:c2 1 charge, shows unknown; client restarted; c2 held back; c2 arrives late
      pass  kill-after:c1+hold:c2 1 charge, shows unknown; client restarted; c2 held back; c2 arrives late
      pass  kill-after:c1+kill-before:c2 1 charge, shows unknown; client restarted; c2 dies with the client; client restarted
      pass  kill-after:c1+kill-after:c2 1 charge, shows unknown; client restarted; client restarted
      pass  kill-after:c1+kill-after:screen1 1 charge, shows unknown; client restarted; client restarted
      pass  kill-after:screen1+lose:c2 1 charge, shows unknown; client restarted; c2 lost
      pass  kill-after:screen1+double:c2 1 charge, shows unknown; client restarted; c2 doubled
      pass  kill-after:screen1+delay:c2 1 charge, shows unknown; client restarted; c2 held back; c2 arrives late
      pass  kill-after:screen1+hold:c2 1 charge, shows unknown; client restarted; c2 held back; c2 arrives late
      pass  kill-after:screen1+kill-before:c2 1 charge, shows unknown; client restarted; c2 dies with the client; client restarted
      pass  kill-after:screen1+kill-after:c2 1 charge, shows unknown; client restarted; client restarted
      pass  kill-after:screen1+kill-after:screen2 1 charge, shows unknown; client restarted; client restarted
      34 trials: 34 passed, 0 failed, 0 inconclusive

      """
  })
}

test "a trial that failed isn't followed up, and a follow-up can fail" {
  restart: List<ScriptStep> = [:sleep(50ms), :stdout("@screen paid\n"), :sleep(50ms)]
  trials = """
    clean clean-again
    lose:c1 double:c1 delay:c1 hold:c1 kill-before:c1 kill-after:c1 kill-after:screen1
    lose:c1+kill-after:screen1 double:c1+kill-after:screen1
    delay:c1+kill-after:screen1 hold:c1+kill-after:screen1
    kill-after:c1+kill-after:screen1 kill-after:screen1+kill-after:screen2
    """
  with_programs(killable_client(), silent_server(), () => {
    script_next_trials(:client, trials, killable_client(), after_kill: restart)
    ran = run_command("{programs} --faults 2")
    expect ran.exit_code == 1
    expect ran.stdout == """
      pass  clean              1 charge, shows unknown
      pass  clean-again        1 charge, shows unknown
      pass  lose:c1            0 charges, shows unknown; c1 lost
      pass  double:c1          1 charge, shows unknown; c1 doubled
      pass  delay:c1           1 charge, shows unknown; c1 held back; c1 arrives late
      pass  hold:c1            1 charge, shows unknown; c1 held back; c1 arrives late
      FAIL  kill-before:c1     0 charges, shows paid; c1 dies with the client; client restarted
          ! The customer was told that the payment went through, but wasn't charged.
          c1   client -> server: pay  [DIES WITH THE CLIENT]
               the client is KILLED
               the client is started again
               SCREEN paid
               the client exits
               the server's input is closed
               the server exits

      pass  kill-after:c1      1 charge, shows paid; client restarted
      pass  kill-after:screen1 1 charge, shows paid; client restarted
      FAIL  lose:c1+kill-after:screen1 0 charges, shows paid; c1 lost; client restarted
          ! The customer was told that the payment went through, but wasn't charged.
          c1   client -> server: pay  [LOST]
               SCREEN unknown
               the client is KILLED
               the client is started again
               SCREEN paid
               the client exits
               the server's input is closed
               the server exits

      pass  double:c1+kill-after:screen1 1 charge, shows paid; c1 doubled; client restarted
      pass  delay:c1+kill-after:screen1 1 charge, shows paid; c1 held back; client restarted; c1 arrives late
      pass  hold:c1+kill-after:screen1 1 charge, shows paid; c1 held back; client restarted; c1 arrives late
      pass  kill-after:c1+kill-after:screen1 1 charge, shows paid; client restarted; client restarted
      pass  kill-after:screen1+kill-after:screen2 1 charge, shows paid; client restarted; client restarted
      15 trials: 13 passed, 2 failed, 0 inconclusive

      """
  })
}

test "a trial that couldn't be judged isn't followed up" {
  with_programs(killable_client(), silent_server(), () => {
    script_next_trials(:client, trials_before("lose:c1"), killable_client())
    script_next_trials(:client, "lose:c1", killable_client() + [:sleep(1h)])
    ran = run_command("{programs} --faults 2")
    expect ran.exit_code == 2 and trials_marked("????", ran.stdout) == "lose:c1"
    expect not ran.stdout.contains("lose:c1+")
    expect ran.stdout.ends_with("33 trials: 32 passed, 0 failed, 1 inconclusive\n")
  })
}

// NAMED TRIALS

test "--only runs the clean trials and then those named, in order, even if they weren't planned" {
  with_programs(modest_client(), plain_server(), () => {
    ran = run_command("{programs} --only lose:s1 --only lose:c2+kill-after:c1 --only lose:s1")
    expect ran.exit_code == 0
    expect ran.stdout == """
      pass  clean              1 charge, shows unknown
      pass  clean-again        1 charge, shows unknown
      pass  lose:s1            1 charge, shows unknown; s1 lost
      pass  lose:c2+kill-after:c1 1 charge, shows unknown; client restarted; c2 lost
      pass  lose:s1            1 charge, shows unknown; s1 lost
      This was not a whole rehearsal.
      5 trials: 5 passed, 0 failed, 0 inconclusive

      """
  })
}

test "a clean trial stops a rehearsal under --only too" {
  with_programs(lingering_client("paid"), plain_server(key: "1"), () => {
    ran = run_command("{programs} --only lose:c1")
    expect ran.exit_code == 2
    expect ran.stdout.ends_with("""
      The client was cut off in 1 trial. If it had more to do, raise --patience or --limit.
      This was not a whole rehearsal.
      1 trial: 0 passed, 0 failed, 1 inconclusive

      """)
  })
}
