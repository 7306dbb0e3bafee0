import ./verdict { Offenses }

const no_offenses = Offenses { double_charge: false, false_success: false, false_failure: false }

test "a trial is accused of its own offense, and of no other" {
  (offenses, reason) = each(
    (Offenses { ..no_offenses, double_charge: true }, "was charged more than once"),
    (
      Offenses { ..no_offenses, false_success: true },
      "was told that the payment went through, but wasn't charged",
    ),
    (
      Offenses { ..no_offenses, false_failure: true },
      "was told that the payment failed, but was charged",
    ),
  )
  expect describe_trial("lose:c1", [], Verdict { offenses, doubts: [] }, false)
    == "FAIL  lose:c1            0 charges, shows nothing\n    ! The customer {reason}.\n\n"
}

test "a trial that can't be judged says why, and accuses nobody" {
  doubt = each(Doubt.all)
  expect describe_trial("lose:c1", [], Verdict { offenses: no_offenses, doubts: [doubt] }, false)
    == "????  lose:c1            0 charges, shows nothing\n    ! {explain_doubt(doubt)}\n\n"
}

test "nothing that a program prints can steer the terminal" {
  text: List<u8> = ['a', 0x1b, '\r', 0xff]
  event: Event = each(
    :message(Message { from: :client, number: 1, text }, :delivered),
    :screen(:paid, text),
    :charge(text),
    :unreadable(:client, text),
    :log(:server, text),
    :cut_short(:client, text),
  )
  expect transcript([event]).contains("a\u{fffd}\u{fffd}\u{fffd}")
}

test "a trial's row says whether its kill came too late" {
  exit: Event = :exited(:client, :code(0))
  first_start: List<Event> = each([:client_killed], [:client_killed, exit], [exit])
  remark = if first_start.has(exit) { "; kill came too late" } else { "" }
  expect summarize(first_start + [:client_restarted, exit])
    == "0 charges, shows nothing{remark}; client restarted"
}
