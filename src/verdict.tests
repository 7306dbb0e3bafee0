import ./record { Fate }

const charge: Event = :charge([])
const paid: Event = :screen(:paid, [])
const failed: Event = :screen(:failed, [])
const unknown: Event = :screen(:unknown, [])

test "the truth is no offense" {
  expect not find_offenses([charge, paid]).any()
  expect not find_offenses([failed]).any()
  expect not find_offenses([unknown, charge, paid, paid]).any()
  expect not find_offenses([]).any()
}

test "two charges are an offense, whatever is shown" {
  expect find_offenses([charge, each(paid, failed, unknown), charge]).double_charge
  expect find_offenses([:charge("id=1".bytes), :charge("id=2".bytes)]).double_charge
}

test "a success with no charge can't be taken back" {
  expect find_offenses([paid]).false_success
  expect find_offenses([paid, each(failed, unknown)]).false_success
}

test "a charge may be reported after the success" { expect not find_offenses([paid, charge]).any() }

test "a failure is a lie if there's a charge, even a late one" {
  expect find_offenses([charge, failed]).false_failure
  expect find_offenses([failed, charge]).false_failure
  expect find_offenses([failed, unknown, charge, paid]).false_failure
}

test "not knowing is never a lie" {
  expect not find_offenses([unknown]).any()
  expect not find_offenses([unknown, charge]).any()
  expect not find_offenses([failed, unknown, charge]).any()
}

const ending: List<Event> = [:server_input_closed, :exited(:server, :code(0))]

test "a trial passes only if it can be judged" {
  expect judge([unknown] + ending, []).grade() == :passed
  expect judge([charge] + ending, []).doubts == [:nothing_shown]
  expect judge([unknown, :unreadable(:server, [])] + ending, []).doubts == [:unreadable_report]
  expect judge([unknown] + ending, [:message(:lose, :client, 1)]).doubts == [:fault_missed]
}

test "a server has to run until its input ends, and then exit with 0" {
  broken: List<Event> = each(
    [:exited(:server, :code(0))],
    [:server_input_closed, :exited(:server, :code(1))],
    [:server_input_closed, :exited(:server, :signal(11))],
    [:server_input_closed, :stopped(:server, :out_of_time)],
  )
  expect judge([unknown] + broken, []).doubts == [:server_broke]
  expect judge([unknown] + broken, []).grade() == :inconclusive
  expect judge([charge, charge] + broken, []).grade() == :failed
  expect judge([paid] + broken, []).grade() == :failed
}

test "a clean trial needs a message, and has to end as the first one did" {
  request: Event = :message(record.Message { from: :client, number: 1, text: [] }, :delivered)
  first = [request, charge, paid] + ending
  expect judge_clean(first, none).grade() == :passed
  expect judge_clean([unknown, request] + first, first).grade() == :passed
  expect judge_clean([charge, paid] + ending, none).doubts == [:no_messages]
  expect judge_clean([request, paid] + ending, first).doubts == [:not_repeatable]
  expect judge_clean([request, charge, unknown] + ending, first).doubts == [:not_repeatable]
}

test "a trial with two faults passes only if both came up" {
  (first, second) = (each(Fate.all), each(Fate.all))
  events: List<Event> = [
    :message(Message { from: :client, number: 1, text: [] }, first),
    :message(Message { from: :server, number: 1, text: [] }, second),
    unknown,
  ]
  judged = judge(events + ending, [:message(:double, :client, 1), :message(:lose, :server, 1)])
  if first is :doubled | :unheard and second is :lost | :unheard {
    expect judged.grade() == :passed
  } else {
    expect judged.doubts == [:fault_missed]
  }
}
