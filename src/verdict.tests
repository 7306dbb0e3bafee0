const charge: Event = :charge([])
const paid: Event = :screen(:paid, [])
const failed: Event = :screen(:failed, [])
const unknown: Event = :screen(:unknown, [])

test "the truth is no offense" {
  expect not find_offenses([charge, paid]).any()
  expect not find_offenses([failed]).any()
  expect not find_offenses([unknown, charge, paid, paid]).any()
  expect not find_offenses([]).any()
}

test "two charges are an offense, whatever is shown" {
  expect find_offenses([charge, each(paid, failed, unknown), charge]).double_charge
  expect find_offenses([:charge("id=1".bytes), :charge("id=2".bytes)]).double_charge
}

test "a success with no charge can't be taken back" {
  expect find_offenses([paid]).false_success
  expect find_offenses([paid, each(failed, unknown)]).false_success
}

test "a charge may be reported after the success" { expect not find_offenses([paid, charge]).any() }

test "a failure is a lie if there's a charge, even a late one" {
  expect find_offenses([charge, failed]).false_failure
  expect find_offenses([failed, charge]).false_failure
  expect find_offenses([failed, unknown, charge, paid]).false_failure
}

test "not knowing is never a lie" {
  expect not find_offenses([unknown]).any()
  expect not find_offenses([unknown, charge]).any()
  expect not find_offenses([failed, unknown, charge]).any()
}
