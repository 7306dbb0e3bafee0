import ./planning { plan }
import ./record { message }

test "a trial's name is read back as its faults, unless two are at one step" {
  faults =
    plan([message(:client, 1), message(:client, 10), message(:server, 1), :screen(:paid, [])])
  for first_at, first in faults {
    expect parse_trial_name(trial_name([first])) == [first]
    for second_at, second in faults {
      parsed = parse_trial_name(trial_name([first, second]))

      // The plan has six faults in a row for each message.
      if first_at / 6 == second_at / 6 {
        expect parsed is none
      } else {
        expect parsed == [first, second]
      }
    }
  }
}
