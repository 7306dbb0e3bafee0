test "the lines are the same however the bytes are split up, and keep any carriage return" {
  stream = "pay\r\n\nok\nby".bytes
  first = each(0..=stream.size)
  second = each(first..=stream.size)
  var cutter = LineCutter.new()
  lines =
    [stream[..first], stream[first..second], stream[second..]].flat_map(bytes => cutter.add(bytes))
  expect lines.map(line => line.utf8_lossy()) == ["pay\r", "", "ok"]
  expect cutter.unfinished_line()?.utf8_lossy() == "by"
}

test "nothing is unfinished after a line feed" {
  var cutter = LineCutter.new()
  _ = cutter.add(each("", "pay\n"))
  expect cutter.unfinished_line() is none
}
