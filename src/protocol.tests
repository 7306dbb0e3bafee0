test "a message keeps every byte" {
  line = each("pay 1", "", " @charge", "pay 1 \r", "screen paid")
  expect parse_line(each(Side.all), line) == :message(line.bytes)
  expect parse_line(:client, [0xff, 0]) == :message([0xff, 0])
}

test "@@ sends a message that begins with @" {
  expect parse_line(each(Side.all), "@@charge") == :message("@charge".bytes)
}

test "the server reports charges" {
  expect parse_line(:server, each("@charge", "@charge\r", "@charge ")) == :charge([])
  expect parse_line(:server, "@charge 500 to Ann") == :charge("500 to Ann".bytes)
}

test "the client reports screens" {
  expect parse_line(:client, "@screen paid\r") == :screen(:paid, [])
  expect parse_line(:client, "@screen  failed  No signal") == :screen(:failed, "No signal".bytes)
  expect parse_line(:client, "@screen unknown") == :screen(:unknown, [])
}

test "a misspelled report, or one from the wrong side, is unreadable" {
  expect parse_line(:server, each("@", "@charged", "@ charge", "@screen paid")) == :unreadable
  expect parse_line(:client, each("@screen", "@screen payed", "@screenpaid", "@charge"))
    == :unreadable
}
