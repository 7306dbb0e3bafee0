// The lines that the client and the server print. One that begins with @ is for the rig, and any
// other is a message for the other side.
import ./record { Outcome, Side }

pub type Line =
  | message(List<u8>)
  | screen(Outcome, words: List<u8>)
  | charge(words: List<u8>)
  | unreadable

// A misspelled report is unreadable. If it were relayed instead, a charge could go uncounted.
pub fn parse_line(from: Side, line: [u8]) -> Line {
  // An ordinary message is passed on byte for byte.
  claim if line.is_empty() or line[0] != '@' { result is :message(text) and text == line }

  // A report is never passed on as a message, even if it's misspelled.
  claim if line.starts_with("@") and not line.starts_with("@@") { result is not :message(_) }

  // A charge or a success that's reported as README.md says is read as one, and none is made up.
  claim if result is :charge(_) {
    line.starts_with("@charge") and (line.get("@charge".size) else ' ').is_space()
  }

  claim if from is :server and (line == "@charge".bytes or line.starts_with("@charge ")) {
    result is :charge(_)
  }

  claim if from is :client and (line == "@screen paid".bytes or line.starts_with("@screen paid ")) {
    result is :screen(:paid, _)
  }

  claim if result is :screen(_, _) { line.starts_with("@screen") }

  // A client that says it doesn't know isn't heard to say anything else.
  claim if from is :client
      and (line == "@screen unknown".bytes or line.starts_with("@screen unknown ")) {
    result is :screen(:unknown, _)
  }

  // The client can't report a charge, and the server can't speak for the screen.
  claim if result is :charge(_) { from is :server }
  claim if result is :screen(_, _) { from is :client }

  report = line.strip_prefix("@") else return :message(copy line)
  if report.starts_with("@") { return :message(copy report) }
  (keyword, rest) = first_word(report)
  match from {
    :server if keyword == "charge".bytes => :charge(copy rest)
    :client if keyword == "screen".bytes => parse_screen(rest) else :unreadable
    else => :unreadable
  }
}

// Whether the start of a line already says what was shown or charged, so that only its words could
// be missing.
pub fn is_report(from: Side, start: [u8]) -> Bool {
  parse_line(from, start) is :screen(_, _) | :charge(_)
}

fn parse_screen(text: [u8]) -> Line? {
  (name, words) = first_word(text)
  :screen(try Outcome.from_name(try name.utf8()), copy words)
}

fn first_word(text: [u8]) -> ([u8], [u8]) {
  (word, rest) = text.trim_end().cut(' ')
  (word, (rest else []).trim_start())
}
