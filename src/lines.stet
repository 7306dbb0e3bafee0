// Cuts a stream of bytes into lines. Unlike std's reader, it keeps every byte but the line feed.

pub type LineCutter { unfinished: List<u8> = [] }

pub fn LineCutter.new() -> LineCutter { LineCutter {} }

// Returns the lines that these bytes finish.
pub fn LineCutter.add(edit self, bytes: [u8]) -> List<List<u8>> {
  var lines = List<List<u8>>(), rest = bytes
  while rest.cut('\n') is (ending, some(after)) {
    @unfinished.extend(ending)
    lines.push(replace(edit @unfinished, []))
    rest = after
  }

  @unfinished.extend(rest)
  lines
}

// Returns what has come since the last line feed, or none if nothing has.
pub fn LineCutter.unfinished_line(self) -> List<u8>? {
  if @unfinished.is_empty() { none } else { @unfinished }
}
