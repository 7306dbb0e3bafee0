// Events for tests that don't care about a message's text.
pub fn message(from: Side, number: Int, fate: Fate = :delivered) -> Event {
  :message(Message { from, number, text: [] }, fate)
}
