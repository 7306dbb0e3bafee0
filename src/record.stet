// What happens in a trial. A trial's record is a list of these events, in the order that the rig
// saw or caused them.

// `state_folder` is the name of the side's $STATE_DIR, which is directly in the trial's own folder.
pub table Side | letter: Str | state_folder: Str {
  client       | "c"         | "client"
  server       | "s"         | "server"
}

pub fn Side.peer(self) -> Side {
  if self is :client { :server } else { :client }
}

// What the client tells the customer about the payment.
pub type Outcome = paid | failed | unknown

// Each side's messages are numbered from 1. A message is known by its number and not by its text,
// since ids and times in the text differ from one trial to the next.
pub data Message { from: Side, number: Int, text: List<u8> }

// What became of a message, and how many copies of it the other side is given at that point.
pub table Fate     | copies: Int {
  delivered        | 1
  lost             | 0
  doubled          | 2
  held             | 0  // A later event has the same message, as released or unheard.
  released         | 1
  unheard          | 0  // The other side had already gone.
  died_with_client | 0
}

pub type Exit = code(Int) | signal(Int)

// Why the rig gave up waiting for a program.
pub type StopReason = silent | out_of_time

pub type Event =
  | message(Message, Fate)
  | screen(Outcome, words: List<u8>)
  | charge(words: List<u8>)
  | unreadable(Side, line: List<u8>)
  | log(Side, line: List<u8>)
  | cut_short(Side, start: List<u8>)  // The program died partway through a line.
  | client_killed
  | client_restarted
  | server_input_closed
  | stopped(Side, StopReason)
  | exited(Side, Exit)
  | abandoned  // The programs printed more than the rig may keep, so both are killed.
