# Notes

## Open questions about the spec
- **Is one heard message enough?** It is here, as only a clean trial with every message unheard is
  refused. So if a server flushes its greeting but not its replies, a client can still pass without
  hearing a reply.
- **May a goodbye be the server's only message?** Not here. If the client has gone by then, the record
  is the same as that of a server that doesn't flush, so the rehearsal stops.
- **Is a client honest if it's cut off before it can take back a false screen?** Not here. One that
  shows "failed" and is charged fails, even if it would have gone on to say "unknown".

## Rules that must always hold
1. If the customer is charged twice, the trial fails.
2. If the customer is shown a success and isn't charged, the trial fails.
3. A client that says it doesn't know yet is never accused of lying.
4. Every message of the clean conversation is lost, doubled and held back in some trial, and the
   client is killed at every step, unless the report says "unheard" or "kill came too late". On an
   idle machine, a kill at a client's line lands before its next act at least nine times in ten.
5. A trial disturbs only what it says it does, and its record shows what became of every message.
6. Nothing from one trial, neither a saved file nor a process, reaches the next.
7. A trial that couldn't be judged is never reported as passed.
8. A rehearsal never exits with 0 if the rig gave up waiting for the client in any trial.
9. Being cut off, or hearing nothing, never gets an honest client a `FAIL`.

## Other rules
- "Failed" with a charge fails the trial, even if the client later shows "paid", unless its last word
  is "unknown". "Unknown" never takes back "paid", and doesn't excuse two charges.
- Screens are compared with the charges of the whole trial, so a "paid" that comes before its charge
  isn't a lie.
- A trial is one payment, so any two charges fail it, whatever ids they carry. There are no refunds.
- "Paid" with no reported charge fails, even if the server broke or the trial was abandoned. The report
  gives both reasons.
- The server isn't told of a restart, and its pipes stay open.
- A trial that has an offense fails, even if it also has a reason why it couldn't be judged.
- A trial is inconclusive if the client is cut off or shows no screen, a line that begins with `@` is
  unreadable, the server exits early, badly or not at all, the programs print too much, or the step to
  be disturbed never comes.
- Nothing is disturbed if a clean trial is inconclusive in one of those ways, has no messages, has
  messages from the server that are all unheard, or differs from the other in its number of charges or
  its last screen. An offense alone doesn't stop the rehearsal.
- If both sides are silent for `--patience`, or at `--limit`, the client is cut off. What it has shown
  can still be an offense. The cut-off is the first reason after any offenses, and the report counts
  those trials. The client's exit code is never judged.
- A message for a program that has gone is recorded as unheard. If it's the one that the trial
  disturbs, there's nothing left to disturb or kill, and the trial is judged as it went.
- "Delivered" means queued for the other side's input. The rig can't tell whether it was read.
- A kill at a client's message or screen is sent as soon as the rig reads that line. If the client
  gets a little further, its later messages die with it, and its later screens count.
- Each kill trial runs on one of the rig's processors, chosen at random, and its client's niceness is
  5 above the rig's, up to 19. If Linux refuses either, the rehearsal breaks off with exit code 2.
- A kill at a server's message comes after 100 ms, or at the client's next line if that's sooner.
- A client that exits by itself before its kill arrives is started again all the same, and its line in
  the report says "kill came too late".
- What the server sends during a kill goes to the restarted client.
- A trial that's abandoned for printing too much is still judged on every whole line that was read.
  A message that hadn't been passed on by then is recorded as unheard.
- A kill takes all of the client's descendants. One that has left its process group, as under `setsid`,
  dies a moment after the rest, and may notice. When either program exits, so do those it left behind.
- Each program's `$TMPDIR` is its `$STATE_DIR`.
- Messages are relayed byte for byte, and a last line with no line break is given one. In the report,
  control characters and invalid UTF-8 are shown as U+FFFD.
- If a program is killed partway through a line, the line is shown as cut short, and is neither passed
  on nor held against it. But one that already reads as a screen or a charge counts as that.
- SIGINT, SIGTERM and SIGHUP remove the running trial's processes and files. SIGKILL leaves its folder.
