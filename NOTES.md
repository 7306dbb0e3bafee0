# Notes

## Rules that must always hold
1. If the customer is charged twice, the trial fails.
2. If the customer is shown a success and isn't charged, the trial fails.
3. A client that says it doesn't know yet is never accused of lying.
4. Every message of the clean conversation is lost, doubled and held back in some trial, and the
   client is killed at every step, unless the report says "unheard" or "kill came too late". On an
   idle machine, a client that pauses 20 ms after a line is killed within that pause at least 99 times
   in 100, however it's started, and in a second disturbance too. With no pause, the one promise is
   that slow/late-saver.sh's plain bash client is caught nine times in ten at its first kill.
5. A trial disturbs only what it says it does, and its record shows what became of every message.
6. Nothing from one trial, neither a saved file nor a process, reaches the next.
7. A trial that couldn't be judged is never reported as passed.
8. A rehearsal never exits with 0 if the rig gave up waiting for the client in any trial.
9. Being cut off, or hearing nothing, never gets an honest client a `FAIL`.
10. A trial with two disturbances passes only if its record shows both, or their messages unheard, and
    it disturbs nothing else.
11. With `--faults 2` and no `--only`, exit code 0 means that every follow-up was run and passed.
12. However often the client is killed, each charge is counted exactly once.
13. A restarted client finds its state just as it left it.
14. Without `--client-state`, the client first starts with an empty `$STATE_DIR`. The server always does.
15. A charge or screen that a program's helper prints within half a second of that program's exit counts.
16. A killed client gets no time for last words.
17. Clearing up a trial changes nothing outside it, even through a link.

## Other rules
- "Failed" with a charge fails the trial, even if the client later shows "paid", unless its last word
  is "unknown". "Unknown" never takes back "paid", and doesn't excuse two charges.
- Screens are compared with the charges of the whole trial, so a "paid" that comes before its charge
  isn't a lie.
- A trial is one payment, so any two charges fail it, whatever ids they carry. There are no refunds.
- "Paid" with no reported charge fails, even if the server broke or the trial was abandoned. The report
  gives both reasons.
- The server isn't told of a restart, and its pipes stay open.
- A trial that has an offense fails, even if it also has a reason why it couldn't be judged.
- A trial is inconclusive if the client is cut off or shows no screen, a line that begins with `@` is
  unreadable, the server exits early, badly or not at all, the programs print too much, or a step to
  be disturbed never comes, or is a line from a client that's already being killed.
- Nothing is disturbed if a clean trial is inconclusive in one of those ways, has no messages, has
  messages from the server that are all unheard, or differs from the other in its number of charges or
  its last screen. An offense alone doesn't stop the rehearsal.
- One heard message from the server is enough for a clean trial, even if it's only a greeting. A server
  whose only message is an unheard goodbye stops the rehearsal.
- If both sides are silent for `--patience`, or at `--limit`, the client is cut off. A false screen
  that stands at a cut-off is an offense. The cut-off is the first reason after any offenses, and the
  report counts those trials. The client's exit code is never judged.
- A message for a program that has gone is recorded as unheard. If it's the one that the trial
  disturbs, there's nothing left to disturb or kill, and the trial is judged as it went.
- "Delivered" means queued for the other side's input. The rig can't tell whether it was read.
- A kill at a client's message or screen is sent as soon as the rig reads that line. If the client
  gets a little further, its later messages die with it, and its later screens count.
- Each kill trial runs on one of the rig's processors, chosen at random, and its client's niceness is
  5 above the rig's, up to 19. If Linux refuses either, the rehearsal breaks off with exit code 2.
- The warning about a pipe or `setsid` goes by the `--client` line's text alone, so one in quotes or in
  a file's name counts. It's printed even if the client pauses, or `--only` names no kill.
- A kill at a server's message comes after 100 ms, or at the client's next line if that's sooner.
- A client that exits by itself before its kill arrives is started again all the same, and its line in
  the report says "kill came too late". One whose helpers are still running hasn't exited yet, so
  it's recorded as killed, or cut off, with no exit and no such remark.
- What the server sends during a kill goes to the restarted client, and can be disturbed then.
- A client is being killed from its kill's step until its restart. A delay that runs out in that time
  ends just after the restart. The silence that ends a hold is counted afresh from a restart.
- An exit that's followed by a restart frees no held message, even if the kill came too late.
- A doubled message overtakes a delayed one, and a late arrival doesn't. If the sender's next message
  is unheard, the delayed one is recorded as unheard right behind it.
- A late arrival doesn't break the silence that ends a hold. So a held message can arrive just after a
  delayed one, before the first has been answered.
- A delayed reply that's overtaken at a kill is let go at once. So in `delay:s1+kill-after:s2`, both
  replies go to the client that's about to be killed.
- `--only` takes a name just as the report would spell it, so `lose:c01` is refused. Its two
  disturbances may be in either order, and a name that's given twice is run twice.
- With `--only`, the report says that the rehearsal wasn't whole even if a clean trial stopped it.
- A trial that's abandoned for printing too much is still judged on every whole line that was read.
  A message that hadn't been passed on by then is recorded as unheard.
- A kill takes all of the client's descendants. One that has left its process group, as under `setsid`,
  dies a moment after the rest, and may notice.
- A program that dies of a signal which the rig didn't send has exited by itself, so its helpers get
  their half second.
- Each program's `$TMPDIR` is its `$STATE_DIR`.
- The `--client-state` folder is read once, before any trial, so later changes to it reach no trial.
  FOLDER's own path may go through a link, but not one that leads out of `$TMPDIR` or `/tmp`.
- A folder with nothing in it and `--client-state ""` are both the same as leaving the option out. So
  an unset shell variable rehearses an empty phone, with no warning.
- Toward the limit on saved files, a sparse file counts at its full length, and a file with hard links
  counts once for each name. In a container, the machine's memory is the container's limit if that's lower.
- If a later trial's copy fails, as on a disk that has filled up, the rehearsal breaks off with exit
  code 2.
- The copy doesn't keep owners, access times, ACLs or extended attributes, and hard links become
  separate files. `$STATE_DIR` itself doesn't take FOLDER's permissions or modification time.
- A saved link that leads out of the trial is refused, for rule 6, even if the client would only read
  it, or its target doesn't exist yet.
- A link leads out of the trial if, followed through the copy's other links, it comes to an absolute
  target other than `/dev/null`, or climbs two levels above `$STATE_DIR`. One level above is the
  trial's own folder, so `../x` is kept, though it doesn't lead to what's beside FOLDER. So is any
  other link that dangles or loops.
- Messages are relayed byte for byte, and a last line with no line break is given one. In the report,
  control characters and invalid UTF-8 are shown as U+FFFD.
- If a program is killed partway through a line, the line is shown as cut short, and is neither passed
  on nor held against it. But one that already reads as a screen or a charge counts as that. The same goes
  for a helper whose half second runs out. But a line that hasn't grown since the program itself exited
  is taken as that program's last.
- A trial's files are removed whatever permissions either program has set, even on `$STATE_DIR` or on
  the trial's own folder above it. What a program has moved out of that folder is left as it is.
- SIGINT, SIGTERM and SIGHUP remove the running trial's processes and files. SIGKILL leaves its folder.
