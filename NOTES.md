# Notes

## Rules that must always hold
1. A trial fails if the customer is charged twice, or is shown a success and isn't charged.
2. A client that says it doesn't know yet is never accused of lying. Being cut off, or hearing nothing,
   never gets an honest client a `FAIL`.
3. Every message of the clean conversation is lost, doubled and held back in some trial, and the
   client is killed at every step, unless the report says "unheard" or "kill came too late". With
   `--faults 2` and no `--only`, exit code 0 means that every follow-up was run and passed too.
4. On an idle machine, a client that pauses 20 ms after a line is killed within that pause at least 99
   times in 100, however it's started, and in a second disturbance too. With no pause, the one promise
   is that slow/late-saver.sh's plain bash client is caught nine times in ten at its first kill.
5. A trial disturbs only what it says it does, and its record shows what became of every message. It
   passes only if that record shows each of its disturbances, or that disturbance's message unheard.
6. Nothing from one trial, neither a saved file nor a process, reaches the next.
7. A trial that couldn't be judged, as when the rig gave up waiting for the client, is never reported
   as passed, and its rehearsal never exits with 0.
8. However often the client is killed, each charge is counted exactly once.
9. A killed client gets no time for last words.
10. A restarted client finds its state just as it left it.
11. A charge or screen that a program's helper prints within half a second of that program's exit counts.
12. Clearing up a trial changes nothing outside it, even through a link.

## Other rules
These are the ones that neither SPEC.md nor README.md gives.

### Grades
- A later "paid" doesn't take back a false "failed". "Unknown" never takes back "paid", and doesn't
  excuse two charges.
- Screens are compared with the charges of the whole trial, so a "paid" that comes before its charge
  isn't a lie. Any two charges fail it, whatever ids they carry, and there are no refunds.
- A trial that has an offense fails, even if it also has a reason why it couldn't be judged, as when
  the server broke, the client was cut off or the trial was abandoned. The report gives every reason:
  the offenses first, and then any cut-off. It also counts the trials that had a cut-off.
- A trial is inconclusive if the client is cut off or shows no screen, a line that begins with `@` is
  unreadable, the server exits early, badly or not at all, the programs print too much, or a step to
  be disturbed never comes, or is a line from a client that's already being killed. The client's exit
  code is never judged.
- Nothing is disturbed if a clean trial is inconclusive in one of those ways, has no messages, or
  differs from the other in its number of charges or its last screen. The same goes if the server's
  messages are all unheard, even if its only one is a goodbye. An offense alone doesn't stop the
  rehearsal.

### Lines and messages
- Messages are relayed byte for byte, and a last line with no line break is given one. In the report,
  control characters and invalid UTF-8 are shown as U+FFFD.
- If a program is killed partway through a line, the line is shown as cut short, and is neither passed
  on nor held against it. But one that already reads as a screen or a charge counts as that. The same
  goes for a helper whose half second runs out, except that a line that hasn't grown since the program
  itself exited is taken as that program's last.
- "Delivered" means queued for the other side's input. The rig can't tell whether it was read.
- A message for a program that has gone is recorded as unheard. If it's the one that the trial
  disturbs, there's nothing left to disturb or kill, and the trial is judged as it went.
- An abandoned trial is still judged on every whole line that was read. A message that hadn't been
  passed on by then is recorded as unheard.

### Messages that are held back
- A doubled message overtakes a delayed one, and a late arrival doesn't. If the sender's next message
  is unheard, the delayed one is recorded as unheard right behind it.
- A late arrival doesn't break the silence that ends a hold. So a held message can arrive just after a
  delayed one, before the first has been answered.
- A delay that runs out while the client is being killed ends just after the restart. The silence that
  ends a hold is counted afresh from a restart.
- An exit that's followed by a restart frees no held message, even if the kill came too late.
- A delayed reply that's overtaken at a kill is let go at once. So in `delay:s1+kill-after:s2`, both
  replies go to the client that's about to be killed.

### Kills and exits
- A kill at a client's message or screen is sent as soon as the rig reads that line. One at a server's
  message comes after 100 ms, or at the client's next line if that's sooner.
- A client is being killed from its kill's step until its restart. If it gets a little further in that
  time, its later messages die with it, and its later screens count.
- The server's pipes stay open through a kill. What it sends in that time goes to the restarted client,
  and can be disturbed then.
- A kill takes all of the client's descendants. One that has left its process group, as under `setsid`,
  dies a moment after the rest, and may notice.
- A client that's killed or cut off while only its helpers are left is recorded as killed or cut off,
  with no exit and no "kill came too late".
- A program that dies of a signal which the rig didn't send has exited by itself, so its helpers get
  their half second.
- Each kill trial runs on one of the rig's processors, chosen at random, and its client's niceness is
  5 above the rig's, up to 19. If Linux refuses either, the rehearsal breaks off with exit code 2.

### The command line
- `--only` takes a name just as the report would spell it, so `lose:c01` is refused. Its two
  disturbances may be in either order, and a name that's given twice is run twice.
- With `--only`, the report says that the rehearsal wasn't whole even if a clean trial stopped it.
- The warning about a pipe or `setsid` goes by the `--client` line's text alone, so one in quotes or in
  a file's name counts. It's printed even if the client pauses, or `--only` names no kill.

### The saved folder
- The `--client-state` folder is read before any trial, so later changes to it reach no trial. Its own
  path may go through a link, but not one that leads out of `$TMPDIR` or `/tmp`.
- A folder with nothing in it and `--client-state ""` are both the same as leaving the option out. So
  an unset shell variable rehearses an empty phone, with no warning.
- Toward the limit on saved files, a sparse file counts at its full length, and a file with hard links
  counts once for each name. In a container, the machine's memory is the container's limit if that's lower.
- The copy doesn't keep owners, access times, ACLs or extended attributes, and hard links become
  separate files. `$STATE_DIR` itself doesn't take the folder's permissions or modification time.
- If a later trial's copy fails, as on a disk that has filled up, the rehearsal breaks off with exit
  code 2.
- A saved link is refused as leading out of the trial if, followed through the copy's other links, it
  comes to an absolute target other than `/dev/null`, or climbs two levels above `$STATE_DIR`. That
  holds even if the client would only read it, or its target doesn't exist yet. One level above is the
  trial's own folder, so `../x` is kept, though it doesn't lead to what's beside the saved folder. So
  is any other link that dangles or loops.

### A trial's files
- Each program's `$TMPDIR` is its `$STATE_DIR`.
- A trial's files are removed whatever permissions either program has set, even on `$STATE_DIR` or on
  the trial's own folder above it. What a program has moved out of that folder is left as it is.
- SIGINT, SIGTERM and SIGHUP remove the running trial's processes and files. SIGKILL leaves its folder.
