# Reviews

## 2027-01-08, of f2335aa
Tried on the built rig, as root, on an idle machine with four processors:
- **Kills:** bash, Python and C clients, alone, in a pipe, and under `timeout`, `setsid` and `nice`.
- **Programs:** README.md's examples, `--faults 2`, CR LF, lines that resemble reports, 70,000
  messages, a server with workers, a client that deletes or replaces its `$STATE_DIR`, and the rig
  inside its own client.
- **Saved folders:** odd names and paths, links, and deep, sparse and uncopyable contents.
- **The command:** extreme times, bad trial names, odd `$TMPDIR`s, `nohup` and a full output.

Nothing was tried as an ordinary user. No grade was wrong for its own record.

### Bug 1. On an idle machine, a Python client outruns its kill about one time in seven
This client saves its key just after sending it, so a kill in between makes it pay twice.

    import os, select
    path = os.environ["STATE_DIR"] + "/key"
    key = open(path).read() if os.path.exists(path) else str(os.getpid())
    print("@screen unknown Paying...", flush=True)
    print("pay", key, flush=True)
    with open(path, "w") as f: f.write(key)
    print("@screen paid" if select.select([0], [], [], 0.2)[0] else "@screen unknown", flush=True)

Save it as late.py, and run:

    tmp/main --client 'python3 late.py' --server examples/server.sh \
      $(for _ in $(seq 300); do echo --only kill-after:c1; done)

**Right:** at least 270 of the 300 fail with two charges. NOTES.md's rule 4 says that on an idle
machine the kill lands before the client's next act at least nine times in ten.

**Seen:** 262 failed, and 247 and 252 with Python's output unbuffered, which is 85% in all. The rest
read `pass  kill-after:c1      1 charge, shows paid; client restarted`, with no remark. Without
`--only`, **11 of 100 whole rehearsals exited with 0** (unbuffered, 3 of 60). The same mistake in bash
was caught in 289 of 300, and in C in 100 of 100, so slow/late-saver.sh doesn't show this.

### Bug 2. A large sparse file in the saved folder crashes the rig
    mkdir phone && truncate -s 32G phone/data.mdb
    tmp/main --client examples/careful-client.sh --server examples/server.sh --client-state phone

A database that reserves its size ahead leaves such a file. It takes no disk, and `cp -a` copies it at
once. The machine had 24 GB of memory.

**Right:** the rehearsal runs, or else the folder is refused. The ticket and README.md say that one
which can't be copied gets exit code 2, and the path at fault on standard error.

**Seen:** `stopped: Memory` and exit code 102, with no path. A 3 GB sparse file works, but takes 3 GB
of memory, and 3 GB of disk in each trial.

### For the owner to decide
README.md or NOTES.md names each of these gaps. Each was tried, and could hurt a user.

A bad client can pass:
1. **A client under `setsid -w` is never killed in time.** The bash client that saves its key late was
   caught in 0 of 100 runs of `kill-after:c1`, with no remark. NOTES.md says that it "dies a moment
   after the rest", but rule 4 has no such exception, and README.md doesn't warn of it.
2. **A charge is missed if the server exits ahead of its worker.** With the server
   `while read v k; do (sleep 0.02; echo @charge; echo ok) & done`, a client that takes silence for
   "failed" passes `hold:c1` with 0 charges. The worker is killed, and the report doesn't say so. With
   `; wait` added, that trial fails.
3. **A server that flushes only its greeting** let a client pass 21 of 21 without hearing a reply.
4. **"Failed" and then "unknown" passes with a charge,** and so does a "paid" that's shown before the
   request is even sent, if the client then retries until it's charged.

A good client can be turned away:

5. **With `--faults 2`, an honest client's exit code is left to chance.** One that prints
   `@screen unknown` just after its request got 0 in three rehearsals, and 2 in two, since a screen
   sometimes slips out during the first kill. The reason given is "The conversation never reached the
   step", even when the exchange below it shows that step.
6. **The copy makes every file new.** A client that trusts a receipt only if it's under ten minutes
   old took one from eight days ago for today's, and got `FAIL` in the clean trial.
7. **Absolute links are refused,** though the ticket says that a link keeps its target. That includes
   `localtime -> /usr/share/zoneinfo/UTC`, and a `current` that points into FOLDER itself. But in a
   folder named phone, `current -> ../phone/accounts/ann` is accepted, and dangles in every trial with
   no warning.
8. **A FOLDER or `$TMPDIR` that's a link from /tmp to somewhere else is refused,** with "access is
   denied". For FOLDER, the message tells the user to edit package.stet.

Also seen, and unlikely on a phone: a saved folder 1,500 levels deep took 30 s for each trial, while
one 600 deep took under 0.2 s.
