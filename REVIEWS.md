# Reviews
Bugs 1 to 4 and gaps 1, 2, 6 and 9 have since been settled, by the ticket "Lost charges and screens,
late kills, and three faults with folders".

## 2027-01-08, of f2335aa
Tried on the built rig, as root, on an idle machine with four processors:
- **Kills:** bash, Python and C clients, alone, in a pipe, and under `timeout`, `setsid` and `nice`.
- **Programs:** README.md's examples, `--faults 2`, CR LF, lines that resemble reports, 70,000
  messages, a server with workers, a client that deletes or replaces its `$STATE_DIR`, and the rig
  inside its own client.
- **Saved folders:** odd names and paths, links, and deep, sparse and uncopyable contents.
- **The command:** extreme times, bad trial names, odd `$TMPDIR`s, `nohup` and a full output.

Nothing was tried as an ordinary user. No grade was wrong for its own record.

### Bug 1. On an idle machine, a Python client outruns its kill about one time in seven
This client saves its key just after sending it, so a kill in between makes it pay twice.

    import os, select
    path = os.environ["STATE_DIR"] + "/key"
    key = open(path).read() if os.path.exists(path) else str(os.getpid())
    print("@screen unknown Paying...", flush=True)
    print("pay", key, flush=True)
    with open(path, "w") as f: f.write(key)
    print("@screen paid" if select.select([0], [], [], 0.2)[0] else "@screen unknown", flush=True)

Save it as late.py, and run:

    tmp/main --client 'python3 late.py' --server examples/server.sh \
      $(for _ in $(seq 300); do echo --only kill-after:c1; done)

**Right:** at least 270 of the 300 fail with two charges. NOTES.md's rule 4 says that on an idle
machine the kill lands before the client's next act at least nine times in ten.

**Seen:** 262 failed, and 247 and 252 with Python's output unbuffered, which is 85% in all. The rest
read `pass  kill-after:c1      1 charge, shows paid; client restarted`, with no remark. Without
`--only`, **11 of 100 whole rehearsals exited with 0** (unbuffered, 3 of 60). The same mistake in bash
was caught in 289 of 300, and in C in 100 of 100, so slow/late-saver.sh doesn't show this.

### Bug 2. A large sparse file in the saved folder crashes the rig
    mkdir phone && truncate -s 32G phone/data.mdb
    tmp/main --client examples/careful-client.sh --server examples/server.sh --client-state phone

A database that reserves its size ahead leaves such a file. It takes no disk, and `cp -a` copies it at
once. The machine had 24 GB of memory.

**Right:** the rehearsal runs, or else the folder is refused. The ticket and README.md say that one
which can't be copied gets exit code 2, and the path at fault on standard error.

**Seen:** `stopped: Memory` and exit code 102, with no path. A 3 GB sparse file works, but takes 3 GB
of memory, and 3 GB of disk in each trial.

### For the owner to decide
README.md or NOTES.md names each of these gaps. Each was tried, and could hurt a user.

A bad client can pass:
1. **A client under `setsid -w` is never killed in time.** The bash client that saves its key late was
   caught in 0 of 100 runs of `kill-after:c1`, with no remark. NOTES.md says that it "dies a moment
   after the rest", but rule 4 has no such exception, and README.md doesn't warn of it.
2. **A charge is missed if the server exits ahead of its worker.** With the server
   `while read v k; do (sleep 0.02; echo @charge; echo ok) & done`, a client that takes silence for
   "failed" passes `hold:c1` with 0 charges. The worker is killed, and the report doesn't say so. With
   `; wait` added, that trial fails.
3. **A server that flushes only its greeting** let a client pass 21 of 21 without hearing a reply.
4. **"Failed" and then "unknown" passes with a charge,** and so does a "paid" that's shown before the
   request is even sent, if the client then retries until it's charged.

A good client can be turned away:

5. **With `--faults 2`, an honest client's exit code is left to chance.** One that prints
   `@screen unknown` just after its request got 0 in three rehearsals, and 2 in two, since a screen
   sometimes slips out during the first kill. The reason given is "The conversation never reached the
   step", even when the exchange below it shows that step.
6. **The copy makes every file new.** A client that trusts a receipt only if it's under ten minutes
   old took one from eight days ago for today's, and got `FAIL` in the clean trial.
7. **Absolute links are refused,** though the ticket says that a link keeps its target. That includes
   `localtime -> /usr/share/zoneinfo/UTC`, and a `current` that points into FOLDER itself. But in a
   folder named phone, `current -> ../phone/accounts/ann` is accepted, and dangles in every trial with
   no warning.
8. **A FOLDER or `$TMPDIR` that's a link from /tmp to somewhere else is refused,** with "access is
   denied". For FOLDER, the message tells the user to edit package.stet.

Also seen, and unlikely on a phone: a saved folder 1,500 levels deep took 30 s for each trial, while
one 600 deep took under 0.2 s.

## 2027-01-08, second review, of 066d4aa
The code is the same as above, so those bugs and gaps stand, and the numbers here go on from them.
Tried on the built rig, on an idle machine with four processors:
- **Kills:** Go and Java clients, Python and Java servers, a client that logs through standard error or
  a filter, a large saved folder, a half-read reply, `--limit` during a kill, and `nice` and `chrt`.
- **Programs:** odd exit codes, signals to their own group, a daemon that keeps forking, pipes held by
  an outside process, heartbeats, and what they inherit.
- **Files:** unreadable and read-only saved folders, a 4.6 GB file, and sockets, deep folders and links
  to the user's own folders that a client leaves behind.
- **The command:** a terminal with Ctrl-C, Ctrl-Z and `&`, closed streams, six rehearsals at once, and
  4,000 trials with 64 file descriptors.

Nothing was run as another user. For file permissions, root with no capabilities stood in for one.

### Bug 3. A client that's piped through `tee` is almost never killed in time
Like Bug 1's client, this one saves its key just after sending it, and so can pay twice.

    if [ -s "$STATE_DIR/key" ]; then read key < "$STATE_DIR/key"; else key=$$; fi
    echo "pay $key"
    echo $key > "$STATE_DIR/key"
    if read -t 0.2; then echo @screen paid; else echo @screen unknown; fi

Save it as late.sh, and run:

    tmp/main --client 'bash late.sh | tee -a client.log' --server examples/server.sh

**Right:** `kill-after:c1` fails with two charges at least nine times in ten, by NOTES.md's rule 4.
README.md says that a command is a line for the shell, and neither file makes an exception for a pipe.

**Seen:** **50 of 50 rehearsals exited with 0,** against 1 of 50 without the `tee`. Nothing in the report
says that the kill was late. With `--only kill-after:c1` given 300 times:

| The command | Caught, of 300 |
|-|-|
| `bash late.sh` | 299 |
| `bash late.sh \| tee -a client.log` | 12 |
| `bash late.sh \| cat` | 14 |
| `bash late.sh`, with the rig under `chrt -b 0` | 82 |

With a pause of 20 ms after the request, the piped client was caught in 100 of 100. But README.md only
advises a pause on a busy machine.

### Bug 4. A read-only folder that a program makes outlives its trial
    setpriv --bounding-set=-all tmp/main --server examples/server.sh --client \
      'mkdir -p $STATE_DIR/c; touch $STATE_DIR/c/f; chmod 555 $STATE_DIR/c; examples/careful-client.sh'

The `setpriv` makes root obey file permissions, so an ordinary user would leave it out. Go's module
cache is one folder of this kind.

**Right:** nothing is left in `$TMPDIR`. README.md says that no file outlives its trial, even if the rig
is interrupted, and NOTES.md says that SIGTERM removes the running trial's files.

**Seen:** all 15 trials left their folder, with c/f in it, and so did one that got SIGTERM. Each printed
`couldn't remove the scratch folder "…": access is denied`. The grades were right, and the exit code
was 0. With a `--client-state` that holds a file, that client leaves nothing. But folders are then
still left if the server does the same, or if the client makes `$STATE_DIR` itself read-only.

### For the owner to decide
9. **A client's last screen is lost if it goes through a logger that the client doesn't wait for.**
   NOTES.md says that what a program leaves behind exits with it. It's gap 2 on the client's side, and
   it hides a lie:

       exec > >(while read -r l; do echo "$(date +%T) $l" >> client.log; echo "$l"; done)
       echo "@screen unknown Paying..."
       echo "pay 1"
       if read -t 0.2; then echo "@screen paid"; else echo "@screen failed"; fi

   Run by bash against examples/server.sh, it passed every trial in 19 of 20 rehearsals, with
   `pass  lose:s1            1 charge, shows unknown; s1 lost`. The report doesn't say that a process
   was killed. Without the first line, 20 of 20 exited with 1. With plain `tee` as the logger,
   `lose:s1` failed as it should in 100 of 100.

Also seen, and minor: the programs don't inherit variables whose names begin with `STET_`. And after
Ctrl-Z and `fg`, a trial is graded as usual, though the pause held back a message that it doesn't name.
