# Reviews

## 2027-01-09, of 701de2d

Tried on a real disk: 1,500 generated quotes against a model, and quotes through links, pipes and an
8 GB file; 12,000 random live runs, with links, rewrites and the follower stopped; tens of thousands
of small sets of logs that were already there; 17 large shapes of run; and a command's arguments,
signals and limits. Quoting had no bug, nothing panicked, and no large run took a second.

### Bugs, worst first

Each starts in an empty folder. `logtree` is tmp/main, and these are used below:

    X='{step} exited with {code}'
    w() { for l in "$@"; do echo "${l#*:}" >> "${l%%:*}.log"; sleep .05; done; }

**1. A log that's announced on an unfinished line isn't followed, and `--idle` kills a healthy run.**

    logtree --idle 2s run.log -- sh -c 'exec > run.log; printf "logging to arm.log ... "
      for i in 1 2 3 4 5 6 7 8; do echo move $i; sleep .5; done > arm.log; echo ok'

It should show arm.log as it's written (rule 4) and exit with 0, as it does with `echo` for `printf`.
The run is never silent for more than 0.5 s. It showed nothing of arm.log for 2 s, then stopped the
command and exited with 3. The same idiom loses the cause, if the step adds to an old log:

    w arm:homing arm:PASSED
    logtree run.log -- sh -c 'exec > run.log; printf "logging to arm.log ... "
      echo "ERROR: stalled" >> arm.log; sleep .1; echo "not ok"; exit 1'

The cause should be `arm.log:3: ERROR: stalled`, as it is with `echo`. It was run.log:1, and arm.log
wasn't in the trace.

**2. Joined in mid-run, a hung helper is said to have passed, by an earlier step's report.**

    w 'run:logging to arm.log' 'arm:logging to power.log' 'power:power on' 'power:24 V, ok' \
      'arm:power exited with 0' arm:PASSED 'run:logging to cam.log' 'cam:logging to power.log' \
      'power:power on' 'power:ERROR: short'
    logtree --idle 1s --exited "$X" run.log

It should stop at `power.log #2:4: ERROR: short`, as it does live or with an early `--since`. The
report is arm's, and was written before cam began (rules 2, 5 and 7). It showed both attempts as one,
under cam, printed `✔ power.log passed`, left that log out of the trace, and stopped at cam.log:1.

**3. Lines from before a step began are blamed under it, even live.**

    logtree run.log & sleep .3
    w 'run:logging to arm.log' 'arm:logging to power.log' 'power:power on' power:PASSED; sleep 1.5
    w 'power:power on' 'power:ERROR: during arm' power:FAILED arm:PASSED 'run:logging to cam.log' \
      'cam:logging to power.log' 'cam:ERROR: cannot start power' cam:FAILED run:FAILED

The cause should be `cam.log:2: ERROR: cannot start power`. power.log was last written while arm ran,
before cam.log was made, and arm passed (rules 2 and 7). The trace went from cam.log down to
`power.log (after its end):4: ERROR: during arm`, and gave that as the cause. The same happens to
lines that are added to an old power.log before any step has named it.

**4. With a command, an earlier run's error is blamed if the log is a link to another kind of name.**

    printf 'homing\nERROR: yesterday\nFAILED\n' > arm.txt; ln -s arm.txt arm.log; sleep .1
    logtree run.log -- sh -c 'echo logging to arm.log > run.log
      printf "homing\njoint 3 at 41\n" >> arm.log; exit 1'

README.md says that all that the logs held before is old, so only the two new lines should be shown,
as they are if arm.log is a plain file. It showed the old ones as this run's, with no caveat, and gave
`Likely cause: arm.log:2: ERROR: yesterday`.

**5. With `--exited`, `--idle` may never give up, and a circular mention can hide a log.**

    w 'run:logging to a.log' 'a:logging to b.log' 'b:logging to a.log' 'a:logging to b.log' \
      'b:a exited with 0' 'b:ERROR: stalled'
    logtree --idle 1s --exited "$X" run.log

It should show b.log (rule 4), and give up after 1 s at its error. It said that b.log "only has the
lines of a later attempt", and was still waiting after 30 s. A command with such logs isn't stopped
either. After `w run:FAILED` it ends, but b.log is never shown, and the cause is run.log's `FAILED`.
It also waits on, with the same options, for these logs that have no circle:

    w 'run:logging to b.log' 'a:logging to b.log' 'b:logging to z.log' 'z:logging to none.log' \
      'z:logging to none.log' 'b:logging to z.log' 'run:b exited with 1' 'b:see z.log' \
      'run:logging to a.log'

**6. An end line isn't seen unless a space follows its timestamp or decoration.**

    w 'run:unit 7' 'run:[08:00:00]FAILED'; logtree run.log

It should exit with 1, since README.md allows "any timestamp or decoration" before the marker. It
waited until it was stopped. `08:00:00|FAILED`, `[FAILED]` and `***FAILED***` aren't seen either,
though `[ FAILED ]` and `*** FAILED ***` are.

### For the owner to decide

Each of these was seen. All but the last follow from README.md or NOTES.md, but could hurt a user.
- **A failed run can exit with 0,** without a command. A top log's summary `PASSED: 1, FAILED: 1` does
  that. So does a unit that crashes, if the next unit adds to its top log and passes.
- **A failure that repeats exactly can lose its cause.** If a step writes the same bytes as in the
  last run, and the rig reads that log at once, the trace says "never written: arm.log".
- **A retry that passed under a new name doesn't clear the first attempt.** If arm1.log fails,
  arm2.log passes and cam.log then fails the run, arm1.log is blamed. README.md advises new names.
- **A quote may not be what the error saw, and has no caveat.** It showed the last unit's csv, and a
  line that the rig had rewritten since the error.
- **A finished run can blame the last unit's error,** if its top log was emptied in place and a step
  never started.
- **`joint 0 failed to home` isn't an error line,** as `0 failed` isn't. The cause was then the bare
  `FAILED` seven lines on, and the excerpt left the real line out.

## 2027-01-09, of c7eb09a

The code is that of the review above, so its findings stand, and aren't repeated. Tried on a real disk:
1,500 random runs over an earlier run's logs, with `--next`, `--since` or a command, against a model;
240 shapes of a long run that uses its paths again; odd names, colors, markers, times and options;
`set -x` and buffered rigs; archived logs; a link swapped in 600,000 times; the status line; and logtree
inside logtree. Nothing panicked or showed a file outside the allowed folders. The random runs all had
the right cause and exit, and no line of the earlier run.

### Bugs, worst first

Each starts in an empty folder, with `X` and `w` as above.

**1. With a command or `--next`, a step is blamed for a log that was finished before it began.**

    export -f w
    logtree run.log -- bash -c "w 'run:unit 7' 'power:ERROR: cold start' power:FAILED \
      'run:logging to cam.log' 'cam:logging to power.log' 'cam:ERROR: cannot start power' \
      cam:FAILED run:FAILED; exit 1"

The cause should be `cam.log:2: ERROR: cannot start power`, as it is with a plain `logtree run.log`, live
or afterward. All of power.log was written before cam.log was made, so NOTES.md calls it old (rule 7).
It showed power.log as cam's helper, with no caveat, and blamed `power.log:1: ERROR: cold start`.

**2. With `--exited`, a report that's printed twice, as under `set -x`, invents a retry and loses the
cause.**

    echo 'echo joint 1; echo ERROR: stalled; echo joint 2; echo parked; exit 4' > arm.sh
    logtree --exited "$X" run.log -- bash -xc 'exec > run.log 2>&1
      echo logging to arm.log; sh arm.sh > arm.log; echo "arm exited with $?"; exit 1'

The cause should be `arm.log:2: ERROR: stalled`, as it is without `-x`. arm ran once, and wrote nothing
between the two reports, so by NOTES.md the second is of the same attempt. Ten times in ten, it cut the
log into two attempts, left the error out of the trace, and blamed `arm.log #2:4: parked`. So does a
finished run whose summary repeats the report, though that's right live. A log with no line like its
first keeps its cause, but can get an empty first attempt, and all its lines as "#2".

**3. A log with a bracket in its path isn't followed.**

    w 'run:logging to test_move[90].log' 'test_move[90]:ERROR: stalled' 'test_move[90]:FAILED' run:FAILED
    logtree run.log

The cause should be the error in test_move[90].log, which is how pytest names a case. README.md says
that a mention is "any word that ends in `.log`", and only asks for quotes around spaces. It never
opened the log, gave no notice, and blamed `run.log:2: FAILED`. Quotes only help with `./` as well. In a
folder named `unit(7)`, `logging to $PWD/arm.log` gets "/arm.log is outside the allowed folders".

**4. A highlighted name isn't followed, if the rig runs in tmux, in screen or on Linux's console.**

    export TERM=tmux-256color
    w "run:logging to $(tput bold)arm.log$(tput sgr0)" 'arm:ERROR: stalled' arm:FAILED run:FAILED
    logtree run.log

The cause should be `arm.log:1: ERROR: stalled`, as it is with `TERM=xterm`, since colors are dropped.
On these terminals the reset is `\033[m\017`. It printed `logging to arm.log�`, never opened the log,
gave no notice, and blamed `run.log:2: FAILED`.

**5. A finished run is skipped, if a reference is repeated after its end line.**

    w 'run:logging to arm.log' 'arm:ERROR: stalled' arm:FAILED 'run:see arm.log' run:FAILED 'run:see arm.log'
    logtree --idle 1s run.log

It should exit with 1 at `arm.log:1: ERROR: stalled`, as it does live. By NOTES.md, it takes a repeated
first line or announcement to begin another run, and "see" makes a reference. It said "skipping the
earlier runs, up to line 3", waited for `--idle`, said "never written: arm.log", and exited with 3.

**6. A finished soak test of 400 KB takes two minutes to read.**

    for i in $(seq 5000); do echo 'logging to arm.log' >> run.log
      printf "homing\nlogging to move$i.log\n" >> arm.log
      printf 'moving\nPASSED\ncleaning up\n' > move$i.log; echo PASSED >> arm.log; done; w run:PASSED
    time logtree -q run.log

Without the `cleaning up` lines it takes 0.35 s. With them it took 114 s, and 5 s and 19 s for 1,000 and
2,000 cycles. Six of the 240 shapes took 12 s or more for 1,500 cycles, some with no cleaning up. In all
six, the cycles were added to one log and announced a helper, and there was no `--exited`.

**7. Smaller ones.**
- `--failed 'not ok '` is accepted, but `not ok arm` then doesn't end the step, though it begins that
  way. Nor does a marker with a tab in it match its line. The follower waits on.
- A log whose name isn't UTF-8, from `printf 'logging to caf\xe9.log\n'`, "doesn't exist yet" and is
  "never written", though it's there and has the cause.
- A log in a folder that's made after its announcement is sometimes seen after 200 ms, where NOTES.md
  says 5. That was 2 of 5,000, and none of 5,000 if the folder was there. Five of the random runs, all
  with such folders, lost lines. In the four that I read, a retry had overwritten an unread attempt.

### For the owner to decide

Each of these was seen. The first three follow from README.md or NOTES.md, but could hurt a user.
- **`--next` can pass a unit on the skipped run's verdict.** If the top log starts with `logging to
  joint1.log`, the same run's `logging to joint2.log` is "a line like its first". It showed the rest of
  that run and exited with 0, and the next run failed. README.md's limits don't name this. A run under
  way isn't skipped either while its top log is still empty, as when Python buffers it.
- **A step whose output is captured, and saved when it ends, loses its helpers.** After
  `out=$(./arm.sh); echo "$out" > arm.log`, elbow.log is older than arm.log. Looked at afterward, the
  trace says "never written: elbow.log", which had the cause. With a command it's found, so a cure for
  bug 1 could lose it there too.
- **An archived copy of a failed attempt is blamed, though the retry passed.** After `cp arm.log old/`
  and `saved as old/arm.log`, arm.log passes and cam.log fails the run. The cause was old/arm.log's
  error. With `mv`, that only happens if the run is looked at afterward.
- **Following a log can make the rig's own open of it fail.** logtree briefly takes a lease on it, and
  an open for writing with `O_NONBLOCK` then gets `EAGAIN`. That was 1 open in 33,000, with the log
  rewritten as fast as a loop could. Nothing tells the user of this.
