# Reviews

## 2027-01-09, of 701de2d

Tried on a real disk: 1,500 generated quotes against a model, and quotes through links, pipes and an
8 GB file; 12,000 random live runs, with links, rewrites and the follower stopped; tens of thousands
of small sets of logs that were already there; 17 large shapes of run; and a command's arguments,
signals and limits. Quoting had no bug, nothing panicked, and no large run took a second.

### Bugs, worst first

Each starts in an empty folder. `logtree` is tmp/main, and these are used below:

    X='{step} exited with {code}'
    w() { for l in "$@"; do echo "${l#*:}" >> "${l%%:*}.log"; sleep .05; done; }

**1. A log that's announced on an unfinished line isn't followed, and `--idle` kills a healthy run.**

    logtree --idle 2s run.log -- sh -c 'exec > run.log; printf "logging to arm.log ... "
      for i in 1 2 3 4 5 6 7 8; do echo move $i; sleep .5; done > arm.log; echo ok'

It should show arm.log as it's written (rule 4) and exit with 0, as it does with `echo` for `printf`.
The run is never silent for more than 0.5 s. It showed nothing of arm.log for 2 s, then stopped the
command and exited with 3. The same idiom loses the cause, if the step adds to an old log:

    w arm:homing arm:PASSED
    logtree run.log -- sh -c 'exec > run.log; printf "logging to arm.log ... "
      echo "ERROR: stalled" >> arm.log; sleep .1; echo "not ok"; exit 1'

The cause should be `arm.log:3: ERROR: stalled`, as it is with `echo`. It was run.log:1, and arm.log
wasn't in the trace.

**2. Joined in mid-run, a hung helper is said to have passed, by an earlier step's report.**

    w 'run:logging to arm.log' 'arm:logging to power.log' 'power:power on' 'power:24 V, ok' \
      'arm:power exited with 0' arm:PASSED 'run:logging to cam.log' 'cam:logging to power.log' \
      'power:power on' 'power:ERROR: short'
    logtree --idle 1s --exited "$X" run.log

It should stop at `power.log #2:4: ERROR: short`, as it does live or with an early `--since`. The
report is arm's, and was written before cam began (rules 2, 5 and 7). It showed both attempts as one,
under cam, printed `✔ power.log passed`, left that log out of the trace, and stopped at cam.log:1.

**3. Lines from before a step began are blamed under it, even live.**

    logtree run.log & sleep .3
    w 'run:logging to arm.log' 'arm:logging to power.log' 'power:power on' power:PASSED; sleep 1.5
    w 'power:power on' 'power:ERROR: during arm' power:FAILED arm:PASSED 'run:logging to cam.log' \
      'cam:logging to power.log' 'cam:ERROR: cannot start power' cam:FAILED run:FAILED

The cause should be `cam.log:2: ERROR: cannot start power`. power.log was last written while arm ran,
before cam.log was made, and arm passed (rules 2 and 7). The trace went from cam.log down to
`power.log (after its end):4: ERROR: during arm`, and gave that as the cause. The same happens to
lines that are added to an old power.log before any step has named it.

**4. With a command, an earlier run's error is blamed if the log is a link to another kind of name.**

    printf 'homing\nERROR: yesterday\nFAILED\n' > arm.txt; ln -s arm.txt arm.log; sleep .1
    logtree run.log -- sh -c 'echo logging to arm.log > run.log
      printf "homing\njoint 3 at 41\n" >> arm.log; exit 1'

README.md says that all that the logs held before is old, so only the two new lines should be shown,
as they are if arm.log is a plain file. It showed the old ones as this run's, with no caveat, and gave
`Likely cause: arm.log:2: ERROR: yesterday`.

**5. With `--exited`, `--idle` may never give up, and a circular mention can hide a log.**

    w 'run:logging to a.log' 'a:logging to b.log' 'b:logging to a.log' 'a:logging to b.log' \
      'b:a exited with 0' 'b:ERROR: stalled'
    logtree --idle 1s --exited "$X" run.log

It should show b.log (rule 4), and give up after 1 s at its error. It said that b.log "only has the
lines of a later attempt", and was still waiting after 30 s. A command with such logs isn't stopped
either. After `w run:FAILED` it ends, but b.log is never shown, and the cause is run.log's `FAILED`.
It also waits on, with the same options, for these logs that have no circle:

    w 'run:logging to b.log' 'a:logging to b.log' 'b:logging to z.log' 'z:logging to none.log' \
      'z:logging to none.log' 'b:logging to z.log' 'run:b exited with 1' 'b:see z.log' \
      'run:logging to a.log'

**6. An end line isn't seen unless a space follows its timestamp or decoration.**

    w 'run:unit 7' 'run:[08:00:00]FAILED'; logtree run.log

It should exit with 1, since README.md allows "any timestamp or decoration" before the marker. It
waited until it was stopped. `08:00:00|FAILED`, `[FAILED]` and `***FAILED***` aren't seen either,
though `[ FAILED ]` and `*** FAILED ***` are.

### For the owner to decide

Each of these was seen. All but the last follow from README.md or NOTES.md, but could hurt a user.
- **A failed run can exit with 0,** without a command. A top log's summary `PASSED: 1, FAILED: 1` does
  that. So does a unit that crashes, if the next unit adds to its top log and passes.
- **A failure that repeats exactly can lose its cause.** If a step writes the same bytes as in the
  last run, and the rig reads that log at once, the trace says "never written: arm.log".
- **A retry that passed under a new name doesn't clear the first attempt.** If arm1.log fails,
  arm2.log passes and cam.log then fails the run, arm1.log is blamed. README.md advises new names.
- **A quote may not be what the error saw, and has no caveat.** It showed the last unit's csv, and a
  line that the rig had rewritten since the error.
- **A finished run can blame the last unit's error,** if its top log was emptied in place and a step
  never started.
- **`joint 0 failed to home` isn't an error line,** as `0 failed` isn't. The cause was then the bare
  `FAILED` seven lines on, and the excerpt left the real line out.
