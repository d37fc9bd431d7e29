# Notes

## Rules that must always hold
README.md's limits say where logtree falls short of these.
1. Nothing outside the allowed folders is opened, whatever a log says and wherever a link leads.
2. What an earlier attempt or an earlier run wrote is never shown as a new attempt's. With `--next`,
   no line of the skipped run is shown, quoted or blamed.
3. A file is followed once, however many names it has and whoever mentions it.
4. A log that's mentioned is followed as soon as it has something new. Its lines are in order, and
   none is lost because its step is reported.
5. A failure is traced to the deepest step involved, and never to a step that passed. A step has
   passed if it was last reported with 0 and didn't write `FAILED`.
6. A finished branch holds no open files, however it ended, so a long run doesn't use them up.
7. A step is never shown with, or blamed for, lines that file times show to be another step's, or
   that were seen to be written before it began.
8. A later step that only refers to a log never takes it from the step that wrote it.
9. The next run in the same folder never changes the last run's trace, and nothing that it wrote is
   quoted. A top log that's seen to be emptied or replaced never gives the next run's verdict. But
   while a command runs, all that's in its top log is taken for its own.
10. logtree never exits with 0 unless its command did.
11. A quoted line is the file's line of that number.
12. A report never ends an attempt that's known to have begun after it.
13. A report that's only echoed or summarized changes neither the attempts nor the cause.

## Other rules
Mentions:
- A quoted text with an option, as in `"./flash.sh -o a.log"`, is read word by word. An option is a
  word that begins with `--`, or with `-` and an ASCII letter.
- One label is dropped, as in `--log=a.log`, `log:a.log`, `joint2_log:=a.log` and `J2_LOG=a.log`. It
  has letters, `-` and `_`. It may only have digits before `:=`, or before `=` if it starts with a
  capital and has only capitals, digits and underscores. So `run2_speed=3.log` and `./J2=3.log` stay
  whole.
- A pair of `[]` or `()` inside a path belongs to it, in a mention and in a report, as in
  `unit(7)/test_move[90].log`. It may hold anything but a space. Brackets around the name, at the start
  of its word or in a label don't, so `open(a.log)`, `[08:00:00]a.log` and `LOGS[0]=a.log` all name
  a.log, and `./[x]a.log` is whole. A pair is in a label if a label's `=` or `:` follows it, and no `/`
  comes before it.
- A reference's word has to come before the name. It's still an announcement if the name follows "to"
  or "into", if it's a retry, or if every step names the log that way.
- On an unfinished line, such as `logging to arm.log ... `, a name is followed once a space or `...`
  comes after it, and `arm.log...ok` names arm.log too. A name with nothing after it waits for the rest
  of its line. The line is shown once it's whole, and finishing it isn't a retry.

Allowed folders:
- They're resolved once, at the start. One that later becomes a link allows nothing more.
- Names outside them are looked at, to learn where a path leads, and `/` is held open to open paths
  from. To stop a command, /proc is listed for its processes. A hard link or a mount inside them
  counts as inside.
- The file that the account goes to is never followed. One that it reaches through `tee` can't be
  recognized, so keep that outside the allowed folders.
- Only regular files are read. At the start, each log that's already in them is opened to note where
  it ends, and nothing of it is shown.

Old and new contents:
- A step begins when it's announced, or when its log is first made or changed if that's earlier.
- Contents are old if an attempt has had them, or if they were last written before the announcing step
  began. For a step that's announced while logtree runs, so are those from before it came.
- Without a command, `--next` or `--since`, so are those from before that step's log was made.
- A log that's used again doesn't say when it first changed. Its step is taken to begin at its
  announcement only if the log is seen to be unchanged or empty then, or is last written later.
- Lines that are too old for a step are left to the step that had the log, if that's still watching
  it and the later one has ended. Otherwise nobody is shown what was added to a log by then.
- A top log that was emptied in place doesn't say when its run began. If logtree also starts after a
  step was announced, that step's log may be an earlier run's. While the run goes on, such a log waits
  until it changes, is open for writing, is retried, a step above it ends or logtree gives up, and is
  then shown with a caveat. With `--exited`, so it is once a later step announces a log that's reported
  in its branch. For a run that's over, the account says what time it assumed. `--next` or `--since`
  settles it.
- In doubt, lines go to the earlier attempt or are left out. That happens to the first lines of a
  retry that appends after a crash, and to a quick rewrite that starts with all of the old bytes.
- A file that's only touched has nothing new. One that's rewritten with the same bytes has, unless
  another program reads it before logtree looks. `touch -m` counts as such a rewrite.
- A retry has to empty, replace or append to its log. Writing over part of it, or filling it with a
  copy of the old contents, looks like a new attempt that wrote those lines.
- An earlier run's log looks new if it's touched or added to before logtree has noted its end.
- Lines that are overwritten before logtree looks are lost. It looks within some 5 ms of a change, or
  200 ms on a disk that gives no notice.
- Lines after an end line are shown as "(after its end)". If another end line follows, they count as
  an attempt, unless they only repeat a failure. From a line like the log's first, they count if they
  have any end line or error, or lead to a step that didn't pass. The top log's aren't shown.
- If a retry was added to a log before logtree had read the last attempt's end, it begins at a line
  like the log's first. Without one, it has all the unread lines. But a mention that only speaks of a
  retry gets none that may be older than it, unless they have an end line or an error.
- The top log has no retries. If it holds several runs, the last is followed. Another run has begun
  after an end line if its first line or a mention is repeated, apart from digits, or at an end line
  that differs or follows a new mention.

A path that several steps name, when logtree comes to it late:
- If a step had ended before a log that it names was last written, and a later step names that log and
  was running at that time, the log's last attempt is the later step's. A notice under the earlier step
  says so.
- If no later step fits, or file times can't tell, the first step to name the log keeps it. They can't
  tell if they're equal, if they were lost in a copy, if the first step has no end line and its parent
  was still running, or if a retry was added to its log.
- A step runs from when its log was made, if the disk says, until that log's last write. With no end
  line, it runs until its parent ends. A mention on a log's last line has that log's time, unless
  `...` and more come after it.
- Of several later steps that fit, the first gets the log. One that wrote nothing from then on comes
  after the others.
- Earlier attempts in the log go to the steps in the order that they name it, but not to a step that
  had ended before the log was made. A step that gets one has no notice.
- Lines that are added to an attempt with no end line make one attempt with it.
- A log's time dates only its last attempt. If a step's retry was added to the step's log, and
  announces a helper in the same words, it gets that helper's last attempt. If the retry emptied the
  step's log but added to the helper's, it's shown with the helper's earlier attempt, too.
- Last lines that follow an end line may only be cleaning up, unless they have an error or a new
  verdict, or begin as the log does. They go with the attempt before them if the earlier step passed
  and the later one ended as that attempt did. Otherwise they're all that the later step gets.

The next run:
- It has begun once a run has ended and its top log is emptied, is replaced or holds a further run.
  Until then, late lines count. What it overwrites before logtree has read it is lost, along with the
  logs that it names, which can happen if the output is read slowly.
- If the top log is emptied or replaced after a line of it was read, and its end line was never seen,
  the run has no verdict. logtree says so, and traces what it has.
- logtree stops as soon as the next run has begun. A step that's cut off has never finished.
- If both runs' writes come between two looks, a log's unread lines count only if they may be from
  before the restart, and the next run hasn't named that log. An empty log counts only if it's older
  than the restart and nobody has it open for writing, since it keeps its time while it's emptied.
- An end line that's emptied away before logtree looks is lost. One in a top log that was replaced is
  still read. A notice names any log that the next run got to first.
- Any byte of the top log counts as a line that was read, and a rewrite with the same bytes counts as
  emptying it. A top log that's only removed or renamed is still followed, until another takes its
  name.
- A log that's emptied with no announcement, and is still empty when the next run begins, keeps its
  place in the trace.

Skipping a run, with `--next`:
- The last run in the top log is skipped if it has any byte and no end line, and a notice says so.
- The next run begins when the top log is emptied or replaced, at a line like its first, or as a
  further run after an end line.
- Lines after the skipped run's end line may be its cleaning up. So a further run starts at the line
  that it repeats. If it repeats none, it's only shown once it has ended, from its first announcement.
  References don't count.
- Meanwhile the allowed folders are listed at each look, for a fifth of the time at most, to note where
  each log ends. That passes over links and other disks. A change to any log keeps `--idle` waiting.
- A log may change between the same two looks as the top log begins again. The next run gets all of it
  if it was made after the start. It gets an attempt that's seen to begin there, if the skipped run's
  end line had been seen, or the log's time is later than the start. The rest is left out. Unless the
  top log was replaced, its last write stands for the start.
- What's added to an old log before the next run announces it is left out, too.

Reports, with `--exited`:
- The pattern may be anywhere in the line. `{step}` is a log that the reporting log has announced, by
  its path as announced or its file name, with or without the suffix. Logs that await a report come
  first. If several still fit, or none, the line is ordinary.
- A report ends the attempt that was announced last. If it and an end line disagree, the step has
  failed. A failure counts even if its log was never written.
- A report that's printed again, as under `set -x` or in a summary, is an echo, and only shows as a
  line. It has to have the same status, with no announcement between, and other words than that
  attempt's first report, apart from digits and timestamps. It counts as a further report after all if
  it alone speaks of a retry, or the log was seen to change meanwhile.
- A step's word ends at a space, a quote, a bracket, `,`, `;`, `|` or the pattern's own text, and a
  sentence's end is dropped. A pair of brackets at its end belongs to it, so `arm[123]` isn't `arm`.
  A code isn't whole in `4x`, `1.5` or `0x1F`. Only the first match of the first pattern counts, even
  if it names no step.
- A reference doesn't let a report name a log. A report of the log's own step, or of one above it, is
  an ordinary line. So is a report after the top log's end line.
- An announcement that follows a report of a retry, with no report between, is of that same retry.
- A further report with no announcement gets what was written since the last, if that's seen to be an
  attempt or the result differs. Otherwise it gives the same attempt a new result.
- A report that speaks of a retry announces it, so a further one that doesn't is that retry's. If both
  do, the further one may be an echo. An echo's other names are still followed.
- A change that's first seen along with a further report came before it, unless it's dated later, the
  log is open for writing, or another attempt at it has been announced.
- After a report of 0, an attempt that nobody announces is only blamed if it writes `FAILED` or is
  reported as failed. After any other, a late `PASSED` doesn't clear the step.
- A log that's first written after its report is shown as a further attempt, with that status.
- If another step is already following a reported log, it stays there, and ends with that status once
  it's quiet. A failure also counts under the step that reported it. But the other attempt goes on if
  it began after the report, or was written since and has a further line like the log's first.
- A reported attempt with nothing to show still has a number.
- If a log's time changed within 10 ms of logtree's reading it, and the next attempt is reported with
  nothing else to show, that attempt is taken to have written the same bytes again.

Dividing a log among reported attempts, when logtree comes to it late:
- The attempts that are still to be read of, under any step, each get one part from the log's end, so
  the last part goes with the last report, or with an attempt that has none yet. The first attempt gets
  any parts that are left over, so a log with one attempt is never divided.
- Before a step gets a log, logtree reads those that it has heard of and that had reported that log by
  then. One that it only hears of later may find that its lines were shown as the other's.
- A part begins at a line like the log's first, or with an attempt that follows an end line. Lines
  that follow an end line or equal the first are preferred, if there are enough.
- An attempt gets no part if file times show that it began after the log's last write, or that it was
  reported before that while the earlier one wasn't, and no other attempt wrote the last part. One
  with no report yet gets a part if the log is open for writing, was written after the others'
  reports, or has one to spare.
- If a reported attempt's unread lines have no place to divide them, and were last written after its
  report, they're all the later attempt's.

A command:
- It's started with no shell. It keeps logtree's input, terminal, folder and variables, and what it
  prints goes to standard error. `--allow` doesn't limit it.
- What the logs held before it started is old, whatever its time, short of README.md's limit on links.
- No line ends its run, and logtree never exits before it has. At `--idle` or a signal, logtree sends
  TERM to it and all that it started, and KILL to what's left 5 seconds later.
- `LOG --` with nothing after it is refused. A script needs a `#!` line.
- A terminal's last line doesn't list the active steps, since it would erase a prompt.
- A top log that the command only made or emptied counts as written.
- If the command empties or replaces its top log, the new contents are followed as the same run, and
  the status decides. But a `PASSED` in them can't undo an earlier `FAILED`.
- After the exit, the top log is read on for the grace period while anything that the command started
  is running, such as a `tee`. What's still running then is left alone.
- The signals that stop it are INT, TERM, HUP and QUIT. A further one doesn't cut the 5 seconds short.
  The status of a command that was stopped is ignored.
- If the account's reader goes away, or the top log can't be followed, the command still runs to its
  end, and logtree then exits with 141 or 2.

The tree:
- A log goes under the step that announced it last before its contents began. It goes under one that
  only refers to it if no step announced it, or if that step's branch has been released.
- A retry ends what's left of the last attempt's branch. First that branch's logs are read, even those
  that logtree hadn't begun on. Such a log's last attempt is left for the retry if the retry announces
  it, directly or further down, and file times don't show it to be older than that. It's also left for
  another step that wrote it once the retry had begun.
- When a step has ended, a child with no end line is released once it has been quiet for the grace
  period and nobody has it open for writing. When the top log has ended, all get one grace period. If
  logtree runs out of open files, such children don't get their grace period. Children of a step that's
  still running stay open, and further logs wait, with a notice.
- A failed step's path is watched for an unannounced retry while its parent runs. A passed step's is
  watched for the grace period.

The trace:
- Of a step's attempts at one path, only the latest can be blamed. A failed step outweighs an
  unfinished one with an error line, which outweighs a silent one. Then the deeper chain wins, and
  then the failure that began first, or the unfinished step that began last.
- The likely cause is the first error line of the deepest step that has failed or has such a line. If a
  reported step has no error line, its last line is the cause.
- If a step wrote an error line and then `PASSED`, but exited with 1, the cause is
  `arm.log failed (exit 1)`, and the trace marks the line. In a command's top log, an error line after
  the last `PASSED` makes the first error line the cause.
- An excerpt has the first error with two lines on each side, the last error and the last five lines.

The quote:
- A place is a word of the form `PATH:LINE` or `PATH:LINE:COLUMN`, without any quotes and brackets
  around it or punctuation after it. PATH may have any ending, and a relative one starts where a
  mention in that log would.
- It's looked for in the line that "Likely cause" or "Stopped at" gives. The first place that can be
  quoted is shown, even with `-q`, with two lines on each side. The others get no notice.
- A quoted file isn't a step, and nothing in it is followed.
- A word is tried whole, and then in the parts that quotes, brackets, `,`, `;` and `|` divide it into,
  as for `move(arm.py:3)`. A path can't have spaces, and no label such as `file=` is dropped.
- `a:2:7` is line 2 of `a`, or else line 7 of `a:2`.
- A cause that gives no line, such as `arm.log failed (exit 1)`, has no place. "Last heard below it"
  isn't searched, and still follows the cause.
- The file is read once the run has ended, as it is then. It's passed over if it's rewritten
  meanwhile, isn't a regular file, or is where the account goes.
- Blank lines are shown, and count among the two on each side.
- A file that's older than the run may be quoted, even if an earlier or a skipped run wrote it, unless
  it's a skipped run's log.
- Only a line feed ends a line. Of a line of more than 64 KiB, the first piece is shown.
- Once the next run has begun, a file is passed over unless it last changed before that. If both runs'
  writes came between two looks, a file that changed in that time may be passed over too.
- After `--next` has skipped a run, all that the logs held before the next one counts as skipped. A
  place in that is passed over, and a quote that's just after it has fewer lines above.

Lines:
- A timestamp is made of figures, such as `08:00:00`, `2027/01/09`, `12.5` or seconds since 1970, with
  any short English names of days and months, AM or PM, and a common zone. src/stamps.stet lists them.
- A log's first line is the first that has more than a timestamp or a rule.
- An unfinished line is a retry if it's worded like the last announcement as far as it goes. A line
  that's first seen whole is compared whole, so `a.log ... ok` doesn't repeat `a.log ... not ok`.
- A report counts once its line is whole. It only ends a log that the same line announces if that was
  seen while the line was unfinished.

The account:
- On a terminal, its last line lists the active steps.
- Escape sequences such as colors are dropped, a progress bar shows its last state, and other control
  characters are replaced.
- A line of more than 64 KiB is taken in pieces. Only the first can be an end line, and a name that's
  cut in two isn't followed.
- Below 16 levels, a number stands for the indent.
