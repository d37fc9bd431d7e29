# Notes

## Open questions
- **What do the logs look like?** SPEC.md gives no format. Any word that ends in `.log` is taken as
  a mention, and a line that begins with `PASSED` or `FAILED` ends a step. Options change all three.
- **What is a relative path relative to?** A log doesn't say where its script ran, so it's taken
  from the folder of the log that mentions it.

## Rules that must always hold
1. Nothing outside the allowed folders is opened, whatever a log says and wherever a link leads.
2. What an earlier attempt or an earlier run wrote is never shown as a new attempt's.
3. A file is followed once, however many names it has and whoever mentions it.
4. A log that's mentioned is followed as soon as it exists, and its lines are shown in order.
5. A failure is traced to the deepest step involved, and never to a step that passed.
6. A finished branch holds no open files, so a long run doesn't use them up.
