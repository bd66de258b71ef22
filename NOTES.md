# Notes

## Rules that must always hold
1. A thread never reads an older version of a location than it has already seen, and never reads a
   store that hasn't run.
2. An acquiring read inherits the view of the releasing write that it reads. A `cas` that's marked to
   acquire does so even if it fails.
3. A store may go anywhere in a history after the newest store that its thread has seen, except
   between an atomic update and the store that it read. So an update is never lost.
4. An outcome is called forbidden only if exploration finished, and no execution reaches it.
5. Every outcome listed comes with a real execution, which names the store that supplied each load.
   That execution has a stale step just if the outcome is marked "stale". After a finished
   exploration, an outcome is marked exactly when it can't happen without a stale step.
6. Exploration stays within its budget, even if the program loops forever. The search for marks
   stays within what exploration left. The budget covers those searches, and not the report.
7. Raising the budget never loses an outcome, unless the run then stops with an overflow or a division
   by zero. The report of a run that doesn't use up its budget doesn't depend on the order in which
   the search took its states.
8. After a finished exploration, a hang is reported exactly when the program can hang, and the
   execution shown for it is real and can never end. If the budget ran out, nothing is said of hangs,
   and a question about one is answered "unknown". So a program that can hang and says
   `expect forbidden hang` never exits with 0, unless it has a location named `hang`, which the
   question then means.
9. The marks are said to prevent a hang only if the program can't hang with them and can without. If
   it can hang with them, the report on marks ends by warning that they may prevent other hangs,
   unless it's the report that they prevent a failure.
10. The *problems* are each `expect forbidden` that an outcome contradicts, and a hang, which is one
    problem whatever is asked or expected of it. `--suggest` says that no marks can cure a problem
    only if none can. The changes that it prints cure all the others, add no new one and weaken no
    written mark, even if the budget ran out. Unless it says that the budget ran out, no cheaper
    changes would do that. The option changes no exit code, and nothing in the report but the part
    on marks.
11. The name that a suggestion or the report on marks gives a statement fits no other statement.
12. The report, the errors and the exit code don't depend on how the program's lines end.

## Other rules that a user would notice

### The language
- A register has to be set above any use of it. If the branch that sets it is skipped, it's 0.
- `/` rounds toward 0, and `and` and `or` skip what they can.
- An overflow or a division by zero, in any execution that's explored or in a question, stops the
  run with its line and exit code 2.
- Blocks and parentheses can each nest about 100 deep. Anything deeper is a parse error.
- A `cas` that fails is only a load, so it may read a stale value, and it releases nothing.
- A later relaxed store by the releasing thread doesn't carry the release, as in C++20.

### The search and its budget
- A loop that only reads can be explored to the end. One that keeps writing or counting can't, so a
  lock should spin on `cas` and not on `swap`.
- A step costs one unit of the budget for each 256 bytes of its state, so long histories cost more.
  It costs one more for each full 256 numbers and registers in its statement.
- The search takes turns between going breadth first and diving at random. It's the same in every run.
  The default budget finds the lost increment of two to six threads on an unmarked `swap` lock.
- What the marks prevent is found by exploring without all of them, and then without each one. Those
  runs share what's left of the budget. If it runs out there, the report says so, and the exit code
  isn't affected. A run that's cut short may add to the outcomes listed, but says nothing of hangs.
- The search for marks is charged for each program that it explores, each execution that it replays
  and each set of changes that it weighs. A step that's replayed under other marks costs a sixteenth
  of one that's explored. Trying the questions on the outcomes is free, as in the report. So are the
  "No marks can" lines, which are all printed however little is left.

### What's shown
- The report follows a *tour* of the moves that the search made. That's breadth first, but a finished
  search's goes depth first once the states that it has passed cost half of the budget. An answer names
  the first outcome on the tour that meets its question.
- The execution shown is a shortest one to its final state, with as few stale steps as the tour
  found. Once the tour goes depth first, it may show a worse one. If that one has a stale step and
  the outcome isn't stale, the execution shown is a shortest one to its final state among those that
  have none.
- If exploration didn't finish, the executions printed total no more steps than the budget that was
  spent, besides those that answer a question. The report counts the rest, and `ask` shows any one.
- If arithmetic can fail in several places, the one named is the first on a finished search's tour. If
  the budget runs out on the way there, it's the one that the search came to first.
- If no execution ends, the report says that in place of "Some executions hang", and every question
  about outcomes is answered "forbidden".
- If there are several hangs, one of the nearer ones is shown. It stops as soon as the whole program
  can only repeat itself, so a stuck thread's loop may have no step in the table. The line named is
  that of the `while` of the loop that the thread can't leave.

### Marks
- If the marks prevent a failure, that's all that's said of them.
- A statement's column is counted as in a parse error: from 1, with a tab as one character and without
  a byte-order mark. A twin in another thread counts, and with `--no-marks` so does one that differs
  only in a mark that was removed.
- With `--no-marks`, a fence that was removed can't be strengthened, so it costs as much as a new one,
  and can only come back directly before an access.
