# stale

`stale` shows why a flag can become visible before the data that it announces. It's for kernel
maintainers and others who need a short demonstration of a mistake in memory ordering. You write a few
threads of loads, stores, atomic updates and ordering marks. It lists their outcomes under a weak
memory model, shows an execution for each, and says what the marks prevent.

## A first run
In examples/flag.stale, one thread writes some data and then sets a flag, and another reads both:

    // A flag can become visible before the data that it announces.
    shared data, flag

    thread writer {
      store(data, 42)
      store(flag, 1)
    }

    thread reader {
      f = load(flag)
      d = load(data)
    }

    expect allowed reader.f == 1 and reader.d == 0

Build the command with Stet, and run it on that file:

    stet release -o out/stale
    out/stale examples/flag.stale

The report begins with the outcomes, and the answer to the question on the last line:

    Exploration finished after 14 states, and found 4 outcomes.

      outcome  reader.f  reader.d  data  flag
            1         0         0    42     1
            2         0        42    42     1
            3         1         0    42     1  stale
            4         1        42    42     1

      line  question                         answer
        14  reader.f == 1 and reader.d == 0  allowed (outcome 3), as expected

An execution follows for each outcome. In the third, the reader sees the flag but not the data:

    Outcome 3: reader.f=1 reader.d=0 data=42 flag=1
      step  line  thread  statement        effect
         1     5  writer  store(data, 42)  writes data=42
         2     6  writer  store(flag, 1)   writes flag=1
         3    10  reader  f = load(flag)   reads flag=1 (step 2)
                                           could have read 0 (initial)
         4    11  reader  d = load(data)   reads data=0 (initial), STALE
                                           could have read 42 (step 1)

A *stale step* is a STALE read, or a write that's ordered BEFORE an earlier step's. The table of
outcomes says "stale" beside this one, because every execution that reaches it has such a step. Any
other outcome is shown with an execution that has none. If the budget ran out, the word only
describes the execution shown.

examples/flag-marked.stale is the same program with a releasing store and an acquiring load of the
flag. `out/stale examples/flag-marked.stale` finds only three outcomes, and says why:

    The marks forbid 1 other outcome:
      reader.f=1 reader.d=0 data=42 flag=1
        allowed without the mark on line 6: store(flag, 1, release)
        allowed without the mark on line 10: f = load(flag, acquire)

examples/ also has a spinlock, a seqlock, a reference count, a lost wakeup and two readers who
disagree.

## The language
A program has its `shared` locations, then its threads, and then any questions. A location starts at
0 unless it's given a value, as in `shared count = 2`. Comments begin with `//`, and `;` is optional.
A line ends with LF, CRLF or a CR alone.

| Statement | Marks, besides the default `relaxed` |
|-|-|
| `r = load(x)` | `acquire`, as in `load(x, acquire)` |
| `store(x, value)` | `release` |
| `r = add(x, amount)`, `r = swap(x, value)`, `r = cas(x, expected, value)` | `acquire`, `release`, `acq_rel` |
| `fence(mark)` | It needs one of `acquire`, `release`, `acq_rel` and `full` |
| `r = value` | |
| `if c { … } else { … }`, `while c { … }`, `do { … } while c` | |

An update returns the value that it found, and `r =` may be left out. Registers belong to their
thread. Values are 64-bit integers, made from registers and numbers with `+ - * / %`,
`== != < <= > >=`, `not`, `and`, `or` and parentheses. Anything but 0 is true.

An outcome is the final value of every register and location. A question is `ask c`,
`expect allowed c` or `expect forbidden c`, where `c` can name locations and `thread.register`. The
answer is *allowed* if an outcome meets it, *forbidden* if none does and exploration finished, and
otherwise *unknown*. A question can also ask about a hang, as the next section shows.

## The command
Run `stale FILE`, with any of these options. The file may be `-`, for standard input.

| Option | What it does |
|-|-|
| `-b N`, `--budget N` | Try at most N steps. The default is 1,000,000. |
| `--no-marks` | Run the program without its marks and fences, to see how what they prevent would happen. |
| `--suggest` | Find the cheapest marks that make the program right, in place of saying what its marks prevent. |
| `-q`, `--quiet` | Leave out the executions. |

The exit code is 1 if an `expect` is contradicted, or else 3 if the budget ran out, or else 0. It's 2
for bad input, and 4 if the output was lost.

## Hangs
A program can *hang* if some execution reaches a point from which no execution ends. A loop that could
keep reading an old value, but can always still get out, isn't a hang. If exploration finished and
the program can hang, the report's second line says so. If the budget ran out, it doesn't.

One hanging execution is printed last. It goes on until every thread has ended or can only repeat a
loop, and then names the threads that are stuck. In this one, a sleeper waits for a wakeup that the
waker never sends:

    Hang:
      step  line  thread   statement           effect
         1     3  sleeper  store(sleeping, 1)  writes sleeping=1
         2     4  sleeper  w = load(work)      reads work=0 (initial)
         3     8  waker    store(work, 1)      writes work=1
         4     9  waker    s = load(sleeping)  reads sleeping=0 (initial), STALE
                                               could have read 1 (step 1)
      sleeper loops forever at line 5

If the program can hang only without its marks, the report lists each mark whose removal alone allows
that:

    The marks prevent a hang:
      possible without the mark on line 4: fence(full)

If it can hang with them, the report can't tell whether they prevent some other hang. So unless they
prevent a failure, the report on marks then ends with:

    The program can hang even with its marks, so they may prevent other hangs that aren't listed.

A hang isn't an outcome, so **it changes no exit code unless a question names it.** To say that a
program mustn't deadlock or lose a wakeup, end it with:

    expect forbidden hang

If it can hang, the exit code is then 1, and the question's row is:

    line  question  answer
      12  hang      allowed, but EXPECTED forbidden

`ask hang` and `expect allowed hang` work too. The answer is *allowed* if the program can hang, as it
can if no execution ends, and *forbidden* if it can't. It's *unknown* if the budget ran out. With
`--no-marks`, the question is about the program without its marks.

`hang` has to be the whole condition, so `not hang`, `(hang)` and `hang and x == 1` are bad input. It
isn't a reserved word: **if a location is named `hang`, a question's `hang` means that location.**

## Suggesting marks
A program's *problems* are each `expect forbidden` that an outcome contradicts, and a hang, which is
one problem whatever is asked or expected of it. `--suggest` finds the cheapest changes that cure all
the problems that marks can cure. With `--no-marks`, it starts afresh, from the program with no marks
and no fences:

    out/stale --suggest --no-marks -q examples/seqlock.stale

After the table of outcomes, that prints:

    Suggested marks:
      line 7: add fence(release) before store(low, 7)
      line 9: store(sequence, 2) becomes store(sequence, 2, release)
      line 14: before = load(sequence) becomes before = load(sequence, acquire)
      line 18: add fence(acquire) before after = load(sequence)

If another statement that begins on the same line is printed exactly alike, the column is given too,
as in `line 2, column 38`. The report on marks does the same.

A change strengthens the mark of a fence or of an *access*, which is a load, a store or an update. Or
it adds one fence **directly before an access, in the same block.** No fence is added anywhere else,
and no written mark is weakened. `acq_rel` is stronger than `acquire` and `release`, and `full` is
strongest.

| Cost | `acquire` or `release` | `acq_rel` | `full` |
|-|-|-|-|
| On an access | 1 | 2 | |
| As a fence | 2 | 3 | 4 |

Strengthening costs the difference, and a change counts once, even in a loop. The lowest total wins,
and then the fewest changes. After that, the first change that differs decides: the earlier place
wins, with a new fence ahead of its access, and then the earlier mark in the table.

| It may also say | When |
|-|-|
| `No marks can forbid line 14: it needs no stale step.` | An outcome that isn't stale contradicts that `expect forbidden` |
| `No marks can prevent a hang.` | The program can hang without a stale step |
| `They would also forbid line 15, which is expected to be allowed.` | That `expect allowed` holds now, and wouldn't after the changes |
| `No more marks are needed.` | There's no problem |
| `No marks are suggested, as exploration didn't finish.` | The problems aren't known |
| `The budget ran out before the cheapest marks were found.` | The search for marks used up what exploration left. Any changes that are shown work, but there may be cheaper ones |

**A problem is cured whole or not at all.** All hangs are one problem, and so is
`expect forbidden A or B`. If marks can't cure one of those hangs, or can't forbid B, nothing is
suggested for the part that they could cure. To get marks for A, give it an `expect` of its own.

The rest of the report and the exit code describe the program without the changes.

Peterson's lock takes about 14,000 of the budget. But changes are only shown once the program has been
explored with them, and full fences can multiply its states. Six threads in a ring that each need one
take more than the default.

## The model
Each location has a history of stores. Each thread has a view: the newest store that it has seen in
each history.

- A load reads that store or any later one, and moves the view there. It's STALE if there's a newer one.
- A store goes anywhere after that one in the history. An update goes right after the store that it
  read, and nothing can come between them.
- A releasing write carries its thread's view, and an acquiring read of it inherits that view. Updates
  pass on the view that they read.
- After a release fence, every write carries the view at the fence. An acquire fence inherits from
  all the thread's earlier reads.
- A full fence is both, and also inherits the view of every full fence that ran before it.

This is an invented model, close to C11's. **It isn't the Linux kernel's, or any processor's.** In
particular, a load never reads a store that hasn't run yet, so load buffering is forbidden here
though Arm and Power allow it. And **a failed acquiring `cas` still acquires here, but Linux's failed
`cmpxchg` orders nothing,** so code that relies on that can pass here and be wrong in the kernel.

## Limits
- **A search that runs out of budget may find nothing,** even where a failure is possible, and the
  order of the threads can matter to what it finds. A larger budget finds every outcome that a smaller
  one does, unless it stops with an overflow or a division by zero.
- At the default budget, the search takes a few seconds and a few hundred MB, plus about 20 bytes for
  each value of each outcome. With `-q`, 3,000 threads that each run `r = load(x)` take 384 MB, and
  4,000 take about 460 MB.
- **The budget covers the search, and not the report.** A finished search prints every execution, which
  is 2.7 GB for a loop that counts up to 10,000 tries. Use `-q` to leave them out. Every question is
  still tried on every outcome, which takes half a minute for 10,000 clauses and 230,000 outcomes.
- The report on marks can be very long, even with `-q`, since it lists every outcome that they forbid.
- A finished search that took over half its budget can show needlessly long executions. A larger
  budget shortens them.
- An overflow or a division by zero gets no execution and no suggestion.
- **If no execution ends, every `expect forbidden` about outcomes holds.** So a script that relies on
  the exit code needs `expect forbidden hang` too.

## What's proved, and what's tested
The proofs cover the work between reading a program and printing its report, in runs that don't stop
with an error or a panic. Reading the program and the options, working out an expression's value and
printing are only tested.

These are proved of the memory (src/memory_rules.stet and src/memory_runs.stet):
- A load, a store, an update and a fence each change the histories and views exactly as "The model"
  says. A thread sees and publishes no less than that, and no more.
- A thread never reads a store older than one that it has seen, even if others go in before it.
- A store keeps its value and what it published, whatever runs later. So after an acquiring read of
  a releasing write, the reader has seen every store that the writer had.
- An update goes right after the store that it read, and nothing ever comes between them.
- A thread always has a store that it may read, and a place where it may write.

These are proved of a step (src/machine_rules.stet):
- It runs its thread's next instruction, with that instruction's location and mark, and changes
  nothing else. It's refused only if it would come between an update and the store that it read.
- Every thread is tried with every store that it may read or follow, unless some thread has a
  *local step* next: an assignment, a forward branch or a fence that isn't full. Then only the first
  such thread moves.

The proofs below count only executions that run their local steps first. **That this loses nothing is
only tested,** and "forbidden", "stale", hangs, the report on marks and suggestions all rest on it.

These are proved of the answers (src/executions.stet and src/exploration_rules.stet):
- Every outcome found can happen, and a finished exploration finds every one that can.
- A question is "allowed" only if an execution meets it, and "forbidden" only if exploration
  finished and none does. It's "unknown" only if exploration didn't finish. For a question about a
  hang, "allowed" means that the program can hang, and "forbidden" that it can't.
- If a program can hang and expects a hang to be forbidden, its answers never give exit code 0,
  whatever the budget (src/main.stet).
- An outcome is listed as forbidden by the marks only if exploration finished, no execution reaches
  it, and one does without the marks. A mark is listed under it only if removing that mark alone
  allows it.
- A hang is found exactly when exploration finished, and some execution reaches a state from which
  none ends. The hang that's shown stops in such a state.
- If exploration finished, an outcome is "stale" exactly when no execution reaches it without a stale
  step.
- The marks are said to prevent a hang only if the program can't hang with them and can without. A
  mark is listed under it only if removing that mark alone allows a hang.
- The report on marks leaves out no such outcome, hang or mark, unless it says that the budget ran out
  or that the marks prevent a failure.
- An exploration is never charged more than its budget. That it's charged for all its work is only
  tested.

These are proved of `--suggest`, once exploration has finished (src/suggestion_rules.stet):
- The changed program that it finds has no new outcome, and no problem but those that it says no marks
  can cure. That holds even if the search for marks ran out of budget. **That making the printed
  changes gives you that program is only tested.**
- If it suggests no changes, and doesn't say that the budget ran out, the program has no problem but
  those that it says no marks can cure.
- It says that no marks can cure a problem exactly when that problem happens without a stale step.
- The `expect allowed` lines that it names are exactly those that the changes would contradict, of
  those that hold now.

Each execution that's printed is checked on every run, by replaying it. It has to end in its outcome,
with a stale step just if that's marked "stale". For a hang, it has to stop in the state that's proved
to have no way to end.

The rest is only tested:
- **That running local steps first loses nothing.** On generated programs, a search of every
  interleaving has to find the same outcomes, the same ones stale, and no better way to a final state.
  It has to find a hang or an arithmetic failure in just the same programs.
- That a hang goes on until every thread has ended or can only repeat a loop, and that it names the
  stuck threads with the `while` of a loop that each repeats.
- **That the rules are the right ones, and that branches and loops become the right jumps.**
  A second definition of the model has axioms in place of views (src/axioms.tests). It has to give
  exactly the same outcomes for generated programs with branches and a loop, and for the spinlock,
  the seqlock and the reference count with any of their marks removed. It follows a loop for two
  passes.
- **The printed text, including the store that's named for each load.** Every remark of generated
  executions is compared with a second account that has no positions (src/retelling.tests). For
  generated programs without branches, so is the whole report, with its outcomes and marks taken
  from the axioms (src/plain_report.tests).
- **That no cheaper changes would do, and that no marks can cure what needs no stale step.** The
  source of generated programs is edited as a user would, and explored (src/edits.tests). The printed
  changes have to leave just the problems that the strongest marks do, and each of the 100 sets of
  changes that rank just ahead of them has to fail. That also tests the costs, the ties, and that the
  printed changes are allowed and are the ones that the proof is about.
- That an exploration, the list of what the marks prevent or the search for marks is cut short only
  when the budget runs out, that their runs share one budget, and that it limits their time and
  memory.
- **That raising the budget never loses an outcome.** Generated programs are explored at rising budgets.
  A finished search also has to list the outcomes of a plain one in the same order, each with the same
  best way to it.
- That the report doesn't depend on how lines end, that a statement's name fits no other, and that
  the report on marks warns of other hangs just when the program can hang.
- That a question's `hang` is read as a hang, unless a location has that name.
- The exit codes, such as 1 for a contradicted `expect`. Only the rule about a hang is proved.
- That the marks prevent a failure when the report says so.
