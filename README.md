# stale

Shows why a flag can become visible before the data that it announces. Write a few threads of loads,
stores, atomic updates and ordering marks. `stale` lists their outcomes under a weak memory model,
with an execution for each, and says what the marks prevent.

    stet release -o out/stale               # build it
    out/stale examples/flag.stale           # see the stale read
    out/stale examples/flag-marked.stale    # see a release and an acquire forbid it

The first example is this program:

    shared data, flag

    thread writer {
      store(data, 42)
      store(flag, 1)
    }

    thread reader {
      f = load(flag)
      d = load(data)
    }

    expect allowed reader.f == 1 and reader.d == 0

It has four outcomes, and this is the third:

    Outcome 3: reader.f=1 reader.d=0 data=42 flag=1
      step  line  thread  statement        effect
         1     5  writer  store(data, 42)  writes data=42
         2     6  writer  store(flag, 1)   writes flag=1
         3    10  reader  f = load(flag)   reads flag=1 (step 2)
                                           could have read 0 (initial)
         4    11  reader  d = load(data)   reads data=0 (initial), STALE
                                           could have read 42 (step 1)

examples/ also has a spinlock, a seqlock, a reference count, a lost wakeup and two readers who
disagree.

| Option | |
|-|-|
| `-b N`, `--budget N` | Try at most N steps, 1,000,000 by default. That takes a few seconds and up to about 300 MB |
| `--no-marks` | Run the program without its marks and fences, to see how what they prevent would happen |
| `-q`, `--quiet` | Leave out the executions |

The file may be `-`, for standard input. The exit code is 1 if an `expect` is contradicted, or else 3
if the budget ran out, or else 0. It's 2 for bad input, and 4 if the output was lost.

## The language
A program has its `shared` locations, then its threads, and then any questions. A location starts at
0 unless it's given a value, as in `shared count = 2`. Comments begin with `//`, and `;` is optional.

| Statement | Marks, besides the default `relaxed` |
|-|-|
| `r = load(x)` | `acquire`, as in `load(x, acquire)` |
| `store(x, value)` | `release` |
| `r = add(x, amount)`, `r = swap(x, value)`, `r = cas(x, expected, value)` | `acquire`, `release`, `acq_rel` |
| `fence(mark)` | It needs one of `acquire`, `release`, `acq_rel` and `full` |
| `r = value` | |
| `if c { … } else { … }`, `while c { … }`, `do { … } while c` | |

An update returns the value that it found, and `r =` may be left out. Registers belong to their
thread. Values are 64-bit integers, made from registers and numbers with `+ - * / %`,
`== != < <= > >=`, `not`, `and`, `or` and parentheses. Anything but 0 is true.

An outcome is the final value of every register and location. A question is `ask c`,
`expect allowed c` or `expect forbidden c`, where `c` can name locations and `thread.register`. The
answer is *allowed* if an outcome meets it, *forbidden* if none does and exploration finished, and
otherwise *unknown*.

## The model
Each location has a history of stores. Each thread has a view: the newest store that it has seen in
each history.

- A load reads that store or any later one, and moves the view there. It's STALE if there's a newer one.
- A store goes anywhere after that one in the history. An update goes right after the store that it
  read, and nothing can come between them.
- A releasing write carries its thread's view, and an acquiring read of it inherits that view. Updates
  pass on the view that they read.
- After a release fence, every write carries the view at the fence. An acquire fence inherits from
  all the thread's earlier reads.
- A full fence is both, and also inherits the view of every full fence that ran before it.

This is an invented model, close to C11's. **It isn't the Linux kernel's, or any processor's.** In
particular, a load never reads a store that hasn't run yet, so load buffering is forbidden here
though Arm and Power allow it.

## What's proved, and what's tested
Proved:
- A load or an update never reads a store older than its thread's view, and no view ever goes back.
  When a store goes into the middle of a history, the other threads' views stay on the same stores.
- A releasing write carries its thread's whole view, and an acquiring read inherits the view of the
  write that it reads. A relaxed load moves the view of no other location.
- An update goes right after the store that it read, and no store is ever put just before an update.
- A question is answered "forbidden" only if exploration finished and no outcome found meets it. An
  outcome is listed as forbidden by the marks only if exploration finished without finding it.
- A finished exploration has the first state, and every successor of every state that it has, with
  their outcomes. That the successors are the right ones for the program is only tested.
- The steps charged to an exploration never exceed its budget. That this limits time and memory is
  only tested.

Checked on every run: each execution that's printed is replayed, and has to end in its outcome.

Only tested: parsing, arithmetic, branches and loops, the full effect of fences and of chains of
updates, which marks an outcome depends on, and all the printed text, including the store that's
named for each load. Generated programs without branches are compared with a second definition of
the model, which has axioms in place of views (src/axioms.tests), and must have exactly its outcomes.
