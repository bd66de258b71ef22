# Reviews

## 2027-01-09, of commit 86df95d
No wrong outcome, answer, suggestion or exit code was found, and no panic. There's one cosmetic bug.

### What was tried
- About 4,900 random programs with branches, waits, updates and fences, against a throwaway model
  written from README.md that tries every interleaving. The outcomes, "stale", hangs, exit codes and
  report on marks all agreed. Small budgets never gave "forbidden" or exit code 0 too early.
- 1,700 of their suggestions, 39 of them for a hang, against trying every set of changes in order of
  rank. All were the cheapest, ties included. For 309 more, the model was too slow to say.
- 5,400 suggestions for larger programs, edited into the source and run again. All worked. By hand,
  Dekker's lock, a ticket lock and a ring buffer.
- 110,000 damaged copies of the examples, CRLF, comments inside statements, bytes that aren't UTF-8,
  64-bit limits, `hang` as each kind of name, a folder, a full disk and the report piped back in.
- Endless loops, 3,000 threads, 100,000 locations, 200,000 statements and 20,000 marks. None took
  over 6 s. The largest search took 386 MB, for the 3,000 threads, where README.md says about 300.

### Bugs
1. **Cosmetic: a stuck `do` loop is named by its condition's line, and not its `while`'s.**

       shared x
       thread t { do { r = load(x) } while
         r == 0 }

   NOTES.md says that the line named is that of the `while`, which is 2. The program prints
   `t loops forever at line 3`.

### For the owner to decide
Each of these follows a ticket or a written rule, but could hurt a user. The worst is first.

1. **One hang hides what the marks do about another.**

       shared d, f
       thread w { store(d, 1) store(f, 1, release) }
       thread r { a = load(f, acquire) b = load(d)
         while a > b {}
         while a < b {} }

   Only the marks keep `r` out of the loop on line 4. But line 5 can hang anyway, so the report says
   "The marks prevent no outcome", which invites deleting them. `--suggest --no-marks` says only
   "No marks can prevent a hang." Likewise, it suggests nothing for `expect forbidden A or B` if marks
   could forbid A but not B.
2. **A program can exit with 0 though its `expect` was never really checked.**
   - With `shared hang`, `thread t { while 1 {} }` and `expect forbidden hang`, the answer is
     "forbidden, as expected", since the question is about the location.
   - If no execution ends, as when a wait has a mistyped value, every `expect forbidden` about
     outcomes holds. The report warns of it, but a script needs `expect forbidden hang` too.
   - If lines end with a CR alone, a comment swallows the rest of the file without a warning.
     `shared x\rthread t { store(x, 1) }\r// c\rexpect forbidden x == 1\r` exits with 0.
3. **Code that's wrong in the kernel can pass,** as README.md warns. Load buffering is "forbidden",
   and so is stale data after a failed `cas(f, 5, 6, acquire)` that read a releasing store. The report
   itself has no warning.
4. **A suggestion can't tell two equal statements on one line apart.**

       shared d, f
       thread w { store(f, 1); store(d, 1); store(f, 1) }
       thread r { a = add(f, 1, acquire) b = load(d) }
       expect forbidden r.a == 1 and r.b == 0 and f == 2

   It names line 2 and `store(f, 1)`. Marking the second one cures the problem, and marking the first
   doesn't.
5. **A stale read that leads to a division by zero gets no execution and no suggestion.** In
   examples/flag.stale, end the reader with `if f { q = 10 / d }`. All that's printed is the error and
   its line, even with `--suggest`, though a release and an acquire would cure it.
6. **The report has no limit.** A loop of 10,000 tries prints 2.7 GB in 14 s. `-q` doesn't help with
   the table of answers, whose rows are all as wide as the longest: 10,000 short questions and one of
   10,000 clauses print 1.1 GB, and take 2 GB of memory.
7. **`--suggest` finds nothing within the default budget for a ring of six threads** that each need a
   full fence. It says so, and `-b 10000000` finds the six fences in 3 s.

## 2027-01-09, a second review, of commit 75d710c
No new bug was found. The code is the same as in the review above, so its bug and its gaps still stand.

### What was tried
- The printed executions of 93,000 random programs with nested loops and `else if`, each at four
  budgets. A throwaway checker read 827,000 executions and 125,000 hangs from the text, and replayed
  them by README.md's model. Every source of a load, "could have read", "inherits", BEFORE, history and
  stuck line was right, in unfinished searches too. Each `while` was on the same line as its condition.
- 1,500 suggestions for a hang, edited into the source and run again. All worked. For 1,330 of them,
  every set of changes that ranks ahead was run too, and failed. 25,000 hangs that "no marks can
  prevent" were still there with a full fence before every access.
- Those 1,500 at rising budgets. All 3,500 suggestions that were cut short worked, and a report on
  marks that was cut short never listed an outcome, a hang or a mark that the whole one didn't.
- 60,000 expressions against Python, with and without spaces, and with names like `order` and `notify`.
- 30,000 runs against the build from before questions about a hang, many with something named `hang`.
  The reports and exit codes were the same.
- Odd budgets and options, links, a FIFO, a slow pipe, closed streams, UTF-16 and odd file names.
- By hand, an MCS lock, a test-and-test-and-set lock, RCU, a work-stealing deque and `cas` retry loops.

### For the owner to decide
Each of these follows a written rule, but could hurt a user. The worst is first.

1. **A larger budget can lose a failure that a smaller one found,** though the report says "Try a
   larger --budget". Take `shared lock, count`, five threads that each run

       do { h = swap(lock, 1) } while h  n = load(count) store(count, n + 1) store(lock, 0)

   and `expect forbidden count != 5`. The default budget finds 8 outcomes and the lost increment, and
   exits with 1. Budgets of 2, 4 and 10 million find no outcome at all, and exit with 3.

   The order of the threads matters as much. This finds no outcome, but finds 26,432 if `r` is first:

       shared p
       thread w { i = 0 while i < 100 { i = i + 1 store(p, i) } }
       thread r { n = 0 do { v = load(p) n = n + 1 } while v != 100 }

2. **If a program only counts its retries without its marks, the report on marks floods the output.**

       shared d, f
       thread w { store(d, 1) store(f, 1, release) }
       thread r { do { a = load(f, acquire) } while not a
         n = 0 do { b = load(d) n = n + 1 } while not b }

   It has 12 states and one outcome, but prints 166,667 lines, even with `-q`. The heading says "The
   marks forbid 166,660 other outcomes", where there are endlessly many, and only the last line says
   that the budget ran out. With `-b 10000000` it takes 16 s and 2.3 GB. No option just leaves that
   report out, though `--suggest` replaces it.
3. **A finished search that took over half the budget can bury the stale read in idle steps.**

       shared data, flag
       thread w { i = 0 while i < 100000 { i = i + 1 } store(data, 42) store(flag, 1) }
       thread r { do { f = load(flag) } while not f  d = load(data) }

   Each execution has 18,755 steps, nearly all `f = load(flag)`. With `-b 2000000` each has 4. NOTES.md
   allows "a worse one", but the report doesn't say that a larger budget would shorten it. With 12
   data locations and a delay of 50,000, the default prints 2.2 GB, and `-b 2000000` prints 11 MB.
