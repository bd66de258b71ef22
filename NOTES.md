# Notes

## Open questions about the spec
- **Where does a new store go in its location's history?** The spec doesn't say. Here it may go
  anywhere after the newest store that its thread has seen, and not only at the end. That allows
  more outcomes (2+2W, for one), and a wrong "forbidden" is the more harmful mistake.
- **May a load read a store that hasn't run yet?** Here it may not, since a history holds only what
  has run. So load buffering is forbidden in this model, though some processors allow it.
- **Does a `cas` that fails still acquire?** Here it does if it's marked so, since the spec says
  that an acquiring read inherits. Linux's failed `cmpxchg` orders nothing.

## Rules that must always hold
1. A thread never reads an older version of a location than it has already seen.
2. An acquiring read inherits the view of the releasing write that it reads.
3. An outcome is called forbidden only if exploration finished, and no execution reaches it.
4. Every outcome listed comes with a real execution, which names the store that supplied each load.
5. An atomic update is never lost: nothing comes between it and the store that it read.
6. Exploration stays within its budget, even if the program loops forever.
