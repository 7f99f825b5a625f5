# Notes

## Open questions
- Should a replica be able to leave? SPEC.md only speaks of joining, so a replica lasts as long as the shared structure does, and writers keep helping one that nobody uses.
- SPEC.md gives no sizes. The log's size and the most replicas are options. There has to be a most, since the replicas' locks are all made at the start.

## Rules that must always hold
1. A read sees every write that finished before it began, whichever replica each of them used.
2. Every replica applies the same writes in the same order, each exactly once, including a replica that joins late.
3. No log entry is overwritten while a replica still needs it, and the log never grows past its size.
4. An idle replica never stops the writers. When the log fills, they help the furthest-behind replica first.
5. A writer gets the outcome of its own write, even if another thread applied it.
6. Given an atomic word, a read of an up-to-date replica takes no lock but that replica's. One that is behind catches up only as far as it has to.

## Other rules
- Once any read has seen a write, every later read sees it, even if that write hasn't returned yet.
- A replica that's helped is taken to the end of the log. Of several that are equally far behind, the one that joined first is helped first.
- If a limit stops a request in the middle of a write, that write happens on every replica or on none. If it happens, it may not show until the next write does.
- If `new` is given none for its words, as when the system refuses them, every answer is the same, and reads are slower.
