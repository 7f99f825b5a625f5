# Notes

## Open questions
- Should a write count as a side effect of its request? SPEC.md doesn't say. It does, since otherwise a retry repeats it. But that also stops the automatic retries of requests whose writes are safe to repeat.
- Once one replica has shown a write that hasn't returned yet, must all of them show it? SPEC.md only promises finished writes, and promising more would send readers to the log during every write, so they needn't.
- Should a replica be able to leave? SPEC.md only speaks of joining, so a replica lasts as long as the shared structure does, though one that nobody uses gives up its copy. Leaving would also give back the place that a stopped or retried join uses up.
- May a read wait for a copy to be made? SPEC.md says that reads must stay quick, and the tuning ticket asked for little memory with idle replicas. So a new or long-idle replica has no copy, and calls wait once while it gets one. If no read should ever pay for that, `join` would have to make the copy, and keep it.
- SPEC.md gives no sizes. The log's size, a batch's, the most replicas and how long an idle one keeps its copy are options. There has to be a most, since the replicas' locks are all made at the start.

## Rules that must always hold
1. A read sees every write that finished before it began, whichever replica each of them used.
2. Every replica applies the same writes in the same order, each exactly once, including a replica that joins late or gave up its copy. Those start from a snapshot that has the earlier writes.
3. No log entry is overwritten while a replica still needs it, and the log never grows past its size.
4. An idle replica never stops the writers, even if the log is long and their requests have little memory. When the log fills, they help the furthest-behind replica first.
5. A writer gets the outcome of its own write, even if another thread applied it.
6. A read of an up-to-date replica takes only that replica's own locks. One that is behind catches up only as far as it has to.
7. A request whose write is in the log is never reported as having had no effect.
8. A Replica never reads or changes any structure but the one that it joined.

## Other rules
- A replica that's helped is taken one batch further, if it has a copy and keeps it. One with no copy counts as being where the first replica is. Of several that are equally far behind, the one that joined first is helped first.
- A replica keeps its copy, however idle, while a writer is still due an outcome from it.
- If a limit stops a request in the middle of a write, that write happens on every replica or on none. If it happens, some replicas may not show it until the next write.
- A join that a limit stops may still use up one of the `max_replicas` places. It holds nobody up.
