# Notes

## Open questions
- Should a replica be able to leave? SPEC.md only speaks of joining, so a replica lasts as long as the shared structure does. Leaving would also give back the place that a stopped or retried join uses up, and any copy in it.
- May reads on different replicas hold each other up when `max_replicas` is over 128? Stet only promises a list of up to 128 values a lock each, so past that two replicas may share one, and rule 10 can fail between those two. Larger values are still allowed, and README.md warns of it.

## Rules that must always hold
1. A read sees every write that finished before it began, whichever replica each of them used.
2. Every replica applies the same writes in the same order, each exactly once, including a replica that joins late or gave up its copy. Those start from a snapshot that has the earlier writes.
3. No log entry is overwritten while a replica still needs it, and the log never grows past its size.
4. An idle replica or a stopped join never stops the writers, even if the log is long and their requests have little memory. When the log fills, they help the furthest-behind replica first.
5. A writer gets the outcome of its own write, even if another thread applied it.
6. A read of an up-to-date replica takes only that replica's own locks. One that is behind catches up only as far as it has to.
7. A request whose write is in the log is never reported as having had no effect.
8. A Replica never reads or changes any structure but the one that it joined.
9. No read makes or waits for a copy of the structure, except on a replica that gave up its own because the caller passed `idle_writes`.
10. A slow read on one replica never holds up a read on another, whichever joined first.
11. A write waits for another replica's copy only if the log is full meanwhile, or its own replica needs one too.
12. There's at most one copy more than there are replicas, counting any place that a stopped join used up.

## Other rules
- A replica that's helped is taken one batch further, if it has a copy and keeps it. One with no copy counts as being where the spare last reported. Of several that are equally far behind, the spare is helped first, and then the one that joined first.
- A replica keeps its copy, however idle, while a writer is still due an outcome from it.
- If a limit stops a request in the middle of a write, that write happens on every replica or on none. If it happens, some replicas may not show it until the next write.
- A join that a limit stops may still use up one of the `max_replicas` places. If it had got its snapshot, that place keeps a copy, like any idle replica. If it was stopped just before it made the copy, the next join makes it, or else the first writer to find the log full.
