# Notes

## Rules that must always hold
Here a *write* is also a whole list from `write_all`.

1. A write either happens nowhere, or happens exactly once on every replica that stays, and all of them apply the writes in the same order. That holds even if its request is stopped or its replica leaves, and for a replica that joins late or gave up its copy. If it happens, its writer, unless stopped, gets its own outcomes, whichever thread applied it.
2. A list's writes happen in order and unbroken, and no read sees some of them without the rest.
3. A read sees every write that finished before it began, whichever replica each of them used.
4. A request whose write is in the log is never reported as having had no effect, and every read that begins after a stop's report agrees with it.
5. No log entry is overwritten while a replica still needs it, and the log never grows past its size.
6. No replica stops the writers by being idle, by leaving or by being stopped as it joins. That holds even if the log is long and their requests have little memory, or if the process's memory ran out, within the limits that README.md gives. When the log fills, they help the furthest-behind replica first.
7. No place or copy is kept for good. Both come back once their replica has left and no call on it is running. If a join, a `leave` or that last call was stopped, they do so by the next join, or when a writer would otherwise have to help that replica. A temporary replica leaves by that same deadline once its request has ended, and never sooner by itself.
8. A stopped `leave` has either removed the replica or done nothing, and `leave` never waits for an idle or stopped thread.
9. There's at most one copy more than there are replicas, counting any whose place or copy hasn't come back yet. Memory doesn't grow with the number that have come and gone.
10. A Replica only reaches the structure that it joined. Once it has left, no new call on it reads or changes anything, least of all the replica in its place. Handles from different joins are never equal.
11. A read of an up-to-date replica takes only that replica's own locks, except that the first after a stopped write asks the log. One that is behind catches up only as far as it has to.
12. No read makes a copy or waits for one, except on a replica that gave up its own under `idle_writes`, and none waits for another replica's copy to be freed. A write waits for another's copy to be made or freed only if the log is full meanwhile, or its own replica needs one too.
13. So long as `max_replicas` is at most 128, a slow query never holds up a read on another replica, whichever joined first. One on a `slow_reads` replica holds up no call on another while the log has room.
14. A list that's longer than the log counts as filling it. Once `write_all` has returned from one, no write that begins later has to apply it for anyone.

## Other rules
- A list that's stopped or refused before it's logged may still have taken up room in the log, and so have had idle replicas helped.
- A replica that's helped is taken one batch further at a time, if it has a copy and keeps it. One with no copy counts as being where the spare last reported. Of several that are equally far behind, the spare is helped first, and then the one that joined first.
- A replica keeps its copy, however idle, while a writer is still due an outcome from it.
- A join that's stopped after its very last step counts as having returned, so its replica stays unless it's temporary.
- A temporary replica that's joined outside any request or isolated call lasts as long as its thread: for good on main's, and to the end of `cores.each` on another's.
- A read or write on a replica that has left is refused under its old place's lock, so it may wait for the replica that's there now, even if that has `slow_reads`. So may a call that was under way as its replica left.
- `leave` doesn't count as a side effect of its request, since it's safe to repeat.
