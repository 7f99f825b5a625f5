# Reviews

## 2027-01-08, at d43b3cd
One small bug, in speed. I saw no wrong answer, lost write, half-applied list, leak or crash. Times are from four cores.

### Bug: overlapping lists make a busy replica give up its copy
- **Input.** Share a table of 2,000,000 routes, with `log_size: 10_000` and `idle_writes: 5000`. A and B join. One thread reads B without a pause. Two others each give A five lists of 20,000 routes, at the same time.
- **Right answer.** B keeps its copy, and no read waits for one. `new` says that `idle_writes` frees the copy of an *unused* replica, and README.md that it's for idle ones, and that a list counts as its writes would. Given the same writes singly, B's slowest read took 1 ms in 20 runs.
- **What it did.** In 18 of 20 runs, a read of B took 65 to 144 ms, the time of a copy. A trace in a scratch build confirmed that B gives its copy up, sometimes before any list is in the log.
- **Its range.** It happened in 3 of 20 runs with just one list from each thread. With the default `log_size` and `idle_writes: 1000`, three threads with ten lists of 2,000 each did it in 18 of 40. I never saw it with one deploying thread, or without `idle_writes`.

### For the owner to decide
1. **A stopped deploy can be reported as having happened, and yet not show.** NOTES.md allows this "until the next write", which on a quiet site may be the next deploy. A job that trusts the report won't try again.
   - With 500 routes, A and B join. An isolated call with `memory: 24_500` builds a list that changes all 500, gives it to A, and is stopped with `had_side_effect: true`. A second later A and B both still read the old pages, while a replica that joins reads the new ones. Of 16 memory limits that stopped it with a side effect, 12 left a replica with old pages.
   - With 32 replicas, I looped lists of two under 1 ms of CPU time. After 110 of 400 stops A or B lacked the last list, and after 68 the two disagreed.
   - Should a read that begins after the report has come back see the list?
2. **The first write after a long list pays for it on every idle replica, and on the spare.** README.md says that writers help, but not that this cost falls on the next writer and not on the deploy.
   - With 2,000,000 routes, the default options and eight idle replicas, a whole-table list took 0.18 s, and the next single write 1.7 s. Under a limit of 50 ms of CPU time, nine single writes in a row were stopped before one got through. After the same deploy as single writes, the slowest later write took 2 ms.
   - With 16 idle replicas, that next write took 180 ms for 200,000 routes, and 9 ms for 20,000.
   - Should a visitor's write bear that?

### What else I tried
- 5,000 random runs of joins, leaves, reads, writes and lists against a plain counter. `log_size`, `batch_size` and `idle_writes` went from 1 to 2^56, and lists from empty to just past two logs of the default size.
- Limits on CPU time and memory around joins, leaves, writes that remove a temporary replica, and lists, 40 times each with 1,000,000 routes. Memory stayed level.
- Writes and temporary joins from a cleanup, after a panic or a limit, on four cores. A panic in `answer`. A list in a nested isolated call, whose side effect reached the outer report.
- Single writes, joins and reads against three threads that deploy without a pause. None starved.
- A slow read on the first two and last two of 128 replicas, beside a second structure with 128. It held up no other.
- An HTTP server on four cores, with 12 kept-alive callers making deploys, reads and temporary joins for 24 s. No call was refused, and memory stayed under 50 MB.
- The gap that README.md names about freeing a list: with 2,000,000 routes, the slowest write while it left the log took 21 ms.
