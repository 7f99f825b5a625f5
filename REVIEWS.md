# Reviews

## 2027-01-08, at d43b3cd
One small bug, in speed. I saw no wrong answer, lost write, half-applied list, leak or crash. Times are from four cores.

### Bug: overlapping lists make a busy replica give up its copy
- **Input.** Share a table of 2,000,000 routes, with `log_size: 10_000` and `idle_writes: 5000`. A and B join. One thread reads B without a pause. Two others each give A five lists of 20,000 routes, at the same time.
- **Right answer.** B keeps its copy, and no read waits for one. `new` says that `idle_writes` frees the copy of an *unused* replica, and README.md that it's for idle ones, and that a list counts as its writes would. Given the same writes singly, B's slowest read took 1 ms in 20 runs.
- **What it did.** In 18 of 20 runs, a read of B took 65 to 144 ms, the time of a copy. A trace in a scratch build confirmed that B gives its copy up, sometimes before any list is in the log.
- **Its range.** It happened in 3 of 20 runs with just one list from each thread. With the default `log_size` and `idle_writes: 1000`, three threads with ten lists of 2,000 each did it in 18 of 40. I never saw it with one deploying thread, or without `idle_writes`.

### For the owner to decide
1. **A stopped deploy can be reported as having happened, and yet not show.** NOTES.md allows this "until the next write", which on a quiet site may be the next deploy. A job that trusts the report won't try again.
   - With 500 routes, A and B join. An isolated call with `memory: 24_500` builds a list that changes all 500, gives it to A, and is stopped with `had_side_effect: true`. A second later A and B both still read the old pages, while a replica that joins reads the new ones. Of 16 memory limits that stopped it with a side effect, 12 left a replica with old pages.
   - With 32 replicas, I looped lists of two under 1 ms of CPU time. After 110 of 400 stops A or B lacked the last list, and after 68 the two disagreed.
   - Should a read that begins after the report has come back see the list?
2. **The first write after a long list pays for it on every idle replica, and on the spare.** README.md says that writers help, but not that this cost falls on the next writer and not on the deploy.
   - With 2,000,000 routes, the default options and eight idle replicas, a whole-table list took 0.18 s, and the next single write 1.7 s. Under a limit of 50 ms of CPU time, nine single writes in a row were stopped before one got through. After the same deploy as single writes, the slowest later write took 2 ms.
   - With 16 idle replicas, that next write took 180 ms for 200,000 routes, and 9 ms for 20,000.
   - Should a visitor's write bear that?

### What else I tried
- 5,000 random runs of joins, leaves, reads, writes and lists against a plain counter. `log_size`, `batch_size` and `idle_writes` went from 1 to 2^56, and lists from empty to just past two logs of the default size.
- Limits on CPU time and memory around joins, leaves, writes that remove a temporary replica, and lists, 40 times each with 1,000,000 routes. Memory stayed level.
- Writes and temporary joins from a cleanup, after a panic or a limit, on four cores. A panic in `answer`. A list in a nested isolated call, whose side effect reached the outer report.
- Single writes, joins and reads against three threads that deploy without a pause. None starved.
- A slow read on the first two and last two of 128 replicas, beside a second structure with 128. It held up no other.
- An HTTP server on four cores, with 12 kept-alive callers making deploys, reads and temporary joins for 24 s. No call was refused, and memory stayed under 50 MB.
- The gap that README.md names about freeing a list: with 2,000,000 routes, the slowest write while it left the log took 21 ms.

## 2027-01-08, at 25f8a1b
Three bugs, of which the first takes a server down. I saw no wrong answer or lost write. The code is the same as in the review above, whose findings still stand. I called it from a separate project, with the default options, on four cores.

### Bug 1: one join that doesn't fit in memory stops every later write, and a whole server
- **Input.** Set `STET_MEMORY=400M`, and share a table of 2,000,000 routes, `/page/0` and so on. A joins, and the process uses 252 MB. An isolated call does `join(temporary: true).read("/x")`. Then 3,000 isolated calls each set /x through A, and five more try that join.
- **Right answer.** That join may be stopped, but its copy is freed and the writes go on. NOTES.md's rules 4, 15 and 16 say that a stopped join never stops the writers, and that its copy is freed by the next join. README.md says that "a stop leaves nothing behind for good".
- **What it did.** The join was stopped, and the process stayed at 374 MB. All 3,000 writes were stopped for memory, though 3,000 before the join had all worked. The five joins were stopped too, and freed nothing. Three seconds later, so were 3,000 more writes. It only recovered once main itself, outside any request, had made a log's worth of writes.
- **In an HTTP server** with the same table and limit, one request with that join left it unable to answer anything, even a read. Every call was reset or timed out for the minute that I watched, and the process didn't exit, so a supervisor wouldn't restart it.
- **Its range.** The isolated calls did this at 340, 370 and 400 MB, and not at 430. The server did it at 360, 400 and 410 MB, and not at 420. At 400 MB it did so on four cores too.

### Bug 2: slow reads on a replica of their own hold up another replica's writes, and the reads beside them
- **Input.** Share that table. A and B join. One thread gives B nothing but scans of the whole table, of about 20 ms each, without a pause. Once a second, another thread runs two tasks, as a server's core would. One makes a single write through A, and the other sleeps 2 ms and then reads one route from A.
- **Right answer.** Both are quick, as the log is nearly empty. README.md advises giving slow reads a replica of their own, says that they never hold up another replica's reads (as does rule 10), and only warns that a writer may wait "where they're mixed with quick ones".
- **What it did.** All 20 writes took 188 to 316 ms, which is about ten scans. Each read of A began that late, since its thread was waiting in the write. A write behind one plain lock waited about as long.
- **Its range.** With queries of 0.3 s, a write took 2.5 s. A write during B's first query took 0.03 ms, and one during its fifth in a row with no write between them waited for it.

### Bug 3: a structure that holds an array costs 128 copies, and some reads copy it
- **Input.** The structure is `data Flat { pages: [Int; 131072] }`, which is 1 MB. A write adds 1 to one item, and a query returns one. In main, A and B join, A makes 10,000 writes, and B makes 10,000 reads. Last, an isolated call reads A once.
- **Right answer.** There are three copies (rule 12), and no read makes one (rule 9). Nothing says that a structure can't hold an array.
- **What it did.** `new` took 130 MB before any replica had joined, and 1,040 MB for an array of 8 MB. Each read and each write took about 190 µs, nearly all of it in copying and filling memory. Without the isolated call at the end, a read took 6 ns.
- **Its range.** The memory was taken in every program that I measured. With 256 KB, calls from main or from an isolated call took 30 µs, while reads inside `cores.each` or an HTTP handler were quick. With a List in place of the array, neither happened. The compiler's `task-stack` warning advises that, but only if the program has tasks and the array is large, and it names neither cost.

### What else I tried
- README.md's example, through `stet add` in a new project.
- bench/main.stet before and after the ticket for lists, twice each. Reads and writes are no slower, within this machine's drift.
- Writes from `tasks.map`, `race`, `workers`, `cores.map` and `without_blocking` inside a call that then panics. Each report had its side effect, and `backoff.retry` didn't repeat a write made on another core.
- Lists and temporary replicas on the threads of `cores.with_threads`, with a log of two. No write was lost, and no replica left early.
- Joins and leaves inside isolated calls, with 2,000,000 routes. They took the same time and memory as in main, even with `memory` at 1 MB.
- An `apply` that makes `Frozen` values, with up to eight idle replicas. No request with 1 MB was stopped for what it replayed for them.
- A slow read on each place in turn, after 500 replicas had come and gone, with `max_replicas` at 3, 100 and 128. It held up no read on another thread.
