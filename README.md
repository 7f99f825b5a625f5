# replicas
Makes an ordinary single-threaded data structure shareable, by keeping a copy of it for each group of threads. Writes go into one bounded circular log, and each copy, or *replica*, replays them when it's next used. A read sees every write that finished before it began.

## Using it
Add the package with `stet add DIR local/replicas`, and put `may use tasks`, indented, under its entry in package.stet.

```stet
import cores
import local/replicas { Structure }
import tasks

data Routes { pages: Map<Text, Int> = Map() }
data Route { path: Text, page: Int }

Routes is Structure {
  // A write. This one's outcome is the number of routes.
  fn apply(edit self, route: Route) -> Int {
    @pages[route.path] = route.page
    @pages.size
  }

  // A read.
  fn answer(self, path: Text) -> Int? { @pages.get(path) }
}

fn main() {
  with replicas.Shared = replicas.new(Routes {}) {
    // Each of these groups retires when its work is done.
    cores.each(4, core => {
      routes = replicas.join<Routes>()
      _ = routes.write(Route { path: "/page/{core}", page: core })
      _ = routes.leave()
    })

    // This is a deploy. No read finds the shop without its cart.
    site = replicas.join<Routes>()
    counts = site.write_all([Route { path: "/shop", page: 10 }, Route { path: "/cart", page: 11 }])
    Console.print("there are now {counts[1]} routes")

    // This job's replica leaves by itself, even if the job panics or meets a limit.
    found = tasks.isolated(() => replicas.join<Routes>(temporary: true).read("/page/3"))
    if found is some(page) { Console.print("found page {page}") }
  }
}

test "one replica sees another's write" {
  with replicas.Shared = replicas.new(Routes {}) {
    (a, b) = (replicas.join<Routes>(), replicas.join<Routes>())
    expect a.write(Route { path: "/tea", page: 7 }) == 1
    expect a.leave()
    expect b.read("/tea") == 7
    expect a.read("/tea") fails replicas.HasLeft {}
  }
}
```

| Call | What it does |
|-|-|
| `new(initial, log_size = 1024, max_replicas = 128, idle_writes = none, batch_size = 1024)` | Returns the provider for `Shared`. Put its `with` around the call that starts the threads. |
| `join<S>(temporary = false, slow_reads = false)` | Adds a replica, from any thread at any time, or fails with `TooManyReplicas` if there are `max_replicas` already. It takes as long as a copy of the structure does. Threads that use the same replica are a group. |
| `replica.read(query)` | Returns what your `answer` does, or fails with `HasLeft`. |
| `replica.write(write)` | Returns what your `apply` did for this write, or fails with `HasLeft` and does nothing. |
| `replica.write_all(writes)` | Makes a list of writes as one, and returns their outcomes in order, or fails with `HasLeft` and does none of them. |
| `replica.leave()` | Removes the replica, from any thread. Returns false if it had left already. |

For several kinds of write or query, use a variant, as demo/ does. Build that with `stet build demo/main.stet -o tmp/demo`.

- **A panic in `apply` ends the process,** as in any method that edits a locked value. Refuse a bad write by its outcome.
- **A write that hasn't returned yet may show on one replica before another.** No replica ever goes backward.
- **A write is a side effect of its request,** from the moment that it's in the log. So `backoff.retry` won't repeat it, and if a limit stops a write, the report's `had_side_effect` says whether it happened. Every read that begins after that report, on any replica, agrees with it. To retry writes that are safe to repeat, pass `should_retry: _ => true`. Inside `backoff.retry`, or any closure whose failures are fixed, catch `HasLeft` yourself.
- **Structures of different types can be shared at once.** A call panics unless the nearest `with` for its replica's type is the one that it joined. So to share two of one type, wrap one in a type of its own.
- **Join once for each group, and not for each request.** A join copies the whole structure.
- **The log keeps its last `log_size` writes,** even once every replica has applied them, except for a list that's longer than the log. If writes are large, make it short. They count toward the memory limit of a `tasks.isolated` call that made them.
- **Give slow reads a replica of their own, and join it with `slow_reads: true`.** A write or list through another replica then never waits for a query on it, unless the log is full. That happens if a whole log is written between the starts of two of its queries. Each of its reads takes one more lock, and it's like any replica otherwise.
- **Without `slow_reads`, slow queries can hold up every group's writes,** even on a replica of their own and with an empty log. If they come without a pause, one write may wait for about ten of them, and its thread can serve no reads meanwhile.
- **Keep `max_replicas` at 128 or less if you can.** Past that, Stet may give two replicas the same lock, and then a slow read on one can hold up the other's.

### Several writes as one
`write_all` takes a list of your structure's ordinary writes, of any length. What's said of a write elsewhere on this page goes for a list too.
- **They happen in order, with no other write between them.** Each outcome is what `write` would have returned at that point.
- **Every read sees all of the list or none of it,** on every replica. Two reads can fall on either side of a list, so ask for pages that have to match in one query.
- **Nothing is undone.** If your `apply` refuses one write by its outcome, the others still happen.
- **If its request is stopped, all of it happens or none,** and the report's `had_side_effect` says which.
- **An empty list** returns an empty list and is no side effect. It still fails with `HasLeft` on a replica that has left.
- **A replica's reads wait while it applies a list,** which is one step that no limit interrupts.
- **A list that's longer than the log bears its own cost.** Before `write_all` returns, it applies the list to every replica and the spare, and frees it. So it takes longer for each replica, and may wait for a query on any. No write that begins afterward has to apply it for anyone. **One that overlaps the deploy, or follows a stopped one, may still have to,** so give a deploy the CPU time to finish.
- **A shorter list is applied as single writes are,** when a replica is next used or the log fills. The write that later pushes it out of the log frees it, and calls that need the log wait for that.
- **A list counts as its writes would** toward `log_size`, `batch_size` and `idle_writes`, up to one whole log. Since it's never split, the log or a batch can be over by one list for each thread that's writing one.

### Leaving
A replica lasts until it leaves, or the `with` block ends. Any may leave, even the last, and any number may come and go.
- **Once `leave` has returned, every new call fails with `HasLeft`,** through any copy of the handle, even if another replica has its place. A call that's under way either finishes or fails in the same way. A write that got into the log always returns its outcome.
- **Its copy and its place come back once no call on it is running.** `leave` frees the copy, or else the last write to finish does. `leave` may wait for a query that's running on that replica.
- **A temporary replica leaves by itself,** once the request or `tasks.isolated` call that joined it has ended in any way. That happens by the next join, or when a writer would otherwise have to help it, and until then its calls work as usual. That join or write frees the copy, and first waits for any query that another thread is still running on it. Call `leave` to have the memory back sooner.
- **A stop leaves nothing behind for good.** If a join, a `leave` or a replica's last write is stopped, the place and the copy come back by that same deadline. A stopped `leave` has either removed the replica or done nothing.

### Who waits for a copy
There's one copy for each replica, however idle, and one *spare* that nobody reads. It makes no difference to a replica whether it joined first.

| Call | Does it wait for a copy? |
|-|-|
| `join` | Yes. It makes one, or now and then two if the log fills meanwhile. Joins that overlap take turns. |
| `read` | No, even if it's a new or long-idle replica's first. At most it replays one log of writes, in which a list is never split. |
| `write`, `write_all` | Only if the log fills while one is made. A join first makes room for `log_size` writes, so choose a size that outlasts a copy. On a full log, it may also have to free a copy that an ended request left. |
| `leave` | No. It frees one, with no lock held. |

- **To save memory on idle replicas, pass `idle_writes`.** A replica then gives up its copy once it's a whole log behind and has been helped through that many more writes. Its next calls wait for a new one, as a join would, but no other replica's reads do. Each time, that replica gets twice as long.
- **Don't join under a CPU limit that's shorter than a copy takes.** The others carry on, and a stopped join gives its place back, but it will never get through.

### How much room a join needs
A join needs room for one more copy. **Choose a memory limit of at least 1.25 times what the process uses with every copy that it can have at once,** counting the spare, temporary replicas that haven't left yet, and what later writes add to each. With 2,000,000 routes and two replicas, that's about 500 MB. With less:
- **A request's join is stopped if its copy takes the process past 27/32 of the limit,** which is where Stet stops shared values from growing. The copy is freed as the request stops, and the others carry on. Requests on other threads may be stopped too in the moment before that.
- **Stet may end the process if the copy takes it a quarter past the limit,** since a copy can't be stopped halfway.
- **A join that only just fits keeps its copy.** If writes then add enough, they're stopped until that replica leaves. Past 15/16 of the limit every request is, and so none can make it leave.
- **A replica that gave up its copy takes a new one even if that doesn't fit.** So count it too, if it may be used again.

## How it works
- **A read** looks at its replica's *notice*, which says how much of the log it has to see, and then queries the replica. Both locks belong to its group. Only a replica that's behind its notice visits the log, and it replays up to there and no further.
- **A quiet replica subscribes,** once a few reads in a row have found no new write. Its reads then skip the notice and take one lock, in shared mode, until the next writer alerts it. If writers have had to queue to do that, it goes without subscribing for a while.
- **A replica with `slow_reads`** never subscribes, and tells the log whenever it has moved, so writers have no need of its lock. Its join waits for any writer that's on its way to alert the last replica in that place.
- **A write** leaves a *warning* on every replica's notice, and alerts any that have subscribed. It then appends to the log, raises the notices as it takes its warnings back, and replays its own replica up to that entry. So it costs more for each replica that there is, and nothing for those that have gone.
- **A stopped write** leaves its warnings behind. A read that finds one from a request that has ended catches up to the log's tail.
- **A list** is one entry, so a replica applies all of it under one hold of its lock. Its writer first appends a *blank* entry for each of its other writes, up to a whole log. Otherwise the log could keep `log_size` whole deploys, and a read might have to replay them all. If it's longer than the log, its writer then helps every replica past it, furthest behind first.
- **If the log is full,** the writer catches up the furthest-behind replica itself, or frees its copy if `idle_writes` says to. The spare is helped in the same way, so it costs writers what an idle replica does. No call ever waits for an idle or stopped thread.
- **Catching up goes a batch at a time,** of at most `batch_size` entries. So a request needs little memory however long the log is, and one that's stopped leaves less for the next to do.
- **A join** catches the spare up, and takes a frozen snapshot of it. The spare then makes itself a new copy, under its own lock alone, and the replica gets the old one. Until then only the join's request holds that, so a stop frees it. If writers have left it behind meanwhile, the join makes another, and this time puts the snapshot in the replica first. A replica that gave up its copy always does that.
- **A leave** marks the replica's slot, which then refuses new calls, and closes the log to its writes. Once no writer is due an outcome, it empties the slot and frees the place. Any thread can repeat or finish those last steps. No two replicas ever have the same number, so a slot can tell an old handle from its new replica's.
- **The log notes which request is joining or leaving,** or has a temporary replica. A join, or a writer who finds the log full, does what's left for one that has ended.

replicas.stet has those steps, log.stet the ring, roster.stet the places, and replayer.stet one copy. shared_log.stet, slots.stet, spare.stet and notices.stet share them between threads, and identity.stet tells one shared structure from another.

## Speed
These were timed on a virtual machine with four cores, whose speed drifts by as much as a factor of two, so compare only within a table. Build a benchmark as in `stet build bench/site.stet -o tmp/site`.

bench/site.stet is a busy site with 20,000 routes. Each core makes 20 million calls, of which one in 1,000 is a write, and there are ten deploys, three idle replicas and five that join.

| Replicas | A call, on each core | Peak memory |
|-|-:|-:|
| 1 core a replica | 170 ns | 29 MB |
| 2 cores a replica | 195 ns | 24 MB |

About two thirds of that time is in the site's own Map, whose cache misses can't overlap from one lock to the next. If a request needs several paths, put them in one query.

test/waits.stet has 2,000,000 routes, and one copy of those takes about 75 ms. While ten replicas joined a busy site, the slowest read took under 0.5 ms. A read after 12,000 writes elsewhere took under 0.1 ms, and so did the slowest of 1,000 writes during a join. Freeing a copy takes about 30 ms, and meanwhile the other groups' slowest call took 0.2 ms.

With 200,000 routes, two replicas needed 61 MB, and 100 more took that to 1,684 MB. Once those had left, a write was as quick as before they came, and within three seconds the process was back to 61 MB.

With two replicas, a deploy of 20,000 routes took 0.9 ms as a list and 4 ms as single writes. After 1,000 of those lists, the process needed 6 MB, and an idle replica's read took 0.03 ms. A deploy of 2,000,000 routes took 0.11 s for each copy, which is 0.35 s with two replicas and 1.1 s with nine. The slowest of the next 3,000 writes took 1 ms.

A write to a counter took 0.4 µs with two replicas and 2.6 µs with 32. Beside queries of 0.1 s on another replica, a write took under 0.1 ms with `slow_reads`, and 0.85 s without. With two replicas, a structure that holds an array of 1 MB needed 7 MB, and each call took under a microsecond.

bench/main.stet compares replicas with one lock, in millions of calls a second.

| Routes | Load | One lock | 2 cores a replica | 1 core a replica |
|-:|-|-:|-:|-:|
| 1,000 | only reads | 114 | 95 | 103 |
| 1,000 | 1% writes | 38 | 13 | 20 |
| 100,000 | only reads | 23 | 17 | 16 |
| 100,000 | 1% writes | 15 | 6.2 | 6.6 |
| 100,000 | 10% writes | 4.1 | 2.5 | 2.9 |
| 100,000 | 0.1% writes, while one core scans the table | 2.3 | 5.2 | 8.9 |

Stet's own lock already lets readers run side by side, so measure before you switch. Replicas win where writers and slow readers hold everyone else up. Elsewhere one lock is faster, since a write has to tell every replica twice, and the copies need more cache. Start with a replica for each core. More than four cores haven't been timed.

## What's proved, and what's tested
These are proved for any structure, any size of log, any number of threads and of replicas that come and go, and any order of their steps, even if some threads stop for good partway:
- **A read sees every write that finished before it began.** Its answer is what one plain structure would give after all the writes up to some point in the log, and no replica goes backward. That covers a replica that subscribes, joins late or gave up its copy.
- **A read sees a stopped write too, if that happened.** The only writes in the log that a read can miss are those whose requests were still running when it looked at its notice. A replica whose reads skip the notice has every write in the log.
- **Every replica applies the same writes in the same order, once each,** counting those already in the copy that it starts from. A write that's stopped is in that order for every replica or for none.
- **A writer gets the outcome of its own write,** whichever thread applied it. Its replica keeps its copy, and the outcome, until then, even if it has left.
- **No read sees some of a list's writes without the rest.** A list does just what its writes would do one after another, and a read that begins after `write_all` has returned sees all of it.
- **A list happens nowhere, or once on every replica that stays,** in order and unbroken, even if its call is stopped or its replica leaves. Its writer gets one outcome for each write, which is what a plain structure would return at that point. One that fails with `HasLeft` isn't in the log.
- **A list that's longer than the log doesn't return until every copy is past it,** including the spare and any that a replica gets later. No later call is handed that list to apply. A shorter list or a single write never does that work.
- **No writer is sent to alert a replica with `slow_reads`,** whoever had its place before. A write takes no other replica's lock but for an alert, unless the log is full as far as it has been told, or the write is a list that's longer than the log.
- **A join leaves nothing in its replica until the spare has been asked for its copy, and asked again.** Until then only its request holds the snapshot. That Stet stops it there if the copy doesn't fit, and frees the copy, is only tested.
- **An empty list never reaches the log.** It returns an empty list, unless its replica has left.
- **No entry is overwritten while a replica needs it.** The log never holds more than `log_size` entries, nor a batch more than `batch_size`. An entry is one write, one whole list or a blank, so that alone doesn't limit their memory.
- **When the log is full, the furthest-behind replica is helped first,** counting the spare as one. The log is only full if, as far as it has been told, one of them is a whole log behind. Otherwise a writer only catches up its own replica, the spare if it needs a copy, a replica that has left, as far as that one's last write, or those that lack its own long list.
- **A replica has a copy of its own from when `join` returns.** Until it leaves, it only gives that up if you passed `idle_writes`.
- **A read on a replica with its own copy stays away from the spare,** and never changes the log, except that one with `slow_reads` says how far it has got. It only visits the log if its replica has been told of writes that it lacks, or a writer was stopped, and doesn't chase those that come later.
- **No read or `leave` takes the lock of any place but its own.** A join only takes another's to finish what a request that has ended, or a replica that has left, still needs done.
- **Once `leave` has returned, every new read or write on that replica fails.** It's refused at its first step, before it has changed anything. No call is refused on a replica that hasn't left. A call that was still running on it never reads or changes the copy of the one in its place.
- **A replica leaves in one step, and just one call can take it.** So `leave` returns true at most once, and a stopped one has done that or hasn't. No other replica leaves with it.
- **Leaving loses no write.** One that fails with `HasLeft` isn't in the log, and one that's in the log doesn't fail.
- **`leave` gives the place back before it returns,** unless a writer is still due an outcome. The log then keeps nothing for that replica.
- **A join is only refused if every place is taken.** Its handle equals no earlier one, and its count toward `idle_writes` starts afresh.
- **A replica never leaves by itself while the request that joined it is running,** and never at all once an ordinary join has returned. That's proved of the record of who has joined, in roster.stet. The calls in shared_log.stet that fill in and consult that record are only tested.

The proof has two halves. proved.stet takes the real steps of the log, the spare, the slots and the notices in any order, where each step requires certain facts that an earlier one taught. call_order.stet proves that the real `join`, `read`, `write`, `write_all` and `leave` learn those facts first. past.stet has the plain structure that copies are compared with.

**Where the proofs stop**
- Three things were only checked by reading: that the two halves' conditions match, that only a write's own thread collects its outcome, and that a request makes one write at a time.
- They assume that a request counts as ended by the time that its stop is reported. test/reports.stet tries that with real limits.
- The proofs assume that Stet's locks make each step atomic and send it to the right replica.
- An outcome is dropped once its writer's request has ended. Telling whose it is, which request made a join, and whether a request has ended, is only tested.
- They assume that your `apply` and `answer` return, and that `tasks.Notify.new` never repeats a key.
- They assume that you leave the fields of what `new` returns alone. Stet needs those to be `pub`.
- They don't say that a call ever returns. That's only tested, and so is that an idle replica never stops the writers.

**Checked at run time.** The code still checks for a gap in a batch, and for a lost copy or outcome. Any of those would end the process, and so would a count of writes or joins that overflowed. `write` checks that it got one outcome, and `write_all` that it got a list. A join checks that its replica hasn't left before it returns. Every call checks that its Replica joined this `with` block, and is proved to take no lock until it has. A stray one ends only its request.

**Only tested**
- When a replica subscribes, pauses or gives up its copy. The proofs only say that doing so loses nothing.
- That a join which doesn't fit in the process's memory stops nobody else. test/tight.stet tries tables on both sides of a limit.
- That a replica with `slow_reads` keeps the log told, so that the log is only full on its account when it really is a whole log behind, and that its join knows of every alert that's on its way. queries.tests draws calls that mustn't take its lock, and test/slow_reads.stet times writes.
- That a long list is freed by its own writer, and that later writes are quick. test/long_lists.stet limits their CPU time.
- That a structure which holds an array isn't copied by a call, or once for each place. test/arrays.stet measures both.
- That a list has as many blanks as it should, and so how many writes the log and a batch can hold. replicas.tests counts them, and test/deploys.stet measures memory.
- That a temporary replica, a stopped join, a stopped `leave` or a last running write does give its place back, and in time. tests/leaving.tests and stops.tests check those deadlines.
- That a copy is freed with no lock held, that memory doesn't grow as replicas come and go, and that writes are as quick afterward. test/waits.stet and test/turnover.stet measure those.
- That copying only happens under the spare's lock, since a proof can't see what Stet copies, and that a write doesn't wait for it while the log has room. test/waits.stet times both.
- That the others carry on after a stop, and that its report says whether its write or list happened. stops.tests stops a write, a list, a read, a join and a leave at each step. test/limits.stet has real limits on CPU time and memory stop them, including while a copy is made, and has requests with little memory get through a long log. test/deploys.stet does the same for lists.
- The whole package together. The tests compare generated steps with a plain list and a plain table of routes, and simulate up to six threads in many orders. test/stress.stet runs eight real ones, and test/deploys.stet races lists against reads, joins and a leave.
