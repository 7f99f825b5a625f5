# replicas
This package lets many threads share an ordinary single-threaded data structure, such as a site's table of routes. Each group of threads reads a copy of its own, called a *replica*. Writes go into one bounded log, and each replica applies them when it's next used.

## When to use it
Use it when writers and slow readers behind one lock hold everyone else up. **Otherwise one lock is the better choice,** so measure before you switch. Stet's own lock already lets readers run side by side, while here every write has to tell every replica, and every copy takes memory and cache.

bench/main.stet compares the two, in millions of calls a second on four cores.

| Routes | Load | One lock | 2 cores a replica | 1 core a replica |
|-:|-|-:|-:|-:|
| 1,000 | only reads | 184 | 166 | 166 |
| 1,000 | 1% writes | 46 | 18 | 23 |
| 100,000 | only reads | 51 | 37 | 33 |
| 100,000 | 1% writes | 31 | 13 | 11 |
| 100,000 | 10% writes | 8.9 | 3.7 | 3.6 |
| 100,000 | 0.1% writes, while one core scans the table | 8.7 | 14 | 16 |

Start with a replica for each core. The figures on this page come from a virtual machine whose speed drifts by as much as a factor of two, and more than four cores haven't been timed.

## Sharing a table
Add the package with `stet add DIR local/replicas`, and put `may use tasks`, indented, under its entry in package.stet. Then give your structure an `apply` for its writes and an `answer` for its queries.

```stet
import cores
import local/replicas { Structure }

data Routes { pages: Map<Text, Int> = Map() }
data Route { path: Text, page: Int }

Routes is Structure {
  // Makes a write, and returns its outcome. Here that's the number of routes.
  fn apply(edit self, route: Route) -> Int {
    @pages[route.path] = route.page
    @pages.size
  }

  fn answer(self, path: Text) -> Int? { @pages.get(path) }
}

fn main() {
  // This has to go around the call that starts the threads.
  with replicas.Shared = replicas.new(Routes {}) {
    // Each thread uses a replica of its own, and leaves when its work is done.
    cores.each(4, thread => {
      routes = replicas.join<Routes>()
      _ = routes.write(Route { path: "/page/{thread}", page: thread })
      _ = routes.leave()
    })

    // No read finds the shop without its cart.
    site = replicas.join<Routes>()
    counts = site.write_all([Route { path: "/shop", page: 10 }, Route { path: "/cart", page: 11 }])
    Console.print("there are now {counts[1]} routes")

    if site.read("/page/3") is some(page) { Console.print("/page/3 is page {page}") }
  }
}
```

It prints:

```text
there are now 6 routes
/page/3 is page 3
```

For several kinds of write or query, use a variant, as demo/routes.stet does.

| Call | What it does |
|-|-|
| `new(initial, log_size = 1024, max_replicas = 128, idle_writes = none, batch_size = 1024)` | Returns the provider for `Shared`. A replica can fall `log_size` writes behind before writers have to catch it up, which they do `batch_size` writes at a time. |
| `join<S>(temporary = false, slow_reads = false)` | Adds a replica, from any thread at any time. It fails with `TooManyReplicas` if there are `max_replicas` already. To make a group, give its result to several threads. |
| `replica.read(query)` | Returns what your `answer` does. |
| `replica.write(write)` | Returns what your `apply` did for this write. |
| `replica.write_all(writes)` | Makes a list of writes as one, and returns their outcomes in order. |
| `replica.leave()` | Removes the replica, from any thread. It returns false if the replica had left already. |

## Limits and warnings
A *request* here is a server's request or a `tasks.isolated` call. It's *stopped* if it panics, or meets a limit on CPU time or memory.

### Your structure
- **A panic in `apply` ends the process.** Refuse a bad write by its outcome.
- **Structures of different types can be shared at once.** A call panics unless the nearest `with` for its replica's type is the one that it joined. So to share two of one type, wrap one in a type of its own.

### Reads
- **A write that hasn't returned yet may show on one replica before another.** Two reads can also fall on either side of a write or a list, so ask in one query for pages that have to match. That's quicker, too.
- **Give slow queries a replica of their own, and join it with `slow_reads: true`.** Otherwise they can hold up every group's writes, and one write may wait for about ten of them, while its thread serves nobody. With `slow_reads`, each read takes one more lock, and writes elsewhere only wait if the log is full. That happens if a whole log is written between the starts of two queries.
- **Keep `max_replicas` at 128 or less if you can.** Past that, two replicas may share a lock, and then a slow query on one can hold up the other's.

### Writes
- **A write is a side effect of its request,** so `backoff.retry` won't repeat it unless you pass `should_retry: _ => true`. Inside `backoff.retry`, or any closure whose failures are fixed, catch `HasLeft` yourself. If the request is stopped, its report's `had_side_effect` says whether the write happened.
- **The log keeps its last `log_size` writes,** even once every replica has applied them, so make it short if they're large. They count toward the memory limit of a `tasks.isolated` call that made them.
- **Each replica makes a write cost more.** A write to a counter took 0.08 µs with two replicas, and 0.4 µs with 32.

### Lists
What this page says of a write goes for a list too.
- **Nothing is undone.** If your `apply` refuses one write by its outcome, the others still happen. An empty list is no side effect, though it still fails on a replica that has left.
- **A list is never split.** A replica's reads wait while it applies one, and no limit interrupts that. It counts toward `log_size`, `batch_size` and `idle_writes` as its writes would, up to one whole log. So the log or a batch can be over by one list for each thread that's writing one.
- **A list of more than `log_size` writes is applied to every copy, and freed, before it returns,** and may wait for a query on any replica. With 2,000,000 routes, that took 0.4 s with two replicas and 1.2 s with nine. A write that overlaps it, or follows a stopped one, may have to do that work instead, so give the list the CPU time to finish.
- **A shorter list is freed by the write that pushes it out of the log,** and calls that need the log wait for that.

### Joining and leaving
- **Join once for each group, and not for each request.** A join copies the whole structure, or now and then does so twice, and joins that overlap take turns. A copy of 2,000,000 routes took 15 to 100 ms. Under a CPU limit that's shorter than a copy takes, a join will never get through.
- **Choose a `log_size` that outlasts a copy.** Writes wait for a join if they fill the log meanwhile.
- **A replica lasts until it leaves, or the `with` block ends.** Any may leave, even the last. After that, a read or a write fails with `HasLeft` and does nothing, and one that's under way either finishes or fails in the same way. `leave` may wait for a query on that replica. Its copy and its place come back once no call on it is running.
- **A `temporary` replica leaves by itself,** some time after the request that joined it has ended, and works as usual until then. The next join, or a write that would have to catch it up, waits for any query on it and frees its copy. Call `leave` to have the memory back sooner.

### Memory
There's one copy for each replica, however idle, and one spare from which new ones are made. **Choose a memory limit of at least 1.25 times what the process uses with every copy that it can have at once.** Count temporary replicas that haven't left yet, and what later writes add to each copy. With 2,000,000 routes and two replicas, that's about 500 MB. With less, these can happen:
- A request's join is stopped if its copy takes the process past 27/32 of the limit. The copy is freed, but requests on other threads may be stopped too in the moment before that.
- Stet may end the process if a copy takes it a quarter past the limit.
- A join that only just fits keeps its copy. If writes then add enough, they're stopped until that replica leaves. Past 15/16 of the limit every request is stopped, and so none can make it leave.

To save memory on idle replicas, pass `idle_writes`. An unused replica then gives up its copy once it's a whole log behind and writers have taken it through that many more writes. That number doubles for it each time, and its next calls wait for a new copy. **It takes that copy even if it doesn't fit, which can stop every later request,** so count it too if it may be used again.

## What's proved
These are proved for any structure, any size of log, any number of threads and replicas, and any order of their steps, even if some threads stop for good partway.
- **A read sees every write that finished before it began,** and every one that a stopped request had made. Its answer is what one plain structure would give after the writes up to some point in the log, and no replica goes backward.
- **Every replica applies the same writes in the same order, once each.** A write whose request is stopped, or whose replica leaves, happens on every replica that stays or on none.
- **A writer gets the outcome of its own write,** whichever thread applied it. A write that fails with `HasLeft` isn't in the log, and one that's in the log doesn't fail.
- **A list does just what its writes would do one after another,** with no other write between them, and no read sees part of one. An empty list never reaches the log. Once one that's longer than the log has returned, no later call has to apply it.
- **No entry of the log is overwritten while a replica needs it.** The log never holds more than `log_size` entries, nor a batch more than `batch_size`. An entry may be a whole list, so that alone doesn't limit their memory.
- **When the log is full, the furthest-behind replica is caught up first,** counting the spare as one.
- **Reads stay local.** A read never takes the lock of another replica's place. It only visits the log if its replica is behind or has no copy of its own, or a writer was stopped, and it doesn't chase later writes. It never asks for a copy unless you passed `idle_writes`.
- **No writer is sent to wait for a replica that has `slow_reads`,** unless the log is full as far as it has been told, or the write is a list that's longer than the log.
- **A replica leaves in one step,** so `leave` returns true at most once, and a stopped one has done that or hasn't. Every new read or write on it then fails, and no call is refused on a replica that hasn't left. Its calls never read or change the copy that takes its place. `leave` gives the place back, unless a writer is still due an outcome.
- **A join is only refused if every place is taken,** and its handle equals no earlier one.
- **A replica never leaves by itself while the request that joined it is running,** and never at all once an ordinary join has returned. That's proved of the record of who has joined. Keeping that record is only tested.

The proofs assume that:
- Stet's locks make each step atomic and send it to the right replica, a request counts as ended by the time that its stop is reported, and `tasks.Notify.new` never repeats a key.
- Your `apply` and `answer` return, and you leave the fields of what `new` returns alone.
- The conditions in proved.stet match those in call_order.stet, only a write's own thread collects its outcome, and a request makes one write at a time. These three were only checked by reading.

Every call checks at run time that its replica joined this `with` block, and a stray one ends only its request. The package also checks itself for a gap in the writes, or a lost copy or outcome. Any of those would end the process, and so would a count of writes or joins that overflowed.

## What's only tested
The tests compare generated calls with a plain list and a plain table, simulate up to six threads in many orders, and stop calls at each of their steps. Scripts run up to eight real threads, real limits and tables of 2,000,000 routes. These rest on the tests alone:
- Calls return, and an idle replica or a stopped request never stops the others, even if it's a join that didn't fit in memory.
- A stop's report says whether its write happened, and the package can tell which request made a call and whether that has ended.
- A temporary replica, a stopped join, a stopped `leave` or a last running write gives its place back in time, and memory doesn't grow as replicas come and go.
- Other replicas' calls don't wait while a copy is made or freed, and no call copies a structure that holds an array.
- A replica with `slow_reads` keeps the log told how far it has got, and doesn't hold up a writer who was on the way to the last replica in its place.
- A list takes up as much of the log as it should, and a long one is freed by its own writer.
- An idle replica gives up its copy when `idle_writes` says, and a quiet replica's reads take just one lock.

To work on the package, start with AGENTS.md.
