# replicas
Makes an ordinary single-threaded data structure shareable, by keeping a copy of it for each group of threads. Writes go into one bounded circular log, and each copy, or *replica*, replays them when it's next used. A read sees every write that finished before it began.

## Using it
Add the package with `stet add DIR local/replicas`, and put `may use tasks`, indented, under its entry in package.stet.

```stet
import cores
import local/replicas { Structure }

data Routes { pages: Map<Text, Int> = Map() }
data Route { path: Text, page: Int }

Routes is Structure {
  // A write. This one's outcome is the number of routes.
  fn apply(edit self, route: Route) -> Int {
    @pages[route.path] = route.page
    @pages.size
  }

  // A read.
  fn answer(self, path: Text) -> Int? { @pages.get(path) }
}

fn main() {
  with replicas.Shared = replicas.new(Routes {}) {
    cores.each(4, core => {
      routes = replicas.join<Routes>()
      _ = routes.write(Route { path: "/page/{core}", page: core })
    })

    late = replicas.join<Routes>()
    if late.read("/page/3") is some(page) { Console.print("found page {page}") }
  }
}

test "one replica sees another's write" {
  with replicas.Shared = replicas.new(Routes {}) {
    (a, b) = (replicas.join<Routes>(), replicas.join<Routes>())
    expect a.write(Route { path: "/tea", page: 7 }) == 1
    expect b.read("/tea") == 7
  }
}
```

| Call | What it does |
|-|-|
| `new(initial, log_size = 1024, max_replicas = 128)` | Returns the provider for `Shared`. Put its `with` around the call that starts the threads. |
| `join<S>()` | Adds a replica, from any thread at any time, or fails with `TooManyReplicas`. Threads that use the same replica are a group. |
| `replica.read(query)` | Returns what your `answer` does. |
| `replica.write(write)` | Returns what your `apply` did for this write. |

For several kinds of write or query, use a variant, as demo/ does. Build that with `stet build demo/main.stet -o tmp/demo`.

- **A panic in `apply` ends the process,** as in any method that edits a locked value. Refuse a bad write by its outcome.
- **A write that hasn't returned yet may show on one replica before another.** No replica ever goes backward.
- **Structures of different types can be shared at once.** A replica reaches the nearest `with` for its type, so to share two of one type, wrap one in a type of its own.
- **Join once for each group, and not for each request.** A replica lasts until the `with` block ends. Joining copies the first replica, which can't catch up meanwhile.

## How it works
- **A read** looks at its replica's *notice*, which says how much of the log it has to see, and then queries the replica. Both locks belong to its group, and are taken in shared mode. Only a replica that's behind its notice visits the log, and it replays up to there and no further.
- **A write** appends to the log, raises the other replicas' notices, and replays its own replica up to that entry. So it costs more as replicas are added.
- **If the log is full,** the writer catches up the furthest-behind replica itself, even one that's still joining. A thread only ever waits for a lock, and never for an idle or stopped thread.

replicas.stet has those steps, log.stet the ring, and replayer.stet one copy. locks.stet and notices.stet share them between threads.

## Speed
These are millions of calls a second on a table of routes, from bench/main.stet on a noisy virtual machine with four cores. Build it with `stet build bench/main.stet -o tmp/bench`.

| Routes | Load | One lock | 2 cores a replica | 1 core a replica |
|-:|-|-:|-:|-:|
| 1,000 | only reads | 90 | 51 | 52 |
| 1,000 | 1% writes | 31 | 20 | 27 |
| 100,000 | only reads | 20 | 13 | 10 |
| 100,000 | 1% writes | 13 | 7.0 | 8.2 |
| 100,000 | 10% writes | 2.4 | 2.8 | 4.1 |
| 100,000 | 0.1% writes, while one core scans the table | 2.3 | 5.2 | 7.6 |

Stet's own lock already lets readers run side by side, so measure before you switch. Replicas win where writers and slow readers hold everyone else up. Elsewhere one lock is faster, since a read here costs about 30 ns more, and the copies need more cache. Start with a replica for each core. More than four cores haven't been timed.

## What's proved, and what's tested
These are proved of the log, for any size and any number of replicas, at the types of entry that this project uses:
- It never holds more entries than its size, and never overwrites one until every replica has reported that it's past it.
- A replica that fetches gets exactly the entries that were appended at those positions, in order, up to the end that it asked for.
- A write is turned away only when some replica's report is a whole log behind. Nothing then changes, and the replica that's named for help is the furthest behind by those reports.

It's also proved that replaying a batch moves a replica's position to the batch's end, and never back. That a batch leaves no gap is checked on every call.

How threads combine those steps is only tested. That includes that a read sees every finished write, that every replica applies the same writes once each in the same order, that reports are true, that a writer gets its own outcome, and that reads stay local. The tests compare generated steps with a plain list, and simulate three threads in many orders. test/stress.stet runs eight real ones.
