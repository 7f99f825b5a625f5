// Times the demo's routes on every core, behind one lock and as replicas.

import cores
import replicas
import shared_memory
import ../demo/routes { Change, Page, Routes }

const calls_per_core = 100_000
const rounds = 11

locked port OneLock = Routes { change, find }

// Each core makes `writes` writes in every 10,000 calls.
data Load { routes: Routes = Routes.new(), paths: List<Text> = [], writes: Size = 0 }

fn main() {
  for route_count in [1000, 100_000] {
    var load = Load {}
    for page in 0..route_count {
      load.paths.push("/section-{page % 100}/page-{page}")
      _ = load.routes.change(:set(load.paths[page], page))
    }

    Console.print("Millions of calls a second, on {cores.count()} cores with {route_count} routes")
    print_row(["writes", "one lock", "2 cores/replica", "1 core/replica"])
    for writes in [0, 1, 10, 100, 1000] {
      load.writes = writes
      print_row(["{F64(writes) / 100.0}%"] + load.median_rates().map(rate => rate.to_fixed(1)))
    }
  }
}

fn print_row(cells: [Text]) {
  Console.print(cells.map(cell => cell.pad_start(16)).join(" "))
}

// The ways take turns, so that a change in the machine's load affects them all.
fn Load.median_rates(self) -> List<F64> {
  results = List.filled_by(rounds, _ => [@behind_one_lock(), @on_replicas(2), @on_replicas(1)])
  List.filled_by(
    results[0].size,
    way => results.map(round => round[way]).sorted_by(rate => rate)[rounds / 2],
  )
}

fn Load.behind_one_lock(self) -> F64 {
  with OneLock = copy @routes {
    @rate((_, path) => OneLock.find(path), (_, take change) => OneLock.change(change))
  }
}

fn Load.on_replicas(self, group_size: Size) -> F64 {
  with replicas.Shared =
      replicas.new(@routes, shared_memory.new_words(1), max_replicas: cores.count()) {
    groups = List.filled_by(cores.count().ceil_div(group_size), _ => replicas.join<Routes>())
    by_core = List.filled_by(cores.count(), core => groups[core / group_size])
    @rate(
      (core, path) => by_core[core].read(path),
      (core, take change) => by_core[core].write(change),
    )
  }
}

// Returns the calls per microsecond.
fn Load.rate(
  self,
  find: concurrent fn(Int, Text) -> Page?,
  change: concurrent fn(Int, take Change) -> Page?,
) -> F64 {
  start = Clock.monotonic()
  cores.each(cores.count(), core => {
    for call in 0..calls_per_core {
      // Multiplying by a prime scatters the paths, and spreads out the writes.
      scattered = (call + core * 1237) * 7919
      path = @paths[scattered % @paths.size]
      is_write = scattered % 10_000 < @writes
      page = if is_write { change(core, :set(path, call)) } else { find(core, path) }
      if page is none { panic("a route went missing") }
    }
  })

  F64(calls_per_core * cores.count()) / F64((Clock.monotonic() - start).micros())
}
