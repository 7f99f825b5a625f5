// Times a table of routes on every core, behind one lock and as replicas.

import cores
import replicas { Structure }

const rounds = 7
const round_time = 100ms

data Site { pages: Map<Text, Int> }
data Route { path: Text, page: Int }
type Query = page(Text) | count_under(Text)

fn Site.set(edit self, route: Route) -> Int { replace(edit @pages[route.path], route.page) }

fn Site.look_up(self, query: Query) -> Int {
  match query {
    :page(path) => @pages[path]
    :count_under(folder) => @pages.count((path, _) => path.starts_with(folder))
  }
}

Site is Structure {
  fn apply(edit self, route: Route) -> Int { @set(route) }
  fn answer(self, query: Query) -> Int { @look_up(query) }
}

locked port OneLock = Site { set, look_up }

type Tally { calls: Int = 0 }

fn Tally.add(edit self, calls: Int) { @calls += calls }
fn Tally.total(self) -> Int { @calls }

locked port Calls = Tally { add, total }

// `writes` is out of every 10,000 calls of each core, or only of core 1 if `has_one_writer`. If
// `has_scan`, the last core does nothing but scan the whole table.
table Load        | title: Str         | writes: Int | has_scan: Bool | has_one_writer: Bool {
  reads           | "only reads"       | 0           | false          | false
  rare_writes     | "0.1% writes"      | 10          | false          | false
  some_writes     | "1% writes"        | 100         | false          | false
  many_writes     | "10% writes"       | 1000        | false          | false
  scan            | "scan, all write"  | 10          | true           | false
  scan_and_editor | "scan, one writes" | 10          | true           | true
}

data Trial { site: read Site, paths: [Text], load: Load }

fn main() {
  for route_count in [1000, 100_000] {
    paths = List.filled_by(route_count, page => "/section-{page % 100}/page-{page}")
    site = Site { pages: Map.of(paths, path => (path, 0)) }

    Console.print("Millions of calls a second, on {cores.count()} cores with {route_count} routes")
    print_row("", ["one lock", "2 cores/replica", "1 core/replica"])
    for load in Load.all {
      print_row(
        load.title,
        Trial { site, paths, load }.median_rates().map(rate => rate.to_fixed(1)),
      )
    }
  }
}

fn print_row(title: Str, cells: [Text]) {
  Console.print(title.pad_end(16) + cells.map(cell => cell.pad_start(17)).join(""))
}

// The ways take turns, so that a change in the machine's load affects them all.
fn Trial.median_rates(self) -> List<F64> {
  results = List.filled_by(rounds, _ => [@behind_one_lock(), @on_replicas(2), @on_replicas(1)])
  List.filled_by(3, way => results.map(round => round[way]).sorted_by(rate => rate)[rounds / 2])
}

fn Trial.behind_one_lock(self) -> F64 {
  with OneLock = Site { pages: @site.pages } {
    @rate((_, query) => OneLock.look_up(query), (_, take route) => OneLock.set(route))
  }
}

fn Trial.on_replicas(self, group_size: Size) -> F64 {
  with replicas.Shared = replicas.new<Site>(@site, max_replicas: cores.count()) {
    groups = List.filled_by(cores.count().ceil_div(group_size), _ => replicas.join<Site>())
    own = List.filled_by(cores.count(), core => groups[core / group_size])
    @rate((core, query) => own[core].read(query), (core, take route) => own[core].write(route))
  }
}

// Returns the calls per microsecond, not counting scans.
fn Trial.rate<E: Copy>(
  self,
  look_up: concurrent fn(Int, Query) -> Int fails E,
  set: concurrent fn(Int, take Route) -> Int fails E,
) -> F64 {
  last_core = cores.count() - 1
  start = Clock.monotonic()
  with Calls = Tally {} {
    cores.each(cores.count(), core => {
      writes = if @load.has_one_writer and core != 1 { 0 } else { @load.writes }
      var calls = 0
      while Clock.monotonic() - start < round_time {
        if @load.has_scan and core == last_core {
          if look_up(core, :count_under("/section-7/")) == 0 { panic("a section went missing") }
          continue
        }

        for call in calls..calls + 500 {
          // Multiplying by a prime scatters the paths, and spreads out the writes.
          scattered = (call + core * 1237) * 7919
          path = @paths[scattered % @paths.size]
          is_write = scattered % 10_000 < writes
          page = if is_write {
            set(core, Route { path, page: call })
          } else {
            look_up(core, :page(path))
          }

          if page < 0 { panic("nobody wrote this page") }
        }

        calls += 500
      }

      Calls.add(calls)
    })

    F64(Calls.total()) / F64((Clock.monotonic() - start).micros())
  }
}
