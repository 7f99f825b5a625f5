// Times a busy site: a thread on every core looks up scattered paths in a table of routes, and now
// and then changes one, deploys thousands of them, or brings a new replica.
//
//     site [CORES_A_REPLICA [CALLS_A_CORE [ROUTES]]]

import cores
import random
import replicas { Replica, Structure }

const idle_replicas = 3
const calls_between_changes = 1000
const calls_between_deploys = 2_000_000
const routes_in_a_deploy = 3000
const calls_between_joins = 4_000_000
const calls_of_a_newcomer = 10_000

data Site { pages: Map<Text, Int> }
data Route { path: Text, page: Int }

Site is Structure {
  // Returns the page that the path had before.
  fn apply(edit self, route: Route) -> Int? { @pages.put(route.path, route.page) }

  fn answer(self, path: Text) -> Int? { @pages.get(path) }
}

fn main() {
  group_size = argument(0) else 1
  calls = argument(1) else 20_000_000
  paths = List.filled_by(argument(2) else 20_000, path_of)
  site = Site { pages: Map.of_pairs(List.filled_by(paths.size, page => (paths[page], page))) }

  start = Clock.monotonic()
  with replicas.Shared = replicas.new(site) {
    groups = List.filled_by(cores.count().ceil_div(group_size), _ => replicas.join<Site>())
    for _ in 0..idle_replicas { _ = replicas.join<Site>() }
    cores.each(cores.count(), core => serve(groups[core / group_size], core, paths, calls))
  }

  nanoseconds = (Clock.monotonic() - start).float_seconds() * 1e9
  Console.print(
    "{(nanoseconds / F64(calls)).to_fixed(1)} ns a call on each of {cores.count()} cores"
  )
}

fn argument(index: Int) -> Int? { Env.args().get(index)?.to_int() }

// Paths are 20 to 60 bytes long.
fn path_of(page: Int) -> Text {
  "/part-{page % 100}/page-{page}".pad_end(20 + page * 7 % 41, '-')
}

fn serve(replica: Replica<Site>, core: Int, paths: [Text], calls: Int) {
  var rng = random.new(core)
  for call in 1..=calls {
    index = rng.below(paths.size)
    if call % calls_between_changes != 0 {
      look_up(replica, paths, index)
      continue
    }

    is_deploy = core == 0 and call % calls_between_deploys == 0
    changes = if is_deploy { routes_in_a_deploy } else { 1 }
    for offset in 0..changes {
      changed = (index + offset) % paths.size
      _ = replica.write(Route { path: paths[changed], page: page_of(changed, version: call) })
    }

    if call % calls_between_joins == 0 and core == cores.count() - 1 {
      newcomer = replicas.join<Site>()
      for _ in 0..calls_of_a_newcomer { look_up(newcomer, paths, rng.below(paths.size)) }
    }
  }
}

// A page's low bits say which path it's for, so that every answer can be checked.
fn page_of(index: Int, version: Int) -> Int { (version << 32) | index }

fn look_up(replica: Replica<Site>, paths: [Text], index: Int) {
  page = replica.read(paths[index]) else panic("a route went missing")
  if page & 0xffff_ffff != index { panic("a path has another's page") }
}
