// A table of routes for the scripts beside this.

import replicas { Replica, Structure }
import tasks { Limits }

pub data Table { pages: Map<Text, Int> = Map() }
pub data Route { path: Text, page: Int }

pub Table is Structure {
  fn apply(edit self, route: Route) -> Int {
    @pages[route.path] = route.page
    @pages.size
  }

  fn answer(self, path: Text) -> Int { @pages.get(path) else 0 }
}

// It has no room to spare, so each copy has to grow for its first new route.
pub fn Table.of(routes: Size) -> Table {
  Table { pages: Map.of_pairs(List.filled_by(routes, route => ("/page/{route}", 0))) }
}

pub fn join() -> Replica<Table> { replicas.join<Table>() }

// Sets /x to each of some pages in turn, each in a request of its own. None may be stopped.
pub fn visit(replica: Replica<Table>, first: Int, last: Int, limits: Limits = Limits {}) {
  for page in first..=last {
    _ = tasks.isolated(limits, () => replica.write(Route { path: "/x", page }))
  }
}
