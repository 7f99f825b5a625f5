// What a caller sees of replicas that leave.

import replicas { HasLeft, Replica, Shared, Structure, TooManyReplicas }

data Table { pages: Map<Text, Int> = Map() }
data Route { path: Text, page: Int }

Table is Structure {
  // Returns the number of routes.
  fn apply(edit self, route: Route) -> Int {
    @pages[route.path] = route.page
    @pages.size
  }

  fn answer(self, path: Text) -> Int? { @pages.get(path) }
}

fn join() -> Replica<Table> { replicas.join<Table>() }

fn set(replica: Replica<Table>, path: Str, page: Int) -> Int { replica.write(Route { path, page }) }

test "a replica that has left refuses every call, and its writes outlast even the last one" {
  with Shared = replicas.new(Table {}) {
    (a, b) = (join(), join())
    copied = a
    expect set(a, "/x", 1) == 1
    expect a.leave()
    expect b.read("/x") == 1

    expect copied.read("/x") fails HasLeft {}
    expect set(copied, "/x", 9) fails HasLeft {}
    expect not copied.leave()
    expect b.read("/x") == 1

    expect b.leave()
    expect join().read("/x") == 1
  }
}

test "an old handle doesn't reach the replica that took its place" {
  with Shared = replicas.new(Table {}, log_size: 2, max_replicas: 1) {
    a = join()
    expect set(a, "/x", 1) == 1
    expect join() fails TooManyReplicas {}
    expect a.leave()

    b = join()
    expect b != a
    expect a.read("/x") fails HasLeft {}
    expect set(a, "/x", 9) fails HasLeft {}
    expect not a.leave()
    expect b.read("/x") == 1
    expect set(b, "/y", 5) == 2
  }
}

test "any number of replicas come and go through one place" {
  set_time_limit(120s)
  with Shared = replicas.new(Table {}, 4, max_replicas: 2, idle_writes: each(none, some(1))) {
    a = join()
    _ = set(a, "/n", 0)
    for round in 1..=10_000 {
      other = join()
      expect other.read("/n") == round - 1
      _ = set(other, "/n", round)
      for page in 0..20 { _ = set(a, "/y", page) }
      expect other.leave()
    }

    expect a.read("/n") == 10_000
  }
}
