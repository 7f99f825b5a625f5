// What only real locks and real threads show. In a test, all of the cores count as main's request.

import cores
import replicas { HasLeft, Replica, Shared, Structure }
import tasks
import ../fixtures/table { Route, Table, join, look_up, set }

data BuggyTable { table: Table = Table {} }

BuggyTable is Structure {
  fn apply(edit self, route: Route) -> Int { @table.apply(route) }

  fn answer(self, path: Text) -> Int? {
    if path.is_empty() { panic("the query has a bug") }
    @table.pages.get(path)
  }
}

fn ask_for_the_empty_path(replica: Replica<BuggyTable>) -> tasks.StopReport {
  _ = tasks.isolated(() => replica.read("")) catch tasks.StopReport(report) { return report }
  panic("a query that panics wasn't stopped")
}

// A has been read often enough to subscribe, so B's write needs the lock that the query held.
fn carry_on_after_a_query_panics() {
  with Shared = replicas.new(BuggyTable {}) {
    (a, b) = (replicas.join<BuggyTable>(), replicas.join<BuggyTable>())
    for _ in 0..100 { _ = a.read("/x") }

    report = ask_for_the_empty_path(a)
    if report.reason is not :panic or report.had_side_effect { panic("a read's report is wrong") }
    if b.write(Route { path: "/x", page: 1 }) != 1 { panic("a wrong outcome") }
    if a.read("/x") != 1 { panic("a write was lost") }
    if not a.leave() { panic("a panic made a replica leave") }
  }
}

type Handles { by_thread: Map<Int, Replica<Table>> = Map() }

fn Handles.add(edit self, thread: Int, replica: Replica<Table>) { @by_thread[thread] = replica }
fn Handles.get(self, thread: Int) -> Replica<Table> { @by_thread[thread] }

locked port Joined = Handles { add, get }

// Outside any request, a temporary replica lasts as long as its thread. Thread 0 is main's own.
fn outlast_other_threads() {
  with Shared = replicas.new(Table {}, log_size: 2), Joined = Handles {} {
    of_main = replicas.join<Table>(temporary: true)
    cores.each(3, thread => Joined.add(thread, replicas.join<Table>(temporary: true)))

    a = join()
    for page in 1..=10 { _ = set(a, "/x", page) }
    for replica in [of_main, Joined.get(0)] {
      if look_up(replica, "/x") != 10 { panic("main's replica missed a write") }
    }

    for thread in [1, 2] {
      _ = look_up(Joined.get(thread), "/x") catch HasLeft(_) { continue }
      panic("a temporary replica outstayed its thread")
    }
  }
}

fn main() {
  carry_on_after_a_query_panics()
  outlast_other_threads()
}
