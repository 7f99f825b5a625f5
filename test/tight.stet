// Joins whose copies don't fit under the process's memory limit. A million routes take 60 MB a
// copy.

import replicas { Replica, Shared }
import tasks
import ../fixtures/table { Table, join, look_up, visit }

// Returns the replica, unless the request was stopped.
fn try_to_join(temporary: Bool) -> Replica<Table>? {
  tasks.isolated(() => {
    replica = replicas.join<Table>(temporary)
    if look_up(replica, "/page/0") != 0 { panic("a new replica has a wrong page") }
    some(replica)
  }) catch tasks.StopReport(report) {
    if report.reason is not :memory { panic("a join was stopped, but not for memory") }
    none
  }
}

fn carry_on_after_joins() {
  with Shared = replicas.new(Table.of(2_000_000)) {
    a = join()
    _ = try_to_join(temporary: true)
    visit(a, 1, 3000)
    if tasks.isolated(() => look_up(a, "/x")) != 3000 { panic("a write was lost") }

    for _ in 0..5 { _ = try_to_join(temporary: true) }
    visit(a, 3001, 6000)
  }
}

// Returns whether the join was stopped. If so, the writes after it have to get through.
fn carry_on_if_stopped(routes: Size, temporary: Bool) -> Bool {
  with Shared = replicas.new(Table.of(routes)) {
    a = join()
    if try_to_join(temporary) is not none { return false }
    visit(a, 1, 3000)
    true
  }
}

fn main() {
  // A process can only lower its limit.
  for megabytes in [400, 370, 340] {
    tasks.set_process_memory_limit(megabytes << 20)
    carry_on_after_joins()
  }

  // The smallest of these tables has room for a third copy, and the largest only just for two.
  tasks.set_process_memory_limit(160 << 20)
  for temporary in [false, true] {
    stops = List.filled_by(12, step => carry_on_if_stopped(450_000 + step * 30_000, temporary))
    if stops[0] or not stops[11] { panic("the tables don't straddle the limit") }
  }
}
