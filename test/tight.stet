// Joins whose copies don't fit under the process's memory limit. Two copies take 250 MB.

import replicas { Shared }
import tasks
import ./table { Table, join, visit }

fn try_to_join(temporary: Bool) {
  _ = tasks.isolated(
    () => replicas.join<Table>(temporary).read("/x")
  ) catch tasks.StopReport(report) {
    if report.reason is not :memory { panic("a join was stopped, but not for memory") }
    0
  }
}

fn carry_on_after_joins(temporary: Bool) {
  with Shared = replicas.new(Table.of(2_000_000)) {
    a = join()
    try_to_join(temporary)
    visit(a, 1, 3000)
    if tasks.isolated(() => a.read("/x")) != 3000 { panic("a write was lost") }

    for _ in 0..5 { try_to_join(temporary) }
    visit(a, 3001, 6000)
  }
}

fn main() {
  // A process can only lower its limit.
  for megabytes in [400, 370, 340] {
    tasks.set_process_memory_limit(megabytes << 20)
    carry_on_after_joins(temporary: true)
  }
}
