// Real limits stop writes and lists. With no further write, every replica has to show what the
// report says.

import cores
import replicas { Replica, Shared }
import tasks { Limits }
import ../fixtures/table { Route, Table, deploy_of, join, look_up, set }

// Returns whether the deploy was stopped after it had happened.
fn stop_a_deploy(memory: Size) -> Bool {
  with Shared = replicas.new(Table.of(500)) {
    (a, b) = (join(), join())
    _ = tasks.isolated(Limits { memory }, () => {
      a.write_all(deploy_of(500, page: 1)).size
    }) catch tasks.StopReport(report) {
      page = if report.had_side_effect { 1 } else { 0 }
      for replica in [a, b, join()] {
        if look_up(replica, "/page/0") != page { panic("a read disagrees with a deploy's report") }
      }

      return report.had_side_effect
    }

    false
  }
}

fn set_forever(replica: Replica<Table>, first_page: Int, paths: [Str]) {
  var page = first_page
  loop {
    if paths is [path] {
      _ = set(replica, path, page)
    } else {
      _ = replica.write_all(paths.map(path => Route { path, page }))
    }

    page += 1
  }
}

// Only these requests set these paths.
fn stop_writes(joined: [Replica<Table>], paths: [Str]) {
  var page: Int? = none
  for _ in 0..400 {
    first_page = (page else 0) + 1
    tasks.isolated(
      Limits { cpu: :total(1ms) },
      () => set_forever(joined[0], first_page, paths),
    ) catch tasks.StopReport(report) {
      if report.reason is not :cpu { panic("a request was stopped, but not by its limit") }
    }

    late = join()
    page = look_up(late, paths[0])
    _ = late.leave()
    for replica in joined {
      if paths.any(path => look_up(replica, path) != page) { panic("replicas differ after a stop") }
    }
  }
}

fn stop_writes_alone(paths: [Str]) {
  with Shared = replicas.new(Table {}) { stop_writes(List.filled_by(32, _ => join()), paths) }
}

// The readers keep subscribing, and race each other to find the stops.
fn stop_writes_among_readers() {
  with Shared = replicas.new(Table {}) {
    joined = List.filled_by(3, _ => join())
    cores.each(4, thread => {
      if thread < 2 {
        stop_writes(joined[thread..], ["/{thread}"])
        _ = set(joined[0], "/done/{thread}", 1)
      } else {
        while joined.any(replica => look_up(replica, "/done/{thread - 2}") is none) {}
      }
    })
  }
}

fn main() {
  var late_stops = 0
  for memory in 10_000..=110_000 by 250 {
    if stop_a_deploy(memory) { late_stops += 1 }
  }

  if late_stops == 0 { panic("no deploy was stopped after it had happened") }
  stop_writes_alone(["/x"])
  stop_writes_alone(["/x", "/y"])
  stop_writes_among_readers()
}
