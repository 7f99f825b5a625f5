// Lists of writes on real threads, under real limits, and at the size of a whole table.

import cores
import replicas { HasLeft, Replica, Shared }
import tasks { Limits }
import ../fixtures/counter { Counter }
import ../fixtures/machine { memory_in_use }
import ../fixtures/table { Table, deploy_of, join, look_up_both, path_of }

// Returns the number of the deploy that the replica shows, or 0 before the first.
fn read_deploy(replica: Replica<Table>, routes: Size) -> Int {
  (first, last) = look_up_both(replica, path_of(0), path_of(routes - 1))
  if first != last { panic("a read saw half of a deploy") }
  first else 0
}

fn read_during_deploys() {
  (routes, deploys) = (500, 200)
  with Shared = replicas.new(Table {}) {
    joined = List.filled_by(3, _ => join())
    cores.each(5, thread => match thread {
      0..=2 => {
        while read_deploy(joined[thread], routes) < deploys {}
      }
      3 => {
        while visit(routes) < deploys {}
      }
      else => {
        for page in 1..=deploys {
          _ = joined[0].write_all(deploy_of(routes, page))
          if read_deploy(joined[page % 3], routes) != page { panic("a read missed a deploy") }
        }
      }
    })

    for replica in joined {
      if read_deploy(replica, routes) != deploys { panic("a deploy was lost") }
    }
  }
}

fn visit(routes: Size) -> Int {
  replica = join()
  deploy = read_deploy(replica, routes)
  _ = replica.leave()
  deploy
}

fn two_counters() -> [Replica<Counter>; 2] { [replicas.join<Counter>(), replicas.join<Counter>()] }

fn count_up(replica: Replica<Counter>, writes: Size) -> List<Int> {
  outcomes = replica.write_all(List.filled(writes, 1))
  if outcomes != List.filled_by(writes, at => outcomes[0] + at) { panic("a list was broken up") }
  outcomes
}

fn check_once_each(outcomes: [Int], count: Size) {
  if outcomes.sorted() != List.filled_by(count, at => at + 1) {
    panic("an outcome was lost or repeated")
  }
}

type Outcomes { outcomes: List<Int> = [] }

fn Outcomes.add(edit self, take more: List<Int>) { @outcomes.append(more) }
fn Outcomes.all(self) -> List<Int> { @outcomes }

locked port Returned = Outcomes { add, all }

fn mix_lists_and_single_writes() {
  with Shared = replicas.new(Counter {}), Returned = Outcomes {} {
    joined = two_counters()
    cores.each(6, thread => {
      replica = joined[thread % 2]
      calls = List.filled_by(1000, _ => if thread < 4 {
        count_up(replica, 3)
      } else {
        [replica.write(1)]
      })

      Returned.add(calls.flatten())
    })

    check_once_each(Returned.all(), 14_000)
    for replica in joined {
      if replica.read(true) != 14_000 { panic("a write was lost") }
    }
  }
}

fn leave_under_lists(writes_first: Int) {
  with Shared = replicas.new(Counter {}), Returned = Outcomes {} {
    [a, b] = two_counters()
    cores.each(5, thread => {
      if thread < 4 {
        loop {
          Returned.add(count_up(a, 3) catch HasLeft(_) { return })
        }
      }

      while b.read(true) < writes_first {}
      _ = a.leave()
    })

    check_once_each(Returned.all(), b.read(true))
  }
}

fn stop_lists() {
  with Shared = replicas.new(Counter {}) {
    [a, b] = two_counters()
    for _ in 0..50 {
      tasks.isolated(
        Limits { cpu: :total(1ms) },
        () => loop { _ = count_up(a, 10) },
      ) catch tasks.StopReport(report) {
        if report.reason is not :cpu { panic("a request was stopped, but not by its limit") }
      }

      if a.read(true) % 10 != 0 or b.read(true) % 10 != 0 { panic("a stop left half of a list") }
    }

    count = b.write(1)
    if count % 10 != 1 or a.read(true) != count { panic("the replicas differ after a stop") }
  }
}

// Wherever a limit stops a long list, the report says whether it happened. Requests with little
// memory then get past it, though they have to apply it for replicas that are idle.
fn stop_a_long_list(limits: Limits) {
  size = 500_000
  list = List.filled(size, 1)
  with Shared = replicas.new(Counter {}, log_size: 4) {
    [a, b] = two_counters()
    var count = 0
    for _ in 0..5 {
      has_happened = tasks.isolated(
        limits,
        () => a.write_all(list).size == size,
      ) catch tasks.StopReport(report) {
        if report.reason is not :cpu | :memory {
          panic("a request was stopped, but not by a limit")
        }

        report.had_side_effect
      }

      if has_happened { count += size }
      for _ in 0..5 {
        count += 1
        outcome = tasks.isolated(Limits { memory: 1 << 20 }, () => b.write(1))
        if outcome != count { panic("a stop's report is wrong about its list") }
      }
    }

    if a.read(true) != count { panic("the replicas differ after a stop") }
  }
}

// This has to run first, or it could reuse the memory that another scene had freed.
fn deploy_whole_tables(routes: Size, deploys: Size) {
  with Shared = replicas.new(Table {}) {
    (a, idle) = (join(), join())
    var early_memory = 0
    for page in 1..=deploys {
      if a.write_all(deploy_of(routes, page)).last() != routes { panic("a wrong outcome") }
      if page == 3 { early_memory = memory_in_use() }
    }

    if memory_in_use() >= 2 * early_memory { panic("the log keeps too many lists") }
    for replica in [idle, join()] {
      if read_deploy(replica, routes) != deploys { panic("a deploy was lost") }
    }
  }
}

fn main() {
  deploy_whole_tables(routes: 200_000, deploys: 30)
  read_during_deploys()
  mix_lists_and_single_writes()
  for round in 0..100 { leave_under_lists(writes_first: 30 * round) }
  stop_lists()
  for megabytes in 1..=10 { stop_a_long_list(Limits { memory: megabytes << 20 }) }
  stop_a_long_list(Limits { cpu: :total(1ms) })
}
