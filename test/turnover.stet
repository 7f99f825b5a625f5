// Replicas come and go on real threads, under real limits, and at sizes where it would show if one
// left anything behind.

import cores
import replicas { HasLeft, Replica, Shared, TooManyReplicas }
import tasks { Limits }
import ../fixtures/counter { Counter }
import ../fixtures/machine { expect_in_some_try, memory_in_use }
import ../fixtures/table { Table, join, look_up, set }

fn write_until_left(replica: Replica<Counter>) -> List<Int> {
  var outcomes = List<Int>()
  loop {
    outcomes.push(replica.write(1) catch HasLeft(_) { return outcomes })
  }
}

type Race { outcomes: List<Int> = [], removals: Int = 0 }

fn Race.add_outcomes(edit self, take outcomes: List<Int>) { @outcomes.append(outcomes) }
fn Race.add_removal(edit self) { @removals += 1 }
fn Race.all(self) -> Race { self }

locked port Raced = Race { add_outcomes, add_removal, all }

// Four threads write through a replica, and two make it leave once they've seen some of that.
fn leave_under_writers(writes_first: Int) {
  with Shared = replicas.new(Counter {}, log_size: 2, max_replicas: 2), Raced = Race {} {
    (a, b) = (replicas.join<Counter>(), replicas.join<Counter>())
    cores.each(6, thread => {
      if thread < 4 { return Raced.add_outcomes(write_until_left(a)) }
      while b.read(true) < writes_first {}
      if a.leave() { Raced.add_removal() }
    })

    Race { outcomes, removals } = Raced.all()
    if removals != 1 { panic("two leaves didn't remove a replica just once") }
    if outcomes.sorted() != List.filled_by(outcomes.size, at => at + 1) {
      panic("an outcome was lost or repeated")
    }

    for replica in [b, replicas.join<Counter>()] {
      if replica.read(true) != outcomes.size { panic("a refused write happened") }
    }
  }
}

// Four threads run requests that join, write and leave until they're stopped, wherever that falls.
fn stop_visitors() {
  with Shared = replicas.new(Counter {}, log_size: 2, max_replicas: 5, idle_writes: 1) {
    stayer = replicas.join<Counter>()
    cores.each(4, _ => {
      for _ in 0..25 {
        tasks.isolated(Limits { cpu: :total(1ms) }, visit_forever) catch tasks.StopReport(report) {
          if report.reason is not :cpu { panic("a request was stopped, but not by its limit") }
        }
      }
    })

    count = stayer.write(1)
    for replica in List.filled_by(4, _ => replicas.join<Counter>()) {
      if replica.read(true) != count { panic("the replicas differ after a stop") }
    }
  }
}

fn visit_forever() {
  loop {
    replica = replicas.join<Counter>(temporary: true)
    count = replica.write(1)
    if replica.read(true) < count { panic("a read missed a finished write") }
    if not replica.leave() { panic("a temporary replica left before its job had ended") }
  }
}

// CPU time is sampled, so a stop can come too late. Returns whether every join was stopped.
fn stop_ten_joins(table: Table) -> Bool {
  with Shared = replicas.new<Table>(table, max_replicas: 2) {
    _ = set(join(), "/x", 1)
    for _ in 0..10 {
      _ = tasks.isolated(Limits { cpu: :total(5ms) }, join) catch tasks.StopReport(report) {
        if report.reason is not :cpu { panic("a join was stopped, but not by its limit") }
        continue
      }

      return false
    }

    if look_up(join(), "/x") != 1 { panic("a write was lost") }
    _ = join() catch TooManyReplicas(_) { return true }
    panic("there are more replicas than places")
  }
}

// A request with little memory has to free a large copy that another one left.
fn write_past_an_ended_job(table: Table) {
  with Shared = replicas.new<Table>(table, log_size: 2) {
    a = join()
    job = tasks.isolated(() => replicas.join<Table>(temporary: true))
    tasks.isolated(Limits { memory: 1 << 20 }, () => {
      for page in 0..3 { _ = set(a, "/page/0", page) }
    })

    if job.leave() { panic("a temporary replica outstayed its job") }
  }
}

fn join_and_read() -> Replica<Table> {
  replica = join()
  if look_up(replica, "/page/7") != 7 { panic("a route went missing") }
  replica
}

fn time_writes(table: Table, visitors: Size) -> Duration {
  paths = table.pages.keys()
  with Shared = replicas.new<Table>(table) {
    stayers = [join(), join()]
    for visitor in List.filled_by(visitors, _ => join_and_read()) { _ = visitor.leave() }

    start = Clock.monotonic()
    for page in 0..200_000 { _ = set(stayers[page % 2], paths[page % paths.size], page) }

    Clock.monotonic() - start
  }
}

// This has to run first, or it could reuse the memory that another scene had freed.
fn check_memory(table: Table) {
  with Shared = replicas.new<Table>(table) {
    _ = (join(), join())
    alone = memory_in_use()
    for _ in 0..100 {
      visitor = join_and_read()
      if memory_in_use() >= 2 * alone { panic("the copies of replicas that left weren't freed") }
      _ = visitor.leave()
    }
  }

  with Shared = replicas.new(Counter {}) {
    before = memory_in_use()
    for _ in 0..500_000 {
      _ = tasks.isolated(() => replicas.join<Counter>(temporary: true).write(1))
      _ = replicas.join<Counter>().leave()
    }

    if memory_in_use() >= 2 * before { panic("memory grows with the replicas that have left") }
  }
}

fn main() {
  small = Table.of(20_000)
  check_memory(small)
  expect_in_some_try("replicas that have left don't slow the writers", () => {
    time_writes(small, visitors: 100) < time_writes(small, visitors: 0) * 2
  })

  for round in 0..200 { leave_under_writers(writes_first: round) }
  stop_visitors()

  large = Table.of(2_000_000)
  expect_in_some_try("a limit stops ten joins in a row", () => stop_ten_joins(large))
  write_past_an_ended_job(large)
}
