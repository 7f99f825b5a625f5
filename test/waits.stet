// Times calls on a table that's so large that waiting for a copy of it would show. A call is quick
// if it takes under a tenth of the time that one copy does.

import cores
import replicas { HasLeft, Replica, Shared }
import tasks { Limits }
import ../fixtures/machine { expect_quick }
import ../fixtures/table { Table, join, look_up, set }

// What one try's threads have found.
type Findings { slowest: Duration = 0s, last_written: Int = 0, is_over: Bool = false }

fn Findings.add_time(edit self, time: Duration) { @slowest = max(@slowest, time) }
fn Findings.slowest_call(self) -> Duration { @slowest }
fn Findings.set_written(edit self, page: Int) { @last_written = page }
fn Findings.written(self) -> Int { @last_written }
fn Findings.end(edit self) { @is_over = true }
fn Findings.has_ended(self) -> Bool { @is_over }

locked port Found = Findings { add_time, slowest_call, set_written, written, end, has_ended }

fn timed<T, E>(call: fn() -> T fails E) -> T {
  start = Clock.monotonic()
  result = call()
  Found.add_time(Clock.monotonic() - start)
  result
}

fn timed_read(replica: Replica<Table>) -> Int? { timed(() => look_up(replica, "/x")) }

fn expect_quickly(replica: Replica<Table>, page: Int) {
  if timed_read(replica) != page { panic("a read found the wrong page") }
}

fn join_and_go_quiet(table: Table) {
  with Shared = replicas.new<Table>(table) {
    (a, b) = (join(), join())
    _ = set(b, "/x", 1)
    expect_quickly(a, 1)
    c = join()
    expect_quickly(c, 1)
    _ = set(b, "/x", 2)
    for replica in [a, c] { expect_quickly(replica, 2) }

    for _ in 0..12_000 { _ = set(b, "/x", 3) }
    for replica in [c, a] { expect_quickly(replica, 3) }
  }
}

fn join_a_busy_site(table: Table) {
  with Shared = replicas.new<Table>(table) {
    groups = List.filled_by(3, _ => join())
    cores.each(4, thread => match thread {
      0 | 1 => {
        while not Found.has_ended() { read_latest(groups[thread]) }
      }
      2 => {
        while not Found.has_ended() and tasks.sleep(1ms) is :woke {
          page = Found.written() + 1
          _ = set(groups[2], "/x", page)
          Found.set_written(page)
        }
      }
      else => {
        for _ in 0..10 {
          _ = tasks.sleep(100ms)
          read_latest(join())
        }

        Found.end()
      }
    })
  }
}

fn read_latest(replica: Replica<Table>) {
  finished = Found.written()
  if (timed_read(replica) else 0) < finished { panic("a read missed a finished write") }
}

// The log starts one write short of full, as the spare hasn't been used since the first join.
fn write_during_a_join(table: Table) {
  with Shared = replicas.new<Table>(table) {
    a = join()
    for page in 0..1023 { _ = set(a, "/x", page) }
    cores.each(2, thread => {
      if thread == 0 {
        _ = join()
      } else if tasks.sleep(10ms) is :woke {
        for page in 0..1000 { _ = timed(() => set(a, "/x", page)) }
      }
    })
  }
}

fn give_up_a_copy(table: Table) {
  with Shared = replicas.new<Table>(table, log_size: 4, idle_writes: 8) {
    (a, b, c) = (join(), join(), join())
    for replica in [a, b, c] { _ = set(replica, "/x", 0) }
    for page in 1..=100 {
      _ = set(if page % 2 == 1 { a } else { b }, "/x", page)
    }

    if look_up(c, "/x") != 100 { panic("a new copy missed a write") }
    _ = set(b, "/x", 101)
    for replica in [a, b] { expect_quickly(replica, 101) }
    if look_up(c, "/x") != 101 { panic("a new copy missed a write") }
  }
}

// A third thread may be waiting for that read too, in `leave`.
fn join_during_a_slow_read(table: Table, has_leaver: Bool) {
  with Shared = replicas.new<Table>(table) {
    (a, _) = (join(), join())
    cores.each(if has_leaver { 3 } else { 2 }, thread => {
      if thread == 2 {
        _ = tasks.sleep(25ms)
        _ = a.leave()
        return
      }

      if thread == 0 {
        // This takes about a second.
        answer = a.read(:spin(600_000_000)) catch HasLeft(_) {
          // The leaver got there first, so this try shows nothing.
          Found.add_time(forever)
          return
        }

        if answer is :spun(_) { Found.end() }
        return
      }

      _ = tasks.sleep(50ms)
      start = Clock.monotonic()
      if look_up(join(), "/page/7") != 7 { panic("a route went missing") }

      // A join takes as long as a copy, so this only counts if it outlasted the slow read.
      if Found.has_ended() { Found.add_time(Clock.monotonic() - start) }
    })
  }
}

fn stop_a_join(table: Table) {
  with Shared = replicas.new<Table>(table, log_size: 4) {
    a = join()
    _ = set(a, "/x", 1)
    tasks.isolated(
      Limits { cpu: :total(5ms) },
      () => loop {
        _ = join() catch _ { continue }
      },
    ) catch tasks.StopReport(report) {
      if report.reason is not :cpu { panic("a join was stopped, but not by its limit") }
    }

    expect_quickly(a, 1)
    timed(() => {
      for page in 2..=4 { _ = set(a, "/x", page) }
    })

    // This write finds the log full, and so has to free the stopped join's copy.
    _ = set(a, "/x", 5)
    timed(() => {
      for page in 6..=50 { _ = set(a, "/x", page) }
    })

    expect_quickly(join(), 50)
  }
}

// The leaver has subscribed, so the first write has to take its lock.
fn leave_a_busy_site(table: Table) {
  with Shared = replicas.new<Table>(table) {
    (reader, writer, leaver) = (join(), join(), join())
    for _ in 0..10 { _ = look_up(leaver, "/x") }

    cores.each(2, thread => {
      if thread == 0 {
        _ = tasks.sleep(10ms)
        if leaver.leave() { Found.end() }
        return
      }

      _ = tasks.sleep(11ms)
      for page in 0..1000 {
        _ = timed(() => set(writer, "/x", page))
        expect_quickly(reader, page)
        if Found.has_ended() { break }
        _ = tasks.sleep(100us)
      }
    })
  }
}

fn time_to_copy(table: Table) -> Duration {
  start = Clock.monotonic()
  copied = Frozen.of(copy table)
  time = Clock.monotonic() - start
  if copied.pages.get("/page/7") != 7 { panic("a route went missing") }
  time
}

type Scene =
  | join_and_go_quiet
  | write_during_a_join
  | give_up_a_copy
  | join_during_a_slow_read
  | join_during_a_slow_leave
  | join_a_busy_site
  | leave_a_busy_site
  | stop_a_join

// Returns the time of its slowest call.
fn Scene.play(self, table: Table) -> Duration {
  with Found = Findings {} {
    match self {
      :join_and_go_quiet => join_and_go_quiet(table)
      :write_during_a_join => write_during_a_join(table)
      :give_up_a_copy => give_up_a_copy(table)
      :join_during_a_slow_read => join_during_a_slow_read(table, has_leaver: false)
      :join_during_a_slow_leave => join_during_a_slow_read(table, has_leaver: true)
      :leave_a_busy_site => leave_a_busy_site(table)
      :stop_a_join => stop_a_join(table)
      :join_a_busy_site => join_a_busy_site(table)
    }

    Found.slowest_call()
  }
}

fn main() {
  table = Table.of(2_000_000)
  copy_time = min(time_to_copy(table), time_to_copy(table))
  for scene in Scene.all {
    expect_quick(scene.name, copy_time / 10, () => scene.play(table))
  }
}
