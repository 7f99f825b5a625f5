// Times writes through one replica, while another is given slow queries without a pause.

import cores
import replicas { Replica, Shared, Structure }
import tasks
import ../fixtures/machine { expect_quick, spin }

data Page { page: Int = 0 }

Page is Structure {
  fn apply(edit self, page: Int) -> Int { replace(edit @page, page) }

  // Spins for some rounds, and returns the page.
  fn answer(self, rounds: Int) -> (Int, u64) { (@page, spin(rounds)) }
}

// This takes about 0.1 s.
const slow = 60_000_000

type Progress {
  last_written: Int = 0,
  slowest: Duration = 0s,
  is_over: Bool = false,
  latest_round: Int = 0,
}

fn Progress.add(edit self, page: Int, time: Duration) {
  @last_written = page
  @slowest = max(@slowest, time)
}

fn Progress.written(self) -> Int { @last_written }
fn Progress.slowest_write(self) -> Duration { @slowest }
fn Progress.begin_round(edit self, round: Int) { @latest_round = round }
fn Progress.round(self) -> Int { @latest_round }
fn Progress.end(edit self) { @is_over = true }
fn Progress.has_ended(self) -> Bool { @is_over }

locked port Writes = Progress { add, written, slowest_write, begin_round, round, end, has_ended }

fn read_latest(replica: Replica<Page>, rounds: Int) {
  finished = Writes.written()
  if replica.read(rounds).0 < finished { panic("a query missed a finished write") }
}

fn timed_write(replica: Replica<Page>, page: Int) {
  start = Clock.monotonic()
  _ = replica.write(page)
  Writes.add(page, Clock.monotonic() - start)
}

fn write_in_turn(replica: Replica<Page>, writes: Int, pause: Duration) {
  for page in 1..=writes {
    _ = tasks.sleep(pause)
    timed_write(replica, page)
  }

  Writes.end()
}

fn write_beside_slow_reads(reuses_place: Bool) {
  with Shared = replicas.new(Page {}, max_replicas: if reuses_place { 2 } else { 128 }) {
    a = replicas.join<Page>()
    if reuses_place {
      c = replicas.join<Page>()
      for _ in 0..100 { read_latest(c, 0) }
      _ = c.leave()
    }

    b = replicas.join<Page>(slow_reads: true)
    cores.each(2, thread => {
      if thread == 0 { return write_in_turn(a, 5, pause: 1s) }
      while not Writes.has_ended() { read_latest(b, slow) }
      read_latest(b, 0)
    })
  }
}

// The log wraps, but each thread catches the replica up long before it's a whole log behind.
fn wrap_the_log_beside_a_group() {
  with Shared = replicas.new(Page {}) {
    (a, b) = (replicas.join<Page>(), replicas.join<Page>(slow_reads: true))
    cores.each(3, thread => {
      if thread == 0 { return write_in_turn(a, 3200, pause: 1ms) }
      while not Writes.has_ended() { read_latest(b, slow * (1 + thread) / 2) }
    })
  }
}

// A writer is often on its way to alert C just as B takes C's place.
fn reuse_a_place_under_a_writer() {
  with Shared = replicas.new(Page {}, log_size: 1 << 20, max_replicas: 2) {
    a = replicas.join<Page>()
    cores.each(2, thread => {
      if thread == 0 {
        // Each of these writes begins as C is about to leave.
        for page in 1..=25 {
          while Writes.round() < page {}
          timed_write(a, page)
        }

        return
      }

      for round in 1..=25 {
        c = replicas.join<Page>()
        for _ in 0..10 { read_latest(c, 0) }
        Writes.begin_round(round)
        read_latest(c, 4000 * round)
        _ = c.leave()

        b = replicas.join<Page>(slow_reads: true)
        read_latest(b, slow)
        _ = b.leave()
      }
    })
  }
}

// The last two make many more writes, so a busy machine is likelier to delay one.
table Scene    | limit: Duration {
  new_place    | 10ms
  reused_place | 10ms
  group        | 40ms
  late_alert   | 40ms
}

// Returns the time of its slowest write.
fn Scene.play(self) -> Duration {
  with Writes = Progress {} {
    match self {
      :new_place => write_beside_slow_reads(reuses_place: false)
      :reused_place => write_beside_slow_reads(reuses_place: true)
      :group => wrap_the_log_beside_a_group()
      :late_alert => reuse_a_place_under_a_writer()
    }

    Writes.slowest_write()
  }
}

fn main() {
  for scene in Scene.all { expect_quick(scene.name, scene.limit, () => scene.play()) }
}
