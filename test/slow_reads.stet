// Times writes through one replica, while another is given slow queries without a pause.

import cores
import replicas { Replica, Shared, Structure }
import tasks

data Page { page: Int = 0 }

Page is Structure {
  fn apply(edit self, page: Int) -> Int { replace(edit @page, page) }

  // Spins for some rounds, and returns the page.
  fn answer(self, rounds: Int) -> (Int, u64) {
    var state: u64 = 1
    for _ in 0..rounds {
      state ^= state <<% 13
      state ^= state >> 7
    }

    (@page, state)
  }
}

// This takes about 0.1 s.
const slow = 60_000_000

type Progress { last_written: Int = 0, slowest: Duration = 0s, is_over: Bool = false }

fn Progress.add(edit self, page: Int, time: Duration) {
  @last_written = page
  @slowest = max(@slowest, time)
}

fn Progress.written(self) -> Int { @last_written }
fn Progress.slowest_write(self) -> Duration { @slowest }
fn Progress.end(edit self) { @is_over = true }
fn Progress.has_ended(self) -> Bool { @is_over }

locked port Writes = Progress { add, written, slowest_write, end, has_ended }

fn join_for_slow_reads() -> Replica<Page> { replicas.join<Page>() }

fn read_latest(replica: Replica<Page>, rounds: Int) {
  finished = Writes.written()
  if replica.read(rounds).0 < finished { panic("a query missed a finished write") }
}

fn write_in_turn(replica: Replica<Page>, writes: Int, pause: Duration) {
  for page in 1..=writes {
    _ = tasks.sleep(pause)
    start = Clock.monotonic()
    _ = replica.write(page)
    Writes.add(page, Clock.monotonic() - start)
  }

  Writes.end()
}

fn write_beside_slow_reads(reuses_place: Bool) {
  with Shared = replicas.new(Page {}, max_replicas: if reuses_place { 2 } else { 128 }) {
    a = replicas.join<Page>()
    if reuses_place {
      c = replicas.join<Page>()
      for _ in 0..100 { read_latest(c, 0) }
      _ = c.leave()
    }

    b = join_for_slow_reads()
    cores.each(2, thread => {
      if thread == 0 { return write_in_turn(a, 5, pause: 1s) }
      while not Writes.has_ended() { read_latest(b, slow) }
      read_latest(b, 0)
    })
  }
}

type Scene = new_place | reused_place

// Returns the time of its slowest write.
fn Scene.play(self) -> Duration {
  with Writes = Progress {} {
    match self {
      :new_place => write_beside_slow_reads(reuses_place: false)
      :reused_place => write_beside_slow_reads(reuses_place: true)
    }

    Writes.slowest_write()
  }
}

// A busy machine can make any write slow, but one that waits for a query does so in every try.
fn Scene.is_quick(self) -> Bool {
  for _ in 0..5 {
    slowest = @play()
    Log.line("{@name}: the slowest write took {slowest}")
    if slowest < 10ms { return true }
  }

  false
}

fn main() -> u8 {
  if Scene.all.all(scene => scene.is_quick()) { 0 } else { 1 }
}
