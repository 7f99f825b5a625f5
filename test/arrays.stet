// A structure that holds a fixed array is only copied once for each replica, and never by a call.

import cores
import replicas { Replica, Shared, Structure }
import tasks
import ../fixtures/machine { expect_quick, memory_in_use }

// A call that makes a copy takes longer than this.
const limit = 5us

data Flat<n> { counts: [Int; n] }

Flat<n> is Structure {
  fn apply(edit self, at: Int) -> Int {
    @counts[at] += 1
    @counts[at]
  }

  fn answer(self, at: Int) -> Int { @counts[at] }
}

fn time_each<E>(count: Int, call: fn(Int) -> Int fails E) -> Duration {
  start = Clock.monotonic()
  for at in 0..10_000 {
    if call(at) != count { panic("a wrong outcome or answer") }
  }

  (Clock.monotonic() - start) / 10_000
}

// Adds 1 to each of the first items twice, and returns the average time of the slowest kind of
// call.
fn time_calls<n>(a: Replica<Flat<n>>, b: Replica<Flat<n>>) -> Duration {
  count = a.read(0) + 1
  write_time = time_each(count, at => a.write(at))
  read_time = time_each(count, at => b.read(at))
  max(max(write_time, read_time), time_each(count + 1, at => a.write_all([at])[0]))
}

fn share<n>(max_replicas: Size, most_memory: Int) {
  with Shared = replicas.new(Flat<n> { counts: [0; n] }, max_replicas: max_replicas) {
    (a, b) = (replicas.join<Flat<n>>(), replicas.join<Flat<n>>())
    _ = time_each(1, at => a.write(at))
    _ = time_each(1, at => b.read(at))
    if tasks.isolated(() => a.read(7)) != 1 { panic("a request got a wrong answer") }

    expect_quick("a call from main", limit, () => time_calls(a, b))
    expect_quick("a request's call", limit, () => tasks.isolated(() => time_calls(a, b)))
    expect_quick("another core's call", limit, () => {
      cores.map([0, 1], core => if core == 1 { time_calls(a, b) } else { 0s })[1]
    })

    memory = memory_in_use()
    Log.line("{n} items and {max_replicas} places took {memory >> 20} MB")
    if memory >= most_memory { panic("there are too many copies") }
  }
}

fn main() {
  share<16_384>(max_replicas: 1000, most_memory: 30 << 20)
  share<131_072>(max_replicas: 128, most_memory: 30 << 20)
  share<524_288>(max_replicas: 128, most_memory: 60 << 20)
}
