// A structure that holds a fixed array is only copied once for each replica, and never by a call.

import replicas { Shared, Structure }
import runtime
import tasks

data Flat { counts: [Int; 131_072] = [0; 131_072] }

Flat is Structure {
  fn apply(edit self, at: Int) -> Int {
    @counts[at] += 1
    @counts[at]
  }

  fn answer(self, at: Int) -> Int { @counts[at] }
}

// The runtime's figure can be 10 ms old.
fn memory_in_use() -> Int {
  _ = tasks.sleep(20ms)
  runtime.read(:resident) else panic("the runtime doesn't know its memory")
}

fn time_each<E>(call: fn(Int) -> Int fails E) -> Duration {
  start = Clock.monotonic()
  for at in 0..10_000 {
    if call(at) != 1 { panic("a wrong outcome or answer") }
  }

  (Clock.monotonic() - start) / 10_000
}

fn is_quick() -> Bool {
  with Shared = replicas.new(Flat {}) {
    (a, b) = (replicas.join<Flat>(), replicas.join<Flat>())
    (write_time, read_time) = (time_each(at => a.write(at)), time_each(at => b.read(at)))
    if tasks.isolated(() => a.read(7)) != 1 { panic("a request got a wrong answer") }

    memory = memory_in_use()
    Log.line("a write took {write_time} and a read {read_time}, in {memory >> 20} MB")
    if memory >= 30 << 20 { panic("there are too many copies") }
    max(write_time, read_time) < 5us
  }
}

// A busy machine can make any call slow, but one that makes a copy is slow in every try.
fn main() -> u8 {
  for _ in 0..10 {
    if is_quick() { return 0 }
  }

  1
}
