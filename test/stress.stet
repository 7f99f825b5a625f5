// Real threads and real locks, which tests only simulate. Each thread joins, writes and
// reads as fast as it can, and then the outcomes are checked against one plain copy.

import cores
import replicas { Replica, Structure }
import tasks

const threads = 8
const writes_per_thread = 10_000

// The hash depends on every write so far, and on their order.
data Chain { length: Size = 0, hash: u64 = 0 }

fn Chain.add(edit self, text: Str) {
  @length += 1
  for byte in text.bytes { @hash = (@hash ^ byte) *% 0x100_0000_01b3 }
}

Chain is Structure {
  fn apply(edit self, text: Text) -> Chain {
    @add(text)
    self
  }

  fn answer(self, _query: Bool) -> Chain { self }
}

data Written { text: Text, outcome: Chain }

type Results { written: List<Written> = [], joined: List<Replica<Chain>> = [] }

fn Results.add(edit self, take more: Results) {
  @written.append(more.written)
  @joined.append(more.joined)
}

fn Results.all(self) -> Results { self }

locked port Collected = Results { add, all }

// The length that a thread's latest finished write made. Each thread's has its own lock.
type Latest { length: Size = 0 }

fn Latest.set(edit self, _thread: Int, length: Size) { @length = length }
fn Latest.get(self, _thread: Int) -> Size { @length }

locked port Finished = Latest { set, get }

fn main() {
  for (log_size, batch_size) in [(1, 1), (7, 7), (64, 3), (1024, 1024)] {
    run(log_size, batch_size)
  }
}

fn run(log_size: Int, batch_size: Int) {
  with replicas.Shared = replicas.new(Chain {}, log_size, idle_writes: 1, batch_size: batch_size),
      Collected = Results {},
      Finished = List.filled_by(threads, _ => Latest {}) {
    groups = List.filled_by(threads / 2, _ => replicas.join<Chain>())
    cores.each(threads, thread => Collected.add(work(thread, groups[thread / 2])))

    results = Collected.all()
    var plain = Chain {}
    for write in results.written.sorted_by(write => write.outcome.length) {
      plain.add(write.text)
      if write.outcome != plain { panic("the outcomes don't come from one order") }
    }

    if plain.length != threads * writes_per_thread { panic("a write was lost") }
    for replica in groups + results.joined {
      if replica.read(true) != plain { panic("a replica differs") }
    }
  }
}

fn work(thread: Int, group: Replica<Chain>) -> Results {
  var results = Results {}
  for round in 0..writes_per_thread {
    if round % 4000 == thread { results.joined.push(replicas.join<Chain>()) }
    text = "write {round} of thread {thread}"

    // A server's request has memory of its own, which a write has to outlive.
    outcome = if round % 8 == 0 {
      tasks.isolated(() => group.write(text))
    } else {
      group.write(text)
    }

    Finished.set(thread, outcome.length)
    results.written.push(Written { text, outcome })

    seen = Finished.get(round % threads)
    reader = if round % 3 == 0 { results.joined.last() else group } else { group }
    if reader.read(true).length < seen { panic("a read missed a finished write") }

    // In these stretches writes are rare enough for replicas to subscribe.
    if round % 1000 < 100 {
      for other in 0..100 {
        finished = Finished.get(other % threads)
        if group.read(true).length < finished { panic("a subscriber missed a finished write") }
      }
    }
  }

  results
}
