// Compares a shared table of routes with one plain copy that's given the same calls.

import random
import replicas { Replica, Shared }
import ../demo/routes { Change, Routes }

fn path_of(page: Int) -> Text {
  "/part-{page % 10}/page-{page}".pad_end(20 + page * 7 % 41, '-')
}

type Comparison { plain: Routes, rng: random.Rng, paths: Size }

fn Comparison.look_up(edit self, replica: Replica<Routes>) {
  path = path_of(@rng.below(@paths)) + "/comments"
  expect replica.read(path) == @plain.find(path)
}

fn Comparison.draw_change(edit self) -> Change {
  path = path_of(@rng.below(@paths))
  if @rng.below(4) == 0 { :remove(path) } else { :set(path, @rng.below(1000)) }
}

fn Comparison.change(edit self, replica: Replica<Routes>) {
  change = @draw_change()
  expect replica.write(change) == @plain.change(change)
}

fn Comparison.change_as_one(edit self, replica: Replica<Routes>, count: Size) {
  changes = List.filled_by(count, _ => @draw_change())
  expect replica.write_all(changes) == changes.map(change => @plain.change(change))
}

// Two replicas are busy, and the rest are used once in a while or only at the end.
fn compare(seed: Int, paths: Size, log_size: Int, rounds: Int, lookups: Int) {
  var plain = Routes.new()
  for page in 0..paths { _ = plain.change(:set(path_of(page), page)) }

  with Shared = replicas.new(plain, log_size, idle_writes: 2 * log_size) {
    var comparison = Comparison { plain, rng: random.new(seed), paths }
    var joined = List.filled_by(5, _ => replicas.join<Routes>())
    for round in 0..rounds {
      among = if comparison.rng.below(8) == 0 { joined.size } else { 2 }
      replica = joined[comparison.rng.below(among)]
      for _ in 0..comparison.rng.below(lookups) { comparison.look_up(replica) }

      is_deploy = comparison.rng.below(30) == 0
      changes = if is_deploy { 3 * log_size } else { comparison.rng.below(3) }
      for _ in 0..changes { comparison.change(replica) }
      if comparison.rng.below(3) == 0 { comparison.change_as_one(replica, changes) }
      if round % 40 == 39 { joined.push(replicas.join<Routes>()) }
    }

    for replica in joined {
      for _ in 0..lookups { comparison.look_up(replica) }
    }
  }
}

test "a busy site's routes are those of a plain table" {
  compare(seed: 1, paths: 20_000, log_size: 1024, rounds: 200, lookups: 200)
}

test "small sites' routes are those of a plain table" (seed: u32, size: u8) {
  compare(seed, paths: 6, log_size: 1 + Int(size) % 4, rounds: 100, lookups: 40)
}
