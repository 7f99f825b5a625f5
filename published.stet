// How many of the log's entries every read has to see, in an atomic word. It's all that a read of
// an up-to-date replica shares with other groups, and between writes it stays in each core's cache.
//
// A write takes effect when it's published, and no replica replays an entry before that. So once
// one read has seen a write, no later read can miss it.

import shared_memory { Words }
import ./structure { Structure }

// The type parameter keeps the counts of different structures apart.
internal port Published<S: Structure> {
  count() -> Size

  // Writers get here in any order, so this does nothing if the count is higher already.
  raise(count: Size)
}

// If it has no word, it passes each call on to a LockedCount. Tests can't have real atomics, and a
// simulation switches cores at that lock just where real ones could overtake each other.
internal type AtomicCount<S: Structure> { words: Words? }

internal fn AtomicCount.new(take words: Words?) -> AtomicCount<S> {
  if words is some(given) { given.set(0, 0) }
  AtomicCount { words }
}

pub AtomicCount<S> is Published<S> {
  fn count(self) -> Size {
    if @words is some(words) { Int(words.get(0)) } else { Published<S>.count() }
  }

  fn raise(self, count: Size) {
    words = @words else return Published<S>.raise(count)
    loop {
      seen = words.get(0)
      if seen >= u64(count) or words.compare_swap(0, seen, u64(count)) { return }
    }
  }
}

internal locked type LockedCount<S: Structure> { count: Size }

internal fn LockedCount.new() -> LockedCount<S> { LockedCount { count: 0 } }

pub LockedCount<S> is Published<S> {
  fn count(self) -> Size { @count }
  fn raise(edit self, count: Size) { @count = max(@count, count) }
}
