// Each replica's own note of how much of the log its reads have to see. It has a lock of its own,
// apart from the replica's, so that a writer never waits for another group's slow read or replay.

import ./structure { Structure }

// The first argument picks the replica. The type parameter keeps different structures apart.
internal port Notices<S: Structure> {
  needed(replica: Int) -> Size
  announce(replica: Int, end: Size)
}

internal locked type Notice<S: Structure> {
  needed: Size = 0,

  // Notices are side by side in a list. This keeps them out of each other's cache lines.
  padding: [u8; 128] = [0; 128],
}

internal fn Notice.new() -> Notice<S> { Notice {} }

pub Notice<S> is Notices<S> {
  fn needed(self, _replica: Int) -> Size { @needed }

  // Writers get here in any order.
  fn announce(edit self, _replica: Int, end: Size) { @needed = max(@needed, end) }
}
