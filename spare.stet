// The one copy that isn't a replica's. Replicas get theirs from it, and nobody reads it, so its
// lock can be held for as long as a copy takes. To the log, it's just one more idle replica.

import ./log { Batch, spare_number }
import ./replayer { Entry, Replayer, Snapshot }
import ./structure { Structure }

// It isn't one of the slots, since with 128 replicas it might then share a lock with one of them.
internal port Spare<S: Structure> {
  applied() -> Size
  replay(batch: Batch<Entry<S.Write>>)

  // A snapshot shares the spare's structure. `thaw` then makes the spare a new copy, which leaves
  // the old one to the snapshot's replica. So no replica's lock is held while a copy is made.
  snapshot() -> Snapshot<S>
  thaw()
}

internal locked type LockedSpare<S: Structure> { internal readonly replayer: Replayer<S> }

internal fn LockedSpare.new(take initial: S) -> LockedSpare<S> {
  LockedSpare { replayer: Replayer.new(initial) }
}

pub LockedSpare<S> is Spare<S> {
  internal fn applied(self) -> Size { @replayer.applied }

  internal fn replay(edit self, batch: Batch<Entry<S.Write>>) {
    @replayer.replay(spare_number, batch)
  }

  internal fn snapshot(edit self) -> Snapshot<S> {
    // If two replicas got the same structure, one of them would still have to copy it.
    @replayer.thaw()
    @replayer.snapshot()
  }

  internal fn thaw(edit self) { @replayer.thaw() }
}
