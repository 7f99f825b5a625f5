// A leave marks the replica's slot, which then refuses new calls, and closes the log to its writes.
// Once no writer is due an outcome, it empties the slot and frees the place.
//
// The log notes which request is joining or leaving, or has a temporary replica. If that request
// ends, what's left is a chore for the next join, or for a writer who finds the log full.

part of replicas

// Returns false if it had left already.
fn remove_replica<S: Structure>(replica: Size) -> Bool {
  // If it has gone, its slot's lock may be held by another replica's slow read.
  if not SharedLog<S>.add_leaver(replica) { return false }
  is_first = Slots<S>.leave(replica)
  give_back_place<S>(replica)
  is_first
}

// For a replica that has left. If a writer is still due an outcome from it, this leaves the rest to
// that writer. Any number of threads may do this, at once or after another was stopped partway.
fn give_back_place<S: Structure>(replica: Size) {
  last_write = SharedLog<S>.close(replica) else return
  loop {
    match Slots<S>.vacate(replica, last_write) {
      :vacated(_) => break
      :behind(applied) => Slots<S>.replay(replica, SharedLog<S>.fetch(replica, applied, last_write))
      :owes_outcome => return
    }
  }

  SharedLog<S>.remove_replica(replica)
}

// Does what a request that has ended left undone, if anything.
fn do_chore<S: Structure>(replica: Size) {
  chore = SharedLog<S>.chore_for(replica) else return
  match chore {
    :see_off => _ = Slots<S>.leave(replica)
    :check(_) if Slots<S>.has_left(replica) => {}
    :check(stopped) => return SharedLog<S>.forget_leavers(replica, stopped)
  }

  give_back_place<S>(replica)
}
