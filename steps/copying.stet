// A replica gets its copy from the spare. It starts from a frozen snapshot that the two share. The
// spare then makes itself a new copy, under its own lock alone, and the replica keeps the old one.
//
// The snapshot can go into the slot before or after that copy is made, and each order has a risk.
// - Before: if the copy doesn't fit in the process's memory, it's left for others to free, and they
//   would be stopped too.
// - After: writers may have left the snapshot behind by then, and may do so every time.

part of replicas

// For a join. If writers outrun its first try, a copy is at least known to fit.
fn give_first_copy<S: Structure>(replica: Size) {
  if not copy_then_install<S>(replica) { _ = install_then_copy<S>(replica) }
}

// Only this request holds the snapshot until the copy is known to fit, so a stop frees it. Returns
// false if writers have left it behind.
fn copy_then_install<S: Structure>(replica: Size) -> Bool {
  snapshot = fresh_snapshot<S>()
  Spare<S>.thaw()

  // This copies nothing. If there's too little memory left for writes to add to the structure, the
  // runtime stops a request that repeats the call which took it.
  Spare<S>.thaw()

  if Slots<S>.install(replica, snapshot) is none { return false }
  Slots<S>.thaw(replica)
  true
}

// Returns how many entries the replica has applied. One that gave up its copy always gets the next
// in this way, even if that doesn't fit. Otherwise a call whose CPU limit is shorter than a copy
// takes would never get through on it.
fn install_then_copy<S: Structure>(replica: Size) -> Size {
  loop {
    if Slots<S>.install(replica, fresh_snapshot<S>()) is some(applied) {
      thaw<S>(replica)
      return applied
    }
  }
}

fn fresh_snapshot<S: Structure>() -> Snapshot<S> {
  catch_up_spare<S>()
  Spare<S>.snapshot()
}

// The spare can't be helped while it's being copied, so this first gives writers a whole log's
// room.
fn catch_up_spare<S: Structure>() {
  var applied = Spare<S>.applied()
  end = SharedLog<S>.tail()
  while applied < end {
    Spare<S>.replay(SharedLog<S>.fetch(spare_number, applied, end))
    applied = Spare<S>.applied()
  }

  SharedLog<S>.report(spare_number, applied)
}

// Another call on this replica may be partway through `install_then_copy`, or may have been stopped
// there.
fn prepare_to_replay<S: Structure>(replica: Size) {
  if Slots<S>.is_frozen(replica) { thaw<S>(replica) }
}

// The spare goes first, so that it makes the copy, and the replica keeps the snapshot itself.
fn thaw<S: Structure>(replica: Size) {
  Spare<S>.thaw()
  Slots<S>.thaw(replica)
}
