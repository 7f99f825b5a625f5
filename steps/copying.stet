// A replica gets its copy from the spare. It starts from a frozen snapshot that the two share. The
// spare then makes itself a new copy, under its own lock alone, and the replica keeps the old one.

part of replicas

// A copy that doesn't fit in the process's memory can't be left for others to free, since they'd be
// stopped too. So only this request holds the snapshot until the copy is known to fit.
fn fill_new_slot<S: Structure>(replica: Size) {
  catch_up_spare<S>()
  snapshot = Spare<S>.snapshot()
  Spare<S>.thaw()

  // This copies nothing. If there's too little memory left for writes to add to the structure, the
  // runtime stops a request that repeats the call which took it.
  Spare<S>.thaw()

  if Slots<S>.install(replica, snapshot) is none {
    // Writers have left that snapshot behind, but a copy is now known to fit.
    _ = fill_slot<S>(replica)
  } else {
    Slots<S>.thaw(replica)
  }
}

// Gives a replica a copy of its own, and returns how many entries that has applied.
fn fill_slot<S: Structure>(replica: Size) -> Size {
  loop {
    catch_up_spare<S>()

    // The snapshot goes in before the copy is made, or writers could leave it behind every time.
    if Slots<S>.install(replica, Spare<S>.snapshot()) is some(applied) {
      thaw<S>(replica)
      return applied
    }
  }
}

// The spare can't be helped while it's being copied, so this first gives writers a whole log's
// room.
fn catch_up_spare<S: Structure>() {
  var applied = Spare<S>.applied()
  end = SharedLog<S>.tail()
  while applied < end {
    Spare<S>.replay(SharedLog<S>.fetch(spare_number, applied, end))
    applied = Spare<S>.applied()
  }

  SharedLog<S>.report(spare_number, applied)
}

// Another call on this replica may be partway through `fill_slot`, or may have been stopped there.
fn prepare_to_replay<S: Structure>(replica: Size) {
  if Slots<S>.is_frozen(replica) { thaw<S>(replica) }
}

// The spare goes first, so that it makes the copy, and the replica keeps the snapshot itself.
fn thaw<S: Structure>(replica: Size) {
  Spare<S>.thaw()
  Slots<S>.thaw(replica)
}
