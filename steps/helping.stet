// A writer that finds the log full catches up the furthest-behind replica itself, or frees its copy
// if `idle_writes` says to. The spare is helped in the same way. Help goes a batch at a time, so a
// request needs little memory however long the log is, and one that's stopped leaves less for the
// next to do.

part of replicas

// Does whatever the laggard's own threads have left undone, and so never has to wait for them to
// come back.
fn help<S: Structure>(laggard: Laggard, helper: Size) {
  Laggard { replica, reported, tail, .. } = laggard
  if replica == spare_number { return help_spare<S>(laggard) }
  do_chore<S>(replica)

  // If it has moved since it last reported, another replica may be further behind.
  if Slots<S>.applied(replica) == reported {
    batch = SharedLog<S>.fetch(replica, reported, tail)

    // The helper's own replica isn't idle.
    if replica == helper {
      Slots<S>.replay(replica, batch)
    } else {
      Slots<S>.help(replica, laggard, Notices<S>.collect_usage(replica), batch)
    }
  }

  SharedLog<S>.report(replica, Slots<S>.applied(replica) else follow_spare<S>(replica))
}

fn help_spare<S: Structure>(laggard: Laggard) {
  if Spare<S>.applied() == laggard.reported {
    Spare<S>.replay(SharedLog<S>.fetch(spare_number, laggard.reported, laggard.tail))
  }

  SharedLog<S>.report(spare_number, Spare<S>.applied())
}

// A replica with no copy will start from the spare, and so needs no entries that the spare has
// reported. That report is always further on, or the spare would have been helped instead. Asking
// the spare itself could mean waiting for a copy.
fn follow_spare<S: Structure>(replica: Size) -> Size {
  Slots<S>.position(replica, SharedLog<S>.spare_report())
}
