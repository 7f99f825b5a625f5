// A read looks at its replica's notice, which says how much of the log it has to see, and then
// queries the replica. Both locks belong to its group. Only a replica that's behind its notice
// visits the log, and it replays up to there and no further. One that has subscribed skips the
// notice, and so takes one lock, in shared mode.

part of replicas

inline fn Replica.answer(self, query: S.Query) -> S.Answer {
  match Slots<S>.answer_if_current(@number, query) {
    :answered(answer) => answer
    :unsure(applied) => read_by_notice<S>(@number, @has_slow_reads, applied, query)
  }
}

fn read_by_notice<S: Structure>(
  replica: Size,
  has_slow_reads: Bool,
  applied: Size?,
  query: S.Query,
) -> S.Answer {
  // Writes that arrive after this are left for a later read, so they can't keep this one going.
  advice = Notices<S>.consult(replica)
  needed = if advice.stops is some(stops) { make_up_for<S>(replica, stops) } else { advice.needed }

  // This goes around again if one batch wasn't enough, or a helper freed the replica's copy.
  var last_seen = applied
  loop {
    start = last_seen else install_then_copy<S>(replica)
    if start < needed {
      prepare_to_replay<S>(replica)
      Slots<S>.replay(replica, SharedLog<S>.fetch(replica, start, needed))
    }

    if has_slow_reads and (start < needed or last_seen is none) { report_position<S>(replica) }
    if advice.subscription is some(subscription) {
      Slots<S>.mark_current(replica, needed, subscription)
    }

    match Slots<S>.answer_unless_behind(replica, needed, query) {
      :answered(answer) => return answer
      :unsure(seen) => last_seen = seen
    }
  }
}

// Only the log knows whether a stopped writer got as far as its append. Returns the log's tail.
fn make_up_for<S: Structure>(replica: Size, stops: Size) -> Size {
  tail = SharedLog<S>.tail()
  Notices<S>.make_up_for(replica, stops, tail)
  tail
}

// A replica for slow reads does this whenever it moves. Otherwise the log would seem full once a
// lap, and a writer would need that replica's lock to find that it isn't.
fn report_position<S: Structure>(replica: Size) {
  if Slots<S>.applied(replica) is some(applied) { SharedLog<S>.report(replica, applied) }
}
