// Each replica's own note of how much of the log its reads have to see. It has a lock of its own,
// apart from the replica's, so that a writer needn't wait for another group's slow read or replay.

import tasks { UnitId }
import ./pacing { Pacing }
import ./requests { has_ended }
import ./structure { Structure }
import ./subscription { Subscription }
import ./usage { Usage }
import ./warnings { Warnings }

// What a writer announces as its write's end if it was refused. It raises no notice.
internal const nothing_appended = 0

// The first argument picks the replica's place. A notice outlasts the replicas that have it, and
// ignores their writers once it has heard of the next. The type parameter keeps different
// structures apart.
internal port Notices<S: Structure> {
  // Tells a new replica of the entries that came before it. It can't subscribe until then.
  admit(replica: Int, tail: Size, may_subscribe: Bool)
  consult(replica: Int) -> Advice

  // Whether it has been consulted since this was last asked.
  collect_usage(replica: Int) -> Usage

  // Raises the notice to a tail that was read after `consult` had counted that many stops.
  make_up_for(replica: Int, stops: Size, tail: Size)

  // Returns a subscription if the writer has to alert the replica too, and then call `unsubscribe`.
  warn(replica: Int, writer: UnitId) -> Size?
  unsubscribe(replica: Int, writer: UnitId, subscription: Size)

  // Whether a writer that's still running is between those two, even for an earlier replica.
  expects_alert(replica: Int) -> Bool

  // Ends the writer's warning, and raises the notice to the end of its write.
  announce(replica: Int, writer: UnitId, end: Size)
}

// - With a `subscription`, no write gets into the log until the replica has been alerted to that.
// - With a count of `stops`, a stopped writer may have left a write in the log past `needed`.
internal data Advice { needed: Size, subscription: Size?, stops: Size? }

internal locked type Notice<S: Structure> {
  // The latest replica that it has heard of.
  internal readonly tenant: Int = 0,

  internal readonly needed: Size = 0,
  usage: Usage = :unused,
  internal readonly warnings: Warnings = Warnings.new(),
  internal readonly subscription: Subscription = Subscription.new(),
  pacing: Pacing = Pacing.new(),

  // Notices are side by side in a list. This keeps them out of each other's cache lines.
  padding: [u8; 128] = [0; 128],
}
  claim every method { @needed >= old @needed }

  // A warning stays until its writer announces or is found to have ended, or the replica has gone.
  claim every method except [announce] {
    @tenant > old @tenant or every writer in old @warnings.writers {
      @warnings.writers.has(writer) or has_ended(writer) returned true
    }
  }

  // No subscription begins while there's a warning.
  claim every method {
    @warnings.writers.size == 0
      or (@subscription.number == old @subscription.number
        and ((old self).subscription.is_on() or not @subscription.is_on()))
  }

internal fn Notice.new() -> Notice<S> { Notice {} }

pub Notice<S> is Notices<S> {
  internal fn admit(edit self, replica: Int, tail: Size, may_subscribe: Bool) {
    @hear_of(replica)
    if replica == @tenant and may_subscribe { @subscription.allow() }
    @needed = max(@needed, tail)
  }

  internal fn consult(edit self, _replica: Int) -> Advice {
    claim result.needed == @needed and @needed == old @needed
    claim if result.stops is none {
      not old @warnings.is_unsure
        and every writer in old @warnings.writers { has_ended(writer) returned false }
    }

    @usage.note()
    @warnings.count_stops()
    is_settled = @warnings.are_settled()
    is_worthwhile = @pacing.count_read(@needed)
    if is_worthwhile and is_settled { @subscription.begin() }

    Advice {
      needed: @needed,
      subscription: if is_settled and @subscription.is_on() { @subscription.number } else { none },
      stops: @warnings.stops_to_make_up(),
    }
  }

  internal fn collect_usage(edit self, _replica: Int) -> Usage { @usage.collect() }

  internal fn make_up_for(edit self, _replica: Int, stops: Size, tail: Size) {
    @needed = max(@needed, tail)
    @warnings.make_up_for(stops)
  }

  internal fn warn(edit self, replica: Int, writer: UnitId) -> Size? {
    @hear_of(replica)
    if replica < @tenant { return none }

    @warnings.add(writer)
    @subscription.send_alerter(writer)
  }

  internal fn unsubscribe(edit self, _replica: Int, writer: UnitId, subscription: Size) {
    @subscription.remove_alerter(writer)
    if not @subscription.is_on() or subscription != @subscription.number { return }

    // The writes that are already on their way don't count toward the pause.
    @pacing.pause_from(@needed + @warnings.writers.size, had_queue: @subscription.has_queue())
    @subscription.end()
  }

  internal fn expects_alert(self, _replica: Int) -> Bool { @subscription.expects_alert() }

  // Writers get here in any order.
  internal fn announce(edit self, replica: Int, writer: UnitId, end: Size) {
    if replica == @tenant { @warnings.remove(writer) }
    @needed = max(@needed, end)
    @pacing.count_write()
  }
}

// A new replica starts afresh.
fn Notice.hear_of(edit self, replica: Int) {
  if replica <= @tenant { return }
  @tenant = replica
  @usage = :unused
  @warnings.start_afresh()
  @subscription.start_afresh()
  @pacing = Pacing.new()
}
