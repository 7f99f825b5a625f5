// Each replica's own note of how much of the log its reads have to see. It has a lock of its own,
// apart from the replica's, so that a writer needn't wait for another group's slow read or replay.
//
// Taking both locks is slow, so a replica that's read much more often than it's written to
// *subscribes*. Its reads then skip the notice, and the next writer has to alert the replica
// itself. That means waiting for its queries, so a replica for slow reads never subscribes.

import tasks { UnitId }
import ./requests { forget_ended, has_ended, remove_one }
import ./structure { Structure }
import ./warnings { Warnings }

// How many reads in a row have to find no new write before their replica subscribes.
internal const quiet_reads = 4

// The most writes that a replica sits out after its subscriptions have held writers up.
const longest_pause = 4096

// What a writer announces as its write's end if it was refused. It raises no notice.
internal const nothing_appended = 0

// The first argument picks the replica's place. A notice outlasts the replicas that have it, and
// ignores their writers once it has heard of the next. The type parameter keeps different
// structures apart.
internal port Notices<S: Structure> {
  // Tells a new replica of the entries that came before it. It can't subscribe until then.
  admit(replica: Int, tail: Size, may_subscribe: Bool)
  consult(replica: Int) -> Advice

  // Whether it has been consulted since this was last asked.
  take_was_read(replica: Int) -> Bool

  // Raises the notice to a tail that was read after `consult` had counted that many stops.
  make_up_for(replica: Int, stops: Size, tail: Size)

  // Returns a subscription if the writer has to alert the replica too, and then call `unsubscribe`.
  warn(replica: Int, writer: UnitId) -> Size?
  unsubscribe(replica: Int, writer: UnitId, subscription: Size)

  // Whether a writer that's still running is between those two, even for an earlier replica.
  expects_alert(replica: Int) -> Bool

  // Ends the writer's warning, and raises the notice to the end of its write.
  announce(replica: Int, writer: UnitId, end: Size)
}

// - With a `subscription`, no write gets into the log until the replica has been alerted to that.
// - With a count of `stops`, a stopped writer may have left a write in the log past `needed`.
internal data Advice { needed: Size, subscription: Size?, stops: Size? }

internal locked type Notice<S: Structure> {
  // The latest replica that it has heard of.
  internal readonly tenant: Int = 0,
  internal readonly may_subscribe: Bool = false,

  internal readonly needed: Size = 0,
  reads_until_quiet: Size = quiet_reads,
  was_read: Bool = false,

  internal readonly warnings: Warnings = Warnings.new(),

  // The number of the latest subscription, and whether that's still on.
  internal readonly subscription: Size = 0,
  internal readonly is_subscribed: Bool = false,

  // How many writers this subscription has sent to alert the replica.
  writers_sent: Size = 0,

  // The writers that this or any earlier one has sent, and that haven't come back.
  alerters: List<UnitId> = [],

  // The latest pause in subscribing, in writes, and where it ends.
  pause: Size = 0,
  paused_until: Size = 0,

  // Notices are side by side in a list. This keeps them out of each other's cache lines.
  padding: [u8; 128] = [0; 128],
}
  claim @may_subscribe or not @is_subscribed
  claim every method { @needed >= old @needed }

  // A warning stays until its writer announces or is found to have ended, or the replica has gone.
  claim every method except [announce] {
    @tenant > old @tenant or every writer in old @warnings.writers {
      @warnings.writers.has(writer) or has_ended(writer) returned true
    }
  }

  // No subscription begins while there's a warning.
  claim every method {
    @warnings.writers.size == 0
      or (@subscription == old @subscription and (old @is_subscribed or not @is_subscribed))
  }

internal fn Notice.new() -> Notice<S> { Notice {} }

pub Notice<S> is Notices<S> {
  internal fn admit(edit self, replica: Int, tail: Size, may_subscribe: Bool) {
    @hear_of(replica)
    if replica == @tenant and may_subscribe { @may_subscribe = true }
    @needed = max(@needed, tail)
  }

  internal fn consult(edit self, _replica: Int) -> Advice {
    claim result.needed == @needed and @needed == old @needed
    claim if result.stops is none {
      not old @warnings.is_unsure
        and every writer in old @warnings.writers { has_ended(writer) returned false }
    }

    @was_read = true
    @warnings.count_stops()
    is_settled = @warnings.are_settled()
    if @reads_until_quiet > 0 {
      @reads_until_quiet -= 1
    } else if @may_subscribe and is_settled and @needed >= @paused_until {
      // A writer that was stopped after its alert has spoiled the old subscription.
      if not @is_subscribed or @writers_sent > 0 { @subscription += 1 }
      @is_subscribed = true
      @writers_sent = 0
    }

    Advice {
      needed: @needed,
      subscription: if is_settled and @is_subscribed { @subscription } else { none },
      stops: @warnings.stops_to_make_up(),
    }
  }

  internal fn take_was_read(edit self, _replica: Int) -> Bool { replace(edit @was_read, false) }

  internal fn make_up_for(edit self, _replica: Int, stops: Size, tail: Size) {
    @needed = max(@needed, tail)
    @warnings.make_up_for(stops)
  }

  // The subscription stays until a writer has alerted the replica, or a second writer could append
  // while the first is still on its way there.
  internal fn warn(edit self, replica: Int, writer: UnitId) -> Size? {
    @hear_of(replica)
    if replica < @tenant { return none }

    @warnings.add(writer)
    if not @is_subscribed { return none }
    @writers_sent += 1
    _ = forget_ended(edit @alerters)
    @alerters.push(writer)
    @subscription
  }

  internal fn unsubscribe(edit self, _replica: Int, writer: UnitId, subscription: Size) {
    remove_one(edit @alerters, writer)
    if not @is_subscribed or subscription != @subscription { return }

    // If writers queued up, a slow read may have been in their way, and there may be more of those.
    @pause = if @writers_sent > 1 { min(2 * @pause + 1, longest_pause) } else { @pause / 2 }
    if @pause > 0 { @paused_until = @needed + @warnings.writers.size + @pause }
    @is_subscribed = false
  }

  internal fn expects_alert(self, _replica: Int) -> Bool {
    @alerters.any(writer => not has_ended(writer))
  }

  // Writers get here in any order.
  internal fn announce(edit self, replica: Int, writer: UnitId, end: Size) {
    if replica == @tenant { @warnings.remove(writer) }
    @needed = max(@needed, end)
    @reads_until_quiet = quiet_reads
  }
}

// A new replica starts afresh.
fn Notice.hear_of(edit self, replica: Int) {
  if replica <= @tenant { return }
  self = Notice {
    tenant: replica,
    needed: @needed,
    warnings: @warnings.for_next_replica(),
    subscription: @subscription,
    alerters: @alerters,
  }
}
