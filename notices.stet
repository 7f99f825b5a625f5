// Each replica's own note of how much of the log its reads have to see. It has a lock of its own,
// apart from the replica's, so that a writer needn't wait for another group's slow read or replay.
//
// Taking both locks is slow, so a replica that's read much more often than it's written to
// *subscribes*. Its reads then skip the notice, and the next writer has to alert the replica
// itself.

import ./structure { Structure }

// How many reads in a row have to find no new write before their replica subscribes.
internal const quiet_reads = 4

// The most writes that a replica sits out after its subscriptions have held writers up.
const longest_pause = 4096

// The first argument picks the replica's place. A notice outlasts the replicas that have it, since
// the next one has to see those writes too. The type parameter keeps different structures apart.
internal port Notices<S: Structure> {
  consult(replica: Int) -> Advice

  // Returns true if the writer has to alert the replica too, and then call `unsubscribe`.
  announce(replica: Int, end: Size) -> Bool
  unsubscribe(replica: Int, alerted: Size)
}

// If `is_subscribed`, no write past `needed` will finish until the replica has been alerted.
internal data Advice { needed: Size, is_subscribed: Bool }

internal locked type Notice<S: Structure> {
  internal readonly needed: Size = 0,
  reads_until_quiet: Size = quiet_reads,

  // What was needed when the replica subscribed.
  internal readonly subscribed_at: Size? = none,

  // How many writers this subscription has sent to alert the replica.
  writers_sent: Size = 0,

  // The latest pause in subscribing, in writes, where it ends, and which replica it's for.
  pause: Size = 0,
  paused_until: Size = 0,
  tenant: Int = 0,

  // Notices are side by side in a list. This keeps them out of each other's cache lines.
  padding: [u8; 128] = [0; 128],
}
  claim every method { @needed >= old @needed }

  // A subscription stays just as it is, until a writer who has alerted the replica ends it.
  claim every method except [unsubscribe] {
    old @subscribed_at is none or @subscribed_at == old @subscribed_at
  }

internal fn Notice.new() -> Notice<S> { Notice {} }

pub Notice<S> is Notices<S> {
  internal fn consult(edit self, _replica: Int) -> Advice {
    claim result.needed == @needed and @needed == old @needed
    claim result.is_subscribed == (@subscribed_at == @needed)

    if @reads_until_quiet > 0 {
      @reads_until_quiet -= 1
    } else if @subscribed_at is none and @needed >= @paused_until {
      // An earlier subscription can't be moved up, as the replica may still be relying on it.
      @subscribed_at = @needed
    }

    Advice { needed: @needed, is_subscribed: @subscribed_at == @needed }
  }

  // Writers get here in any order. The subscription stays until one of them has alerted the
  // replica, or a second writer could finish while the first is still on its way there.
  internal fn announce(edit self, replica: Int, end: Size) -> Bool {
    claim @needed == max(old @needed, end)
    claim result == (@subscribed_at is some(at) and at < end)

    if replica > @tenant {
      @tenant = replica
      @pause = 0
      @paused_until = 0
      @writers_sent = 0
    }

    @needed = max(@needed, end)
    @reads_until_quiet = quiet_reads
    if not @is_subscribed_before(end) { return false }
    @writers_sent += 1
    true
  }

  internal fn unsubscribe(edit self, _replica: Int, alerted: Size) {
    // An alert for a write that the subscription began after doesn't end it.
    claim @subscribed_at == old @subscribed_at or (old @subscribed_at is some(at) and at < alerted)

    if not @is_subscribed_before(alerted) { return }

    // If writers queued up, a slow read may have been in their way, and there may be more of those.
    @pause = if @writers_sent > 1 { min(2 * @pause + 1, longest_pause) } else { @pause / 2 }
    @paused_until = @needed + @pause
    @subscribed_at = none
    @writers_sent = 0
  }
}

fn Notice.is_subscribed_before(self, end: Size) -> Bool { @subscribed_at is some(at) and at < end }
