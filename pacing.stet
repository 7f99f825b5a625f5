// The part of a notice that says when subscribing is worthwhile. It only affects speed.

// How many reads in a row have to find no new write before their replica subscribes.
pub const quiet_reads = 4

// The most writes that a replica sits out after its subscriptions have held writers up.
const longest_pause = 4096

pub type Pacing {
  reads_until_quiet: Size = quiet_reads,

  // The latest pause in subscribing, in writes, and the position where it ends.
  pause: Size = 0,
  paused_until: Size = 0,
}

pub fn Pacing.new() -> Pacing { Pacing {} }

// Returns whether a replica whose notice is at this position should now subscribe.
pub fn Pacing.count_read(edit self, position: Size) -> Bool {
  if @reads_until_quiet == 0 { return position >= @paused_until }
  @reads_until_quiet -= 1
  false
}

pub fn Pacing.count_write(edit self) { @reads_until_quiet = quiet_reads }

// Follows a subscription that has ended. If writers queued up, a slow read may have been in their
// way, and there may be more of those.
pub fn Pacing.pause_from(edit self, position: Size, had_queue: Bool) {
  @pause = if had_queue { min(2 * @pause + 1, longest_pause) } else { @pause / 2 }
  if @pause > 0 { @paused_until = position + @pause }
}
