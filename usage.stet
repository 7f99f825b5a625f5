// Whether a replica has been used since a writer last helped it, which `idle_writes` goes by.
//
// A call notes that under a lock that it already holds to edit, so that it costs nothing. For a
// read that's the notice's, since it may have nothing to replay, and for a replay it's the slot's.
// Only `Slot.help` acts on them.

pub type Usage = unused | used

pub fn Usage.note(edit self) { self = :used }

// Returns it, and starts afresh.
pub fn Usage.collect(edit self) -> Usage { replace(edit self, :unused) }
