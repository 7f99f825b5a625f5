// The part of a notice that keeps a stopped writer from hiding its write.
//
// A writer *warns* every notice before it appends, and *announces* its write afterward. If it's
// stopped in between, the next read finds that its request has ended, and asks the log instead.

import tasks { UnitId }
import ./requests { forget_ended, remove_one }

pub type Warnings {
  // The requests that have warned the notice, and haven't announced yet.
  pub readonly writers: List<UnitId> = [],

  // How often it has found that some of those had ended, and whether it may lack their writes.
  pub readonly stops: Size = 0,
  pub readonly is_unsure: Bool = false,
}

pub fn Warnings.new() -> Warnings { Warnings {} }

// Every writer that still has to append will warn the place's new replica in turn. The count
// carries on, so that a late reader of the last one can't make up for a stop that it hasn't seen.
pub fn Warnings.start_afresh(edit self) { self = Warnings { stops: @stops } }

pub fn Warnings.add(edit self, writer: UnitId) {
  // Otherwise an idle replica's warnings would pile up.
  @count_stops()
  @writers.push(writer)
}

pub fn Warnings.remove(edit self, writer: UnitId) { remove_one(edit @writers, writer) }

pub fn Warnings.count_stops(edit self) {
  if not forget_ended(edit @writers) { return }
  @stops += 1
  @is_unsure = true
}

// Whether the notice has been told of every write in the log.
pub fn Warnings.are_settled(self) -> Bool { @writers.is_empty() and not @is_unsure }

// Returns the count of stops, if a read has to make up for any.
pub fn Warnings.stops_to_make_up(self) -> Size? {
  if @is_unsure { @stops } else { none }
}

pub fn Warnings.make_up_for(edit self, stops: Size) {
  if stops == @stops { @is_unsure = false }
}
