// The part of a notice that lets its replica's reads skip it.
//
// Taking both of a replica's locks is slow, so one that's read much more often than it's written to
// *subscribes*. Its reads then skip the notice, and the next writer has to *alert* the replica
// itself. That means waiting for its queries, so a replica for slow reads never subscribes.

import tasks { UnitId }
import ./requests { forget_ended, has_ended, remove_one }

// How far the latest subscription has got. It lasts until a writer has come back from its alert, or
// a second writer could append while the first is still on its way there.
// - `intact`: no writer has been sent to alert the replica.
// - `spoiled`: one has, so the slot may already refuse this subscription.
// - `queued`: so have others, since the first hadn't come back.
type Stage = intact | spoiled | queued | ended

pub type Subscription {
  pub readonly is_allowed: Bool = false,
  pub readonly number: Size = 0,
  stage: Stage = :ended,

  // The writers that this or any earlier one has sent, and that haven't come back.
  alerters: List<UnitId> = [],
}
  claim @is_allowed or not @is_on()

pub fn Subscription.new() -> Subscription { Subscription {} }

// For the place's new replica. The numbers and the alerters carry on, since an alert for the last
// one may still be on its way.
pub fn Subscription.start_afresh(edit self) {
  @is_allowed = false
  @stage = :ended
}

pub fn Subscription.is_on(self) -> Bool { @stage is not :ended }
pub fn Subscription.has_queue(self) -> Bool { @stage is :queued }
pub fn Subscription.allow(edit self) { @is_allowed = true }

// This also replaces one that was spoiled by a writer who was then stopped.
pub fn Subscription.begin(edit self) {
  if not @is_allowed or @stage is :intact { return }
  @number += 1
  @stage = :intact
}

pub fn Subscription.end(edit self) { @stage = :ended }

// Returns its number if it's on, and then the writer has to alert the replica.
pub fn Subscription.send_alerter(edit self, writer: UnitId) -> Size? {
  if not @is_on() { return none }
  @stage = if @stage is :intact { :spoiled } else { :queued }
  _ = forget_ended(edit @alerters)
  @alerters.push(writer)
  @number
}

pub fn Subscription.remove_alerter(edit self, writer: UnitId) { remove_one(edit @alerters, writer) }

pub fn Subscription.expects_alert(self) -> Bool { @alerters.any(writer => not has_ended(writer)) }
