// Which replica has which place, and which of them have left. There are no locks here: each method
// is part of a step that a thread takes while it holds the log's lock.
//
// Replicas are numbered from 1 in the order that they join, and no number is used twice. A number
// wraps around the places to pick one, just as a port's first argument picks a slot and a notice.

import tasks { UnitId }
import ./log { Capacity }

// What another thread has to do for a replica, since the request that should have may have ended.
// - `see_off`: make it leave if it hasn't, and give its place back.
// - `check`: these requests were stopped in `leave`, and only its slot knows how far they got.
pub type Chore = see_off | check(List<UnitId>)

pub type Roster {
  pub readonly max_replicas: Capacity,

  // The number of the latest replica to join.
  pub readonly latest: Size = 0,

  // The replica in each place that's taken.
  pub readonly tenants: Map<Size, Size> = Map(),

  // The replicas that have left and can't write any more, but still have their places.
  pub readonly closed: Set<Size> = Set(),

  // The request that a replica can't outlast, if it's temporary or is still joining.
  owners: Map<Size, UnitId> = Map(),

  // The requests that have called `leave`, on each replica that isn't closed yet.
  leavers: Map<Size, List<UnitId>> = Map(),
}

pub fn Roster.new(max_replicas: Capacity) -> Roster { Roster { max_replicas } }

pub fn Roster.has(self, replica: Size) -> Bool { @tenants.get(replica % @max_replicas) == replica }

// Returns the new replica's number, or none if every place is taken.
pub fn Roster.add(edit self, owner: UnitId) -> Size? {
  if @tenants.size >= @max_replicas { return none }

  var number: Size = @latest + 1
  while @tenants.has(number % @max_replicas) { number += 1 }
  @tenants[number % @max_replicas] = number
  @owners[number] = owner
  @latest = number
  number
}

pub fn Roster.make_lasting(edit self, replica: Size) { @owners.swap_remove(replica) }

// Returns false if the replica has gone.
pub fn Roster.add_leaver(edit self, replica: Size, leaver: UnitId) -> Bool {
  if not @has(replica) { return false }
  if not @closed.has(replica) { @leavers.get_or_insert(replica, []).push(leaver) }
  true
}

pub fn Roster.forget_leavers(edit self, replica: Size, stopped: [UnitId]) {
  edit leavers = @leavers.get(replica) else return
  leavers.retain(leaver => not stopped.has(leaver))
  if leavers.is_empty() { @leavers.swap_remove(replica) }
}

// A `leave` that's still running is left to finish, since it may be waiting for a slow query.
pub fn Roster.chore_for(self, replica: Size) -> Chore? {
  if @closed.has(replica) { return :see_off }
  if @owners.get(replica) is some(owner) and owner.has_ended() { return :see_off }
  stopped = (try @leavers.get(replica)).filter(leaver => leaver.has_ended())
  if stopped.is_empty() { none } else { :check(stopped) }
}

// The replicas that have a chore.
pub fn Roster.overdue(self) -> List<Size> {
  watched = @closed.keys() + @owners.keys() + @leavers.keys()
  Set.of(watched.filter(replica => @chore_for(replica) is not none)).keys()
}

// Several threads may see one replica off, so these two can come late, and then do nothing.
pub fn Roster.close(edit self, replica: Size) {
  if @has(replica) { @closed.add(replica) }
  @owners.swap_remove(replica)
  @leavers.swap_remove(replica)
}

pub fn Roster.remove(edit self, replica: Size) {
  if @closed.swap_remove(replica) { @tenants.swap_remove(replica % @max_replicas) }
}
