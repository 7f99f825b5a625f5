// Which replica has which place, and which of them have left. There are no locks here: each method
// is part of a step that a thread takes while it holds the log's lock.
//
// Replicas are numbered from 1 in the order that they join, and no number is used twice. A number
// wraps around the places to pick one, just as a port's first argument picks a slot and a notice.

import ./log { Capacity }

pub type Roster {
  pub readonly max_replicas: Capacity,

  // The number of the latest replica to join.
  pub readonly latest: Size = 0,

  // The replica in each place that's taken.
  pub readonly tenants: Map<Size, Size> = Map(),

  // The replicas that have left and can't write any more, but still have their places.
  pub readonly closed: Set<Size> = Set(),
}

pub fn Roster.new(max_replicas: Capacity) -> Roster { Roster { max_replicas } }

pub fn Roster.has(self, replica: Size) -> Bool { @tenants.get(replica % @max_replicas) == replica }

// Returns the new replica's number, or none if every place is taken.
pub fn Roster.add(edit self) -> Size? {
  if @tenants.size >= @max_replicas { return none }

  var number: Size = @latest + 1
  while @tenants.has(number % @max_replicas) { number += 1 }
  @tenants[number % @max_replicas] = number
  @latest = number
  number
}

// Several threads may see one replica off, so these two can come late, and then do nothing.
pub fn Roster.close(edit self, replica: Size) {
  if @has(replica) { @closed.add(replica) }
}

pub fn Roster.remove(edit self, replica: Size) {
  if @closed.swap_remove(replica) { @tenants.swap_remove(replica % @max_replicas) }
}
