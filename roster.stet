// Which replica has which place, and which of them have left. There are no locks here: each method
// is part of a step that a thread takes while it holds the log's lock.
//
// Replicas are numbered from 1 in the order that they join, and no number is used twice. A number
// wraps around the places to pick one, just as a port's first argument picks a slot and a notice.

import tasks { UnitId }
import ./log { Capacity }
import ./requests { has_ended }

// What another thread has to do for a replica, since the request that should have may have ended.
// - `see_off`: make it leave if it hasn't, and give its place back.
// - `check`: these requests were stopped in `leave`, and only its slot knows how far they got.
pub type Chore = see_off | check(List<UnitId>)

// The replicas that have places, and the number of the latest to have joined, even if it has gone.
pub data Members { numbers: List<Size> = [], latest: Size = 0 }

pub type Roster {
  pub readonly max_replicas: Capacity,

  // The number of the latest replica to join.
  pub readonly latest: Size = 0,

  // The replica in each place that's taken.
  pub readonly tenants: Map<Size, Size> = Map(),

  // The replicas that have left and can't write any more, but still have their places.
  pub readonly closed: Set<Size> = Set(),

  // The request that a replica can't outlast, if it's temporary or is still joining.
  owners: Map<Size, UnitId> = Map(),

  // The requests that have called `leave`, on each replica that isn't closed yet.
  leavers: Map<Size, List<UnitId>> = Map(),
}
  claim every place, replica in @tenants {
    0 < replica <= @latest and place_of(replica, @max_replicas) == place
  }

  claim every replica in @closed { @lists(replica) }
  claim every replica, _ in @owners { @lists(replica) and not @closed.has(replica) }
  claim every replica, _ in @leavers { @lists(replica) and not @closed.has(replica) }
  claim @tenants.size <= @max_replicas

  // A replica only gets an owner as it's added.
  claim every pub method {
    every replica, owner in @owners { replica > old @latest or (old @owners).get(replica) == owner }
  }

// Proofs are much quicker if they only know that a number always has the same place.
pub spec fn place_of(number: Int, places: Capacity) -> Int {
  opaque

  claim 0 <= result < places

  number.floor_mod(places)
}

pub spec fn Roster.lists(self, number: Int) -> Bool {
  @tenants.get(place_of(number, @max_replicas)) == number
}

pub fn Roster.place(self, replica: Size) -> Size {
  claim result == place_of(replica, @max_replicas)

  replica % @max_replicas
}

pub fn Roster.new(max_replicas: Capacity) -> Roster { Roster { max_replicas } }

pub fn Roster.has(self, replica: Size) -> Bool { @tenants.get(@place(replica)) == replica }

pub fn Roster.members(self) -> Members { Members { numbers: @tenants.values(), latest: @latest } }

// Returns the new replica's number, or none if every place is taken.
pub fn Roster.add(edit self, owner: UnitId) -> Size? {
  claim @closed == old @closed
  claim if result is some(number) {
    place = place_of(number, @max_replicas)
    old @latest < number == @latest
      and old @tenants.size < @max_replicas
      and not (old @tenants).has(place)
      and @lists(number)
      and @owners.get(number) == owner
      and every other: Size {
        other == place or @tenants.get(other) == (old @tenants).get(other)
      }
  } else {
    @tenants.size == @max_replicas and identical(self, old self)
  }

  if @tenants.size >= @max_replicas { return none }

  var number: Size = @latest + 1
  while @tenants.has(@place(number)) { number += 1 }
  @tenants[@place(number)] = number
  @owners[number] = owner
  @latest = number
  number
}

pub fn Roster.make_lasting(edit self, replica: Size) {
  claim not @owners.has(replica)

  @owners.swap_remove(replica)
}

// Returns false if the replica has gone.
pub fn Roster.add_leaver(edit self, replica: Size, leaver: UnitId) -> Bool {
  if not @has(replica) { return false }
  if not @closed.has(replica) { @leavers.get_or_insert(replica, []).push(leaver) }
  true
}

pub fn Roster.forget_leavers(edit self, replica: Size, stopped: [UnitId]) {
  edit leavers = @leavers.get(replica) else return
  leavers.retain(leaver => not stopped.has(leaver))
  if leavers.is_empty() { @leavers.swap_remove(replica) }
}

// A `leave` that's still running is left to finish, since it may be waiting for a slow query.
pub fn Roster.chore_for(self, replica: Size) -> Chore? {
  // So no replica is made to leave while its owner is running, or once it has none.
  claim if result is some(:see_off) {
    @closed.has(replica) or (@owners.get(replica) is some(owner) and has_ended(owner) returned true)
  }

  claim if result is some(:check(_)) { has_ended returned true }

  if @closed.has(replica) { return :see_off }
  if @owners.get(replica) is some(owner) and has_ended(owner) { return :see_off }
  stopped = (try @leavers.get(replica)).filter(leaver => has_ended(leaver))
  if stopped.is_empty() { none } else { :check(stopped) }
}

// The replicas that have a chore.
pub fn Roster.overdue(self) -> List<Size> {
  watched = @closed.keys() + @owners.keys() + @leavers.keys()
  Set.of(watched.filter(replica => @chore_for(replica) is not none)).keys()
}

// Several threads may see one replica off, so these two can come late, and then do nothing.
pub fn Roster.close(edit self, replica: Size) {
  if @has(replica) { @closed.add(replica) }
  @owners.swap_remove(replica)
  @leavers.swap_remove(replica)
}

pub fn Roster.remove(edit self, replica: Size) -> Bool {
  if not @closed.swap_remove(replica) { return false }
  @tenants.swap_remove(@place(replica))
  true
}
