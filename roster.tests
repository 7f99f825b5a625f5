fn Roster.join(edit self) -> Size? { @add(tasks.current_unit()) }

fn Roster.see_off(edit self, replica: Size) {
  @close(replica)
  _ = @remove(replica)
}

test "a place is used again, but never a number" {
  var roster = Roster.new(3)
  expect List.filled_by(4, _ => roster.join()) == [some(1), some(2), some(3), none]
  roster.close(2)
  expect roster.join() is none
  expect roster.remove(2)
  expect roster.join() == 5 and roster.join() is none

  // A thread that comes late leaves the next tenant alone.
  roster.see_off(2)
  expect roster.has(5) and not roster.has(2) and roster.closed.is_empty()
}

test "a leave is only checked on once its request has ended, and then only once" {
  var roster = Roster.new(1)
  stopped = tasks.isolated(() => tasks.current_unit())
  expect roster.join() == 1 and roster.add_leaver(1, tasks.current_unit())
  expect roster.overdue().is_empty()

  expect roster.add_leaver(1, stopped)
  expect roster.overdue() == [1] and roster.chore_for(1) == :check([stopped])
  roster.forget_leavers(1, [stopped])
  expect roster.overdue().is_empty() and roster.leavers[1] == [tasks.current_unit()]

  roster.see_off(1)
  expect not roster.add_leaver(1, stopped) and roster.leavers.is_empty()
}

test "a replica is seen off once its owner has ended, unless it was made lasting" {
  var roster = Roster.new(3)
  ended = tasks.isolated(() => tasks.current_unit())
  expect (roster.join(), roster.add(ended), roster.add(ended)) == (1, 2, 3)
  roster.make_lasting(2)
  expect roster.overdue() == [3] and roster.chore_for(3) == :see_off

  roster.see_off(3)
  expect roster.owners.keys() == [1]
}
