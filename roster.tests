fn Roster.see_off(edit self, replica: Size) {
  @close(replica)
  @remove(replica)
}

test "a place is used again, but never a number" {
  var roster = Roster.new(3)
  expect List.filled_by(4, _ => roster.add()) == [some(1), some(2), some(3), none]
  roster.close(2)
  expect roster.add() is none
  roster.remove(2)
  expect roster.add() == 5 and roster.add() is none

  // A thread that comes late leaves the next tenant alone.
  roster.see_off(2)
  expect roster.has(5) and not roster.has(2) and roster.closed.is_empty()
}

test "a leave is only checked on once its request has ended, and then only once" {
  var roster = Roster.new(1)
  stopped = tasks.isolated(() => tasks.current_unit())
  expect roster.add() == 1 and roster.add_leaver(1, tasks.current_unit())
  expect roster.overdue().is_empty()

  expect roster.add_leaver(1, stopped)
  expect roster.overdue() == [1] and roster.chore_for(1) == :check([stopped])
  roster.forget_leavers(1, [stopped])
  expect roster.overdue().is_empty() and roster.leavers[1] == [tasks.current_unit()]

  roster.see_off(1)
  expect not roster.add_leaver(1, stopped) and roster.leavers.is_empty()
}
