// A join first does the chores that ended requests have left, which may free a place. It then takes
// a place, tells its notice of the writes so far, and gets a copy from the spare.

part of replicas

// Returns the new replica's number.
fn add_replica<S: Structure>(temporary: Bool, slow_reads: Bool) -> Size {
  for replica in SharedLog<S>.overdue() { do_chore<S>(replica) }

  (number, tail) = SharedLog<S>.add_replica() else fail TooManyReplicas {}

  // Writers will announce the entries from `tail` on, but not the earlier ones.
  Notices<S>.admit(number, tail, may_subscribe: not slow_reads)
  give_first_copy<S>(number) catch HasLeft(_) { panic("a replica left before it had joined") }

  if slow_reads {
    report_position<S>(number)

    // A writer on its way to alert this place's last replica could wait for this one's query.
    while Notices<S>.expects_alert(number) {}
  }

  // This comes last, so that a join that's stopped gives its place back.
  if not temporary { SharedLog<S>.make_lasting(number) }
  number
}
