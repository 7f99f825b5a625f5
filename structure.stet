// An ordinary single-threaded data structure, with its writes and its queries described as data.
//
// Neither function can use a port, so neither can look at a clock, a file or a random number. That
// is why copies that apply the same writes stay the same. Put such inputs in the write itself.
pub trait Structure: Copy + Owned {
  type Write: Copy + Owned
  type Outcome: Copy + Owned
  type Query: Copy + Owned
  type Answer: Copy + Owned

  // Runs once on each replica, under that replica's lock, where a panic ends the process. So refuse
  // a bad write by returning an outcome that says so.
  apply(edit self, write: Self.Write) -> Self.Outcome uses nothing

  answer(self, query: Self.Query) -> Self.Answer uses nothing
}
