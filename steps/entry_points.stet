// call_order.stet proves the order of these five functions' steps, so nothing else takes any.
// A claim can only name one port, and one on `Shared` wouldn't cover these four.

part of replicas

claim never uses SharedLog except [
  join,
  Replica.read,
  Replica.write,
  Replica.write_all,
  Replica.leave,
]

claim never uses Spare except [join, Replica.read, Replica.write, Replica.write_all, Replica.leave]
claim never uses Slots except [join, Replica.read, Replica.write, Replica.write_all, Replica.leave]

claim never uses Notices except [
  join,
  Replica.read,
  Replica.write,
  Replica.write_all,
  Replica.leave,
]
