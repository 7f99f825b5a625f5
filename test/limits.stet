// Real limits on CPU time and memory stop requests partway through a write, a read or a join. A
// write has to happen on every replica or on none, and the others have to carry on.

import cores
import replicas { Replica, Shared, Structure }
import tasks { Limits }
import ../fixtures/machine { expect_in_some_try, spin }

// Counts each request's writes. The ballast makes a copy slow and large.
data Ledger { counts: Map<Int, Int> = Map(), hash: u64 = 0, ballast: List<Text> = [] }

// What a write or a query does besides its job, to run into a limit.
type Extra = nothing | spin(Int) | carry(Text) | return_ballast

data Call { request: Int, extra: Extra = :nothing }

// The hash depends on every write so far, and on their order.
data Reply { count: Int, hash: u64, spun: u64 = 0, ballast: List<Text> = [] }

Ledger is Structure {
  fn apply(edit self, call: Call) -> Reply {
    @counts.increment(call.request)
    @hash = (@hash ^ u64.wrap(call.request)) *% 0x100_0000_01b3 +% 1
    @reply(call)
  }

  fn answer(self, call: Call) -> Reply { @reply(call) }
}

fn Ledger.reply(self, call: Call) -> Reply {
  reply = Reply { count: @counts.get(call.request) else 0, hash: @hash }
  match call.extra {
    :nothing | :carry(_) => reply
    :spin(rounds) => Reply { ..reply, spun: spin(rounds, seed: @hash | 1) }
    :return_ballast => Reply { ..reply, ballast: @ballast }
  }
}

fn ledger_of(lines: Size) -> Ledger { Ledger { ballast: List.filled_by(lines, n => "line {n}") } }

// The numbers of the request that's stopped, and of all the others.
const stopped = 1
const others = 0

// Writes through each replica, which wraps a small log. Then returns how many writes all of them
// have from `request`.
fn carry_on(joined: [Replica<Ledger>], request: Int) -> Int {
  for replica in joined {
    for _ in 0..3 { _ = replica.write(Call { request: others }) }
  }

  replies = joined.map(replica => replica.read(Call { request }))
  if replies.any(reply => reply != replies[0]) { panic("the replicas differ after a stop") }
  replies[0].count
}

table Scene            | limits: Limits               | ballast: Size | writes_kept: Int {
  write_while_copying  | Limits { cpu: :total(5ms) }  | 2_000_000     | 0
  write_while_helping  | Limits { cpu: :total(20ms) } | 0             | 0
  write_too_large      | Limits { memory: 1 << 20 }   | 0             | 0
  outcome_too_large    | Limits { memory: 1 << 20 }   | 200_000       | 1
  read_while_copying   | Limits { cpu: :total(5ms) }  | 2_000_000     | 0
  read_while_replaying | Limits { cpu: :total(20ms) } | 0             | 0
  read_while_answering | Limits { cpu: :total(20ms) } | 0             | 0
  answer_too_large     | Limits { memory: 1 << 20 }   | 200_000       | 0
}

// This takes several times the longest CPU limit.
const slow: Extra = :spin(60_000_000)

// Returns whether the request was stopped where the scene says.
fn Scene.play(self) -> Bool {
  with Shared = replicas.new(ledger_of(@ballast), log_size: 1, idle_writes: 1) {
    joined = List.filled_by(3, _ => replicas.join<Ledger>())
    (first, replica) = (joined[0], joined[1])
    match self {
      :write_while_copying | :read_while_copying => {
        // These make the other replicas give up their copies.
        for _ in 0..3 { _ = first.write(Call { request: others }) }
      }
      :read_while_replaying => _ = first.write(Call { request: others, extra: slow })
      :write_while_helping => _ = replica.write(Call { request: others, extra: slow })
      else => {}
    }

    large = "x".repeat(8 << 20)
    request = stopped
    stop: tasks.StopReport? = {
      _ = tasks.isolated(@limits, () => match self {
        :write_while_copying | :write_while_helping => replica.write(Call { request })
        :write_too_large => replica.write(Call { request, extra: :carry(large) })
        :outcome_too_large => replica.write(Call { request, extra: :return_ballast })
        :read_while_copying | :read_while_replaying => replica.read(Call { request })
        :read_while_answering => replica.read(Call { request, extra: slow })
        :answer_too_large => replica.read(Call { request, extra: :return_ballast })
      })

      none
    } catch tasks.StopReport(report) {
      check_is_limit(report)
      report
    }

    kept = carry_on(joined + [replicas.join<Ledger>()], request)
    if kept > 1 { panic("a stopped write happened twice") }
    report = stop else return false
    if report.had_side_effect != (kept == 1) { panic("a stop's report is wrong about its write") }
    kept == @writes_kept
  }
}

fn check_is_limit(report: tasks.StopReport) {
  if report.reason is not :cpu | :memory { panic("a request was stopped, but not by a limit") }
}

// How many of each request's calls have returned.
type Tally { counts: Map<Int, Int> = Map() }

fn Tally.set(edit self, request: Int, count: Int) { @counts[request] = count }
fn Tally.get(self, request: Int) -> Int { @counts.get(request) else 0 }

locked port Returned = Tally { set, get }

const brief = Limits { cpu: :total(1ms) }

// Four threads run requests that call until they're stopped, wherever that falls, while copies are
// made and freed.
fn storm() {
  with Shared = replicas.new(ledger_of(100), log_size: 2, idle_writes: 1), Returned = Tally {} {
    joined = List.filled_by(6, _ => replicas.join<Ledger>())
    cores.each(4, thread => {
      for round in 0..25 {
        request = 1 + 4 * round + thread
        tasks.isolated(brief, () => call_forever(joined, request)) catch tasks.StopReport(report) {
          check_is_limit(report)
        }
      }
    })

    for request in 1..=100 {
      extra = carry_on(joined, request) - Returned.get(request)
      if extra is not 0 | 1 { panic("a stopped request's writes were lost or repeated") }
    }
  }
}

fn call_forever(joined: [Replica<Ledger>], request: Int) {
  var count = 0
  loop {
    count += 1
    if joined[request % 3].write(Call { request }).count != count { panic("a wrong outcome") }
    Returned.set(request, count)

    // The last replicas are read seldom enough to lose their copies.
    reader = joined[if count % 64 == 0 { count / 64 % joined.size } else { count % 3 }]
    for _ in 0..count % 8 {
      if reader.read(Call { request }).count != count { panic("a read missed a finished write") }
    }
  }
}

// A request joins until it's stopped. Returns whether that was before the places ran out.
fn join_until_stopped() -> Bool {
  with Shared = replicas.new(Ledger {}, max_replicas: 400_000) {
    first = replicas.join<Ledger>()
    _ = first.write(Call { request: others })
    tasks.isolated(
      brief,
      () => loop {
        _ = replicas.join<Ledger>() catch _ { continue }
      },
    ) catch tasks.StopReport(report) {
      check_is_limit(report)
    }

    late = replicas.join<Ledger>() catch _ { return false }
    if carry_on([first, late], others) != 7 { panic("a write was lost") }
    true
  }
}

// A replica falls a whole log behind, which is far more than a request has room for.
fn catch_up_on_a_long_log() {
  log_size = 200_000
  small = Limits { memory: 1 << 20 }
  with Shared = replicas.new(Ledger {}, log_size) {
    joined = List.filled_by(4, _ => replicas.join<Ledger>())
    for _ in 0..log_size { _ = joined[1].write(Call { request: others }) }

    // The first write has to help the idle replicas, and the other calls wake them.
    call = Call { request: others }
    counts = [
      tasks.isolated(small, () => joined[1].write(call).count),
      tasks.isolated(small, () => joined[2].read(call).count),
      tasks.isolated(small, () => joined[3].write(call).count),
    ]
    if counts != [log_size + 1, log_size + 1, log_size + 2] { panic("a long log lost a write") }
  }
}

// CPU time is sampled, so a stop can miss the place that it's meant for. Every try is checked.
const tries = 20

fn main() {
  for scene in Scene.all {
    expect_in_some_try("a limit stops {scene.name}", tries, () => scene.play())
  }

  expect_in_some_try("a limit stops a join", tries, join_until_stopped)
  storm()
  catch_up_on_a_long_log()
}
