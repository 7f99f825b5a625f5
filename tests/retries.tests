// A write is a side effect of its request, so it's only repeated if the caller asks for that.

import backoff
import error
import replicas { HasLeft, Shared }
import ../fixtures/counter { Counter }
import ../fixtures/journal { Journal }

fn ask_a_server_that_is_down() fails error.Error { fail error.unavailable() }

test "an attempt that fails after a write isn't retried, but one that only read is" {
  with Shared = replicas.new(Journal {}) {
    replica = replicas.join<Journal>()
    var attempts = 0
    expect backoff.retry(() => {
      attempts += 1
      {
        if attempts < 3 { _ = replica.read(0) } else { _ = replica.write(7) }
      } catch HasLeft(_) {
        panic("nobody has left")
      }

      ask_a_server_that_is_down()
    }, max_attempts: 9) fails error.Error { .. }

    expect replica.read(0) == [7] and attempts == 3
  }
}

test "a write is repeated if the caller says that every failure can be retried" {
  with Shared = replicas.new(Counter {}) {
    c = replicas.join<Counter>()
    expect backoff.retry(
      () => {
        _ = c.write(1) catch HasLeft(_) { panic("nobody has left") }
        ask_a_server_that_is_down()
      },
      should_retry: _ => true,
      max_attempts: 3,
    ) fails error.Error { .. }

    expect c.read(true) == 3
  }
}
