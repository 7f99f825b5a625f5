// A write is a side effect of its request, so it's only repeated if the caller asks for that.

import backoff
import error
import replicas { HasLeft, Shared }
import ../fixtures/counter { Counter }

fn ask_a_server_that_is_down() fails error.Error { fail error.unavailable() }

test "a write is repeated if the caller says that every failure can be retried" {
  with Shared = replicas.new(Counter {}) {
    c = replicas.join<Counter>()
    expect backoff.retry(
      () => {
        _ = c.write(1) catch HasLeft(_) { panic("nobody has left") }
        ask_a_server_that_is_down()
      },
      should_retry: _ => true,
      max_attempts: 3,
    ) fails error.Error { .. }

    expect c.read(true) == 3
  }
}
