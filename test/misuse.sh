#!/bin/sh
# A copy of what `new` returns would pass for the original with any Replica, so it mustn't compile.

mkdir -p tmp/misuse
cat > tmp/misuse/main.stet <<PROGRAM
import replicas
import /demo/routes { Routes }

fn main() {
  state = replicas.new(Routes.new())
  stray = with replicas.Shared = copy state { replicas.join<Routes>() }
  with replicas.Shared = copy state { _ = stray.write(:remove("/")) }
}
PROGRAM

stet check tmp/misuse/main.stet 2>&1 | grep -q "error: unmet-trait: .*can't be copied" && exit 0
echo "a program can copy the shared state"
exit 1
