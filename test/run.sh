#!/bin/sh
# Runs the built worker, $PROGRAM, against the built simulator in real time. It kills the worker
# while an unsafe action's reply is on its way, and starts another.
set -eu

cat > site.json <<'END'
{
  "modem": { "bits_per_second": 9600, "preamble_ms": 10, "guard_ms": 200, "reach_m": 3000 },
  "instruments": {
    "lander": {
      "address": 2, "range_m": 2250, "turnaround_ms": 50,
      "battery": { "allowance_mj": 100000, "wake_mj": 300, "reply_byte_mj": 40 },
      "actions": { "drop_weight": { "code": 2 } }
    }
  }
}
END
echo '{"id":"drop","instrument":"lander","run":"drop_weight"}' > commands

wait_for() {
  for _ in $(seq 600); do
    if "$@"; then return; fi
    sleep 0.05
  done
  echo "gave up waiting for: $*"
  exit 1
}

# This replaces the shell that calls it, so that $! is the worker itself.
worker() { exec "$PROGRAM" run --site site.json --modem "127.0.0.1:$PORT" --state state; }
is_listening() { (worker) < /dev/null 2> /dev/null; }

timeout 120 "$PROGRAM" simulate --site site.json --listen "127.0.0.1:$PORT" > sea &
simulator=$!
trap 'kill $simulator' EXIT
wait_for is_listening

worker < commands > first &
wait_for grep -q once sea
kill -KILL $!
wait $! || true

(worker) < commands > second
grep -qF '{"id":"drop","status":"duplicate"}' second
grep -qF '{"id":"drop","status":"done","result":1}' second
test "$(grep -c once sea)" = 1
grep -q 'status query: done' sea
