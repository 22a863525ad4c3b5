#!/bin/sh
# Runs the built program, $PROGRAM, with real solver processes. It starts in an empty folder.
set -eu
example=$(dirname "$0")/../example
answer='{"type":"solved","kg":{"corn":680,"concentrate":320}}'
mended='[{"ingredient":"corn","kg":680.000},{"ingredient":"concentrate","kg":320.000}]'

expect_text() {
  grep -qF -- "$1" out || { echo "expected '$1', but got: $(cat out)"; exit 1; }
}

# Makes ./solver from a line of shell, and leaves the mill as it is before the delivery.
prepare() {
  printf '#!/bin/sh\n%s\n' "$1" > solver
  chmod +x solver
  rm -rf state
  recheck < "$example/morning.jsonl"
}

recheck() {
  "$PROGRAM" "$example/plant.json" --state state --solver ./solver "$@" > out 2>&1
}

# Retries a command for up to 30 seconds.
eventually() {
  for _ in $(seq 300); do
    if "$@"; then return; fi
    sleep 0.1
  done
  echo "never happened: $*"
  exit 1
}

prepare "exec '$example/solver.py'"
expect_text '{"type":"mixing","line":13,"batch":"b1"'
recheck < "$example/delivery.jsonl"
expect_text '{"type":"refused","line":3,"reasons":["protein is 16.897556%, below the minimum of 17%"]}'
expect_text "$mended"

# The nutritionist then fixes the grower's weights as they were written, and the poor corn is used up.
sed 's/, "min_kg": 550, "max_kg": 800//; s/, "min_kg": 200, "max_kg": 450//' "$example/plant.json" > fixed.json
echo '{"type":"stock","bin":"corn","lot":"b","kg":0}' | "$PROGRAM" fixed.json --state state --solver ./solver > out
expect_text '{"type":"approved","recipe":"grower","batch_kg":1000.000,"weights":[{"ingredient":"corn","kg":700.000}'

prepare 'yes'
recheck < "$example/delivery.jsonl"
expect_text 'the solver failed: it printed too much'

prepare "'$example/solver.py'; kill -9 \$\$"
recheck < "$example/delivery.jsonl"
expect_text 'the solver failed: it was killed by signal 9'

prepare 'sleep 60'
recheck --timeout 200ms < "$example/delivery.jsonl"
expect_text 'the solver failed: it took too long'

# The answer is still passing through a filter as the solver exits, as after `exec > >(tee log)`.
prepare "cat > request; echo '$answer' | { sleep 0.1; tee log; } &"
recheck < "$example/delivery.jsonl"
expect_text "$mended"

# A helper that never ends is killed, and doesn't cost the solver its answer.
prepare "exec 9> lock; flock 9; sleep 60 & exec '$example/solver.py'"
recheck --timeout 30s < "$example/delivery.jsonl"
expect_text "$mended"
flock --nonblock lock true

# The mill leaves more replies than a pipe can hold unread, for longer than a solver may take.
prepare "cat > request; sleep 0.2; echo '$answer'"
{ cat "$example/delivery.jsonl"; yes | head -n 30000; } > events
"$PROGRAM" "$example/plant.json" --state state --solver ./solver --timeout 2s < events \
  | { sleep 3; tail -n 1; } > out
expect_text "$mended"

# The same, with a solver that logs a line to that pipe.
prepare "cat > request; sleep 0.2; echo solving >&2; echo '$answer'"
"$PROGRAM" "$example/plant.json" --state state --solver ./solver --timeout 2s < events 2>&1 \
  | { sleep 3; grep -v refused; } > out
expect_text "$mended"
grep -qx solving out

# A log is passed on while its solver works. This one only answers once that has happened.
prepare "echo working >&2; until grep -qx working out; do sleep 0.1; done; echo '$answer'"
recheck --timeout 30s < "$example/delivery.jsonl"
expect_text "$mended"

# A log that can't be written costs nothing else.
prepare "echo working >&2; echo '$answer'"
"$PROGRAM" "$example/plant.json" --state state --solver ./solver < "$example/delivery.jsonl" > out 2> /dev/full
expect_text "$mended"

# A process that a solver started ends with the worker. It holds a lock for as long as it lives.
prepare 'flock lock sh -c "touch started; sleep 60"'
"$PROGRAM" "$example/plant.json" --state state --solver ./solver < "$example/delivery.jsonl" > out &
eventually test -e started
kill $!
wait $! || test $? = 143
eventually flock --nonblock lock true

# The state is replaced by a copy under one worker, and a second worker starts b2 there.
corn='{"type":"inventory","bin":"corn"}'
for replace in 'mv real old; mv copy real' 'rm -r real; cp -r copy real' 'ln -sfn copy state'; do
  prepare true
  rm -rf real old copy first input
  mv state real
  ln -s real state
  mkfifo input
  "$PROGRAM" "$example/plant.json" --state state --solver ./solver > first 2> complaint < input &
  exec 8> input
  eventually test -s first
  cp -r real copy
  eval "$replace"
  echo '{"type":"start","batch":"b2"}' | recheck
  echo "$corn" >&8
  exec 8>&-
  wait $! && code=0 || code=$?

  printf '%s\n' '{"type":"finish","batch":"b2"}' "$corn" | recheck
  expect_text '{"type":"accepted","line":1}'
  expect_text '"bin":"corn","kg":8600.000,'
  echo "code $code, $(grep -c inventory first) replies, $(cat complaint)" > out
  expect_text 'code 1, 0 replies, recheck: "state" was replaced while this worker was running'
done

if recheck < .; then
  echo "it took a failed read for the end of its input"
  exit 1
fi
expect_text "standard input can't be read"

rm solver
if recheck < /dev/null; then
  echo "it started without a solver"
  exit 1
fi
expect_text "can't run ./solver"
