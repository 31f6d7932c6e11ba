#!/bin/sh
# Runs the benches side by side, in optimized builds. Each checks its own answers and times.
set -e
work=$(mktemp -d)
trap 'rm -rf "$work"' EXIT

for bench in city drains holdings survey; do
  stet build bench/$bench.stet -o "$work/$bench" >/dev/null
done

cd "$work"
for run in city drains holdings survey 'survey floor=25' 'survey grid=10'; do
  ./$run >"$run.log" 2>&1 && touch "$run.passed" &
done
wait

failures=0
for log in *.log; do
  run=${log%.log}
  sed "s/^/$run: /" "$log"
  if [ ! -e "$run.passed" ]; then
    echo "$run: FAILED" >&2
    failures=$((failures + 1))
  fi
done

test $failures = 0
