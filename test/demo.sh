#!/bin/sh
# Runs several copies of the demo at once, and then gives it a damaged memory. publishing.sh has the
# rules that it shares with README.md's example.
set -e
work=$(mktemp -d)
trap 'rm -rf "$work"' EXIT
stet build demo/main.stet -o "$work/demo" >/dev/null
cd "$work"

# Of several first runs at once, one draws the positions and the others are refused.
for run in a b c; do
  (./demo out --first >$run 2>&1 || echo refused >>$run) &
done
wait
test "$(grep -l '(new)' a b c | wc -l)" = 1
test "$(grep -l refused a b c | wc -l)" = 2
cp out/points.json before.json

# Several later runs at once all remember them.
./demo out >a & a=$!
./demo out >b & b=$!
./demo out >c
wait $a
wait $b
test "$(grep -l '(new)' a b c | wc -l)" = 0
test "$(grep -l '(remembered)' a b c | wc -l)" = 3
grep -q 'R16 is withheld' a
cmp out/points.json before.json

# The folder can't be left out.
if ./demo --first 2>error; then exit 1; fi
grep -q usage error

# A damaged memory stops the release, whether a digit is added or it's cut short.
sed 's/"reach":/&1/' out/private/memory.json >damaged.json
cp damaged.json out/private/memory.json
if ./demo out 2>error; then exit 1; fi
grep -q 'memory is damaged' error
cmp out/private/memory.json damaged.json
printf '{"key":' >out/private/memory.json
if ./demo out 2>/dev/null; then exit 1; fi
cmp out/points.json before.json
