#!/bin/sh
# Runs the demo as README.md says to, on real files.
set -e
work=$(mktemp -d)
trap 'rm -rf "$work"' EXIT
stet build demo/main.stet -o "$work/demo" >/dev/null
cd "$work"

# Of several runs at once, one draws the positions and the others remember them.
./demo out >a & a=$!
./demo out >b & b=$!
./demo out >c
wait $a
wait $b
test "$(grep -l '(new)' a b c | wc -l)" = 1
test "$(grep -l '(remembered)' a b c | wc -l)" = 2
grep -q 'R16 is withheld' a

cp out/points.json before.json
./demo out >/dev/null
cmp out/points.json before.json

# A damaged memory stops the release, whether a digit is added or it's cut short.
sed 's/"reach":/&1/' out/private/memory.json >damaged.json
cp damaged.json out/private/memory.json
if ./demo out 2>error; then exit 1; fi
grep -q 'memory is damaged' error
cmp out/private/memory.json damaged.json
printf '{"key":' >out/private/memory.json
if ./demo out 2>/dev/null; then exit 1; fi
cmp out/points.json before.json

# A memory on a drive that isn't mounted stops it too.
rm out/private/memory.json
ln -s "$work/drive/memory.json" out/private/memory.json
mkdir drive
if ./demo out >/dev/null 2>&1; then exit 1; fi
cmp out/points.json before.json
