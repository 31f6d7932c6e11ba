#!/bin/sh
# Users copy README.md's example and the demo, so this holds both to the same rules, on real files.
set -e
work=$(mktemp -d)
trap 'rm -rf "$work"' EXIT
project=$PWD
stet build demo/main.stet -o "$work/demo" >/dev/null

# Prints README.md's first block of code in the given language.
block() {
  awk -v fence="\`\`\`$1" '$0 == fence { on = 1; next } on && /^```/ { exit } on' "$project/README.md"
}

# The example is built as README.md says to, in a project of its own, with the package.stet that's
# shown there.
stet new "$work/user" tool empty >/dev/null
cd "$work/user"
stet add "$project" local/geomask >add.log 2>&1 || grep -q 'NOT GRANTED' add.log
if grep 'NOT PROVED' add.log; then exit 1; fi
block text | while IFS= read -r line; do
  case $line in
    *sha384:...) grep "^${line%...}" package.stet ;;
    *) echo "$line" ;;
  esac
done >granted
mv granted package.stet
block stet >src/main.stet
stet build src/main.stet -o "$work/example" >/dev/null

# Each keeps its secrets in private/, and publishes to points.json.
demo() { "$work/demo" . "$@" >"$work/printed" 2>"$work/error"; }
example() {
  "$work/example" "$@" >"$work/printed" 2>"$work/error" && cp "$work/printed" points.json
}

# Every file and link here, with what it holds.
contents() {
  find . -type f -exec cksum {} + | sort
  find . -type l -exec ls -l {} +
}

# Expects a run to fail with a message that has these words, and to save and publish nothing.
refuses() {
  words=$1
  shift
  before=$(contents)
  if "$program" "$@"; then return 1; fi
  grep -q -e "$words" "$work/error"
  test ! -s "$work/printed"
  test "$(contents)" = "$before"
}

# Starts again in an empty folder, and makes a first release there.
start() {
  echo "$program: $1"
  cd "$(mktemp -d "$work/run.XXXXXX")"
  "$program" --first
  cp points.json first.json
}

# Gives these places of the memory, counting from 1, another first position. That leaves out the
# checksum, as early versions did.
move_places() {
  sed -e 's/^{"memory"://' -e 's/,"checksum".*//' private/memory.json >bare.json
  for place in "$@"; do
    sed 's/},{"position":{"x":/&1/'"$place" bare.json >moved.json
    mv moved.json bare.json
  done
  cp bare.json private/memory.json
}

# The ids of the released entries that have this flag.
ids_with_flag() {
  sed 's/{"id"/\
/g' private/report.json | grep "\"place_has_other_position\":$1" | cut -d'"' -f2
}

for program in demo example; do
  # Whatever is in the memory's place, --first works just if that's nothing, and a plain run works
  # just if it's a memory.
  echo "$program: a new folder"
  cd "$(mktemp -d "$work/run.XXXXXX")"
  refuses 'no memory'
  refuses usage --frist
  refuses usage --first --first

  for state in file link; do
    start "the memory is a $state"
    if [ $state = link ]; then
      mv private/memory.json private/kept.json
      ln -s kept.json private/memory.json
    fi

    refuses already --first
    rm points.json
    "$program"
    cmp points.json first.json
  done

  for state in empty folder broken_link unmounted_link empty_drive loop; do
    start "the memory is replaced: $state"
    rm private/memory.json
    case $state in
      empty) : >private/memory.json ;;
      folder) mkdir private/memory.json ;;
      broken_link) ln -s ../gone.json private/memory.json ;;
      unmounted_link) ln -s ../drive/memory.json private/memory.json ;;
      empty_drive) mkdir drive; ln -s "$PWD/drive/memory.json" private/memory.json ;;
      loop) ln -s memory.json private/memory.json ;;
    esac

    refuses .
    refuses already --first
  done

  start "the memory is gone"
  rm private/memory.json
  refuses 'no memory'

  start "the whole private folder is a broken link"
  rm -r private
  ln -s drive private
  refuses 'no memory'
  refuses . --first

  # Whichever entries are flagged, the message names just those, and nothing is published.
  start "flags"
  cp private/memory.json sound.json
  count=$(ids_with_flag false | wc -l)
  for places in $(seq "$count") "$(seq "$count")"; do
    cp sound.json private/memory.json
    move_places $places
    echo earlier >points.json
    if "$program"; then exit 1; fi
    test "$(cat points.json)" = earlier
    test ! -s "$work/printed"
    grep -q checksum private/memory.json
    test "$(ids_with_flag true | wc -l)" = "$(echo "$places" | wc -l)"

    # The ids have the message's only digits, so it has no coordinates.
    test "$(grep -o '[A-Za-z-]*[0-9][0-9]*' "$work/error")" = "$(ids_with_flag true)"
  done
done

# The example prints what README.md shows, apart from the numbers that are drawn.
program=example
start "what it prints"
test "$(sed 's/:[0-9][0-9]*/:0/g' points.json)" = "$(block json | sed 's/:[0-9][0-9]*/:0/g')"

# The demo withholds three of its sites. A flagged run writes its private files again, for their
# owner alone.
program=demo
start "its outcomes and private files"
test "$(grep -o '"id"' points.json | wc -l)" = 13
test "$(grep -o '"R[0-9]*","outcome":{"withheld":"[a-z_]*' private/report.json | cut -d'"' -f2,8)" = \
  "$(printf '%s"%s\n' R02 too_few_neighbors R05 too_few_neighbors R16 outside_districts)"
rm private/map.svg private/report.json
move_places 1
if demo; then exit 1; fi
test ! -s "$work/printed"
test "$(ids_with_flag true)" = R01
for file in map.svg report.json memory.json; do
  test -s private/$file
  test "$(ls -l private/$file | cut -c1-10)" = -rw-------
done
