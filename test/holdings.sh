#!/bin/sh
# Runs the maps of scattered holdings in an optimized build. They time themselves.
set -e
work=$(mktemp -d)
trap 'rm -rf "$work"' EXIT
stet build bench/holdings.stet -o "$work/holdings" >/dev/null
"$work/holdings"
