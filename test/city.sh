#!/bin/sh
# Runs the releases among crowded addresses in an optimized build. They time themselves.
set -e
work=$(mktemp -d)
trap 'rm -rf "$work"' EXIT
stet build bench/city.stet -o "$work/city" >/dev/null
"$work/city"
