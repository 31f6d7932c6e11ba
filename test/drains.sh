#!/bin/sh
# Runs the releases in a reserve with drains in an optimized build. They time themselves.
set -e
work=$(mktemp -d)
trap 'rm -rf "$work"' EXIT
stet build bench/drains.stet -o "$work/drains" >/dev/null
"$work/drains"
