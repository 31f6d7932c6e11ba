#!/bin/sh
# Runs the large release with a grid of 10, in an optimized build.
set -e
work=$(mktemp -d)
trap 'rm -rf "$work"' EXIT
stet build bench/survey.stet -o "$work/survey" >/dev/null
"$work/survey" grid=10
