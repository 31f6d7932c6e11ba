#!/bin/sh
# Runs the large release under a floor of 25, in an optimized build.
set -e
work=$(mktemp -d)
trap 'rm -rf "$work"' EXIT
stet build bench/survey.stet -o "$work/survey" >/dev/null
"$work/survey" floor=25
