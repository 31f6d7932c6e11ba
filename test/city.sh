#!/bin/sh
# A release in a dense city takes seconds. If its time grew with the square of the addresses, it
# would take many minutes.
set -e
work=$(mktemp -d)
trap 'rm -rf "$work"' EXIT
stet build bench/city.stet -o "$work/city" >/dev/null
timeout 60 "$work/city"
