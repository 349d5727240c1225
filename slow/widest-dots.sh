#!/bin/sh
# Judges the dots of the widest brush, which takes a few minutes. Run `stet build` first.
set -eu

top=$(cd "$(dirname "$0")/.." && pwd)
work=$(mktemp -d)
trap 'rm -r "$work"' EXIT
cd "$work"
PROGRAM="${PROGRAM:-$top/tmp/main}" "$top/test/dots.py" 500
