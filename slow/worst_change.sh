#!/bin/sh
# Runs test/changes.py and test/purges.py with the rooms full of the largest bookings.
# Usage: slow/worst_change.sh PROGRAM PORT
set -e
PROGRAM=$(realpath "$1")
scripts=$(realpath "$(dirname "$0")/../test")
folder=$(mktemp -d)
trap 'rm -r "$folder"' EXIT
cd "$folder"
export PROGRAM PORT="$2" OTHERS=99
"$scripts/changes.py"
"$scripts/purges.py"
