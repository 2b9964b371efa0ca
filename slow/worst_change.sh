#!/bin/sh
# Runs test/changes.py with all 201 rooms full of the largest bookings.
# Usage: slow/worst_change.sh PROGRAM PORT
set -e
PROGRAM=$(realpath "$1")
script=$(realpath "$(dirname "$0")/../test/changes.py")
folder=$(mktemp -d)
trap 'rm -r "$folder"' EXIT
cd "$folder"
PROGRAM=$PROGRAM PORT=$2 OTHERS=99 "$script"
