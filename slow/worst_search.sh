#!/bin/sh
# Runs test/full_camp.py with the slowest roster in all 10,000 rooms, and tries a search's time limit.
# Usage: slow/worst_search.sh PROGRAM PORT
set -e
PROGRAM=$(realpath "$1")
script=$(realpath "$(dirname "$0")/../test/full_camp.py")
folder=$(mktemp -d)
trap 'rm -r "$folder"' EXIT
cd "$folder"
PROGRAM=$PROGRAM PORT=$2 BUSY_ROOMS=10000 "$script"
