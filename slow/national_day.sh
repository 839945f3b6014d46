#!/bin/sh
# Runs test/railway_day.py with a million departures and a million more updates. It takes about five
# minutes and 3 GB of disk. $PROGRAM is the built program's absolute path.
set -e
script=$(cd "$(dirname "$0")/../test" && pwd)/railway_day.py
folder=$(mktemp -d)
trap 'rm -rf "$folder"' EXIT
cd "$folder"
"$script" 2000
