#!/bin/sh
# Usage: slow/tables.sh [FIRST [COUNT]]
# Checks the first hour at COUNT tables from FIRST, each with a guest and without. That's more than
# the gate has time for, so the tests are written into a copy of the project, ten tables to each.
set -eu
first=${1:-0}
end=$((first + ${2:-100}))
copy=$(mktemp -d)
trap 'rm -rf "$copy"' EXIT
cd "$(dirname "$0")/.."
mkdir "$copy/site"
cp package.stet "$copy"
cp -R site/src "$copy/site"
cd "$copy"

for from in $(seq "$first" 10 $((end - 1))); do
  cat <<END

test "many tables, from $from" {
  set_time_limit(1800s)
  watch_first_hour(each($from..$((from + 10 < end ? from + 10 : end))), each(false, true))
}
END
done >> site/src/first_hour.tests

stet test --optimized site/src/first_hour.tests --only "many tables"
