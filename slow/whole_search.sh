#!/bin/sh
# Runs the request search with all 128 seeds, where the gate has time for 16. It takes a quarter
# of an hour. A test can't read a setting, so this widens the seed's type in a copy of the project.
set -eu
cd "$(dirname "$0")/.."
copy=$(mktemp -d)
trap 'rm -rf "$copy"' EXIT
cp -R package.stet saved src "$copy"

tests=src/scenes/every_route.tests
all_seeds='type SearchSeed = request_search.Seed'
sed "s/^type SearchSeed = .*/$all_seeds/" "$tests" > "$copy/$tests"
cd "$copy"
grep -qx "$all_seeds" "$tests" || { echo "$tests has no SearchSeed to widen" >&2; exit 1; }
stet test --thorough --only "no request gets a 500"
