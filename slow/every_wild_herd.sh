#!/bin/sh
# Checks all 99,999 wild herds, which takes about seven minutes on four cores. Run it after a change
# to the rules, the solver, wild.stet or Stet itself. With --js it checks them as JavaScript, which
# is what the page runs, in about eleven minutes.
set -eu
cd "$(dirname "$0")/.."

# `stet test` runs every .tests file in the project, so this one only lasts as long as the script.
mkdir -p tmp
tests=tmp/every_wild_herd.tests
trap 'rm -f "$tests"' EXIT INT TERM

expect_checksum() {
  cat <<END

test "herds $1 to $2 are fair, and as they always were" {
  set_time_limit(30m)
  expect check_herds(List.filled_by($2 - $1 + 1, at => HerdNumber($1 + at))) == $3
}
END
}

# A checksum only changes if some address now gives another puzzle. So mend the code, and not the
# number.
{
  echo 'import ../site/src/rules/census { check_herds }'
  echo 'import ../site/src/rules/wild { HerdNumber }'
  expect_checksum 1 25_000 1_031_645_842
  expect_checksum 25_001 50_000 412_287_374
  expect_checksum 50_001 75_000 4_029_789_986
  expect_checksum 75_001 99_999 3_329_125_303
} > "$tests"

stet test "$@" "$tests"
