#!/bin/sh
# Tests the output and exit codes of the built program, $PROGRAM. It runs in an empty folder.
set -eu

# Runs a command, saves what it prints in the files out and err, and checks its exit code.
expect_exit() {
  expected_code=$1
  shift
  code=0
  "$@" > out 2> err || code=$?
  if [ "$code" != "$expected_code" ]; then
    echo "$*: expected exit code $expected_code, but got $code: $(cat err)"
    exit 1
  fi
}

expect_text() {
  grep -qF -- "$2" "$1" || { echo "expected '$2' in $1, but got: $(cat "$1")"; exit 1; }
}

# Prints the opening of a filing, and runs an awk program that goes on from its first notice.
large_filing() {
  printf '{"record":{"reference":"large","appellant":"Ann",'
  printf '"filed_on":"2026-03-09","screened_on":"2026-03-09","notices":{'
  awk "$1"
}

example=$(dirname "$0")/../example
expect_exit 0 "$PROGRAM" "$example/rules.json" "$example/filing.json"
diff "$example/report.txt" out

expect_exit 0 "$PROGRAM" "$example/rules.json" - --print json < "$example/filing.json"
expect_text out '"total": 10700.00'
expect_text out '"label": "4"'

expect_exit 2 "$PROGRAM" "$example/filing.json" "$example/rules.json"
expect_text err 'in the rules'

# A filing far beyond any real one: 20,000 penalties of 100.00, each challenged twice.
large_filing 'BEGIN {
  count = 20000
  for (i = 0; i < count; i++) {
    printf "%s\"P%d\":{\"kind\":\"penalty\",\"issued_on\":\"2026-03-02\",", i ? "," : "", i
    printf "\"addressees\":[\"Ann\"],\"charges\":{\"penalty %d\":100}}", i
  }
  printf "}},\"challenges\":["
  for (i = 0; i < 2 * count; i++) printf "%s{\"notice\":\"P%d\"}", i ? "," : "", i % count
  print "]}"
}' > large.json
expect_exit 0 "$PROGRAM" "$example/rules.json" large.json
expect_text out 'Track: complex, with 2,000,000.00 in dispute'

# The same filing, under a fee that depends on the track. The list asks for it once.
sed 's/"amount": 50,/& "by_track": {"standard": 200, "complex": 500},/' \
  "$example/rules.json" > by_track.json
expect_exit 0 "$PROGRAM" by_track.json large.json --print defects
expect_text out 'Pay the 500.00 that is outstanding of the filing fee for the complex track.'
[ "$(grep -c 'filing fee' out)" = 1 ] || { echo 'expected one line about the fee'; exit 1; }

# In the example, only the defective challenges raise the track, so the valid ones go ahead.
expect_exit 0 "$PROGRAM" by_track.json "$example/filing.json"
expect_text out '150.00 that is outstanding of the filing fee for the standard track. (challenges 3, 4)'
expect_text out 'None of this holds up challenges 1, 2.'

# 20,000 penalties on one debt. Each replaces a notice that charged another debt, and leaves it out.
large_filing 'BEGIN {
  count = 20000
  common = "\"kind\":\"penalty\",\"issued_on\":\"2026-03-02\",\"addressees\":[\"Ann\"]"
  for (i = 1; i <= count; i++) {
    printf "%s\"P%d\":{%s,\"charges\":{\"pen\":%d}},", (i > 1 ? "," : ""), i, common, i
    printf "\"O%d\":{%s,\"charges\":{\"pen\":1,\"tax\":1},\"replaced_by\":[\"P%d\"]}", i, common, i
  }
  printf "}},\"challenges\":["
  for (i = 1; i <= count; i++) printf "%s{\"notice\":\"O%d\"}", (i > 1 ? "," : ""), i
  print "]}"
}' > overlapping.json
expect_exit 0 "$PROGRAM" "$example/rules.json" overlapping.json --print defects
expect_text out 'One payment of 2,000.00 meets every request for pen. (challenge 1)'
expect_text out 'what became of "tax", which O20000 charged. (challenge 20000)'

# One assessment of 40,000 debts, each with its own review decision. Every second one is cancelled.
large_filing 'BEGIN {
  count = 40000
  common = "\"issued_on\":\"2026-03-02\",\"addressees\":[\"Ann\"]"
  for (i = 1; i <= count; i++) {
    printf "\"R%d\":{\"kind\":\"review decision\",%s,", i, common
    printf "\"charges\":{\"tax%d\":%d}},", i, i % 2 * 100
  }
  printf "\"A\":{\"kind\":\"assessment\",%s,\"charges\":{", common
  for (i = 1; i <= count; i++) printf "%s\"tax%d\":200", (i > 1 ? "," : ""), i
  printf "},\"by_debt\":{"
  for (i = 1; i <= count; i++) {
    printf "%s\"tax%d\":{\"replaced_by\":[\"R%d\"]}", (i > 1 ? "," : ""), i, i
  }
  print "}}}},\"challenges\":[{\"notice\":\"A\"}]}"
}' > divided.json
expect_exit 0 "$PROGRAM" "$example/rules.json" divided.json
expect_text out 'Track: complex, with 2,000,000.00 in dispute'
expect_text out 'Challenge 1.20000 concerns tax39999.'

# 20,000 challenged notices that one decision replaces. It adds 20,000 debts, each warned of once.
large_filing 'BEGIN {
  count = 20000
  common = "\"kind\":\"review decision\",\"issued_on\":\"2026-03-02\",\"addressees\":[\"Ann\"]"
  for (i = 1; i <= count; i++) {
    printf "\"A%d\":{%s,\"charges\":{\"tax%d\":1},\"replaced_by\":[\"R\"]},", i, common, i
  }
  printf "\"R\":{%s,\"charges\":{", common
  for (i = 1; i <= count; i++) printf "%s\"tax%d\":1,\"pen%d\":5", (i > 1 ? "," : ""), i, i
  printf "}}}},\"challenges\":["
  for (i = 1; i <= count; i++) printf "%s{\"notice\":\"A%d\"}", (i > 1 ? "," : ""), i
  print "]}"
}' > added.json
expect_exit 0 "$PROGRAM" "$example/rules.json" added.json --print defects
expect_text out "Notice R also charges 5.00 of pen20000, which this appeal doesn't dispute."
[ "$(grep -c 'also charges' out)" = 20000 ] || { echo 'expected 20,000 warnings'; exit 1; }

expect_exit 2 "$PROGRAM" missing missing
expect_text err 'no such file or folder'

expect_exit 2 "$PROGRAM" "$example/rules.json" "$example/filing.json" --print nothing

# A draft that couldn't be written mustn't pass for a finished one.
if [ -c /dev/full ]; then
  expect_exit 3 sh -c '"$@" > /dev/full' sh "$PROGRAM" "$example/rules.json" "$example/filing.json"
  expect_text err 'the output is incomplete'
fi

expect_exit 0 "$PROGRAM" --help
expect_text out usage
