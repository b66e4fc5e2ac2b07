#!/bin/sh
# The proofs assume that a user's program can't do these things, so each has to be refused.
set -eu
mkdir -p tmp
program=tmp/misuse.stet
trap 'rm -f "$program"' EXIT

# Takes what was tried, the error that it should get, and the body of a main.
expect_refused() {
  printf 'import bytes\nimport json\nimport register\n\nfn main() {\n%s\n}\n' "$3" > "$program"
  if report=$(stet check "$program" 2>&1) || ! echo "$report" | grep -q "error: $2:"; then
    printf '%s should be refused with %s, but got:\n%s\n' "$1" "$2" "$report"
    exit 1
  fi
}

expect_refused "Copying a proposer, to use its ballots twice," use-after-move '
  var first = register.Proposer.new(1, "config", register.Quorums.majority(3), 0, saved_round: 0)
  var second = first
  _ = first.begin(_ => {})
  _ = second.begin(_ => {})'

expect_refused "Taking back an acceptor's promise" private-field '
  var acceptor = register.Acceptor<Int>.new(0, "config", register.Quorums.majority(3))
  acceptor.promised = none'

expect_refused "Building quorums that don't overlap" private-field '
  _ = register.Quorums { acceptor_count: 2, prepare: :at_least(1), accept: :at_least(1) }'

for format in bytes json; do
  expect_refused "Saving an acceptor in $format with no checksum" unmet-trait "
  _ = $format.encode(register.Acceptor<Int>.new(0, \"config\", register.Quorums.majority(3)))"
done
