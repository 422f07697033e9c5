#!/bin/sh
# Checks that a program doesn't compile if it gives a builder a condition for another type of test.
set -e
package=$PWD
folder=$(mktemp -d)
trap 'rm -rf "$folder"' EXIT

stet new "$folder/bidder" tool empty
cd "$folder/bidder"
rm -f src/main.tests
stet add "$package" ads/sieve

# Writes a program in which `maker` is a builder of the type $1, and the line $2 uses its conditions.
write_program() {
  cat > src/main.stet <<END
import ads/sieve { Builder, Test }

type AgeTest = is_known | is_adult
type PlaceTest = is_known | is_abroad

AgeTest is Test {
  fn protectors(self) -> List<AgeTest> { [] }
}

PlaceTest is Test {
  fn protectors(self) -> List<PlaceTest> { [] }
}

fn main() {
  var maker = Builder<$1>.new(), places = Builder<PlaceTest>.new()
  var machine = places.build()
  machine.reorder()
  _ = places.passes(:is_known)
  known = maker.passes(:is_known)
  maker.add_campaign(known)
  _ = $2
}
END
}

# The line has to compile if the two types are the same, so nothing else can be wrong with it.
expect_refused() {
  write_program PlaceTest "$1"
  stet check
  write_program AgeTest "$1"
  if stet check; then
    echo "this compiles with a condition of another type: $1"
    exit 1
  fi
}

expect_refused 'places.add_campaign(known)'
expect_refused 'places.add_campaign(known.negated())'
for join in all_of any_of; do
  expect_refused "places.$join([known])"
  expect_refused "places.add_campaign(maker.$join([]))"
done
expect_refused 'machine.add_campaign(known, places)'
expect_refused 'machine.add_campaign(known, maker)'
expect_refused 'machine.replace_condition(0, known, maker)'
