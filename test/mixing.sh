#!/bin/sh
# Checks that a program doesn't compile if it gives a builder a condition for another type of test.
set -e
package=$PWD
folder=$(mktemp -d)
trap 'rm -rf "$folder"' EXIT

stet new "$folder/bidder" tool empty
cd "$folder/bidder"
rm -f src/main.tests
stet add "$package" ads/sieve

# Writes a program in which the builder $1 makes the condition `known`, and the line $2 uses it.
write_program() {
  cat > src/main.stet <<END
import ads/sieve { Builder, Test }

type AgeTest = is_known | is_adult
type PlaceTest = is_known | is_abroad

AgeTest is Test {
  fn protectors(self) -> List<AgeTest> { [] }
}

PlaceTest is Test {
  fn protectors(self) -> List<PlaceTest> { [] }
}

fn main() {
  var ages = Builder<AgeTest>.new(), places = Builder<PlaceTest>.new()
  _ = ages.passes(:is_known)
  _ = places.passes(:is_known)
  known = $1.passes(:is_known)
  _ = $2
}
END
}

# The line has to compile with the builder's own condition, so nothing else can be wrong with it.
expect_refused() {
  write_program places "$1"
  stet check
  write_program ages "$1"
  if stet check; then
    echo "this compiles with a condition of another type: $1"
    exit 1
  fi
}

expect_refused 'places.add_campaign(known)'
