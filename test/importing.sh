#!/bin/sh
# Uses the package from another project, which is allowed less than this one's own tests are.
set -e
package=$PWD
folder=$(mktemp -d)
trap 'rm -rf "$folder"' EXIT

stet new "$folder/bidder" tool empty
cd "$folder/bidder"
stet add "$package" ads/sieve

# Each whole program in README.md prints what its comments say.
mkdir "$folder/examples"
awk -v folder="$folder/examples" '
  /^```stet/ { file = folder "/" NR ".stet"; next }
  /^```/ { file = "" }
  file { print > file }
' "$package/README.md"
programs=$(grep -l '^fn main' "$folder"/examples/*.stet)
for program in $programs; do
  cp "$program" src/main.stet
  stet run src/main.stet > printed
  sed -n 's|.*Console.print.*  // ||p' src/main.stet | diff - printed
done

cat > src/main.stet <<'END'
import ads/sieve { Builder, Outcome, ReportLine, Test }
import ads/sieve/pages { Page, PageTest }

type UserTest = is_known | lives_in(Text)

UserTest is Test {
  fn protectors(self) -> List<UserTest> { if self is :lives_in(_) { [:is_known] } else { [] } }
}

fn main() {
  var builder = Builder<PageTest>.new()
  builder.add_campaign(builder.passes(:url_contains("crash")))
  builder.add_campaign(builder.passes(:topic(2)).negated())
  var machine = builder.build()
  page = Page { topics: [1], width: 300, height: 250, placement: :sidebar }
  Console.print("{machine.find_matches(test => test.run(page))}")

  var maker = Builder<PageTest>.new()
  added = machine.add_campaign(maker.passes(:topic(1)), maker)
  machine.remove(1)
  machine.pause(1) catch e { Console.print("{e}, so it's {machine.status(1)}") }
  Console.print("{added} in {machine.find_matches(test => test.run(page))}")

  (_, report) = machine.find_matches_with_report(0, test => test.run(page))
  Console.print("{report.map(line => (line.test, line.passed))}")

  var own_builder = Builder<UserTest>.new(), tests_run = List<UserTest>()
  own_builder.add_campaign(own_builder.passes(:lives_in("Oslo")))
  var own_machine = own_builder.build()
  matches = own_machine.find_matches(test => {
    tests_run.push(test)
    Outcome { passed: true }
  })

  Console.print("{matches} after {tests_run}")

  (_, own_report) = own_machine.find_matches_with_report(0, _ => Outcome { passed: true })
  Console.print("{own_report.has(ReportLine { test: UserTest.is_known, passed: true })}")
}
END

stet run src/main.stet > printed
diff - printed <<'END'
[1]
that campaign has been removed, so it's removed
2 in [2]
[(has_url, false), (url_contains("crash"), false)]
[0] after [is_known, lives_in("Oslo")]
true
END

# The package's proofs mustn't hold up its users' releases.
rm -f src/main.tests
stet prove
