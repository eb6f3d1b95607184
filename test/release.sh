#!/bin/sh
# Releases programs that import the package, each in a new project, and checks what they print.
set -eu

package=$(pwd)
work=$(mktemp -d)
trap 'rm -rf "$work"' EXIT
cd "$work"

# Each of README.md's whole programs, and the output that's shown after it.
awk '
  /^```./ { language = substr($0, 4); block = ""; next }
  /^```$/ {
    if (language == "text" && is_program) printf "%s", block > ("readme" count ".expected")
    is_program = language == "stet" && block ~ /fn main\(/
    if (is_program) { count += 1; printf "%s", block > ("readme" count ".stet") }
    next
  }
  { block = block $0 "\n" }
' "$package/README.md"
test -f readme3.stet

# Writes a program that plans a leaver. The arguments are its name, a key, and that key's type.
leaver() {
  cat > "$1.stet" <<END
import local/periods { Notation, Record, Rules }

$3

fn main() {
  notation = Notation { end_style: :inclusive }
  key: Id = $2
  records: List<Record<Id>> = [
    Record { key, period: notation.parse("2020-01-01", "") },
    Record { key, period: notation.parse("2024-01-01", "2025-03-31") },
  ]

  plan =
    periods.suggest_repairs(records, _ => Rules { no_overlap: true, replaced_stay_ended: true })
  for repair in plan.repairs {
    :trim(period) = repair.change else panic("the repair isn't a trim")
    Console.print("trim record {repair.record} to run {period}")
  }
}
END
  echo "trim record 0 to run from 2020-01-01 through 2023-12-31" > "$1.expected"
}

leaver number '7' 'type Id = Int'
leaver pair '("Ann", 7)' 'type Id = (Text, Int)'
leaver record 'Id { name: "Ann", number: 7 }' 'data Id { name: Text, number: Int }'
leaver variant ':assignment(7)' 'type Id = department(Text) | assignment(Int)'

# This one makes the calls that README.md's whole programs leave out.
cat > dates.stet <<END
import local/periods { Notation, Period }

fn main() {
  notation = Notation { end_style: :exclusive }
  (first, until) = notation.dates(notation.parse("2026-01-01", "2026-07-01"))
  period = notation.period(first, until)
  shared = Period.inclusive(period.first_day(), period.last_day())
    .overlap(Period.exclusive(none, period.day_after()))
  (start, end) = notation.format(shared else panic("they share days"))
  Console.print("{start},{end},{first is some(date) and period.contains(date)}")
}
END
echo "2026-01-01,2026-07-01,true" > dates.expected

# A claim that a release needs is proved again for the program's own keys and rules, where the
# search may fail. No list of programs covers all of those, so a release mustn't need any.
needs_no_proofs() {
  grep -q '^claims: [0-9]*, not proved here' out/main.report && return
  echo "The release had to prove some of the package's claims."
  return 1
}

release() (
  stet new "$1" tool empty &&
    cd "$1" &&
    head -n 1 "$package/package.stet" > package.stet &&  # This drops the starter's limits.
    cp "../$1.stet" src/main.stet &&
    stet add "$package" local/periods &&
    stet release &&
    needs_no_proofs &&
    out/main > printed &&
    diff "../$1.expected" printed
)

status=0
for program in *.stet; do
  name=${program%.stet}
  if ! release "$name" > "$name.log" 2>&1; then
    echo "$name failed:"
    tail -n 5 "$name.log"
    status=1
  fi
done

exit $status
