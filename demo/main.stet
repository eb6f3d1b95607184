// Checks a small company's departments and assignments, which come from two systems that write
// their end dates differently.

import periods { Notation, Record, Rules }

type Id = department(Text) | assignment(Text)

table rules_for(id: Id) -> Rules {
  :department(_) => Rules { continuous: true, no_overlap: true }
  :assignment(_) => Rules { no_overlap: true }
}

fn department(name: Str, first: Str, until: Str) -> Record<Id> {
  Record { key: :department(name), period: Notation { end_style: :exclusive }.parse(first, until) }
}

fn assignment(person: Str, department_name: Str, first: Str, last: Str) -> Record<Id> {
  Record {
    key: :assignment(person),
    period: Notation { end_style: :inclusive }.parse(first, last),
    references: [:department(department_name)],
  }
}

fn main() {
  records = [
    department("Print", "2020-01-01", "2026-07-01"),
    department("Web", "2020-01-01", "2026-04-01"),
    department("Web", "2026-04-01", "9999-12-31"),
    department("Events", "2025-01-01", "2026-08-01"),
    department("Events", "2026-09-01", "9999-12-31"),
    assignment("Ann", "Print", "2026-01-01", "2026-12-31"),  // Print closed in June.
    assignment("Bo", "Web", "2026-01-01", ""),  // Web's two versions cover this together.
    assignment("Bo", "Events", "2026-10-01", ""),  // Nobody closed Bo's last assignment.
    assignment("Cy", "Events", "2026-01-01", "2026-12-31"),  // Events has no version for August.
  ]

  Console.print("Findings")
  for finding in periods.validate(records, rules_for) { Console.print("  {finding}") }

  plan = periods.suggest_repairs(records, rules_for)
  Console.print("Repairs")
  for repair in plan.repairs {
    Console.print("  {repair}")
    for cut in repair.cuts { Console.print("    because {cut}") }
  }

  Console.print("Left for a person to settle")
  for gap in plan.remaining_gaps { Console.print("  {gap}") }
}
