// The lemmas that proved.stet uses.

part of proved

spec fn has_no_broken_reference(records: [Record<Text>]) -> Bool {
  every record in records {
    every target in record.references {
      every day: Int {
        if record.period.has(day) { exists_on(records, target, day) }
      }
    }
  }
}

spec fn has_no_forbidden_overlap(records: [Record<Text>], rules: Map<Text, Rules>) -> Bool {
  every at, record in records {
    every day: Int {
      not (rules_in(rules, record.key).no_overlap and shares_day(records, at, day))
    }
  }
}

// Any other finding would be false on its first day.
proof fn finds_only_gaps(found: [Finding<Text>], records: [Record<Text>], rules: Map<Text, Rules>) {
  require has_no_broken_reference(records) and has_no_forbidden_overlap(records, rules)
  require every finding in found {
    is_real(finding, records) and is_forbidden(finding, rules_in(rules, finding.key))
  }

  claim every finding in found { finding.problem is :gap } by {
    prove finding.period.has(finding.period.start)
  }
}

// If no reference is broken, all the keys that exist on a day can exist together.
proof fn is_in_a_group(records: [Record<Text>], key: Text, day: Int) {
  require has_no_broken_reference(records) and exists_on(records, key, day)
  claim any keys: List<Text> { keys.has(key) and can_exist_together(records, keys, day) }

  existing = records.filter(record => record.period.has(day)).map(record => record.key)
  prove existing.has(key) and can_exist_together(records, existing, day)
}
